# Notes

## Open questions

- Should a scar be found when it only appears on top of a commoner one? Today it's hidden. With an edge
  ring on all of 300 wafers and one polisher's scratch on 63, the report has one family and no suspect.
  `--min-score 0.75` finds that polisher, but also calls the other four `strong` suspects for the plain
  ring. The alternative is to search again with each family's scar masked, which adds families.
- Wafers of one lot usually travel together, but the spec has no lots. Each wafer counts as separate
  evidence, so a family that is one whole lot casts suspicion on every machine that the lot visited.
  With eight lots, one ringed lot makes innocent machines `strong`, at chances like 1e-18.
- Should a scar of very few dies count if it keeps recurring? Today each pair has to beat luck by
  itself, and that gets harder as the batch grows. On wafers of about 570 dies, the same three failures
  on a fifth of them make a family among 1,000 wafers, and none among 10,000.
- Is rule 8 worth its cost on ties? Thousands of wafers with the very same failures are each compared
  exactly, which can take 40 times as long. Letting any of them start the family would be quick, but
  could change a few members.

## Rules that must always hold

1. The failures that two wafers share are counted exactly as a plain, die-by-die count would.
2. A position counts in a comparison only if it was tested on both wafers.
3. Wafers aren't called alike for sharing just the failures that their failure rates predict.
4. Turning a map never makes up a die, or counts one twice.
5. A machine that every wafer visited is never named as a suspect.
6. Machines that saw exactly the same wafers are always reported together.
7. A suspect's counts are the true ones, and only `--top` keeps off a machine that earns a place.
8. No screen or estimate changes an answer: the families are those of a plain search.
9. Adding the same untested rows or columns around every map changes no family, count, angle or suspect.

## Other rules

- Two maps match if they reach `--min-score`, and luck would give so large an overlap at most 5% of the
  time across all the pairs and rotations tried. So tiny or nearly clean maps may match nothing.
- A family's pattern is the scar common to its most typical wafer's matches, or that wafer's own map if
  that gathers more wafers. Every member matches the pattern.
- A new family needs `--min-size` wafers that match no earlier family's pattern. A scar that only ever
  appears together with a commoner one isn't reported by itself, unless `--min-score` parts them.
- A wafer is in a second family only if it matches that pattern away from the first one's scar.
- A match is reported unturned unless a turn scores more than 0.1 better.
- Half turns are exact, and so are quarter turns if the wafer's rectangle is square. Other angles may
  misplace a die by one or two positions, or more if one side is over three times the other. A die that's
  turned off the rectangle isn't compared.
- A picture shades each position by its failure rate among the members that tested it.
- A machine's history is the set of wafers that it saw. Order and repeat visits don't matter, and a
  wafer may have several `machines` lines. Twins are listed by name, and so are suspects with the same
  counts, even where `--top` cuts between them.
- A machine is a suspect if its chance is at most 5%. Machines with one history count once, both toward
  `--top` and in judging whether evidence is strong.
- A chance that's exactly on its limit is within it. So is one that's over by a part in ten million.
- A wafer with no tested die is named in the report, and left out of everything else.
- Wafers are listed by name, and their order in the input makes no difference.
- A name is any UTF-8 text with no spaces or control characters, and case matters. A machine's can't
  begin with `#`.
