# Notes

## Open questions

None.

## Rules that must always hold

1. The failures that two wafers share are counted exactly as a plain, die-by-die count would.
2. A position counts in a comparison only if it was tested on both wafers.
3. Wafers aren't called alike for sharing just the failures that their failure rates predict.
4. Turning a map never makes up a die, or counts one twice.
5. A machine that every wafer visited is never named as a suspect.
6. Machines that saw exactly the same wafers are always reported together.
7. A suspect's counts are the true ones, and only `--top` keeps off a machine that earns a place.
8. No screen or estimate changes an answer: the families of both looks are those of a plain search.
9. Adding the same untested rows or columns around every map changes no family, count, angle or suspect.
10. The second look takes no wafer out of a family, and a position that's set aside never counts in it.
11. A suspect's counts of lots are the true ones, and across lots each counts once, however many wafers
    it has.
12. With one wafer in each lot, every machine has the chance and evidence that it has without lots.
13. Lots change no family, and a batch without them gets the report that it always did, as quickly.
14. A watched machine's counts are the true ones.
15. Watching changes no family, and no suspect's numbers or evidence. The usual rows stay, in their order.
16. Without `--watch`, the report is the one that it always was, and as quick.
17. A watched name gets a row in every family, or else is refused. It's never passed over in silence.
18. Above 3, `--min-size` changes no family that's still shown, nor its suspects.

## Other rules

- Two maps match if they reach `--min-score`, and luck would give so large an overlap at most 5% of the
  time across all the pairs and rotations tried. So tiny or nearly clean maps may match nothing.
- A family's pattern is the scar common to its most typical wafer's matches, or that wafer's own map if
  that gathers more wafers, until it's divided or loses a scar, as below. Every member matches the pattern.
- The search takes `--min-size` to be at most 3, and so do the rules below. A wafer whose families are all
  hidden counts as in no family.
- A new family needs `--min-size` wafers that match no earlier family's pattern, unless it's divided
  from one.
- If over 32 wafers match just one other, as retests do, none of them starts a family of 3. That only
  matters with rotations, where a close call can depend on which wafer of a pair is turned.
- A family is divided if its members have two scars. One is that of the members that prefer the part of
  the pattern which the member with least of it has. The other is that of the members that lack the first.
  - Each needs `--min-size` wafers, or a quarter of the family. No wafer leaves a family this way twice.
  - They're one scar if a turn puts 65% of either on the other, or 80% of each on or next to the other.
    Turns of up to 45 degrees from each rotation are tried, even without `--rotations`. But they're two if
    they share under a tenth of the smaller as they lie. With under `--min-size` on a side, only that counts.
- A new pattern loses another family's scar, if it has taken that in, unless the members that have it are
  all in that family anyway. Only the 100 largest families are looked for, and a pattern loses at most
  four scars.
  - If its members have 90% as much of that scar as the other's do, the scar and the positions next to it
    aren't compared. For that, the pattern needs a tenth of the scar, and most members have to match
    both it and the rest, away from each other. The scar has to lie apart from the rest, or be on more wafers.
  - Otherwise, if it holds two thirds of the scar, it keeps just the failures of the members that lack it.
- A wafer lacks a scar if it has under 70% of the share of it that the scar's own wafers have.
- A wafer is in a second family only if it matches that pattern away from the first one's scar.
- The second look follows the same rules, with the same limit on luck and the same center. The first
  look's families count as earlier ones: a wafer that now matches one of their patterns can join that
  family, and doesn't count toward a new one. A wafer that's already a member is listed once, with its
  first counts. One that matches several patterns joins its best, and another only if it matches that
  away from the first one's scar.
- Families are listed largest first. In a tie they come in the order that they were found, so those of
  the first look come first.
- Suspects are judged against all the wafers, even those with nothing left for the second look.
- A match is reported unturned unless a turn scores more than 0.1 better.
- Half turns are exact, and so are quarter turns if the wafer's rectangle is square. Other angles may
  misplace a die by one or two positions, or more if one side is over three times the other. A die that's
  turned off the rectangle isn't compared.
- A picture shades each position by its failure rate among the members that tested it.
- A machine's history is the set of wafers that it saw. Order and repeat visits don't matter, and a
  wafer may have several `machines` lines. Twins are listed by name. Without lots, so are suspects with
  the same counts, even where `--top` cuts between them.
- A machine is a suspect if its chance is at most 5%. Machines with one history count once, both toward
  `--top` and in judging whether evidence is strong, but there a history that splits a lot counts twice.
- With lots, a machine's chance is the smaller of `Across` and `Within`. Among ties, the machine that saw
  more members comes first, then the one that saw fewer other wafers, and then names decide. Chances
  that differ by under a part in ten million are tied.
- To find a family's hit lots, every cut between unequal shares of members is tried. The one with the
  best score over all the wafers is taken, and in a tie the one with fewest upper lots. If all the shares
  are equal, no lot is hit. But every lot with a member is hit instead, if that gives some machine an
  `Across` that's strong, and lower than any machine's by that cut. A tie keeps the cut, and neither
  `--top` nor `--watch` affects the choice.
- A machine that split any lot has a `Within` in every family, even one with no member in that lot.
- A watched machine brings its twins, in one row with the names in their usual order. That row goes
  where the first of them was named, and watching several of them adds it once.
- `--watch` refuses a name that no tested wafer visited, or that every one did, even if there's no family.
  Only the first such name is given, and a mistake in the input is reported before it.
- A chance that's exactly on its limit is within it. So is one that's over by a part in ten million.
- A wafer with no tested die is named in the report, and left out of everything else. It needs a lot if
  the others have one, but isn't part of its size and can't split it. A lot with only such wafers isn't
  counted, so a batch of them has "0 wafers in 0 lots".
- A wafer has at most one `lot` line. If only some wafers have one, the mistake is given at the `wafer`
  line of the first that differs from the batch's first.
- `invent --lot-size` gives a lot the route that its first wafer has without that option, and each wafer
  keeps its own robot.
- Wafers and hit lots are listed by name, and the order of the input makes no difference.
- A name is any UTF-8 text with no spaces or control characters, and case matters. A machine's can't
  begin with `#`.
