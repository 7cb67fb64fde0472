# Notes

## Open questions

None.

## Rules that must always hold

1. The failures that two wafers share are counted exactly as a plain, die-by-die count would, over just
   the positions that were tested on both.
2. Wafers aren't called alike for sharing just the failures that their failure rates predict.
3. Turning a map never makes up a die, or counts one twice.
4. No screen or estimate changes an answer: the families of both looks are those of a plain search.
5. The second look takes no wafer out of a family, and a position that's set aside never counts in it.
6. Adding the same untested rows or columns around every map changes no family, count, angle or suspect.
7. A machine that every wafer visited is never named as a suspect.
8. Machines that saw exactly the same wafers are always reported together.
9. Only `--top` keeps off a machine that earns a place.
10. Every machine that's listed, as a suspect or because it's watched, has its true counts of wafers and
    of lots. Across lots each counts once, however many wafers it has.
11. With one wafer in each lot, every machine has the chance and evidence that it has without lots.
12. Neither lots nor watching changes a family, and a `--min-size` above 3 changes none that's still shown.
13. Neither watching nor a `--min-size` above 3 changes a shown family's suspects, their order, their
    numbers or their evidence.
14. A watched name gets a row in every family, or else is refused. It's never passed over in silence.

## Other rules

- Two maps match if they reach `--min-score`, and luck would give so large an overlap at most 5% of the
  time across all the pairs and rotations tried. So tiny or nearly clean maps may match nothing.
- A family's pattern is the scar common to its most typical wafer's matches, or that wafer's own map if
  that gathers more wafers, until it's divided or loses a scar, as below. Every member matches the pattern.
- The *quorum* is `--min-size`, or 3 if that's less. A new family needs a quorum of wafers that match no
  earlier family's pattern, unless it's divided from one.
- If over 32 wafers match just one other, as retests do, none of them starts a family of 3. That only
  matters with rotations, where a close call can depend on which wafer of a pair is turned.
- A family is divided if its members have two scars. One is that of the members that prefer the part of
  the pattern which the member with least of it has. The other is that of the members that lack the first.
  - Each needs a quorum of wafers, or a quarter of the family. No wafer leaves a family this way twice.
  - They're one scar if a turn puts 65% of either on the other, or 80% of each on or next to the other.
    Turns of up to 45 degrees from each rotation are tried, even without `--rotations`. But they're two if
    they share under a tenth of the smaller as they lie. With under a quorum on a side, only that counts.
- A new pattern loses another family's scar, if it has taken that in, unless the members that have it are
  all in that family anyway.
  - If its members have 90% as much of that scar as the other's do, the scar and the positions next to it
    aren't compared. For that, the pattern needs a tenth of the scar, and most members have to match
    both it and the rest, away from each other. The scar has to lie apart from the rest, or be on more wafers.
  - Otherwise, if it holds two thirds of the scar, it keeps just the failures of the members that lack it.
- A wafer lacks a scar if it has under 70% of the share of it that the scar's own wafers have.
- A wafer is in a second family only if it matches that pattern away from the first one's scar.
- The second look follows the same rules, with the same limit on luck and the same center. The first
  look's families count as earlier ones: a wafer that now matches one of their patterns can join that
  family, and doesn't count toward a new one. A wafer that's already a member is listed once, with its
  first counts. One that matches several patterns joins its best, and another only if it matches that
  away from the first one's scar.
- Families are listed largest first. In a tie they come in the order that they were found, so those of
  the first look come first.
- Suspects are judged against all the wafers, even those with nothing left for the second look.
- A match is reported unturned unless a turn scores more than 0.1 better.
- Half turns are exact, and so are quarter turns if the wafer's rectangle is square. Other angles may
  misplace a die by one or two positions, or more if one side is over three times the other. A die that's
  turned off the rectangle isn't compared.
- A picture shades each position by its failure rate among the members that tested it.
- A machine's history is the set of wafers that it saw. Order and repeat visits don't matter, and a
  wafer may have several `machines` lines. Twins are listed by name. Without lots, so are suspects with
  the same counts, even where `--top` cuts between them.
- Machines with one history count once, both toward `--top` and in judging whether evidence is strong.
- With lots, chances that differ by under a part in ten million are tied. The machine that saw more
  members then comes first, then the one that saw fewer other wafers, and then names decide.
- Hit lots are never cut off between equal shares. A cut is scored over all the wafers, and of two with one
  score, the one with fewer hit lots is taken. If hitting every lot with a member only ties with that
  cut's lowest `Across`, the cut stays. Neither `--top` nor `--watch` affects the choice.
- A machine that split any lot has a `Within` in every family, even one with no member in that lot.
- The row of watched twins has their names in the usual order. It goes where the first of them was named,
  and watching several of them adds it once.
- Only the first name that `--watch` refuses is given, and a mistake in the input is reported before it.
- A chance that's exactly on its limit is within it. So is one that's over by a part in ten million.
- A wafer with no tested die is named in the report, and left out of everything else. It needs a lot if
  the others have one, but isn't part of its size and can't split it. A lot with only such wafers isn't
  counted, so a batch of them has "0 wafers in 0 lots".
- If only some wafers have a `lot` line, the mistake is given at the `wafer` line of the first that differs
  from the batch's first.
- `invent --lot-size` gives a lot the route that its first wafer has without that option, and each wafer
  keeps its own robot.
- Wafers and hit lots are listed by name, and the order of the input makes no difference.
- A name is any UTF-8 text with no spaces or control characters, and case matters.
