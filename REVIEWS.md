# Reviews

Each review describes the commit that it names. The three bugs below have since been fixed, and so has the
first item of each list for the owner. README.md gives the limits that remain.

## 2027-01-08, of commit 7202976

### Bug: one wafer with two scars merges their wafers, if each scar alone is under `--min-size`

**Input.** README.md's own batch in lots, in which a plain `--rotations 72` finds four families: 47 wafers
with an edge ring, 38 with a curved scratch, and then 34 and 12.

    tmp/scars invent --wafers 500 --lot-size 25 > tmp/lots.txt
    tmp/scars find tmp/lots.txt --rotations 72 --min-size 50 --watch CMP-2

**The right answer** is no family, since no scar is on 50 wafers. README.md says that the program "groups
the wafers that have the same ring or scratch". Asking for only the large families shouldn't make one out
of two different scars.

**The program** reports, with no warning, one family of 77: all 47 rings and 37 scratches (7 wafers have both).
CMP-2 made the scratch in its picture, and is `strong` without `--min-size`. Here it's no suspect, and its
watched row says `none`. ETCH-3, which made the ring, falls from `strong` to `weak`.

It happens without lots or rotations too. `tmp/scars invent | tmp/scars find --min-size 20` should leave
just the 20 edge rings. Instead Family 1 is a new one of 24: the 17 with a scratch and the 8 with an inner
ring, of which W0125 alone has both.

Nor does it need an option. These three come out as one family, though A and B share no failure and each
scar is on only two wafers:

```
wafer A
machines M
XXXXXXXXXX..............................
wafer B
machines M
..............................XXXXXXXXXX
wafer AB
machines M
XXXXXXXXXX....................XXXXXXXXXX
```

No claim is broken, nor the letter of NOTES.md, since every member does match one pattern.

### For the owner to decide

These were seen, and could mislead a user. All but the last are gaps that README.md names.

1. **Two scars that often meet become one family,** with no option. Take 200 wafers, a quarter each with
   a ring, a spot, both and neither: there's one family of 150. Both culprits are still `strong`, at 67%.
   README.md's limit doesn't say that wafers with no scar in common can end up together.
2. **A scratch on half of the ringed wafers hides its machine.** With a ring on all of 100 wafers, and
   CMP-2's scratch on 40, CMP-2 is `strong`. On 50, 60 or 80, "No machine is unusually common". So the
   worse fault gets the cleaner report.
3. **Half lots that move together make innocent machines `strong`.** With 20 lots split in the same halves
   at ten steps, one scarred half lot makes all ten of its machines `strong`, at 3.7e-7.
4. **A flat edge splits a turned scratch.** With the bottom two of 27 rows untested, one thin scratch at
   four right angles makes families of 20, 10 and 10 under `--rotations 4`, and not one of 40.
5. **A third scar gets no family.** A scratch on 15 wafers, under a spot on 90 and a ring on 300, has none.
   Its machine is called `strong` for the spot instead.
6. **A three-die scar** on 2,000 of 10,000 otherwise perfect wafers makes no family.
7. **Ties cost far more with rotations.** 8,000 wafers with the same failures and an untested die each take
   0.4 s, but 13 s in 72 rotations.
8. **Some files that were cut short pass in silence:** an empty file among others, and one that ends inside
   a `machines` line below its map, where `ETCH-12` is read as `ETCH-1`.

### What else was tried, with no fault found

- About 15,000 random batches of 2 to 1,100 wafers, with and without lots, twins, holes, rotations, `--top`
  and `--watch`. Given the printed families, 56,000 printed rows agreed with a separate model in exact
  fractions: counts, hit lots, chances, evidence, order and "and N more". Shuffling the wafers and adding
  blank margins changed no finding, and nothing panicked.
- 100 more batches against check/plain.stet, at the edges of a panel, with oblong grids and up to 70% holes.
- Pipes, a named pipe, a link, standard input that was partly read, CR LF, one file twice, a file cut inside
  a map, 50,000 files of one wafer each, and full or closed output.
- Watched names such as `蝕刻-3`, `A,B`, `a/../b` and `wafer`, and options at their limits.
- 50,000 wafers with scattered scratches, blobs, arcs and rings (408 families, 0.4 s), and a large
  `--min-size` on the benchmark's loads (under 4 s).

## 2027-01-08, a second review, of commit de74282

The code hasn't changed since the review above, so its bug is still open. This one compared the families
with the scars that were planted, and timed other kinds of batch.

### Bug 1: with rotations, a curved scratch and a straight one become one family

**Input.** The invented plant, at the 2,000 dies of README.md's speed table:

    tmp/scars invent --across 51 --seed 15 | tmp/scars find --rotations 72

**The right answer** has two families of scratches: 15 wafers with CMP-2's curved one, and 15 with ROBOT-4's
straight one. README.md says that it groups "the wafers that have the same ring or scratch", and that
`--rotations 72` gathers the scratch that lies at any angle. With `--min-score 0.45` it finds just those
two, with mean scores of 0.75 and 0.73, and each culprit at 15/15.

**The program** reports one family of all 30, with no warning. CMP-2 falls to 57% and ROBOT-4 to 53%, and
both are `strong` for the same picture. This isn't the bug above: no wafer has both scratches, and each is
on five times `--min-size`. Of seeds 1 to 40, 5, 9 and 14 lose a family in the same way. Seed 5's picture is a
forked scratch, drawn from 16 curved, 17 straight and one wafer with both. No seed does it at 27 dies across.

Where both families are found, wafers with one scratch can be listed in both:

    tmp/scars invent --across 80 --wafers 400 | tmp/scars find --rotations 72

The curved scratch is on 33 wafers, but Family 1 has 44. The other 11 have no curved scratch, and are in
Family 4 too, where they belong. They make ROBOT-4 `strong` (9.8e-4) for a scar that it never makes.

No claim is broken, since every member does reach `--min-score`.

### Bug 2: a batch in which each wafer was tested twice takes minutes, not seconds

**Input.** 1,000 wafers, and their retests under other names:

    tmp/scars invent --across 300 --wafers 1000 > tmp/a.txt
    sed 's/^wafer /wafer retest-/' tmp/a.txt > tmp/b.txt
    time tmp/scars find tmp/a.txt tmp/b.txt --rotations 360 > /dev/null

**The right time** is about that of 2,000 different wafers, which is 11 s. README.md says that time grows
with the pairs, the rotations and a wafer's failures, and those are the same.

**The program** takes 185 s to find its four families, and mostly uses one core of four.

| Batch                                   | All different | Half are retests |
|-|-|-|
| 2,000 wafers, 300 across, 360 rotations | 11 s          | 185 s            |
| 2,000 wafers, 300 across, 72 rotations  | 2.7 s         | 36 s             |
| 200,000 of `tmp/load`, no options       | 2.4 s         | 82 s             |

It isn't the slowness of ties that README.md names. If a fifth of each retest's failures pass, at random,
the second row still takes 37 s.

### For the owner to decide

Both follow the written rules, and both end in "No machine is unusually common".

1. **One worse lot clears the guilty machine, and takes nine scarred lots off the hold list.** Take 20 lots
   of 25. ETCH-3 saw ten, and each of those has 3 ringed wafers. It's `strong`, at 5.4e-6, and all ten lots are
   hit. Now give one of them 12 rings. That lot alone is hit, so the nine with 27 of the 39 rings count as
   "other lots", and ETCH-3's chance is 0.5. That's the cut that the ticket on lots asked for.
2. **A repeating defect can blind the second look.** If every third die of every third row fails on all 200
   wafers, as from a bad reticle, the whole map is set aside. A scratch on 30 of them then gets no family,
   though its machine saw just those 30. With every fourth die it's found, at 2.4e-36.

### What else was tried, with no fault found

- 2,306 batches of 30 to 2,100 wafers against check/plain.stet, with up to six planted scars, halves and
  random dies untested, oblong grids, 1 to 100 rotations, and `--min-score` from 0.05 to 1. About 500 had no
  family. Every estimate and every family agreed.
- A scratch at 36 known angles, on seven square and oblong grids up to 120 x 20. Every angle was right.
- 160 batches of pure noise, at failure rates of 2% to 95%, with `--min-score 0.01 --min-size 2`. One had a
  family, which is within the 5% allowed.
- 50,000 wafers in 1 lot, 10 lots and up to 20,000 random ones (under 3 s), maps 1,000 dies across, 3,600
  rotations, and a report with 25,000 families. `--min-score 0.01` is slow, at 21 s for 8,000 in 72 rotations.
- Names of 100 columns, and with combining, invisible or private characters.
