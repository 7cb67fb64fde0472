# Reviews

## 2027-01-08, of commit 7202976

### Bug: one wafer with two scars merges their wafers, if each scar alone is under `--min-size`

**Input.** README.md's own batch in lots, in which a plain `--rotations 72` finds four families: 47 wafers
with an edge ring, 38 with a curved scratch, and then 34 and 12.

    tmp/scars invent --wafers 500 --lot-size 25 > tmp/lots.txt
    tmp/scars find tmp/lots.txt --rotations 72 --min-size 50 --watch CMP-2

**The right answer** is no family, since no scar is on 50 wafers. README.md says that the program "groups
the wafers that have the same ring or scratch". Asking for only the large families shouldn't make one out
of two different scars.

**The program** reports, with no warning, one family of 77: all 47 rings and 37 scratches (7 wafers have both).
CMP-2 made the scratch in its picture, and is `strong` without `--min-size`. Here it's no suspect, and its
watched row says `none`. ETCH-3, which made the ring, falls from `strong` to `weak`.

It happens without lots or rotations too. `tmp/scars invent | tmp/scars find --min-size 20` should leave
just the 20 edge rings. Instead Family 1 is a new one of 24: the 17 with a scratch and the 8 with an inner
ring, of which W0125 alone has both.

Nor does it need an option. These three come out as one family, though A and B share no failure and each
scar is on only two wafers:

```
wafer A
machines M
XXXXXXXXXX..............................
wafer B
machines M
..............................XXXXXXXXXX
wafer AB
machines M
XXXXXXXXXX....................XXXXXXXXXX
```

No claim is broken, nor the letter of NOTES.md, since every member does match one pattern.

### For the owner to decide

These were seen, and could mislead a user. All but the last are gaps that README.md names.

1. **Two scars that often meet become one family,** with no option. Take 200 wafers, a quarter each with
   a ring, a spot, both and neither: there's one family of 150. Both culprits are still `strong`, at 67%.
   README.md's limit doesn't say that wafers with no scar in common can end up together.
2. **A scratch on half of the ringed wafers hides its machine.** With a ring on all of 100 wafers, and
   CMP-2's scratch on 40, CMP-2 is `strong`. On 50, 60 or 80, "No machine is unusually common". So the
   worse fault gets the cleaner report.
3. **Half lots that move together make innocent machines `strong`.** With 20 lots split in the same halves
   at ten steps, one scarred half lot makes all ten of its machines `strong`, at 3.7e-7.
4. **A flat edge splits a turned scratch.** With the bottom two of 27 rows untested, one thin scratch at
   four right angles makes families of 20, 10 and 10 under `--rotations 4`, and not one of 40.
5. **A third scar gets no family.** A scratch on 15 wafers, under a spot on 90 and a ring on 300, has none.
   Its machine is called `strong` for the spot instead.
6. **A three-die scar** on 2,000 of 10,000 otherwise perfect wafers makes no family.
7. **Ties cost far more with rotations.** 8,000 wafers with the same failures and an untested die each take
   0.4 s, but 13 s in 72 rotations.
8. **Some files that were cut short pass in silence:** an empty file among others, and one that ends inside
   a `machines` line below its map, where `ETCH-12` is read as `ETCH-1`.

### What else was tried, with no fault found

- About 15,000 random batches of 2 to 1,100 wafers, with and without lots, twins, holes, rotations, `--top`
  and `--watch`. Given the printed families, 56,000 printed rows agreed with a separate model in exact
  fractions: counts, hit lots, chances, evidence, order and "and N more". Shuffling the wafers and adding
  blank margins changed no finding, and nothing panicked.
- 100 more batches against check/plain.stet, at the edges of a panel, with oblong grids and up to 70% holes.
- Pipes, a named pipe, a link, standard input that was partly read, CR LF, one file twice, a file cut inside
  a map, 50,000 files of one wafer each, and full or closed output.
- Watched names such as `蝕刻-3`, `A,B`, `a/../b` and `wafer`, and options at their limits.
- 50,000 wafers with scattered scratches, blobs, arcs and rings (408 families, 0.4 s), and a large
  `--min-size` on the benchmark's loads (under 4 s).
