# Notes

## Open questions

- The spec gives no file format. This program has a plain text one of its own, and reads no STDF.
- Wafers of one lot usually travel together, but the spec has no lots. Each wafer counts as separate
  evidence, so a family that is one whole lot casts suspicion on every machine that the lot visited.

## Rules that must always hold

1. The failures that two wafers share are counted exactly as a plain, die-by-die count would.
2. A position counts in a comparison only if it was tested on both wafers.
3. Wafers aren't called alike for sharing just the failures that their failure rates predict.
4. Turning a map never makes up a die, or counts one twice.
5. A machine that every wafer visited is never named as a suspect.
6. Machines that saw exactly the same wafers are always reported together.
