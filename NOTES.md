# Notes

## Open questions about the spec
None.

## Rules that must always hold
1. Every box that I'm given has a sampled path into a box that I'm given at the same depth, and that
   path is flown with that depth's steps.
2. No box is removed while one of its samples still lands in a box that's kept.
3. Every box lies inside a survivor from the previous depth.
4. The order of the hash table, and the number of cores, never change what I'm given.
5. The search stays within my memory limit. When it gets there I have the last complete depth, and
   no part of the next.
6. A path whose steps hit the moon or leave the region never counts as lingering.
7. A shortcut, such as a forecast, never changes what I'm given.
8. With the default options, at depths 20 to 32 of README.md's Deimos and Phobos searches, a
   separate, finer solver finds that over nine printed paths in ten end in `next_key`. It finds none
   that enters the moon or leaves the region by more than a tenth of a box's width in x.
9. A depth's boxes and paths are the same however deep I asked to go, and whether or not the memory
   limit stopped the search later. Every format has the same boxes.
10. With `--stay`, every start that I'm given is a sample of a kept box, and stays for the whole
    time. Every sample that stays with that depth's steps is counted, so a longer `--stay` never
    raises a box's `stayed`.
11. `--stay` never changes which boxes are kept, or the depth where the search stops.
12. With `--stay 30d` and otherwise default options, at depths 20 and 24 of README.md's Deimos and
    Phobos searches, a separate, finer solver finds that over 998 printed starts in 1,000 really stay.
13. At each depth, `--best N` gives me just the first N of the rows that I'd get without it, once
    those are in order of higher `stayed`, then greater `nearest` as it's printed, then smaller key.
14. `--best` never changes standard error, which boxes are kept, or the depth where the search stops.
15. Every start that I'm given stays both with its depth's steps and with four times as many, and no
    safer sample of its box does.
16. No search begins with over 100,000,000 steps in a flight, unless I gave that count by `--steps`.

The rows of `--stay` are starts that are chosen from the kept boxes. Rule 1, and rule 9's "same
boxes", go on being about the kept boxes. Rules 4, 5, 7 and the rest of 9 cover those rows too,
with or without `--best`.

## Other rules
- The moon is a point mass with a round surface.
- `--memory` counts everything that grows with the number of boxes, and not the program itself, so
  that the same options stop at the same depth on every machine.
- Each survivor is one key in a sorted list, stored as its distance from a neighbor's. The table has
  open addressing, and neighbors share a slot. If the boxes are too scattered for it to fit the
  memory limit, the list is searched instead.
- Depth 0 is the whole region. It isn't sampled or printed.
- `--samples` is the number for depth 27 and deeper. It doubles for every two depths before that.
- Samples are Sobol points, starting at a box's center. `paths` gives the first one that lands in a
  survivor.
- A box has its lower edges and not its upper ones.
- The default `--flight` is rounded up to a whole second.
- `--speed` limits where a flight starts and ends. A path may be faster on the way.
- `--stay` is rounded up to whole flights, which follow one another with no jump, each in that
  depth's steps. It's refused with any `--format`, or if it isn't above 0 or is over 1,000,000 flights.
- A stay is flown from every sample that the search allows a kept box. It may pass through removed
  boxes, and `--speed` only limits its start.
- Of two starts, the safer is the one whose `nearest` is greater before rounding, with that depth's
  own steps, or the earlier sample in a tie.
- A `nearest` or `farthest` that's halfway between two numbers of four digits is rounded up.
- `--best` is refused without `--stay`, or if N isn't a whole number of at least 1. N has no upper
  limit.
- The rows that `--best` holds count toward `--memory`. If they don't all fit, the depth is flown
  again for the rest, so a very large N costs time, and changes no row.
- If no box survives a depth, the search stops there, and that depth is the last complete one.
- `--depth` is at most 60, which is what a key holds. `--memory` is from 4K to 64G, in powers of
  1,024, since boxes have 32-bit numbers. So do samples, and `--samples` is at most 4,096.
- `--gm`, `--radius`, `--reach` and `--speed` are from 1e-12 to 1e24, and `--reach` is above the
  radius and at most a billion times it, so that a flight's numbers can't overflow.
