# Notes

## Open questions about the spec
- **What is "simple planar gravity"?** The moon is a point mass with a round surface. Given its
  orbital period, the planet's tide and the turning frame are added, as in Hill's problem.
- **Do unstable orbits have to be kept?** No, only what the samples find. With the default 16, the
  two points where a body can rest beside Deimos or Phobos are gone by depth 26. With 64, Deimos's
  are still there at depth 28. So "no box lingers" doesn't show that no orbit does. More samples by
  default, or samples at those points, would keep more, but would change existing output.
- **Does "halves" mean one axis or all four?** One: each depth halves x, y, vx and vy in turn, so a
  box has two halves, and four depths make the grid twice as fine.
- **Does the memory limit count the program itself?** No. It counts everything that grows with the
  number of boxes, so that the same options stop at the same depth on every machine. That leaves out
  up to 3 MB for printing, and about as much for each core. It counts the worst case, which is about
  three times what a real moon takes. Counting less would let a search go a depth or two further,
  but would change where existing commands stop.
- **What are a "packed key" and a "flat hash table"?** Each survivor is one key in a sorted list,
  stored as its distance from a neighbor's. The table has open addressing, and neighbors share a
  slot. If the boxes are too scattered for it to fit the memory limit, the list is searched instead.
- **Is stopping at the memory limit a failure?** No. The command says so, and exits with 0.

## Rules that must always hold
1. Every box that I'm given has a sampled path into a box that I'm given at the same depth, and that
   path is flown with that depth's steps.
2. No box is removed while one of its samples still lands in a box that's kept.
3. Every box lies inside a survivor from the previous depth.
4. The order of the hash table, and the number of cores, never change what I'm given.
5. The search stays within my memory limit. When it gets there I have the last complete depth, and
   no part of the next.
6. A path whose steps hit the moon or leave the region never counts as lingering.
7. A shortcut, such as a forecast, never changes what I'm given.
8. With the default options, at depths 20 to 32 of README.md's Deimos and Phobos searches, a
   separate, finer solver finds that over nine printed paths in ten end in `next_key`. It finds none
   that enters the moon or leaves the region by more than a tenth of a box's width in x.
9. A depth's boxes and paths are the same however deep I asked to go, and whether or not the memory
   limit stopped the search later. Every format has the same boxes.

## Other rules
- Depth 0 is the whole region. It isn't sampled or printed.
- `--samples` is the number for depth 27 and deeper. It doubles for every two depths before that.
- Samples are Sobol points, starting at a box's center. `paths` gives the first one that lands in a
  survivor.
- A box has its lower edges and not its upper ones.
- The steps' `from depth` line is printed for a depth that keeps no box too.
- The default `--flight` is rounded up to a whole second.
- `--speed` limits where a flight starts and ends. A path may be faster on the way.
- If no box survives a depth, the search stops there, says so and exits with 0. That depth is the
  last complete one, so `--last` prints only the header.
- `--depth` is at most 60, which is what a key holds. `--memory` is from 4K to 64G, in powers of
  1,024, since boxes have 32-bit numbers. So do samples, and `--samples` is at most 4,096.
- `--gm`, `--radius`, `--reach` and `--speed` are from 1e-12 to 1e24, and `--reach` is above the
  radius and at most a billion times it, so that a flight's numbers can't overflow.
