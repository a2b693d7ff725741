# Reviews

## 2027-01-09, at 7b217b6
**No bug found.**

### What I tried
- A separate, plain search in C, with the same arithmetic but no forecasts, mirror images, hash table
  or threads. On 276 random searches, as deep as 34 and on one to four cores, all 46 million rows
  matched. That covers each format, `--stay`, and `--best` under limits as small as 4K. `--best`
  never changed standard error.
- 44,000 command lines with sizes and times from the least allowed to the most, and odd text for
  `--best`, `--stay` and `--memory`. About a third were refused, and I cut 11 off after 5 s. There was
  no panic, NaN or infinity.
- A search that keeps 2.4 billion boxes at depth 32, under `--memory 64G`. It took 85 s and 16 GB,
  and stopped at the limit. Peak memory was also within README.md's figures from 4K to 32M, and the
  `--memory` that a stop asks for was right to the byte.
- A full disk, a closed standard output or standard error, and a reader that stops early.
- 30-day stays at ten real moons, and stays of a year at two, flown again by a Runge-Kutta solver.

### For the owner to decide
These come from gaps that README.md or NOTES.md names, or follow from the ticket's order, so they
aren't bugs. But each could hurt a user. Deimos and Phobos mean README.md's searches.

1. **One of Phobos's 20 best starts hits the moon within a week.** With `--last --stay 30d --best 20`,
   row 13 is this, which seems to clear the surface by 3.6 km:

       20,1603228,12304.6875,-9179.6875,-5.270678479361988,-9.248549029823865,54,256,14760,18910

   The finer solver has it hit Phobos after 6.96 days, with anything from 200,000 to 12.8 million
   steps. It's also among the 20 best for `--stay 1y`. Rule 12 allows two bad starts in 100, but
   someone who picks from a short list may trust each one. README.md's "worst is off by 0.5 km" leaves
   such starts out. With `--steps 108`, twice the default, all 20 stay, and with 216 all 1,537 rows
   do. With `--reach 20000` and default steps, 54 of 2,273 are lost, which is 2.4 in 100. Should the
   printed starts be checked again with finer steps, or README.md advise it?
2. **A deeper search makes `--best` less forgiving.** Once many boxes have every sample stay,
   `nearest` decides, which the ticket found to be the poor guide. I flew each of Deimos's 20 best
   100 times for 30 days, with normal errors of 100 m and 2 cm/s on each axis:

   | `--depth` | 16 | 20 | 24 | 28 |
   |-|-|-|-|-|
   | Flights in 100 that last | 84 | 96 | 89 | 88 |
   | The same, for the worst of the 20 starts | 50 | 48 | 51 | 58 |

   So even at depth 20, one of the 20 lasts only half the time. `stayed` describes the box, and not
   the start that's printed. README.md calls these the most forgiving starts, and warns of neither.
3. **Stable orbits can be missed, and not just unstable ones.** `--gm 96200 --radius 6200 --reach
   6300` keeps no box at depth 13, though every circular orbit from 6,200 to 6,300 m stays for good.
   It does suggest more `--samples`. A partial loss gives no sign: of 4,497 Deimos starts that really
   last a year, 16 are in no kept box at depth 24, and 32 at depth 32.
4. **An empty result exits with 0.** With `--last`, a search that runs out of boxes prints only the
   header, and the depths before it are lost. Only standard error says why, so a script could take
   item 3's search to mean that nothing lingers.

## 2027-01-09, at b5301d1
**No bug found.** This review looks where the one above didn't, and its four questions are still open.

### What I tried
- Depths past 34, against a new plain search in C with the same arithmetic. All 5.6 million paths of
  28 searches matched. Those ended at depths 36 to 60, ten of them at 60. The last depth's
  boxes matched too, as did 1.6 million rows of `--stay` past depth 34, in 19 of them, and their order
  under `--best`. Two searches to depth 12, with `--samples` of 3,001 and 4,096, also matched.
- A build with `--no-avx512`, which gave the same paths and `--best` rows in those deep searches.
  I had only four x86-64 cores, so more cores and other kinds of processor are still untried.
- Output to a terminal, a non-blocking pipe, a reader that stalls for two minutes, and a pipe or file
  shared with standard error, and a run that's paused and resumed. No row was lost or garbled. A file
  that's cut off one byte short gives exit code 1. SIGINT, SIGTERM and SIGHUP end it at once, and
  never with 0.
- About 90 ways to write a time, a length or an option, such as `1d6h18m`, `6M`, `30:18`, `40km` and
  `40,000`. Each was read rightly or refused. `--stay 6m` is six minutes, and not months.
- Stays with no `--period`, against Kepler's exact ellipses. None of 12,254 starts hits the moon,
  and `nearest` was within 0.13%. With a `--reach` of 100 to 1,000 km at Deimos and Phobos, the finer
  solver lost at most 1 in 100 of the starts that I flew again.
- A `--speed` half as high again as the default, in six searches. It printed no start beyond the
  default's limit.
- Times, with flights from 1 s to 5 days, a reach of up to 10,000 km and stays of a year. I saw none
  that was out of proportion to the flying that it asked for.

### For the owner to decide
README.md and the ticket allow both of these, so they aren't bugs. Each uses README.md's Deimos search.

1. **A longer `--flight` also removes orbits that really last.** README.md advises it for removing
   boxes that hold no lasting orbit, and doesn't name this cost. I took the 4,558 starts of
   `--last --stay 1y` that the finer solver also finds to last a year, and counted those that are in
   no kept box. Nothing warns of the loss.

   | `--flight` | default | 1d | 5d | 30d | 5d, with `--samples 64` |
   |-|-|-|-|-|-|
   | Lost by depth 20 | 0 | 142 | 387 | 568 | 94 |
   | Lost by depth 28 | 27 | 283 | 652 | 906 | 150 |

   The starts come from the default's depth 20, so its 0 is a given. Should README.md advise more
   `--samples` along with a longer flight?
2. **A generous `--reach` hides the orbits that are near the moon.** Someone may widen it to be safe.
   With `--last --stay 30d`, the rows whose `farthest` is under 40 km fall from 4,641 of 4,648 to 99
   of 1,786 with `--reach 200000`, and to none of 1,170 with `--reach 1000000`. With `--reach 200000`
   and `--best 20`, no row comes within 71 km of Deimos, so those mostly just follow it around Mars.
   The boxes suffer too: with `--reach 500000`, 402 of item 1's starts are in no kept box at depth 28.
   Should README.md say to keep `--reach` as small as the mission allows?
