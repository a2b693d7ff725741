# Reviews

## 2027-01-09, at 7b217b6
**No bug found.**

### What I tried
- A separate, plain search in C, with the same arithmetic but no forecasts, mirror images, hash table
  or threads. On 276 random searches, as deep as 34 and on one to four cores, all 46 million rows
  matched. That covers each format, `--stay`, and `--best` under limits as small as 4K. `--best`
  never changed standard error.
- 44,000 command lines with sizes and times from the least allowed to the most, and odd text for
  `--best`, `--stay` and `--memory`. About a third were refused, and I cut 11 off after 5 s. There was
  no panic, NaN or infinity.
- A search that keeps 2.4 billion boxes at depth 32, under `--memory 64G`. It took 85 s and 16 GB,
  and stopped at the limit. Peak memory was also within README.md's figures from 4K to 32M, and the
  `--memory` that a stop asks for was right to the byte.
- A full disk, a closed standard output or standard error, and a reader that stops early.
- 30-day stays at ten real moons, and stays of a year at two, flown again by a Runge-Kutta solver.

### For the owner to decide
These come from gaps that README.md or NOTES.md names, or follow from the ticket's order, so they
aren't bugs. But each could hurt a user. Deimos and Phobos mean README.md's searches.

1. **One of Phobos's 20 best starts hits the moon within a week.** With `--last --stay 30d --best 20`,
   row 13 is this, which seems to clear the surface by 3.6 km:

       20,1603228,12304.6875,-9179.6875,-5.270678479361988,-9.248549029823865,54,256,14760,18910

   The finer solver has it hit Phobos after 6.96 days, with anything from 200,000 to 12.8 million
   steps. It's also among the 20 best for `--stay 1y`. Rule 12 allows two bad starts in 100, but
   someone who picks from a short list may trust each one. README.md's "worst is off by 0.5 km" leaves
   such starts out. With `--steps 108`, twice the default, all 20 stay, and with 216 all 1,537 rows
   do. With `--reach 20000` and default steps, 54 of 2,273 are lost, which is 2.4 in 100. Should the
   printed starts be checked again with finer steps, or README.md advise it?
2. **A deeper search makes `--best` less forgiving.** Once many boxes have every sample stay,
   `nearest` decides, which the ticket found to be the poor guide. I flew each of Deimos's 20 best
   100 times for 30 days, with normal errors of 100 m and 2 cm/s on each axis:

   | `--depth` | 16 | 20 | 24 | 28 |
   |-|-|-|-|-|
   | Flights in 100 that last | 84 | 96 | 89 | 88 |
   | The same, for the worst of the 20 starts | 50 | 48 | 51 | 58 |

   So even at depth 20, one of the 20 lasts only half the time. `stayed` describes the box, and not
   the start that's printed. README.md calls these the most forgiving starts, and warns of neither.
3. **Stable orbits can be missed, and not just unstable ones.** `--gm 96200 --radius 6200 --reach
   6300` keeps no box at depth 13, though every circular orbit from 6,200 to 6,300 m stays for good.
   It does suggest more `--samples`. A partial loss gives no sign: of 4,497 Deimos starts that really
   last a year, 16 are in no kept box at depth 24, and 32 at depth 32.
4. **An empty result exits with 0.** With `--last`, a search that runs out of boxes prints only the
   header, and the depths before it are lost. Only standard error says why, so a script could take
   item 3's search to mean that nothing lingers.
