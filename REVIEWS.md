# Reviews

## 2027-01-07, at 6a3f721
**No bug found.** These were tried from a built program that imports the package:
- The wet-bulb ticket's seven cases, on and off, README.md's example cells, and the demo.
- Six million drawn cells against the plain version, with steps from 1 µs to thousands of years. A quarter had a wet-bulb temperature near 0 °C. Temperatures differed by at most 0.0001 K, and no amount or grade was outside its tolerance.
- Grids of 0 to 1,048,577 cells, at the edges of rows, rounds and batches, with one report throughout. A sample of cells matched themselves stepped alone, and totals, lists and histories matched a simple model. A bad first, middle or last cell was undone.
- Each kind of bad setting and bad cell, cells at 0 and -40 °C, and a history's longest time.
- The time of a step with extreme rates, extreme lengths and identical cells. The slowest, with rates of 1e-40, took 1.6 times as long.
- The 66-million-cell benchmark. Time and memory were within README.md's. With `--wet-bulb`, one core and AVX2 gave the same answers as four with AVX-512.

### For the owner to decide
Each of these follows README.md or NOTES.md, but could hurt a user. Settings are the defaults, and the pressure is 100,000 Pa, unless given.

1. **With `melt_by_wet_bulb`, snow alone can still warn of freezing rain, and sooner than without it.** That happens where `w` starts a little above 0. A cell at 275.15 K with 3,000,000 of vapor and 1,000,000 of snow has a `w` of 0.04. In 48 steps of 75 s it gets 45 minutes of moderate icing with freezing rain, from 900 s. With 10 s steps it gets none, and with the setting off, severe icing starts at 3,825 s. At 278.15 K with 1,800,000 and 2,000,000, it's severe from 1,200 s, against 3,975 s. The setting helps overall: of 4,544 snowy cells from 0.5 to 8 °C, it cut those with a warning in the first hour from 389 to 58. But 14 of the 58 had none with it off.
2. **A long step can melt nothing although `w` is above 0, and chill the cell past `w`.** The ticket says that snow melts wherever `w` is above 0, and NOTES.md's open question only names supersaturated air as an exception. With the setting on, a cell at 275.15 K with 3,080,000 of vapor and 3,000,000 of snow has a `w` of 0.16. In one 75 s step nothing melts, since sublimation alone takes it to 273.06 K (limit 3). With 200,000 of rain as well, that step reports severe freezing rain, while 75 steps of 1 s end at 273.80 K with no icing.
3. **Rain gets around `ice_onset`.** At 258.15 K and 80,000 Pa, with 1,495,000 of vapor and no ice, 490,000 of droplets are still liquid after two hours of 75 s steps. With 510,000 the cloud makes rain, which freezes and seeds it. It's warned of as freezing rain, and its icing ends after 76 minutes. Likewise, with a `snow_threshold` of 0, 600 units each of ice and snow freeze a cloud at -8 °C that otherwise stays liquid.
4. **A history can be given the wrong report without a warning.** Adding the report after a refused step turned 75 s of icing into 150 s. A report of the same cells in another order was accepted, and marked a dry cell as icy.
5. **Short steps lose heat, and can stall ice.** After a day at 270.15 K with 3,056,000 of vapor and 2,000,000 of rain, a cell is 0.27 K colder with 1 s steps than with 60 s. A cloud at -21 °C and 80,000 Pa has icing for 14 minutes with 0.1 s steps, and still has it after nearly two hours with 0.07 s.
6. **A step's own answer can stop the next one, for the whole grid.** A cell at 140 K and 1 Pa with 1,000,000 of ice ends 75 s at 139.9995 K, and one at 349 K with 600,000,000 of vapor at 359 K. Real weather is far from both.

## 2027-01-07, at a12bdc5
**No bug found.** This review looked where the one above didn't, from built programs that import the package:
- 320,000 drawn cells, with every mix of droplets, ice, rain and snow, followed for three hours with steps of 1, 10 and 75 s. With 75 s, each temperature was within 0.002 K of what the water's heat accounts for. Their warnings often differed (see 7 to 9).
- 200,000 cells followed for 1,152 steps of 75 s, 10 minutes and a day, with `melt_by_wet_bulb` on and off. No cell's icing began more than twice, and none began in cold, unsaturated air that came with no liquid. In one 75 s step, doubling a rate never lowered its process by more than a unit.
- A search for the cell furthest from the plain version, with `melt_by_wet_bulb` and 3,000 drawn settings. It found 0.00015 K.
- Twelve forecasts at once, in a parallel loop and in tasks. They gave the same answers as one after another.
- One report used for 600 grids of changing size and cloud, copied and put back along the way, with several bad cells in some grids.
- Grids of 1 to 8 million cells, timed (a column of 65 takes 0.7 µs), 50,000 reports kept at once, a total of 9 × 10¹⁵ units, rates of -0, and the messages for bad settings.
- A small benchmark built plainly, with `--dev` and with `--min`, and run under valgrind. All gave the same digest. ARM wasn't tried, since the toolchain here can't build for it.

### For the owner to decide
These too follow the formulas in README.md. Settings are the defaults, and amounts are 0, unless given.

7. **With a trace of rain, the step's length decides between light icing and severe freezing rain.** A cell at 268.15 K and 90,000 Pa has 2,922,948 of vapor, 300,000 of droplets and 7 of rain. In three hours of 75 s steps nearly all of the cloud turns to rain, and it's severe. With steps of 1 or 10 s, or without the 7 units, nothing moves and it stays light. The package leaves such traces itself: at 278.15 K with 4,232,795 of vapor, 50,000 of rain evaporates down to 7, which are still there after ten days. `seed_ice` holds back traces of ice and snow, but nothing does that for rain.
8. **A long step warns of freezing rain from a cloud that evaporates or freezes in seconds.** A cell at 268.15 K and 80,000 Pa has 1,644,523 of vapor (50% humidity) and 700,000 of droplets. With 1 s steps it has 4 s of light icing, and with 10 s steps none. With 75 s steps it has over 17 minutes of moderate icing, with freezing rain. And the rain that was stopped at -40 °C still forms just above it: at 233.16 K and 30,000 Pa, with 394,877 of vapor, 1,500,000 of droplets leave 71,428 of freezing rain after one 75 s step, and none after 75 of 1 s.
9. **Steps of 1 s, which README.md advises as long enough, can still keep a cell from ever freezing.** Each of these is at 80,000 Pa, and has icing for a whole day of 1 s steps:
   - Drizzle at 264.15 K, with 2,417,431 of vapor and 20,000 of rain. With steps of 2, 10 or 75 s, its freezing rain ends in about 3.5 hours.
   - A cloud at 271.15 K, with 4,116,196 of vapor, 150,000 of droplets and a seed's worth of snow. With those steps its icing ends in 2.2 hours.
   - A cloud at 258.15 K, with 1,493,151 of vapor, 300,000 of droplets and 100 of rain. Its icing ends in 3.8 hours with 10 s steps, and in 2 with 75 s.
10. **With `ice_onset` near 0 °C, ice doesn't always start at the onset.** README.md lists as tested that it starts "in any step longer than 0 s", but limit 3 comes first. With an onset of 273.15 K, a cell at 272.65 K and 80,000 Pa, with 5,054,958 of vapor and 300,000 of droplets, gets no ice in a 75 s step. That sentence could name the exception.

## The owner's decisions, 2027-01-08
Findings 7 and 8 were bugs, and are fixed. For 9 and 10 the answers stay, and README.md now tells of them. The others need no change to the package.
