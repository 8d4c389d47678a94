# Reviews

## 2027-01-07, at 6a3f721
**No bug found.** These were tried from a built program that imports the package:
- The wet-bulb ticket's seven cases, on and off, README.md's example cells, and the demo.
- Six million drawn cells against the plain version, with steps from 1 µs to thousands of years. A quarter had a wet-bulb temperature near 0 °C. Temperatures differed by at most 0.0001 K, and no amount or grade was outside its tolerance.
- Grids of 0 to 1,048,577 cells, at the edges of rows, rounds and batches, with one report throughout. A sample of cells matched themselves stepped alone, and totals, lists and histories matched a simple model. A bad first, middle or last cell was undone.
- Each kind of bad setting and bad cell, cells at 0 and -40 °C, and a history's longest time.
- The time of a step with extreme rates, extreme lengths and identical cells. The slowest, with rates of 1e-40, took 1.6 times as long.
- The 66-million-cell benchmark. Time and memory were within README.md's. With `--wet-bulb`, one core and AVX2 gave the same answers as four with AVX-512.

### For the owner to decide
Each of these follows README.md or NOTES.md, but could hurt a user. Settings are the defaults, and the pressure is 100,000 Pa, unless given.

1. **With `melt_by_wet_bulb`, snow alone can still warn of freezing rain, and sooner than without it.** That happens where `w` starts a little above 0. A cell at 275.15 K with 3,000,000 of vapor and 1,000,000 of snow has a `w` of 0.04. In 48 steps of 75 s it gets 45 minutes of moderate icing with freezing rain, from 900 s. With 10 s steps it gets none, and with the setting off, severe icing starts at 3,825 s. At 278.15 K with 1,800,000 and 2,000,000, it's severe from 1,200 s, against 3,975 s. The setting helps overall: of 4,544 snowy cells from 0.5 to 8 °C, it cut those with a warning in the first hour from 389 to 58. But 14 of the 58 had none with it off.
2. **A long step can melt nothing although `w` is above 0, and chill the cell past `w`.** The ticket says that snow melts wherever `w` is above 0, and NOTES.md's open question only names supersaturated air as an exception. With the setting on, a cell at 275.15 K with 3,080,000 of vapor and 3,000,000 of snow has a `w` of 0.16. In one 75 s step nothing melts, since sublimation alone takes it to 273.06 K (limit 3). With 200,000 of rain as well, that step reports severe freezing rain, while 75 steps of 1 s end at 273.80 K with no icing.
3. **Rain gets around `ice_onset`.** At 258.15 K and 80,000 Pa, with 1,495,000 of vapor and no ice, 490,000 of droplets are still liquid after two hours of 75 s steps. With 510,000 the cloud makes rain, which freezes and seeds it. It's warned of as freezing rain, and its icing ends after 76 minutes. Likewise, with a `snow_threshold` of 0, 600 units each of ice and snow freeze a cloud at -8 °C that otherwise stays liquid.
4. **A history can be given the wrong report without a warning.** Adding the report after a refused step turned 75 s of icing into 150 s. A report of the same cells in another order was accepted, and marked a dry cell as icy.
5. **Short steps lose heat, and can stall ice.** After a day at 270.15 K with 3,056,000 of vapor and 2,000,000 of rain, a cell is 0.27 K colder with 1 s steps than with 60 s. A cloud at -21 °C and 80,000 Pa has icing for 14 minutes with 0.1 s steps, and still has it after nearly two hours with 0.07 s.
6. **A step's own answer can stop the next one, for the whole grid.** A cell at 140 K and 1 Pa with 1,000,000 of ice ends 75 s at 139.9995 K, and one at 349 K with 600,000,000 of vapor at 359 K. Real weather is far from both.
