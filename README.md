# cloudstep

This package does one job for a weather model. In every cell of air, it moves water among vapor, droplets, ice, rain and snow, without creating or losing any, and adjusts the temperature for the heat that this releases. From that it tells a forecaster where a cold cloud still holds liquid, so that icing is likely, and how bad that icing is.

Cells don't affect each other. Rain and snow don't fall and pressure doesn't change, so moving anything between cells is your model's job.

That no water is lost, that no amount goes negative and that nothing melts below freezing are proved, for every input. How much water each process moves, and the new temperature, are only tested. [What's proved, and what's tested](#whats-proved-and-whats-tested) has the whole list.

## Running a forecast
Add the package to your project with `stet add DIR weather/cloudstep`, where DIR is this folder. This program follows a cold cloud, a thick cloud and a snowfall for half an hour.
```stet
import weather/cloudstep { Cell, CellHistory, Grid, History, Report, Settings, Water }

fn main() {
  // Temperatures are in kelvins and pressures in pascals. A million units of water are 1 g/kg.
  var grid = Grid.of([
    Cell {
      temperature: 252.15,
      pressure: 80_000.0,
      water: Water { vapor: 898_770, droplets: 300_000 },
    },
    Cell {
      temperature: 265.15,
      pressure: 85_000.0,
      water: Water { vapor: 2_459_425, droplets: 900_000 },
    },
    Cell {
      temperature: 275.15,
      pressure: 100_000.0,
      water: Water { vapor: 2_200_000, snow: 1_000_000 },
    },
  ])

  settings = Settings { melt_by_wet_bulb: true }
  var report = Report(), history = History(grid.size())
  while history.time() < 30m {
    // A real model would move its air, and let its rain and snow fall, between steps.
    cloudstep.step_in_place(edit grid, edit report, 75s, settings)
    history.add(report)
  }

  for i in 0..grid.size() {
    Console.print("Cell {i} ends at {grid.temperature[i].to_fixed(2)} K, graded {report.grade(i)}.")
  }

  for i in history.cells_at_least(:light) {
    CellHistory { worst, icing_time, had_freezing_rain, .. } = history.cell(i)
    rain = if had_freezing_rain { ", with freezing rain" } else { "" }
    Console.print("Cell {i} had icing for {icing_time}, and was {worst} at worst{rain}.")
  }
}
```
It prints:
```text
Cell 0 ends at 252.63 K, graded no_icing.
Cell 1 ends at 265.16 K, graded severe.
Cell 2 ends at 272.40 K, graded no_icing.
Cell 0 had icing for 1200s, and was light at worst.
Cell 1 had icing for 1800s, and was severe at worst, with freezing rain.
```
The first cloud froze in 20 minutes, the second turned to freezing rain, and the snow never melted. To run it from this folder, use `stet run demo/forecast.stet`. Another demo, demo/main.stet, prints the water in a column of winter air.

A forecast has three parts:
- **The grid is your model's state.** It has a list for each of `temperature`, `pressure`, `vapor`, `droplets`, `ice`, `rain` and `snow`, with an item for each cell, and you may read and write them directly. `Grid.of(cells)` and `grid.cell(i)` work with one `Cell` at a time. Water is counted in whole units, and a unit is a microgram in a kilogram of moist air.
- **The report says what happened in the last step.** `report.account(i)` has the units that each process moved in a cell, as in `report.account(2).snow_melting`, and `report.total(process)` adds those up. `report.icing_cells()` lists the cells where icing is likely (see [Grades](#grades)).
- **The history adds up the reports,** if you want to know about icing over the whole forecast (see [A history](#a-history)).

`step_in_place` writes over the grid and the report, and never copies the grid. For a single step, `cloudstep.step(grid, time, settings)` returns an `Outcome` with a new `grid` and `report`. It has to copy the grid if you use the old one afterward.

Both very short and very long steps can mislead, so read [Short steps](#short-steps) and [Long steps](#long-steps) before you choose a length.

## Settings
You may leave out any setting, or all of them, and they may change from one step to the next. Amounts are in units of water unless the table says otherwise.

| Setting | Default | What it does |
|-|-|-|
| `rates` | `default_rates` | It has a rate for each process in [The formulas](#the-formulas). To change one, write `Rates { ..default_rates, snow_melting: 0.002 }`. |
| `rain_threshold` | 500,000 | Droplets beyond this turn to rain, even where there's no rain to collect them. |
| `seed_rain` | 1,000 | This is the least rain that collects droplets. A smaller trace still evaporates and freezes. |
| `snow_threshold` | 50,000 | Ice beyond this clumps into snow. |
| `ice_onset` | 253.15 K | Droplets start to freeze at or below this temperature. It may be from 233.15 to 273.15 K. |
| `seed_ice` | 1,000 | From the onset down, droplets freeze until there's this much ice, which then grows (the exceptions are listed with what's only tested). In warmer air, less ice or snow than this doesn't grow. |
| `melt_by_wet_bulb` | `false` | Ice and snow melt by the wet-bulb temperature, and not by the air's. |
| `icing_threshold` | 50,000 | Icing is likely in a cold cell that has more droplets and rain together than this. |
| `moderate_liquid` | 600,000 µg/m³ | Icing is at least moderate where the liquid content is over this. |
| `severe_liquid` | 1,200,000 µg/m³ | Icing is severe where the liquid content is over this. |
| `moderate_rain` | 10,000 | A cold cell with more rain than this has freezing rain, and its icing is at least moderate. |
| `severe_rain` | 100,000 | Icing is severe where there's more rain than this. |

**The seeds keep a trace from deciding a cloud's fate.** A cloud that's warmer than `ice_onset` stays liquid unless it holds `seed_ice` of ice or of snow, or has rain, which freezes to snow. With an `ice_onset` of 273.15 K and a `seed_ice` of 0 there's no such rule, and the length of the step can decide whether a cloud freezes. Likewise, with a `seed_rain` of 0, a few units of rain and the length of the step can decide whether a cloud turns to rain.

### Snow in warm air
With `melt_by_wet_bulb`, snow in dry air stays snow at a few degrees of warmth. Every other process still goes by the air's temperature, and so do icing, freezing rain and the grades.

Even so, **snow alone can still end in a warning of freezing rain,** and sooner than without the setting. That happens where the wet-bulb temperature starts a little above 0 °C, so that some snow melts before the air has cooled to freezing. A cell at 275.15 K and 100,000 Pa, with 3,000,000 of vapor and 1,000,000 of snow, gets 45 minutes of moderate icing with freezing rain in an hour of 75 s steps, starting at 900 s. With 10 s steps it gets none in that hour. With the setting off, its icing starts at 3,825 s.

## When a step fails
A step that fails changes neither the grid nor the report. It fails for just these reasons:
- The time is negative.
- A rate is negative or isn't finite.
- `ice_onset` isn't from 233.15 to 273.15 K.
- `moderate_liquid` or `moderate_rain` is above its severe setting.
- The grid's lists differ in size.
- A cell is outside 140 to 350 K, is outside 1 to 120,000 Pa, or has more than a kilogram of water in a kilogram.

A step can itself carry a cell past 140 or 350 K, and the next one then fails. Real weather is far from both.

## Grades
Icing is likely in a cell that ends the step at or below 0 °C, with more droplets and rain together than `icing_threshold`, or with freezing rain. `report.is_icing(i)` says whether it is.

`report.grade(i)` says how bad a cell's icing is, and `report.has_freezing_rain(i)` whether it has freezing rain. `report.cells_at_least(grade)` lists the cells of that grade or worse, in order, and `grade.is_at_least(other)` compares two. A report goes by the cell as it ended the step, whatever happens to the grid later.

A cell has freezing rain if it's at or below 0 °C, with more rain than `moderate_rain`. Its liquid content is (droplets + rain) × pressure / (287.05 × temperature), in micrograms per cubic meter. Its grade is the first that fits:

| Grade | When |
|-|-|
| `:no_icing` | Icing isn't likely. |
| `:severe` | The content is over `severe_liquid`, or the rain is over `severe_rain`. |
| `:moderate` | The content is over `moderate_liquid`, or the rain is over `moderate_rain`. |
| `:light` | Icing is likely, but neither of those holds. |

A content within one part in a million of a setting may count as over it or not. These four settings never change a state, an account or a total. With `moderate_rain` at or above `icing_threshold`, freezing rain adds no cell to the icing list.

## A history
`History(size)` starts a history of that many cells, and `history.add(report)` counts one more step in it. `history.cells_at_least(grade)` lists the cells whose worst grade is that or worse, in order.
- A step counts for its whole length, which is `report.time()`, at the grade with which it ends. Steps may differ in length and in settings. A step of no length changes nothing, and a report that's added twice counts twice. A step that fails leaves the last report in place, so don't add it again.
- `history.time()` is the time that it covers. `history.cell(i)` has the cell's `worst` grade, whether it `had_freezing_rain`, its `icing_time` in all, and `first_icing`. That's the time that was covered before the first step that counted as icing, or none.
- `add` fails with `:other_size` if the report has another number of cells, and otherwise with `:too_long` if the time covered would pass the longest duration (2⁶⁰ µs). The history is then as it was.

## Short steps
Each step rounds its amounts and its temperature, and carries nothing over to the next.
- **A process stalls if it wants less than half a unit in a step.** That's 0.5 units a second with 1 s steps, and 50 with 0.01 s steps. At the default settings and 80,000 Pa, in a cloud of 0.3 g/kg, a seed of ice at −21 °C grows with steps of 0.1 s, and not with 0.07 s. At −1 or −39 °C it needs 0.5 s, and more still closer to 0 °C. A seed's worth of snow needs 0.6 s. Raising `seed_ice` lets a seed grow in shorter steps.
- **Steps of 1 s aren't always long enough.** Drizzle at 264.15 K and 80,000 Pa, with 2,417,431 of vapor and 20,000 of rain, is left just as it was by a 1 s step. So it's freezing rain for a whole day and more, whatever `seed_ice` is. With 2 s steps, that ends within four hours.
- **To tell whether a process will stall,** work out what it wants to move in your step (see The formulas), and compare that with half a unit. That drizzle's `rain_freezing` wants 5e-8 × exp(0.66 × 9) × 20,000 = 0.38 units a second, so it needs steps of at least 0.5 / 0.38 = 1.32 s. Or step a copy of the cell by a longer time, and divide its account by that: in 100 s, `rain_freezing` is 38. Most processes want less as their water dwindles, and any may be scaled back, so try the thinnest cloud that matters to you.
- **Heat of up to 0.000015 K can be lost in each step,** since temperatures are 32-bit. That's the heat of freezing 45 units, or of condensing 6. At worst it adds up to 1.3 K in a day of 1 s steps, and 0.02 K with 60 s steps. In a day of freezing rain at −3 °C, a cell lost 0.4 K with 1 s steps, 0.015 K with 10 s, and 0.001 K with 60 s.

## Long steps
Rain only forms from droplets that stay through the step, so a cloud that evaporates or freezes within one leaves none. But **a cloud that takes several steps to freeze can still make more rain with long steps.** A cell at 248.15 K and 60,000 Pa, with 841,344 of vapor and 800,000 of droplets, gets freezing rain within an hour of 75 s steps, and none with steps of 1 or 10 s. Its worst grade is moderate with all three.

## Speed
A step reads the grid once, on every core. It skips clear air, and steps the other cells sixteen at a time. So its time and memory depend on how much cloud there is, and hardly on how the cells are ordered or on `melt_by_wet_bulb`.

These are for 20 steps of the 66 million cells of the Nordic model MEPS, on four shared cores with AVX-512. After each step the caller reads the icing cells, the 15 totals and 4,000 accounts. The grid itself is 1.85 GB of the memory.

| Cloud in | Time | Memory |
|-|-|-|
| No cell | 0.8 s | 1.9 GB |
| A quarter of the cells | 1.4 to 2.1 s, or 3.1 s with AVX2, or 7 s on one core | 2.8 GB |
| Every cell | 5 to 7 s | 5.2 GB |

- A report keeps what each cloudy cell held before the step, in about 22 bytes, and `account` works the cell's step out again. That takes about 0.1 µs, so reading every account of that grid takes 2 s. The totals are already added up.
- A report that's used again holds memory for two steps, so that the last one's survives if the next is refused. That goes by how much cloud there is, wherever it has been before.
- With cloud in a quarter of the cells, listing a report's moderate or worse cells takes a tenth of a step's time, and a history's a quarter. Adding a report takes about half. A history takes 18 bytes a cell, from when it's started.
- A step that meets a bad cell has to be undone, which takes about a second on that grid.

To time your machine, run `stet build bench/main.stet -o tmp/bench && tmp/bench`. `--help` lists other skies, `--warnings` times the grades and a history, and `--wet-bulb` melts by the wet-bulb temperature.

## What's proved, and what's tested
**These are proved of `step` and `step_in_place`,** for any grid and settings. That includes the vector code, and a report that's used again.
- A step succeeds for just the input that isn't listed above as bad. It always ends, and never panics.
- A failure names something that's really wrong. If that's a cell, it's the first bad one.
- A `step_in_place` that fails leaves the grid and the report's answers as they were.
- Each cell's total water is exactly the same afterward.
- No form gives more than it had, so no amount goes negative.
- Each amount changes by exactly what the cell's account says.
- Nothing melts in a cell that starts at or below 0 °C, and a cell in which anything melts ends at or above 0 °C. Any gain in liquid beyond what condensed counts as melting. That holds with `melt_by_wet_bulb` too.
- With `melt_by_wet_bulb`, nothing melts in a cell whose wet-bulb temperature is below −0.001 °C. Where it's `w` °C, no more melts than would cool the cell by `w` + 0.001 degrees. The wet-bulb temperature comes from the excess or deficit over liquid, and working that out is only tested.
- No rain forms, by any process, in a cell that starts at or below −40 °C.
- In a cell that starts warmer than `ice_onset`, `droplet_freezing` moves nothing, and ice or snow needs at least `seed_ice` of itself to grow by deposition or riming. If the cell has less than that of each, and no rain, it gains no frozen water in that step. It may form rain, which can freeze in the next.
- If a cell starts with no rain or less than `seed_rain`, and no more than `rain_threshold` of its droplets stay, none of them turn to rain, whatever the rates and the step's length. It can only gain rain from melting snow.
- In one step, neither `seed_rain` nor the rate of `rain_formation` changes what any other process moves, or the new temperature.
- Each pressure is unchanged, and each new temperature is finite. It may be outside the range that the next step accepts.
- Each cell gets, to the bit, the state and the account that it would get if it were stepped by itself, without vectors. So skipping clear air changes no answer.
- `is_icing` is true for just the cells where icing is likely, and `icing_cells` lists just those, in order.
- `has_freezing_rain` is true for just the cells that have it, and a cell is listed for icing exactly when its grade isn't `:no_icing`.
- Each grade is the one in the table, to one part in a million of the content, if the cell ends at 1 K or more. It depends on nothing but the settings and that cell's new state.
- `cells_at_least` lists just the cells of that grade or worse, in order.
- At the same temperature and pressure, and with the same settings, more droplets or more rain never give a milder grade. That has no tolerance.
- The four settings for grades change no state and no account.
- Each `total` is the sum of the accounts, and `time` is the step's length.

**These are proved of a history,** for any reports:
- It starts with no time and no icing. Adding a report changes its time, and each cell's four answers, by exactly what that report says, to the microsecond. A step of no length changes nothing.
- Adding one never lowers a worst grade or moves a first start. A cell's icing always fits between its first start and the end of the time that's covered.
- `add` fails for just the two reasons above, in that order, and then changes nothing. It always ends, and never panics.
- `cells_at_least` lists just the cells whose worst is that grade or worse, in order.

`Grid.of` is proved to hold the cells that it's given, and `grid.check()` to fail for just the bad grids.

**The proofs stop here:**
- They say that water is accounted for, and not how much of it should move or how much heat that releases. Formulas that moved nothing would satisfy them. So icing and grades are proved right for the state in which a cell ends, but that state's amounts and temperature are only tested against the formulas.
- They go by the table in water.stet for where each process takes water from and to.
- Skipping clear air is proved safe from one inequality, which the compiler checks by trying all 11 million temperatures that are accepted. That's in proved.stet, which your build doesn't need.
- They take it that memory doesn't run out, that std's claims hold, and that work on several cores has a plain loop's result.

**Two things are checked at run time:** the index that's passed to `account`, `is_icing`, `grade`, `has_freezing_rain` or `cell`, and that a `total` fits in 64 bits, which it does for up to nine billion cells.

**These are only tested:**
- Temperatures are within **0.001 K** of a plain version in 64-bit floats (test/plain.stet), for one step from the same state. The largest difference in 20 million drawn cells, from the whole range, with drawn settings, was 0.00011 K. A search for the worst cell, with `ice_onset` at 273.15 K and `seed_ice` at 0, found 0.00017 K. In 16 million with `melt_by_wet_bulb` and a wet-bulb temperature near 0 °C, it was 0.00004 K. Over many steps, rounding can add up to far more (see Short steps).
- The amounts follow the formulas below. Each is within half a unit and 1e-5 of the plain version's, plus what an error of 1e-5 in a saturation point, or 1e-6 in the distance to 0 °C, would change. If a form runs out, a process that draws on it may be short by another 1.5 units and 3e-7 of that form. `rain_formation` gets neither allowance, and is compared for the droplets that stay in the package's own account (test/slack.stet).
- Ice does start at or below `ice_onset`, in any step longer than 0 s, with the exceptions below. From `seed_ice` up it grows, in air that has an excess over ice, if the step is long enough (see Short steps).
  - There's no seed if the cell has no droplets, if the rate of `droplet_freezing` is 0, or if the ice already reaches `seed_ice`, as it always does when that's 0. Droplets then freeze only by the rate, which may want less than half a unit.
  - Freezing stops 0.001 K short of 0 °C, and what settles is counted first (limit 3 below). That can leave no room for the seed, or too little to share with `riming` and `rain_freezing`. With an onset of 273.15 K, a cell at 272.65 K and 80,000 Pa, with 5,054,958 of vapor and 300,000 of droplets, condenses to 273.246 K in a 75 s step, and gets no ice.
  - If evaporation and riming use up the droplets (limit 4), a seed of under 10 units may get none of them.
- With `melt_by_wet_bulb` on and no other process running, melting in a warm cell starts within 0.001 K of where the plain version's wet-bulb temperature is 0 °C. In a long step, evaporation and sublimation can use up the cell's warmth first, and then nothing melts even above that (limit 3 below). The setting changes nothing in a cell that's cold, or has no ice or snow.
- No step leaves a cell anywhere near 1 K, so the grades follow the table in every cell.
- The answers of some drawn forecasts are pinned to the bit, so that no change alters them unnoticed (test/same-answers.stet).
- The built code gives the same answers with and without AVX-512.
- A report's memory follows the cloud (slow/memory.stet), and a program that imports the package can prove claims of its own from these (slow/importer.sh).

## The formulas
An amount is a whole number of micrograms in a kilogram of moist air. In the table, `k` is the process's rate times the length of the step, an amount in *italics* is in g/kg, and `t` is in °C. A cell is cold at or below 0 °C. The factor before the `×` is at most 1.

| Process | From → to | Wants to move | Default rate, per second |
|-|-|-|-|
| `condensation` | vapor → droplets | k × excess over liquid, above −40 °C | 0.2 |
| `ice_nucleation` | vapor → ice | k × excess over liquid, from −40 °C down | 0.2 |
| `ice_deposition` | vapor → ice | k·*ice* × excess over ice, if the ice may grow | 0.05 |
| `snow_deposition` | vapor → snow | k·*snow* × excess over ice, if the snow may grow | 0.005 |
| `droplet_evaporation` | droplets → vapor | k × deficit over liquid | 0.2 |
| `rain_evaporation` | rain → vapor | k·*rain* × deficit over liquid | 0.001 |
| `ice_sublimation` | ice → vapor | k·*ice* × deficit over ice | 0.05 |
| `snow_sublimation` | snow → vapor | k·*snow* × deficit over ice | 0.005 |
| `droplet_freezing` | droplets → ice | k·exp(0.66 min(−t, 50)) × droplets, or the seed if that's more, from `ice_onset` down | 4e-13 |
| `rain_freezing` | rain → snow | k·exp(0.66 min(−t, 50)) × rain, if cold | 5e-8 |
| `riming` | droplets → snow | k·*snow* × droplets, if cold and the snow may grow | 0.003 |
| `ice_melting` | ice → droplets | k·t × ice, if warm | 0.1 |
| `snow_melting` | snow → rain | k·t × snow, if warm | 0.005 |
| `rain_formation` | droplets → rain | k·(d beyond `rain_threshold` + 5·*rain*·d), where d is the droplets that stay, above −40 °C | 0.001 |
| `snow_formation` | ice → snow | k × ice beyond `snow_threshold` | 0.001 |

At or below `ice_onset`, any ice or snow may grow. In a warmer cell, each may grow only if there's at least `seed_ice` of it. The seed is what the ice lacks of `seed_ice`, or nothing if the step has no length or the rate of `droplet_freezing` is 0. With less rain than `seed_rain`, the second part of `rain_formation` is 0. Everything goes by the cell as it starts the step, but for the droplets that stay.

The excess or deficit is the vapor that can settle or evaporate before the air is saturated, allowing for the heat that this releases: (q − qs) / (1 + L/cp · max(q, qs) · d ln qs/dT). The saturation point qs is from Magnus's formula, with the WMO's constants: qs = 0.622 e / (p − 0.378 e), where the vapor pressure e is at most the air's pressure p. In a warm cell ice is wet, so it has no excess, and has liquid's deficit.

The wet-bulb temperature `w`, in °C, is `t` plus the warming from condensing all of the excess over liquid, or less the cooling from evaporating all of the deficit over liquid, whatever the rates are. With `melt_by_wet_bulb`, `w` takes the place of `t` in `ice_melting` and `snow_melting`, and nothing melts unless it's above 0. If the two together want to melt more than would cool the cell by `w` degrees, they're scaled back alike. The cell still has to be warm, and limit 3 below still holds, though in supersaturated air `w` is above `t`.

No process wants more than its source holds, if that's droplets, ice, rain or snow. Then those that compete are scaled back alike, in this order. `rain_formation` isn't one of them.
1. Ice and snow together take no more than the excess or deficit over ice.
2. All that settles is no more than the greater excess, and all that evaporates no more than the greater deficit.
3. Freezing and melting stop 0.001 K short of bringing the cell to 0 °C, counting the heat of what settles in a cold cell or evaporates in a warm one.
4. No form gives more than it had at the start of the step.

Each amount is then rounded to a whole unit. Rain forms last, from the droplets that stay, and takes no more than those. They're the droplets that the cell started with, less the whole units of `droplet_evaporation`, `droplet_freezing` and `riming`.

The temperature changes by the heat of the units that moved: 2.501 MJ/kg for condensing and 0.3337 MJ/kg for freezing, in air that takes 1005 J/kg/K.
