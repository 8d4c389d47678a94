# cloudstep

Moves water among vapor, droplets, ice, rain and snow in every cell of a weather model, without creating or losing any. A step returns the new state, an account of each process in each cell, and the cells where icing is likely, with how bad it is. A history follows that through a forecast.

## Using it
Add the package to your project with `stet add DIR weather/cloudstep`, where DIR is this folder.
```stet
import weather/cloudstep { Grid, Outcome, Rates, Settings, default_rates }

fn main() {
  // Each list has an item for each cell. Water is in micrograms per kilogram of moist air.
  before = Grid {
    temperature: [265.0, 275.0],  // K
    pressure: [80_000.0, 100_000.0],  // Pa
    vapor: [2_700_000, 4_300_000],
    droplets: [250_000, 0],
    ice: [0, 0],
    rain: [0, 0],
    snow: [0, 400_000],
  }

  settings = Settings { rates: Rates { ..default_rates, snow_melting: 0.002 } }
  Outcome { grid, report } = cloudstep.step(before, 60s, settings)
  Console.print("{grid.temperature[1].to_fixed(2)} K")  // 274.96 K
  Console.print("{report.account(1).snow_melting} melted")  // 88800 melted
  Console.print("icing in {report.icing_cells()}")  // icing in [0]
}
```
- In a time loop, call `step_in_place(edit grid, edit report, time, settings)`, starting from `Report()`. It never copies the grid, as `step` has to if you use the old one afterward.
- `Settings` also has `rain_threshold` (0.5 g/kg), `snow_threshold` (0.05 g/kg) and `icing_threshold` (0.05 g/kg), all in units of water. Icing is likely in a cell that ends the step at or below 0 °C, with more droplets and rain together than `icing_threshold`, or with freezing rain (see Grades).
- `ice_onset` (253.15 K) and `seed_ice` (1,000 units) say when a cloud freezes. At or below `ice_onset`, droplets freeze until there's `seed_ice` of ice, which then grows (the exceptions are under Only tested). A warmer cloud stays liquid unless it holds that much ice or that much snow, or has rain, which freezes to snow. With 273.15 K and 0 there's no such rule, and the length of the step can decide whether a cloud freezes.
- `seed_rain` (1,000 units, and any amount is accepted) is the least rain that collects droplets. With less, only droplets beyond `rain_threshold` form rain, and the trace still evaporates and freezes. With 0, a few units of rain and the length of the step can decide whether a cloud turns to rain.
- `melt_by_wet_bulb` (off) has ice and snow melt by the wet-bulb temperature, so that in dry air snow stays snow at a few degrees of warmth (see The formulas). Every other process still goes by the air's temperature, and so do icing, freezing rain and the grades. It may change from one step to the next.
- A step fails if the lists differ in size, the time is negative, a rate is negative or isn't finite, `ice_onset` isn't from 233.15 to 273.15 K, `moderate_liquid` or `moderate_rain` is above its severe setting, or a cell is outside 140 to 350 K, outside 1 to 120,000 Pa, or has over 1 kg/kg of water.
- `Grid.of(cells)` and `grid.cell(i)` work with one `Cell` at a time, and `report.total(process)` adds up the accounts.

The demo follows a column of winter air: `stet build demo/main.stet -o tmp/demo && tmp/demo`.

## Grades
`report.grade(i)` says how bad a cell's icing is, and `report.has_freezing_rain(i)` whether it has freezing rain. `report.cells_at_least(grade)` lists the cells of that grade or worse, in order, and `grade.is_at_least(other)` compares two. A report goes by the cell as it ended the step, whatever happens to the grid later.

A cell has freezing rain if it's at or below 0 °C, with more rain than `moderate_rain`. Its liquid content is (droplets + rain) × pressure / (287.05 × temperature), in micrograms per cubic meter. Its grade is the first that fits:

| Grade | When |
|-|-|
| `:no_icing` | Icing isn't likely. (`none` is a reserved word.) |
| `:severe` | The content is over `severe_liquid` (1,200,000), or the rain is over `severe_rain` (100,000 units). |
| `:moderate` | The content is over `moderate_liquid` (600,000), or the rain is over `moderate_rain` (10,000 units). |
| `:light` | Otherwise. |

A content within one part in a million of a setting may count as over it or not. These four settings never change a state, an account or a total. With `moderate_rain` at or above `icing_threshold`, freezing rain adds no cell to the icing list.

## A history
```stet
var report = Report(), history = History(grid.size())
for _ in 0..24 {
  cloudstep.step_in_place(edit grid, edit report, 75s)
  history.add(report)
}

for i in history.cells_at_least(:moderate) {
  CellHistory { worst, icing_time, first_icing, .. } = history.cell(i)
  if first_icing is some(start) { Console.print("{i}: {worst} for {icing_time}, from {start}") }
}
```
- A step counts for its whole length, which is `report.time()`, at the grade with which it ends. Steps may differ in length and in settings. A step of no length changes nothing, and a report that's added twice counts twice.
- `history.time()` is the time that it covers. `history.cell(i)` has the cell's `worst` grade, whether it `had_freezing_rain`, its `icing_time` in all, and `first_icing`. That's the time that was covered before the first step that counted as icing, or none.
- `add` fails with `:other_size` if the report has another number of cells, and otherwise with `:too_long` if the time covered would pass the longest duration (2⁶⁰ µs). The history is then as it was.

## Short steps
Each step rounds its amounts and its temperature, and carries nothing over to the next.
- **A process stalls if it wants less than half a unit in a step.** That's 0.5 units a second with 1 s steps, and 50 with 0.01 s steps. At the default settings and 80,000 Pa, in a cloud of 0.3 g/kg, a seed of ice at −21 °C grows with steps of 0.1 s, and not with 0.07 s. At −1 or −39 °C it needs 0.5 s, and more still closer to 0 °C. A seed's worth of snow needs 0.6 s. Raising `seed_ice` lets a seed grow in shorter steps.
- **Steps of 1 s aren't always long enough.** Drizzle at 264.15 K and 80,000 Pa, with 2,417,431 of vapor and 20,000 of rain, is left just as it was by a 1 s step. So it's freezing rain for a whole day and more, whatever `seed_ice` is. With 2 s steps, that ends within four hours.
- **To tell whether a process will stall,** work out what it wants to move in your step (see The formulas), and compare that with half a unit. That drizzle's `rain_freezing` wants 5e-8 × exp(0.66 × 9) × 20,000 = 0.38 units a second, so it needs steps of at least 0.5 / 0.38 = 1.32 s. Or step a copy of the cell by a longer time, and divide its account by that: in 100 s, `rain_freezing` is 38. Most processes want less as their water dwindles, and any may be scaled back, so try the thinnest cloud that matters to you.
- **Heat of up to 0.000015 K can be lost in each step,** since temperatures are 32-bit. That's the heat of freezing 45 units, or of condensing 6. At worst it adds up to 1.3 K in a day of 1 s steps, and 0.02 K with 60 s steps. In a day of freezing rain at −3 °C, a cell lost 0.4 K with 1 s steps, 0.015 K with 10 s, and 0.001 K with 60 s.

## Long steps
Rain only forms from droplets that stay through the step, so a cloud that evaporates or freezes within one leaves none. But **a cloud that takes several steps to freeze can still make more rain with long steps.** A cell at 248.15 K and 60,000 Pa, with 841,344 of vapor and 800,000 of droplets, gets freezing rain within an hour of 75 s steps, and none with steps of 1 or 10 s. Its worst grade is moderate with all three.

## Speed
A step reads the grid once, on every core. It skips clear air, and steps the other cells sixteen at a time. So its time and memory depend on how much cloud there is, and hardly on how the cells are ordered or on `melt_by_wet_bulb`.

These are for 20 steps of the 66 million cells of the Nordic model MEPS, on four shared cores with AVX-512. After each step the caller reads the icing cells, the 15 totals and 4,000 accounts. The grid itself is 1.85 GB of the memory.

| Cloud in | Time | Memory |
|-|-|-|
| No cell | 0.8 s | 1.9 GB |
| A quarter of the cells | 1.4 to 2.1 s, or 3.1 s with AVX2, or 7 s on one core | 2.8 GB |
| Every cell | 5 to 7 s | 5.2 GB |

- A report keeps what each cloudy cell held before the step, in about 22 bytes, and `account` works the cell's step out again. That takes about 0.1 µs, so reading every account of that grid takes 2 s. The totals are already added up.
- A report that's used again holds memory for two steps, so that the last one's survives if the next is refused. That goes by how much cloud there is, wherever it has been before.
- With cloud in a quarter of the cells, listing a report's moderate or worse cells takes a tenth of a step's time, and a history's a quarter. Adding a report takes about half. A history takes 18 bytes a cell, from when it's started.
- A step that meets a bad cell has to be undone, which takes about a second on that grid.

To time your machine: `stet build bench/main.stet -o tmp/bench && tmp/bench`. `--help` lists other skies, `--warnings` times the grades and a history, and `--wet-bulb` melts by the wet-bulb temperature.

## What's proved, and what's tested
**Proved of `step` and `step_in_place`,** for any grid and settings. That includes the vector code, and a report that's used again.
- A step succeeds for just the input that isn't listed above as bad. It always ends, and never panics.
- A failure names something that's really wrong. If that's a cell, it's the first bad one.
- A `step_in_place` that fails leaves the grid and the report's answers as they were.
- Each cell's total water is exactly the same afterward.
- No form gives more than it had, so no amount goes negative.
- Each amount changes by exactly what the cell's account says.
- Nothing melts in a cell that starts at or below 0 °C, and a cell in which anything melts ends at or above 0 °C. Any gain in liquid beyond what condensed counts as melting. That holds with `melt_by_wet_bulb` too.
- With `melt_by_wet_bulb`, nothing melts in a cell whose wet-bulb temperature is below −0.001 °C. Where it's `w` °C, no more melts than would cool the cell by `w` + 0.001 degrees. The wet-bulb temperature comes from the excess or deficit over liquid, and working that out is only tested.
- No rain forms, by any process, in a cell that starts at or below −40 °C.
- In a cell that starts warmer than `ice_onset`, `droplet_freezing` moves nothing, and ice or snow needs at least `seed_ice` of itself to grow by deposition or riming. If the cell has less than that of each, and no rain, it gains no frozen water in that step. It may form rain, which can freeze in the next.
- If a cell starts with no rain or less than `seed_rain`, and no more than `rain_threshold` of its droplets stay, none of them turn to rain, whatever the rates and the step's length. It can only gain rain from melting snow.
- In one step, neither `seed_rain` nor the rate of `rain_formation` changes what any other process moves, or the new temperature.
- Each pressure is unchanged, and each new temperature is finite. It may be outside the range that the next step accepts.
- Each cell gets, to the bit, the state and the account that it would get if it were stepped by itself, without vectors. So skipping clear air changes no answer.
- `is_icing` is true for just the cells where icing is likely, and `icing_cells` lists just those, in order.
- `has_freezing_rain` is true for just the cells that have it, and a cell is listed for icing exactly when its grade isn't `:no_icing`.
- Each grade is the one in the table, to one part in a million of the content, if the cell ends at 1 K or more. It depends on nothing but the settings and that cell's new state.
- `cells_at_least` lists just the cells of that grade or worse, in order.
- At the same temperature and pressure, and with the same settings, more droplets or more rain never give a milder grade. That has no tolerance.
- The four settings for grades change no state and no account.
- Each `total` is the sum of the accounts, and `time` is the step's length.

**Proved of a history,** for any reports:
- It starts with no time and no icing. Adding a report changes its time, and each cell's four answers, by exactly what that report says, to the microsecond. A step of no length changes nothing.
- Adding one never lowers a worst grade or moves a first start. A cell's icing always fits between its first start and the end of the time that's covered.
- `add` fails for just the two reasons above, in that order, and then changes nothing. It always ends, and never panics.
- `cells_at_least` lists just the cells whose worst is that grade or worse, in order.

`Grid.of` is proved to hold the cells that it's given, and `grid.check()` to fail for just the bad grids.

**Where the proofs stop:**
- They say that water is accounted for, and not how much of it should move or how much heat that releases. Formulas that moved nothing would satisfy them. So icing and grades are proved right for the state in which a cell ends, but that state's amounts and temperature are only tested against the formulas.
- They go by the table in water.stet for where each process takes water from and to.
- Skipping clear air is proved safe from one inequality, which the compiler checks by trying all 11 million temperatures that are accepted. That's in proved.stet, which your build doesn't need.
- They take it that memory doesn't run out, that std's claims hold, and that work on several cores has a plain loop's result.

**Checked at run time:** the index that's passed to `account`, `is_icing`, `grade`, `has_freezing_rain` or `cell`, and that a `total` fits in 64 bits, which it does for up to nine billion cells.

**Only tested:**
- Temperatures are within **0.001 K** of a plain version in 64-bit floats (test/plain.stet), for one step from the same state. The largest difference in 20 million drawn cells, from the whole range, with drawn settings, was 0.00011 K. A search for the worst cell, with no onset or seed, found 0.00017 K. In 16 million with `melt_by_wet_bulb` and a wet-bulb temperature near 0 °C, it was 0.00004 K. Over many steps, rounding can add up to far more (see Short steps).
- The amounts follow the formulas below. Each is within half a unit and 1e-5 of the plain version's, plus what an error of 1e-5 in a saturation point, or 1e-6 in the distance to 0 °C, would change. If a form runs out, a process that draws on it may be short by another 1.5 units and 3e-7 of that form. `rain_formation` gets neither allowance, and is compared for the droplets that stay in the package's own account (test/slack.stet).
- Ice does start at or below `ice_onset`, in any step longer than 0 s, with the exceptions below. From `seed_ice` up it grows, in air that has an excess over ice, if the step is long enough (see Short steps).
  - There's no seed if the cell has no droplets, if the rate of `droplet_freezing` is 0, or if the ice already reaches `seed_ice`, as it always does when that's 0. Droplets then freeze only by the rate, which may want less than half a unit.
  - Freezing stops 0.001 K short of 0 °C, and what settles is counted first (limit 3 below). That can leave no room for the seed, or too little to share with `riming` and `rain_freezing`. With an onset of 273.15 K, a cell at 272.65 K and 80,000 Pa, with 5,054,958 of vapor and 300,000 of droplets, condenses to 273.246 K in a 75 s step, and gets no ice.
  - If evaporation and riming use up the droplets (limit 4), a seed of under 10 units may get none of them.
- With `melt_by_wet_bulb` on and no other process running, melting in a warm cell starts within 0.001 K of where the plain version's wet-bulb temperature is 0 °C. In a long step, evaporation and sublimation can use up the cell's warmth first, and then nothing melts even above that (limit 3 below). The setting changes nothing in a cell that's cold, or has no ice or snow.
- No step leaves a cell anywhere near 1 K, so the grades follow the table in every cell.
- A cell that starts at or below −40 °C, or with no droplets, or with no rain and no more droplets than `rain_threshold`, gets the same answers, to the bit, as when rain still competed for droplets.
- With a `rain_formation` rate of 0 and `melt_by_wet_bulb` off, every answer is the same, to the bit, as before there was such a setting. If `moderate_rain` is also at or above `icing_threshold`, the states, accounts, totals and icing list are the same, to the bit, as before there were grades. With `ice_onset` at 273.15 K and `seed_ice` at 0 as well, a cell that starts above −40 °C gets the same answers as before there were such settings (test/same-answers.stet).
- The built code gives the same answers with and without AVX-512.
- A report's memory follows the cloud (slow/memory.stet), and a program that imports the package can prove claims of its own from these (slow/importer.sh).

## The formulas
An amount is a whole number of micrograms in a kilogram of moist air. In the table, `k` is the process's rate times the length of the step, an amount in *italics* is in g/kg, and `t` is in °C. A cell is cold at or below 0 °C. The factor before the `×` is at most 1.

| Process | From → to | Wants to move | Default rate, per second |
|-|-|-|-|
| `condensation` | vapor → droplets | k × excess over liquid, above −40 °C | 0.2 |
| `ice_nucleation` | vapor → ice | k × excess over liquid, from −40 °C down | 0.2 |
| `ice_deposition` | vapor → ice | k·*ice* × excess over ice, if the ice may grow | 0.05 |
| `snow_deposition` | vapor → snow | k·*snow* × excess over ice, if the snow may grow | 0.005 |
| `droplet_evaporation` | droplets → vapor | k × deficit over liquid | 0.2 |
| `rain_evaporation` | rain → vapor | k·*rain* × deficit over liquid | 0.001 |
| `ice_sublimation` | ice → vapor | k·*ice* × deficit over ice | 0.05 |
| `snow_sublimation` | snow → vapor | k·*snow* × deficit over ice | 0.005 |
| `droplet_freezing` | droplets → ice | k·exp(0.66 min(−t, 50)) × droplets, or the seed if that's more, from `ice_onset` down | 4e-13 |
| `rain_freezing` | rain → snow | k·exp(0.66 min(−t, 50)) × rain, if cold | 5e-8 |
| `riming` | droplets → snow | k·*snow* × droplets, if cold and the snow may grow | 0.003 |
| `ice_melting` | ice → droplets | k·t × ice, if warm | 0.1 |
| `snow_melting` | snow → rain | k·t × snow, if warm | 0.005 |
| `rain_formation` | droplets → rain | k·(d beyond `rain_threshold` + 5·*rain*·d), where d is the droplets that stay, above −40 °C | 0.001 |
| `snow_formation` | ice → snow | k × ice beyond `snow_threshold` | 0.001 |

At or below `ice_onset`, any ice or snow may grow. In a warmer cell, each may grow only if there's at least `seed_ice` of it. The seed is what the ice lacks of `seed_ice`, or nothing if the step has no length or the rate of `droplet_freezing` is 0. With less rain than `seed_rain`, the second part of `rain_formation` is 0. Everything goes by the cell as it starts the step, but for the droplets that stay.

The excess or deficit is the vapor that can settle or evaporate before the air is saturated, allowing for the heat that this releases: (q − qs) / (1 + L/cp · max(q, qs) · d ln qs/dT). The saturation point qs is from Magnus's formula, with the WMO's constants: qs = 0.622 e / (p − 0.378 e), where the vapor pressure e is at most the air's pressure p. In a warm cell ice is wet, so it has no excess, and has liquid's deficit.

The wet-bulb temperature `w`, in °C, is `t` plus the warming from condensing all of the excess over liquid, or less the cooling from evaporating all of the deficit over liquid, whatever the rates are. With `melt_by_wet_bulb`, `w` takes the place of `t` in `ice_melting` and `snow_melting`, and nothing melts unless it's above 0. If the two together want to melt more than would cool the cell by `w` degrees, they're scaled back alike. The cell still has to be warm, and limit 3 below still holds, though in supersaturated air `w` is above `t`.

No process wants more than its source holds, if that's droplets, ice, rain or snow. Then those that compete are scaled back alike, in this order. `rain_formation` isn't one of them.
1. Ice and snow together take no more than the excess or deficit over ice.
2. All that settles is no more than the greater excess, and all that evaporates no more than the greater deficit.
3. Freezing and melting stop 0.001 K short of bringing the cell to 0 °C, counting the heat of what settles in a cold cell or evaporates in a warm one.
4. No form gives more than it had at the start of the step.

Each amount is then rounded to a whole unit. Rain forms last, from the droplets that stay, and takes no more than those. They're the droplets that the cell started with, less the whole units of `droplet_evaporation`, `droplet_freezing` and `riming`.

The temperature changes by the heat of the units that moved: 2.501 MJ/kg for condensing and 0.3337 MJ/kg for freezing, in air that takes 1005 J/kg/K.
