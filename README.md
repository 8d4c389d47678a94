# cloudstep

Moves water among vapor, droplets, ice, rain and snow in every cell of a weather model, without creating or losing any.

## The formulas
An amount is a whole number of micrograms in a kilogram of moist air. In the table, `k` is the process's rate times the length of the step, an amount in *italics* is in g/kg, and `t` is in °C. A cell is cold at or below 0 °C. The factor before the `×` is at most 1.

| Process | From → to | Wants to move | Default rate, per second |
|-|-|-|-|
| `condensation` | vapor → droplets | k × excess over liquid, above −40 °C | 0.2 |
| `ice_nucleation` | vapor → ice | k × excess over liquid, from −40 °C down | 0.2 |
| `ice_deposition` | vapor → ice | k·*ice* × excess over ice | 0.05 |
| `snow_deposition` | vapor → snow | k·*snow* × excess over ice | 0.005 |
| `droplet_evaporation` | droplets → vapor | k × deficit over liquid | 0.2 |
| `rain_evaporation` | rain → vapor | k·*rain* × deficit over liquid | 0.001 |
| `ice_sublimation` | ice → vapor | k·*ice* × deficit over ice | 0.05 |
| `snow_sublimation` | snow → vapor | k·*snow* × deficit over ice | 0.005 |
| `droplet_freezing` | droplets → ice | k·exp(0.66 min(−t, 50)) × droplets, if cold | 4e-13 |
| `rain_freezing` | rain → snow | k·exp(0.66 min(−t, 50)) × rain, if cold | 5e-8 |
| `riming` | droplets → snow | k·*snow* × droplets, if cold | 0.003 |
| `ice_melting` | ice → droplets | k·t × ice, if warm | 0.1 |
| `snow_melting` | snow → rain | k·t × snow, if warm | 0.005 |
| `rain_formation` | droplets → rain | k·(droplets beyond `rain_threshold` + 5·*rain*·droplets) | 0.001 |
| `snow_formation` | ice → snow | k × ice beyond `snow_threshold` | 0.001 |

The excess or deficit is the vapor that can settle or evaporate before the air is saturated, allowing for the heat that this releases: (q − qs) / (1 + L/cp · max(q, qs) · d ln qs/dT). The saturation point qs is from Magnus's formula, with the WMO's constants. In a warm cell ice is wet, so it has no excess, and has liquid's deficit.

No process wants more than its source holds, if that's droplets, ice, rain or snow. Then those that compete are scaled back alike, in this order:
1. Ice and snow together take no more than the excess or deficit over ice.
2. All that settles is no more than the greater excess, and all that evaporates no more than the greater deficit.
3. Freezing and melting stop 0.001 K short of bringing the cell to 0 °C, counting the heat of what settles in a cold cell or evaporates in a warm one.
4. No form gives more than it had at the start of the step.

Each amount is then rounded to a whole unit. The temperature changes by the heat of the units that moved: 2.501 MJ/kg for condensing and 0.3337 MJ/kg for freezing, in air that takes 1005 J/kg/K.
