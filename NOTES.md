# Notes

## Open questions
None.

## Rules that must always hold
1. No water is created or lost: each cell's total is exactly the same after a step.
2. No amount goes negative: processes that compete for the same water never take more than there is.
3. Nothing melts below freezing: a cell in which anything melts starts above 0 °C, and ends at or above it. That's the air's temperature, even with `melt_by_wet_bulb`: air at or below 0 °C melts nothing, whatever its wet bulb is, and melting still stops 0.001 K short of 0 °C. With that setting on, nothing melts in a cell whose wet-bulb temperature is below -0.001 °C either.
4. The account explains every change: each amount changes by exactly what its processes brought and took.
5. The SIMD temperatures agree with the plain version's to within 0.001 K.
6. A cell's answers don't depend on the other cells, and each total is the sum of the cells' accounts.
7. A cell that starts warmer than `ice_onset`, with no rain and less than `seed_ice` each of ice and snow, gains no frozen water, whatever the rates and the step's length.
8. No rain forms in a cell that starts at or below -40 °C.
9. If a cell starts with no rain or less than `seed_rain`, and no more than `rain_threshold` of its droplets stay, none of them turn to rain, whatever the rates and the step's length.
10. In one step, neither `seed_rain` nor the rate of `rain_formation` changes what any other process moves, or the new temperature.
11. Every cell where icing is likely is listed, and no other. That includes each cell with freezing rain, and a cell is listed exactly when it has a grade other than `no_icing`.
12. At the same temperature and pressure, more droplets or more rain never give a milder grade.
13. The four settings for grades never change a state, an account or a total. With `moderate_rain` at or above `icing_threshold`, they don't change the icing list either.
14. A history says exactly what the reports that it accepted said, to the microsecond. So adding a report never lowers a worst grade or moves a first start.
15. Input that's refused leaves the model's state, the last report's answers and a history's answers as they were.
16. Input is refused only for a reason that README.md gives.

## Other rules
- Water that arrives in a form doesn't leave it in the same step, so one long step isn't the same as several short ones.
- Traces of rain, ice and snow stay even in dry air, and more of them with shorter steps.
- `snow_formation` doesn't wait for the onset. With a `snow_threshold` under `seed_ice`, traces of ice and snow can join to make a seed's worth of snow, which then grows.
- A cell at or below -40 °C is still listed for icing while it holds droplets or rain that came in with it, and that rain counts as freezing rain. A 1 s step at -40 °C freezes only about a ninth of its droplets.
- If rounding asks a form for more than it has, the process that changes the temperature least goes short.
- The time is checked first, then the rates, then `ice_onset`, then the settings for grades, and then the grid.
- A history goes by a cell's place in the grid, and can't tell a report of another grid that has as many cells.
- The result is the same on any number of cores.
