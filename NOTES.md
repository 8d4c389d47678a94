# Notes

## Open questions
None.

## Rules that must always hold
1. No water is created or lost: each cell's total is exactly the same after a step.
2. No amount goes negative: processes that compete for the same water never take more than there is.
3. Nothing melts below freezing: a cell in which anything melts starts above 0 °C, and ends at or above it. That's the air's temperature, even with `melt_by_wet_bulb`: air at or below 0 °C melts nothing, whatever its wet bulb is, and melting still stops 0.001 K short of 0 °C.
4. The account explains every change: each amount changes by exactly what its processes brought and took.
5. The SIMD temperatures agree with the plain version's to within 0.001 K.
6. Every cell where icing is likely is listed, and no other. That includes each cell with freezing rain.
7. Input that's refused leaves the model's state, the last report's answers and a history's answers as they were.
8. Input is refused only for a reason that README.md gives.
9. A cell's answers don't depend on the other cells, and each total is the sum of the cells' accounts.
10. No rain forms in a cell that starts at or below -40 °C.
11. A cell that starts warmer than `ice_onset`, with no rain and less than `seed_ice` each of ice and snow, gains no frozen water, whatever the rates and the step's length.
12. With a `rain_formation` rate of 0, `ice_onset` at 273.15 K, `seed_ice` at 0, `melt_by_wet_bulb` off and `moderate_rain` at or above `icing_threshold`, every cell that starts above -40 °C gets, to the bit, the answers that it got before there were such settings.
13. A cell is listed for icing exactly when it has a grade other than `no_icing`.
14. At the same temperature and pressure, more droplets or more rain never give a milder grade.
15. The four settings for grades never change a state, an account or a total. With `moderate_rain` at or above `icing_threshold`, they don't change the icing list either.
16. A history says exactly what the reports that it accepted said, to the microsecond.
17. Adding a report never lowers a worst grade or moves a first start.
18. With a `rain_formation` rate of 0 and `melt_by_wet_bulb` off, every answer is, to the bit, what it was before there was such a setting.
19. With `melt_by_wet_bulb` on, nothing melts in a cell whose wet-bulb temperature is below -0.001 °C.
20. If a cell starts with no rain or less than `seed_rain`, and no more than `rain_threshold` of its droplets stay, none of them turn to rain, whatever the rates and the step's length.
21. In one step, neither `seed_rain` nor the rate of `rain_formation` changes what any other process moves, or the new temperature.
22. A cell that starts at or below -40 °C, or with no droplets, or with no rain and no more droplets than `rain_threshold`, gets, to the bit, the answers that it got when rain still competed for droplets. So does any cell with a `rain_formation` rate of 0.

## Other rules
- Rain and snow don't fall, and pressure doesn't change. Moving anything between cells is the model's job.
- Water that arrives in a form doesn't leave it in the same step, so one long step isn't the same as several short ones.
- A process that wants less than half a unit moves nothing, and the fraction isn't carried to the next step. So traces of rain, ice and snow stay even in dry air, and more of them with shorter steps.
- Any rate of `droplet_freezing` above 0, however small, seeds in full, and so does any step that has a length.
- `snow_formation` doesn't wait for the onset. With a `snow_threshold` under `seed_ice`, traces of ice and snow can join to make a seed's worth of snow, which then grows.
- A cell at or below -40 °C is still listed for icing while it holds droplets or rain that came in with it, and that rain counts as freezing rain. A 1 s step at -40 °C freezes only about a ninth of its droplets.
- With `melt_by_wet_bulb`, a cell above 0 °C counts as warm for all but melting, however low its wet-bulb temperature is. Its ice and snow sublimate as if wet, and its rain doesn't freeze.
- If rounding asks a form for more than it has, the process that changes the temperature least goes short.
- The new temperature isn't held to the accepted range. A cell that's carried past 140 or 350 K is refused by the next step.
- The time is checked first, then the rates, then `ice_onset`, then the settings for grades, and then the grid.
- A refused step leaves the last report in place, so adding the report to a history afterward counts the last step again.
- A history goes by a cell's place in the grid, and can't tell a report of another grid that has as many cells.
- The result is the same on any number of cores.
