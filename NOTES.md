# Notes

## Open questions
- **Are 32-bit temperatures enough for short steps?** A change of under 0.000015 K is lost, which is the heat of freezing 45 units. In a day of freezing rain at -3 °C, a cell ended 0.4 K colder than its heat accounts for with 1 s steps, and 0.001 K with 60 s steps. The alternative is 64-bit temperatures, at 4 more bytes a cell and some speed.
- **Should a step refuse to carry a cell out of range?** One at 140 K, or very moist at 335 K or more, can end outside it, and then the next step refuses the whole grid. No weather comes near either, so the step is allowed.
- SPEC.md names no formulas, units or default rates. The formulas chosen here are simple forms of textbook ones, and no forecaster has tuned their rates. Do they suit the model?
- Does "nothing melts below freezing" mean the temperature before the step or after it? Both are kept.
- Is the account wanted for each cell, or for the whole grid? Both are given, but totals are quick, and reading every cell's account takes many times as long as the step.
- When is icing "likely"? Here it's when a cell ends the step at or below freezing with more liquid water than an adjustable threshold.

## Rules that must always hold
1. No water is created or lost: each cell's total is exactly the same after a step.
2. No amount goes negative: processes that compete for the same water never take more than there is.
3. Nothing melts below freezing: a cell in which anything melts starts above 0 °C, and ends at or above it.
4. The account explains every change: each amount changes by exactly what its processes brought and took.
5. The SIMD temperatures agree with the plain version's to within 0.001 K.
6. Every cell where icing is likely is listed, and no other.
7. Input that's refused leaves the model's state, and the last report's answers, as they were.
8. Input is refused only for a reason that README.md gives.
9. A cell's answers don't depend on the other cells, and each total is the sum of the cells' accounts.
10. No rain forms in a cell that starts at or below -40 °C.
11. A cell that starts warmer than `ice_onset`, with no rain and less than `seed_ice` each of ice and snow, gains no frozen water, whatever the rates and the step's length.
12. With `ice_onset` at 273.15 K and `seed_ice` at 0, every cell that starts above -40 °C gets, to the bit, the answers that it got before there were such settings.

## Other rules
- Rain and snow don't fall, and pressure doesn't change. Moving anything between cells is the model's job.
- Water that arrives in a form doesn't leave it in the same step, so one long step isn't the same as several short ones.
- A process that wants less than half a unit moves nothing, and the fraction isn't carried to the next step. So traces of rain, ice and snow stay even in dry air, and more of them with shorter steps.
- If rounding asks a form for more than it has, the process that changes the temperature least goes short.
- The new temperature isn't held to the accepted range. A cell that's carried past 140 or 350 K is refused by the next step.
- The time is checked first, then the rates, then `ice_onset`, and then the grid.
- The result is the same on any number of cores.
