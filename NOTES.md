# Notes

## Open questions
- SPEC.md names no formulas, units or default rates. Those chosen here are textbook ones, and no forecaster has tuned them. Do they suit the model?
- Does "nothing melts below freezing" mean the temperature before the step or after it? Both are kept.
- Is the account wanted for each cell, or for the whole grid? It's kept for each cell, and can be added up.
- When is icing "likely"? Here it's when a cell ends the step at or below freezing with more liquid water than an adjustable threshold.

## Rules that must always hold
1. No water is created or lost: each cell's total is exactly the same after a step.
2. No amount goes negative: processes that compete for the same water never take more than there is.
3. Nothing melts below freezing.
4. The account explains every change: each amount changes by exactly what its processes brought and took.
5. The SIMD temperatures agree with the plain version's to within 0.001 K.
6. Every cell where icing is likely is listed, and no other.
7. Input that's refused leaves the model's state as it was.
