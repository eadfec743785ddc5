# Notes

## Open questions about the spec
- **Does a voided specimen go on to its next step?** "Measured, reheated or voided before its next step" could mean that only the step is voided. Heating can't be undone, so here the specimen is withdrawn, and keeps the readings that it has.
- **Is a specimen measured before it's first heated?** Labs usually do that, but the spec says that it's measured only after it has cooled in zero field, so here it isn't.
- **What decides whether to go on?** The spec doesn't say. Here a plan may name a moment to stop below, and otherwise every step is run.

## Rules that must always hold
1. A specimen's steps only get hotter. A reheat repeats the step that it's at.
2. A specimen is measured only after it has cooled in zero field at its current step.
3. A heated specimen is measured, reheated or voided before its next step, and a voided one is never heated again.
4. An oven load never has more specimens than the oven holds.
5. Every specimen in a load is due for that load's step.
6. Every specimen is in the report, with each of its readings under the step that it was taken at.
