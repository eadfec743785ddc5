# Notes

## Open questions about the spec
- **Is a load voided if the oven couldn't be reached?** Here a request that can't even connect counts as one with no answer, so its load is voided. Such a request can't have started anything, so it could be left out instead, and an oven that's switched off would then cost no specimen.

## Rules that must always hold
1. A specimen's steps only get hotter. A reheat repeats the step that it's at.
2. A specimen is measured only after it has cooled in zero field at its current step.
3. A heated specimen is measured, reheated or voided before its next step, and a voided one is never heated again.
4. An oven load never has more specimens than the oven holds.
5. Every specimen in a load is due for that load's step.
6. Every specimen is in the report, with each of its readings under the step that it was taken at.
7. Each reported component is within half a pA·m² of what the magnetometer sent for that axis.
8. A specimen is reported as `not heated` at a step only if the oven can't have heated it to that step.

## Other rules
- Nothing is heated unless the whole file is valid, both devices answer, and every step is within the oven's `max_celsius`.
- Nothing is measured before its first heating.
- `stop_below` decides whether a specimen goes on. Without it, every step is run.
- A voided specimen is withdrawn, and keeps its readings.
- Unreadable specimens don't stop the oven, however many there are.
- A log that can't be written doesn't stop the run, and the report is still printed.
- Two names that differ only in case count as the same specimen, and are refused. So is an unknown column.
- A full load goes as soon as the oven is free, coolest step first, with specimens in the file's order. A load with room waits while a specimen that's due for that step or a cooler one is being measured.
- A load never started if every request for it was answered with 409, and then its time ran out or a signal came. It counts as no firing, the log says that it `never started`, and its specimens are `not heated` at that step.
- A load that had any other answer, or none, may have started, and is voided if it isn't confirmed in time. A request that's still on its way when a signal comes has had no answer. A load that overheats is voided too.
- After a load that never started, wasn't confirmed or overheated, the oven gets no more loads. Specimens that have already cooled are still measured, unless a signal stopped the run.
- When a time limit has passed, the device is asked once more, and a job that has ended by then counts. So a job that ends while the program is suspended, or while nobody reads its log, isn't voided. A device that hangs can hold the run for about a minute past the limit.
- A specimen that's waiting for a reheat when the oven stops, or whose reheat never started, is voided for its stray field, with only its earlier firings counted.
- The magnetometer takes specimens in order of arrival. It tries an unreadable one three times in all, and then that specimen is voided.
- A reading counts as unreadable if a component is missing, isn't a number, or is beyond ±1,000,000,000 pA·m² as it was sent, as 1000000000.4 is. A reply that isn't valid JSON, or that gives its state or a component twice, counts as no answer yet.
- Each component is rounded to the nearest whole pA·m², with halves away from zero, by its exact value however it's written. Zero has no minus sign. The log, the report, `moment` and the test against `stop_below` all use the rounded components.
- If a measurement runs out of time, no more loads start, and every specimen that's heated but not measured is voided. Until then the oven goes on.
- A signal voids the specimens that may be in the oven or are waiting to be measured. The oven is left to finish its load by itself.
- The report lists specimens in the file's order, and rounds `moment` down.
