# Notes

## Rules that must always hold
With a record, they hold across all of its runs.

1. A specimen's steps only get hotter. A reheat repeats the step that it's at.
2. A specimen is measured only after it has cooled in zero field at its current step.
3. A heated specimen is measured, reheated or voided before its next step, and a voided one is never heated again. One that's held stays at its step until one of those happens.
4. An oven load never has more specimens than the oven holds.
5. Every specimen in a load is due for that load's step.
6. Every specimen is in the report, with each of its readings under the step that it was taken at.
7. Each reported component is within half a pA·m² of what the magnetometer sent for that axis.
8. A specimen is reported as `not heated` at a step only if the oven can't have heated it to that step.
9. However a run is stopped and resumed, a specimen that has cooled in zero field at a step is never again heated to that step or a cooler one.
10. Once a specimen has been heated further, none of its earlier readings is lost or changed.
11. With a record, a load and every earlier outcome and reading are safely on disk before the oven is asked to start it. After a kill or a power cut, either there's no record and nothing was heated, or it can be resumed with the plans that the run was given.
12. A record that an earlier release wrote can still be resumed and shown.
13. Once a signal has come, the magnetometer has been given up or the record is lost, no request goes out for a load that can't have started yet.
14. A job has its whole time limit from the device's first `working` for it in this run, however long it waited for that. No other answer starts its time.

## Other rules
Where one of these voids a specimen, a run with a record holds it for the same reason, unless it overheated.

### Plans
- Two names that differ only in case count as the same specimen, and are refused. So is an unknown column.
- When plans are compared with a record's, a name's case counts, since the devices know a specimen by it, and a blank `stop_below` is the same as 0. The refusal names the first specimen whose change isn't allowed.
- A run that can't start, for any reason, leaves no new record and doesn't touch an old one.

### Loads
- A full load goes as soon as the oven is free, coolest step first, with specimens in the file's order. A load with room waits while a specimen that's due for that step or a cooler one is being measured.
- A load never started if any requests for it were all answered with 409, and then its time ran out or rule 13 stopped it. It counts as no firing, and the log says that it `never started`. Its specimens are `not heated`. Any other load, even one whose request couldn't connect, is voided if it overheats or isn't confirmed in time.
- After a load that never started, wasn't confirmed or overheated, the oven gets no more loads in that run. Specimens that have cooled are still measured. One that was waiting for a reheat, or whose reheat never started, is voided for its stray field, with only its earlier firings counted.

### Measurements
- The magnetometer takes specimens in order of arrival. It tries an unreadable one three times in all, and then that specimen is voided. However many there are, they don't stop the oven.
- A reading counts as unreadable if a component is missing, isn't a number, or is beyond ±1,000,000,000 pA·m² as it was sent, as 1000000000.4 is. A reply that isn't valid JSON, or that gives its state or a component twice, counts as no answer yet.
- Each component is rounded with halves away from zero, by its exact value however it's written. Zero has no minus sign. The log, the report, `moment` and the test against `stop_below` all use the rounded components.
- The report lists specimens in the file's order, and rounds `moment` down.

### Time limits, signals and the log
- When a time limit has passed, the device is asked once more, and a job that has ended by then counts. So a job that ends while the program is suspended, or while nobody reads its log, isn't voided.
- If a measurement runs out of time, the magnetometer is given up, and every specimen that's heated but not measured is voided.
- A signal voids the specimens that may be in the oven or are waiting to be measured. After several signals, the program ends by SIGTERM before Ctrl-C, and that before SIGHUP. Two Ctrl-Cs within 200 ms count as one.
- A log that can't be written doesn't stop the run, and the report is still printed.

### Records
- On resuming, a specimen that's `not heated` goes on at that step, and one that's held for a stray field is reheated. Firings add up across runs. One that cooled in zero field is measured without more heat, with three fresh tries. If the resumed run stops before those are done, that's the reason that it's held for.
- An unconfirmed load is asked about with its own ID, step and specimens, so the oven has to have room for it. It stays one firing. While it has only had 409s in this run, the trouble in rule 13 stops the asking. If it gets no outcome, for any reason, it stays held. A load that was still being refused with 409 at a kill, or is at a `--show`, counts as unconfirmed, since the next request could have started it.
- A crash may lose outcomes and readings that came after the latest load started. The oven is then asked again, and those specimens are measured again.
- A record is lost to its run if it can't be written, if its name no longer leads to the run's file, even because a folder was moved, or if that file's length or first line has been changed. Nothing more is then written, and the next load never starts. The exit code is 3 even if every specimen finished. If the record was moved, removed, replaced or overwritten, the run's last line warns against resuming an older copy.
