# Notes

## Rules that must always hold
With a record, they hold across all of its runs.

1. A specimen's steps only get hotter. A reheat repeats the step that it's at.
2. A specimen is measured only after it has cooled in zero field at its current step.
3. A heated specimen is measured, reheated or voided before its next step, and a voided one is never heated again. One that's held stays at its step until one of those happens.
4. An oven load never has more specimens than the oven holds.
5. Every specimen in a load is due for that load's step.
6. Every specimen is in the report, with each of its readings under the step that it was taken at.
7. Each reported component is within half a pA·m² of what the magnetometer sent for that axis.
8. A specimen is reported as `not heated` at a step only if the oven can't have heated it to that step.
9. However a run is stopped and resumed, a specimen that has cooled in zero field at a step is never again heated to that step or a cooler one.
10. Once a specimen has been heated further, none of its earlier readings is lost or changed.
11. With a record, a load and every earlier outcome and reading are safely on disk before the oven is asked to start it. After a kill or a power cut, either there's no record and nothing was heated, or it can be resumed with the plans that the run was given.
12. A record that an earlier release wrote can still be resumed and shown.
13. Once a signal has come, the magnetometer has been given up or the record is lost, no request goes out for a load that can't have started yet.
14. A job has its whole time limit from the device's first `working` for it in this run, however long it waited for that. No other answer starts its time.

## Other rules
- Nothing is heated unless the whole file is valid, both devices answer, and every step is within the oven's `max_celsius`.
- Nothing is measured before its first heating.
- `stop_below` decides whether a specimen goes on. Without it, every step is run.
- A voided specimen is withdrawn, and keeps its readings.
- Unreadable specimens don't stop the oven, however many there are.
- A log that can't be written doesn't stop the run, and the report is still printed.
- Two names that differ only in case count as the same specimen, and are refused. So is an unknown column.
- A full load goes as soon as the oven is free, coolest step first, with specimens in the file's order. A load with room waits while a specimen that's due for that step or a cooler one is being measured.
- A load never started if any requests for it were all answered with 409, and then its time ran out, a signal came, the magnetometer was given up or the record was lost. It counts as no firing, the log says that it `never started`, and its specimens are `not heated` at that step.
- A load that had any other answer, or none, may have started, and is voided if it isn't confirmed in time. A request that's still on its way when a signal comes has had no answer, and nor has one that can't connect. A load that overheats is voided too.
- After a load that never started, wasn't confirmed or overheated, the oven gets no more loads. Specimens that have already cooled are still measured, unless a signal stopped the run.
- A job's time limit counts from the device's first `working` for it in this run. Until then the device is asked for up to that same limit, so a job can take twice its limit in all.
- When a time limit has passed, the device is asked once more, and a job that has ended by then counts. So a job that ends while the program is suspended, or while nobody reads its log, isn't voided. A device that hangs can hold the run for about a minute past the limit.
- A specimen that's waiting for a reheat when the oven stops, or whose reheat never started, is voided for its stray field, with only its earlier firings counted.
- The magnetometer takes specimens in order of arrival. It tries an unreadable one three times in all, and then that specimen is voided.
- A reading counts as unreadable if a component is missing, isn't a number, or is beyond ±1,000,000,000 pA·m² as it was sent, as 1000000000.4 is. A reply that isn't valid JSON, or that gives its state or a component twice, counts as no answer yet.
- Each component is rounded to the nearest whole pA·m², with halves away from zero, by its exact value however it's written. Zero has no minus sign. The log, the report, `moment` and the test against `stop_below` all use the rounded components.
- If a measurement runs out of time, no more loads start, and every specimen that's heated but not measured is voided. Until then the oven goes on.
- Once the magnetometer has been given up or the record is lost, a load that has only had 409s in this run isn't asked for again. It never started, unless an earlier run left it unconfirmed, and then it stays held. Any other load is followed to its end.
- A signal voids the specimens that may be in the oven or are waiting to be measured. The oven is asked nothing more, even if the program was paused when the signal came, and is left to finish its load by itself.
- Once a run has started, however many signals come, the whole report is printed, and the program then ends by one of them: SIGTERM before Ctrl-C, and that before SIGHUP. It only gives up 30 s after the first, or at a second Ctrl-C. Two Ctrl-Cs within 200 ms count as one.
- The report lists specimens in the file's order, and rounds `moment` down.

## Other rules, with a record
- A specimen is voided only if it overheated, or cooled in a stray field on its last allowed firing. Wherever else the rules above void one, it's `held`, with the same reason, and hasn't finished.
- On resuming, readings stay, and finished and voided specimens are left alone, except that a `complete` one goes on to any steps that it has gained. One that's `not heated` goes on at that step, and one that's held for a stray field is reheated. Firings add up across runs.
- One that cooled in zero field but has no reading is measured without more heat, with three fresh tries. If the resumed run stops before those are done, that's the reason that it's held for.
- An unconfirmed load is asked about before any other, with its own ID, step and specimens, and a fresh time limit. It stays one firing. If it still has no outcome, even if every answer is now 409, it stays held and the oven gets no more loads. Cooled specimens are measured meanwhile.
- No other trouble in an earlier run stops the oven.
- A load that was still being refused with 409 at a kill, or is at a `--show`, counts as unconfirmed, since the next request could have started it.
- A crash may lose outcomes and readings that came after the latest load started. The oven is then asked again, and those specimens are measured again.
- A record is lost to its run if it can't be written, if its name no longer leads to the run's file, or if that file's length or first line has been changed. So moving it away, or the folder that its name goes through, counts as removing it. Copying it or linking to it does no harm.
- Once the record is lost, no more loads start, and nothing more is written. The log says that the next load `never started`. Specimens that cool are still measured, the report is printed, and the exit code is 3, even if every specimen finished. If it was removed, replaced or overwritten, the run's last line warns against resuming an older copy.
- A record that has been cut short of what was safely on disk is damaged.
- The plans have to match the record's latest ones in names, order and `stop_below`, and have all of their steps. A name's case counts here, since the devices know a specimen by it. A blank `stop_below` is the same as 0.
- An added step has to be hotter than any heat that its specimen may have had. That includes the step that it's held at, even if the load is unconfirmed, but not a step at which it's `not heated`. Otherwise the plans are refused, so that no step is silently left out.
- A `demagnetized` or voided specimen takes added steps anywhere in its list. They're never run, and its rows don't change.
- An added step can't rest on a line that a crash could still lose. So if the line that says that a load never started, or that a specimen is demagnetized or voided, isn't safely on disk, the specimen counts as held at that step when its added steps are checked. Such a line is synced as soon as it's written.
- A resumed run makes the same checks of the devices as a new one, so even a step that's done, or will never be run, has to be within `max_celsius`. That's checked after the plans have been compared with the record's. `--show` asks no device, so it doesn't check it.
- A refusal exits with 2, starts no job and leaves the record untouched. A run that can't start leaves no new record.
