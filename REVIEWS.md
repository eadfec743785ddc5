# Reviews

## 2027-01-07, at 2d1e106
One bug found. Everything here was seen on the built program, against pretend devices.

### Bug: a record that's replaced during a run can go unnoticed
NOTES.md says that if the record "is removed or replaced during a run, no more loads start, and nothing more is written", and that the exit code is 3. That happens after `rm site.rec` and `mv copy site.rec`, but not in these two cases. Each starts with the plan `a,100 200 300,` and `--record site.rec`. Every load cools in zero field.

1. **The old file keeps a name, and a specimen is then heated to a cooler step.** While the load for 100 is `working`, run `cp site.rec copy; mv -b copy site.rec`. That's how an editor that keeps `site.rec~` saves a file.
   - Right: no load for 200, the row `a,200,0,,,,,not heated`, and exit 3.
   - Seen: it heats a to 200 and 300, and exits with 0, with no warning. `--show site.rec` still has a held at 100. `--resume site.rec` then heats a to 200 and 300 again, reports readings for 100 and 200 that were taken after 300, and exits with 0. The oven saw 100, 200, 300, 200, 300, which breaks rules 1, 6 and 9.
   - The same happens after `mv site.rec old; cp old site.rec`, or after `mv copy site.rec` if the record has a second hard link, as some backups make.
2. **It's overwritten in place, and the record is lost.** Run `cp site.rec copy` during the load for 100, and `cp copy site.rec` during the load for 200.
   - Right: no load for 300, the row `a,300,0,,,,,not heated`, and exit 3.
   - Seen: it writes on, heats a to 300, and exits with 0, with no warning. `--show` and `--resume` then say "the record is damaged", so that heat was given with no record that can be resumed, against rule 11.
   - The same happens if another record is copied over it, or if it's emptied by `: > site.rec`.

### For the owner to decide
These follow README.md or NOTES.md, but could hurt a user.

- **One specimen can block a record for good.** With a, b and c at `100 200`, the magnetometer answers 404 for a alone. All three are heated and held. Every `--resume` asks for a first and times out, so b and c are never measured, and plans without a are refused. It's the same if the oven always answers 400 for one load. Should a technician be able to withdraw a specimen?
- **An added step can't be taken back, even if it was never run.** `a,100,` was resumed as `a,100 690,` while the oven was busy, which left a `not heated` at 690. `a,100 200,` is now refused, so the record can't go on without that mistyped step.
- **Stopping a run to add closer steps can come too late.** With `a,100 300,`, the load for 300 starts as soon as 100 is read. After Ctrl-C, `a,100 200 300,` is refused. That's NOTES.md's open question, but there's also no way to stop between loads.
- **A different oven repeats an unconfirmed load.** After a kill during the load for 100, `--resume` with another oven's address heated a to 100 again, reported one firing and exited with 0. README.md says that addresses may change, and only warns of this for the oven's own power cut.
- **A step that will never be run can block a resume.** a was demagnetized at 100, with 680 left in its plan. Once the oven only reached 600, b couldn't go on to 200, and the 680 can't be removed.
- **A refusal doesn't always name the first specimen at fault,** as the ticket asks. If a gains 720 in an oven for 700, and b's step is altered, it names b. `--show` takes a's 720.
- **After a kill, a demagnetized or voided specimen may be refused a step,** though README.md says that it can gain any. With `a,200 300,10` killed just after its reading, `--show` says `demagnetized`, yet `a,100 200 300,10` is refused as too cool. Resuming once with the old plans clears that, but the message doesn't say so.

### Tried, with nothing else wrong
- 600 generated records, each with up to seven runs that met kills, signals, stray fields, overheats, 409s, 500s, time limits and unreadable specimens, and with steps added in between. Loads, readings, firings and `--show` were compared with what the devices did.
- Five resumes at once, a record cut at every byte, a disk that fills at 33 points of a resume that adds steps, links, pipes, closed standard streams, a closed log, and a signal while the oven hangs.
- Odd plans (no rows, repeated columns, ragged rows, a byte order mark, control characters in names, the largest numbers), and odd replies from both devices.
- 20,000 specimens of 13 steps took 111 s on instant devices, and `--show` under a second. A record of 200,000 specimens reads back.
- Real power cuts weren't tried.

### What's called proved
These five slips, planted together in a scratch copy, left all 196 claims proved. README.md now says that those jobs are only tested.

- Skipping a record's later entries as it's read.
- Zeroing a reading's x as its entry is added up.
- Running without the record that was opened.
- Dropping the record's failure on its way to the exit code.
- Taking the magnetometer's `working` for `unreadable`.

## 2027-01-07, a second review, at 5bbbe8b
Two more bugs found, both seen on the built program against pretend devices. The code hasn't changed since the review above, so its bug is still open. Here the oven holds two, and loads cool in zero field.

### Bug: a new load can start after Ctrl-C or SIGTERM, and is then voided
README.md says that a signal stops the run. NOTES.md says that a load never started if every request for it was answered with 409 and then a signal came. Yet if the program is paused when the signal comes, it starts a load and then abandons it. The heat can't be undone. With `--record` the specimen is `held`, but is still heated. Both cases have the plan `a,100 200,`.

1. **The log is paused.** Run it in a terminal. While a is being measured at 100, press Ctrl-S. Let that measurement end, wait a few seconds, and press Ctrl-C. The oven has had no request for 200 by then.
   - Right: no load for 200, and the row `a,200,0,,,,,not heated`.
   - Seen, 10 times in 10: the oven starts the load for 200 just after Ctrl-C, and the row is `a,200,1,,,,,voided: the oven didn't confirm the load`.
   - The same happens if the log is a full pipe, as behind a pager. There a load started 3 s after SIGINT, SIGTERM or SIGHUP.
2. **The program is suspended.** The oven answers 409 for its first 3 s. Press Ctrl-Z at 1.5 s, and type `kill %1` at 4 s.
   - Right: no load, and the row `a,100,0,,,,,not heated`.
   - Seen, 8 times in 10: the oven starts the load after the `kill`, and the row is `a,100,1,,,,,voided: the oven didn't confirm the load`.

### Bug: a load that's waiting for a busy oven starts after "no more loads start"
NOTES.md says that no more loads start once a measurement has run out of time, or the record can't be written. Both cases have a, b, c and d at `100 200`. The load of a and b cools at once. The oven then answers 409 until 7.5 s, as when another run is sharing it, and takes the next request after that.

1. **The magnetometer has been given up.** It always answers `working`, under `--magnetometer-timeout 2s`.
   - Right: the oven isn't asked again after about 2 s, and the rows for c and d are `c,100,0,,,,,not heated` and the like. Nothing can measure them any more.
   - Seen: it goes on asking, and starts the load of c and d at 8 s. Both are then `voided: the run stopped before it was measured`, so two sound specimens are lost. If the oven stays busy, the run goes on asking until `--oven-timeout`, which is 12 hours by default.
2. **The record has failed.** With `--record`, the disk refuses writes from 1 s on, and a is read at 2 s.
   - Right: c and d are `not heated` at 100, and exit 3.
   - Seen: the log says `record: it can't be written, so no more loads start` at 2 s, and the load of c and d starts at 8 s. It exits with 3, and `--resume` does finish the run.
   - The load also starts if the record is removed at 1 s, and then there's nothing to resume.

### For the owner to decide
- **Waiting for a busy oven uses up the load's time limit, and can void sound specimens.** Under `--oven-timeout 6s`, with the oven busy for 3.5 s, a load that takes 3 s was voided as unconfirmed. If the oven comes free just before the limit, or while the program is suspended past it, the one last request starts the load, and it's voided at that very moment. That follows NOTES.md, but README.md says that the limit is for "one load, from heating to cooling". Should it count from when the oven takes the load?
- **A signal while the report is being made loses it.** With 96 specimens of 13 steps, SIGTERM and then SIGHUP 0.3 to 1.2 ms later left an empty report 11 times in 30, and a cut one once. The same signal twice did no harm. One SIGTERM also cut a finished run's report at 1 MiB, while its reader was paused. Without a record, only the log is left.
- **A controller that always takes over 10 s to reply to a PUT is never heard.** With replies after 12 s, a load that cooled in zero field was voided as unconfirmed. After 8 s it wasn't. README.md doesn't give that limit, and no option changes it.

### Tried, with nothing else wrong
- Three runs at once on one oven and one magnetometer, twenty times. Each specimen was heated once to each step, and got its own readings.
- Closing the terminal about 170 times, Ctrl-C with the log going through `tee`, `nohup`, `timeout`, and limits on file size and open files.
- Fourteen other HTTP statuses before a run of 409s, 409s with odd bodies, `Retry-After`, chunked replies, extra members, and idle or dropped connections.
- Addresses with a path or a query, a proxy in the environment, and time limits of up to a thousand years.
- A record with a 255-byte or non-UTF-8 name, in a folder that's renamed during the run, with text appended to it, or shown from a pipe. Plans that are replaced during a run, or swapped with the record or the report.
- Columns that differ only in case, accents typed two ways, very long names, and the choice of the first load among 5,000 specimens.
