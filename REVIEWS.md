# Reviews

## 2027-01-07, at 2d1e106
One bug found. Everything here was seen on the built program, against pretend devices.

### Bug: a record that's replaced during a run can go unnoticed
NOTES.md says that if the record "is removed or replaced during a run, no more loads start, and nothing more is written", and that the exit code is 3. That happens after `rm site.rec` and `mv copy site.rec`, but not in these two cases. Each starts with the plan `a,100 200 300,` and `--record site.rec`. Every load cools in zero field.

1. **The old file keeps a name, and a specimen is then heated to a cooler step.** While the load for 100 is `working`, run `cp site.rec copy; mv -b copy site.rec`. That's how an editor that keeps `site.rec~` saves a file.
   - Right: no load for 200, the row `a,200,0,,,,,not heated`, and exit 3.
   - Seen: it heats a to 200 and 300, and exits with 0, with no warning. `--show site.rec` still has a held at 100. `--resume site.rec` then heats a to 200 and 300 again, reports readings for 100 and 200 that were taken after 300, and exits with 0. The oven saw 100, 200, 300, 200, 300, which breaks rules 1, 6 and 9.
   - The same happens after `mv site.rec old; cp old site.rec`, or after `mv copy site.rec` if the record has a second hard link, as some backups make.
2. **It's overwritten in place, and the record is lost.** Run `cp site.rec copy` during the load for 100, and `cp copy site.rec` during the load for 200.
   - Right: no load for 300, the row `a,300,0,,,,,not heated`, and exit 3.
   - Seen: it writes on, heats a to 300, and exits with 0, with no warning. `--show` and `--resume` then say "the record is damaged", so that heat was given with no record that can be resumed, against rule 11.
   - The same happens if another record is copied over it, or if it's emptied by `: > site.rec`.

### For the owner to decide
These follow README.md or NOTES.md, but could hurt a user.

- **One specimen can block a record for good.** With a, b and c at `100 200`, the magnetometer answers 404 for a alone. All three are heated and held. Every `--resume` asks for a first and times out, so b and c are never measured, and plans without a are refused. It's the same if the oven always answers 400 for one load. Should a technician be able to withdraw a specimen?
- **An added step can't be taken back, even if it was never run.** `a,100,` was resumed as `a,100 690,` while the oven was busy, which left a `not heated` at 690. `a,100 200,` is now refused, so the record can't go on without that mistyped step.
- **Stopping a run to add closer steps can come too late.** With `a,100 300,`, the load for 300 starts as soon as 100 is read. After Ctrl-C, `a,100 200 300,` is refused. That's NOTES.md's open question, but there's also no way to stop between loads.
- **A different oven repeats an unconfirmed load.** After a kill during the load for 100, `--resume` with another oven's address heated a to 100 again, reported one firing and exited with 0. README.md says that addresses may change, and only warns of this for the oven's own power cut.
- **A step that will never be run can block a resume.** a was demagnetized at 100, with 680 left in its plan. Once the oven only reached 600, b couldn't go on to 200, and the 680 can't be removed.
- **A refusal doesn't always name the first specimen at fault,** as the ticket asks. If a gains 720 in an oven for 700, and b's step is altered, it names b. `--show` takes a's 720.
- **After a kill, a demagnetized or voided specimen may be refused a step,** though README.md says that it can gain any. With `a,200 300,10` killed just after its reading, `--show` says `demagnetized`, yet `a,100 200 300,10` is refused as too cool. Resuming once with the old plans clears that, but the message doesn't say so.

### Tried, with nothing else wrong
- 600 generated records, each with up to seven runs that met kills, signals, stray fields, overheats, 409s, 500s, time limits and unreadable specimens, and with steps added in between. Loads, readings, firings and `--show` were compared with what the devices did.
- Five resumes at once, a record cut at every byte, a disk that fills at 33 points of a resume that adds steps, links, pipes, closed standard streams, a closed log, and a signal while the oven hangs.
- Odd plans (no rows, repeated columns, ragged rows, a byte order mark, control characters in names, the largest numbers), and odd replies from both devices.
- 20,000 specimens of 13 steps took 111 s on instant devices, and `--show` under a second. A record of 200,000 specimens reads back.
- Real power cuts weren't tried.

### What's called proved
These five slips, planted together in a scratch copy, left all 196 claims proved. README.md now says that those jobs are only tested.

- Skipping a record's later entries as it's read.
- Zeroing a reading's x as its entry is added up.
- Running without the record that was opened.
- Dropping the record's failure on its way to the exit code.
- Taking the magnetometer's `working` for `unreadable`.
