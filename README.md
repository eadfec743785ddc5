# demag
Demagnetizes rock specimens in steps, for a paleomagnetism lab. It heats each specimen to its next temperature, cools it in zero field, measures it and decides whether to go on. The oven and the magnetometer work at the same time.

## Running it
Build it with `stet build`. demo/bench.py plays both devices, and stops by itself after ten minutes.

    python3 demo/bench.py 8700 &
    sleep 1
    tmp/main demo/plans.csv --oven http://127.0.0.1:8700 --magnetometer http://127.0.0.1:8700

The plans are a CSV file. Steps are whole degrees Celsius, each hotter than the last. A specimen stops early once its moment is below `stop_below`, which may be blank or left out. Moments are in whole pA·m².

    specimen,steps,stop_below
    basalt-1,200 400 550 600,
    basalt-2,200 400 550 600,20000

Each load and reading is logged to standard error as it happens. At the end, the report goes to standard output, as in demo/report.csv:

    specimen,celsius,firings,x,y,z,moment,outcome
    basalt-2,400,1,18554,-13915,30923,38653,measured
    basalt-2,550,1,3565,-2674,5942,7427,demagnetized

`firings` is how many times the specimen was heated to that step, counting a load that the oven didn't confirm, unless it answered every request for it with 409. Its last row says `complete`, `demagnetized`, `voided:` or, with a record, `held:` and a reason, or `not heated` if the run stopped before that step.

| Option | Default | What it limits |
|-|-|-|
| `--max-firings` | 3 | How often a specimen is heated to one step, if it keeps cooling in a stray field |
| `--oven-timeout` | 12h | One load, from heating to cooling |
| `--magnetometer-timeout` | 1h | One measurement |

A job's time counts from when the device first says that it's `working` on it. Until then, a device that's busy or out of reach is asked for up to that same time.

It exits with 0 if every specimen finished, 1 if some didn't, 2 if it couldn't start and heated nothing, and 3 if the report or the record couldn't be written. Ctrl-C, SIGTERM and SIGHUP stop the run, even if it was paused. It asks the oven nothing more, prints the whole report so far, and then ends by a signal that it received. Without `--record`, a run can't be resumed, and a kill or a power cut leaves only the log, so keep it. It isn't synced to disk, so a power cut may take its last lines.

## Keeping a record
Give one of these, with the same plans each time, apart from any steps that you add. Reports and exit codes then cover all of the record's runs.

| Option | What it does |
|-|-|
| `--record FILE` | Starts a run and keeps its record. FILE mustn't exist |
| `--resume FILE` | Goes on from that record, and keeps it up to date. Time limits and addresses may change. If `--max-firings` is left out, the record's applies |
| `--show FILE` | Prints the report as if the run had stopped there. It needs no addresses, changes nothing, and works during a run |

With a record, a specimen is only voided if it overheated, or cooled in a stray field on its last allowed firing. Other trouble leaves it `held`, and `--resume` goes on with it. If the record can't be written, no more loads start, and it can be resumed once the disk is well. They stop too if it's removed, moved, replaced or overwritten during the run, and one that was moved can be resumed where it is. Copying it or linking to it does no harm. NOTES.md has the details.

Resume only the latest copy of a record. An older one doesn't know of the heat since, and would give it again.

The oven is trusted to remember its jobs through a power cut of its own. If it forgot a load that's unconfirmed, `--resume` would heat that load again at the same step, and couldn't tell.

### Adding steps
Once the run has ended or you've stopped it, write the new steps into the plans, at the end of a specimen's list or earlier in it, and resume. Here basalt-1 gains 580, 620 and 650:

    specimen,steps,stop_below
    basalt-1,200 400 550 580 600 620 650,
    basalt-2,200 400 550 600,20000

`--show` takes the new plans too, so you can first see what's next for each specimen. Once the resumed run starts, the record has them, and every later `--resume` or `--show` needs those steps. You can add more then.

- A `complete` specimen goes on to its new steps. One that's `demagnetized` or voided stays so, whatever it gains.
- Unless it's demagnetized or voided, a specimen can only gain steps that are hotter than any load that it may have been in. So that 580 is refused once basalt-1 has been read or held at 600, but not if it's `not heated` there.
- An added step has to be within the oven's `max_celsius`. `--show` doesn't ask the oven, so only `--resume` checks that.
- A step can't be removed or altered, and the names, their order and `stop_below` can't change.

A refusal names the first specimen at fault, exits with 2 and leaves the record untouched.

### The record's form
It's a text file, and isn't meant to be edited.

    demag record 1 00000000000000ec 92d116c0
    4947d52d {"max_firings":3,"plans":[{"name":"a","steps":[100,200],"stop_below":0},{"name":"b","steps":[100],"stop_below":6}]}
    92d116c0 {"load":{"job":"first","celsius":100,"specimens":["a","b"]}}
    b82c0bdf {"outcome":"zero_field"}
    c3afedaf {"reading":{"specimen":"a","moment":{"x":3,"y":-4,"z":0}}}
    1d23900c {"unreadable":"b"}
    1a79e707 "resumed"

The first line is the header, which is rewritten in place. After `demag record 1` it has, in hex, how many of the file's bytes are safely on disk, and the checksum of the line that ends there. The other lines are only added to. Each has a CRC-32 of all the JSON so far, and then its own JSON. The first of them holds the first run's plans and `--max-firings`, and the rest say what happened:

| Entry | Meaning |
|-|-|
| `load` | The oven is about to be asked for this load. It's unconfirmed until it has an outcome |
| `outcome` | The latest load was `zero_field`, `stray_field`, `overheated` or `never_started` |
| `reading` | A specimen's reading at its current step |
| `unreadable` | A specimen used up its three tries |
| `resumed` | Another run began |
| `plans` | That run added steps, and these are all of the plans from here on. A release from before steps could be added takes this for damage |

Each entry is written as it happens. The lines are synced, and then the header is updated and synced, before each load and at the start and end of a run. That also follows `plans`, any outcome but `zero_field`, and a reading that leaves a specimen demagnetized. So a crash can only tear lines that the header doesn't count, and those are dropped from the first flaw on. Any flaw in what the header counts is damage, and so is a file that's shorter than it says. A run holds an `flock` on the file.

## Limits on stopping
- **A record that's changed.** Its name, length and first line are checked before each write, after each sync and so before each load. An edit in place that keeps its length and first line isn't noticed, and nor is one that falls in the instant between a check and its write. `--resume` can't tell an older copy from the latest. If the latest was removed or overwritten, only the report and the log show the heat since that copy.
- **A signal.** A request that's already on its way, even one that's still connecting, can start its load, which counts as unconfirmed. A load that's in the oven isn't stopped. The log may say that a specimen goes in the oven, and then that its load never started.
- **A load that's waiting for the oven.** It's dropped at its next turn to ask, within a second or so. But once one of its requests has had any answer but 409, or none, it may have started, so it's asked for until it ends, and that can start it. A disk that has begun to refuse writes is only noticed when one fails, and the magnetometer is only given up when its time has run out.
- **Time limits.** Only a `working` starts a job's time. If the oven takes a load just as the wait runs out, and that reply is lost, the load is given up as unconfirmed. A wait and its job can take twice the limit in all, and a resumed run counts afresh. A reply that takes over 10 s counts as none.
- **The report.** It's lost or cut short if it hasn't been taken 30 s after the first signal, at a second Ctrl-C, or at SIGKILL or SIGQUIT. Ctrl-C in a terminal also reaches the other programs in a pipeline, and may end the report's reader. A signal that stops the first checks, before any heat, leaves no report. With a record, `--show` prints it again.

## The devices
Both are invented. They speak JSON over plain HTTP, and move the specimens themselves.

| Request | Body | Reply |
|-|-|-|
| `GET /oven` | | `{"capacity":12,"max_celsius":700}` |
| `PUT /oven/loads/ID` | `{"celsius":200,"specimens":["a","b"]}` | `{"state":"working"}`, then `zero_field`, `stray_field` or `overheated` |
| `GET /magnetometer` | | Any 2xx |
| `PUT /magnetometer/measurements/ID` | `{"specimen":"a"}` | `{"state":"working"}`, then `unreadable`, or `{"state":"read","x":1,"y":2,"z":3}` |

A reading's components are rounded to whole numbers. The first PUT with an ID starts that job, and a repeat only asks how it's going. A device that's busy with another job responds with 409. demag repeats a PUT every second, through any error, until the job ends, its time is up or the run has to stop.

## What's proved
**Before any heat**
- A run starts only if the plans were read, their names all differ, both devices answered, and no step is above the oven's `max_celsius`.
- The oven's capacity, `--max-firings` and the two time limits each go to the part that they're meant for.
- A resumed run has the plans that its record began with, apart from added steps, and the record's `--max-firings`. The oven has room for any unconfirmed load.

**Each specimen**
- Its readings follow its plan with no step left out, so their temperatures strictly increase. Steps that are added once it's demagnetized or voided don't count as part of its plan.
- It asks for the oven at a step only once all its earlier steps have been read. It asks again at that step only after a stray field, at most `--max-firings` times in all, and never after a load that overheated or wasn't confirmed.
- It joins the magnetometer's queue only when it's been told that its latest firing, at its current step, cooled in zero field.
- Its series has exactly the readings that the queue gave it under its own name, in order. After each one, it goes on exactly when it has steps left and that reading isn't below `stop_below`. It's left as `not heated` only if the oven's queue turned it away before any firing at that step.
- Each step's count of firings, and a reason for voiding or holding, agree with what the queues told it, added to what the record said. It's voided exactly when the reason is an overheat, or a stray field with no firing left.

**The magnetometer**
- The queue answers a request by measuring the specimen that it names. It passes on the first good reading, and says "unreadable" only after three bad tries. That a reply such as `working` never counts as a bad try is only tested.
- A reply that's parsed as `read` ends its job. It's taken exactly when it has three numbers in range.
- A reading's x, y and z are each within a half of that axis's number in the controller's reply to a request with that name. The code and these claims share the helpers that read a number and compare it, which are only tested. So is which way an exact half goes.

**The oven**
- A load has at least one specimen and no more than the capacity, and each of them was waiting for that load's step. There's always a load to take when every specimen that's left is waiting.
- A load is sent with its own step and specimens, and each repeat has the same ID. It counts as cooled in zero field, cooled in a stray field or overheated only if the controller said so.
- A new load that's sent counts as no firing exactly when the oven was busy at every call for it. It's only taken to be busy after a 409, and if none of the HTTP client's tries at that call can have been carried out. That a plain 409 always counts as busy is only tested.
- Each request follows its own look for a signal, which found none. Until a load may have started, each request also needs a fresh word that the queue is open and the record is synced. That the look finds every signal that has been sent is only tested.
- The rack marks a load's specimens with that load's outcome, and no others, and puts them back to wait only if it was no firing. The queue turns a specimen away only while it's waiting. Only the oven's task can load or unload a specimen.
- A load that overheats, isn't confirmed or never starts closes the queue.

**With a record**

A resumed run first works out from the record where each specimen stands. That it gets this right is only tested, and these rules start from its answer.
- A resumed specimen keeps its readings. It never asks for the oven at a step at which it has cooled in zero field, or at a cooler one. One that's demagnetized, voided or has no steps left is neither heated nor measured.
- An unconfirmed load is asked about before any other, with its own ID, step and specimens, and stays one firing. Its specimens are told what the oven said, and otherwise that it's still unconfirmed. Unless it cooled, the queue closes.
- A new load is given to the record just as it's sent, and the oven is only asked for a load once the record has said that it's synced. The record's file only says so if no write to it has failed, and it syncs before and after it writes its header.
- The record's file is checked before each entry is written, and again before it says that it's synced. That this check notices a record that's been moved, replaced or overwritten is only tested.
- Each outcome and reading goes to the record before its specimen can act on it.
- Once a specimen is known to have a reading, or to have cooled in zero field at a step, no later entry undoes that. The record refuses a load that would heat it to that step again, or to a cooler one.
- New plans are taken only if all that they do is add steps. Each added step has to be hotter than the step that its specimen was last read or is held at, unless that specimen is demagnetized or voided. It's only tested that such plans are taken, and that a refusal leaves the file untouched. A crash can leave a record that refuses some of them, as NOTES.md explains.
- Added steps change no reading, and nothing about a demagnetized or voided specimen. A held one stays held at its step. Any other goes on to the first unread step of its new plan, which is hotter than every step that it was read at. It's complete only if there's no such step.
- A record is locked before it's read for a run. `--show` can't use the network or change a file.

**At the end**
- The report is written inside the code that catches signals, whose grace period is at least 30 s. That each signal is caught, that the run winds down in that time, and that the whole report is then printed, is only tested.
- A run that ends has one series for each plan, in order, and the report is made from those. The exit code is 0 only if the report was written and every specimen finished. That it's 3 when the record couldn't be written is only tested.

The compiler also refuses any path on which a heated specimen isn't measured, reheated, voided or held, and any use of the `Oven` or `Magnetometer` port that isn't from that device's queue.

## Where the proofs stop
- **Between tasks.** Each queue's two ends are proved, but not the way from one to the other. For the magnetometer that's Stet's server/mailbox, which has to give each reply to the call that it's for. For the oven it's the waiting and waking, and that no specimen's task changes another's place. So it's only tested that each specimen gets its own answers, that a queue turns a specimen away only once the run is stopping, that the oven stops when the magnetometer is given up, and that a run ends.
- **At the devices.** They're taken at their word, and have to remember each job's ID. A run knows nothing of the heat that an earlier run gave, except from its own record. HTTP is only tested, and so is that each job has a new ID, that the ID is in the request's path, and when a job is given up.
- **At the disk.** What a run gives to its record is proved. That it reaches the file that you named, and that `--resume` and `--show` read all of it back correctly, is only tested. So are surviving a crash, even with added steps, telling a crash from damage, and keeping other runs out. The disk has to keep what it syncs, and to write the header's sector whole or not at all.
- **At the text.** Reading the plans' cells and the options, and writing the report and the log, are only tested.

## What's only tested
- Whole runs on fake devices check the load and step rules at every simulated step, with lost and late calls, device faults and stops at any moment. Each series and its logged readings are then compared with what the devices really did.
- Which load goes next is compared with a slow model on small racks, and a run with no faults has to use the fewest loads.
- The real command runs on a simulated machine, for its defaults, time limits, signals and exit codes, for each kind of answer from a busy oven, for what the log holds after a kill, and for being suspended at any moment.
- With a record, it's killed, loses power and meets a failing disk at each write, in new and resumed runs and those that add steps, and several runs race for one record. Each time, resuming has to give the report of a run with no trouble, from the same loads. A sample record is cut short and changed at every byte.
- At generated moments, the record is copied, linked, moved, replaced and emptied, the disk fails, the magnetometer sticks, and a signal comes to a run that's suspended or waiting for its disk. No load may start after such trouble, even if a busy oven then comes free. Generated waits for a busy device have to leave each job its whole time.
- Steps are added anywhere between generated runs with device faults, under the same load and step rules. Records from before steps could be added are shown and resumed. Which specimen a refusal names is only tested too.
- Generated reports are read back. Generated components, with any fraction and in and out of range, are tried on each axis and in each way of writing a number, and compared with rounding by hand.
- The scripts in test/ run the built program, with up to 2,000 specimens, and press Ctrl-C in a run of that size. One gives it a log that can't be written. Another kills and resumes a run of 3,000 specimens and 13 steps twenty times, and adds two of those steps on the way. Others send signals to runs that are suspended or stuck on their log, and each pair of signals to one whose report of 39,000 rows isn't being read.

## What's checked as it runs
The program panics if a specimen is missing from the rack, if one is taken away while it waits for the oven or stops waiting while it's in there, or if a column is missing after the header was accepted. It also panics, before the oven is asked, if a load or any other entry doesn't follow from what its record already says, or if its account of the record's specimens or sizes doesn't add up. Only a bug could cause those.
