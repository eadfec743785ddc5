# demag
Demagnetizes rock specimens in steps, for a paleomagnetism lab. It heats each specimen to its next temperature, cools it in zero field, measures it and decides whether to go on. The oven and the magnetometer work at the same time.

## Running it
Build it with `stet build`. demo/bench.py plays both devices, and stops by itself after ten minutes.

    python3 demo/bench.py 8700 &
    sleep 1
    tmp/main demo/plans.csv --oven http://127.0.0.1:8700 --magnetometer http://127.0.0.1:8700

The plans are a CSV file. Steps are whole degrees Celsius, each hotter than the last. A specimen stops early once its moment is below `stop_below`, which may be blank or left out. Moments are in whole pA·m².

    specimen,steps,stop_below
    basalt-1,200 400 550 600,
    basalt-2,200 400 550 600,20000

Each load and reading is logged to standard error as it happens. At the end, the report goes to standard output, as in demo/report.csv:

    specimen,celsius,firings,x,y,z,moment,outcome
    basalt-2,400,1,18554,-13915,30923,38653,measured
    basalt-2,550,1,3565,-2674,5942,7427,demagnetized

`firings` is how many times the specimen was heated to that step, counting a load that the oven didn't confirm, unless it answered every request for it with 409. Its last row says `complete`, `demagnetized`, `voided:` with a reason, or `not heated` if the run stopped before that step.

| Option | Default | What it limits |
|-|-|-|
| `--max-firings` | 3 | How often a specimen is heated to one step, if it keeps cooling in a stray field |
| `--oven-timeout` | 12h | One load, from heating to cooling |
| `--magnetometer-timeout` | 1h | One measurement |

It exits with 0 if every specimen finished, 1 if some didn't, 2 if it couldn't start and heated nothing, and 3 if the report couldn't be written. Ctrl-C, SIGTERM and SIGHUP stop the run and print the report so far, and the program then ends by that signal. A run can't be resumed, and after a kill or a power cut the log is the only record, so keep it. It isn't synced to disk, so a power cut may take its last lines.

## The devices
Both are invented. They speak JSON over plain HTTP, and move the specimens themselves.

| Request | Body | Reply |
|-|-|-|
| `GET /oven` | | `{"capacity":12,"max_celsius":700}` |
| `PUT /oven/loads/ID` | `{"celsius":200,"specimens":["a","b"]}` | `{"state":"working"}`, then `zero_field`, `stray_field` or `overheated` |
| `GET /magnetometer` | | Any 2xx |
| `PUT /magnetometer/measurements/ID` | `{"specimen":"a"}` | `{"state":"working"}`, then `unreadable`, or `{"state":"read","x":1,"y":2,"z":3}` |

A reading's components are rounded to whole numbers. The first PUT with an ID starts that job, and a repeat only asks how it's going. A device that's busy with another job responds with 409. demag repeats a PUT every second, through any error, until the job ends or its time is up.

## What's proved
**Before any heat**
- A run starts only if the plans were read, their names all differ, both devices answered, and no step is above the oven's `max_celsius`.
- The oven's capacity, `--max-firings` and the two time limits each go to the part that they're meant for.

**Each specimen**
- Its readings follow its plan with no step left out, so their temperatures strictly increase.
- It asks for the oven at a step only once all its earlier steps have been read. It asks again at that step only after a stray field, at most `--max-firings` times in all, and never after a load that overheated or wasn't confirmed.
- It joins the magnetometer's queue only when it's been told that its latest firing, at its current step, cooled in zero field.
- Its series has exactly the readings that the queue gave it under its own name, in order. After each one, it goes on exactly when it has steps left and that reading isn't below `stop_below`. It's left as `not heated` only if the oven's queue turned it away before any firing at that step.
- Each step's count of firings, and a reason for voiding, agree with what the queues told it.

**The magnetometer**
- The queue answers a request by measuring the specimen that it names. It passes on the first good reading, and says "unreadable" only after three bad ones.
- A reply that's parsed as `read` ends its job. It's taken exactly when it has three numbers in range.
- A reading's x, y and z are each within a half of that axis's number in the controller's reply to a request with that name. The code and these claims share the helpers that read a number and compare it, which are only tested. So is which way an exact half goes.

**The oven**
- A load has at least one specimen and no more than the capacity, and each of them was waiting for that load's step. There's always a load to take when every specimen that's left is waiting.
- A load is sent with its own step and specimens, and each repeat has the same ID. It counts as cooled in zero field, cooled in a stray field or overheated only if the controller said so.
- A load counts as no firing exactly when the oven was busy at every call for it. It's only taken to be busy after a 409, and if none of the HTTP client's tries at that call can have been carried out. That a plain 409 always counts as busy is only tested.
- The rack marks a load's specimens with that load's outcome, and no others, and puts them back to wait only if it was no firing. The queue turns a specimen away only while it's waiting. Only the oven's task can load or unload a specimen.
- A load that overheats, isn't confirmed or never starts closes the queue.

**At the end**
- After a signal, the run is given at least 30 s to wind down. That it does, and that the report is then printed, is only tested.
- A run that ends has one series for each plan, in order, and the report is made from those. Printing the report gives exit code 0 exactly when it was written and every specimen finished.

The compiler also refuses any path on which a heated specimen isn't measured, reheated or voided, and any use of the `Oven` or `Magnetometer` port that isn't from that device's queue.

## Where the proofs stop
- **Between tasks.** Each queue's two ends are proved, but not the way from one to the other. For the magnetometer that's Stet's server/mailbox, which has to give each reply to the call that it's for. For the oven it's the waiting and waking, and that no specimen's task changes another's place. So it's only tested that each specimen gets its own answers, that a queue turns a specimen away only once the run is stopping, that the oven stops when the magnetometer is given up, and that a run ends.
- **At the devices.** They're taken at their word, and have to remember each job's ID. A run knows nothing of the heat that an earlier run gave. HTTP is only tested, and so is that each job has a new ID, that the ID is in the request's path, and when a job is given up.
- **At the text.** Reading the plans' cells and the options, and writing the report and the log, are only tested.

## What's only tested
- Whole runs on fake devices check the load and step rules at every simulated step, with lost and late calls, device faults and stops at any moment. Each series and its logged readings are then compared with what the devices really did.
- Which load goes next is compared with a slow model on small racks, and a run with no faults has to use the fewest loads.
- The real command runs on a simulated machine, for its defaults, time limits, signals and exit codes, for each kind of answer from a busy oven, for what the log holds after a kill, and for being suspended at any moment.
- Generated reports are read back. Generated components, with any fraction and in and out of range, are tried on each axis and in each way of writing a number, and compared with rounding by hand.
- The scripts in test/ run the built program, with up to 2,000 specimens, and press Ctrl-C in a run of that size. One gives it a log that can't be written.

## What's checked as it runs
The program panics if a specimen is missing from the rack, if one is taken away while it waits for the oven or stops waiting while it's in there, or if a column is missing after the header was accepted. Only a bug could cause those.
