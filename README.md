# demag
demag runs thermal demagnetization for a paleomagnetism lab. You give it a list of rock specimens, each with a plan of rising temperatures. It has the oven heat each specimen to its next step and cool it in zero field, has the magnetometer measure the magnetism that's left, and decides whether to go on. Specimens that are due for the same step share a load, and the two devices work at the same time. At the end, it reports each specimen's measurements.

## Running it
You don't need a lab to try it, since demo/bench.py plays both devices. It stops by itself after ten minutes. Run these commands from the project's top folder:

    stet build
    python3 demo/bench.py 8700 &
    sleep 1
    tmp/main demo/plans.csv --oven http://127.0.0.1:8700 --magnetometer http://127.0.0.1:8700

The plans are a CSV file, and this is demo/plans.csv:

    specimen,steps,stop_below
    basalt-1,200 400 550 600,
    basalt-2,200 400 550 600,20000
    shale-1,150 400,

Steps are whole degrees Celsius, each hotter than the last. A specimen stops early once its moment is below `stop_below`, and runs every step if that's blank or left out. Moments are in whole pA·m². Nothing is heated unless the whole file is valid, both devices answer, and every step is within the oven's `max_celsius`.

Each load and reading is logged to standard error as it happens. The report goes to standard output at the end. demo/report.csv has the whole of this one:

    specimen,celsius,firings,x,y,z,moment,outcome
    ...
    basalt-2,550,1,3565,-2674,5942,7427,demagnetized
    shale-1,150,2,42606,-31955,71011,88763,measured
    shale-1,400,1,23943,-17957,39905,49881,complete

`firings` is how many times the specimen was heated to that step, counting a load that the oven may have started but didn't confirm. Here shale-1 first cooled in a stray field, so it was reheated. A specimen's last row says how it ended:

| Outcome | Meaning |
|-|-|
| `complete` | It was read at every step of its plan. |
| `demagnetized` | Its moment fell below `stop_below`. |
| `voided:` and a reason | It may have been heated to this step, has no reading there, and is withdrawn for good. |
| `held:` and a reason | It has no reading there either, but its record lets a later run go on with it. |
| `not heated` | The run stopped before this step. |

These options change how long a run keeps trying:

| Option | Default | What it limits |
|-|-|-|
| `--max-firings` | 3 | How often a specimen is heated to one step, if it keeps cooling in a stray field |
| `--oven-timeout` | 12h | One load, from heating to cooling |
| `--magnetometer-timeout` | 1h | One measurement |

A job's time counts from when the device first says that it's `working` on it. Until then, a device that's busy or out of reach is asked for up to that same time.

demag exits with 0 if every specimen is complete or demagnetized, 1 if some aren't, 2 if it couldn't start and heated nothing, and 3 if the report or the record couldn't be written. Ctrl-C, SIGTERM and SIGHUP stop a run, even one that's paused. It asks the oven nothing more, prints the whole report so far, and then ends by a signal that it received.

## Recording and resuming a run
A real run takes days, so keep a record of it. You can then resume it after a signal, a kill or a power cut.

`--record` starts a run and keeps its record in a file that mustn't exist yet. This example uses a fresh bench, since the first one remembers the heat that it gave, and `timeout` stops the run after three seconds:

    python3 demo/bench.py 8701 &
    sleep 1
    bench=http://127.0.0.1:8701
    timeout 3 tmp/main demo/plans.csv --oven $bench --magnetometer $bench --record tmp/site.rec

`--show` prints the report as if the run had stopped where the record does. It needs no devices, changes nothing, and works during a run:

    tmp/main demo/plans.csv --show tmp/site.rec

`--resume` goes on from the record, and keeps it up to date. Its report and exit code cover all of the record's runs:

    tmp/main demo/plans.csv --oven $bench --magnetometer $bench --resume tmp/site.rec

Give it the same plans, apart from any steps that you add. Time limits and addresses may change, but the record's `--max-firings` applies. **Resume only the latest copy of a record.** An older one doesn't know of the heat since, and would give it again.

With a record, a specimen is only voided if it overheated, or cooled in a stray field on its last allowed firing. Other trouble leaves it `held`. If the record can't be written, or is removed, moved, replaced or overwritten during the run, no more loads start. You can resume it once the disk is well, or from where it was moved to. Copying it or linking to it does no harm.

## Adding a step
Once the run has ended or you've stopped it, write the new steps into the plans, at the end of a specimen's list or earlier in it, and resume. Here shale-1 gains a step at 500:

    sed 's/150 400/150 400 500/' demo/plans.csv > tmp/more.csv
    tmp/main tmp/more.csv --oven $bench --magnetometer $bench --resume tmp/site.rec

`--show` takes the new plans too, so you can first see what's next for each specimen. Once the resumed run starts, the record has the new steps, and every later `--resume` or `--show` needs them.

- A specimen that's `demagnetized` or voided takes steps anywhere in its list, but never runs them.
- Any other specimen, even a `complete` one, goes on to its new steps, and can only gain ones that are hotter than every load that it may have been in. So shale-1 can't gain 300 once it has been read or held at 400, but it can if it's `not heated` there.
- A step can't be removed or altered, and the names, their order and `stop_below` can't change.

Plans that break these rules are refused. The refusal names a specimen at fault, exits with 2 and leaves the record untouched.

## What's proved, and what's only tested
`stet prove --thorough` proves these rules, each of one part of the program:

- **Starting.** A run starts only if both devices answered, the specimens' names all differ, and no step is above the oven's `max_celsius`.
- **Each specimen.** Its readings follow its plan with no step left out, and are just those that the magnetometer's queue gave it. It asks to be measured only once it's told that it cooled in zero field at its current step. It asks for a hotter step only after a reading that isn't below `stop_below`, and for the same step only after a stray field, within `--max-firings`. The compiler also refuses code that drops a heated specimen.
- **Each load.** It fits the oven, and all of its specimens were waiting for its step. It counts as cooled or overheated only if the oven said so, and as no firing only if any requests for it were refused with 409. Each request follows a look for a signal that found none. Until the load may have started, each also needs an open queue and a synced record.
- **Resuming.** Given where the record says that a specimen stands, it keeps its readings, and never asks for a step at which it has cooled in zero field, or a cooler one. An unconfirmed load is asked about before any other. New plans are taken only if they just add steps, and none that would be run after hotter heat. `--show` can't use the network or change a file.
- **Ending.** A run that ends gives the report one series for each plan, in order. It exits with 0 only if the report was written and every specimen finished.

What joins those parts to each other and to the world is only tested:

- Each specimen gets its own answers from the queues, the oven stops when the magnetometer is given up, and a run ends.
- The record reaches its file, reads back correctly, survives a crash and keeps other runs out, and a run notices when it's lost.
- Signals are noticed in time, the whole report is then printed, and jobs are given up at their time limits.
- The plans, the options and the devices' replies are read correctly, and the requests, the report and the log are written correctly.

`stet test --thorough --scripts` runs the tests. Those in src/end_to_end/ run the whole command on a simulated machine, with device faults, signals, kills, power cuts and failing disks. The scripts in test/ run the built program, with up to 3,000 specimens. Real power cuts haven't been tried.

A run also checks each entry against what its record already says, and panics if it doesn't follow. Only a bug could cause that.

## Limits
**Resuming**
- Without a record, a run can't be resumed, and a kill or a power cut leaves only the log. That isn't synced to disk, so a power cut may take its last lines.
- A specimen or a load that a device always refuses blocks its record, and can't be withdrawn.
- The devices are taken at their word, and have to remember their jobs, even through a power cut. Resuming on another oven, or on one that has forgotten, repeats an unconfirmed load.
- `--resume` can't tell an older copy of a record from the latest. If the latest was removed or overwritten, only the report and the log show the heat since that copy.
- A run checks its record's name, length and first line before each write and after each sync. It misses an edit in place that keeps those, or that falls in the instant between a check and its write.
- The disk has to keep what it syncs, and to write the header's sector whole or not at all. One that has begun to refuse writes is only noticed when a write fails.

**Adding steps**
- An added step can't be taken back, even if it never ran.
- A step that's done, or will never run, still has to be within `max_celsius`. `--show` doesn't ask the oven, so it doesn't check that.
- The plans are compared with the record's before the oven is asked. So a refusal may name a later specimen before one whose step is too hot for the oven.
- After a kill, a demagnetized or voided specimen may be refused a cooler step, until the record has been resumed with its old plans. So may one whose load never started.

**Stopping**
- A run can't be told to stop between loads, and a signal doesn't stop a load that's in the oven.
- A request that's on its way when a signal comes, even one that's still connecting, can start its load, which counts as unconfirmed. The log may also say that a specimen goes in the oven, and then that its load never started.
- Once no more loads may start, one that's waiting for a busy oven is dropped within a second or so. But if one of its requests had any answer but 409, or none, it may have started. Unless a signal has come, it's then asked for until it ends, and that can start it.
- The report is lost or cut short if it hasn't been taken 30 s after the first signal, at a second Ctrl-C, or at SIGKILL or SIGQUIT. Ctrl-C in a terminal may also end the report's reader in a pipeline. With a record, `--show` prints it again. A signal that stops the first checks, before any heat, leaves no report.

**Time**
- Only a `working` starts a job's time. If the oven takes a load just as the wait runs out, and that reply is lost or is an error, the load is given up as unconfirmed.
- A wait and its job can take twice the limit in all, and a resumed run counts afresh. A device that hangs can hold the run for about a minute more.
- A reply that takes over 10 s counts as none.
- A stuck magnetometer is only given up when its time has run out, and the oven goes on until then.

## The devices' protocol
Both devices are invented. They speak JSON over plain HTTP, and move the specimens themselves.

| Request | Body | Reply |
|-|-|-|
| `GET /oven` | | `{"capacity":12,"max_celsius":700}` |
| `PUT /oven/loads/ID` | `{"celsius":200,"specimens":["a","b"]}` | `{"state":"working"}`, then `zero_field`, `stray_field` or `overheated` |
| `GET /magnetometer` | | Any 2xx |
| `PUT /magnetometer/measurements/ID` | `{"specimen":"a"}` | `{"state":"working"}`, then `unreadable`, or `{"state":"read","x":1,"y":2,"z":3}` |

A reading's components are rounded to whole numbers. The first PUT with an ID starts that job, and a repeat only asks how it's going. A device that's busy with another job responds with 409. demag repeats a PUT every second, through any error, until the job ends, its time is up or the run has to stop.

## The record's form
A record is a text file, and isn't meant to be edited.

    demag record 1 00000000000000ec 92d116c0
    4947d52d {"max_firings":3,"plans":[{"name":"a","steps":[100,200],"stop_below":0},{"name":"b","steps":[100],"stop_below":6}]}
    92d116c0 {"load":{"job":"first","celsius":100,"specimens":["a","b"]}}
    b82c0bdf {"outcome":"zero_field"}
    c3afedaf {"reading":{"specimen":"a","moment":{"x":3,"y":-4,"z":0}}}
    1d23900c {"unreadable":"b"}
    1a79e707 "resumed"

The first line is the header, which is rewritten in place. After `demag record 1` it has, in hex, how many of the file's bytes are safely on disk, and the checksum of the line that ends there. The other lines are only added to. Each has a CRC-32 of all the JSON so far, and then its own JSON. The first of them holds the first run's plans and `--max-firings`, and the rest say what happened:

| Entry | Meaning |
|-|-|
| `load` | The oven is about to be asked for this load. It's unconfirmed until it has an outcome |
| `outcome` | The latest load was `zero_field`, `stray_field`, `overheated` or `never_started` |
| `reading` | A specimen's reading at its current step |
| `unreadable` | A specimen used up its three tries |
| `resumed` | Another run began |
| `plans` | That run added steps, and these are all of the plans from here on. A release from before steps could be added takes this for damage |

Each entry is written as it happens. The lines are synced, and then the header is updated and synced, before each load and at the start and end of a run. That also follows `plans`, any outcome but `zero_field`, and a reading that leaves a specimen demagnetized. So a crash can only tear lines that the header doesn't count, and those are dropped from the first flaw on. Any flaw in what the header counts is damage, and so is a file that's shorter than it says. A run holds an `flock` on the file.
