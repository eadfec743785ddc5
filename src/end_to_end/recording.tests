// These tests run the real main with a record, against devices that remember each job from run to
// run, and that fail the test if a specimen gets heat that it mustn't.
import tasks
import server/scenarios {
  Peers, checkpoint, power_loss, read_file, run_command, set_disk_fault, set_peer, wait, write_file,
}
import ./fake_controllers { FakeControllers }
import ./helpers {
  change_plans, command, completed, expect_recorded_run, expect_refused, expect_shown, finished,
  kill_at, measured, not_measured, record, refusal, report_of, resume, show, start_until,
  unconfirmed, with_plans,
}

with scenarios, Peers = FakeControllers {}

test "a record can be shown at each stage of its run, which goes on undisturbed" {
  with_plans("a,100 200,", () => {
    process = start_until(record, 1500ms)
    expect_shown(1, not_measured)
    wait(1s)
    expect_shown(1, unconfirmed)
    expect process.wait_for_exit(1m) == 0 and process.stdout() == report_of(finished)
    expect_shown(0, finished)
  })
}

test "a record that exists is kept" {
  with_plans("a,100 200,", () => {
    write_file("site.rec", "kept\n")
    expect_refused(command(record), `"site.rec": it already exists`)
  })
}

test "a run that can't start leaves no record" {
  with_plans("a,701,", () => {
    arguments = command(record)
    expect run_command(arguments).stderr.contains("the oven only reaches 700 C")

    device = each("oven", "magnetometer")
    set_peer(device, :down)
    result = run_command(arguments)
    expect result.exit_code == 2 and result.stderr.contains("the {device} isn't ready")
    expect_refused(show, `"site.rec": no such file or folder`)
  })
}

test "nothing is heated if the record can't be created" {
  with_plans("a,100,", () => {
    result = run_command(command("--record lost/site.rec"))
    expect result.exit_code == 2 and result.stderr.contains("lost/site.rec")

    set_disk_fault(each(:full, :error, :error_after(1)))
    refused = run_command(command(record))
    expect refused.exit_code == 2 and refused.stderr.contains("site.rec")
    expect read_file("site.rec") is none and Peers.loads.is_empty()
  })
}

test "only --show can do without the devices' addresses" {
  with_plans("a,100,", () => {
    options = each("", record)
    expect_refused("plans.csv {options}", "--oven is needed (see --help)")
    expect_refused("plans.csv --oven x {options}", "--magnetometer is needed (see --help)")
  })
}

test "after an overheat, only the sound specimen is heated"
    with Peers = FakeControllers { first_outcomes: ["overheated"] } {
  with_plans("a,100 200,\nb,100 200,\nc,100 200,", () => {
    voided: List<Text> = [
      "a,100,1,,,,,voided: the oven overheated",
      "b,100,1,,,,,voided: the oven overheated",
    ]
    expect_recorded_run(record, 1, voided + ["c,100,0,,,,,not heated"])
    for _ in 0..2 {
      expect_recorded_run(
        resume,
        1,
        voided + ["c,100,1,3,4,0,5,measured", "c,200,1,3,4,0,5,complete"],
      )
      expect Peers.load_bodies()[1..]
        == [`{"celsius":100,"specimens":["c"]}`, `{"celsius":200,"specimens":["c"]}`]
      expect Peers.measurements.size == 2
    }
  })
}

test "a load that was under way at a kill is asked about, and not started again" {
  with_plans("a,100 200,", () => {
    kill_at(record, 2500ms)  // The second load is under way.
    expect_shown(1, unconfirmed)
    expect_recorded_run(resume, 0, finished)
    expect Peers.loads.size == 2 and Peers.measurements.size == 2
  })
}

test "an unconfirmed load stays held through any number of 409s, until the oven says how it went"
    with Peers = FakeControllers { first_outcomes: ["zero_field", "overheated"] } {
  with_plans("a,100 200,", () => {
    kill_at(record, 2500ms)  // The second load is under way.
    Peers.refuses_all = true
    expect_recorded_run("{resume} --oven-timeout 2s", 1, unconfirmed)
    Peers.refuses_all = false
    expect_recorded_run(resume, 1, [measured, "a,200,1,,,,,voided: the oven overheated"])
  })
}

test "an unreadable specimen gets three fresh tries, and no more heat" {
  Peers.unreadable_tries = 5
  with_plans("a,100 200,", () => {
    expect_recorded_run(record, 1, ["a,100,1,,,,,held: the magnetometer couldn't read it"])
    expect_recorded_run(resume, 0, finished)
    expect Peers.loads.size == 2
  })
}

test "a resumed run that stops before its fresh tries are done says so" {
  Peers.unreadable_tries = 9
  with_plans("a,100 200,", () => {
    expect run_command(command(record)).exit_code == 1
    process = start_until(resume, 1500ms)
    process.signal(:term)
    expect process.wait_for_exit(1s) == 143 and process.stdout() == report_of(not_measured)
    expect_shown(1, not_measured)
  })
}

test "firings add up across runs, to the record's limit"
    with Peers = FakeControllers { first_outcomes: List.filled(9, "stray_field"), max_loads: 1 } {
  with_plans("a,100,", () => {
    expect_recorded_run("{record} --max-firings 4 --oven-timeout 2s", 1, [
      "a,100,1,,,,,held: it cooled in a stray field",
    ])
    for arguments in [command(resume), show] {
      expect_refused("{arguments} --max-firings 3", `"site.rec": its --max-firings is 4, and not 3`)
      change_plans("a,150,")
      expect_refused(arguments, `"site.rec": the plan for a differs from the record's`)
      write_file("plans.csv", "Steps, specimen\n 100 ,a\n")
    }

    Peers.max_loads = none
    expect_recorded_run(resume + each("", " --max-firings 4"), 1, [
      "a,100,4,,,,,voided: it cooled in a stray field",
    ])
    expect Peers.loads.size == 4
  })
}

test "a record that's in use can't be resumed" {
  with_plans("a,100 200,", () => {
    process = start_until(record, 1500ms)
    expect_refused(command(resume), `"site.rec": another run is using it`)
    expect process.wait_for_exit(1m) == 0 and process.stdout() == report_of(finished)
  })
}

test "a file that's missing, damaged or no record at all is refused" {
  with_plans("a,100 200,", () => {
    arguments = each(command(resume), show)
    expect_refused(arguments, `"site.rec": no such file or folder`)

    expect_recorded_run(record, 0, finished)
    whole = read_file("site.rec") else panic("the run has a record")
    without_last_line = whole.trim().cut_last('\n').0 + "\n"
    for damaged in [whole.replace("200,", "300,"), without_last_line] {
      write_file("site.rec", damaged)
      expect_refused(arguments, `"site.rec": the record is damaged`)
    }

    for other in ["", report_of(finished)] {
      write_file("site.rec", other)
      expect_refused(arguments, `"site.rec": it isn't a record`)
    }
  })
}

test "an oven that's too small for the unconfirmed load is refused" {
  with_plans("a,100,\nb,100,", () => {
    kill_at(record, 500ms)

    Peers.capacity = 1
    (earlier, since) = (read_file("site.rec"), checkpoint())
    expect run_command(command(resume))
      == refusal("the record's unconfirmed load has 2 specimens, but the oven only holds 1")
    expect read_file("site.rec") == earlier and since.outgoing_calls("PUT").is_empty()
  })
}

test "no two of the three options go together" {
  with_plans("a,100,", () => {
    options = each("--record a --resume b", "--record a --show b", "--resume a --show b")
    expect_refused(
      command(options),
      "only one of --record, --resume and --show can be given (see --help)",
    )
  })
}

const two_plans = "a,100 200,\nb,200,"

const true_rows: List<Text> = [
  "a,100,2,33,7,-900,900,measured",
  "a,200,1,33,7,-800,800,complete",
  "b,200,1,34,7,-800,800,complete",
]

fn with_a_reheat(story: fn()) {
  (Peers.first_outcomes, Peers.readings_differ) = (["stray_field"], true)
  with_plans(two_plans, story)
}

// Does what a technician would after trouble, and expects the report of a run that had none.
fn expect_recovery() {
  has_record = read_file("site.rec") is not none
  expect has_record or Peers.loads.is_empty()
  expect_recorded_run(if has_record { resume } else { record }, 0, true_rows)
  expect Peers.loads.size == 3

  power_loss()
  expect_shown(0, true_rows)
}

test "whatever fails in a new run, it can be finished" {
  with_a_reheat(() => {
    arguments = command(record)
    result = simulate(() => run_command(arguments))
    if result.exit_code == 2 { expect Peers.loads.is_empty() }
    expect_recovery()
  })
}

test "whatever fails in a resumed run, it can be finished" {
  with_a_reheat(() => {
    kill_at(record, each(500ms, 2500ms))

    arguments = command(resume)
    _ = simulate(() => run_command(arguments))
    expect_recovery()
  })
}

test "a run can be stopped again and again, at any moment and in any way" {
  with_a_reheat(() => {
    (time, way) = (250ms + 500ms * each(0..12), each("signal", "kill", "power"))
    for options in [record, resume, resume] {
      process = start_until(options, time)
      match way {
        "signal" => process.signal(:term)
        "kill" => process.signal(:kill)
        else => power_loss()
      }

      expect process.wait_for_exit(1s) is not none
      if way == "signal" { expect run_command(show).stdout == process.stdout() }
    }

    expect_recovery()
  })
}

test "of several runs that start at once on one record, only one heats at a time" {
  with_a_reheat(() => {
    commands = [command(record), command(record), command(resume), command(resume)]
    wait(1s)  // Otherwise a run could ask the fake devices before they're listening.
    results = simulate(only: [], () => tasks.map(commands, arguments => run_command(arguments)))
    expect results.count(result => result.exit_code == 0) == 1
    expect results.all(
      result => result.exit_code == 0
        or (result.exit_code == 2 and result.stderr.contains("site.rec"))
    )
    expect_recovery()
  })
}

test "a resumed record is locked too, and two that race for it don't both run" {
  with_a_reheat(() => {
    kill_at(record, 500ms)

    commands = [command(resume), command(resume), show]
    results = simulate(only: [], () => tasks.map(commands, arguments => run_command(arguments)))
    expect results.map(result => result.exit_code).sorted() == [0, 1, 2]
    expect_recovery()
  })
}

test "whatever fails in a run that adds steps, it can be finished with those" {
  with_a_reheat(() => {
    change_plans("a,100,\nb,200,")
    kill_at(record, each(500ms, 2500ms, 1m))

    change_plans(two_plans)
    arguments = command(resume)
    _ = simulate(() => run_command(arguments))
    expect_recorded_run(resume, 0, true_rows)
    power_loss()
    expect_shown(0, true_rows)
  })
}

// In these, the first run is killed between the line that allows an added step and its next load.
fn expect_steps_survive(plans: Str, exit_code: Int, rows: [Text]) {
  change_plans(plans)
  arguments = command(resume)
  _ = simulate(() => run_command(arguments))
  expect_recorded_run(resume, exit_code, rows)
}

test "whatever fails, a step that's added before a load that never started is still taken"
    with Peers = FakeControllers { max_loads: 1 } {
  with_plans("a,100,\nb,100,\nc,200,", () => {
    kill_at("{record} --oven-timeout 1s", 2500ms)
    Peers.max_loads = none
    rows = completed("a", [100]) + completed("b", [100]) + completed("c", [150, 200])
    expect_steps_survive("a,100,\nb,100,\nc,150 200,", 0, rows)
  })
}

test "whatever fails, a step that's added behind a demagnetized specimen is still taken" {
  with_plans("a,100,6\nb,100,", () => {
    kill_at(record, 2500ms)
    rows = ["a,100,1,3,4,0,5,demagnetized"] + completed("b", [100])
    expect_steps_survive("a,50 100,6\nb,100,", 0, rows)
  })
}

test "whatever fails, a step that's added behind a voided specimen is still taken"
    with Peers = FakeControllers { first_outcomes: ["zero_field", "overheated"] } {
  with_plans("a,100,\nb,100,\nc,200,", () => {
    kill_at(record, 2500ms)
    voided = "c,200,1,,,,,voided: the oven overheated"
    rows = completed("a", [100]) + completed("b", [100]) + [voided]
    expect_steps_survive("a,100,\nb,100,\nc,150 200,", 1, rows)
  })
}
