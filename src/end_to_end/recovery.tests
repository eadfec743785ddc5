// Whatever kills a run, cuts its power, fails its disk or races with it, it can be finished.
import tasks
import server/scenarios { Peers, power_loss, read_file, run_command, wait }
import ./fake_controllers { FakeControllers }
import ./helpers {
  change_plans, command, completed, expect_recorded_run, expect_shown, kill_at, record, resume,
  show, start_until, with_plans,
}

with scenarios, Peers = FakeControllers {}

const two_plans = "a,100 200,\nb,200,"

const true_rows: List<Text> = [
  "a,100,2,33,7,-900,900,measured",
  "a,200,1,33,7,-800,800,complete",
  "b,200,1,34,7,-800,800,complete",
]

fn with_a_reheat(story: fn()) {
  (Peers.first_outcomes, Peers.readings_differ) = (["stray_field"], true)
  with_plans(two_plans, story)
}

// Does what a technician would after trouble, and expects the report of a run that had none.
fn expect_recovery() {
  has_record = read_file("site.rec") is not none
  expect has_record or Peers.loads.is_empty()
  expect_recorded_run(if has_record { resume } else { record }, 0, true_rows)
  expect Peers.loads.size == 3

  power_loss()
  expect_shown(0, true_rows)
}

// In these, the first run is killed between the line that allows an added step and its next load.
fn expect_steps_survive(plans: Str, exit_code: Int, rows: [Text]) {
  change_plans(plans)
  arguments = command(resume)
  _ = simulate(() => run_command(arguments))
  expect_recorded_run(resume, exit_code, rows)
}

test "whatever fails in a new run, it can be finished" {
  with_a_reheat(() => {
    arguments = command(record)
    result = simulate(() => run_command(arguments))
    if result.exit_code == 2 { expect Peers.loads.is_empty() }
    expect_recovery()
  })
}

test "whatever fails in a resumed run, it can be finished" {
  with_a_reheat(() => {
    kill_at(record, each(500ms, 2500ms))

    arguments = command(resume)
    _ = simulate(() => run_command(arguments))
    expect_recovery()
  })
}

test "a run can be stopped again and again, at any moment and in any way" {
  with_a_reheat(() => {
    (time, way) = (250ms + 500ms * each(0..12), each("signal", "kill", "power"))
    for options in [record, resume, resume] {
      process = start_until(options, time)
      match way {
        "signal" => process.signal(:term)
        "kill" => process.signal(:kill)
        else => power_loss()
      }

      expect process.wait_for_exit(1s) is not none
      if way == "signal" { expect run_command(show).stdout == process.stdout() }
    }

    expect_recovery()
  })
}

test "of several runs that start at once on one record, only one heats at a time" {
  with_a_reheat(() => {
    commands = [command(record), command(record), command(resume), command(resume)]
    wait(1s)  // Otherwise a run could ask the fake devices before they're listening.
    results = simulate(only: [], () => tasks.map(commands, arguments => run_command(arguments)))
    expect results.count(result => result.exit_code == 0) == 1
    expect results.all(
      result => result.exit_code == 0
        or (result.exit_code == 2 and result.stderr.contains("site.rec"))
    )
    expect_recovery()
  })
}

test "a resumed record is locked too, and two that race for it don't both run" {
  with_a_reheat(() => {
    kill_at(record, 500ms)

    commands = [command(resume), command(resume), show]
    results = simulate(only: [], () => tasks.map(commands, arguments => run_command(arguments)))
    expect results.map(result => result.exit_code).sorted() == [0, 1, 2]
    expect_recovery()
  })
}

test "whatever fails in a run that adds steps, it can be finished with those" {
  with_a_reheat(() => {
    change_plans("a,100,\nb,200,")
    kill_at(record, each(500ms, 2500ms, 1m))

    change_plans(two_plans)
    arguments = command(resume)
    _ = simulate(() => run_command(arguments))
    expect_recorded_run(resume, 0, true_rows)
    power_loss()
    expect_shown(0, true_rows)
  })
}

test "whatever fails, a step that's added before a load that never started is still taken"
    with Peers = FakeControllers { max_loads: 1 } {
  with_plans("a,100,\nb,100,\nc,200,", () => {
    kill_at("{record} --oven-timeout 1s", 2500ms)
    Peers.max_loads = none
    rows = completed("a", [100]) + completed("b", [100]) + completed("c", [150, 200])
    expect_steps_survive("a,100,\nb,100,\nc,150 200,", 0, rows)
  })
}

test "whatever fails, a step that's added behind a demagnetized specimen is still taken" {
  with_plans("a,100,6\nb,100,", () => {
    kill_at(record, 2500ms)
    rows = ["a,100,1,3,4,0,5,demagnetized"] + completed("b", [100])
    expect_steps_survive("a,50 100,6\nb,100,", 0, rows)
  })
}

test "whatever fails, a step that's added behind a voided specimen is still taken"
    with Peers = FakeControllers { first_outcomes: ["zero_field", "overheated"] } {
  with_plans("a,100,\nb,100,\nc,200,", () => {
    kill_at(record, 2500ms)
    voided = "c,200,1,,,,,voided: the oven overheated"
    rows = completed("a", [100]) + completed("b", [100]) + [voided]
    expect_steps_survive("a,100,\nb,100,\nc,150 200,", 1, rows)
  })
}
