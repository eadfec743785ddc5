// Keeping a record, showing it and resuming it.
import server/scenarios { Peers, run_command, wait, write_file }
import ./fake_controllers { FakeControllers }
import ./helpers {
  change_plans, command, expect_recorded_run, expect_refused, expect_shown, finished, kill_at,
  measured, not_measured, record, report_of, resume, show, start_until, unconfirmed, with_plans,
}

with scenarios, Peers = FakeControllers {}

test "a record can be shown at each stage of its run, which goes on undisturbed" {
  with_plans("a,100 200,", () => {
    process = start_until(record, 1500ms)
    expect_shown(1, not_measured)
    wait(1s)
    expect_shown(1, unconfirmed)
    expect process.wait_for_exit(1m) == 0 and process.stdout() == report_of(finished)
    expect_shown(0, finished)
  })
}

test "after an overheat, only the sound specimen is heated"
    with Peers = FakeControllers { first_outcomes: ["overheated"] } {
  with_plans("a,100 200,\nb,100 200,\nc,100 200,", () => {
    voided: List<Text> = [
      "a,100,1,,,,,voided: the oven overheated",
      "b,100,1,,,,,voided: the oven overheated",
    ]
    expect_recorded_run(record, 1, voided + ["c,100,0,,,,,not heated"])
    for _ in 0..2 {
      expect_recorded_run(
        resume,
        1,
        voided + ["c,100,1,3,4,0,5,measured", "c,200,1,3,4,0,5,complete"],
      )
      expect Peers.load_bodies()[1..]
        == [`{"celsius":100,"specimens":["c"]}`, `{"celsius":200,"specimens":["c"]}`]
      expect Peers.measurements.size == 2
    }
  })
}

test "a load that was under way at a kill is asked about, and not started again" {
  with_plans("a,100 200,", () => {
    kill_at(record, 2500ms)  // The second load is under way.
    expect_shown(1, unconfirmed)
    expect_recorded_run(resume, 0, finished)
    expect Peers.loads.size == 2 and Peers.measurements.size == 2
  })
}

test "an unconfirmed load stays held through any number of 409s, until the oven says how it went"
    with Peers = FakeControllers { first_outcomes: ["zero_field", "overheated"] } {
  with_plans("a,100 200,", () => {
    kill_at(record, 2500ms)  // The second load is under way.
    Peers.refuses_all = true
    expect_recorded_run("{resume} --oven-timeout 2s", 1, unconfirmed)
    Peers.refuses_all = false
    expect_recorded_run(resume, 1, [measured, "a,200,1,,,,,voided: the oven overheated"])
  })
}

test "an unreadable specimen gets three fresh tries, and no more heat" {
  Peers.unreadable_tries = 5
  with_plans("a,100 200,", () => {
    expect_recorded_run(record, 1, ["a,100,1,,,,,held: the magnetometer couldn't read it"])
    expect_recorded_run(resume, 0, finished)
    expect Peers.loads.size == 2
  })
}

test "a resumed run that stops before its fresh tries are done says so" {
  Peers.unreadable_tries = 9
  with_plans("a,100 200,", () => {
    expect run_command(command(record)).exit_code == 1
    process = start_until(resume, 1500ms)
    process.signal(:term)
    expect process.wait_for_exit(1s) == 143 and process.stdout() == report_of(not_measured)
    expect_shown(1, not_measured)
  })
}

test "firings add up across runs, to the record's limit"
    with Peers = FakeControllers { first_outcomes: List.filled(9, "stray_field"), max_loads: 1 } {
  with_plans("a,100,", () => {
    expect_recorded_run("{record} --max-firings 4 --oven-timeout 2s", 1, [
      "a,100,1,,,,,held: it cooled in a stray field",
    ])
    for arguments in [command(resume), show] {
      expect_refused("{arguments} --max-firings 3", `"site.rec": its --max-firings is 4, and not 3`)
      change_plans("a,150,")
      expect_refused(arguments, `"site.rec": the plan for a differs from the record's`)
      write_file("plans.csv", "Steps, specimen\n 100 ,a\n")
    }

    Peers.max_loads = none
    expect_recorded_run(resume + each("", " --max-firings 4"), 1, [
      "a,100,4,,,,,voided: it cooled in a stray field",
    ])
    expect Peers.loads.size == 4
  })
}
