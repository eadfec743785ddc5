// When a load or a measurement is given up, and when it mustn't be.
import server/scenarios { Peers, set_peer, wait }
import ./fake_controllers { FakeControllers }
import ./helpers {
  expect_recorded_run, heading, record, report_of, resume, start_until, two_specimen_report,
  with_plans, with_two_specimens,
}

with scenarios, Peers = FakeControllers {}

const complete: List<Text> = ["a,100,1,3,4,0,5,complete"]

// Checks that the run gives up within a minute of `time_limit`, and returns its report.
fn report_after_giving_up(options: Str, time_limit: Duration) -> Text {
  process = start_until(options, 5s)
  wait(time_limit - 1m, jumps: 20)
  expect process.exit_code() is none
  expect process.wait_for_exit(2m) == 1
  process.stdout()
}

// Runs one load under a limit of 6 s, and checks in which second the run ends.
fn expect_after_wait(busy_time: Duration, end: Duration, exit_code: Int, rows: [Text]) {
  Peers.max_loads = 0
  with_plans("a,100,", () => {
    process = start_until("--oven-timeout 6s", min(busy_time, end - 100ms))
    if busy_time < end {
      Peers.max_loads = none
      wait(end - 100ms - busy_time)
    }

    expect process.exit_code() is none
    expect process.wait_for_exit(1s) == exit_code and process.stdout() == report_of(rows)
  })
}

test "a load has 12 hours, unless --oven-timeout says otherwise"
    with Peers = FakeControllers { first_outcomes: ["working"] } {
  with_two_specimens(() => {
    (options, time_limit) = each(("", 12h), ("--oven-timeout 3h --magnetometer-timeout 20m", 3h))
    expect report_after_giving_up(options, time_limit) == heading + """
      A,100,1,,,,,voided: the oven didn't confirm the load
      B,100,1,,,,,voided: the oven didn't confirm the load

      """
  })
}

test "a measurement has an hour, unless --magnetometer-timeout says otherwise"
    with Peers = FakeControllers { is_stuck: true } {
  with_two_specimens(() => {
    (options, time_limit) = each(("", 1h), ("--oven-timeout 3h --magnetometer-timeout 20m", 20m))
    expect report_after_giving_up(options, time_limit) == heading + """
      A,100,1,,,,,voided: the run stopped before it was measured
      B,100,1,,,,,voided: the run stopped before it was measured

      """
  })
}

test "a load has all of its time, however long it waited for the oven"
    with Peers = FakeControllers { load_time: 3s } {
  (busy_time, end) = each((3500ms, 8s), (5500ms, 10s))
  expect_after_wait(busy_time, end, 0, complete)
}

test "a load that never ends is given up one time limit after the oven took it"
    with Peers = FakeControllers { load_time: 24h } {
  expect_after_wait(3500ms, 10s, 1, ["a,100,1,,,,,voided: the oven didn't confirm the load"])
}

test "an oven that's always busy is asked for one time limit" {
  expect_after_wait(24h, 6s, 1, ["a,100,0,,,,,not heated"])
}

test "only a `working` starts a load's time, so one that's taken with an error at the limit is held"
    with Peers = FakeControllers { max_loads: 0, botches_starts: true, load_time: 3s } {
  with_plans("a,100,", () => {
    process = start_until("{record} --oven-timeout 6s", 5500ms)
    Peers.max_loads = none
    wait(400ms)
    expect process.exit_code() is none
    expect process.wait_for_exit(1s) == 1 and Peers.loads.size == 1
    expect process.stdout() == report_of(["a,100,1,,,,,held: the oven didn't confirm the load"])

    expect_recorded_run(resume, 0, complete)
    expect Peers.loads.size == 1
  })
}

test "a measurement has all of its time, however long it waited for the magnetometer"
    with Peers = FakeControllers { measuring_time: 3s } {
  with_plans("a,100,", () => {
    process = start_until("--magnetometer-timeout 6s", 500ms)
    set_peer("magnetometer", :status(409))
    wait(each(4s, 6s))
    set_peer("magnetometer", :ok)
    expect process.wait_for_exit(1m) == 0 and process.stdout() == report_of(complete)
  })
}

test "a load that finished while the program was suspended isn't voided" {
  with_two_specimens(() => {
    process = start_until("", 500ms)
    process.signal(:stop)
    wait(13h, jumps: 1)
    process.signal(:cont)
    expect process.wait_for_exit(1m) == 0 and process.stdout() == two_specimen_report
  })
}

test "a run can be suspended at any moment, for longer than either time limit" {
  with_two_specimens(() => {
    process = start_until("", 250ms * each(1..20))
    process.signal(:stop)
    wait(13h, jumps: 1)
    process.signal(:cont)
    expect process.wait_for_exit(1m) == 0 and process.stdout() == two_specimen_report
    expect Peers.loads.size == 2 and Peers.measurements.size == 3
  })
}
