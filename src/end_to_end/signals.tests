// Runs that are stopped by Ctrl-C, SIGTERM or SIGHUP.
import unix { SignalKind }
import server/scenarios { Peers, checkpoint, set_disk_fault, wait }
import ./fake_controllers { FakeControllers }
import ./helpers {
  FewLoads, Seconds, expect_shown, heading, not_heated, not_measured, record, report_of,
  start_until, unconfirmed, with_plans, with_two_specimens,
}

with scenarios, Peers = FakeControllers {}

// A run that's held up can't act on a signal when it comes.
type Holdup = no_holdup | suspended(Seconds) | slow_disk

fn firings_in(report: Str) -> Int {
  report.lines()[1..].sum(row => row.split(',').get(2)?.to_int() else panic("it's a number"))
}

test "Ctrl-C voids what's in the oven, and still reports the readings so far" {
  with_two_specimens(() => {
    process = start_until("", 3500ms)
    process.signal(:int)
    expect process.wait_for_exit(1s) == 130
    expect process.stdout() == heading + """
      A,100,1,1,7,-900,900,measured
      A,700,1,,,,,voided: the oven didn't confirm the load
      B,100,1,2,7,-900,900,demagnetized

      """
  })
}

test "each signal voids what's waiting to be measured, and nothing more is heated" {
  with_two_specimens(() => {
    (signal, exit_code) = each((SignalKind.term, 143), (SignalKind.hup, 129), (SignalKind.int, 130))
    process = start_until("", 2500ms)
    process.signal(signal)
    expect process.wait_for_exit(1s) == exit_code
    expect process.stdout() == heading + """
      A,100,1,1,7,-900,900,measured
      A,700,0,,,,,not heated
      B,100,1,,,,,voided: the run stopped before it was measured

      """
    expect Peers.loads.size == 1
  })
}

test "Ctrl-C leaves a load that the oven only ever refused as not heated"
    with Peers = FakeControllers { max_loads: 0 } {
  with_plans("a,100 200,\nb,100 200,\nc,100 200,", () => {
    process = start_until("", 2500ms)
    process.signal(:int)
    expect process.wait_for_exit(1s) == 130
    expect process.stdout() == heading + """
      a,100,0,,,,,not heated
      b,100,0,,,,,not heated
      c,100,0,,,,,not heated

      """
    expect process.stderr().lines().has("oven: the load for 100 C never started")
  })
}

test "a signal holds what it would have voided" {
  with_plans("a,100 200,", () => {
    (time, rows) = each((1500ms, not_measured), (2500ms, unconfirmed))
    process = start_until(record, time)
    process.signal(:int)
    expect process.wait_for_exit(1s) == 130 and process.stdout() == report_of(rows)
    expect_shown(1, rows)
  })
}

test "a run that's stopped while it's suspended doesn't start the load that it was waiting with"
    with Peers = FakeControllers { max_loads: 0 } {
  with_plans("a,100 200,", () => {
    process = start_until("", 1500ms)
    process.signal(:stop)
    wait(2500ms)
    Peers.max_loads = none
    process.signal(:term)
    process.signal(:cont)
    expect process.wait_for_exit(1s) == 143 and Peers.loads.is_empty()
    expect process.stdout() == report_of(["a,100,0,,,,,not heated"])
  })
}

test "a signal that comes while a load is being recorded keeps it from starting" {
  with_plans("a,100 200,", () => {
    process = start_until(record, 1500ms)
    set_disk_fault(:slow(1s))
    wait(1s)
    process.signal(:term)
    expect process.wait_for_exit(1m) == 143 and Peers.loads.size == 1
    expect process.stdout() == report_of(not_heated)
    expect_shown(1, not_heated)
  })
}

// The signal comes between two requests, so none is on its way.
test "whatever holds a run up, the oven gets no request after a signal" (
  time: Seconds,
  holdup: Holdup,
  busy_after: FewLoads?,
  has_record: Bool,
) {
  (Peers.max_loads, Peers.first_outcomes) = (busy_after, ["stray_field"])
  with_plans("a,100 200 300 400 500,", () => {
    process = start_until(if has_record { record } else { "" }, 500ms)
    if holdup is :slow_disk { set_disk_fault(:slow(1s), optional: true) }
    wait(1s * time)
    if holdup is :suspended(seconds) {
      process.signal(:stop)
      wait(1s * seconds)
    }

    Peers.max_loads = none
    since = checkpoint()
    signal = each(SignalKind.int, SignalKind.term, SignalKind.hup)
    process.signal(signal)
    process.signal(:cont)
    expect process.wait_for_exit(30s) == signal.exit_code()
    expect since.outgoing_calls("PUT /oven").is_empty()
    expect firings_in(process.stdout()) == Peers.loads.size
  })
}
