// Jobs that have to wait for a busy device, and whether such a load counts as a firing.
import unix { SignalKind }
import server/scenarios {
  FakeResponse, HostProcess, Peers, checkpoint, remove_file, set_disk_fault, set_peer,
  start_command, wait,
}
import ./fake_controllers { FakeControllers }
import ./helpers {
  FewLoads, Seconds, command, completed, expect_recorded_run, expect_run, expect_shown, four_plans,
  kill_at, measured, not_heated, record, report_of, resume, rows_for, start_until,
  two_specimen_report, unconfirmed_pair, unheated_pair, unmeasured_pair, with_plans,
  with_two_specimens,
}
import ./shell { shell }

with scenarios, Peers = FakeControllers {}

const short_limit = "--oven-timeout 2s"

// Answers that don't finish a load. A status of 0 hangs up, and the client then asks again at once.
table Answer  | status: Int | body: Str                | delay_ms: Int {
  busy        | 409         | ""                       | 0
  busy_slowly | 409         | `{"state":"zero_field"}` | 1000
  bad_request | 400         | ""                       | 0
  too_many    | 429         | ""                       | 0
  broken      | 500         | ""                       | 0
  down        | 503         | ""                       | 0
  working     | 200         | `{"state":"working"}`    | 0
  garbled     | 200         | "?"                      | 0
  hung_up     | 0           | ""                       | 0
  too_late    | 409         | ""                       | 40_000
}

fn Answer.response(self) -> FakeResponse {
  FakeResponse { status: @status, body: @body, delay_ms: @delay_ms }
}

// Checks what the report and the log say about A's first load.
fn expect_verdict(process: HostProcess, may_have_started: Bool) {
  (row, outcome) = if may_have_started {
    ("A,100,1,,,,,voided: the oven didn't confirm the load", "wasn't confirmed")
  } else {
    ("A,100,0,,,,,not heated", "never started")
  }

  expect process.stdout().lines()[1] == row
  expect process.stderr().lines().filter(line => line.starts_with("oven: the load"))
    == ["oven: the load for 100 C {outcome}"]
}

const impatient = "--magnetometer-timeout 2s"

// The oven refuses the second load until 7.5 s, and by then the run has to have ended.
fn expect_no_second_load(process: HostProcess, elapsed: Duration, exit_code: Int, rows: [Text]) {
  expect process.wait_for_exit(7500ms - elapsed) == exit_code
  expect process.stdout() == report_of(rows) and Peers.loads.size == 1
  Peers.max_loads = none
}

type Trouble = stuck_magnetometer | record_removed | record_replaced | record_emptied | bad_disk

// A device that comes free

test "a load that's refused at first is run once the oven is free"
    with Peers = FakeControllers { max_loads: 0 } {
  with_two_specimens(() => {
    process = start_until("", 1m)
    Peers.max_loads = none
    expect process.wait_for_exit(1m) == 0 and process.stdout() == two_specimen_report
  })
}

test "a magnetometer that's busy is asked until it's free" {
  with_two_specimens(() => {
    process = start_until("", 500ms)
    set_peer("magnetometer", :status(409))
    wait(1m)
    set_peer("magnetometer", :ok)
    expect process.wait_for_exit(1m) == 0 and process.stdout() == two_specimen_report
  })
}

// An oven that stays busy

test "a load that's refused until its time is up never started"
    with Peers = FakeControllers { max_loads: 1 } {
  with_plans("a,100 200,", () => {
    log = expect_run(short_limit, 1, not_heated)
    expect log.lines().has("oven: the load for 200 C never started")
  })
}

test "a load that had one other answer may have started"
    with Peers = FakeControllers { max_loads: 1, first_refusals: [FakeResponse { status: 500 }] } {
  with_plans("a,100 200,", () => {
    rows: [Text] = [measured, "a,200,1,,,,,voided: the oven didn't confirm the load"]
    log = expect_run(short_limit, 1, rows)
    expect log.lines().has("oven: the load for 200 C wasn't confirmed")
  })
}

test "a reheat that never started isn't counted"
    with Peers = FakeControllers { max_loads: 1, first_outcomes: ["stray_field"] } {
  with_plans("a,100,", () => {
    _ = expect_run(short_limit, 1, ["a,100,1,,,,,voided: it cooled in a stray field"])
  })
}

// A limit of 2 s has room for three requests, so the odd answer is first, in the middle or last.
test "a load never started exactly if each of its requests was answered with 409" {
  odd = each(Answer.all)
  answers = List.filled(each(0..3), Answer.busy) + [odd]
  is_interrupted = each(false, true)
  with Peers = FakeControllers {
    max_loads: 0,
    first_refusals: answers.map(answer => answer.response()),
  } {
    with_two_specimens(() => {
      process = start_command(command(if is_interrupted { "" } else { short_limit }))
      if is_interrupted {
        wait(20_500ms)
        process.signal(:int)
      }

      expect process.wait_for_exit(1m) == if is_interrupted { 130 } else { 1 }
      expect Peers.refusals_given >= answers.size
      expect_verdict(process, may_have_started: odd is not :busy | :busy_slowly)
    })
  }
}

// The oven takes a second to refuse, and is asked again a second after that.
test "a load may have started if a signal comes before its request is answered"
    with Peers = FakeControllers {
      max_loads: 0,
      first_refusals: List.filled(3, Answer.busy_slowly.response()),
    } {
  with_two_specimens(() => {
    (signal, exit_code) = each((SignalKind.term, 143), (SignalKind.hup, 129), (SignalKind.int, 130))
    second = each(0..4)
    process = start_until("", 1s * second + 500ms)
    process.signal(signal)
    expect process.wait_for_exit(1s) == exit_code
    expect_verdict(process, may_have_started: second % 2 == 0)
  })
}

test "a request that can't connect counts as one with no answer"
    with Peers = FakeControllers { max_loads: 0 } {
  with_two_specimens(() => {
    process = start_until(short_limit, 500ms)
    set_peer("oven", :down)
    expect process.wait_for_exit(1m) == 1
    expect_verdict(process, may_have_started: true)
  })
}

// The oven is given up while three specimens are still waiting for the magnetometer.
test "after a load that never started, no other is sent, and cooled specimens are still measured"
    with Peers = FakeControllers { capacity: 5, max_loads: 1, readings_differ: true } {
  names = "a b c d e f g h i j k".words().list()
  with_plans(names.map(name => "{name},100,").join("\n"), () => {
    rows = names[..5].map(name => "{name},100,1,{name[0] - 'A' + 1},7,-900,900,complete")
      + names[5..].map(name => "{name},100,0,,,,,not heated")
    log = expect_run(short_limit, 1, rows)
    expect log.contains(`"j" goes in the oven`) and not log.contains(`"k" goes in the oven`)
    expect log.cut_text("never started").1?.contains(`"e" at 100 C`) == true
  })
}

// Other trouble while a load is waiting

test "a load that's waiting for the oven never starts once the magnetometer is given up"
    with Peers = FakeControllers { max_loads: 1, is_stuck: true } {
  with_plans(four_plans, () => {
    rows = rows_for("a b", "100,1,,,,,voided: the run stopped before it was measured")
    expect_no_second_load(start_command(command(impatient)), 0s, 1, rows + unheated_pair)
  })
}

test "the record says that such a load never started, and a resumed run goes on with it"
    with Peers = FakeControllers { max_loads: 1, is_stuck: true } {
  with_plans(four_plans, () => {
    rows = unmeasured_pair + unheated_pair
    expect_no_second_load(start_command(command("{record} {impatient}")), 0s, 1, rows)
    expect_shown(1, rows)

    Peers.is_stuck = false
    expect_recorded_run(resume, 0, "a b c d".words()
      .list()
      .flat_map(name => completed(name, [100, 200])))
    expect Peers.loads.size == 4
  })
}

test "an unconfirmed load that's only refused stays held once the magnetometer is given up"
    with Peers = FakeControllers { max_loads: 1, is_stuck: true } {
  with_plans(four_plans, () => {
    kill_at("{record} {impatient}", 1500ms)
    rows = unmeasured_pair + unconfirmed_pair
    expect_no_second_load(start_command(command("{resume} {impatient}")), 1500ms, 1, rows)
    expect_shown(1, rows)
  })
}

test "a load that's waiting for the oven never starts once the record is lost"
    with Peers = FakeControllers { max_loads: 1, measuring_time: 1500ms } {
  with_plans(four_plans, () => {
    process = start_until(record, 1500ms)
    if each(true, false) { remove_file("site.rec") } else { set_disk_fault(each(:full, :error)) }
    rows = not_heated + ["b,100,1,3,4,0,5,measured", "b,200,0,,,,,not heated"] + unheated_pair
    expect_no_second_load(process, 1500ms, 3, rows)
  })
}

// The magnetometer is given up at 3 s, and the oven comes free at a minute.
test "after other trouble, a load is only asked for again if it may have started" {
  odd = each(Answer.all)
  with Peers = FakeControllers {
    capacity: 1,
    max_loads: 1,
    first_refusals: [odd.response()],
    is_stuck: true,
  } {
    with_two_specimens(() => {
      process = start_until("--magnetometer-timeout 2s", 1m)
      Peers.max_loads = none
      expect process.wait_for_exit(1m) == 1
      expect process.stdout().lines().last()
        == if odd is :busy | :busy_slowly {
          "B,100,0,,,,,not heated"
        } else {
          "B,100,1,,,,,voided: the run stopped before it was measured"
        }
    })
  }
}

// The oven is busy from some load on, and comes free some time after the trouble began.
test "after any trouble, no load starts, and one that had started is followed to its end" (
  trouble: Trouble,
  time: Seconds,
  busy_after: FewLoads,
  free_after: Seconds,
  is_resumed: Bool,
) {
  Peers.max_loads = busy_after
  with_plans("a,100 200 300,\nb,100 200 300,\nc,100 200 300,\nd,100 200 300,", () => {
    if is_resumed { kill_at(record, 1500ms) }
    process =
      start_until("{if is_resumed { resume } else { record }} {impatient}", 1s * time + 500ms)

    since = checkpoint()
    earlier_loads = Peers.loads.size
    match trouble {
      :stuck_magnetometer => Peers.is_stuck = true
      :record_removed => shell("rm site.rec")
      :record_replaced => shell("cp site.rec copy; mv -b copy site.rec")
      :record_emptied => shell(": > site.rec")
      :bad_disk => set_disk_fault(:error, checks_next_run: false)
    }

    wait(1s * free_after)
    Peers.max_loads = none
    exit_code = process.wait_for_exit(1m)
    if trouble is :stuck_magnetometer {
      // It's given up at its last request. A request to the oven may be on its way then.
      given_up = since.outgoing_calls("PUT /magnetometer").last()?.at else panic("it was asked")
      expect exit_code == 1
      for id in Peers.loads.keys()[earlier_loads..] {
        // The last two requests are the one that started it and the one that found it done.
        expect since.outgoing_calls("PUT /oven/loads/{id}").last_items(2)[0].at < given_up + 100
      }
    } else {
      expect exit_code == 3 and Peers.loads.size == earlier_loads
    }

    // Only a load that the kill left unconfirmed may stay so.
    if process.stdout().contains("didn't confirm") { expect is_resumed }
  })
}
