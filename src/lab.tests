import sim
import system { FakeLog }
import ./bench { Bench, Event, hottest, moment_at }
import ./devices { Magnetometer, Oven }
import ./ledger { Entry, LoadEntry, Outcome, ReadingEntry }
import ./plan { Celsius, Plan, Steps }
import ./record { Record }
import ./specimen { Ending, Firing, Reading, Reason }

with Oven, Magnetometer = Bench {}, Log = FakeLog {}

fn settings_for(capacity: Capacity) -> Settings {
  Settings { capacity, oven_timeout: 2m, magnetometer_timeout: 1m }
}

fn run_new(plans: [Plan], settings: Settings) -> List<Series> {
  run(Ledger.new(plans, 3), settings)
}

// Checks the rules at every simulated step of `work`.
fn checking_rules(plans: [Plan], capacity: Int, work: fn() -> List<Series>) -> List<Series> {
  planned = Map.of(plans, plan => (plan.name, plan.steps.map(step => Int(step))))
  always(() => Oven.keeps_rules(planned, capacity), work)
}

fn run_checked(plans: [Plan], capacity: Capacity) -> List<Series> {
  checking_rules(plans, capacity, () => run_new(plans, settings_for(capacity)))
}

fn endings(all_series: [Series]) -> List<Ending> { all_series.map(series => series.ending) }

fn loads() -> List<Text> {
  Oven.loads.values().map(load => "{load.step}: {load.names.join(" ")}")
}

const three_plans: List<Plan> = [
  Plan { name: "A", steps: [100, 200, 300] },
  Plan { name: "B", steps: [100, 300] },
  Plan { name: "C", steps: [100, 200, 300], stop_below: 850 },
]

test "specimens share loads, and the oven works while the magnetometer does" {
  all_series = run_checked(three_plans, 2)
  expect endings(all_series) == [Ending.complete, :complete, :demagnetized]
  expect all_series[1].readings == [
    Reading { step: 100, firings: 1, moment: moment_at("B", 100) },
    Reading { step: 300, firings: 1, moment: moment_at("B", 300) },
  ]
  expect loads() == ["100: A B", "100: C", "200: A C", "300: A B"]
  expect Oven.both_were_busy
}

test "a load that cooled in a field is reheated at the same step"
    with Oven, Magnetometer = Bench { firings: [:stray_field, :stray_field] } {
  [series] = run_checked([Plan { name: "A", steps: [100, 200] }], 2) else panic("one plan")
  expect series.readings.map(reading => (reading.step, reading.firings)) == [(100, 3), (200, 1)]
}

test "a specimen is voided after its last firing, and the others go on"
    with Oven, Magnetometer = Bench { firings: [:stray_field, :stray_field, :stray_field] } {
  expect endings(run_checked(three_plans, 2))
    == [Ending.voided(100, 3, :stray_field), :voided(100, 3, :stray_field), :demagnetized]
}

test "a specimen that can't be read is held, and the others go on"
    with Oven, Magnetometer = Bench { bad_readings: [true, true, true] } {
  expect endings(run_checked(three_plans, 1))
    == [Ending.held(100, 1, :unreadable), :complete, :demagnetized]
}

test "the oven goes on however many specimens can't be read"
    with Oven, Magnetometer = Bench { bad_readings: List.filled(60, true) } {
  plans = List.filled_by(20, at => Plan { name: "core-{at}", steps: [100, 200] })
  expect endings(run_checked(plans, 1)) == List.filled(20, Ending.held(100, 1, :unreadable))
}

test "after the oven overheats, specimens that are out of it are still measured"
    with Oven, Magnetometer = Bench { firings: [:zero_field, :overheated] } {
  expect endings(run_checked(three_plans, 2))
    == [Ending.unfinished(200), :unfinished(300), :voided(100, 1, :overheated)]
}

test "a specimen that's waiting for a reheat when the oven stops is held for its stray field"
    with Oven, Magnetometer = Bench { firings: [:stray_field, :overheated] } {
  expect endings(run_checked(three_plans, 1))
    == [Ending.held(100, 1, :stray_field), :voided(100, 1, :overheated), :unfinished(100)]
}

test "a run with no specimens ends at once" { expect run_checked([], 1).is_empty() }

// Compares each series with what the bench really did to that specimen.
fn expect_truthful(plans: [Plan], all_series: [Series]) {
  expect all_series.map(series => series.plan) == plans
  for series in all_series {
    name = series.plan.name
    history = Oven.histories.get(name) else List<Event>()
    for reading in series.readings {
      expect reading.moment == moment_at(name, reading.step)
      expect history.has(:measured(:read(reading.moment)))
      expect history.count(event => event == :heating(reading.step)) == reading.firings
    }

    // Only a voided or held specimen may have had heat that no reading shows.
    last_read = series.readings.last()?.step else 0
    if series.ending is :voided(step, firings, reason) | :held(step, firings, reason) {
      expect hottest(history) <= step
      expect_reason_is_true(history, step, reason)

      // The request for an unconfirmed load may never have reached the oven.
      heatings = history.count(event => event == :heating(step))
      expect heatings == firings or (reason is :unconfirmed and heatings == firings - 1)
    } else {
      expect hottest(history) == last_read
    }

    logged = series.readings.map(reading => {
      "\"{name}\" at {reading.step} C: {reading.moment.x} {reading.moment.y} {reading.moment.z}"
    })

    expect Log.lines.filter(line => line.starts_with("\"{name}\" at ")) == logged
  }
}

fn expect_reason_is_true(history: [Event], step: Int, reason: Reason) {
  match reason {
    :stray_field => expect history.last() == :cooled(step, :stray_field)
    :overheated => expect history.last() == :cooled(step, :overheated)
    :unreadable => expect history.last_items(6).count(event => event == :measured(:unreadable)) == 3
    :not_measured => expect history.has(:cooled(step, :zero_field))
    :unconfirmed => {}  // Whatever the oven did, its answer may have been lost.
  }
}

test "whatever fails, the rules hold and the series are true"
    with Oven, Magnetometer = Bench { firings: [:stray_field], bad_readings: [true] } {
  all_series =
    checking_rules(three_plans, 2, () => { simulate(() => run_new(three_plans, settings_for(2))) })
  expect_truthful(three_plans, all_series)
}

test "lost and late calls cost no specimen, given time" {
  patient = Settings { ..settings_for(2), oven_timeout: 12h, magnetometer_timeout: 1h }
  all_series = checking_rules(three_plans, 2, () => simulate(() => run_new(three_plans, patient)))
  expect endings(all_series) == [Ending.complete, :complete, :demagnetized]
  expect Oven.loads.size == 4 and Oven.measurements.size == 7
}

test "a run can be stopped at any moment"
    with Oven, Magnetometer = Bench { firings: [:zero_field, :stray_field] } {
  time_limit = 125ms * each(0..200)
  all_series = checking_rules(three_plans, 2, () => {
    tasks.limit_waits(time_limit, () => run_new(three_plans, settings_for(2)))
  })

  expect_truthful(three_plans, all_series)
}

const busy_at_times: List<Bool> = [true, true, false, true, true, true, false, true, true]

// The stops come between the calls, so each call has its answer.
test "whenever a run is stopped, only a load that the oven took counts as a firing"
    with Oven, Magnetometer = Bench { firings: [:stray_field], refusals: busy_at_times } {
  sim.set_max_delay(0ms)
  time_limit = 500ms + 1s * each(0..25)
  all_series = checking_rules(three_plans, 2, () => {
    simulate(
      only: [],
      () => tasks.limit_waits(time_limit, () => run_new(three_plans, settings_for(2))),
    )
  })

  expect_truthful(three_plans, all_series)
  for series in all_series {
    if series.ending is :voided(step, firings, _) | :held(step, firings, _) {
      expect Oven.histories[series.plan.name].count(event => event == :heating(step)) == firings
    }
  }
}

test "whatever fails at a busy oven, no specimen's heat is left out of its series"
    with Oven, Magnetometer = Bench { firings: [:stray_field], refusals: busy_at_times } {
  impatient = Settings { ..settings_for(2), oven_timeout: each(1s, 5s) }
  all_series = checking_rules(three_plans, 2, () => simulate(() => run_new(three_plans, impatient)))
  expect_truthful(three_plans, all_series)
}

type Silent {}

Silent is Oven {
  fn fire(self, _job: Str, _load: Load) -> Oven.fire { :ok(:working) }
}

Silent is Magnetometer {
  fn measure(self, _job: Str, _name: Str) -> Magnetometer.measure { :ok(:working) }
}

test "an oven that never finishes costs only the load that's in it" with Oven = Silent {} {
  expect endings(run_new(three_plans, settings_for(2)))
    == [Ending.held(100, 1, :unconfirmed), :held(100, 1, :unconfirmed), :unfinished(100)]
}

test "once the magnetometer is given up, nothing more is heated" with Magnetometer = Silent {} {
  impatient = Settings { ..settings_for(1), magnetometer_timeout: 2s }
  expect endings(run_new(three_plans, impatient))
    == [Ending.held(100, 1, :not_measured), :held(100, 1, :not_measured), :unfinished(100)]
}

fn loads_while_measuring(first_steps: Steps) -> List<Text> {
  plans = [Plan { name: "A", steps: first_steps }, Plan { name: "B", steps: [200] }]
  with Magnetometer = Silent {} { _ = run_new(plans, settings_for(2)) }
  loads()
}

test "a load with room waits for a specimen that's being measured and may join it" {
  expect loads_while_measuring(each([100, 200], [100, 150])) == ["100: A"]
}

test "a load with room doesn't wait for a specimen that needs more heat" {
  expect loads_while_measuring([100, 201]) == ["100: A", "200: B"]
}

test "a load with room doesn't wait for a specimen's last measurement" {
  expect loads_while_measuring([100]) == ["100: A", "200: B"]
}

// With so few steps, generated plans often share them.
table Schedule | steps: [Celsius] {
  low          | [100]
  high         | [400]
  even         | [200, 400]
  early        | [100, 200, 300]
  full         | [100, 200, 300, 400]
}

data Request { schedule: Schedule, stops_past_200: Bool }
type Requests = List<Request> where it.size <= 7
type SmallCapacity = Int where 1 <= it <= 4

fn plans_for(requests: [Request]) -> List<Plan> {
  List.filled_by(requests.size, at => Plan {
    name: "{Char(u8(at) + 'A')}",
    steps: requests[at].schedule.steps,
    stop_below: if requests[at].stops_past_200 { 750 } else { 0 },
  })
}

// The steps that a specimen gets on a good day. The bench's first moment below 750 is at 300.
fn expected_steps(request: Request) -> List<Int> {
  var steps = List<Int>()
  for step in request.schedule.steps {
    steps.push(step)
    if request.stops_past_200 and step > 200 { break }
  }

  steps
}

test "on a good day, every plan is run in the fewest loads" (
  requests: Requests,
  capacity: SmallCapacity,
) {
  all_series = run_checked(plans_for(requests), capacity)
  expected = requests.map(request => expected_steps(request))
  expect all_series.map(series => series.readings.map(reading => Int(reading.step))) == expected
  expect Oven.loads.size
    == [100, 200, 300, 400].sum(step => expected.count(steps => steps.has(step)).ceil_div(capacity))
}

test "on a bad day, the rules hold and the series are true" (
  requests: Requests,
  capacity: SmallCapacity,
  firings: List<Firing>,
  bad_readings: List<Bool>,
) {
  with Oven, Magnetometer = Bench { firings, bad_readings } {
    plans = plans_for(requests)
    all_series = run_checked(plans, capacity)
    expect_truthful(plans, all_series)

    // Every call gets through here, so only the oven's own faults can stop the run.
    outcomes = Oven.loads.values().map(load => load.firing)
    oven_failed_at = outcomes.find_where(firing => firing is :overheated | :unconfirmed)
    if oven_failed_at is some(at) { expect at == outcomes.size - 1 }

    for series in all_series {
      history = Oven.histories.get(series.plan.name) else List<Event>()
      expect series.readings.size == history.count(event => event is :measured(:read(_)))
      match series.ending {
        :complete | :demagnetized | :voided(_, _, :overheated) | :held(_, _, :unreadable) => {}
        :unfinished(_) => expect oven_failed_at is not none
        :voided(_, times, :stray_field) => expect times == 3
        :held(_, times, :stray_field) => expect times < 3 and oven_failed_at is not none
        :held(step, _, :unconfirmed) => expect history.last() == :cooled(step, :unconfirmed)
        :held(_, _, :not_measured) => panic("a specimen cooled, but wasn't measured")
        :voided(_, _, _) | :held(_, _, :overheated) => panic("that reason has the other verdict")
      }
    }
  }
}

// A ledger in which these specimens have been in one load for 100 C. The bench has had it too.
fn after_a_load(plans: [Plan], names: [Text], later: [Entry]) -> Ledger {
  _ = Oven.fire("first", Load.restored(100, names, names.size))
  var ledger = Ledger.new(plans, 3)
  ledger.add(:load(LoadEntry { job: "first", celsius: 100, specimens: names }))
  if not later.is_empty() {
    _ = tasks.sleep(bench.load_time)
    _ = Oven.fire("first", Load.restored(100, names, names.size))
  }

  for entry in later { ledger.add(entry) }
  ledger
}

fn resume_checked(ledger: Ledger) -> List<Series> {
  all_series = checking_rules(ledger.plans, 2, () => run(ledger, settings_for(2)))
  for series in all_series {
    for reading in series.readings {
      expect reading.moment == moment_at(series.plan.name, reading.step)
    }
  }

  all_series
}

test "a specimen that has cooled is measured without more heat" {
  ledger = after_a_load(three_plans, ["A", "B"], [:outcome(:zero_field), :unreadable("B")])
  expect endings(resume_checked(ledger)) == [Ending.complete, :complete, :demagnetized]
  expect loads() == ["100: A B", "100: C", "200: A C", "300: A B"]
}

test "a resumed specimen keeps its readings, and goes on at its next step" {
  earlier = ReadingEntry { specimen: "A", moment: moment_at("A", 100) }
  ledger = after_a_load(three_plans[..1], ["A"], [:outcome(:zero_field), :reading(earlier)])
  expect run(ledger, settings_for(2))[0].readings.map(reading => Int(reading.step))
    == [100, 200, 300]
  expect loads() == ["100: A", "200: A", "300: A"] and Oven.measurements.size == 2
}

test "firings add up across runs"
    with Oven, Magnetometer = Bench { firings: List.filled(9, Firing.stray_field) } {
  ledger = after_a_load(three_plans[..1], ["A"], each<List<Entry>>([], [:outcome(:stray_field)]))
  expect endings(resume_checked(ledger)) == [Ending.voided(100, 3, :stray_field)]
  expect Oven.loads.size == 3
}

test "an earlier overheat doesn't stop the oven, and its specimens are left alone"
    with Oven, Magnetometer = Bench { firings: [:overheated] } {
  ledger = after_a_load(three_plans, ["A", "B"], [:outcome(:overheated)])
  expect endings(resume_checked(ledger))
    == [Ending.voided(100, 1, :overheated), :voided(100, 1, :overheated), :demagnetized]
}

test "an unconfirmed load is asked about first, and stays one firing" {
  ledger = after_a_load(three_plans, ["C"], [])
  all_series = simulate(only: [], () => resume_checked(ledger))
  expect all_series[2].readings.map(reading => reading.firings) == [1, 1]
  expect loads() == ["100: C", "100: A B", "200: A C", "300: A B"]
}

test "an unconfirmed load that turns out to have overheated stops the oven"
    with Oven, Magnetometer = Bench { firings: [:overheated] } {
  expect endings(resume_checked(after_a_load(three_plans, ["C"], [])))
    == [Ending.unfinished(100), :unfinished(100), :voided(100, 1, :overheated)]
}

test "a load that still has no outcome stays held, while cooled specimens are measured" {
  var ledger = after_a_load(three_plans, ["A"], [:outcome(:zero_field)])
  ledger.add(:load(LoadEntry { job: "second", celsius: 100, specimens: ["B"] }))
  Oven.refusals = List.filled(200, true)
  expect endings(resume_checked(ledger))
    == [Ending.unfinished(200), :held(100, 1, :unconfirmed), :unfinished(100)]
  expect Log.lines[1..] == [
    `oven: unavailable, and still trying: "it has a load"`,
    `"A" at 100 C: 900 -7 65`,
    "oven: the load for 100 C wasn't confirmed",
  ]
  expect Oven.fire.calls[2..].all(call => call.args.job == "second")
}

// A record in memory, which fails once it has `room` entries.
shared type FakeRecord {
  ledger: Ledger,
  room: Int = 1000,
  jobs: List<Text> = [],
  has_failed: Bool = false,
}

FakeRecord is Record {
  fn add(edit self, entry: Entry) {
    if @room == 0 {
      @has_failed = true
    } else {
      @room -= 1
      if entry is :load(load) { @jobs.push(load.job) }
      expect @ledger.add(entry) succeeds
    }
  }

  fn sync(self) -> Bool { not @has_failed }
}

fn resume_record(take ledger: Ledger, settings: Settings) -> List<Series> {
  Record.add(:resumed)
  run(ledger, settings)
}

test "whenever runs are stopped, the record says what the report does, and the next run goes on"
    with Oven, Magnetometer = Bench { firings: [:zero_field, :stray_field] },
      Record = FakeRecord { ledger: Ledger.new(three_plans, 3) } {
  time_limit = 250ms * each(0..100)
  _ = checking_rules(three_plans, 2, () => {
    for _ in 0..3 {
      stopped = tasks.limit_waits(time_limit, () => resume_record(Record.ledger, settings_for(2)))
      expect stopped == Record.ledger.all_series()
      Magnetometer.abandon_measurement()
    }

    resume_record(Record.ledger, settings_for(2))
  })

  expect endings(Record.ledger.all_series()) == [Ending.complete, :complete, :demagnetized]
  expect_heat_is_counted(Record.ledger.all_series())
}

fn expect_heat_is_counted(all_series: [Series]) {
  for series in all_series {
    history = Oven.histories.get(series.plan.name) else List<Event>()
    for reading in series.readings {
      expect reading.moment == moment_at(series.plan.name, reading.step)
      expect history.count(event => event == :heating(reading.step)) == reading.firings
    }
  }
}

test "whatever fails, the record says what the report does"
    with Oven, Magnetometer = Bench {
      firings: [:stray_field],
      bad_readings: [true],
      refusals: busy_at_times,
    },
      Record = FakeRecord { ledger: Ledger.new(three_plans, 3) } {
  impatient = Settings { ..settings_for(2), oven_timeout: each(1s, 2m) }
  expect simulate(() => resume_record(Record.ledger, impatient)) == Record.ledger.all_series()
}

test "on bad days, the rules hold across runs, and each specimen ends as the record says" (
  requests: Requests,
  capacity: SmallCapacity,
  outcomes: List<Outcome>,
  bad_readings: List<Bool>,
) {
  plans = plans_for(requests)
  firings = outcomes.filter_map(outcome => outcome.firing)
  with Oven, Magnetometer = Bench { firings, bad_readings },
      Record = FakeRecord { ledger: Ledger.new(plans, 3) } {
    // Each run that leaves work to do has met at least one of the faults.
    for _ in 0..=firings.size + bad_readings.size {
      all_series =
        checking_rules(plans, capacity, () => resume_record(Record.ledger, settings_for(capacity)))
      expect all_series == Record.ledger.all_series()
      expect_heat_is_counted(all_series)
      if all_series.all(series => series.ending is :complete | :demagnetized | :voided(_, _, _)) {
        return
      }
    }

    panic("the runs never finished")
  }
}

test "once the record fails no load starts, and every specimen that cools is measured" {
  with Record = FakeRecord { ledger: Ledger.new(three_plans, 3), room: each(0..14) } {
    all_series = checking_rules(three_plans, 2, () => resume_record(Record.ledger, settings_for(2)))
    expect_truthful(three_plans, all_series)
    expect all_series.all(series => series.ending is not :held(_, _, _))
    expect Record.has_failed and Oven.loads.keys() == Record.jobs
  }
}

test "an unconfirmed load isn't asked about if the record has failed" {
  ledger = after_a_load(three_plans, ["C"], [])
  with Record = FakeRecord { ledger, room: 0 } {
    expect endings(resume_record(Record.ledger, settings_for(2)))
      == [Ending.unfinished(100), :unfinished(100), :held(100, 1, :unconfirmed)]
  }

  expect Oven.fire.calls.size == 1
}

// The ledger's plans, with this step added for each specimen that can take it.
fn plans_offered(step: Celsius, take ledger: Ledger) -> List<Plan> {
  for at in 0..ledger.plans.size {
    var plans = copy ledger.plans
    steps = Set.of(plans[at].steps + [step]).keys().sorted()
    plans[at].steps = Steps.of(steps) else panic("they're sorted, and all differ")
    ledger.add_steps(plans) catch _ {}
  }

  ledger.plans
}

type Fifties = Int where 1 <= it <= 10
type Additions = List<Fifties> where it.size <= 5

test "on bad days, whatever steps are added between runs, no specimen gets a cooler one" (
  requests: Requests,
  capacity: SmallCapacity,
  outcomes: List<Outcome>,
  bad_readings: List<Bool>,
  additions: Additions,
) {
  with Oven, Magnetometer = Bench {
    firings: outcomes.filter_map(outcome => outcome.firing),
    bad_readings,
  },
      Record = FakeRecord { ledger: Ledger.new(plans_for(requests), 3) } {
    for run_number in 0..=additions.size {
      if run_number > 0 {
        Record.add(:plans(plans_offered(50 * additions[run_number - 1], Record.ledger)))
      }

      plans = Record.ledger.all_series().map(series => series.plan)
      all_series =
        checking_rules(plans, capacity, () => resume_record(Record.ledger, settings_for(capacity)))
      expect all_series == Record.ledger.all_series()
      expect_heat_is_counted(all_series)
      for at, series in all_series {
        if series.ending is :complete {
          expect series.readings.map(reading => reading.step) == Record.ledger.plans[at].steps
        }
      }
    }
  }
}
