import sim
import system { FakeLog }
import ./bench { Bench, moment_at }
import ./devices { Magnetometer, Oven }
import ./specimen { Ending, Reading }

with Oven, Magnetometer = Bench {}, Log = FakeLog {}

fn settings_for(capacity: Capacity) -> Settings {
  Settings { capacity, max_firings: 3, oven_timeout: 2m, magnetometer_timeout: 1m }
}

// Checks the rules at every simulated step of `work`.
fn checking_rules(plans: [Plan], capacity: Int, work: fn() -> List<Series>) -> List<Series> {
  planned = Map.of(plans, plan => (plan.name, plan.steps.map(step => Int(step))))
  always(() => Oven.keeps_rules(planned, capacity), work)
}

fn run_checked(plans: [Plan], capacity: Capacity) -> List<Series> {
  checking_rules(plans, capacity, () => run(plans, settings_for(capacity)))
}

fn endings(all_series: [Series]) -> List<Ending> { all_series.map(series => series.ending) }

fn loads() -> List<Text> {
  Oven.loads.values().map(load => "{load.step}: {load.names.join(" ")}")
}

const three_plans: List<Plan> = [
  Plan { name: "A", steps: [100, 200, 300] },
  Plan { name: "B", steps: [100, 300] },
  Plan { name: "C", steps: [100, 200, 300], stop_below: 850 },
]

test "specimens share loads, and the oven works while the magnetometer does" {
  all_series = run_checked(three_plans, 2)
  expect endings(all_series) == [Ending.complete, :complete, :demagnetized]
  expect all_series[1].readings == [
    Reading { step: 100, firings: 1, moment: moment_at("B", 100) },
    Reading { step: 300, firings: 1, moment: moment_at("B", 300) },
  ]
  expect loads() == ["100: A B", "100: C", "200: A C", "300: A B"]
  expect Oven.both_were_busy
}

test "a load that cooled in a field is reheated at the same step"
    with Oven, Magnetometer = Bench { firings: [:stray_field, :stray_field] } {
  [series] = run_checked([Plan { name: "A", steps: [100, 200] }], 2) else panic("one plan")
  expect series.readings.map(reading => (reading.step, reading.firings)) == [(100, 3), (200, 1)]
}

test "a specimen is voided after its last firing, and the others go on"
    with Oven, Magnetometer = Bench { firings: [:stray_field, :stray_field, :stray_field] } {
  expect endings(run_checked(three_plans, 2))
    == [Ending.voided(100, 3, :stray_field), :voided(100, 3, :stray_field), :demagnetized]
}

test "a specimen that can't be read is voided, and the others go on"
    with Oven, Magnetometer = Bench { bad_readings: [true, true, true] } {
  expect endings(run_checked(three_plans, 1))
    == [Ending.voided(100, 1, :unreadable), :complete, :demagnetized]
}

test "after the oven overheats, specimens that are out of it are still measured"
    with Oven, Magnetometer = Bench { firings: [:zero_field, :overheated] } {
  expect endings(run_checked(three_plans, 2))
    == [Ending.unfinished(200), :unfinished(300), :voided(100, 1, :overheated)]
}

test "a run with no specimens ends at once" { expect run_checked([], 1).is_empty() }
