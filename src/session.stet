// Does what the options ask: runs the plans with or without a record, resumes one, or shows one.
// Heating can't be undone, so all that can be checked is checked first.
must only panic explicitly

import cli
import io
import settings
import ./controllers { MagnetometerController, OvenController }
import ./devices { Magnetometer, Oven }
import ./lab
import ./ledger { Ledger }
import ./options { Options, default_max_firings }
import ./plan { Celsius, Plan, names_differ }
import ./record { NoRecord, Record }
import ./record_file { RecordFile }
import ./record_text { Unusable }
import ./specimen { Series }

pub data Results {
  all_series: List<Series>,
  has_record: Bool = false,
  record_failure: io.Error? = none,
}

// Why the run didn't start. Nothing has been heated.
pub data CannotStart { message: Text }

spec fn are_within(plans: [Plan], max_celsius: Celsius) -> Bool {
  every plan in plans {
    every step in plan.steps { step <= max_celsius }
  }
}

pub fn carry_out(options: Options) -> Results {
  claim before lab.run(ledger, settings) {
    last read_plans returned ledger.plans
      and MagnetometerController.check_ready returned _
      and last OvenController.limits returned limits
      and settings.capacity == limits.capacity
      and are_within(ledger.plans, limits.max_celsius)
  }

  claim before lab.run(ledger, settings) {
    (ledger.max_firings == (options.max_firings else 3)
        or (options.max_firings is none and options.resume is not none))
      and settings.oven_timeout == options.oven_timeout
      and settings.magnetometer_timeout == options.magnetometer_timeout
  }

  // A resumed run goes on from what its record says.
  claim before lab.run(ledger, _) {
    options.resume is none
      or (last record_text.contents_for returned contents and identical(contents.ledger, ledger))
  }

  claim if succeeds and options.show is none { last lab.run returned result.all_series }

  // A run has a record exactly if it's asked to keep one.
  claim before run_with_record(_, _, _) { options.record is not none or options.resume is not none }
  claim before run_without_record(_, _) { options.record is none and options.resume is none }
  claim never uses lab.run except [run_with_record, run_without_record]

  // --show asks no device, and changes no file.
  claim never uses network except [start_record, resume_record, run_without_record]
  claim never uses files except [files.read, start_record, resume_record]
  claim if options.show is not none {
    start_record never called and resume_record never called and run_without_record never called
  }

  // So exit code 2 means that nothing was heated.
  claim if fails { lab.run never called }

  plans = read_plans(options.plans)
  if options.show is some(file) {
    show_record(file, plans, options)
  } else if options.record is some(file) {
    start_record(file, plans, options)
  } else if options.resume is some(file) {
    resume_record(file, plans, options)
  } else {
    run_without_record(plans, options)
  }
}

fn show_record(file: cli.File, plans: [Plan], options: Options) -> Results {
  ledger = refuse_if_unusable(file, () => record_file.read(file.path(), plans, options.max_firings))
  Results { all_series: ledger.all_series(), has_record: true }
}

fn start_record(file: cli.File, plans: [Plan], options: Options) -> Results {
  refuse_if_unusable(file, () => record_file.check_absent(file.path()))
  equipment = connect(plans, options)
  max_firings = options.max_firings else default_max_firings
  created = refuse_if_unusable(file, () => record_file.create(file.path(), plans, max_firings))

  // A new record has no load, but it's read back from its file, which a proof can't see into.
  ledger = copy created.ledger
  check_capacity(ledger, equipment.settings.capacity)
  run_with_record(ledger, equipment, created)
}

fn resume_record(file: cli.File, plans: [Plan], options: Options) -> Results {
  var opened =
    refuse_if_unusable(file, () => record_file.open(file.path(), plans, options.max_firings))
  equipment = connect(plans, options)
  ledger = copy opened.ledger
  check_capacity(ledger, equipment.settings.capacity)
  opened.resume()
  run_with_record(ledger, equipment, opened)
}

fn run_with_record(ledger: Ledger, equipment: Equipment, take file: RecordFile) -> Results {
  proved require if ledger.unconfirmed is some(load) {
    load.specimens.size <= equipment.settings.capacity
  }

  all_series = with Oven = equipment.oven,
      Magnetometer = equipment.magnetometer,
      Record = edit file {
    ended = lab.run(ledger, equipment.settings)
    _ = Record.sync()  // The file keeps its failure.
    ended
  }

  Results { all_series, has_record: true, record_failure: file.failure }
}

fn run_without_record(plans: [Plan], options: Options) -> Results {
  proved require names_differ(plans)

  equipment = connect(plans, options)
  ledger = Ledger.new(plans, options.max_firings else default_max_firings)
  with Oven = equipment.oven, Magnetometer = equipment.magnetometer, Record = NoRecord {} {
    Results { all_series: lab.run(ledger, equipment.settings) }
  }
}

// Devices that have answered, and can run the plans.
data Equipment {
  oven: OvenController,
  magnetometer: MagnetometerController,
  settings: lab.Settings,
}

fn connect(plans: [Plan], options: Options) -> Equipment {
  // This helps to prove the claims of `carry_out`.
  claim if succeeds {
    MagnetometerController.check_ready returned _
      and last OvenController.limits returned limits
      and result.settings.capacity == limits.capacity
      and are_within(plans, limits.max_celsius)
      and result.settings.oven_timeout == options.oven_timeout
      and result.settings.magnetometer_timeout == options.magnetometer_timeout
  }

  oven_url = url_of("--oven", options.oven)
  magnetometer_url = url_of("--magnetometer", options.magnetometer)

  (oven, limits) = {
    controller = OvenController.new(oven_url)
    (controller, controller.limits())
  } catch e {
    fail CannotStart { message: "the oven isn't ready: {e.operator_message()}" }
  }

  magnetometer = {
    controller = MagnetometerController.new(magnetometer_url)
    controller.check_ready()
    controller
  } catch e {
    fail CannotStart { message: "the magnetometer isn't ready: {e.operator_message()}" }
  }

  check_temperatures(plans, limits.max_celsius)
  Equipment {
    oven,
    magnetometer,
    settings: lab.Settings {
      capacity: limits.capacity,
      oven_timeout: options.oven_timeout,
      magnetometer_timeout: options.magnetometer_timeout,
    },
  }
}

fn url_of(option: Str, given: cli.Setting?) -> Url {
  value = given else panic("only --show can do without an address")
  settings.parse_url(value.setting()) else fail CannotStart { message: "{option} isn't a URL" }
}

fn read_plans(file: cli.File) -> List<Plan> {
  claim if succeeds { last plan.parse returned result }

  text = io.read_text(file.path()) catch e { fail CannotStart { message: "{e}" } }
  plan.parse(text) catch e { fail CannotStart { message: "{e}" } }
}

fn check_temperatures(plans: [Plan], max_celsius: Celsius) {
  for plan in plans {
    if plan.steps.first_where(step => step > max_celsius) is some(step) {
      fail CannotStart {
        message: "{plan.name} has a step of {step} C, but the oven only reaches {max_celsius} C",
      }
    }
  }
}

fn check_capacity(ledger: Ledger, capacity: Int) {
  if ledger.unconfirmed is some(load) and load.specimens.size > capacity {
    fail CannotStart {
      message: "the record's unconfirmed load has {load.specimens.size} specimens, but the oven only holds {capacity}",
    }
  }
}

// Turns a failure to use this record into a refusal that names the file.
fn refuse_if_unusable<T: Owned>(
  file: cli.File,
  use_record: fn() -> T fails io.Error | Unusable,
) -> T {
  use_record() catch e {
    fail CannotStart {
      message: match e {
        io.Error(reason) => "{reason}"
        Unusable(reason) => "\"{file.path().display()}\": {reason.problem}"
      },
    }
  }
}
