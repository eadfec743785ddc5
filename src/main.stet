// demag PLANS --oven URL --magnetometer URL
//
// Runs the plans on the lab's devices. Progress goes to standard error as it happens, and the
// report goes to standard output at the end.
must only panic explicitly

import cli
import client
import io
import settings
import sockets
import system
import tasks
import tls
import ./controllers { MagnetometerController, OvenController }
import ./devices { Magnetometer, Oven }
import ./lab
import ./ledger { Ledger }
import ./magnetometer_queue
import ./oven_queue
import ./oven_task
import ./plan { Celsius, Plan }
import ./rack
import ./record { NoRecord, Record }
import ./record_file { RecordFile }
import ./record_text { Unusable }
import ./report
import ./specimen { MaxFirings, Series }
import ./stop { Stop }

// The claims on these functions would mean little if other code could go around them.
claim never uses Oven.fire except [oven_task.serve, oven_task.confirm]
claim never uses Magnetometer.measure except [magnetometer_queue.serve]
claim never uses oven_queue.Room.take_load except [oven_task.serve]
claim never uses oven_queue.Room.unload except [oven_task.serve, oven_task.confirm]
claim never uses oven_task.confirm except [lab.run]
claim never uses rack.Load.restored except [lab.run]
claim never uses oven_queue.heat except [lab.run_step, lab.resume_step]
claim never uses magnetometer_queue.measure except [lab.run_step, lab.resume_step]
claim never uses lab.run except [run_plans]

// Anywhere else, a signal would end the program with its output half written.
claim before io.write_stdout(_) inside stop.catching { true }

// Demagnetizes rock specimens in steps, and reports their measurements.
data Options {
  plans: cli.File,  // a CSV file with the columns specimen, steps and stop_below
  oven: cli.Setting?,  // the address of the oven's controller (required for a run)
  magnetometer: cli.Setting?,  // the address of the magnetometer's controller (required for a run)
  record: cli.File?,  // keep a record of the run in this new file
  resume: cli.File?,  // go on from this record, and keep it up to date
  show: cli.File?,  // print this record's report, and run nothing
  max_firings: MaxFirings?,  // heat a specimen to one step at most N times, 3 by default
  oven_timeout: Timeout = 12h,  // the time limit for one load
  magnetometer_timeout: Timeout = 1h,  // the time limit for one measurement
}
  where [record is not none, resume is not none, show is not none].count(is_given => is_given) <= 1,
    "only one of --record, --resume and --show can be given",
    oven is not none or show is not none, "--oven is needed",
    magnetometer is not none or show is not none, "--magnetometer is needed"

const default_max_firings = 3

Options is cli.Cli {
  plans as "PLANS"
  oven as "--oven URL"
  magnetometer as "--magnetometer URL"
  record as "--record FILE"
  resume as "--resume FILE"
  show as "--show FILE"
  oven_timeout as "--oven-timeout DURATION"
  magnetometer_timeout as "--magnetometer-timeout DURATION"
}

type Timeout = Duration where it > 0s, "has to be above 0"

// Why the run didn't start. Nothing has been heated.
data CannotStart { message: Text }

data Results {
  all_series: List<Series>,
  has_record: Bool = false,
  record_failure: io.Error? = none,
}

fn read_plans(file: cli.File) -> List<Plan> {
  claim if succeeds { last plan.parse returned result }

  text = io.read_text(file.path()) catch e { fail CannotStart { message: "{e}" } }
  plan.parse(text) catch e { fail CannotStart { message: "{e}" } }
}

// Says which record couldn't be used, and why.
fn naming<T: Owned>(file: cli.File, use_record: fn() -> T fails io.Error | Unusable) -> T {
  use_record() catch e {
    fail CannotStart {
      message: match e {
        io.Error(reason) => "{reason}"
        Unusable(reason) => "\"{file.path().display()}\": {reason.problem}"
      },
    }
  }
}

fn url_of(option: Str, given: cli.Setting?) -> Url {
  value = given else panic("only --show can do without an address")
  settings.parse_url(value.setting()) else fail CannotStart { message: "{option} isn't a URL" }
}

fn check_temperatures(plans: [Plan], max_celsius: Celsius) {
  for plan in plans {
    if plan.steps.first_where(step => step > max_celsius) is some(step) {
      fail CannotStart {
        message: "{plan.name} has a step of {step} C, but the oven only reaches {max_celsius} C",
      }
    }
  }
}

fn check_capacity(ledger: Ledger, capacity: Int) {
  if ledger.unconfirmed is some(load) and load.specimens.size > capacity {
    fail CannotStart {
      message: "the record's unconfirmed load has {load.specimens.size} specimens, but the oven only holds {capacity}",
    }
  }
}

// Heating can't be undone, so all that can be checked is checked first.
fn run_plans(options: Options) -> Results {
  claim before lab.run(ledger, settings) {
    last read_plans returned ledger.plans
      and MagnetometerController.check_ready returned _
      and last OvenController.limits returned limits
      and settings.capacity == limits.capacity
      and every plan in ledger.plans {
        every step in plan.steps { step <= limits.max_celsius }
      }
  }

  claim before lab.run(ledger, settings) {
    (ledger.max_firings == (options.max_firings else 3)
        or (options.max_firings is none and options.resume is not none))
      and settings.oven_timeout == options.oven_timeout
      and settings.magnetometer_timeout == options.magnetometer_timeout
  }

  // A resumed run goes on from what its record says.
  claim before lab.run(ledger, _) {
    options.resume is none
      or (last record_text.contents_for returned contents and identical(contents.ledger, ledger))
  }

  claim if succeeds { last lab.run returned result.all_series }

  // A run that's asked to keep a record has one.
  claim before run_lab(_, _, _, _, opened) {
    (opened is none) == (options.record is none and options.resume is none)
  }

  // So exit code 2 means that nothing was heated.
  claim if fails { lab.run never called }

  plans = read_plans(options.plans)
  if options.record is some(file) { naming(file, () => record_file.check_absent(file.path())) }
  resumed = if options.resume is some(file) {
    naming(file, () => record_file.open(file.path(), plans, options.max_firings))
  } else {
    none
  }

  oven_url = url_of("--oven", options.oven)
  magnetometer_url = url_of("--magnetometer", options.magnetometer)

  (oven, limits) = {
    controller = OvenController.new(oven_url)
    (controller, controller.limits())
  } catch e {
    fail CannotStart { message: "the oven isn't ready: {e.operator_message()}" }
  }

  magnetometer = {
    controller = MagnetometerController.new(magnetometer_url)
    controller.check_ready()
    controller
  } catch e {
    fail CannotStart { message: "the magnetometer isn't ready: {e.operator_message()}" }
  }

  check_temperatures(plans, limits.max_celsius)
  lab_settings = lab.Settings {
    capacity: limits.capacity,
    oven_timeout: options.oven_timeout,
    magnetometer_timeout: options.magnetometer_timeout,
  }

  max_firings = options.max_firings else default_max_firings
  var opened = if options.record is some(file) {
    naming(file, () => record_file.create(file.path(), plans, max_firings))
  } else {
    resumed
  }

  ledger = copy opened?.ledger else Ledger.new(plans, max_firings)
  check_capacity(ledger, limits.capacity)
  if options.resume is not none and edit opened is some(file) { file.resume() }
  run_lab(ledger, lab_settings, oven, magnetometer, opened)
}

fn run_lab(
  ledger: Ledger,
  lab_settings: lab.Settings,
  oven: OvenController,
  magnetometer: MagnetometerController,
  take opened: RecordFile?,
) -> Results {
  proved require if ledger.unconfirmed is some(load) {
    load.specimens.size <= lab_settings.capacity
  }

  claim before lab.run(given, settings) { identical(given, ledger) and settings == lab_settings }
  claim last lab.run returned result.all_series

  var file = opened else {
    all_series = with Oven = oven, Magnetometer = magnetometer, Record = NoRecord {} {
      lab.run(ledger, lab_settings)
    }

    return Results { all_series }
  }

  all_series = with Oven = oven, Magnetometer = magnetometer, Record = edit file {
    ended = lab.run(ledger, lab_settings)
    _ = Record.sync()  // The file keeps its failure.
    ended
  }

  Results { all_series, has_record: true, record_failure: file.failure }
}

fn show(options: Options, file: cli.File) -> Results {
  claim never uses network
  claim never uses files except [files.read]

  plans = read_plans(options.plans)
  ledger = naming(file, () => record_file.read(file.path(), plans, options.max_firings))
  Results { all_series: ledger.all_series(), has_record: true }
}

fn results_for(options: Options) -> Results {
  claim if succeeds and options.show is none {
    last run_plans returned results and result.all_series == results.all_series
  }

  if options.show is some(file) { show(options, file) } else { run_plans(options) }
}

fn run(options: Options) -> u8 {
  claim before print_report(all_series, has_record) {
    last results_for returned results
      and all_series == results.all_series
      and has_record == results.has_record
  }

  claim if result == 0 {
    last print_report returned 0
      and last results_for returned results
      and results.record_failure is none
  }

  // A run that hasn't wound down within the grace period is killed, with no report. A large one
  // takes real time for that, which a simulated clock doesn't show.
  claim before sockets.until_signal(_, grace, _) { grace >= 30s }
  claim before Signals.catch(_, _, ms) { ms >= 30_000 }

  // A signal stops the run, but the readings so far can't be taken again, so they're still
  // reported.
  (exit_code, received) = stop.catching(catcher => with Stop = catcher { run_and_report(options) })

  // Shells expect a program to end by the signal that it received.
  if received is some(signal) { Signals.exit_with_signal(signal) }
  exit_code
}

fn run_and_report(options: Options) -> u8 {
  results = results_for(options) catch e { return complain(2, e.message) }

  // A canceled write wouldn't wait for a slow reader.
  exit_code = tasks.uncanceled(forever, () => print_report(results.all_series, results.has_record))
  if results.record_failure is some(e) { complain_of_record(e) } else { exit_code }
}

fn print_report(all_series: [Series], has_record: Bool) -> u8 {
  claim before io.write_stdout(data) {
    last report.to_csv(all_series, has_record) returned text and data == text.bytes
  }

  claim (result == 0)
    == (io.write_stdout returned _
      and every series in all_series { series.ending is :complete | :demagnetized })

  io.write_stdout(report.to_csv(all_series, has_record)) catch e {
    return complain(3, "the report is incomplete: {e}")
  }

  cut_short = all_series.count(series => series.ending is not :complete | :demagnetized)
  if cut_short == 0 { return 0 }
  complain(1, "{cut_short} of {all_series.size.with_noun("specimen", "specimens")} didn't finish")
}

fn complain_of_record(failure: io.Error) -> u8 {
  warning = if failure.reason is :missing | :changed {
    "; don't resume an older copy, which would heat specimens again"
  } else {
    ""
  }

  complain(3, "the record is incomplete: {failure}{warning}")
}

fn complain(exit_code: u8, message: Str) -> u8 {
  io.report(exit_code, "demag: {system.unquoted_line(message)}")
}

fn main() -> u8 {
  options = cli.read<Options>("demag") catch e { return cli.report(e) }

  // A device is asked every second, so the client mustn't log each call that fails.
  with Tls = tls.Off {}, Http = client.new_pool(quiet: true) { run(options) }
}
