// demag PLANS --oven URL --magnetometer URL
//
// Runs the plans on the lab's devices. Progress goes to standard error as it happens, and the
// report goes to standard output at the end.
must only panic explicitly

import cli
import client
import io
import settings
import sockets
import system
import tls
import ./controllers { MagnetometerController, OvenController }
import ./devices { Magnetometer, Oven }
import ./lab
import ./ledger { Ledger }
import ./magnetometer_queue
import ./oven_queue
import ./plan { Celsius, Plan }
import ./rack
import ./record { NoRecord, Record }
import ./report
import ./specimen { MaxFirings, Series }

// The claims on these functions would mean little if other code could go around them.
claim never uses Oven.fire except [oven_queue.serve, oven_queue.confirm]
claim never uses Magnetometer.measure except [magnetometer_queue.serve]
claim never uses oven_queue.Room.take_load except [oven_queue.serve]
claim never uses oven_queue.Room.unload except [oven_queue.serve, oven_queue.confirm]
claim never uses oven_queue.confirm except [lab.run]
claim never uses rack.Load.restored except [lab.run]
claim never uses oven_queue.fire except [lab.run_step, lab.resume_step]
claim never uses magnetometer_queue.measure except [lab.run_step, lab.resume_step]
claim never uses lab.run except [run_plans]

// Demagnetizes rock specimens in steps, and reports their measurements.
data Options {
  plans: cli.File,                     // a CSV file with the columns specimen, steps and stop_below
  oven: cli.Setting,                   // the address of the oven's controller
  magnetometer: cli.Setting,           // the address of the magnetometer's controller
  max_firings: MaxFirings = 3,         // heat a specimen to one step at most N times
  oven_timeout: Timeout = 12h,         // the time limit for one load
  magnetometer_timeout: Timeout = 1h,  // the time limit for one measurement
}

Options is cli.Cli {
  plans as "PLANS"
  oven as "--oven URL"
  magnetometer as "--magnetometer URL"
  oven_timeout as "--oven-timeout DURATION"
  magnetometer_timeout as "--magnetometer-timeout DURATION"
}

type Timeout = Duration where it > 0s, "has to be above 0"

// Why the run didn't start. Nothing has been heated.
data CannotStart { message: Text }

fn read_plans(file: cli.File) -> List<Plan> {
  claim if succeeds { last plan.parse returned result }

  text = io.read_text(file.path()) catch e { fail CannotStart { message: "{e}" } }
  plan.parse(text) catch e { fail CannotStart { message: "{e}" } }
}

fn url_of(option: Str, value: cli.Setting) -> Url {
  settings.parse_url(value.setting()) else fail CannotStart { message: "{option} isn't a URL" }
}

fn check_temperatures(plans: [Plan], max_celsius: Celsius) {
  for plan in plans {
    if plan.steps.first_where(step => step > max_celsius) is some(step) {
      fail CannotStart {
        message: "{plan.name} has a step of {step} C, but the oven only reaches {max_celsius} C",
      }
    }
  }
}

// Heating can't be undone, so all that can be checked is checked first.
fn run_plans(options: Options) -> List<Series> {
  claim before lab.run(ledger, settings) {
    last read_plans returned ledger.plans
      and MagnetometerController.check_ready returned _
      and last OvenController.limits returned limits
      and settings.capacity == limits.capacity
      and every plan in ledger.plans {
        every step in plan.steps { step <= limits.max_celsius }
      }
  }

  claim before lab.run(ledger, settings) {
    ledger.max_firings == options.max_firings
      and settings.oven_timeout == options.oven_timeout
      and settings.magnetometer_timeout == options.magnetometer_timeout
  }

  claim if succeeds { last lab.run returned result }

  // So exit code 2 means that nothing was heated.
  claim if fails { lab.run never called }

  plans = read_plans(options.plans)
  oven_url = url_of("--oven", options.oven)
  magnetometer_url = url_of("--magnetometer", options.magnetometer)

  (oven, limits) = {
    controller = OvenController.new(oven_url)
    (controller, controller.limits())
  } catch e {
    fail CannotStart { message: "the oven isn't ready: {e.operator_message()}" }
  }

  magnetometer = {
    controller = MagnetometerController.new(magnetometer_url)
    controller.check_ready()
    controller
  } catch e {
    fail CannotStart { message: "the magnetometer isn't ready: {e.operator_message()}" }
  }

  check_temperatures(plans, limits.max_celsius)
  with Oven = oven, Magnetometer = magnetometer, Record = NoRecord {} {
    lab.run(Ledger.new(plans, options.max_firings), lab.Settings {
      capacity: limits.capacity,
      oven_timeout: options.oven_timeout,
      magnetometer_timeout: options.magnetometer_timeout,
    })
  }
}

fn run(options: Options) -> u8 {
  claim before print_report(all_series) { last run_plans returned all_series }
  claim if result == 0 { last print_report returned 0 }

  // A run that hasn't wound down within the grace period is killed, with no report. A large one
  // takes real time for that, which a simulated clock doesn't show.
  claim before sockets.until_signal(_, grace, _) { grace >= 30s }

  // A signal stops the run, but the readings so far can't be taken again, so they're still
  // reported.
  (all_series, received) = sockets.until_signal(
    [:int, :term, :hup],
    30s,
    () => run_plans(options),
  ) catch e {
    return complain(2, e.message)
  }

  exit_code = print_report(all_series)

  // Shells expect a program to end by the signal that it received.
  if received is some(signal) { Signals.exit_with_signal(signal) }
  exit_code
}

fn print_report(all_series: [Series]) -> u8 {
  claim before io.write_stdout(data) {
    last report.to_csv(all_series, false) returned text and data == text.bytes
  }

  claim (result == 0)
    == (io.write_stdout returned _
      and every series in all_series { series.ending is :complete | :demagnetized })

  io.write_stdout(report.to_csv(all_series, false)) catch e {
    return complain(3, "the report is incomplete: {e}")
  }

  cut_short = all_series.count(series => series.ending is not :complete | :demagnetized)
  if cut_short == 0 { return 0 }
  complain(1, "{cut_short} of {all_series.size.with_noun("specimen", "specimens")} didn't finish")
}

fn complain(exit_code: u8, message: Str) -> u8 {
  io.report(exit_code, "demag: {system.unquoted_line(message)}")
}

fn main() -> u8 {
  options = cli.read<Options>("demag") catch e { return cli.report(e) }

  // A device is asked every second, so the client mustn't log each call that fails.
  with Tls = tls.Off {}, Http = client.new_pool(quiet: true) { run(options) }
}
