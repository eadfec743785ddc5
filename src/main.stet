// demag PLANS --oven URL --magnetometer URL
//
// Runs the plans on the lab's devices. Progress goes to standard error as it happens, and the
// report goes to standard output at the end.
must only panic explicitly

import cli
import client
import io
import sockets
import system
import tasks
import tls
import ./devices { Magnetometer, Oven }
import ./lab
import ./magnetometer_queue
import ./options { Options }
import ./oven_queue
import ./oven_task
import ./rack
import ./report
import ./session { Results }
import ./stop { Stop }

// The claims on these functions would mean little if other code could go around them.
claim never uses Oven.fire except [oven_task.serve, oven_task.confirm]
claim never uses Magnetometer.measure except [magnetometer_queue.serve]
claim never uses oven_queue.Room.take_load except [oven_task.serve]
claim never uses oven_queue.Room.unload except [oven_task.serve, oven_task.confirm]
claim never uses oven_task.confirm except [lab.run]
claim never uses rack.Load.restored except [lab.run]
claim never uses oven_queue.heat except [lab.run_step, lab.resume_step]
claim never uses magnetometer_queue.measure except [lab.run_step, lab.resume_step]
claim never uses lab.run except [session.carry_out]

// Anywhere else, a signal would end the program with its output half written.
claim before io.write_stdout(_) inside stop.catching { true }

fn main() -> u8 {
  options = cli.read<Options>("demag") catch e { return cli.report(e) }

  // A device is asked every second, so the client mustn't log each call that fails.
  with Tls = tls.Off {}, Http = client.new_pool(quiet: true) { run_command(options) }
}

// Does the work and reports it, with signals caught throughout. Returns the exit code.
fn run_command(options: Options) -> u8 {
  claim before print_report(printed) {
    last session.carry_out returned results
      and printed.all_series == results.all_series
      and printed.has_record == results.has_record
  }

  claim before choose_exit_code(judged, report_failure) {
    last session.carry_out returned results
      and judged.all_series == results.all_series
      and (judged.record_failure is none) == (results.record_failure is none)
      and (report_failure is none) == (io.write_stdout returned _)
  }

  claim if result == 0 { last choose_exit_code returned 0 }

  // A run that hasn't wound down within the grace period is killed, with no report. A large one
  // takes real time for that, which a simulated clock doesn't show.
  claim before sockets.until_signal(_, grace, _) { grace >= 30s }
  claim before Signals.catch(_, _, ms) { ms >= 30_000 }

  // A signal stops the run, but the readings so far can't be taken again, so they're still
  // reported.
  (exit_code, received) = stop.catching(catcher => with Stop = catcher {
    results = session.carry_out(options) catch e { return complain(2, e.message) }
    report_failure = print_report(results)
    choose_exit_code(results, report_failure)
  })

  // Shells expect a program to end by the signal that it received.
  if received is some(signal) { Signals.exit_with_signal(signal) }
  exit_code
}

// Returns what kept it from being written whole, if anything did.
fn print_report(results: Results) -> io.Error? {
  claim before io.write_stdout(data) {
    last report.to_csv(results.all_series, results.has_record) returned text and data == text.bytes
  }

  text = report.to_csv(results.all_series, results.has_record)

  // A canceled write wouldn't wait for a slow reader.
  tasks.uncanceled(forever, () => io.write_stdout(text)) catch e { return e }
  none
}

// Logs the reasons for any code but 0.
fn choose_exit_code(results: Results, report_failure: io.Error?) -> u8 {
  claim (result == 0)
    == (report_failure is none
      and results.record_failure is none
      and every series in results.all_series { series.ending is :complete | :demagnetized })

  cut_short = results.all_series.count(series => series.ending is not :complete | :demagnetized)
  exit_code: u8 = if report_failure is some(e) {
    complain(3, "the report is incomplete: {e}")
  } else if cut_short > 0 {
    total = results.all_series.size.with_noun("specimen", "specimens")
    complain(1, "{cut_short} of {total} didn't finish")
  } else {
    0
  }

  if results.record_failure is some(e) { complain_of_record(e) } else { exit_code }
}

fn complain_of_record(failure: io.Error) -> u8 {
  warning = if failure.reason is :missing | :changed {
    "; don't resume an older copy, which would heat specimens again"
  } else {
    ""
  }

  complain(3, "the record is incomplete: {failure}{warning}")
}

fn complain(exit_code: u8, message: Str) -> u8 {
  io.report(exit_code, "demag: {system.unquoted_line(message)}")
}
