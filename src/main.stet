// demag PLANS --oven URL --magnetometer URL
//
// Runs the plans on the lab's devices. Progress goes to standard error as it happens, and the
// report goes to standard output at the end.
must only panic explicitly

import cli
import client
import io
import sockets
import system
import tasks
import tls
import ./devices { Magnetometer, Oven }
import ./lab
import ./magnetometer_queue
import ./options { Options }
import ./oven_queue
import ./oven_task
import ./rack
import ./report
import ./session
import ./specimen { Series }
import ./stop { Stop }

// The claims on these functions would mean little if other code could go around them.
claim never uses Oven.fire except [oven_task.serve, oven_task.confirm]
claim never uses Magnetometer.measure except [magnetometer_queue.serve]
claim never uses oven_queue.Room.take_load except [oven_task.serve]
claim never uses oven_queue.Room.unload except [oven_task.serve, oven_task.confirm]
claim never uses oven_task.confirm except [lab.run]
claim never uses rack.Load.restored except [lab.run]
claim never uses oven_queue.heat except [lab.run_step, lab.resume_step]
claim never uses magnetometer_queue.measure except [lab.run_step, lab.resume_step]
claim never uses lab.run except [session.carry_out]

// Anywhere else, a signal would end the program with its output half written.
claim before io.write_stdout(_) inside stop.catching { true }

fn run(options: Options) -> u8 {
  claim before print_report(all_series, has_record) {
    last session.carry_out returned results
      and all_series == results.all_series
      and has_record == results.has_record
  }

  claim if result == 0 {
    last print_report returned 0
      and last session.carry_out returned results
      and results.record_failure is none
  }

  // A run that hasn't wound down within the grace period is killed, with no report. A large one
  // takes real time for that, which a simulated clock doesn't show.
  claim before sockets.until_signal(_, grace, _) { grace >= 30s }
  claim before Signals.catch(_, _, ms) { ms >= 30_000 }

  // A signal stops the run, but the readings so far can't be taken again, so they're still
  // reported.
  (exit_code, received) = stop.catching(catcher => with Stop = catcher { run_and_report(options) })

  // Shells expect a program to end by the signal that it received.
  if received is some(signal) { Signals.exit_with_signal(signal) }
  exit_code
}

fn run_and_report(options: Options) -> u8 {
  results = session.carry_out(options) catch e { return complain(2, e.message) }

  // A canceled write wouldn't wait for a slow reader.
  exit_code = tasks.uncanceled(forever, () => print_report(results.all_series, results.has_record))
  if results.record_failure is some(e) { complain_of_record(e) } else { exit_code }
}

fn print_report(all_series: [Series], has_record: Bool) -> u8 {
  claim before io.write_stdout(data) {
    last report.to_csv(all_series, has_record) returned text and data == text.bytes
  }

  claim (result == 0)
    == (io.write_stdout returned _
      and every series in all_series { series.ending is :complete | :demagnetized })

  io.write_stdout(report.to_csv(all_series, has_record)) catch e {
    return complain(3, "the report is incomplete: {e}")
  }

  cut_short = all_series.count(series => series.ending is not :complete | :demagnetized)
  if cut_short == 0 { return 0 }
  complain(1, "{cut_short} of {all_series.size.with_noun("specimen", "specimens")} didn't finish")
}

fn complain_of_record(failure: io.Error) -> u8 {
  warning = if failure.reason is :missing | :changed {
    "; don't resume an older copy, which would heat specimens again"
  } else {
    ""
  }

  complain(3, "the record is incomplete: {failure}{warning}")
}

fn complain(exit_code: u8, message: Str) -> u8 {
  io.report(exit_code, "demag: {system.unquoted_line(message)}")
}

fn main() -> u8 {
  options = cli.read<Options>("demag") catch e { return cli.report(e) }

  // A device is asked every second, so the client mustn't log each call that fails.
  with Tls = tls.Off {}, Http = client.new_pool(quiet: true) { run(options) }
}
