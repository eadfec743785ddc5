// The line for the magnetometer. One task owns it, and measures specimens in order of arrival.
import server/mailbox
import ./devices { Measurement }

// A specimen's name goes in. The reply is none if the magnetometer didn't answer.
pub shared port Line = mailbox.Mailbox<Text, Measurement?>

// A bad reading does the specimen no harm, so it's tried this many times in all.
const max_tries = 3

// Waits for the specimen's turn. Returns none if the queue stops first.
pub fn measure(name: Str) -> Measurement? {
  mailbox.call(Line, name) catch _ { none }  // It only fails after a cancel or a close.
}

// Runs until the queue is closed, this task is canceled or the magnetometer stops answering. A job
// that never answered may still be running, so no other is started after it.
pub fn serve(time_limit: Duration) {
  while mailbox.receive(Line) is some((ticket, name)) {
    measurement = measure_until_readable(name, time_limit)
    Line.reply(ticket, measurement)
    if measurement is none { break }
  }

  close()
}

pub fn close() { Line.close() }

fn measure_until_readable(name: Str, time_limit: Duration) -> Measurement? {
  for _ in 0..max_tries {
    if try devices.measure(name, time_limit) is :read(moment) { return :read(moment) }
  }

  :unreadable
}
