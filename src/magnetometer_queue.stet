// The line for the magnetometer. One task owns it, and measures specimens in order of arrival.
import tasks
import server/mailbox
import ./devices { Measurement }
import ./ledger { ReadingEntry }
import ./record { Record }

// A specimen's name goes in. The reply is none if the magnetometer didn't answer.
pub shared port Line = mailbox.Mailbox<Text, Measurement?>

// A bad reading does the specimen no harm, so it's tried this many times in all.
const max_tries = 3

// Waits for the specimen's turn. Returns none if the queue stops first.
pub fn measure(name: Str) -> Measurement? {
  claim before mailbox.call<Text, Measurement?>(_, request, _) { request == name }
  claim if result is not none { last mailbox.call<Text, Measurement?> returned result }
  claim every mailbox.call<Text, Measurement?>(_, _, _) returned reply { reply == result }

  // A reading that's in the record has to reach the report too. A cancel also reaches the queue's
  // task, which then closes the queue at once, and only that fails the call.
  tasks.uncanceled(forever, () => mailbox.call(Line, name)) catch _ { none }
}

// Runs until the queue is closed, this task is canceled or the magnetometer stops answering. A job
// that never answered may still be running, so no other is started after it.
pub fn serve(time_limit: Duration) {
  // A caller's reply is the outcome of measuring the specimen that it named. The counts rule out an
  // outcome from an earlier request, which would be for an earlier step.
  claim before Line.reply(ticket, reply) {
    last mailbox.receive<Text, Measurement?> returned some((received, name))
      and received == ticket
      and last measure_until_readable(name) returned reply
      and measure_until_readable.calls.size == Line.reply.calls.size + 1
      and mailbox.receive<Text, Measurement?>.calls.size == Line.reply.calls.size + 1
  }

  // The record gets just what the magnetometer said, under that specimen's name. It has a reading
  // before the specimen does, and so before that specimen can ask for more heat.
  claim before Record.add(entry) {
    last measure_until_readable(name) returned measurement and match entry {
      :reading(reading) => reading.specimen == name and measurement == :read(reading.moment)
      :unreadable(specimen) => specimen == name and measurement == :unreadable
      :load(_) | :outcome(_) | :resumed | :plans(_) => false
    }
  }

  claim before Line.reply(_, reply) {
    reply is none or Record.add.calls.size == measure_until_readable.calls.size
  }

  while mailbox.receive(Line) is some((ticket, name)) {
    measurement = measure_until_readable(name, time_limit)
    match measurement {
      some(:read(moment)) => Record.add(:reading(ReadingEntry { specimen: name, moment }))
      some(:unreadable) => Record.add(:unreadable(name))
      none => {}
    }

    Line.reply(ticket, measurement)
    if measurement is none { break }
  }

  close()
}

pub fn close() { Line.close() }

fn measure_until_readable(name: Str, time_limit: Duration) -> Measurement? {
  claim before devices.measure(sent, _) { sent == name }
  claim last devices.measure returned result

  // No good reading is thrown away, and a specimen is only given up after three bad ones.
  claim before devices.measure(_, _) {
    every devices.measure(_, _) returned outcome { outcome is some(:unreadable) }
  }

  claim if result is some(:unreadable) { devices.measure.calls.size == 3 }

  for _ in 0..max_tries {
    if try devices.measure(name, time_limit) is :read(moment) { return :read(moment) }
  }

  :unreadable
}
