// The signals that stop a run.
//
// A signal cancels the run, but only at its next wait. A run that was suspended, or stuck on its
// log or its disk, goes on until then, so it has to ask before it does what can't be undone.
must only panic explicitly

import sockets
import tasks
import unix { SignalKind }

pub port Stop {
  // The levels of the `Signals` port that are catching them.
  levels() -> List<Int>
}

pub type Catcher { levels: List<Int> = [] }

pub Catcher is Stop {
  fn levels(self) -> List<Int> { @levels }
}

default Stop = Catcher {}

// Whether this task has been canceled, or is about to be. No other task runs meanwhile.
pub fn has_come() -> Bool {
  Stop.levels().any(level => Signals.received(level, 0) is not :quiet) or tasks.is_canceled()
}

const grace = 30s

// Cancels `work` at Ctrl-C, SIGTERM or SIGHUP. Returns its result, and the signal if one came.
pub fn catching<R: Owned, E>(work: fn(Catcher) -> R fails E) -> (R, SignalKind?) fails E {
  these: [SignalKind] = [:int, :term, :hup]
  sockets.until_signal(these, grace, () => {
    // `until_signal` doesn't give out its level. A queue would also take a signal that the program
    // was started to ignore.
    :held(number, _) = Signals.catch(these, false, grace.ms()) else return work(Catcher {})
    _level = Level { number }
    work(Catcher { levels: [number] })
  })
}

unique type Level { number: Int } cleanup release(number)

fn release(level: Int) { _ = Signals.release(level, false) }
