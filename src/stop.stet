// The signals that stop a run.
//
// A signal cancels the run, but only at its next wait. A run that was suspended, or stuck on its
// log or its disk, goes on until then, so it has to ask before it does what can't be undone.
must only panic explicitly

import sockets
import tasks
import unix { SignalKind }

pub port Stop {
  // The levels of the `Signals` port that are catching them.
  levels() -> List<Int>
}

pub type Catcher { levels: List<Int> = [] }

pub Catcher is Stop {
  fn levels(self) -> List<Int> { @levels }
}

default Stop = Catcher {}

// Whether this task has been canceled, or is about to be. No other task runs meanwhile.
pub fn has_come() -> Bool {
  Stop.levels().any(level => Signals.received(level, 0) is not :quiet) or tasks.is_canceled()
}

const grace = 30s

// Cancels `work` at Ctrl-C, SIGTERM or SIGHUP. Returns its result, and the strongest signal that
// came. The program is killed if `work` outlasts the grace period, or at a second Ctrl-C.
pub fn catching<R: Owned>(work: fn(Catcher) -> R) -> (R, SignalKind?) {
  // A level is killed by a Ctrl-C that follows any of its signals, so Ctrl-C has one to itself.
  ((ended, ctrl_c), other) = at_level([:term, :hup], outer => {
    at_level([:int], inner => work(Catcher { levels: outer + inner }))
  })

  (ended, if other == :term { other } else { ctrl_c else other })
}

// Gives `work` a level that catches these signals, unless the system can't.
fn at_level<R: Owned>(these: [SignalKind], work: fn(List<Int>) -> R) -> (R, SignalKind?) {
  sockets.until_signal(these, grace, () => {
    // `until_signal` doesn't give out its own. A queue would also take a signal that the program
    // was started to ignore.
    :held(level, _) = Signals.catch(these, false, grace.ms()) else return work([])
    ended = work([level])
    _ = Signals.release(level, false)
    ended
  })
}
