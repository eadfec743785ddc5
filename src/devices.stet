// The lab's two devices. Each works on one job at a time, and moves the specimens itself.
//
// The first call with a job's id starts that job, and later ones only ask how it's going. So a call
// can be repeated when its reply is lost, and one that arrives late starts nothing twice.
import tasks
import uuid
import ./oven_queue { Room }
import ./rack { Load }
import ./record { Record }
import ./specimen { Firing, Vector }
import ./stop

pub type Status<T> =
  | working
  | finished(T)
  | busy(Text)         // It has another job, so this call started nothing.
  | unavailable(Text)  // This call may have started the job.

pub type Measurement = read(Vector) | unreadable

pub port Oven {
  // Heats the load to its step, and cools it.
  fire(job: Str, load: Load) within 30s -> Status<Firing>
}

pub port Magnetometer {
  measure(job: Str, name: Str) within 30s -> Status<Measurement>
}

const poll_interval = 1s

// A device remembers the jobs of earlier runs, so a counter wouldn't do.
pub fn new_job() -> Text { "{uuid.v4(Random.bytes(16))}" }

spec fn firing_in(reply: Oven.fire) -> Firing? {
  if reply is :ok(:finished(said)) | :cut_short(:ok(:finished(said))) { said } else { none }
}

// If the oven doesn't finish in time, or the run is stopped, this returns none for a load that
// never started, and :unconfirmed for one that may have. It does the same if the queue stops taking
// loads before this one can have started.
pub fn fire(job: Str, load: Load, time_limit: Duration) -> Firing? {
  claim before Oven.fire(_, sent) { sent == load }
  claim before run_job(_, limit, _) { limit == time_limit }

  // It's all one job, so asking again can't heat the load twice.
  claim before Oven.fire(sent, _) { sent == job }

  // A load counts as a firing exactly if some call may have started it.
  claim (result is none)
    == every Oven.fire(_, _) returned reply { reply is :ok(:busy(_)) | :cut_short(:ok(:busy(_))) }

  // It only goes without a call for a reason.
  claim Oven.fire called or stop.has_come returned true or may_start returned false

  // A firing is what the oven said, or :unconfirmed if it never did. No answer is passed over.
  claim Oven.fire never called
    or (last Oven.fire returned reply
      and (result else :unconfirmed) == (firing_in(reply) else :unconfirmed))
  claim before Oven.fire(_, _) {
    every Oven.fire(_, _) returned reply { firing_in(reply) is none }
  }

  // Each call follows its own look for a signal, with no sync or line of the log in between.
  claim before Oven.fire(_, _) {
    last stop.has_come returned false
      and (after Oven.fire(_, _) returned _ { stop.has_come called })
      and (after Log.line(_) returned _ { stop.has_come called })
      and (after Record.sync() returned _ { stop.has_come called })
  } except [Record]

  // Until a call may have started the load, each needs its own word that the queue is open and the
  // record is safe, from after any wait for the log.
  claim before Oven.fire(_, _) {
    (any Oven.fire(_, _) returned reply { reply is not :ok(:busy(_)) | :cut_short(:ok(:busy(_))) })
      or (last Room.is_open returned true
        and last Record.sync returned true
        and (after Oven.fire(_, _) returned _ { Room.is_open called and Record.sync called })
        and (after Log.line(_) returned _ { Room.is_open called and Record.sync called }))
  } except [Record]

  // Once it may have started, such trouble doesn't keep it from being followed.
  claim before may_start() {
    every Oven.fire(_, _) returned reply { reply is :ok(:busy(_)) | :cut_short(:ok(:busy(_))) }
  }

  var may_have_started = false
  firing = run_job("oven", time_limit, () => {
    if not may_have_started and not may_start() { return none }
    if stop.has_come() { return none }  // This comes last, since `may_start` can take time.

    status: Status<Firing> = match take Oven.fire(job, load) {
      :ok(said) | :cut_short(:ok(said)) => said
      :timed_out | :canceled | :malformed => :unavailable("it didn't answer")
    }

    if status is not :busy(_) { may_have_started = true }
    status
  })

  if may_have_started { firing else :unconfirmed } else { none }
}

// A load can wait for hours, for a busy oven or for the log, and the run may meet trouble
// meanwhile.
fn may_start() -> Bool { Record.sync() and Room.is_open() }

spec fn measurement_in(reply: Magnetometer.measure) -> Measurement? {
  if reply is :ok(:finished(said)) | :cut_short(:ok(:finished(said))) { said } else { none }
}

// Returns none if the magnetometer doesn't finish in time, or this task is canceled.
pub fn measure(name: Str, time_limit: Duration) -> Measurement? {
  claim before Magnetometer.measure(_, sent) { sent == name }
  claim before run_job(_, limit, _) { limit == time_limit }

  // The result is what the magnetometer said, or none if it never did. No answer is passed over.
  claim last Magnetometer.measure returned reply and result == measurement_in(reply)
  claim before Magnetometer.measure(_, _) {
    every Magnetometer.measure(_, _) returned reply { measurement_in(reply) is none }
  }

  job = new_job()
  run_job("magnetometer", time_limit, () => match take Magnetometer.measure(job, name) {
    :ok(status) | :cut_short(:ok(status)) => status
    :timed_out | :canceled | :malformed => :unavailable("it didn't answer")
  })
}

// The device has `time_limit` to say that it's working on the job, and the job has as long again
// from then. `ask` returns none if the device mustn't be asked any more.
fn run_job<T: Owned>(device: LogLine, time_limit: Duration, ask: fn() -> Status<T>?) -> T? {
  var deadline = Clock.monotonic() + time_limit, has_begun = false, was_available = true
  loop {
    // The job may have ended on time while this program was held up, so it's only given up on the
    // answer to a call that began after the deadline.
    asked_at = Clock.monotonic()
    match take try ask() {
      :finished(outcome) => return outcome
      :working => {
        if not has_begun { deadline = Clock.monotonic() + time_limit }
        (has_begun, was_available) = (true, true)
      }
      :busy(reason) | :unavailable(reason) => if was_available and not tasks.is_canceled() {
        Log.line("{device}: unavailable, and still trying: {reason}")
        was_available = false
      }
    }

    if asked_at >= deadline or tasks.sleep(poll_interval) is not :woke { return none }
  }
}
