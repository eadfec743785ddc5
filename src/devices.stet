// The lab's two devices. Each works on one job at a time, and moves the specimens itself.
//
// The first call with a job's id starts that job, and later ones only ask how it's going. So a call
// can be repeated when its reply is lost, and one that arrives late starts nothing twice.
import tasks
import uuid
import ./rack { Load }
import ./specimen { Firing, Vector }

pub type Status<T> =
  | working
  | finished(T)
  | busy(Text)         // It has another job, so this call started nothing.
  | unavailable(Text)  // This call may have started the job.

pub type Measurement = read(Vector) | unreadable

pub port Oven {
  // Heats the load to its step, and cools it.
  fire(job: Str, load: Load) within 30s -> Status<Firing>
}

pub port Magnetometer {
  measure(job: Str, name: Str) within 30s -> Status<Measurement>
}

const poll_interval = 1s

// A device remembers the jobs of earlier runs, so a counter wouldn't do.
pub fn new_job() -> Text { "{uuid.v4(Random.bytes(16))}" }

spec fn measurement_in(reply: Magnetometer.measure) -> Measurement? {
  if reply is :ok(:finished(said)) | :cut_short(:ok(:finished(said))) { said } else { none }
}

// Returns none if the magnetometer doesn't finish in time, or this task is canceled.
pub fn measure(name: Str, time_limit: Duration) -> Measurement? {
  claim before Magnetometer.measure(_, sent) { sent == name }
  claim before run_job(_, limit, _) { limit == time_limit }

  // The result is what the magnetometer said, or none if it never did. No answer is passed over.
  claim last Magnetometer.measure returned reply and result == measurement_in(reply)
  claim before Magnetometer.measure(_, _) {
    every Magnetometer.measure(_, _) returned reply { measurement_in(reply) is none }
  }

  job = new_job()
  run_job("magnetometer", time_limit, () => match take Magnetometer.measure(job, name) {
    :ok(status) | :cut_short(:ok(status)) => status
    :timed_out | :canceled | :malformed => :unavailable("it didn't answer")
  })
}

// The device has `time_limit` to say that it's working on the job, and the job has as long again
// from then. `ask` returns none if the device mustn't be asked any more.
pub fn run_job<T: Owned>(device: LogLine, time_limit: Duration, ask: fn() -> Status<T>?) -> T? {
  var deadline = Clock.monotonic() + time_limit, has_begun = false, was_available = true
  loop {
    // The job may have ended on time while this program was held up, so it's only given up on the
    // answer to a call that began after the deadline.
    asked_at = Clock.monotonic()
    match take try ask() {
      :finished(outcome) => return outcome
      :working => {
        if not has_begun { deadline = Clock.monotonic() + time_limit }
        (has_begun, was_available) = (true, true)
      }
      :busy(reason) | :unavailable(reason) => if was_available and not tasks.is_canceled() {
        Log.line("{device}: unavailable, and still trying: {reason}")
        was_available = false
      }
    }

    if asked_at >= deadline or tasks.sleep(poll_interval) is not :woke { return none }
  }
}
