import sim
import system { FakeLog }

with Log = FakeLog {}

test "a job keeps its id until it's finished, and the next job has a new one" {
  Magnetometer.measure.answer_next(:timed_out)
  Magnetometer.measure.answer_next(:ok(:working))
  Magnetometer.measure.answer_next(:ok(:finished(:unreadable)))
  expect measure("A", 1m) == :unreadable

  Magnetometer.measure.answer_next(:ok(:finished(:unreadable)))
  expect measure("A", 1m) == :unreadable

  jobs = Magnetometer.measure.calls.map(call => call.args.job)
  expect jobs[0] == jobs[1] and jobs[1] == jobs[2] and jobs[2] != jobs[3]
}

type DeadMagnetometer {}

DeadMagnetometer is Magnetometer {
  fn measure(self, _job: Str, _name: Str) -> Magnetometer.measure { :ok(:unavailable("no power")) }
}

test "a device is tried until its time is up, and its trouble is logged once"
    with Magnetometer = DeadMagnetometer {} {
  start = Clock.monotonic()
  expect measure("A", 1m) is none
  expect 1m <= Clock.monotonic() - start < 61s
  expect Log.lines == [`magnetometer: unavailable, and still trying: "no power"`]
}

test "trouble that comes back is logged again" {
  for reason in ["no power", "no network"] {
    Magnetometer.measure.answer_next(:ok(:unavailable(reason)))
    Magnetometer.measure.answer_next(:ok(:working))
  }

  Magnetometer.measure.answer_next(:ok(:finished(:unreadable)))
  start = Clock.monotonic()
  expect measure("A", 1m) == :unreadable
  expect 4s <= Clock.monotonic() - start < 4100ms  // It asks once a second.
  expect Log.lines == [
    `magnetometer: unavailable, and still trying: "no power"`,
    `magnetometer: unavailable, and still trying: "no network"`,
  ]
}

// Its job ends at `ends`. A reply tells how things stood when it was asked, and is `delay` late.
type SlowMagnetometer { ends: MonotonicTime, delay: Duration }

SlowMagnetometer is Magnetometer {
  fn measure(self, _job: Str, _name: Str) -> Magnetometer.measure {
    has_ended = Clock.monotonic() >= @ends
    if tasks.sleep(@delay) is not :woke { return :timed_out }
    :ok(if has_ended { :finished(:unreadable) } else { :working })
  }
}

type Milliseconds = Int where 0 <= it <= 20_000

test "a job that ends within its time limit is never given up" (
  length: Milliseconds,
  spare: Milliseconds,
  delay: Milliseconds,
) {
  sim.set_max_delay(0ms)
  ends = Clock.monotonic() + 1ms * length
  with Magnetometer = SlowMagnetometer { ends, delay: 1ms * delay } {
    expect measure("A", 1ms * (length + 1 + spare)) == :unreadable
  }
}

test "a job that never ends is given up soon after its time limit" (
  time_limit: Milliseconds,
  delay: Milliseconds,
) {
  sim.set_max_delay(0ms)
  start = Clock.monotonic()
  with Magnetometer = SlowMagnetometer { ends: start + 24h, delay: 1ms * delay } {
    expect measure("A", 1ms * time_limit) is none
  }

  // The time counts from the first reply. Another may be on its way when the time is up, and the
  // device is then asked once more.
  overrun = Clock.monotonic() - start - 1ms * delay - 1ms * time_limit
  expect 0s <= overrun <= 2ms * delay + 1100ms
}

// It's busy until `free_at`. The next call starts the job, which then takes `length`.
type BusyMagnetometer {
  free_at: MonotonicTime,
  length: Duration,
  delay: Duration,
  started: MonotonicTime? = none,
}

BusyMagnetometer is Magnetometer {
  fn measure(edit self, _job: Str, _name: Str) -> Magnetometer.measure {
    now = Clock.monotonic()
    if @started is none and now >= @free_at { @started = now }
    if tasks.sleep(@delay) is not :woke { return :timed_out }

    started = @started else return :ok(:busy("it has a specimen"))
    :ok(if now >= started + @length { :finished(:unreadable) } else { :working })
  }
}

test "no wait for a busy device shortens a job's own time" (
  busy: Milliseconds,
  length: Milliseconds,
  spare: Milliseconds,
  delay: Milliseconds,
) {
  sim.set_max_delay(0ms)
  free_at = Clock.monotonic() + 1ms * busy
  with Magnetometer = BusyMagnetometer { free_at, length: 1ms * length, delay: 1ms * delay } {
    expect measure("A", 1ms * (max(busy, length) + 1 + spare)) == :unreadable
  }
}
