import system { FakeLog }

with Log = FakeLog {}

test "a job keeps its id until it's finished, and the next job has a new one" {
  Magnetometer.measure.answer_next(:timed_out)
  Magnetometer.measure.answer_next(:ok(:working))
  Magnetometer.measure.answer_next(:ok(:finished(:unreadable)))
  expect measure("A", 1m) == :unreadable

  Magnetometer.measure.answer_next(:ok(:finished(:unreadable)))
  expect measure("A", 1m) == :unreadable

  jobs = Magnetometer.measure.calls.map(call => call.args.job)
  expect jobs[0] == jobs[1] and jobs[1] == jobs[2] and jobs[2] != jobs[3]
}

type DeadMagnetometer {}

DeadMagnetometer is Magnetometer {
  fn measure(self, _job: Str, _name: Str) -> Magnetometer.measure { :ok(:unavailable("no power")) }
}

test "a device is tried until its time is up, and its trouble is logged once"
    with Magnetometer = DeadMagnetometer {} {
  start = Clock.monotonic()
  expect measure("A", 1m) is none
  expect 1m <= Clock.monotonic() - start < 61s
  expect Log.lines == [`magnetometer: unavailable, and still trying: "no power"`]
}

test "trouble that comes back is logged again" {
  for reason in ["no power", "no network"] {
    Magnetometer.measure.answer_next(:ok(:unavailable(reason)))
    Magnetometer.measure.answer_next(:ok(:working))
  }

  Magnetometer.measure.answer_next(:ok(:finished(:unreadable)))
  start = Clock.monotonic()
  expect measure("A", 1m) == :unreadable
  expect 4s <= Clock.monotonic() - start < 4100ms  // It asks once a second.
  expect Log.lines == [
    `magnetometer: unavailable, and still trying: "no power"`,
    `magnetometer: unavailable, and still trying: "no network"`,
  ]
}
