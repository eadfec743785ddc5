import sim
import tasks
import ./devices { Magnetometer }
import ./specimen { Vector }

// Each job finishes at its second call. A specimen's name says how it behaves, and its reading is
// the length of its name.
shared type FakeMagnetometer { current_job: Text? = none, started: List<Text> = [] }

FakeMagnetometer is Magnetometer {
  fn measure(edit self, job: Str, name: Str) -> Magnetometer.measure {
    if @current_job is none {
      @current_job = job
      @started.push(name)
      return :ok(:working)
    }

    expect @current_job == job  // It's never asked for two things at once.
    if name == "stuck" { return :ok(:working) }

    @current_job = none
    if name == "bad" or (name == "shaky" and @started.count(each => each == name) < 3) {
      return :ok(:finished(:unreadable))
    }

    :ok(:finished(reading_of(name)))
  }
}

fn reading_of(name: Str) -> Measurement { :read(Vector { x: name.size, y: 0, z: 0 }) }

with Magnetometer = FakeMagnetometer {}, Line = mailbox.new()

// The specimens arrive 100 ms apart, which is faster than they're measured.
fn measure_all(names: [Str]) -> List<Measurement?> {
  sim.set_max_delay(0ms)
  (results, _) = tasks.all(
    () => {
      replies = tasks.map_index(names.size, at => {
        _ = tasks.sleep(100ms * at)
        measure(names[at])
      })

      close()
      replies
    },
    () => serve(1m),
  )
  results
}

test "specimens are measured one at a time in order, and each gets its own reading" {
  results = simulate(only: [], () => measure_all(["ccc", "a", "bb"]))
  expect results == [reading_of("ccc"), reading_of("a"), reading_of("bb")]
  expect Magnetometer.started == ["ccc", "a", "bb"]
}

test "a specimen gets three tries, and the queue goes on if they're all bad" {
  expect measure_all(["bad", "shaky"]) == [Measurement.unreadable, reading_of("shaky")]
  expect Magnetometer.started == ["bad", "bad", "bad", "shaky", "shaky", "shaky"]
}

test "nothing more is measured after a job that never finishes" {
  expect measure_all(["a", "stuck", "bb"]) == [reading_of("a"), none, none]
  expect Magnetometer.started == ["a", "stuck"]
}
