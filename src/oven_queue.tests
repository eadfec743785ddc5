import system { FakeLog }
import ./devices { Oven }
import ./oven_task

// Every load ends in the same way, at its second call.
shared type FakeOven { firing: Firing, loads: Map<Text, List<Text>> = Map() }

FakeOven is Oven {
  fn fire(edit self, job: Str, load: Load) -> Oven.fire {
    if @loads.has(job) { return :ok(:finished(@firing)) }
    @loads[job] = load.specimens
    :ok(:working)
  }
}

const plans: List<Plan> = ["a", "b", "c"].map(name => Plan { name, steps: [100] })

with Room = new(plans, 2), Log = FakeLog {}

fn heat_all() -> List<Firing?> {
  tasks.cancel_when(
    () => tasks.map(plans, plan => {
      firing = heat(plan.name, 100)
      leave(plan.name)
      firing
    }),
    () => {
      oven_task.serve(1h)
      _ = tasks.sleep(forever)
    },
  )
}

test "specimens that come at once share loads" with Oven = FakeOven { firing: :zero_field } {
  expect simulate(only: [], heat_all).count(firing => firing == :zero_field) == 3
  expect Oven.loads.values().map(names => names.size) == [2, 1]
}

test "an oven that overheats gets no more loads" with Oven = FakeOven { firing: :overheated } {
  firings = simulate(only: [], heat_all)
  expect firings.count(firing => firing == :overheated) == 2 and firings.has(none)
  expect Oven.loads.size == 1
}

test "a cancel tells specimens in the oven from those that never went in"
    with Oven = FakeOven { firing: :zero_field } {
  expect tasks.limit_waits(500ms, heat_all) == [Firing.unconfirmed, Firing.unconfirmed, none]
}

test "the log says how each load ended" {
  (firing, words) = each(
    (Firing.zero_field, "cooled in zero field"),
    (Firing.stray_field, "cooled in a stray field"),
    (Firing.overheated, "overheated"),
    (Firing.unconfirmed, "wasn't confirmed"),
  )
  with Oven = FakeOven { firing } { _ = heat_all() }
  expect Log.lines[..3] == [
    `"a" goes in the oven for 100 C`,
    `"b" goes in the oven for 100 C`,
    "oven: the load for 100 C {words}",
  ]
}
