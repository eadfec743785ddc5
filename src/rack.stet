// Where each specimen is, and which load the oven takes next.
must only panic explicitly

import ./plan { Celsius, Plan }
import ./specimen { Firing }

pub type Capacity = Int where it >= 1

// A new one can only come from a Rack.
pub type Load {
  pub readonly step: Celsius,
  pub readonly specimens: List<Text>,
  pub readonly capacity: Capacity,
}
  claim 1 <= @specimens.size <= @capacity

// A load that an earlier run took from its rack.
pub fn Load.restored(step: Celsius, specimens: [Text], capacity: Capacity) -> Load {
  proved require 1 <= specimens.size <= capacity

  Load { step, specimens, capacity }
}

pub type Place =
  | due(Celsius)  // It's elsewhere, but may come for this step.
  | waiting(Celsius)
  | in_oven
  | unloaded(Firing)  // It hasn't said yet which step it needs next.
  | gone

pub type Rack { pub readonly capacity: Capacity, pub readonly places: Map<Text, Place> }
  claim every method { @capacity == old @capacity }

pub fn Rack.new(plans: [Plan], capacity: Capacity) -> Rack {
  claim result.capacity == capacity

  Rack { capacity, places: Map.of(plans, plan => (plan.name, Place.due(plan.steps[0]))) }
}

pub fn Rack.place(self, name: Str) -> Place {
  claim @places.get(name) == result

  @places.get(name) else panic("every specimen is in the rack")
}

pub fn Rack.set_place(edit self, name: Str, place: Place) {
  claim every other: Text {
    @places.get(other) == if other == name { place } else { (old @places).get(other) }
  }

  @places[name] = place
}

// Some specimen is waiting, and all the rest are waiting too or are gone.
spec fn is_held_up(places: Map<Text, Place>) -> Bool {
  (any _, place in places { place is :waiting(_) })
    and every _, place in places { place is :waiting(_) | :gone }
}

// Takes the specimens for the next load, or returns none if the oven should wait.
pub fn Rack.take_load(edit self) -> Load? {
  claim if result is some(load) {
    load.capacity == @capacity and every name in load.specimens {
      (old @places).get(name) == :waiting(load.step) and @places.get(name) == :in_oven
    }
  }

  // Nothing else moves.
  claim every name: Text {
    (result is some(load) and load.specimens.has(name))
      or @places.get(name) == (old @places).get(name)
  }

  // The oven is never left idle when only it could make progress.
  claim if is_held_up(old @places) { result is not none }

  step = try @next_step()
  var specimens = @places.keys().filter(name => @places[name] == :waiting(step))
  specimens.truncate(min(specimens.size, @capacity))
  for name in specimens { @places[name] = :in_oven }
  Load { step, specimens, capacity: @capacity }
}

pub spec fn place_after(load: Load, firing: Firing?) -> Place {
  match firing {
    some(outcome) => :unloaded(outcome)
    none => :waiting(load.step)
  }
}

// `firing` is none if the load never started, and its specimens then go back to waiting.
pub fn Rack.unload(edit self, load: Load, firing: Firing?) {
  // All of the load's specimens learn how it went, and no others do.
  claim every name: Text {
    @places.get(name)
      == if load.specimens.has(name) { place_after(load, firing) } else { (old @places).get(name) }
  }

  for name in load.specimens {
    @places[name] = if firing is some(outcome) { :unloaded(outcome) } else { :waiting(load.step) }
  }
}

// A load takes hours and a measurement takes minutes. So a full load goes at once, but a smaller
// one waits until nothing else could join it.
fn Rack.next_step(self) -> Celsius? {
  claim if result is some(step) {
    any _, place in @places { place == :waiting(step) }
  }

  claim if is_held_up(@places) { result is not none }

  steps =
    @places.filter_map((_, place) => if place is :waiting(step) { step } else { none }).sorted()

  // The steps are sorted, so a full load is a run of the same one.
  for at, step in steps {
    if @capacity <= steps.size - at and steps[at + @capacity - 1] == step { return step }
  }

  coolest = try steps.first()
  if @places.any((_, place) => may_come_for(place, coolest)) { none } else { coolest }
}

// Whether a specimen that isn't waiting yet could still need this step.
fn may_come_for(place: Place, step: Celsius) -> Bool {
  match place {
    :due(next) => next <= step
    :in_oven | :unloaded(_) => true
    :waiting(_) | :gone => false
  }
}
