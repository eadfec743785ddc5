// Specimens wait here for the oven, and oven_task.stet runs its loads.
import tasks
import ./plan { Celsius, Plan }
import ./rack { Capacity, Load, Place, Rack, place_after }
import ./specimen { Firing }

pub shared port Room = OvenRoom { place, set_place, take_load, unload, close, is_open }

pub type OvenRoom { rack: Rack, is_closed: Bool = false }
  claim every method { @rack.capacity == old @rack.capacity }
  claim every method {
    if old @is_closed { @is_closed }
  }

// The oven's task waits for the first, and specimens wait for the second.
const specimen_moved = tasks.Notify.new()
const oven_changed = tasks.Notify.new()

pub fn new(plans: [Plan], capacity: Capacity) -> OvenRoom {
  claim result.rack.capacity == capacity

  OvenRoom { rack: Rack.new(plans, capacity) }
}

fn OvenRoom.place(self, name: Str) -> Place {
  claim @rack.places.get(name) == result

  @rack.place(name)
}

fn OvenRoom.is_open(self) -> Bool {
  claim result != @is_closed

  not @is_closed
}

fn OvenRoom.take_load(edit self) -> Load? {
  claim every name: Text {
    if result is some(load) and load.specimens.has(name) {
      (old @rack.places).get(name) == :waiting(load.step) and @rack.places.get(name) == :in_oven
    } else {
      @rack.places.get(name) == (old @rack.places).get(name)
    }
  }

  @rack.take_load()
}

fn OvenRoom.set_place(edit self, name: Str, place: Place) {
  claim every other: Text {
    @rack.places.get(other) == if other == name { place } else { (old @rack.places).get(other) }
  }

  @rack.set_place(name, place)
  specimen_moved.wake_all()
}

fn OvenRoom.unload(edit self, load: Load, firing: Firing?) {
  claim every name: Text {
    @rack.places.get(name)
      == if load.specimens.has(name) {
        place_after(load, firing)
      } else {
        (old @rack.places).get(name)
      }
  }

  @rack.unload(load, firing)
  oven_changed.wake_all()
}

fn OvenRoom.close(edit self) {
  claim @is_closed and @rack.places == old @rack.places

  @is_closed = true
  specimen_moved.wake_all()
  oven_changed.wake_all()
}

// Waits until the specimen has been heated to this step and has cooled. Returns none if the queue
// stops before it's in a load that may have started.
//
// Loads that aren't full are held back until the caller says what the specimen does next, by
// calling this again, `expect_for` or `leave`.
pub fn heat(name: Str, step: Celsius) -> Firing? {
  claim before Room.set_place(moved, place) { moved == name and place == :waiting(step) }

  // It joins the queue first, so the outcome of its previous load can't be taken for this one's.
  claim before Room.place(_) { Room.set_place called }

  // The result comes from this specimen's own place. It's none only if it's still waiting.
  claim last Room.place(name) returned place and match result {
    none => place is :waiting(_)
    some(firing) => place == :unloaded(firing)
  }

  Room.set_place(name, :waiting(step))

  // Only the oven's task knows whether a load started. A cancel reaches that task too, which then
  // unloads the oven and closes the queue at once.
  _ = tasks.uncanceled(forever, () => oven_changed.wait_until(() => match Room.place(name) {
    :waiting(_) => not Room.is_open()
    :in_oven => false
    :unloaded(_) | :due(_) | :gone => true
  }))

  match Room.place(name) {
    :unloaded(firing) => firing
    :waiting(_) => none
    :in_oven => panic("the wait lasts until it's out of the oven")
    :due(_) | :gone => panic("only a specimen's own task takes it away")
  }
}

// Waits to hear about the load that an earlier run left this specimen in.
pub fn wait_for_outcome(name: Str) -> Firing {
  claim last Room.place(name) returned :unloaded(result)

  _ = tasks.uncanceled(
    forever,
    () => oven_changed.wait_until(() => Room.place(name) is :unloaded(_)),
  )
  :unloaded(firing) = Room.place(name) else panic("the wait lasts until it's out of the oven")
  firing
}

pub fn expect_for(name: Str, step: Celsius) { Room.set_place(name, :due(step)) }
pub fn leave(name: Str) { Room.set_place(name, :gone) }

// The oven's task calls this when there's no load to take.
pub fn wait_for_specimens() { _ = specimen_moved.wait() }

// No more loads start, even one that's waiting for a busy oven, but one that's in the oven goes on.
pub fn close() { Room.close() }
