// Specimens wait here for the oven, and one task runs its loads.
import tasks
import ./devices
import ./ledger { LoadEntry, Outcome }
import ./plan { Celsius, Plan }
import ./rack { Capacity, Load, Place, Rack, place_after }
import ./record { Record }
import ./specimen { Firing }
import ./stop

pub shared port Room = OvenRoom { place, set_place, take_load, unload, close, is_open }

pub type OvenRoom { rack: Rack, is_closed: Bool = false }
  claim every method { @rack.capacity == old @rack.capacity }
  claim every method {
    if old @is_closed { @is_closed }
  }

// The oven's task waits for the first, and specimens wait for the second.
const specimen_moved = tasks.Notify.new()
const oven_changed = tasks.Notify.new()

pub fn new(plans: [Plan], capacity: Capacity) -> OvenRoom {
  claim result.rack.capacity == capacity

  OvenRoom { rack: Rack.new(plans, capacity) }
}

fn OvenRoom.place(self, name: Str) -> Place {
  claim @rack.places.get(name) == result

  @rack.place(name)
}

fn OvenRoom.is_open(self) -> Bool {
  claim result != @is_closed

  not @is_closed
}

fn OvenRoom.take_load(edit self) -> Load? {
  claim every name: Text {
    if result is some(load) and load.specimens.has(name) {
      (old @rack.places).get(name) == :waiting(load.step) and @rack.places.get(name) == :in_oven
    } else {
      @rack.places.get(name) == (old @rack.places).get(name)
    }
  }

  @rack.take_load()
}

fn OvenRoom.set_place(edit self, name: Str, place: Place) {
  claim every other: Text {
    @rack.places.get(other) == if other == name { place } else { (old @rack.places).get(other) }
  }

  @rack.set_place(name, place)
  specimen_moved.wake_all()
}

fn OvenRoom.unload(edit self, load: Load, firing: Firing?) {
  claim every name: Text {
    @rack.places.get(name)
      == if load.specimens.has(name) {
        place_after(load, firing)
      } else {
        (old @rack.places).get(name)
      }
  }

  @rack.unload(load, firing)
  oven_changed.wake_all()
}

fn OvenRoom.close(edit self) {
  claim @is_closed and @rack.places == old @rack.places

  @is_closed = true
  specimen_moved.wake_all()
  oven_changed.wake_all()
}

// Waits until the specimen has been heated to this step and has cooled. Returns none if the queue
// stops before it's in a load that may have started.
//
// Loads that aren't full are held back until the caller says what the specimen does next, by
// calling this again, `expect_for` or `leave`.
pub fn heat(name: Str, step: Celsius) -> Firing? {
  claim before Room.set_place(moved, place) { moved == name and place == :waiting(step) }

  // It joins the queue first, so the outcome of its previous load can't be taken for this one's.
  claim before Room.place(_) { Room.set_place called }

  // The result comes from this specimen's own place. It's none only if it's still waiting.
  claim last Room.place(name) returned place and match result {
    none => place is :waiting(_)
    some(firing) => place == :unloaded(firing)
  }

  Room.set_place(name, :waiting(step))

  // Only the oven's task knows whether a load started. A cancel reaches that task too, which then
  // unloads the oven and closes the queue at once.
  _ = tasks.uncanceled(forever, () => oven_changed.wait_until(() => match Room.place(name) {
    :waiting(_) => not Room.is_open()
    :in_oven => false
    :unloaded(_) | :due(_) | :gone => true
  }))

  match Room.place(name) {
    :unloaded(firing) => firing
    :waiting(_) => none
    :in_oven => panic("the wait lasts until it's out of the oven")
    :due(_) | :gone => panic("only a specimen's own task takes it away")
  }
}

// Waits to hear about the load that an earlier run left this specimen in.
pub fn wait_for_outcome(name: Str) -> Firing {
  claim last Room.place(name) returned :unloaded(result)

  _ = tasks.uncanceled(
    forever,
    () => oven_changed.wait_until(() => Room.place(name) is :unloaded(_)),
  )
  :unloaded(firing) = Room.place(name) else panic("the wait lasts until it's out of the oven")
  firing
}

pub fn expect_for(name: Str, step: Celsius) { Room.set_place(name, :due(step)) }
pub fn leave(name: Str) { Room.set_place(name, :gone) }

// No more loads start, even one that's waiting for a busy oven, but one that's in the oven goes on.
pub fn close() { Room.close() }

// Asks about a load that an earlier run left unconfirmed. Call this before `serve`.
pub fn confirm(job: Str, load: Load, time_limit: Duration) {
  claim before devices.fire(sent_job, sent, _) {
    sent_job == job and sent == load and last Record.sync returned true
  }

  // The earlier run may have started it, even if the oven now only says that it's busy.
  claim before Room.unload(unloaded, firing) {
    unloaded == load
      and if last devices.fire returned some(said) {
        firing == said
      } else {
        firing == :unconfirmed
      }
  }

  claim last devices.fire returned some(:zero_field | :stray_field) or Room.close called

  // Asking may start it.
  if not Record.sync() { return end_load(load, :unconfirmed) }

  Log.line("oven: asking again about the load for {load.step} C")
  end_load(load, devices.fire(job, load, time_limit) else :unconfirmed)
}

// Runs until the queue is closed, this task is canceled or the oven can't be trusted.
pub fn serve(time_limit: Duration) {
  // Each load comes from the rack while the queue is open, and goes in the oven once.
  claim before devices.fire(_, load, _) {
    last Room.is_open returned true
      and last Room.take_load returned some(load)
      and after devices.fire(_, _, _) returned _ { Room.is_open called and Room.take_load called }
  }

  // The load is on disk first, just as it's sent, and so is all that was recorded before it.
  claim before devices.fire(job, load, _) {
    last Record.add(entry) returned _
      and entry == :load(LoadEntry { job, celsius: load.step, specimens: load.specimens })
      and last Record.sync returned true
      and after Record.add(_) returned _ { Record.sync called }
  }

  // Its specimens are told what the oven said about that load, unless it couldn't be recorded.
  claim before Room.unload(load, firing) {
    if last Record.sync returned true {
      last devices.fire(_, load) returned firing
    } else {
      firing is none
    }
  }

  // A load that overheats, isn't confirmed or never starts closes the queue before another is
  // taken.
  claim before Room.is_open() {
    after devices.fire(_, _, _) returned none | some(:overheated | :unconfirmed) {
      Room.close called
    }
  }

  while not stop.has_come() and Room.is_open() {
    if Room.take_load() is some(load) {
      run_load(load, time_limit)
    } else {
      _ = specimen_moved.wait()
    }
  }

  close()
}

fn run_load(load: Load, time_limit: Duration) {
  job = devices.new_job()
  Record.add(:load(LoadEntry { job, celsius: load.step, specimens: load.specimens }))
  if not Record.sync() { return end_load(load, none) }

  // If a run with no record is killed, only these lines show the heat that a specimen has had.
  for name in load.specimens { Log.line("{name} goes in the oven for {load.step} C") }
  end_load(load, devices.fire(job, load, time_limit))
}

fn end_load(load: Load, firing: Firing?) {
  // The record gets the same outcome as the specimens, before they do. Only an unconfirmed load has
  // none.
  claim before Record.add(entry) { entry is :outcome(recorded) and recorded.firing == firing }
  claim before Room.unload(_, _) { firing == :unconfirmed or Record.add called }

  if Outcome.all.first_where(known => known.firing == firing) is some(known) {
    Record.add(:outcome(known))
  }

  Log.line("oven: the load for {load.step} C {outcome(firing)}")

  // An oven that ruined one load could ruin the next, and one that never finished may be full.
  if firing is none | some(:overheated | :unconfirmed) { close() }
  Room.unload(load, firing)
}

table outcome(firing: Firing?) -> LogLine {
  some(:zero_field)  => "cooled in zero field"
  some(:stray_field) => "cooled in a stray field"
  some(:overheated)  => "overheated"
  some(:unconfirmed) => "wasn't confirmed"
  none               => "never started"
}
