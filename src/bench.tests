// A fake oven and magnetometer, which keep track of what physically happens to each specimen. They
// do whatever they're asked, and `keeps_rules` judges that afterward, from the spec's words.
import sim
import ./devices { Magnetometer, Measurement, Oven, Status }
import ./rack { Load }
import ./specimen { Firing, Vector }

pub const load_time = 3s
pub const measuring_time = 1s

pub type Event = heating(Int) | cooled(Int, Firing) | measuring | measured(Measurement)

pub data OvenJob { step: Int, names: List<Text>, ends: MonotonicTime, firing: Firing }
pub data MagnetometerJob { name: Text, ends: MonotonicTime, measurement: Measurement }

pub shared type Bench {
  pub firings: List<Firing> = [],     // How the first loads end. The rest cool in zero field.
  pub bad_readings: List<Bool> = [],  // Which of the first measurements are unreadable.
  pub refusals: List<Bool> = [],      // Which of the first calls to start a load are refused.
  pub loads: Map<Text, OvenJob> = Map(),
  pub measurements: Map<Text, MagnetometerJob> = Map(),
  pub in_oven: Set<Text> = Set(),  // These are jobs that haven't finished, and so are the next.
  pub in_magnetometer: Set<Text> = Set(),
  pub histories: Map<Text, List<Event>> = Map(),
  pub both_were_busy: Bool = false,
}

// It fades with heat, and tells the specimens apart by the first letters of their names.
pub fn moment_at(name: Str, step: Int) -> Vector { Vector { x: 1000 - step, y: -7, z: name[0] } }

fn Bench.record(edit self, name: Str, event: Event) {
  @histories.get_or_insert(name, []).push(event)
  if not @in_oven.is_empty() and not @in_magnetometer.is_empty() { @both_were_busy = true }
}

pub Bench is Oven {
  fn fire(edit self, job: Str, load: Load) -> Oven.fire {
    if sim.should_fail("fire") { return :ok(:unavailable("it's down")) }

    now = Clock.monotonic()
    if not @loads.has(job) {
      if not @refusals.is_empty() and @refusals.remove(0) { return :ok(:busy("it has a load")) }

      firing = @firings.get(@loads.size) else :zero_field
      @loads[job] = OvenJob {
        step: load.step,
        names: load.specimens,
        ends: now + load_time,
        firing,
      }

      @in_oven.add(job)
      for name in load.specimens { @record(name, :heating(load.step)) }
    }

    OvenJob { step, names, ends, firing } = copy @loads[job]
    if now < ends { return :ok(:working) }
    if @in_oven.swap_remove(job) {
      for name in names { @record(name, :cooled(step, firing)) }
    }

    :ok(:finished(firing))
  }
}

pub Bench is Magnetometer {
  fn measure(edit self, job: Str, name: Str) -> Magnetometer.measure {
    if sim.should_fail("measure") { return :ok(:unavailable("it's down")) }

    now = Clock.monotonic()
    if not @measurements.has(job) {
      if sim.should_fail("start measuring") { return :ok(:busy("it has a specimen")) }

      measurement: Measurement = if @bad_readings.get(@measurements.size) == true {
        :unreadable
      } else {
        :read(moment_at(name, hottest(@histories.get(name) else [])))
      }

      @measurements[job] = MagnetometerJob { name, ends: now + measuring_time, measurement }
      @in_magnetometer.add(job)
      @record(name, :measuring)
    }

    MagnetometerJob { ends, measurement, .. } = copy @measurements[job]
    if now < ends { return :ok(:working) }
    if @in_magnetometer.swap_remove(job) { @record(name, :measured(measurement)) }
    :ok(:finished(measurement))
  }
}

// The job of a run that was stopped ends with nobody to hear of it.
pub fn Bench.abandon_measurement(edit self) {
  for job in @in_magnetometer.keys() {
    @record(copy @measurements[job].name, :measured(:unreadable))
  }

  @in_magnetometer = Set()
}

// The hottest step that the specimen has been in the oven for, or 0.
pub fn hottest(history: [Event]) -> Int {
  history.filter_map(event => if event is :heating(step) { step } else { none }).max() else 0
}

// `planned` has each specimen's steps.
pub fn Bench.keeps_rules(self, planned: Map<Text, List<Int>>, capacity: Int) -> Bool {
  specimens_in_oven = @in_oven.keys().sum(job => @loads[job].names.size)
  @in_oven.size <= 1
    and specimens_in_oven <= capacity
    and @in_magnetometer.size <= 1
    and @histories.all((name, history) => is_allowed(history, planned[name]))
}

fn is_allowed(history: [Event], steps: [Int]) -> Bool {
  var steps_done = 0, previous: Event? = none
  for event in history {
    is_in_order = match event {
      :heating(step) => steps.get(steps_done) == step
        and previous is none | some(:measured(:read(_)) | :cooled(_, :stray_field))
      :measuring => previous is some(:cooled(_, :zero_field) | :measured(:unreadable))
      :cooled(_, _) => previous is some(:heating(_))
      :measured(_) => previous is some(:measuring)
    }

    if not is_in_order { return false }
    if event is :measured(:read(_)) { steps_done += 1 }
    previous = event
  }

  true
}

test "the judge refuses each kind of broken history" {
  cooled: List<Event> = [:heating(100), :cooled(100, :zero_field)]
  measured = cooled + [Event.measuring, :measured(:read(moment_at("A", 100)))]
  expect is_allowed(measured + [Event.heating(200)], [100, 200])

  expect not is_allowed(measured + [Event.heating(each(100, 300))], [100, 200, 300])
  expect not is_allowed(cooled + [Event.heating(200)], [100, 200])
  expect not is_allowed([:heating(100), :measuring], [100])
  expect not is_allowed([:heating(100), :cooled(100, :stray_field), :measuring], [100])
}
