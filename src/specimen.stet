// One specimen's way through its plan. A Specimen becomes Heated in the oven, and has to be
// measured, reheated, voided or held from there. Neither can be copied or dropped, so each specimen
// ends as exactly one Series.
must only panic explicitly

import ./plan { Celsius, Plan, Strength, same_start }

// The magnetometer's range, in picoampere square meters.
pub const max_component = 1_000_000_000

pub type Component = Int where -max_component <= it <= max_component

pub data Vector { x: Component, y: Component, z: Component }

// The vector's length, rounded down.
pub fn Vector.strength(self) -> Strength { (@x * @x + @y * @y + @z * @z).isqrt() }

// How a load's heating and cooling went.
pub type Firing =
  | zero_field   // It reached its step, and cooled in zero field.
  | stray_field  // It cooled in a field, which magnetized it. The same heat erases that again.
  | overheated   // It went past its step, which can't be undone.
  | unconfirmed  // The oven never said.

// How many times a specimen may be heated to one step.
pub type MaxFirings = Int where it >= 1

// Why a heated specimen has no reading.
pub table Reason | message: Str {
  stray_field    | "it cooled in a stray field"
  overheated     | "the oven overheated"
  unconfirmed    | "the oven didn't confirm the load"
  unreadable     | "the magnetometer couldn't read it"
  not_measured   | "the run stopped before it was measured"
}

pub data Reading { step: Celsius, firings: Int, moment: Vector }

pub type Ending =
  | complete
  | demagnetized
  | voided(step: Celsius, firings: Int, reason: Reason)
  | held(step: Celsius, firings: Int, reason: Reason)  // A later run could go on with it.
  | unfinished(step: Celsius)  // The run stopped before it was heated to this step.

// The readings are for the plan's first steps, in order, with none left out.
spec fn follows(readings: [Reading], plan: Plan) -> Bool {
  readings.size <= plan.steps.size
    and every i in 0..readings.size { readings[i].step == plan.steps[i] }
}

pub spec fn is_weak(moment: Vector, plan: Plan) -> Bool {
  moment.x * moment.x + moment.y * moment.y + moment.z * moment.z
    < plan.stop_below * plan.stop_below
}

// All that happened to a specimen.
pub type Series {
  pub readonly plan: Plan,
  pub readonly readings: List<Reading>,
  pub readonly ending: Ending,
}
  claim follows(@readings, @plan)
  claim every i in 1..@readings.size { @readings[i - 1].step < @readings[i].step }
  claim match @ending {
    :complete => @readings.size == @plan.steps.size
      and @readings.last() is some(last)
      and not is_weak(last.moment, @plan)
    :demagnetized => @readings.last() is some(last) and is_weak(last.moment, @plan)
    :voided(step, _, _) | :held(step, _, _) | :unfinished(step) =>
      @plan.steps.get(@readings.size) == step
  }
  claim if @ending is :voided(_, _, reason) { reason is :overheated | :stray_field }
  claim @ending is not :held(_, _, :overheated)
  claim @ending is :demagnetized
    or every reading in @readings { not is_weak(reading.moment, @plan) }

// No run will heat or measure it again, whatever steps its plan gains.
spec fn Series.is_out_for_good(self) -> Bool { @ending is :demagnetized | :voided(_, _, _) }

// A run with this plan has nothing left to do for it.
pub spec fn Series.has_ended(self) -> Bool { @ending is :complete or @is_out_for_good() }

// A specimen that's ready for the oven.
pub unique type Specimen {
  pub readonly plan: Plan,
  pub readonly readings: List<Reading>,
} must finish
  claim follows(@readings, @plan) and @readings.size < @plan.steps.size

  // It never goes back to the oven once it has been found to be weak enough.
  claim every reading in @readings { not is_weak(reading.moment, @plan) }

// A specimen that has been in the oven since it was last measured. `firing` is the latest one.
pub unique type Heated {
  pub readonly specimen: Specimen,
  pub readonly firing: Firing,
  pub readonly firings: Int,
} must finish

pub type Progress = going_on(Specimen) | ended(Series)
pub type Action = measure | reheat | void(Reason) | hold(Reason)

pub spec fn Progress.readings(self) -> [Reading] {
  match self {
    :going_on(specimen) => specimen.readings
    :ended(series) => series.readings
  }
}

pub spec fn Progress.plan(self) -> Plan {
  match self {
    :going_on(specimen) => specimen.plan
    :ended(series) => series.plan
  }
}

pub fn Specimen.new(take plan: Plan) -> Specimen { Specimen { plan, readings: [] } }

// The step that it's due for.
pub fn Specimen.step(self) -> Celsius {
  claim if @readings.last() is some(last) { result > last.step }

  @plan.steps[@readings.size]
}

// The step after that one, if the plan has any.
pub fn Specimen.following_step(self) -> Celsius? { @plan.steps.get(@readings.size + 1) }

pub fn Specimen.heated(take self, firing: Firing) -> Heated {
  Heated { specimen: take self, firing, firings: 1 }
}

pub fn Specimen.leave_unfinished(take self) -> Series {
  step = @step()
  Specimen { plan, readings } = take self
  Series { plan, readings, ending: :unfinished(step) }
}

pub fn Heated.next_action(self, max_firings: MaxFirings) -> Action {
  action_after(@firing, @firings, max_firings)
}

// What a specimen needs after its latest firing. A run and its record both go by this.
fn action_after(firing: Firing, firings: Int, max_firings: MaxFirings) -> Action {
  claim (result is :measure) == (firing is :zero_field)
  claim (result is :reheat) == (firing is :stray_field and firings < max_firings)
  claim (result is :void(_))
    == (firing is :overheated or (firing is :stray_field and firings >= max_firings))

  match firing {
    :zero_field => :measure
    :stray_field => if firings < max_firings { :reheat } else { :void(:stray_field) }
    :overheated => :void(:overheated)
    :unconfirmed => :hold(:unconfirmed)
  }
}

// Records the reading, and decides whether to go on.
pub fn Heated.measured(take self, moment: Vector) -> Progress {
  proved require @firing is :zero_field
  claim (result is :going_on(_))
    == (not is_weak(moment, old @specimen.plan) and (old @specimen.following_step()) is not none)

  // The earlier readings are kept, and this one goes under the step that it was taken at.
  claim result.readings()
    == (old @specimen.readings)
      + [Reading { step: old @specimen.step(), firings: old @firings, moment }]

  reading = Reading { step: @specimen.step(), firings: @firings, moment }
  Heated { specimen, .. } = take self
  Specimen { plan, readings: earlier } = take specimen
  readings = earlier + [reading]
  if moment.strength() < plan.stop_below {
    :ended(Series { plan, readings, ending: :demagnetized })
  } else if readings.size == plan.steps.size {
    :ended(Series { plan, readings, ending: :complete })
  } else {
    :going_on(Specimen { plan, readings })
  }
}

// Records another firing at the same step.
pub fn Heated.reheated(take self, firing: Firing) -> Heated {
  proved require @firing is :stray_field and @firings < Int.max_value()

  Heated { specimen, firings, .. } = take self
  Heated { specimen, firing, firings: firings + 1 }
}

// Records how a load turned out that an earlier run left unconfirmed. It stays one firing.
pub fn Heated.confirmed(take self, firing: Firing) -> Heated {
  proved require @firing is :unconfirmed

  Heated { specimen, firings, .. } = take self
  Heated { specimen, firing, firings }
}

// Withdraws the specimen for good. It keeps its earlier readings.
pub fn Heated.voided(take self, reason: Reason) -> Series {
  proved require reason is :overheated | :stray_field

  ending = Ending.voided(@specimen.step(), @firings, reason)
  Heated { specimen, .. } = take self
  Specimen { plan, readings } = take specimen
  Series { plan, readings, ending }
}

// Withdraws the specimen from this run only.
pub fn Heated.held(take self, reason: Reason) -> Series {
  proved require reason is not :overheated

  ending = Ending.held(@specimen.step(), @firings, reason)
  Heated { specimen, .. } = take self
  Specimen { plan, readings } = take specimen
  Series { plan, readings, ending }
}

// A specimen that hasn't been heated at all.
pub fn Series.new(plan: Plan) -> Series { Specimen.new(plan).leave_unfinished() }

// Takes up a specimen that hasn't been heated to its step.
pub fn Series.to_specimen(self) -> Specimen {
  proved require @ending is :unfinished(_)

  Specimen { plan: @plan, readings: @readings }
}

// Takes up a specimen that's held at its step.
pub fn Series.to_heated(self) -> Heated {
  proved require @ending is :held(_, _, _)
  claim @ending is :held(_, firings, reason)
    and result.firings == firings
    and (result.firing is :zero_field) == (reason is :not_measured | :unreadable)
    and (result.firing is :stray_field) == (reason is :stray_field)
    and (result.firing is :unconfirmed) == (reason is :unconfirmed)

  :held(_, firings, reason) = @ending else panic("its callers prove that it's held")
  specimen = Specimen { plan: @plan, readings: @readings }
  Heated { specimen, firing: last_firing(reason), firings }
}

table last_firing(reason: Reason) -> Firing {
  :stray_field                 => :stray_field
  :overheated                  => :overheated
  :unconfirmed                 => :unconfirmed
  :unreadable or :not_measured => :zero_field
}

// The hottest step at which it has cooled in zero field, or 0.
pub spec fn Series.cooled_to(self) -> Int {
  if @ending is :held(step, _, :not_measured | :unreadable) {
    step
  } else {
    @readings.last()?.step else 0
  }
}

// The hottest step that it may have been heated to, or 0.
pub fn Series.heated_to(self) -> Int {
  match @ending {
    :voided(step, _, _) | :held(step, _, _) => step
    :complete | :demagnetized | :unfinished(_) => @readings.last()?.step else 0
  }
}

// Returns the series as it stands once its plan has gained steps, or none if one of those comes too
// late. A specimen that's out for good will never get them, so it keeps the plan that it was run
// by.
pub fn Series.with_plan(self, plan: Plan) -> Series? {
  proved require plan.extends(@plan)
  claim if result is some(next) {
    next.keeps_history(self) and (@is_out_for_good() or next.plan == plan)
  }

  // Its next load can't be cooler than one that it may have been in.
  claim if result is some(next) and next.ending is :unfinished(step) { step > @heated_to() }

  // It's refused exactly if it would have to go back for an added step.
  claim (result is none)
    == (not @is_out_for_good()
      and any step in plan.steps { step <= @heated_to() and not @plan.steps.has(step) })

  // It stays as it was, apart from which step comes next.
  claim if result is some(next) {
    next.readings == @readings
      and if @ending is :complete | :unfinished(_) {
        next.ending is :complete | :unfinished(_)
      } else {
        next.ending == @ending
      }
  }

  if @ending is :demagnetized | :voided(_, _, _) { return self }

  steps_begun = @readings.size + if @ending is :held(_, _, _) { 1 } else { 0 }
  prove if every step in plan.steps { step > @heated_to() or @plan.steps.has(step) } {
    plan.steps.first_items(steps_begun) == @plan.steps[..steps_begun]
  } by {
    same_start(plan, @plan, steps_begun)
  }

  if plan.steps.first_items(steps_begun) != @plan.steps[..steps_begun] { return none }

  ending: Ending = match plan.steps.get(@readings.size) {
    some(_) if @ending is :held(_, _, _) => @ending
    some(next) => :unfinished(next)
    none => :complete
  }

  Series { plan, readings: @readings, ending }
}

// Whether every reading, cooling and withdrawal that `earlier` has is still there. Its plan may
// have gained steps.
pub spec fn Series.keeps_history(self, earlier: Series) -> Bool {
  @cooled_to() >= earlier.cooled_to()
    and (every at, reading in earlier.readings { @readings.get(at) == reading })
    and (not earlier.is_out_for_good() or self == earlier)
}

// The same with no added steps, so one that was complete still is.
pub spec fn Series.keeps_plan_and_history(self, earlier: Series) -> Bool {
  @keeps_history(earlier)
    and @plan == earlier.plan
    and (earlier.ending is not :complete or self == earlier)
}

// Whether this is a series for that plan. One that's out for good may lack steps that came later.
pub spec fn Series.belongs_to(self, plan: Plan) -> Bool {
  @plan == plan or (@is_out_for_good() and plan.extends(@plan))
}

// What a record can say about one specimen.
pub type Change =
  | loaded(Celsius)
  | unloaded(Firing?)  // It's none if the load never started.
  | read(Vector)
  | unreadable
  | resumed

// Returns the series as it would be if the run stopped just after this change, or none if the
// specimen isn't ready for that change.
pub fn Series.after(self, change: Change, max_firings: MaxFirings) -> Series? {
  claim if result is some(next) { next.keeps_plan_and_history(self) }
  claim if result is not none and change is :loaded(step) { step > @cooled_to() }
  claim if result is some(next) and change is :unloaded(some(:zero_field)) {
    @ending is :held(step, _, :unconfirmed) and next.cooled_to() == step
  }

  ending: Ending = match (@ending, change) {
    (:unfinished(due), :loaded(step)) if step == due => :held(step, 1, :unconfirmed)
    (:held(due, firings, :stray_field), :loaded(step)) if step == due and firings < max_firings =>
      :held(step, firings + 1, :unconfirmed)
    (:held(step, firings, :unconfirmed), :unloaded(firing)) =>
      ending_after(firing, step, firings, max_firings)
    (:held(_, _, :not_measured), :read(moment)) => return @with_reading(moment)
    (:held(step, firings, :not_measured), :unreadable) => :held(step, firings, :unreadable)
    (:held(step, firings, :unreadable), :resumed) => :held(step, firings, :not_measured)
    (_, :resumed) => @ending
    else => return none
  }

  Series { ..self, ending }
}

// `firings` counts the load that has just ended, even if it never started.
fn ending_after(firing: Firing?, step: Celsius, firings: Int, max_firings: MaxFirings) -> Ending {
  outcome = firing else {
    return if firings > 1 { :held(step, firings - 1, :stray_field) } else { :unfinished(step) }
  }

  match action_after(outcome, firings, max_firings) {
    :measure => :held(step, firings, :not_measured)
    :reheat => :held(step, firings, :stray_field)
    :hold(reason) => :held(step, firings, reason)
    :void(reason) => :voided(step, firings, reason)
  }
}

fn Series.with_reading(self, moment: Vector) -> Series {
  proved require @ending is :held(_, _, :not_measured)

  match take @to_heated().measured(moment) {
    :going_on(next) => next.leave_unfinished()
    :ended(series) => series
  }
}
