// A whole run. The oven and the magnetometer each have a task, and so does every specimen.
import tasks
import server/mailbox
import ./devices
import ./ledger { Ledger }
import ./magnetometer_queue { Line }
import ./oven_queue { Room }
import ./oven_task
import ./rack { Capacity, Load }
import ./specimen { Firing, Heated, MaxFirings, Progress, Reason, Series, Specimen, is_weak }

pub data Settings { capacity: Capacity, oven_timeout: Duration, magnetometer_timeout: Duration }

// Goes on from the ledger. Returns a series for each plan, in order, even if a device fails or this
// task is canceled.
pub fn run(ledger: Ledger, settings: Settings) -> List<Series> {
  proved require if ledger.unconfirmed is some(load) { load.specimens.size <= settings.capacity }
  claim result.size == ledger.plans.size
    and every at, series in result { series.belongs_to(ledger.plans[at]) }

  // Each goes on from what the ledger says about its own specimen, and keeps all of that.
  claim before run_specimen(earlier, _) { ledger.by_name.get(earlier.plan.name) == earlier }
  claim every series in result {
    ledger.by_name.get(series.plan.name) is some(earlier) and series.keeps_plan_and_history(earlier)
  }

  claim every series in result {
    any run_specimen(_, _) returned ended { ended == series }
  }

  // Each setting goes where it's meant to.
  claim before run_specimen(_, max_firings) { max_firings == ledger.max_firings }
  claim before oven_queue.new(_, capacity) { capacity == settings.capacity }
  claim before oven_task.run_load(_, _, _, time_limit) { time_limit == settings.oven_timeout }
  claim before devices.measure(_, time_limit) { time_limit == settings.magnetometer_timeout }

  // An unconfirmed load is asked about before any other, just as it was first sent.
  claim before oven_task.serve(_) { ledger.unconfirmed is none or oven_task.confirm returned _ }
  claim before oven_task.confirm(job, load, _) {
    ledger.unconfirmed is some(entry)
      and job == entry.job
      and load.step == entry.celsius
      and load.specimens == entry.specimens
  }

  // A specimen can't put itself in the oven, or make up how its load went.
  claim before Room.set_place(_, place) { place is :due(_) | :waiting(_) | :gone }

  unconfirmed = if ledger.unconfirmed is some(entry) {
    (entry.job, Load.restored(entry.celsius, entry.specimens, settings.capacity))
  } else {
    none
  }

  with Room = oven_queue.new(ledger.plans, settings.capacity), Line = mailbox.new() {
    (all_series, _, _) = tasks.all(
      () => {
        ended = tasks.map(ledger.plans, plan => {
          series = run_specimen(ledger.series_of(plan.name), ledger.max_firings)
          oven_queue.leave(plan.name)
          series
        })

        oven_queue.close()
        magnetometer_queue.close()
        ended
      },
      () => {
        if unconfirmed is some((job, load)) { oven_task.confirm(job, load, settings.oven_timeout) }
        oven_task.serve(settings.oven_timeout)
      },
      () => {
        magnetometer_queue.serve(settings.magnetometer_timeout)
        oven_queue.close()  // Heating what can't be measured would only destroy it.
      },
    )
    all_series
  }
}

// A specimen's task. It starts from where the ledger has it, which for a new one is its first step.
fn run_specimen(earlier: Series, max_firings: MaxFirings) -> Series {
  claim result.keeps_plan_and_history(earlier)

  // A held specimen finishes its step first, from where the record left it.
  claim before resume_step(heated, limit) {
    limit == max_firings
      and heated.specimen.readings == earlier.readings
      and earlier.ending is :held(_, firings, reason)
      and heated.firings == firings
      and (heated.firing is :zero_field) == (reason is :not_measured | :unreadable)
      and (heated.firing is :stray_field) == (reason is :stray_field)
  }

  claim before demagnetize(specimen, limit) {
    limit == max_firings
      and if resume_step called {
        any resume_step(_, _) returned :going_on(next) { specimen.readings == next.readings }
      } else {
        earlier.ending is :unfinished(_) and specimen.readings == earlier.readings
      }
  }

  // Only a step can end it, unless it had already ended for good.
  claim last demagnetize returned result
    or (any resume_step(_, _) returned :ended(series) { series == result })
    or earlier.has_ended()

  // It's never heated to a step at which it had cooled in zero field, or to a cooler one.
  claim before oven_queue.heat(name, step) {
    name == earlier.plan.name and step > earlier.cooled_to()
  }

  // One that's finished or voided is left alone.
  claim if earlier.has_ended() {
    oven_queue.heat never called and magnetometer_queue.measure never called
  }

  progress: Progress = match earlier.ending {
    :unfinished(_) => :going_on(earlier.to_specimen())
    :held(_, _, _) => resume_step(earlier.to_heated(), max_firings)
    :complete | :demagnetized | :voided(_, _, _) => :ended(earlier)
  }

  match take progress {
    :going_on(specimen) => demagnetize(specimen, max_firings)
    :ended(series) => series
  }
}

fn demagnetize(take start: Specimen, max_firings: MaxFirings) -> Series {
  spec plan = (old start).plan
  spec done = (old start).readings.size
  claim result.plan == plan
  claim every at, earlier in old start.readings { result.readings.get(at) == earlier }

  // Only a step can end it, and each step has the run's limit on firings.
  claim any run_step(_, _) returned progress { progress is :ended(series) and series == result }
  claim before run_step(_, limit) { limit == max_firings }

  // Its series gains just the readings that the magnetometer gave when it was asked for this
  // specimen, in order. Only the last request may have gone without one.
  claim before magnetometer_queue.measure(name) { name == plan.name }
  claim result.readings.size
    <= done + magnetometer_queue.measure.calls.size
    <= result.readings.size + 1
  claim every at, call in magnetometer_queue.measure.calls {
    if result.readings.get(done + at) is some(reading) {
      call.result == some(:read(reading.moment))
    } else {
      call.result is not some(:read(_))
    }
  }

  // It's never heated again once the magnetometer has found it weak enough.
  claim before oven_queue.heat(_, _) {
    every magnetometer_queue.measure(_) returned reply {
      if reply is some(:read(moment)) { not is_weak(moment, plan) }
    }
  }

  // It's never heated again after a load that voided it.
  claim before oven_queue.heat(_, _) {
    every oven_queue.heat(_, _) returned firing { firing is some(:zero_field | :stray_field) }
  }

  // It's heated to its plan's next step only once every earlier one has been read.
  claim before oven_queue.heat(name, step) {
    name == plan.name
      and plan.steps.get(done + magnetometer_queue.measure.calls.size) == step
      and every magnetometer_queue.measure(_) returned reply { reply is some(:read(_)) }
  }

  var specimen = start
  loop {
    invariant specimen.plan == plan
    invariant specimen.readings.size == done + magnetometer_queue.measure.calls.size

    // Each request so far has given the reading that's in its place.
    invariant every at, call in magnetometer_queue.measure.calls {
      call.result == some(:read(specimen.readings[done + at].moment))
    }

    // Any other outcome would have ended the series.
    invariant every oven_queue.heat(_, _) returned firing {
      firing is some(:zero_field | :stray_field)
    }

    invariant every magnetometer_queue.measure(_) returned reply {
      if reply is some(:read(moment)) { not is_weak(moment, plan) }
    }

    spec earlier = specimen.readings
    match take run_step(specimen, max_firings) {
      :going_on(next) => {
        // These steps only make the proof quicker.
        prove every at in 0..earlier.size { next.readings[at].moment == earlier[at].moment }

        // The step made one request, which gave the new reading.
        prove magnetometer_queue.measure.calls[earlier.size - done].result
          == some(:read(next.readings[earlier.size].moment))
        specimen = next
      }
      :ended(series) => return series
    }
  }
}

// Whether this is what the one call of `finish_step` returned. A Progress may hold a unique
// Specimen, so it's compared by its parts.
spec fn came_from_finish_step(progress: Progress) -> Bool {
  finish_step.calls.size == 1 and any finish_step(_, _) returned finished {
    finished.readings() == progress.readings()
      and if finished is :ended(series) {
        progress is :ended(same) and same == series
      } else {
        progress is :going_on(_)
      }
  }
}

// Gives a specimen its first firing at its step. The rules from there on are `finish_step`'s.
fn run_step(take specimen: Specimen, max_firings: MaxFirings) -> Progress {
  claim before finish_step(start, limit) {
    start.specimen.plan == specimen.plan
      and start.specimen.readings == specimen.readings
      and start.firings == 1
      and limit == max_firings
      and oven_queue.heat.calls.size == 1
      and last oven_queue.heat(specimen.plan.name, specimen.step()) returned some(start.firing)
  }

  claim oven_queue.heat.calls.size <= max_firings

  // It does nothing else itself.
  claim never uses magnetometer_queue.measure except [finish_step]
  claim after finish_step(_, _) returned _ { oven_queue.heat never called }
  claim came_from_finish_step(result)
    or (result is :ended(series) and series.ending is :unfinished(_))

  // It's only left unheated if the queue turns its one request away.
  claim if result is :ended(series) and series.ending is :unfinished(_) {
    oven_queue.heat.calls.size == 1
      and last oven_queue.heat returned none
      and series.readings == old specimen.readings
  }

  first = oven_queue.heat(specimen.plan.name, specimen.step())
    else return :ended(specimen.leave_unfinished())
  finish_step(specimen.heated(first), max_firings)
}

// Goes on with a step that an earlier run began.
fn resume_step(take heated: Heated, max_firings: MaxFirings) -> Progress {
  claim came_from_finish_step(result)
  claim result.plan() == (old heated).specimen.plan
  claim every at, earlier in (old heated).specimen.readings { result.readings().get(at) == earlier }

  // One that has cooled in zero field is read, or else is still known to have cooled.
  claim if (old heated).firing is :zero_field {
    result.readings().size > (old heated).specimen.readings.size
      or (result is :ended(series) and series.ending is :held(_, _, :not_measured | :unreadable))
  }

  // Only the oven's word on an unconfirmed load changes what's known about it.
  claim before finish_step(start, limit) {
    start.specimen.plan == heated.specimen.plan
      and start.specimen.readings == heated.specimen.readings
      and start.firings == heated.firings
      and limit == max_firings
      and if heated.firing is :unconfirmed {
        last oven_queue.wait_for_outcome(heated.specimen.plan.name) returned start.firing
      } else {
        start.firing == heated.firing
      }
  }

  if heated.firing is not :unconfirmed { return finish_step(heated, max_firings) }

  firing = oven_queue.wait_for_outcome(heated.specimen.plan.name)
  finish_step(heated.confirmed(firing), max_firings)
}

// How many requests for the oven have led to heat. One that's refused is always the last.
spec fn firings_so_far() -> Int {
  oven_queue.heat.calls.size - if last oven_queue.heat returned none { 1 } else { 0 }
}

// Whether a specimen's latest firing went this way. `first` is the one before any request.
spec fn is_latest(firing: Firing, first: Firing) -> Bool {
  if oven_queue.heat called { last oven_queue.heat returned some(firing) } else { first == firing }
}

// Takes a heated specimen to the end of its step, whichever run it was heated in.
fn finish_step(take start: Heated, max_firings: MaxFirings) -> Progress {
  spec plan = (old start).specimen.plan
  spec earlier = (old start).specimen.readings
  spec first = (old start).firing
  spec firings_before = (old start).firings

  // It's measured only after zero field, and reheated only after a stray one, within the limit.
  claim before magnetometer_queue.measure(measured) {
    measured == plan.name and is_latest(:zero_field, first)
  }

  claim before oven_queue.heat(fired, celsius) {
    fired == plan.name
      and celsius == plan.steps[earlier.size]
      and first is :stray_field
      and (every oven_queue.heat(_, _) returned firing { firing == :stray_field })
      and firings_before + oven_queue.heat.calls.size < max_firings
  }

  // It gains the magnetometer's reading and no other, and firings add up.
  claim result.plan() == plan
  claim magnetometer_queue.measure.calls.size <= 1
  claim if last magnetometer_queue.measure returned some(:read(moment)) {
    result.readings().last() is some(latest)
      and result.readings() == earlier + [latest]
      and latest.moment == moment
      and latest.firings == firings_before + firings_so_far()
  } else {
    result.readings() == earlier
      and result is :ended(series)
      and series.ending is :voided(_, _, _) | :held(_, _, _)
  }

  claim if result is :going_on(_) {
    every oven_queue.heat(_, _) returned firing { firing is some(:zero_field | :stray_field) }
  }

  claim if result is :ended(series)
      and series.ending is :voided(_, firings, reason) | :held(_, firings, reason) {
    firings == firings_before + firings_so_far()
      and (series.ending is :voided(_, _, _))
        == (reason is :overheated or (reason is :stray_field and firings >= max_firings))
      and match reason {
        :stray_field => first is :stray_field
          and ((last oven_queue.heat returned none and firings < max_firings)
            or (is_latest(:stray_field, first) and firings >= max_firings))
        :overheated => is_latest(:overheated, first)
        :unconfirmed => is_latest(:unconfirmed, first)
        :unreadable => last magnetometer_queue.measure returned some(:unreadable)
        :not_measured => last magnetometer_queue.measure returned none
      }
  }

  name = copy start.specimen.plan.name
  step = start.specimen.step()
  var heated = start
  loop {
    invariant heated.firings == firings_before + oven_queue.heat.calls.size
    invariant is_latest(heated.firing, first)
    invariant first is :stray_field or oven_queue.heat never called
    invariant every oven_queue.heat(_, _) returned firing {
      firing is some(:stray_field) or firing == heated.firing
    }

    match heated.next_action(max_firings) {
      :measure => return measure(heated)
      :void(reason) => return :ended(heated.voided(reason))
      :hold(reason) => return :ended(heated.held(reason))
      :reheat => {
        firing = oven_queue.heat(name, step) else return :ended(heated.held(:stray_field))
        heated = heated.reheated(firing)
      }
    }
  }
}

fn measure(take heated: Heated) -> Progress {
  proved require heated.firing is :zero_field

  name = copy heated.specimen.plan.name
  if heated.specimen.following_step() is some(next) {
    oven_queue.expect_for(name, next)
  } else {
    oven_queue.leave(name)
  }

  match magnetometer_queue.measure(name) {
    some(:read(moment)) => {
      // The report only comes at the end, so with no record, this is all that a kill leaves.
      Log.line("{name} at {heated.specimen.step()} C: {moment.x} {moment.y} {moment.z}")
      heated.measured(moment)
    }
    some(:unreadable) => :ended(heated.held(:unreadable))
    none => :ended(heated.held(:not_measured))
  }
}
