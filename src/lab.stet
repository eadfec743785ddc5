// A whole run. The oven and the magnetometer each have a task, and so does every specimen.
import tasks
import server/mailbox
import ./devices
import ./magnetometer_queue { Line }
import ./oven_queue { Room }
import ./plan { Plan, names_differ }
import ./rack { Capacity }
import ./specimen { Heated, MaxFirings, Progress, Reason, Series, Specimen, is_weak }

pub data Settings {
  capacity: Capacity,
  max_firings: MaxFirings,
  oven_timeout: Duration,
  magnetometer_timeout: Duration,
}

// Returns a series for each plan, in order, even if a device fails or this task is canceled.
pub fn run(plans: [Plan], settings: Settings) -> List<Series> {
  proved require names_differ(plans)  // The queues and the devices know a specimen by its name.
  claim result.size == plans.size and every at, series in result { series.plan == plans[at] }
  claim every series in result {
    any demagnetize(_, _) returned ended { ended == series }
  }

  // Each setting goes where it's meant to.
  claim before demagnetize(_, max_firings) { max_firings == settings.max_firings }
  claim before oven_queue.new(_, capacity) { capacity == settings.capacity }
  claim before devices.fire(_, time_limit) { time_limit == settings.oven_timeout }
  claim before devices.measure(_, time_limit) { time_limit == settings.magnetometer_timeout }

  // A specimen can't put itself in the oven, or make up how its load went.
  claim before Room.set_place(_, place) { place is :due(_) | :waiting(_) | :gone }

  with Room = oven_queue.new(plans, settings.capacity), Line = mailbox.new() {
    (all_series, _, _) = tasks.all(
      () => {
        ended = tasks.map(plans, plan => {
          series = demagnetize(plan, settings.max_firings)
          oven_queue.leave(plan.name)
          series
        })

        oven_queue.close()
        magnetometer_queue.close()
        ended
      },
      () => oven_queue.serve(settings.oven_timeout),
      () => {
        magnetometer_queue.serve(settings.magnetometer_timeout)
        oven_queue.close()  // Heating what can't be measured would only destroy it.
      },
    )
    all_series
  }
}

fn demagnetize(plan: Plan, max_firings: MaxFirings) -> Series {
  claim result.plan == plan

  // Only a step can end it, and each step has the run's limit on firings.
  claim any run_step(_, _) returned progress { progress is :ended(series) and series == result }
  claim before run_step(_, limit) { limit == max_firings }

  // Its series has just the readings that the magnetometer gave when it was asked for this
  // specimen, in order. Only the last request may have gone without one.
  claim before magnetometer_queue.measure(name) { name == plan.name }
  claim result.readings.size <= magnetometer_queue.measure.calls.size <= result.readings.size + 1
  claim every at, call in magnetometer_queue.measure.calls {
    if result.readings.get(at) is some(reading) {
      call.result == some(:read(reading.moment))
    } else {
      call.result is not some(:read(_))
    }
  }

  // It's never heated again once the magnetometer has found it weak enough.
  claim before oven_queue.fire(_, _) {
    every magnetometer_queue.measure(_) returned reply {
      if reply is some(:read(moment)) { not is_weak(moment, plan) }
    }
  }

  // It's never heated again after a load that voided it.
  claim before oven_queue.fire(_, _) {
    every oven_queue.fire(_, _) returned firing { firing is some(:zero_field | :stray_field) }
  }

  // It's heated to its plan's next step only once every earlier one has been read.
  claim before oven_queue.fire(name, step) {
    name == plan.name
      and plan.steps.get(magnetometer_queue.measure.calls.size) == step
      and every magnetometer_queue.measure(_) returned reply { reply is some(:read(_)) }
  }

  var specimen = Specimen.new(plan)
  loop {
    invariant specimen.plan == plan
    invariant specimen.readings.size == magnetometer_queue.measure.calls.size
    invariant every at, call in magnetometer_queue.measure.calls {
      call.result == some(:read(specimen.readings[at].moment))
    }

    invariant every oven_queue.fire(_, _) returned firing {
      firing is some(:zero_field | :stray_field)
    }

    spec earlier = specimen.readings
    match take run_step(specimen, max_firings) {
      :going_on(next) => {
        // These steps only make the proof quicker.
        prove every at in 0..earlier.size { next.readings[at].moment == earlier[at].moment }
        prove magnetometer_queue.measure.calls[earlier.size].result
          == some(:read(next.readings[earlier.size].moment))
        specimen = next
      }
      :ended(series) => return series
    }
  }
}

// How many requests for the oven have led to heat. One that's refused is always the last.
spec fn firings_so_far() -> Int {
  oven_queue.fire.calls.size - if last oven_queue.fire returned none { 1 } else { 0 }
}

// Whether the queues' answers bear out the reason for voiding or holding a specimen.
spec fn is_borne_out(reason: Reason, max_firings: Int) -> Bool {
  match reason {
    :stray_field => oven_queue.fire returned some(:stray_field)
      and (last oven_queue.fire returned none
        or (last oven_queue.fire returned some(:stray_field) and firings_so_far() == max_firings))
    :overheated => last oven_queue.fire returned some(:overheated)
    :unconfirmed => last oven_queue.fire returned some(:unconfirmed)
    :unreadable => last magnetometer_queue.measure returned some(:unreadable)
    :not_measured => last magnetometer_queue.measure returned none
  }
}

fn run_step(take specimen: Specimen, max_firings: MaxFirings) -> Progress {
  // It's measured only if its latest firing was at its current step, and cooled it in zero field.
  claim before magnetometer_queue.measure(name) {
    name == specimen.plan.name
      and last oven_queue.fire(name, specimen.step()) returned some(:zero_field)
  }

  // Only a stray field leads to a reheat.
  claim before oven_queue.fire(_, _) {
    every oven_queue.fire(_, _) returned firing { firing == :stray_field }
  }

  // It goes on only with one more reading, and no load that should have voided it.
  claim if result is :going_on(next) {
    next.readings.last() is some(latest)
      and next.readings == (old specimen.readings) + [latest]
      and magnetometer_queue.measure.calls.size == 1
      and last magnetometer_queue.measure returned some(:read(latest.moment))
      and every oven_queue.fire(_, _) returned firing { firing is some(:zero_field | :stray_field) }
  }

  claim oven_queue.fire.calls.size <= max_firings

  // Earlier steps' records are left alone, however this one ends.
  claim every at, earlier in old specimen.readings { result.readings().get(at) == earlier }

  // What's recorded about this step is what happened.
  claim if result.readings().size > (old specimen.readings.size) {
    result.readings().last()?.firings == firings_so_far()
  }

  claim if result is :ended(series) {
    match series.ending {
      :complete | :demagnetized => true
      :unfinished(_) => last oven_queue.fire returned none and firings_so_far() == 0
      :voided(_, firings, reason) | :held(_, firings, reason) =>
        firings == firings_so_far() and is_borne_out(reason, max_firings)
    }
  }

  name = copy specimen.plan.name
  step = specimen.step()
  first = oven_queue.fire(name, step) else return :ended(specimen.leave_unfinished())
  var heated = specimen.heated(first)
  loop {
    invariant heated.firings == oven_queue.fire.calls.size
    invariant every oven_queue.fire(_, _) returned firing {
      firing is some(:stray_field) or firing == heated.firing
    }

    match heated.next_action(max_firings) {
      :measure => return measure(heated)
      :void(reason) => return :ended(heated.voided(reason))
      :hold(reason) => return :ended(heated.held(reason))
      :reheat => {
        firing = oven_queue.fire(name, step) else return :ended(heated.held(:stray_field))
        heated = heated.reheated(firing)
      }
    }
  }
}

fn measure(take heated: Heated) -> Progress {
  proved require heated.firing is :zero_field

  name = copy heated.specimen.plan.name
  if heated.specimen.following_step() is some(next) {
    oven_queue.expect_for(name, next)
  } else {
    oven_queue.leave(name)
  }

  match magnetometer_queue.measure(name) {
    some(:read(moment)) => {
      // The report only comes at the end, so this is the record if the program is killed.
      Log.line("{name} at {heated.specimen.step()} C: {moment.x} {moment.y} {moment.z}")
      heated.measured(moment)
    }
    some(:unreadable) => :ended(heated.held(:unreadable))
    none => :ended(heated.held(:not_measured))
  }
}
