// A whole run. The oven and the magnetometer each have a task, and so does every specimen.
import tasks
import server/mailbox
import ./magnetometer_queue { Line }
import ./oven_queue { Room }
import ./plan { Plan }
import ./rack { Capacity }
import ./specimen { Heated, MaxFirings, Progress, Series, Specimen }

pub data Settings {
  capacity: Capacity,
  max_firings: MaxFirings,
  oven_timeout: Duration,
  magnetometer_timeout: Duration,
}

// Returns a series for each plan, in order, even if a device fails or this task is canceled. The
// plans' names have to differ.
pub fn run(plans: [Plan], settings: Settings) -> List<Series> {
  with Room = oven_queue.new(plans, settings.capacity), Line = mailbox.new() {
    (all_series, _, _) = tasks.all(
      () => {
        ended = tasks.map(plans, plan => {
          series = demagnetize(plan, settings.max_firings)
          oven_queue.leave(plan.name)
          series
        })

        oven_queue.close()
        magnetometer_queue.close()
        ended
      },
      () => oven_queue.serve(settings.oven_timeout),
      () => {
        magnetometer_queue.serve(settings.magnetometer_timeout)
        oven_queue.close()  // Heating what can't be measured would only destroy it.
      },
    )
    all_series
  }
}

fn demagnetize(plan: Plan, max_firings: MaxFirings) -> Series {
  var specimen = Specimen.new(plan)
  loop {
    firing = oven_queue.fire(plan.name, specimen.step()) else return specimen.leave_unfinished()
    match take finish_step(specimen.heated(firing), max_firings) {
      :going_on(next) => specimen = next
      :ended(series) => return series
    }
  }
}

fn finish_step(take first: Heated, max_firings: MaxFirings) -> Progress {
  var heated = first
  loop {
    match heated.next_action(max_firings) {
      :measure => return measure(heated)
      :void(reason) => return :ended(heated.voided(reason))
      :reheat => {
        firing = oven_queue.fire(heated.specimen.plan.name, heated.specimen.step())
          else return :ended(heated.voided(:stray_field))
        heated = heated.reheated(firing)
      }
    }
  }
}

fn measure(take heated: Heated) -> Progress {
  proved require heated.firing is :zero_field

  name = copy heated.specimen.plan.name
  if heated.specimen.following_step() is some(next) {
    oven_queue.expect_for(name, next)
  } else {
    oven_queue.leave(name)
  }

  match magnetometer_queue.measure(name) {
    some(:read(moment)) => {
      // The report only comes at the end, so this is the record if the program is killed.
      Log.line("{name} at {heated.specimen.step()} C: {moment.x} {moment.y} {moment.z}")
      heated.measured(moment)
    }
    some(:unreadable) => :ended(heated.voided(:unreadable))
    none => :ended(heated.voided(:not_measured))
  }
}
