// What a record's entries add up to: each specimen's series, as if the run had stopped there.
must only panic explicitly

import json { Json }
import ./plan { Celsius, Plan, names_differ }
import ./specimen { Change, Firing, MaxFirings, Series, Vector }

pub type Entry =
  | load(LoadEntry)   // The oven is about to be asked to start it.
  | outcome(Outcome)  // How the latest load went.
  | reading(ReadingEntry)
  | unreadable(Text)   // This specimen used up its tries.
  | resumed            // Another run begins.
  | plans(List<Plan>)  // Steps have been added, and these are all of the plans now.

pub Entry is Json { is_saved = true }

pub data LoadEntry { job: Text, celsius: Celsius, specimens: List<Text> }
pub data ReadingEntry { specimen: Text, moment: Vector }

pub table Outcome | firing: Firing? {
  zero_field      | some(:zero_field)
  stray_field     | some(:stray_field)
  overheated      | some(:overheated)
  never_started   | none
}

// No run could have written this entry after the earlier ones.
pub data OutOfOrder {}

// Why these plans can't take the place of the ledger's.
pub data PlansRefused { problem: Text }

pub type Ledger {
  pub readonly plans: List<Plan>,
  pub readonly max_firings: MaxFirings,
  pub readonly by_name: Map<Text, Series>,
  pub readonly unconfirmed: LoadEntry? = none,  // The latest load, if it has no outcome.
}
  claim names_differ(@plans)
  claim every plan in @plans {
    @by_name.get(plan.name) is some(series) and series.belongs_to(plan)
  }
  claim if @unconfirmed is some(load) { not load.specimens.is_empty() }
  claim every method {
    all_extend(@plans, old @plans) and @max_firings == old @max_firings
  }

  // No entry takes back a reading, or forgets that a specimen has cooled in zero field.
  claim every method {
    every name, earlier in old @by_name {
      @by_name.get(name) is some(now) and now.keeps_history(earlier)
    }
  }

// Whether these are the earlier plans, in order, with or without added steps.
pub spec fn all_extend(plans: [Plan], earlier: [Plan]) -> Bool {
  plans.size == earlier.size and every at, plan in plans { plan.extends(earlier[at]) }
}

// Nothing has been heated yet.
pub fn Ledger.new(plans: [Plan], max_firings: MaxFirings) -> Ledger {
  proved require names_differ(plans)
  claim result.plans == plans and result.max_firings == max_firings

  Ledger { plans, max_firings, by_name: Map.of(plans, plan => (plan.name, Series.new(plan))) }
}

pub fn Ledger.series_of(self, name: Str) -> Series {
  claim @by_name.get(name) == result

  @by_name.get(name) else panic("every specimen is in the ledger")
}

// Returns a series for each plan, in order.
pub fn Ledger.all_series(self) -> List<Series> {
  claim result.size == @plans.size and every at, series in result { series.belongs_to(@plans[at]) }

  @plans.map(plan => @series_of(plan.name))
}

// After a failure, part of the entry may have been applied.
pub fn Ledger.add(edit self, entry: Entry) {
  // A load is only taken if it's hotter than every step at which its specimens have cooled in zero
  // field, and the one before it has an outcome.
  claim if succeeds and entry is :load(load) {
    (old @unconfirmed) is none and @unconfirmed == load and every name in load.specimens {
      (old @by_name).get(name) is some(earlier) and load.celsius > earlier.cooled_to()
    }
  }

  // Only added steps change a plan, or a specimen that was complete.
  claim entry is :plans(_)
    or (@plans == old @plans and every name, earlier in old @by_name {
      @by_name.get(name) is some(now) and now.keeps_plan_and_history(earlier)
    })

  match entry {
    :load(load) => {
      if @unconfirmed is not none or load.specimens.is_empty() { fail OutOfOrder {} }
      for name in load.specimens { @apply(name, :loaded(load.celsius)) }
      @unconfirmed = load
    }
    :outcome(outcome) => {
      load = @unconfirmed.take() else fail OutOfOrder {}
      for name in load.specimens { @apply(name, :unloaded(outcome.firing)) }
    }
    :reading(reading) => @apply(reading.specimen, :read(reading.moment))
    :unreadable(name) => @apply(name, :unreadable)
    :resumed => for name in @by_name.keys() { @apply(name, :resumed) }
    :plans(plans) => @add_steps(plans) catch _ { fail OutOfOrder {} }
  }
}

// Takes plans that differ from the ledger's only by added steps. A refusal changes nothing, and
// names the first specimen at fault.
pub fn Ledger.add_steps(edit self, plans: [Plan]) {
  claim if succeeds { @plans == plans } else { identical(self, old self) }
  claim @unconfirmed == old @unconfirmed

  // It takes any added steps that the specimens can, and nothing else.
  claim succeeds
    == (all_extend(plans, old @plans)
      and every plan in plans { (old @by_name).get(plan.name)?.with_plan(plan) is not none })

  claim if succeeds {
    every plan in plans {
      @by_name.get(plan.name) == (old @by_name).get(plan.name)?.with_plan(plan)
    }
  }

  var by_name = copy @by_name
  for at, plan in plans {
    earlier =
      @plans.get(at) else fail refusal("the plans have {plan.name}, which the record doesn't")
    if plan.name != earlier.name {
      fail refusal("the plans have {plan.name} where the record has {earlier.name}")
    }

    if not plan.can_replace(earlier) {
      fail refusal("the plan for {plan.name} differs from the record's")
    }

    series = @series_of(plan.name)
    by_name[plan.name] = series.with_plan(plan) else fail refusal(
      "a step added for {plan.name} has to be above {series.heated_to()} C, since it may have had that much heat"
    )
  }

  if @plans.get(plans.size) is some(missing) {
    fail refusal("the record has {missing.name}, which the plans don't")
  }

  self = Ledger { ..self, plans, by_name }
}

// Whether this entry, which has just been added, may let a specimen take steps that it couldn't
// before.
pub fn Ledger.allows_more_steps(self, latest: Entry) -> Bool {
  match latest {
    :outcome(outcome) => outcome is not :zero_field
    :reading(reading) => @series_of(reading.specimen).ending is :demagnetized
    :load(_) | :unreadable(_) | :resumed | :plans(_) => false
  }
}

fn refusal(problem: Str) -> PlansRefused { PlansRefused { problem } }

fn Ledger.apply(edit self, name: Str, change: Change) {
  claim every other: Text {
    other == name or @by_name.get(other) == (old @by_name).get(other)
  }

  @by_name[name] = @by_name.get(name)?.after(change, @max_firings) else fail OutOfOrder {}
}
