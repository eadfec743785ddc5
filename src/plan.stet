// The technician's plans, and the CSV file that they come in.
must only panic explicitly

import csv
import unicode

pub type Celsius = Int where it > 0

// A magnetic moment, in picoampere square meters.
pub type Strength = Int where it >= 0

pub type Steps = List<Celsius> where it.size > 0 and every i in 1..it.size { it[i - 1] < it[i] }

pub data Plan {
  name: Text,
  steps: Steps,
  stop_below: Strength = 0,  // Nothing is below 0, so by default every step is run.
}

// Whether this is the earlier plan, with or without added steps.
pub spec fn Plan.extends(self, earlier: Plan) -> Bool {
  @name == earlier.name
    and @stop_below == earlier.stop_below
    and every step in earlier.steps { @steps.has(step) }
}

pub fn Plan.can_replace(self, earlier: Plan) -> Bool {
  claim result == @extends(earlier)

  steps = Set.of(@steps)
  @name == earlier.name
    and @stop_below == earlier.stop_below
    and earlier.steps.all(step => steps.has(step))
}

// If no step was added among a plan's first `count`, they're still its first.
pub proof fn same_start(plan: Plan, earlier: Plan, count: Size) {
  require plan.extends(earlier), count <= earlier.steps.size
  require count == 0
    or every step in plan.steps { step > earlier.steps[count - 1] or earlier.steps.has(step) }
  claim count <= plan.steps.size and plan.steps[..count] == earlier.steps[..count]

  if count > 0 {
    same_start(plan, earlier, count - 1)

    // The earlier step is still there, and it comes after all of those.
    prove plan.steps[count - 1] <= earlier.steps[count - 1]
  }
}

pub data InvalidPlan { line: Int, problem: Text }

InvalidPlan is Shown {
  fn text(self) -> Text { "line {@line}: {@problem}" }
}

const required_columns: List<Text> = ["specimen", "steps"]

pub spec fn names_differ(plans: [Plan]) -> Bool {
  every i in 0..plans.size {
    every j in 0..i { plans[i].name != plans[j].name }
  }
}

pub fn repeats_a_name(plans: [Plan]) -> Bool {
  claim result or names_differ(plans)

  var seen = Set<Text>()
  for plan in plans {
    if not seen.add(plan.name) { return true }
  }

  false
}

// Returns the plans in the file's order.
pub fn parse(text: Str) -> List<Plan> {
  claim if succeeds { names_differ(result) }

  read_rows(text) catch csv.ParseError(e) {
    fail InvalidPlan { line: e.line, problem: "{e.kind.message()}" }
  }
}

fn read_rows(text: Str) -> List<Plan> {
  var rows = csv.named_reader(text, ',')
  rows.rename_columns(name => name.trim().lower_ascii())

  // An unknown column is refused, since a misspelled stop_below would heat specimens too far.
  if rows.names.filter(name => name != "stop_below").sorted() != required_columns {
    fail InvalidPlan {
      line: rows.line,
      problem: "the columns have to be specimen, steps and, if you need it, stop_below",
    }
  }

  var plans = List<Plan>(), seen = Set<Text>()
  while rows.next() {
    invariant every earlier in plans { seen.has(unicode.name_key(earlier.name)) }

    // A spreadsheet saves an empty row as commas.
    if rows.row.all(cell => cell.is_blank()) { continue }

    plan = read_row(rows) catch BadCell(e) {
      fail InvalidPlan { line: rows.line, problem: e.problem }
    }

    if not seen.add(unicode.name_key(plan.name)) {
      fail InvalidPlan { line: rows.line, problem: "{plan.name} is listed twice" }
    }

    plans.push(plan)
  }

  plans
}

data BadCell { problem: Text }

fn read_row(rows: csv.Reader) -> Plan {
  name = unicode.trim(rows.get("specimen") else panic("the header was checked"))
  if name.is_empty() { fail BadCell { problem: "the specimen has no name" } }

  Plan {
    name,
    steps: read_steps(rows.get("steps") else panic("the header was checked")),
    stop_below: read_stop_below(rows.get("stop_below") else ""),
  }
}

fn read_steps(cell: Str) -> Steps {
  var steps = List<Celsius>()
  for word in cell.words() {
    step = read_celsius(word)
      else fail BadCell { problem: "a step has to be whole degrees above 0, but one is {word}" }
    steps.push(step)
  }

  if steps.is_empty() { fail BadCell { problem: "there are no steps" } }
  Steps.of(steps) else fail BadCell { problem: "each step has to be hotter than the one before" }
}

fn read_celsius(word: Str) -> Celsius? { Celsius.of(try word.to_int()) }

fn read_stop_below(cell: Str) -> Strength {
  if cell.is_blank() { return 0 }
  if cell.trim().to_int() is some(number) and number >= 0 { return number }
  fail BadCell { problem: "stop_below has to be blank, or a whole number from 0 up" }
}
