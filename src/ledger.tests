import ./plan { Steps }
import ./specimen { Ending, Reading }

const plans: List<Plan> = [
  Plan { name: "a", steps: [100, 200] },
  Plan { name: "b", steps: [100, 200], stop_below: 6 },
]

const moment = Vector { x: 3, y: 4, z: 0 }

fn load(celsius: Celsius, names: Str) -> Entry {
  :load(LoadEntry { job: "job", celsius, specimens: names.words().map(name => copy name) })
}

fn reading(name: Str) -> Entry { :reading(ReadingEntry { specimen: name, moment }) }

fn ledger_of(entries: [Entry]) -> Ledger {
  var ledger = Ledger.new(plans, 2)
  for entry in entries { ledger.add(entry) }
  ledger
}

test "each entry leaves a specimen as a run that stopped there would" {
  story: List<(Entry, Ending)> = [
    (:resumed, :unfinished(100)),
    (load(100, "a"), :held(100, 1, :unconfirmed)),
    (:outcome(:never_started), :unfinished(100)),
    (load(100, "a"), :held(100, 1, :unconfirmed)),
    (:resumed, :held(100, 1, :unconfirmed)),
    (:outcome(:stray_field), :held(100, 1, :stray_field)),
    (load(100, "a"), :held(100, 2, :unconfirmed)),
    (:outcome(:never_started), :held(100, 1, :stray_field)),
    (load(100, "a"), :held(100, 2, :unconfirmed)),
    (:outcome(:zero_field), :held(100, 2, :not_measured)),
    (:unreadable("a"), :held(100, 2, :unreadable)),
    (:resumed, :held(100, 2, :not_measured)),
    (reading("a"), :unfinished(200)),
    (load(200, "a"), :held(200, 1, :unconfirmed)),
    (:outcome(:zero_field), :held(200, 1, :not_measured)),
    (reading("a"), :complete),
    (:resumed, :complete),
  ]

  var ledger = ledger_of([])
  for (entry, ending) in story {
    ledger.add(entry)
    expect ledger.all_series().map(series => series.ending) == [ending, :unfinished(100)]
    expect (ledger.unconfirmed is not none) == (ending is :held(_, _, :unconfirmed))
  }

  expect ledger.by_name["a"].readings
    == [Reading { step: 100, firings: 2, moment }, Reading { step: 200, firings: 1, moment }]
}

const stray: List<Entry> = [load(100, "a b"), :outcome(:stray_field)]
const overheated: List<Entry> = [load(100, "a b"), :outcome(:overheated)]
const cooled: List<Entry> = [load(100, "a b"), :outcome(:zero_field)]

test "an overheat voids a specimen, and so does a stray field on its last firing" {
  expect ledger_of(overheated).by_name["b"].ending == :voided(100, 1, :overheated)
  expect ledger_of(stray + stray).by_name["b"].ending == :voided(100, 2, :stray_field)
}

test "a weak reading finishes a specimen" {
  expect ledger_of(cooled + [reading("b")]).by_name["b"].ending == :demagnetized
}

test "an entry that no run could have written is refused" {
  (earlier, entry) = each<(List<Entry>, Entry)>(
    ([], load(200, "a")),
    ([], load(100, "c")),
    ([], load(100, "")),
    ([], load(100, "a a")),
    ([], :outcome(:zero_field)),
    ([], reading("a")),
    ([load(100, "a")], load(100, "b")),
    ([load(100, "a")], reading("a")),
    (stray, reading("a")),
    (stray, load(200, "a")),
    (stray + stray, load(100, "a")),
    (overheated, load(100, "a")),
    (overheated, :unreadable("a")),
    (cooled, load(100, "a")),
    (cooled, load(200, "a")),
    (cooled + [Entry.unreadable("a")], load(100, "a")),
    (cooled + [reading("a")], load(100, "a")),
    (cooled + [reading("a")], reading("a")),
    (cooled + [reading("b")], load(200, "b")),
    ([], :plans(with_steps([100]))),
    (cooled, :plans(with_steps([50, 100, 200]))),
    ([:plans(with_steps([50, 100, 200]))], load(100, "b")),
    ([:plans(with_steps([50, 100, 200]))], :plans(plans)),
  )
  var ledger = ledger_of(earlier)
  expect ledger.add(entry) fails OutOfOrder {}
}

// The plans, with these steps for b.
fn with_steps(steps: Steps) -> List<Plan> { [plans[0], Plan { ..plans[1], steps }] }

const strong = Entry.reading(ReadingEntry { specimen: "b", moment: Vector { x: 6, y: 0, z: 0 } })
const read_once = cooled + [strong]
const loaded_again = read_once + [load(200, "b")]
const never_started = loaded_again + [Entry.outcome(:never_started)]
const stray_again = loaded_again + [Entry.outcome(:stray_field)]
const cooled_again = loaded_again + [Entry.outcome(:zero_field)]
const complete = cooled_again + [strong]

// Where b stands once it has these steps, or none if they're refused.
fn ending_with(entries: [Entry], steps: Steps) -> Ending? {
  var ledger = ledger_of(entries)
  ledger.add_steps(with_steps(steps)) catch _ { return none }
  ledger.by_name["b"].ending
}

test ending_with {
  [], [50, 100, 200]                                => :unfinished(50)
  read_once, [100, 101, 200]                        => :unfinished(101)
  read_once, [99, 100, 200]                         => none
  never_started, [100, 150, 200]                    => :unfinished(150)
  loaded_again, [100, 150, 200]                     => none
  loaded_again, [100, 200, 201]                     => :held(200, 1, :unconfirmed)
  stray_again, [100, 150, 200]                      => none
  cooled_again, [100, 150, 200]                     => none
  complete, [100, 200]                              => :complete
  complete, [100, 200, 300, 400]                    => :unfinished(300)
  complete, [100, 150, 200, 300]                    => none
  cooled + [reading("b")], [50, 100, 150, 200, 300] => :demagnetized
  overheated, [50, 100, 150, 200, 300]              => :voided(100, 1, :overheated)
  overheated, [100]                                 => none
}

test "plans are taken exactly if they lose no step, and add none that would come after hotter heat" {
  // Each has the hottest load that b may have been in, or 0 if it'll never be in another.
  (entries, heat) = each<(List<Entry>, Int)>(
    ([], 0),
    (stray, 100),
    (stray + stray, 0),
    (overheated, 0),
    (cooled + [reading("b")], 0),
    (cooled + [Entry.unreadable("b")], 100),
    (read_once, 100),
    (never_started, 100),
    (loaded_again, 200),
    (stray_again + [load(200, "b"), :outcome(:never_started)], 200),
    (cooled_again, 200),
    (complete, 200),
  )
  earlier = ledger_of(entries)
  choices: List<Celsius> = [50, 100, 150, 200, 250]
  for chosen in 1..32 {
    steps = choices.filter(step => ((chosen >> (step / 50 - 1)) & 1) == 1)
    changed = with_steps(Steps.of(steps) else panic("the choices are in order"))
    var ledger = copy earlier
    if steps.has(100) and steps.has(200) and steps.all(step => step > heat or step is 100 | 200) {
      ledger.add(:plans(changed))
      expect ledger.plans == changed and ledger.unconfirmed == earlier.unconfirmed
      expect ledger.by_name["a"] == earlier.by_name["a"]
      expect ledger.by_name["b"].readings == earlier.by_name["b"].readings
    } else {
      expect ledger.add_steps(changed) fails PlansRefused { .. }
      expect ledger == earlier
    }
  }
}
