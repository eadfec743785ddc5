import ./specimen { Ending, Reading }

const plans: List<Plan> = [
  Plan { name: "a", steps: [100, 200] },
  Plan { name: "b", steps: [100, 200], stop_below: 6 },
]

const moment = Vector { x: 3, y: 4, z: 0 }

fn load(celsius: Celsius, names: Str) -> Entry {
  :load(LoadEntry { job: "job", celsius, specimens: names.words().map(name => copy name) })
}

fn reading(name: Str) -> Entry { :reading(ReadingEntry { specimen: name, moment }) }

fn ledger_of(entries: [Entry]) -> Ledger {
  var ledger = Ledger.new(plans, 2)
  for entry in entries { ledger.add(entry) }
  ledger
}

test "each entry leaves a specimen as a run that stopped there would" {
  story: List<(Entry, Ending)> = [
    (:resumed, :unfinished(100)),
    (load(100, "a"), :held(100, 1, :unconfirmed)),
    (:outcome(:never_started), :unfinished(100)),
    (load(100, "a"), :held(100, 1, :unconfirmed)),
    (:resumed, :held(100, 1, :unconfirmed)),
    (:outcome(:stray_field), :held(100, 1, :stray_field)),
    (load(100, "a"), :held(100, 2, :unconfirmed)),
    (:outcome(:never_started), :held(100, 1, :stray_field)),
    (load(100, "a"), :held(100, 2, :unconfirmed)),
    (:outcome(:zero_field), :held(100, 2, :not_measured)),
    (:unreadable("a"), :held(100, 2, :unreadable)),
    (:resumed, :held(100, 2, :not_measured)),
    (reading("a"), :unfinished(200)),
    (load(200, "a"), :held(200, 1, :unconfirmed)),
    (:outcome(:zero_field), :held(200, 1, :not_measured)),
    (reading("a"), :complete),
    (:resumed, :complete),
  ]

  var ledger = ledger_of([])
  for (entry, ending) in story {
    ledger.add(entry)
    expect ledger.all_series().map(series => series.ending) == [ending, :unfinished(100)]
    expect (ledger.unconfirmed is not none) == (ending is :held(_, _, :unconfirmed))
  }

  expect ledger.by_name["a"].readings
    == [Reading { step: 100, firings: 2, moment }, Reading { step: 200, firings: 1, moment }]
}

const stray: List<Entry> = [load(100, "a b"), :outcome(:stray_field)]
const overheated: List<Entry> = [load(100, "a b"), :outcome(:overheated)]
const cooled: List<Entry> = [load(100, "a b"), :outcome(:zero_field)]

test "an overheat voids a specimen, and so does a stray field on its last firing" {
  expect ledger_of(overheated).by_name["b"].ending == :voided(100, 1, :overheated)
  expect ledger_of(stray + stray).by_name["b"].ending == :voided(100, 2, :stray_field)
}

test "a weak reading finishes a specimen" {
  expect ledger_of(cooled + [reading("b")]).by_name["b"].ending == :demagnetized
}

test "an entry that no run could have written is refused" {
  (earlier, entry) = each<(List<Entry>, Entry)>(
    ([], load(200, "a")),
    ([], load(100, "c")),
    ([], load(100, "")),
    ([], load(100, "a a")),
    ([], :outcome(:zero_field)),
    ([], reading("a")),
    ([load(100, "a")], load(100, "b")),
    ([load(100, "a")], reading("a")),
    (stray, reading("a")),
    (stray, load(200, "a")),
    (stray + stray, load(100, "a")),
    (overheated, load(100, "a")),
    (overheated, :unreadable("a")),
    (cooled, load(100, "a")),
    (cooled, load(200, "a")),
    (cooled + [Entry.unreadable("a")], load(100, "a")),
    (cooled + [reading("a")], load(100, "a")),
    (cooled + [reading("a")], reading("a")),
    (cooled + [reading("b")], load(200, "b")),
  )
  var ledger = ledger_of(earlier)
  expect ledger.add(entry) fails OutOfOrder {}
}
