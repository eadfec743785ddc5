import ./ledger { LoadEntry, ReadingEntry }
import ./specimen { Ending, Vector }

const plans: List<Plan> = [
  Plan { name: "a", steps: [100, 200] },
  Plan { name: "b", steps: [100], stop_below: 6 },
]

const entries: List<Entry> = [
  :load(LoadEntry { job: "first", celsius: 100, specimens: ["a", "b"] }),
  :outcome(:zero_field),
  :reading(ReadingEntry { specimen: "a", moment: Vector { x: 3, y: -4, z: 0 } }),
  :unreadable("b"),
  :resumed,
]

// A record of these entries, of which the first `safe_count` are safely on disk.
fn record_of(added: [Entry], safe_count: Int) -> List<u8> {
  var text = new(plans, 3)
  var end = contents_for(text, plans, none).end, safe = end
  for at, entry in added {
    text.append(end.add(entry))
    if at < safe_count { safe = end }
  }

  concat([safe.header(), text[header_size..]])
}

fn series_after(count: Int) -> List<specimen.Series> {
  var ledger = Ledger.new(plans, 3)
  for entry in entries[..count] { ledger.add(entry) }
  ledger.all_series()
}

// Later releases have to go on reading this.
const sample = [
  `demag record 1 00000000000000ec 92d116c0`,
  `4947d52d {"max_firings":3,"plans":[{"name":"a","steps":[100,200],"stop_below":0},{"name":"b","steps":[100],"stop_below":6}]}`,
  `92d116c0 {"load":{"job":"first","celsius":100,"specimens":["a","b"]}}`,
  `b82c0bdf {"outcome":"zero_field"}`,
  `c3afedaf {"reading":{"specimen":"a","moment":{"x":3,"y":-4,"z":0}}}`,
  `1d23900c {"unreadable":"b"}`,
  `1a79e707 "resumed"`,
  "",
].join("\n")

test "a record is written in the form that README.md gives, and read back" {
  expect record_of(entries, 1).utf8() == sample
  contents = contents_for(sample, plans, each(none, some(3)))
  expect contents.ledger.all_series() == series_after(5) and contents.end.size == sample.size
}

const longer_plans: List<Plan> = [Plan { name: "a", steps: [100, 150, 200] }, plans[1]]

// Later releases have to go on reading this too.
const added_steps = `505af748 {"plans":[{"name":"a","steps":[100,150,200],"stop_below":0},{"name":"b","steps":[100],"stop_below":6}]}`

test "added steps are written as one line, and later plans are compared with that" {
  text = record_of(entries + [Entry.plans(longer_plans)], 1)
  expect text.utf8() == "{sample}{added_steps}\n"
  expect contents_for(sample, longer_plans, none).has_added_steps

  contents = contents_for(text, longer_plans, none)
  expect contents.ledger == contents_for(sample, longer_plans, none).ledger
    and not contents.has_added_steps
  expect contents_for(text, plans, none) fails Unusable {
    problem: "the plan for a differs from the record's",
  }
}

test "a step can't be added on the strength of a line that a crash could still lose" {
  never_started = [entries[0], :outcome(:never_started)]
  earlier_step = [Plan { name: "a", steps: [50, 100, 200] }, plans[1]]
  expect contents_for(record_of(never_started, 1), earlier_step, none) fails Unusable { .. }
  expect contents_for(record_of(never_started, 2), earlier_step, none) succeeds
}

test "a step is refused for a load that's written, even if it isn't safely on disk" {
  earlier_step = [Plan { name: "a", steps: [50, 100, 200] }, plans[1]]
  expect contents_for(record_of(entries[..1], 0), earlier_step, none) fails Unusable { .. }
}

test "a record that lists a specimen twice is damaged" {
  twice = [plans[0], plans[0]]
  expect contents_for(new(twice, 3), twice, none) fails Unusable {
    problem: "the record is damaged",
  }
}

test "any plans are read back, whatever their names hold" (plan: Plan, max_firings: MaxFirings) {
  ledger = contents_for(new([plan], max_firings), [plan], none).ledger
  expect ledger.plans == [plan] and ledger.max_firings == max_firings
}

test "a record that's cut short is damaged, unless it still has all that was safely on disk" {
  safe_count = each(0..=5)
  text = record_of(entries, safe_count)
  for size in 0..=text.size {
    whole_entries = text[..size].count(byte => byte == '\n') - 2
    if whole_entries < safe_count {
      expect contents_for(text[..size], plans, none) fails Unusable { .. }
    } else {
      expect contents_for(text[..size], plans, none).ledger.all_series()
        == series_after(whole_entries)
    }
  }
}

test "a changed byte is damage, or else loses only what wasn't safely on disk" {
  (safe_count, flip) = (each(1, 5), each<u8>(1, 0x20, 0x80))
  text = record_of(entries, safe_count)
  for at in 0..text.size {
    var changed = copy text
    changed[at] ^= flip
    whole_entries = text[..at].count(byte => byte == '\n') - 2
    if whole_entries < safe_count {
      expect contents_for(changed, plans, none) fails Unusable { .. }
    } else {
      expect contents_for(changed, plans, none).ledger.all_series() == series_after(whole_entries)
    }
  }
}

test "a line that's removed or moved is damage" {
  var lines = record_of(entries, 5).split('\n').map(line => copy line)
  if each(false, true) { lines.swap(4, 5) } else { _ = lines.remove(4) }
  expect contents_for(lines.join("\n"), plans, none) fails Unusable {
    problem: "the record is damaged",
  }
}

test "an entry that no run could have written is damage, though its checksum is right" {
  expect contents_for(record_of(entries[1..], each(0, 4)), plans, none) fails Unusable {
    problem: "the record is damaged",
  }
}

test "other files aren't records" {
  expect contents_for(each("", "kept\n", "demag record 2 "), plans, none) fails Unusable {
    problem: "it isn't a record",
  }
}

fn problem_with(rows: Str, max_firings: MaxFirings? = none) -> Text {
  _ = contents_for(
    sample,
    plan.parse("specimen,steps,stop_below\n{rows}"),
    max_firings,
  ) catch Unusable(e) {
    return e.problem
  }

  "none"
}

test problem_with {
  " a , 100  200 ,0\n\nb,100,6"     => "none"
  "a,100 200,\nb,100,7"             => "the plan for b differs from the record's"
  "a,100 200 300,\nb,100,7"         => "the plan for b differs from the record's"
  "a,100 150 200 300,\nb,100 200,6" => "none"
  "a,100 300,\nb,100,7"             => "the plan for a differs from the record's"
  "a,200,\nb,50 100,6"              => "the plan for a differs from the record's"
  "a,50 100 200,\nb,100,7"          => "a step added for a has to be above 100 C, since it may have had that much heat"
  "b,100,6\na,100 200,"             => "the plans have b where the record has a"
  "A,100 200,\nb,100,6"             => "the plans have A where the record has a"
  "a,100 200,"                      => "the record has b, which the plans don't"
  "a,100 200,\nb,100,6\nc,100,"     => "the plans have c, which the record doesn't"
}

expect problem_with("a,100 200,\nb,100,6", 4) == "its --max-firings is 3, and not 4"
