// A record's form on disk, which README.md describes: a header, and then lines that are only ever
// added to.
//
// The header says how much is safely on disk. A crash can only tear what comes after that, so any
// flaw before it is damage, and so is a file that ends there too soon.
must only panic explicitly

import crc
import json { Json }
import ./ledger { Entry, Ledger, all_extend }
import ./plan { Plan }
import ./specimen { MaxFirings }

const signature = "demag record 1"
pub const header_size = signature.size + 27

// The first line. Each later one is an Entry.
data Setup { max_firings: MaxFirings, plans: List<Plan> }
Setup is Json { is_saved = true }

// The end of a line, and the checksum of all the JSON up to there.
pub data Mark { size: Size = header_size, checksum: u32 = 0 }

// The header of a record that's safely on disk up to this mark.
pub fn Mark.header(self) -> Text { "{signature} {@size.hex(16)} {@checksum.hex(8)}\n" }

// Returns the entry's line, and moves past it.
pub fn Mark.add(edit self, entry: Entry) -> List<u8> { @add_line(json.encode(entry)) }

fn Mark.add_line(edit self, body: [u8]) -> List<u8> {
  @checksum = crc.crc32(@checksum, body)
  line = concat(["{@checksum.hex(8)} ", body, "\n"])
  @size = Size.of(@size + line.size) else panic("no disk holds a record that large")
  line
}

// Returns the JSON of the line that starts here and moves past it, unless that line is flawed.
fn Mark.read_line(edit self, text: [u8]) -> Text? {
  rest = try text.slice(@size, text.size)
  body = try rest.cut('\n').0.cut(' ').1?.utf8()
  var next = self
  if not rest.starts_with(next.add_line(body)) { return none }
  self = next
  body
}

// A record of a run that has heated nothing yet.
pub fn new(plans: [Plan], max_firings: MaxFirings) -> List<u8> {
  var end = Mark {}
  line = end.add_line(json.encode(Setup { max_firings, plans }))
  concat([end.header(), line])
}

pub fn has_signature(text: [u8]) -> Bool { text.starts_with("{signature} ") }

// `unsynced` has the whole lines that the header doesn't count. A crash left anything past `end`.
pub data Contents {
  ledger: Ledger,
  has_added_steps: Bool,  // The ledger has steps that the text doesn't yet.
  unsynced: List<u8>,
  end: Mark,
}

// Why a record can't be used for this run.
pub data Unusable { problem: Text }

// Reads a record for a run with these plans, which may add steps to the record's. If `max_firings`
// is none, the record's applies.
pub fn contents_for(text: [u8], plans: [Plan], max_firings: MaxFirings?) -> Contents {
  claim if succeeds {
    result.ledger.plans == plans
      and (max_firings is none or result.ledger.max_firings == max_firings)
      and last json.try_decode<Setup> returned some(setup)
      and all_extend(plans, setup.plans)
      and setup.max_firings == result.ledger.max_firings
  }

  lines = read_lines(text)
  var ledgers = replay(lines)
  has_added_steps = plans != ledgers.latest.plans
  ledgers.add_steps(plans) catch e { fail Unusable { problem: e.problem } }
  check_max_firings(ledgers.latest.max_firings, max_firings)

  unsynced = text.slice(lines.safe_end.size, lines.end.size)
    else panic("those lines were read from the text")
  Contents { ledger: ledgers.latest, has_added_steps, unsynced, end: lines.end }
}

// The JSON of a record's whole lines. The header counts the safe ones.
data Lines { safe: List<Text>, safe_end: Mark, unsynced: List<Text>, end: Mark }

fn read_lines(text: [u8]) -> Lines {
  if not has_signature(text) { fail Unusable { problem: "it isn't a record" } }

  var safe = List<Text>(), safe_end = Mark {}
  while not text.starts_with(safe_end.header()) {
    safe.push(safe_end.read_line(text) else fail damage())
  }

  var unsynced = List<Text>(), end = safe_end
  while end.read_line(text) is some(body) { unsynced.push(body) }

  Lines { safe, safe_end, unsynced, end }
}

data Ledgers {
  latest: Ledger,
  after_crash: Ledger?,  // What's left if the unsynced lines are lost, if there are any.
}

fn replay(lines: Lines) -> Ledgers {
  setup = json.try_decode<Setup>(lines.safe.first() else fail damage()) else fail damage()
  if plan.repeats_a_name(setup.plans) { fail damage() }

  var ledger = Ledger.new(setup.plans, setup.max_firings)
  add_entries(edit ledger, lines.safe[1..])
  after_crash = if lines.unsynced.is_empty() { none } else { copy ledger }
  add_entries(edit ledger, lines.unsynced)
  Ledgers { latest: ledger, after_crash }
}

fn add_entries(edit ledger: Ledger, bodies: [Text]) {
  for body in bodies {
    invariant all_extend(ledger.plans, old ledger.plans)

    ledger.add(json.try_decode<Entry>(body) else fail damage()) catch _ { fail damage() }
  }
}

// Plans that are taken now have to be taken after a crash too.
fn Ledgers.add_steps(edit self, plans: [Plan]) {
  @latest.add_steps(plans)
  if edit @after_crash is some(earlier) { earlier.add_steps(plans) }
}

fn check_max_firings(recorded: MaxFirings, option: MaxFirings?) {
  if option is some(given) and given != recorded {
    fail Unusable { problem: "its --max-firings is {recorded}, and not {given}" }
  }
}

fn damage() -> Unusable { Unusable { problem: "the record is damaged" } }
