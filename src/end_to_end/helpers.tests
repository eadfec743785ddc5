// What the tests of the whole command share. They run the real main on a simulated machine, with
// its plans in plans.csv and any record in site.rec.
import server/scenarios {
  CommandResult, HostProcess, Peers, checkpoint, peer_address, read_file, run_command,
  start_command, wait, write_file,
}
import /src/main
import ./fake_controllers { FakeControllers }

with scenarios, Peers = FakeControllers {}

// The machine and its plans

fn plans_of(rows: Str) -> Text { "specimen,steps,stop_below\n{rows}\n" }

pub fn with_plans(rows: Str, story: fn()) {
  scenarios.run(main.main, autostart: false, files: [("plans.csv", plans_of(rows))], story)
}

pub fn change_plans(rows: Str) { write_file("plans.csv", plans_of(rows)) }

// With no trouble, these give `two_specimen_report`.
pub fn with_two_specimens(story: fn()) {
  Peers.readings_differ = true
  with_plans("A,100 700,\nB,100 700,950", story)
}

// These take two loads at each step.
pub const four_plans = "a,100 200,\nb,100 200,\nc,100 200,\nd,100 200,"

// Reports

pub const heading = "specimen,celsius,firings,x,y,z,moment,outcome\n"

pub const two_specimen_report = heading + """
  A,100,1,1,7,-900,900,measured
  A,700,1,1,7,-300,300,complete
  B,100,1,2,7,-900,900,demagnetized

  """

pub fn report_of(rows: [Text]) -> Text { "{heading}{rows.join("\n")}\n" }

pub fn rows_for(names: Str, rest: Str) -> List<Text> { names.words().map(name => "{name},{rest}") }

// The rows of a specimen that has been read at each of these steps, and has no more.
pub fn completed(name: Str, steps: [Int]) -> List<Text> {
  steps.map(step => {
    outcome = if step == steps.last() { "complete" } else { "measured" }
    "{name},{step},1,3,4,0,5,{outcome}"
  })
}

// The plan "a,100 200," goes through these. Its first load ends at 1 s, its reading at 2 s, and its
// second load at 3 s.
pub const not_measured: List<Text> = ["a,100,1,,,,,held: the run stopped before it was measured"]
pub const measured = "a,100,1,3,4,0,5,measured"
pub const not_heated: List<Text> = [measured, "a,200,0,,,,,not heated"]
pub const unconfirmed: List<Text> = [measured, "a,200,1,,,,,held: the oven didn't confirm the load"]
pub const finished: List<Text> = [measured, "a,200,1,3,4,0,5,complete"]

// These are for the first two loads of `four_plans`.
pub const unmeasured_pair =
  rows_for("a b", "100,1,,,,,held: the run stopped before it was measured")

pub const unheated_pair = rows_for("c d", "100,0,,,,,not heated")
pub const unconfirmed_pair = rows_for("c d", "100,1,,,,,held: the oven didn't confirm the load")

// Runs

pub const record = "--record site.rec"
pub const resume = "--resume site.rec"
pub const show = "plans.csv --show site.rec"

pub fn command(options: Str = "") -> Text {
  "plans.csv --oven {peer_address("oven")} --magnetometer {peer_address("magnetometer")} {options}"
}

pub fn start_until(options: Str, time: Duration) -> HostProcess {
  process = start_command(command(options))
  wait(time)
  process
}

pub fn kill_at(options: Str, time: Duration) {
  process = start_until(options, time)
  process.signal(:kill)
  _ = process.wait_for_exit(1s)
}

// Checks that the run ends within a minute, and returns its log.
pub fn expect_run(options: Str, exit_code: Int, rows: [Text]) -> Text {
  start = Clock.monotonic()
  result = run_command(command(options))
  expect (result.exit_code, result.stdout) == (exit_code, report_of(rows))
  expect Clock.monotonic() - start <= 1m
  result.stderr
}

// Checks too that no device was asked, and that the record is as it was.
pub fn expect_shown(exit_code: Int, rows: [Text]) {
  (earlier, since) = (read_file("site.rec"), checkpoint())
  shown = run_command(show)
  expect (shown.exit_code, shown.stdout) == (exit_code, report_of(rows))
  expect read_file("site.rec") == earlier and since.outgoing_calls("GET").is_empty()
}

// The record has to show just what the run reported.
pub fn expect_recorded_run(options: Str, exit_code: Int, rows: [Text]) {
  _ = expect_run(options, exit_code, rows)
  expect_shown(exit_code, rows)
}

pub fn refusal(message: Str) -> CommandResult {
  CommandResult { exit_code: 2, stderr: "demag: {message}\n" }
}

// Checks too that no device was asked, and that the record is as it was.
pub fn expect_refused(arguments: Str, message: Str) {
  (earlier, since) = (read_file("site.rec"), checkpoint())
  expect run_command(arguments) == refusal(message)
  expect read_file("site.rec") == earlier and since.outgoing_calls("GET").is_empty()
}

pub fn expect_plans_refused(rows: Str, problem: Str) {
  change_plans(rows)
  for arguments in [command(resume), show] { expect_refused(arguments, "\"site.rec\": {problem}") }
}

// Generated inputs

pub type Seconds = Int where 0 <= it <= 8
pub type FewLoads = Int where 0 <= it <= 3
