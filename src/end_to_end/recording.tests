// These tests run the real main with a record, against devices that remember each job from run to
// run, and that fail the test if a specimen gets heat that it mustn't.
import tasks
import server/scenarios {
  Peers, checkpoint, power_loss, read_file, run_command, set_disk_fault, set_peer, wait, write_file,
}
import ./fake_controllers { FakeControllers }
import ./helpers {
  change_plans, command, completed, expect_recorded_run, expect_refused, expect_shown, finished,
  four_plans, kill_at, measured, not_heated, not_measured, record, refusal, report_of, resume, show,
  start_until, unconfirmed, unconfirmed_pair, unheated_pair, unmeasured_pair, with_plans,
}

with scenarios, Peers = FakeControllers {}

test "a record can be shown at each stage of its run, which goes on undisturbed" {
  with_plans("a,100 200,", () => {
    process = start_until(record, 1500ms)
    expect_shown(1, not_measured)
    wait(1s)
    expect_shown(1, unconfirmed)
    expect process.wait_for_exit(1m) == 0 and process.stdout() == report_of(finished)
    expect_shown(0, finished)
  })
}

test "a record that exists is kept" {
  with_plans("a,100 200,", () => {
    write_file("site.rec", "kept\n")
    expect_refused(command(record), `"site.rec": it already exists`)
  })
}

test "a run that can't start leaves no record" {
  with_plans("a,701,", () => {
    arguments = command(record)
    expect run_command(arguments).stderr.contains("the oven only reaches 700 C")

    device = each("oven", "magnetometer")
    set_peer(device, :down)
    result = run_command(arguments)
    expect result.exit_code == 2 and result.stderr.contains("the {device} isn't ready")
    expect_refused(show, `"site.rec": no such file or folder`)
  })
}

test "nothing is heated if the record can't be created" {
  with_plans("a,100,", () => {
    result = run_command(command("--record lost/site.rec"))
    expect result.exit_code == 2 and result.stderr.contains("lost/site.rec")

    set_disk_fault(each(:full, :error, :error_after(1)))
    refused = run_command(command(record))
    expect refused.exit_code == 2 and refused.stderr.contains("site.rec")
    expect read_file("site.rec") is none and Peers.loads.is_empty()
  })
}

test "only --show can do without the devices' addresses" {
  with_plans("a,100,", () => {
    options = each("", record)
    expect_refused("plans.csv {options}", "--oven is needed (see --help)")
    expect_refused("plans.csv --oven x {options}", "--magnetometer is needed (see --help)")
  })
}

test "after an overheat, only the sound specimen is heated"
    with Peers = FakeControllers { first_outcomes: ["overheated"] } {
  with_plans("a,100 200,\nb,100 200,\nc,100 200,", () => {
    voided: List<Text> = [
      "a,100,1,,,,,voided: the oven overheated",
      "b,100,1,,,,,voided: the oven overheated",
    ]
    expect_recorded_run(record, 1, voided + ["c,100,0,,,,,not heated"])
    for _ in 0..2 {
      expect_recorded_run(
        resume,
        1,
        voided + ["c,100,1,3,4,0,5,measured", "c,200,1,3,4,0,5,complete"],
      )
      expect Peers.load_bodies()[1..]
        == [`{"celsius":100,"specimens":["c"]}`, `{"celsius":200,"specimens":["c"]}`]
      expect Peers.measurements.size == 2
    }
  })
}

test "a load that was under way at a kill is asked about, and not started again" {
  with_plans("a,100 200,", () => {
    kill_at(record, 2500ms)  // The second load is under way.
    expect_shown(1, unconfirmed)
    expect_recorded_run(resume, 0, finished)
    expect Peers.loads.size == 2 and Peers.measurements.size == 2
  })
}

test "an unconfirmed load stays held through any number of 409s, until the oven says how it went"
    with Peers = FakeControllers { first_outcomes: ["zero_field", "overheated"] } {
  with_plans("a,100 200,", () => {
    kill_at(record, 2500ms)  // The second load is under way.
    Peers.refuses_all = true
    expect_recorded_run("{resume} --oven-timeout 2s", 1, unconfirmed)
    Peers.refuses_all = false
    expect_recorded_run(resume, 1, [measured, "a,200,1,,,,,voided: the oven overheated"])
  })
}

test "an unreadable specimen gets three fresh tries, and no more heat" {
  Peers.unreadable_tries = 5
  with_plans("a,100 200,", () => {
    expect_recorded_run(record, 1, ["a,100,1,,,,,held: the magnetometer couldn't read it"])
    expect_recorded_run(resume, 0, finished)
    expect Peers.loads.size == 2
  })
}

test "a resumed run that stops before its fresh tries are done says so" {
  Peers.unreadable_tries = 9
  with_plans("a,100 200,", () => {
    expect run_command(command(record)).exit_code == 1
    process = start_until(resume, 1500ms)
    process.signal(:term)
    expect process.wait_for_exit(1s) == 143 and process.stdout() == report_of(not_measured)
    expect_shown(1, not_measured)
  })
}

test "firings add up across runs, to the record's limit"
    with Peers = FakeControllers { first_outcomes: List.filled(9, "stray_field"), max_loads: 1 } {
  with_plans("a,100,", () => {
    expect_recorded_run("{record} --max-firings 4 --oven-timeout 2s", 1, [
      "a,100,1,,,,,held: it cooled in a stray field",
    ])
    for arguments in [command(resume), show] {
      expect_refused("{arguments} --max-firings 3", `"site.rec": its --max-firings is 4, and not 3`)
      change_plans("a,150,")
      expect_refused(arguments, `"site.rec": the plan for a differs from the record's`)
      write_file("plans.csv", "Steps, specimen\n 100 ,a\n")
    }

    Peers.max_loads = none
    expect_recorded_run(resume + each("", " --max-firings 4"), 1, [
      "a,100,4,,,,,voided: it cooled in a stray field",
    ])
    expect Peers.loads.size == 4
  })
}

test "a record that's in use can't be resumed" {
  with_plans("a,100 200,", () => {
    process = start_until(record, 1500ms)
    expect_refused(command(resume), `"site.rec": another run is using it`)
    expect process.wait_for_exit(1m) == 0 and process.stdout() == report_of(finished)
  })
}

test "a file that's missing, damaged or no record at all is refused" {
  with_plans("a,100 200,", () => {
    arguments = each(command(resume), show)
    expect_refused(arguments, `"site.rec": no such file or folder`)

    expect_recorded_run(record, 0, finished)
    whole = read_file("site.rec") else panic("the run has a record")
    without_last_line = whole.trim().cut_last('\n').0 + "\n"
    for damaged in [whole.replace("200,", "300,"), without_last_line] {
      write_file("site.rec", damaged)
      expect_refused(arguments, `"site.rec": the record is damaged`)
    }

    for other in ["", report_of(finished)] {
      write_file("site.rec", other)
      expect_refused(arguments, `"site.rec": it isn't a record`)
    }
  })
}

test "an oven that's too small for the unconfirmed load is refused" {
  with_plans("a,100,\nb,100,", () => {
    kill_at(record, 500ms)

    Peers.capacity = 1
    (earlier, since) = (read_file("site.rec"), checkpoint())
    expect run_command(command(resume))
      == refusal("the record's unconfirmed load has 2 specimens, but the oven only holds 1")
    expect read_file("site.rec") == earlier and since.outgoing_calls("PUT").is_empty()
  })
}

test "no two of the three options go together" {
  with_plans("a,100,", () => {
    options = each("--record a --resume b", "--record a --show b", "--resume a --show b")
    expect_refused(
      command(options),
      "only one of --record, --resume and --show can be given (see --help)",
    )
  })
}

const two_plans = "a,100 200,\nb,200,"

const true_rows: List<Text> = [
  "a,100,2,33,7,-900,900,measured",
  "a,200,1,33,7,-800,800,complete",
  "b,200,1,34,7,-800,800,complete",
]

fn with_a_reheat(story: fn()) {
  (Peers.first_outcomes, Peers.readings_differ) = (["stray_field"], true)
  with_plans(two_plans, story)
}

// Does what a technician would after trouble, and expects the report of a run that had none.
fn expect_recovery() {
  has_record = read_file("site.rec") is not none
  expect has_record or Peers.loads.is_empty()
  expect_recorded_run(if has_record { resume } else { record }, 0, true_rows)
  expect Peers.loads.size == 3

  power_loss()
  expect_shown(0, true_rows)
}

test "whatever fails in a new run, it can be finished" {
  with_a_reheat(() => {
    arguments = command(record)
    result = simulate(() => run_command(arguments))
    if result.exit_code == 2 { expect Peers.loads.is_empty() }
    expect_recovery()
  })
}

test "whatever fails in a resumed run, it can be finished" {
  with_a_reheat(() => {
    kill_at(record, each(500ms, 2500ms))

    arguments = command(resume)
    _ = simulate(() => run_command(arguments))
    expect_recovery()
  })
}

test "a run can be stopped again and again, at any moment and in any way" {
  with_a_reheat(() => {
    (time, way) = (250ms + 500ms * each(0..12), each("signal", "kill", "power"))
    for options in [record, resume, resume] {
      process = start_until(options, time)
      match way {
        "signal" => process.signal(:term)
        "kill" => process.signal(:kill)
        else => power_loss()
      }

      expect process.wait_for_exit(1s) is not none
      if way == "signal" { expect run_command(show).stdout == process.stdout() }
    }

    expect_recovery()
  })
}

test "of several runs that start at once on one record, only one heats at a time" {
  with_a_reheat(() => {
    commands = [command(record), command(record), command(resume), command(resume)]
    wait(1s)  // Otherwise a run could ask the fake devices before they're listening.
    results = simulate(only: [], () => tasks.map(commands, arguments => run_command(arguments)))
    expect results.count(result => result.exit_code == 0) == 1
    expect results.all(
      result => result.exit_code == 0
        or (result.exit_code == 2 and result.stderr.contains("site.rec"))
    )
    expect_recovery()
  })
}

test "a resumed record is locked too, and two that race for it don't both run" {
  with_a_reheat(() => {
    kill_at(record, 500ms)

    commands = [command(resume), command(resume), show]
    results = simulate(only: [], () => tasks.map(commands, arguments => run_command(arguments)))
    expect results.map(result => result.exit_code).sorted() == [0, 1, 2]
    expect_recovery()
  })
}

fn expect_plans_refused(rows: Str, problem: Str) {
  change_plans(rows)
  for arguments in [command(resume), show] { expect_refused(arguments, "\"site.rec\": {problem}") }
}

const differs = "the plan for a differs from the record's"

test "a complete specimen goes on to added steps, and the record then has those" {
  with_plans("a,100 200,", () => {
    expect_recorded_run(record, 0, finished)

    earlier = read_file("site.rec")
    change_plans("a,100 200 720,")
    expect run_command(command(resume))
      == refusal("a has a step of 720 C, but the oven only reaches 700 C")
    expect read_file("site.rec") == earlier

    change_plans("a,100 200 300,")
    expect_shown(1, [measured, "a,200,1,3,4,0,5,measured", "a,300,0,,,,,not heated"])
    expect_recorded_run(resume, 0, [
      measured,
      "a,200,1,3,4,0,5,measured",
      "a,300,1,3,4,0,5,complete",
    ])
    expect Peers.loads.size == 3
    expect_plans_refused("a,100 200,", differs)

    change_plans("a,100 200 300 400,")
    expect_recorded_run(resume, 0, completed("a", [100, 200, 300, 400]))
    expect Peers.loads.size == 4
  })
}

test "a step can go in before one whose load never started, and loads are shared as usual"
    with Peers = FakeControllers { max_loads: 1 } {
  with_plans("a,100 300,\nb,100 300,", () => {
    expect_recorded_run("{record} --oven-timeout 2s", 1, [
      measured,
      "a,300,0,,,,,not heated",
      "b,100,1,3,4,0,5,measured",
      "b,300,0,,,,,not heated",
    ])

    Peers.max_loads = none
    change_plans("a,100 200 300,\nb,100 300,")
    expect_recorded_run(resume, 0, completed("a", [100, 200, 300]) + completed("b", [100, 300]))
    expect Peers.load_bodies()[1..]
      == [`{"celsius":200,"specimens":["a"]}`, `{"celsius":300,"specimens":["a","b"]}`]
  })
}

test "a run with added steps asks about an unconfirmed load, and can be killed in its turn" {
  with_plans("a,100 200,", () => {
    kill_at(record, 2500ms)  // The second load is under way.
    change_plans("a,100 200 300,")
    kill_at(resume, 2500ms)
    expect_shown(1, [
      measured,
      "a,200,1,3,4,0,5,measured",
      "a,300,1,,,,,held: the oven didn't confirm the load",
    ])

    expect_recorded_run(resume, 0, completed("a", [100, 200, 300]))
    expect Peers.loads.size == 3
  })
}

test "a specimen that's held for a stray field is reheated before its added step"
    with Peers = FakeControllers { first_outcomes: ["stray_field"], max_loads: 1 } {
  with_plans("a,100,", () => {
    expect_recorded_run("{record} --max-firings 4 --oven-timeout 2s", 1, [
      "a,100,1,,,,,held: it cooled in a stray field",
    ])

    Peers.max_loads = none
    change_plans("a,100 200,")
    expect_recorded_run(resume, 0, ["a,100,2,3,4,0,5,measured", "a,200,1,3,4,0,5,complete"])
  })
}

fn too_late(celsius: Int) -> Text {
  "a step added for a has to be above {celsius} C, since it may have had that much heat"
}

test "a step is refused if it's cooler than a load that the specimen may have been in" {
  with_plans("a,100 200,", () => {
    kill_at(record, each(2500ms, 3500ms, 5s))  // It's unconfirmed, not measured or complete.
    expect_plans_refused(each("a,100 150 200 300,", "a,50 100 200,"), too_late(200))
  })
}

test "demagnetized and voided specimens stay so, wherever they gain steps"
    with Peers = FakeControllers { first_outcomes: ["zero_field", "overheated"] } {
  with_plans("a,100 200,6\nb,200,", () => {
    rows: List<Text> = ["a,100,1,3,4,0,5,demagnetized", "b,200,1,,,,,voided: the oven overheated"]
    expect_recorded_run(record, 1, rows)

    change_plans("a,50 100 200 300,6\nb,100 200 300,")
    expect_recorded_run(resume, 1, rows)
    expect Peers.loads.size == 2
    expect_plans_refused("a,100 200 300,6\nb,100 200 300,", differs)
  })
}

test "a run that can't start doesn't give the record its added steps" {
  with_plans("a,100 200,", () => {
    expect_recorded_run(record, 0, finished)
    earlier = read_file("site.rec")
    change_plans("a,100 200 300,")

    device = each("oven", "magnetometer")
    set_peer(device, :down)
    result = run_command(command(resume))
    expect (result.exit_code, result.stdout) == (2, "")
    expect result.stderr.contains("the {device} isn't ready") and read_file("site.rec") == earlier

    change_plans("a,100 200,")
    expect_shown(0, finished)
  })
}

test "the record has the added steps before any load starts" {
  with_plans("a,100 200,", () => {
    kill_at(record, 2500ms)  // The second load is under way.
    Peers.refuses_all = true
    change_plans("a,100 200 300,")
    _ = start_until(resume, 500ms)
    power_loss()
    expect_plans_refused("a,100 200,", differs)
  })
}

test "whatever fails in a run that adds steps, it can be finished with those" {
  with_a_reheat(() => {
    change_plans("a,100,\nb,200,")
    kill_at(record, each(500ms, 2500ms, 1m))

    change_plans(two_plans)
    arguments = command(resume)
    _ = simulate(() => run_command(arguments))
    expect_recorded_run(resume, 0, true_rows)
    power_loss()
    expect_shown(0, true_rows)
  })
}

// In these, the first run is killed between the line that allows an added step and its next load.
fn expect_steps_survive(plans: Str, exit_code: Int, rows: [Text]) {
  change_plans(plans)
  arguments = command(resume)
  _ = simulate(() => run_command(arguments))
  expect_recorded_run(resume, exit_code, rows)
}

test "whatever fails, a step that's added before a load that never started is still taken"
    with Peers = FakeControllers { max_loads: 1 } {
  with_plans("a,100,\nb,100,\nc,200,", () => {
    kill_at("{record} --oven-timeout 1s", 2500ms)
    Peers.max_loads = none
    rows = completed("a", [100]) + completed("b", [100]) + completed("c", [150, 200])
    expect_steps_survive("a,100,\nb,100,\nc,150 200,", 0, rows)
  })
}

test "whatever fails, a step that's added behind a demagnetized specimen is still taken" {
  with_plans("a,100,6\nb,100,", () => {
    kill_at(record, 2500ms)
    rows = ["a,100,1,3,4,0,5,demagnetized"] + completed("b", [100])
    expect_steps_survive("a,50 100,6\nb,100,", 0, rows)
  })
}

test "whatever fails, a step that's added behind a voided specimen is still taken"
    with Peers = FakeControllers { first_outcomes: ["zero_field", "overheated"] } {
  with_plans("a,100,\nb,100,\nc,200,", () => {
    kill_at(record, 2500ms)
    voided = "c,200,1,,,,,voided: the oven overheated"
    rows = completed("a", [100]) + completed("b", [100]) + [voided]
    expect_steps_survive("a,100,\nb,100,\nc,150 200,", 1, rows)
  })
}

// These were written before steps could be added.
const finished_record = [
  `demag record 1 000000000000039f 8664b41d`,
  `9ee422f0 {"max_firings":3,"plans":[{"name":"basalt-1","steps":[500,580],"stop_below":0},{"name":"basalt-2","steps":[500,580],"stop_below":10},{"name":"basalt-3","steps":[500,580],"stop_below":0}]}`,
  `679cb02d {"load":{"job":"4980e258-e02b-4a0b-a9f9-83ee0856a521","celsius":500,"specimens":["basalt-1","basalt-2","basalt-3"]}}`,
  `5cd3e37a {"outcome":"zero_field"}`,
  `66f6eff6 {"reading":{"specimen":"basalt-1","moment":{"x":300,"y":400,"z":0}}}`,
  `49719436 {"reading":{"specimen":"basalt-2","moment":{"x":3,"y":4,"z":0}}}`,
  `39c504fb {"reading":{"specimen":"basalt-3","moment":{"x":30,"y":40,"z":0}}}`,
  `b59e83d5 {"load":{"job":"4980e258-e02b-4a0b-a9f9-83ee0856a522","celsius":580,"specimens":["basalt-1","basalt-3"]}}`,
  `5656e8f6 {"outcome":"zero_field"}`,
  `30b3712a {"reading":{"specimen":"basalt-1","moment":{"x":120,"y":160,"z":0}}}`,
  `8664b41d {"reading":{"specimen":"basalt-3","moment":{"x":6,"y":8,"z":0}}}`,
  "",
].join("\n")

const begun_record = [
  `demag record 1 0000000000000198 517c3bc1`,
  `25de0499 {"max_firings":3,"plans":[{"name":"basalt-1","steps":[400,500,600],"stop_below":0},{"name":"basalt-2","steps":[400,500,600],"stop_below":0}]}`,
  `f8bcb3ce {"load":{"job":"4980e258-e02b-4a0b-a9f9-83ee0856a521","celsius":400,"specimens":["basalt-1"]}}`,
  `5a461068 {"outcome":"zero_field"}`,
  `517c3bc1 {"reading":{"specimen":"basalt-1","moment":{"x":300,"y":400,"z":0}}}`,
  "",
].join("\n")

const troubled_record = [
  `demag record 1 00000000000001ef ed740f86`,
  `4dbb44fa {"max_firings":3,"plans":[{"name":"basalt-1","steps":[100,200],"stop_below":0},{"name":"basalt-2","steps":[100,200],"stop_below":0}]}`,
  `f089c8f4 {"load":{"job":"4980e258-e02b-4a0b-a9f9-83ee0856a521","celsius":100,"specimens":["basalt-1"]}}`,
  `efdfae55 {"outcome":"zero_field"}`,
  `66ceb81d {"unreadable":"basalt-1"}`,
  `6824de80 {"load":{"job":"4980e258-e02b-4a0b-a9f9-83ee0856a522","celsius":100,"specimens":["basalt-2"]}}`,
  `ed740f86 {"outcome":"overheated"}`,
  "",
].join("\n")

fn with_record(text: Str, rows: Str, story: fn()) {
  with_plans(rows, () => {
    write_file("site.rec", text)
    story()
  })
}

test "an old record is shown with steps added at the end" {
  with_record(
    finished_record,
    "basalt-1,500 580 620 650 680,\nbasalt-2,500 580,10\nbasalt-3,500 580,",
    () => {
      expect_shown(1, [
        "basalt-1,500,1,300,400,0,500,measured",
        "basalt-1,580,1,120,160,0,200,measured",
        "basalt-1,620,0,,,,,not heated",
        "basalt-2,500,1,3,4,0,5,demagnetized",
        "basalt-3,500,1,30,40,0,50,measured",
        "basalt-3,580,1,6,8,0,10,complete",
      ])
    },
  )
}

test "an old record is still finished if only a demagnetized specimen gains a step" {
  with_record(
    finished_record,
    "basalt-1,500 580,\nbasalt-2,500 580 620,10\nbasalt-3,500 580,",
    () => {
      expect_shown(0, [
        "basalt-1,500,1,300,400,0,500,measured",
        "basalt-1,580,1,120,160,0,200,complete",
        "basalt-2,500,1,3,4,0,5,demagnetized",
        "basalt-3,500,1,30,40,0,50,measured",
        "basalt-3,580,1,6,8,0,10,complete",
      ])
    },
  )
}

test "an old record is shown with steps added before those that are due" {
  with_record(begun_record, "basalt-1,400 450 500 550 600,\nbasalt-2,400 500 550 600,", () => {
    expect_shown(1, [
      "basalt-1,400,1,300,400,0,500,measured",
      "basalt-1,450,0,,,,,not heated",
      "basalt-2,400,0,,,,,not heated",
    ])
  })
}

test "an old record's held and voided specimens are shown as they were" {
  with_record(troubled_record, "basalt-1,100 200 300,\nbasalt-2,100 200 300,", () => {
    expect_shown(1, [
      "basalt-1,100,1,,,,,held: the magnetometer couldn't read it",
      "basalt-2,100,1,,,,,voided: the oven overheated",
    ])
  })
}

test "an old record is left as it was if the oven is down, and takes added steps once it's up" {
  with_record(
    finished_record,
    "basalt-1,500 580 620 650 680,\nbasalt-2,500 580,10\nbasalt-3,500 580,",
    () => {
      arguments = command(resume)
      set_peer("oven", :down)
      refused = run_command(arguments)
      expect (refused.exit_code, refused.stdout) == (2, "")
      expect refused.stderr.contains("oven isn't ready")

      others: List<Text> = [
        "basalt-2,500,1,3,4,0,5,demagnetized",
        "basalt-3,500,1,30,40,0,50,measured",
        "basalt-3,580,1,6,8,0,10,complete",
      ]
      first: List<Text> = ["basalt-1,500,1,300,400,0,500,measured"]
      change_plans("basalt-1,500 580,\nbasalt-2,500 580,10\nbasalt-3,500 580,")
      expect_shown(0, first + ["basalt-1,580,1,120,160,0,200,complete"] + others)

      set_peer("oven", :ok)
      change_plans("basalt-1,500 580 620 650 680,\nbasalt-2,500 580,10\nbasalt-3,500 580,")
      gained = ["basalt-1,580,1,120,160,0,200,measured"] + completed("basalt-1", [620, 650, 680])
      expect_recorded_run(resume, 0, first + gained + others)
    },
  )
}

test "an altered step or limit is refused by name, after a specimen that only gained steps" {
  (text, rows) = each(
    (begun_record, "basalt-1,400 500 600 650,\nbasalt-2,400 550 600 650,"),
    (finished_record, "basalt-1,500 580 620 650 680,\nbasalt-2,500 580 620,4\nbasalt-3,500 580,"),
  )
  with_record(text, rows, () => {
    expect_plans_refused(rows, "the plan for basalt-2 differs from the record's")
  })
}

// These are what runs leave when they stop before a load that the oven hasn't taken.
const stopped_record = [
  `demag record 1 0000000000000184 3343db8b`,
  `ba3c985f {"max_firings":3,"plans":[{"name":"a","steps":[100,200],"stop_below":0}]}`,
  `1419fc89 {"load":{"job":"j1","celsius":100,"specimens":["a"]}}`,
  `d422c399 {"outcome":"zero_field"}`,
  `a97f6d41 {"reading":{"specimen":"a","moment":{"x":3,"y":4,"z":0}}}`,
  `fa77ef7e {"load":{"job":"j2","celsius":200,"specimens":["a"]}}`,
  `3343db8b {"outcome":"never_started"}`,
  "",
].join("\n")

const given_up_record = [
  `demag record 1 00000000000001d3 2e833700`,
  `471080ce {"max_firings":3,"plans":[{"name":"a","steps":[100,200],"stop_below":0},{"name":"b","steps":[100,200],"stop_below":0},{"name":"c","steps":[100,200],"stop_below":0},{"name":"d","steps":[100,200],"stop_below":0}]}`,
  `00ed4120 {"load":{"job":"j1","celsius":100,"specimens":["a","b"]}}`,
  `06871e18 {"outcome":"zero_field"}`,
  `8ffe4bf4 {"load":{"job":"j2","celsius":100,"specimens":["c","d"]}}`,
  `2e833700 {"outcome":"never_started"}`,
  "",
].join("\n")

const twice_stopped_record = [
  `demag record 1 00000000000001c1 f69a3902`,
  `471080ce {"max_firings":3,"plans":[{"name":"a","steps":[100,200],"stop_below":0},{"name":"b","steps":[100,200],"stop_below":0},{"name":"c","steps":[100,200],"stop_below":0},{"name":"d","steps":[100,200],"stop_below":0}]}`,
  `00ed4120 {"load":{"job":"j1","celsius":100,"specimens":["a","b"]}}`,
  `06871e18 {"outcome":"zero_field"}`,
  `8ffe4bf4 {"load":{"job":"j2","celsius":100,"specimens":["c","d"]}}`,
  `f69a3902 "resumed"`,
  "",
].join("\n")

test "a load that never started leaves its step unheated, and room for a cooler one" {
  with_record(stopped_record, "a,100 200,", () => {
    expect_shown(1, not_heated)
    change_plans("a,100 150 200,")
    expect_shown(1, [measured, "a,150,0,,,,,not heated"])
  })
}

test "a waiting load is shown as never started, unless an earlier run left it unconfirmed" {
  with_record(given_up_record, four_plans, () => {
    expect_shown(1, unmeasured_pair + unheated_pair)
    write_file("site.rec", twice_stopped_record)
    expect_shown(1, unmeasured_pair + unconfirmed_pair)
  })
}
