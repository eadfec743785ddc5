// Runs with no record: their loads, readings, log, report and exit code.
import server/scenarios { Peers, run_command, write_file }
import ./fake_controllers { FakeControllers }
import ./helpers {
  command, expect_run, heading, start_until, two_specimen_report, with_plans, with_two_specimens,
}

with scenarios, Peers = FakeControllers {}

test "a run logs each reading, and reports each series" {
  with_two_specimens(() => {
    result = run_command(command())
    expect result.exit_code == 0 and result.stdout == two_specimen_report
    expect result.stderr.lines().sorted() == [
      `"A" at 100 C: 1 7 -900`,
      `"A" at 700 C: 1 7 -300`,
      `"A" goes in the oven for 100 C`,
      `"A" goes in the oven for 700 C`,
      `"B" at 100 C: 2 7 -900`,
      `"B" goes in the oven for 100 C`,
      "oven: the load for 100 C cooled in zero field",
      "oven: the load for 700 C cooled in zero field",
    ]
    expect Peers.load_bodies()
      == [`{"celsius":100,"specimens":["A","B"]}`, `{"celsius":700,"specimens":["A"]}`]
  })
}

test "loads are as large as the oven says, with the names as they were written"
    with Peers = FakeControllers { capacity: 3 } {
  with_two_specimens(() => {
    write_file("plans.csv", "specimen,steps\nd,100\nC,100\nb é,100\nA,100\n")
    result = run_command(command())
    expect result.exit_code == 0
    expect result.stdout.lines().map(line => line.cut(',').0) == ["specimen", "d", "C", "b é", "A"]
    expect Peers.load_bodies()
      == [`{"celsius":100,"specimens":["d","C","b é"]}`, `{"celsius":100,"specimens":["A"]}`]
  })
}

test "a second run isn't given the answers to the first one's jobs" {
  with_two_specimens(() => {
    for _ in 0..2 {
      Peers.cooled_to = Map()  // These are fresh specimens with the same names.
      expect run_command(command()).stdout == two_specimen_report
    }

    expect Peers.loads.size == 4 and Peers.measurements.size == 6
  })
}

test "after a kill, the log has all the heat so far, and each reading that was taken" {
  with_two_specimens(() => {
    process = start_until("", 250ms * each(1..20))
    process.signal(:kill)
    _ = process.wait_for_exit(1s)

    log = process.stderr().lines().map(line => copy line)
    for name, celsius in Peers.cooled_to {
      expect log.has("\"{name}\" goes in the oven for {celsius} C")
    }

    readings: List<Text> = [
      `"A" at 100 C: 1 7 -900`,
      `"B" at 100 C: 2 7 -900`,
      `"A" at 700 C: 1 7 -300`,
    ]
    expect log.filter(line => line.contains(" at ")) == readings[..Peers.readings_given]
  })
}

test "whatever call fails, a run that starts does each job once" {
  with_two_specimens(() => {
    arguments = command()
    result = simulate(except: [:crash, :power_loss], () => run_command(arguments))
    if result.stderr.contains("isn't ready") or result.stderr.starts_with(`demag: "plans.csv": `) {
      expect result.exit_code == 2 and Peers.loads.is_empty()
      return
    }

    expect Peers.loads.size == 2 and Peers.measurements.size == 3
    if result.stderr.contains("demag: the report is incomplete: ") {
      expect result.exit_code == 3 and two_specimen_report.starts_with(result.stdout)
    } else {
      expect result.exit_code == 0 and result.stdout == two_specimen_report
    }
  })
}

// Specimens that don't finish

test "a voided specimen makes the exit code 1"
    with Peers = FakeControllers { first_outcomes: ["stray_field"] } {
  with_two_specimens(() => {
    result = run_command(command("--max-firings 1"))
    expect result.exit_code == 1
    expect result.stderr.ends_with("demag: 2 of 2 specimens didn't finish\n")
    expect result.stdout == heading + """
      A,100,1,,,,,voided: it cooled in a stray field
      B,100,1,,,,,voided: it cooled in a stray field

      """
  })
}

test "a specimen that isn't heated counts as unfinished too"
    with Peers = FakeControllers { capacity: 1, first_outcomes: ["overheated"] } {
  with_two_specimens(() => {
    result = run_command(command())
    expect result.exit_code == 1
    expect result.stderr.ends_with("demag: 2 of 2 specimens didn't finish\n")
    expect result.stdout == heading + """
      A,100,1,,,,,voided: the oven overheated
      B,100,0,,,,,not heated

      """
  })
}

test "one specimen that can't be read is counted, and the other finishes"
    with Peers = FakeControllers { unreadable_tries: 3 } {
  with_two_specimens(() => {
    result = run_command(command())
    expect result.exit_code == 1
    expect result.stderr.ends_with("demag: 1 of 2 specimens didn't finish\n")
    expect result.stdout == heading + """
      A,100,1,,,,,voided: the magnetometer couldn't read it
      B,100,1,2,7,-900,900,demagnetized

      """
  })
}

test "a specimen is heated to one step three times, unless --max-firings says otherwise"
    with Peers = FakeControllers { first_outcomes: List.filled(20, "stray_field") } {
  with_two_specimens(() => {
    (option, firings) = each(("", 3), ("--max-firings 5", 5))
    expect run_command(command(option)).stdout == heading + """
      A,100,{firings},,,,,voided: it cooled in a stray field
      B,100,{firings},,,,,voided: it cooled in a stray field

      """
    expect Peers.loads.size == firings
  })
}

// Odd readings

test "a reading with a fraction is rounded, and the run goes on"
    with Peers = FakeControllers {
      first_readings: [`"x":1234.5,"y":0,"z":0`],
      readings_differ: true,
    } {
  with_plans("a,100 200,\nb,100 200,\nc,100 200,", () => {
    log = expect_run("", 0, [
      "a,100,1,1235,0,0,1235,measured",
      "a,200,1,33,7,-800,800,complete",
      "b,100,1,34,7,-900,900,measured",
      "b,200,1,34,7,-800,800,complete",
      "c,100,1,35,7,-900,900,measured",
      "c,200,1,35,7,-800,800,complete",
    ])
    expect log.lines().has(`"a" at 100 C: 1235 0 0`)
  })
}

// The first reading is weaker than 5 as it was sent.
test "the log, the moment and stop_below all go by the rounded components"
    with Peers = FakeControllers {
      first_readings: [
        `"x":2.5,"y":-3.5,"z":-0.4`,
        `"x":0.49999999999999999999,"y":2.4e0,"z":-25E-1`,
      ],
    } {
  with_plans("a,100 200,5", () => {
    log = expect_run("", 0, [
      "a,100,1,3,-4,0,5,measured",
      "a,200,1,0,2,-3,3,demagnetized",
    ])
    expect log.lines().filter(line => line.contains(" at "))
      == [`"a" at 100 C: 3 -4 0`, `"a" at 200 C: 0 2 -3`]
  })
}

test "a reading that's out of range as sent, or lacks a component, uses up a try"
    with Peers = FakeControllers {
      first_readings: [
        `"x":1000000000.4,"y":0,"z":0`,
        `"x":1,"y":2`,
        `"x":-999999999.5,"y":0,"z":0`,
      ],
    } {
  with_plans("a,100,", () => {
    _ = expect_run("", 0, ["a,100,1,-1000000000,0,0,1000000000,complete"])
    expect Peers.measurements.size == 3
  })
}

test "a component that's never a number voids only its own specimen"
    with Peers = FakeControllers {
      first_readings: List.filled(3, `"x":null,"y":0,"z":0`) + [`"x":3,"y":4,"z":0`],
    } {
  with_plans("a,100,\nb,100,", () => {
    _ = expect_run("", 1, [
      "a,100,1,,,,,voided: the magnetometer couldn't read it",
      "b,100,1,3,4,0,5,complete",
    ])
  })
}
