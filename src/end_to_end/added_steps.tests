// Runs that are resumed with steps added to their plans.
import server/scenarios { Peers, power_loss, read_file, run_command, set_peer }
import ./fake_controllers { FakeControllers }
import ./helpers {
  change_plans, command, completed, expect_plans_refused, expect_recorded_run, expect_shown,
  finished, kill_at, measured, record, refusal, resume, start_until, with_plans,
}

with scenarios, Peers = FakeControllers {}

const differs = "the plan for a differs from the record's"

fn too_late(celsius: Int) -> Text {
  "a step added for a has to be above {celsius} C, since it may have had that much heat"
}

test "a complete specimen goes on to added steps, and the record then has those" {
  with_plans("a,100 200,", () => {
    expect_recorded_run(record, 0, finished)

    earlier = read_file("site.rec")
    change_plans("a,100 200 720,")
    expect run_command(command(resume))
      == refusal("a has a step of 720 C, but the oven only reaches 700 C")
    expect read_file("site.rec") == earlier

    change_plans("a,100 200 300,")
    expect_shown(1, [measured, "a,200,1,3,4,0,5,measured", "a,300,0,,,,,not heated"])
    expect_recorded_run(resume, 0, [
      measured,
      "a,200,1,3,4,0,5,measured",
      "a,300,1,3,4,0,5,complete",
    ])
    expect Peers.loads.size == 3
    expect_plans_refused("a,100 200,", differs)

    change_plans("a,100 200 300 400,")
    expect_recorded_run(resume, 0, completed("a", [100, 200, 300, 400]))
    expect Peers.loads.size == 4
  })
}

test "a step can go in before one whose load never started, and loads are shared as usual"
    with Peers = FakeControllers { max_loads: 1 } {
  with_plans("a,100 300,\nb,100 300,", () => {
    expect_recorded_run("{record} --oven-timeout 2s", 1, [
      measured,
      "a,300,0,,,,,not heated",
      "b,100,1,3,4,0,5,measured",
      "b,300,0,,,,,not heated",
    ])

    Peers.max_loads = none
    change_plans("a,100 200 300,\nb,100 300,")
    expect_recorded_run(resume, 0, completed("a", [100, 200, 300]) + completed("b", [100, 300]))
    expect Peers.load_bodies()[1..]
      == [`{"celsius":200,"specimens":["a"]}`, `{"celsius":300,"specimens":["a","b"]}`]
  })
}

test "a run with added steps asks about an unconfirmed load, and can be killed in its turn" {
  with_plans("a,100 200,", () => {
    kill_at(record, 2500ms)  // The second load is under way.
    change_plans("a,100 200 300,")
    kill_at(resume, 2500ms)
    expect_shown(1, [
      measured,
      "a,200,1,3,4,0,5,measured",
      "a,300,1,,,,,held: the oven didn't confirm the load",
    ])

    expect_recorded_run(resume, 0, completed("a", [100, 200, 300]))
    expect Peers.loads.size == 3
  })
}

test "a specimen that's held for a stray field is reheated before its added step"
    with Peers = FakeControllers { first_outcomes: ["stray_field"], max_loads: 1 } {
  with_plans("a,100,", () => {
    expect_recorded_run("{record} --max-firings 4 --oven-timeout 2s", 1, [
      "a,100,1,,,,,held: it cooled in a stray field",
    ])

    Peers.max_loads = none
    change_plans("a,100 200,")
    expect_recorded_run(resume, 0, ["a,100,2,3,4,0,5,measured", "a,200,1,3,4,0,5,complete"])
  })
}

test "a step is refused if it's cooler than a load that the specimen may have been in" {
  with_plans("a,100 200,", () => {
    kill_at(record, each(2500ms, 3500ms, 5s))  // It's unconfirmed, not measured or complete.
    expect_plans_refused(each("a,100 150 200 300,", "a,50 100 200,"), too_late(200))
  })
}

test "demagnetized and voided specimens stay so, wherever they gain steps"
    with Peers = FakeControllers { first_outcomes: ["zero_field", "overheated"] } {
  with_plans("a,100 200,6\nb,200,", () => {
    rows: List<Text> = ["a,100,1,3,4,0,5,demagnetized", "b,200,1,,,,,voided: the oven overheated"]
    expect_recorded_run(record, 1, rows)

    change_plans("a,50 100 200 300,6\nb,100 200 300,")
    expect_recorded_run(resume, 1, rows)
    expect Peers.loads.size == 2
    expect_plans_refused("a,100 200 300,6\nb,100 200 300,", differs)
  })
}

test "a run that can't start doesn't give the record its added steps" {
  with_plans("a,100 200,", () => {
    expect_recorded_run(record, 0, finished)
    earlier = read_file("site.rec")
    change_plans("a,100 200 300,")

    device = each("oven", "magnetometer")
    set_peer(device, :down)
    result = run_command(command(resume))
    expect (result.exit_code, result.stdout) == (2, "")
    expect result.stderr.contains("the {device} isn't ready") and read_file("site.rec") == earlier

    change_plans("a,100 200,")
    expect_shown(0, finished)
  })
}

test "the record has the added steps before any load starts" {
  with_plans("a,100 200,", () => {
    kill_at(record, 2500ms)  // The second load is under way.
    Peers.refuses_all = true
    change_plans("a,100 200 300,")
    _ = start_until(resume, 500ms)
    power_loss()
    expect_plans_refused("a,100 200,", differs)
  })
}
