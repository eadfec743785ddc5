// These tests run the real main on a simulated machine, against fakes of the two controllers.
import server/scenarios {
  CommandResult, FakeResponse, PeerRequest, Peers, peer_address, run_command, set_peer,
  start_command, wait, write_file,
}

// A job finishes at its second call. A specimen's moment is 1000 less its temperature.
shared type Controllers {
  first_load_state: Text = "zero_field",
  load_states: Map<Text, Text> = Map(),
  loads: List<Text> = [],
  measurements: Set<Text> = Set(),
  temperatures: Map<Text, Int> = Map(),
}

Controllers is Peers {
  fn respond(edit self, request: PeerRequest) -> FakeResponse {
    match [request.peer] + request.route {
      ["oven", "GET", "oven"] => FakeResponse { body: `{"capacity":2,"max_celsius":700}` }
      ["oven", "PUT", "oven", "loads", job] => @fire(job, request)
      ["magnetometer", "GET", "magnetometer"] => FakeResponse {}
      ["magnetometer", "PUT", "magnetometer", "measurements", job] => @measure(job, request)
      else => FakeResponse { status: 404 }
    }
  }
}

const working = FakeResponse { body: `{"state":"working"}` }

fn Controllers.fire(edit self, job: Str, request: PeerRequest) -> FakeResponse {
  if @load_states.get(job) is some(state) {
    return FakeResponse { body: "\{\"state\":\"{state}\"\}" }
  }

  @load_states[job] = if @loads.is_empty() { @first_load_state } else { "zero_field" }
  @loads.push(request.body)
  for at in 0..request.int_at("specimens.size") {
    @temperatures[request.text_at("specimens.{at}")] = request.int_at("celsius")
  }

  working
}

fn Controllers.measure(edit self, job: Str, request: PeerRequest) -> FakeResponse {
  if @measurements.add(job) { return working }
  z = 1000 - @temperatures[request.text_at("specimen")]
  FakeResponse { body: "\{\"state\":\"read\",\"x\":0,\"y\":0,\"z\":{-z}\}" }
}

with Peers = Controllers {}

const plans = "specimen,steps,stop_below\nA,100 700,\nB,100 700,950\n"
const heading = "specimen,celsius,firings,x,y,z,moment,outcome\n"
const full_report = heading + """
  A,100,1,0,0,-900,900,measured
  A,700,1,0,0,-300,300,complete
  B,100,1,0,0,-900,900,demagnetized

  """

fn with_lab(story: fn()) {
  scenarios.run(main, autostart: false, files: [("plans.csv", plans)], story)
}

fn arguments() -> Text {
  "plans.csv --oven {peer_address("oven")} --magnetometer {peer_address("magnetometer")}"
}

test "a run logs each reading, and reports each series" with scenarios {
  with_lab(() => {
    result = run_command(arguments())
    expect result.exit_code == 0 and result.stdout == full_report
    expect result.stderr.lines().sorted() == [
      `"A" at 100 C: 0 0 -900`,
      `"A" at 700 C: 0 0 -300`,
      `"A" goes in the oven for 100 C`,
      `"A" goes in the oven for 700 C`,
      `"B" at 100 C: 0 0 -900`,
      `"B" goes in the oven for 100 C`,
      "oven: the load for 100 C cooled in zero field",
      "oven: the load for 700 C cooled in zero field",
    ]
    expect Peers.loads
      == [`{"celsius":100,"specimens":["A","B"]}`, `{"celsius":700,"specimens":["A"]}`]
  })
}

test "a voided specimen makes the exit code 1"
    with scenarios, Peers = Controllers { first_load_state: "stray_field" } {
  with_lab(() => {
    result = run_command("{arguments()} --max-firings 1")
    expect result.exit_code == 1
    expect result.stderr.ends_with("demag: 2 of 2 specimens didn't finish\n")
    expect result.stdout == heading + """
      A,100,1,,,,,voided: it cooled in a stray field
      B,100,1,,,,,voided: it cooled in a stray field

      """
  })
}

test "whatever call fails, a run that starts does each job once" with scenarios {
  with_lab(() => {
    command = arguments()
    result = simulate(except: [:crash, :power_loss], () => run_command(command))
    if result.stderr.contains("isn't ready") or result.stderr.starts_with(`demag: "plans.csv": `) {
      expect result.exit_code == 2 and Peers.loads.is_empty()
      return
    }

    expect Peers.loads.size == 2 and Peers.measurements.size == 3
    if result.stderr.contains("demag: the report is incomplete: ") {
      expect result.exit_code == 3 and full_report.starts_with(result.stdout)
    } else {
      expect result.exit_code == 0 and result.stdout == full_report
    }
  })
}

test "Ctrl-C voids what's in the oven, and still reports the readings so far" with scenarios {
  with_lab(() => {
    process = start_command(arguments())
    wait(3500ms)
    process.signal(:int)
    expect process.wait_for_exit(1s) == 130
    expect process.stdout() == heading + """
      A,100,1,0,0,-900,900,measured
      A,700,1,,,,,voided: the oven didn't confirm the load
      B,100,1,0,0,-900,900,demagnetized

      """
  })
}

test "SIGTERM voids what's waiting to be measured, and nothing more is heated" with scenarios {
  with_lab(() => {
    process = start_command(arguments())
    wait(2500ms)
    process.signal(:term)
    expect process.wait_for_exit(1s) == 143
    expect process.stdout() == heading + """
      A,100,1,0,0,-900,900,measured
      A,700,0,,,,,not heated
      B,100,1,,,,,voided: the run stopped before it was measured

      """
    expect Peers.loads.size == 1
  })
}

fn refusal(message: Str) -> CommandResult {
  CommandResult { exit_code: 2, stderr: "demag: {message}\n" }
}

test "nothing is heated if the plans are wrong" with scenarios {
  with_lab(() => {
    expect run_command("no-{arguments()}") == refusal(`"no-plans.csv": no such file or folder`)

    write_file("plans.csv", "specimen,steps\nA,200 100\n")
    expect run_command(arguments())
      == refusal("line 2: each step has to be hotter than the one before")

    write_file("plans.csv", "specimen,steps\nA,100\nB,100 701\n")
    expect run_command(arguments())
      == refusal("B has a step of 701 C, but the oven only reaches 700 C")
    expect Peers.loads.is_empty()
  })
}

test "nothing is heated unless both devices are ready" with scenarios {
  with_lab(() => {
    expect run_command("plans.csv --oven hot --magnetometer cold") == refusal("--oven isn't a URL")

    command = arguments()
    device = each("oven", "magnetometer")
    set_peer(device, :status(503))
    result = run_command(command)
    expect result.exit_code == 2 and result.stderr.starts_with("demag: the {device} isn't ready: ")
    expect Peers.loads.is_empty()
  })
}
