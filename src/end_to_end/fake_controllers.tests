// Fakes of the two controllers. They remember each job from run to run, and fail the test if a
// specimen gets heat or a measurement that it mustn't.
import server/scenarios { FakeResponse, PeerRequest, Peers }

pub data Job { body: Text, ends: MonotonicTime, reply: Text }

// A job finishes by itself, by default between its first request and its second.
pub shared type FakeControllers {
  // How the oven behaves.
  pub capacity: Int = 2,
  pub load_time: Duration = 750ms,
  pub first_outcomes: List<Text> = [],          // The other loads cool in zero field.
  pub max_loads: Int? = none,                   // It refuses to start any more.
  pub refuses_all: Bool = false,                // It even refuses to say how a load went.
  pub botches_starts: Bool = false,             // It answers 500 to a request that starts a load.
  pub first_refusals: List<FakeResponse> = [],  // The other refusals are 409s.

  // How the magnetometer behaves.
  pub measuring_time: Duration = 750ms,
  pub is_stuck: Bool = false,           // It only answers `working`.
  pub unreadable_tries: Int = 0,        // The other measurements are read.
  pub first_readings: List<Text> = [],  // These replace the usual x, y and z.
  pub readings_differ: Bool = false,    // Otherwise the usual reading is 3, 4, 0.

  // What has happened.
  pub loads: Map<Text, Job> = Map(),
  pub measurements: Map<Text, Job> = Map(),
  pub refusals_given: Int = 0,
  pub readings_given: Int = 0,
  pub cooled_to: Map<Text, Int> = Map(),
}

const max_celsius = 700
const working = `{"state":"working"}`
const busy = FakeResponse { status: 409 }

pub FakeControllers is Peers {
  fn respond(edit self, request: PeerRequest) -> FakeResponse {
    match [request.peer] + request.route {
      ["oven", "GET", "oven"] => FakeResponse {
        body: "\{\"capacity\":{@capacity},\"max_celsius\":{max_celsius}\}",
      }
      ["oven", "PUT", "oven", "loads", id] => @put_load(id, request)
      ["magnetometer", "GET", "magnetometer"] => FakeResponse {}
      ["magnetometer", "PUT", "magnetometer", "measurements", id] => @put_measurement(id, request)
      else => FakeResponse { status: 404 }
    }
  }
}

// The body of the request for each load that started, in order.
pub fn FakeControllers.load_bodies(self) -> List<Text> { @loads.values().map(job => job.body) }

fn FakeControllers.put_load(edit self, id: Str, request: PeerRequest) -> FakeResponse {
  if @refuses_all { return @refuse_load() }
  if not @loads.has(id) {
    if not is_idle(@loads) or @max_loads == @loads.size { return @refuse_load() }
    @start_load(id, request)
    if @botches_starts { return FakeResponse { status: 500 } }
  }

  FakeResponse { body: @loads[id].reply_to(request) }
}

fn FakeControllers.refuse_load(edit self) -> FakeResponse {
  @refusals_given += 1
  @first_refusals.get(@refusals_given - 1) else busy
}

fn FakeControllers.start_load(edit self, id: Str, request: PeerRequest) {
  outcome = copy @first_outcomes.get(@loads.size) else "zero_field"
  celsius = request.int_at("celsius")
  expect request.int_at("specimens.size") <= @capacity
  for at in 0..request.int_at("specimens.size") {
    name = request.text_at("specimens.{at}")
    expect celsius > (@cooled_to.get(name) else 0)
    if outcome == "zero_field" { @cooled_to[name] = celsius }
    if outcome == "overheated" { @cooled_to[name] = max_celsius }
  }

  @loads[id] = Job.new(request, @load_time, "\{\"state\":\"{outcome}\"\}")
}

fn FakeControllers.put_measurement(edit self, id: Str, request: PeerRequest) -> FakeResponse {
  if @is_stuck { return FakeResponse { body: working } }
  if not @measurements.has(id) {
    if not is_idle(@measurements) { return busy }
    @start_measurement(id, request)
  }

  body = @measurements[id].reply_to(request)
  if body.contains(`"read"`) { @readings_given += 1 }
  FakeResponse { body }
}

fn FakeControllers.start_measurement(edit self, id: Str, request: PeerRequest) {
  usual = @usual_reading(request.text_at("specimen"))
  reply = if @measurements.size < @unreadable_tries {
    `{"state":"unreadable"}`
  } else {
    "\{\"state\":\"read\",{@first_readings.get(@measurements.size) else usual}\}"
  }

  @measurements[id] = Job.new(request, @measuring_time, reply)
}

// If readings differ, each shows its specimen, its step and its axes: x is 1 for A and 2 for B, y
// is 7, and z fades with heat.
fn FakeControllers.usual_reading(self, name: Str) -> Text {
  celsius = @cooled_to.get(name) else panic("it hasn't cooled in zero field")
  if not @readings_differ { return `"x":3,"y":4,"z":0` }
  "\"x\":{name[0] - 'A' + 1},\"y\":7,\"z\":{celsius - 1000}"
}

fn is_idle(jobs: Map<Text, Job>) -> Bool { jobs.all((_, job) => job.ends <= Clock.monotonic()) }

fn Job.new(request: PeerRequest, time: Duration, reply: Str) -> Job {
  Job { body: request.body, ends: Clock.monotonic() + time, reply }
}

fn Job.reply_to(self, request: PeerRequest) -> Text {
  expect request.body == @body
  if Clock.monotonic() < @ends { working } else { @reply }
}
