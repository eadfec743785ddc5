// The real devices, whose controllers speak the HTTP protocol in README.md.
import error
import json { Json }
import web
import ./devices { Magnetometer, Measurement, Oven, Status }
import ./plan { Celsius }
import ./rack { Capacity, Load }
import ./specimen { Component, Firing, Vector, max_component }

pub type OvenController { api: web.Client }

pub data OvenLimits is Json { capacity: Capacity, max_celsius: Celsius }
data LoadRequest is Json { celsius: Celsius, specimens: List<Text> }
type LoadState = working | zero_field | stray_field | overheated
data LoadReply is Json { state: LoadState }

pub fn OvenController.new(url: Url) -> OvenController {
  OvenController { api: web.Client { site: web.site(url) } }
}

pub fn OvenController.limits(self) -> OvenLimits { @api.get_json<OvenLimits>("/oven") }

pub OvenController is Oven {
  fn fire(self, job: Str, load: Load) -> Oven.fire {
    claim before put<LoadReply>(_, _, body) {
      json.try_decode<LoadRequest>(body) is some(sent)
        and sent.celsius == load.step
        and sent.specimens == load.specimens
    }

    claim if result is :ok(:finished(:zero_field)) {
      last put<LoadReply> returned reply and reply.state is :zero_field
    }

    // A stray field leads to more heat, and an overheated load has to stop the oven.
    claim (result is :ok(:finished(:stray_field)))
      == (last put<LoadReply> returned reply and reply.state is :stray_field)
    claim (result is :ok(:finished(:overheated)))
      == (last put<LoadReply> returned reply and reply.state is :overheated)

    // The oven is only taken to be busy after a 409, and if no try at this call can have reached it
    // unanswered.
    claim if result is :ok(:busy(_)) {
      (any put<LoadReply>(_, _, _) failed e { e.code == "409" })
        and every web.Http.send(_, _, _) returned answer { web.outcome_of(answer).denies_effect() }
    }

    body = json.encode(LoadRequest { celsius: load.step, specimens: load.specimens })
    reply = put<LoadReply>(@api, "/oven/loads/{job}", body) catch e {
      return :ok(failure_status(e))
    }

    :ok(firing_status(reply.state))
  }
}

table firing_status(state: LoadState) -> Status<Firing> {
  :working     => :working
  :zero_field  => :finished(:zero_field)
  :stray_field => :finished(:stray_field)
  :overheated  => :finished(:overheated)
}

pub type MagnetometerController { api: web.Client }

data MeasurementRequest is Json { specimen: Text }
type MeasurementState = working | unreadable | read(RawVector)
MeasurementState is Json { tag = :member("state") }

// A component may be missing or be any value at all, and the reply still ends its job.
data RawVector { x: json.RawJson?, y: json.RawJson?, z: json.RawJson? }

pub fn MagnetometerController.new(url: Url) -> MagnetometerController {
  MagnetometerController { api: web.Client { site: web.site(url) } }
}

pub fn MagnetometerController.check_ready(self) { _ = @api.get("/magnetometer") }

pub MagnetometerController is Magnetometer {
  fn measure(self, job: Str, name: Str) -> Magnetometer.measure {
    claim before put<MeasurementState>(_, _, body) {
      json.try_decode<MeasurementRequest>(body) == MeasurementRequest { specimen: name }
    }

    // Once the magnetometer has read a specimen, the run never waits for a better reply.
    claim if last put<MeasurementState> returned :read(_) { result is :ok(:finished(_)) }

    // Any three numbers in range are taken, and no others are.
    claim (result is :ok(:finished(:read(_))))
      == (last put<MeasurementState> returned :read(raw)
        and is_in_range(raw.x)
        and is_in_range(raw.y)
        and is_in_range(raw.z))

    // A reading is within a half of each number that was sent, on that number's own axis.
    claim if result is :ok(:finished(:read(moment))) {
      last put<MeasurementState> returned :read(raw)
        and is_within_half(raw.x, moment.x)
        and is_within_half(raw.y, moment.y)
        and is_within_half(raw.z, moment.z)
    }

    body = json.encode(MeasurementRequest { specimen: name })
    state = put<MeasurementState>(@api, "/magnetometer/measurements/{job}", body) catch e {
      return :ok(failure_status(e))
    }

    :ok(measurement_status(state))
  }
}

fn measurement_status(state: MeasurementState) -> Status<Measurement> {
  match state {
    :working => :working
    :unreadable => :finished(:unreadable)
    :read(raw) =>
      :finished(if vector_of(raw) is some(moment) { :read(moment) } else { :unreadable })
  }
}

fn vector_of(raw: RawVector) -> Vector? {
  Vector { x: try component_of(raw.x), y: try component_of(raw.y), z: try component_of(raw.z) }
}

spec fn is_in_range(sent: json.RawJson?) -> Bool {
  number_in(sent) is some(number)
    and compare_halves(number, -2 * max_component) is some(0 | 1)
    and compare_halves(number, 2 * max_component) is some(-1 | 0)
}

// At either end of the range, the number is on its inner side.
spec fn is_within_half(sent: json.RawJson?, whole: Component) -> Bool {
  number_in(sent) is some(number)
    and compare_halves(number, max(2 * whole - 1, -2 * max_component)) != -1
    and compare_halves(number, min(2 * whole + 1, 2 * max_component)) != 1
}

// Rounds to the nearest whole number, with halves away from zero. Returns none unless what was sent
// is a number in range.
fn component_of(sent: json.RawJson?) -> Component? {
  number = try number_in(sent)
  if compare_halves(number, -2 * max_component) is not some(0 | 1) { return none }
  if compare_halves(number, 2 * max_component) is not some(-1 | 0) { return none }

  // A float would take 0.49999999999999999999 for a half, so this searches by exact comparisons.
  above_lowest = (2 * max_component).partition_point(at => rounds_above(number, at - max_component))
  above_lowest - max_component
}

fn rounds_above(number: json.Number, whole: Component) -> Bool {
  order = compare_halves(number, 2 * whole + 1)
  order == 1 or (order == 0 and whole >= 0)
}

fn number_in(sent: json.RawJson?) -> json.Number? {
  number = try json.Number.of(try sent?.text())

  // One that's too small for a float rounds to 0, and its exponent may be too long to compare.
  if number.float() == 0.0 { json.Number.from_int(0) } else { number }
}

type Halves = Int where -2 * max_component <= it <= 2 * max_component + 1

// Compares the number with `halves` / 2, and returns -1, 0 or 1. Returns none only if the number's
// exponent has over 15 digits.
fn compare_halves(number: json.Number, halves: Halves) -> Int? {
  number.compare(try json.Number.of("{5 * halves}e-1"))
}

fn put<T: Json + Owned>(api: web.Client, path: Url, body: Str) -> T {
  api.request(path, web.Request { method: "PUT", body: :json(body) }).parse_json<T>()
}

// The client repeats a request by itself if the device hangs up, so a 409 may follow a try that
// started the job.
fn failure_status<T>(e: error.Error) -> Status<T> {
  reason = e.operator_message()
  if e.code == "409" and e.had_no_effect() { :busy(reason) } else { :unavailable(reason) }
}
