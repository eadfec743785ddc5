// The real devices, whose controllers speak the HTTP protocol in README.md.
import json { Json }
import web
import ./devices { Magnetometer, Measurement, Oven, Status }
import ./plan { Celsius }
import ./rack { Capacity, Load }
import ./specimen { Component, Firing, Vector, max_component }

pub type OvenController { api: web.Client }

pub data OvenLimits is Json { capacity: Capacity, max_celsius: Celsius }
data LoadRequest is Json { celsius: Celsius, specimens: List<Text> }
type LoadState = working | zero_field | stray_field | overheated
data LoadReply is Json { state: LoadState }

pub fn OvenController.new(url: Url) -> OvenController {
  OvenController { api: web.Client { site: web.site(url) } }
}

pub fn OvenController.limits(self) -> OvenLimits { @api.get_json<OvenLimits>("/oven") }

pub OvenController is Oven {
  fn fire(self, job: Str, load: Load) -> Oven.fire {
    claim before put<LoadReply>(_, _, body) {
      json.try_decode<LoadRequest>(body) is some(sent)
        and sent.celsius == load.step
        and sent.specimens == load.specimens
    }

    claim if result is :ok(:finished(:zero_field)) {
      last put<LoadReply> returned reply and reply.state is :zero_field
    }

    // A stray field leads to more heat, and an overheated load has to stop the oven.
    claim (result is :ok(:finished(:stray_field)))
      == (last put<LoadReply> returned reply and reply.state is :stray_field)
    claim (result is :ok(:finished(:overheated)))
      == (last put<LoadReply> returned reply and reply.state is :overheated)

    body = json.encode(LoadRequest { celsius: load.step, specimens: load.specimens })
    reply = put<LoadReply>(@api, "/oven/loads/{job}", body) catch e {
      return :ok(:unavailable(e.operator_message()))
    }

    :ok(firing_status(reply.state))
  }
}

table firing_status(state: LoadState) -> Status<Firing> {
  :working     => :working
  :zero_field  => :finished(:zero_field)
  :stray_field => :finished(:stray_field)
  :overheated  => :finished(:overheated)
}

pub type MagnetometerController { api: web.Client }

data MeasurementRequest is Json { specimen: Text }
type MeasurementState = working | unreadable | read(RawVector)
MeasurementState is Json { tag = :member("state") }

// An overloaded magnetometer may send more than an Int holds.
data RawVector { x: json.Number, y: json.Number, z: json.Number }

pub fn MagnetometerController.new(url: Url) -> MagnetometerController {
  MagnetometerController { api: web.Client { site: web.site(url) } }
}

pub fn MagnetometerController.check_ready(self) { _ = @api.get("/magnetometer") }

pub MagnetometerController is Magnetometer {
  fn measure(self, job: Str, name: Str) -> Magnetometer.measure {
    claim before put<MeasurementState>(_, _, body) {
      json.try_decode<MeasurementRequest>(body) == MeasurementRequest { specimen: name }
    }

    // Once the magnetometer has read a specimen, the run never waits for a better reply.
    claim if last put<MeasurementState> returned :read(_) { result is :ok(:finished(_)) }

    // A reading has the three numbers that were sent, each on its own axis.
    claim if result is :ok(:finished(:read(moment))) {
      last put<MeasurementState> returned :read(raw)
        and raw.x.compare(json.Number.from_int(moment.x)) == 0
        and raw.y.compare(json.Number.from_int(moment.y)) == 0
        and raw.z.compare(json.Number.from_int(moment.z)) == 0
    }

    body = json.encode(MeasurementRequest { specimen: name })
    state = put<MeasurementState>(@api, "/magnetometer/measurements/{job}", body) catch e {
      return :ok(:unavailable(e.operator_message()))
    }

    :ok(measurement_status(state))
  }
}

fn measurement_status(state: MeasurementState) -> Status<Measurement> {
  match state {
    :working => :working
    :unreadable => :finished(:unreadable)
    :read(raw) => reading_status(raw)
  }
}

fn reading_status(raw: RawVector) -> Status<Measurement> {
  if vector_of(raw) is some(moment) {
    :finished(:read(moment))
  } else if is_overload(raw.x) or is_overload(raw.y) or is_overload(raw.z) {
    :finished(:unreadable)
  } else {
    :unavailable("a reading has to be in whole numbers")
  }
}

fn vector_of(raw: RawVector) -> Vector? {
  Vector { x: try component_of(raw.x), y: try component_of(raw.y), z: try component_of(raw.z) }
}

// Unlike `number.int()` and `json.decode`, this accepts 2.00 and 2e3. A float may have been
// rounded, so the exact comparison decides.
fn component_of(number: json.Number) -> Component? {
  whole = try number.float()?.to_int(-max_component, max_component)
  if number.compare(json.Number.from_int(whole)) == 0 { whole } else { none }
}

fn is_overload(number: json.Number) -> Bool {
  number.float() is none  // Its exponent may be too long to compare.
    or number.compare(json.Number.from_int(max_component)) == 1
    or number.compare(json.Number.from_int(-max_component)) == -1
}

fn put<T: Json + Owned>(api: web.Client, path: Url, body: Str) -> T {
  api.request(path, web.Request { method: "PUT", body: :json(body) }).parse_json<T>()
}
