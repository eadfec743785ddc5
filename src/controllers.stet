// The real devices, whose controllers speak the HTTP protocol in README.md.
import json { Json }
import web
import ./devices { Magnetometer, Measurement, Oven, Status }
import ./plan { Celsius }
import ./rack { Capacity, Load }
import ./specimen { Component, Firing, Vector }

pub type OvenController { api: web.Client }

pub data OvenLimits is Json { capacity: Capacity, max_celsius: Celsius }
data LoadRequest is Json { celsius: Celsius, specimens: List<Text> }
type LoadState = working | zero_field | stray_field | overheated
data LoadReply is Json { state: LoadState }

pub fn OvenController.new(url: Url) -> OvenController {
  OvenController { api: web.Client { site: web.site(url) } }
}

pub fn OvenController.limits(self) -> OvenLimits { @api.get_json<OvenLimits>("/oven") }

pub OvenController is Oven {
  fn fire(self, job: Str, load: Load) -> Oven.fire {
    body = json.encode(LoadRequest { celsius: load.step, specimens: load.specimens })
    reply = put<LoadReply>(@api, "/oven/loads/{job}", body) catch e {
      return :ok(:unavailable(e.operator_message()))
    }

    :ok(firing_status(reply.state))
  }
}

table firing_status(state: LoadState) -> Status<Firing> {
  :working     => :working
  :zero_field  => :finished(:zero_field)
  :stray_field => :finished(:stray_field)
  :overheated  => :finished(:overheated)
}

pub type MagnetometerController { api: web.Client }

data MeasurementRequest is Json { specimen: Text }
type MeasurementState = working | unreadable | read(RawVector)
data RawVector { x: Int, y: Int, z: Int }
MeasurementState is Json { tag = :member("state") }

pub fn MagnetometerController.new(url: Url) -> MagnetometerController {
  MagnetometerController { api: web.Client { site: web.site(url) } }
}

pub fn MagnetometerController.check_ready(self) { _ = @api.get("/magnetometer") }

pub MagnetometerController is Magnetometer {
  fn measure(self, job: Str, name: Str) -> Magnetometer.measure {
    body = json.encode(MeasurementRequest { specimen: name })
    state = put<MeasurementState>(@api, "/magnetometer/measurements/{job}", body) catch e {
      return :ok(:unavailable(e.operator_message()))
    }

    :ok(measurement_status(state))
  }
}

fn measurement_status(state: MeasurementState) -> Status<Measurement> {
  match state {
    :working => :working
    :unreadable => :finished(:unreadable)
    :read(raw) => :finished(if in_range(raw) is some(moment) { :read(moment) } else { :unreadable })
  }
}

fn in_range(raw: RawVector) -> Vector? {
  Vector { x: try Component.of(raw.x), y: try Component.of(raw.y), z: try Component.of(raw.z) }
}

fn put<T: Json + Owned>(api: web.Client, path: Url, body: Str) -> T {
  api.request(path, web.Request { method: "PUT", body: :json(body) }).parse_json<T>()
}
