import ./plan { Plan }
import ./rack { Rack }

fn oven_says(status: u16, body: Str) -> Oven.fire {
  var rack = Rack.new([Plan { name: "A", steps: [150] }], 1)
  rack.set_place("A", :waiting(150))
  load = rack.take_load() else panic("A is waiting")

  var http = web.FakeHttp { replies: [web.reply(status, body)] }
  with Http = edit http {
    with Oven = OvenController.new("http://oven.example") { Oven.fire("job", load) }
  }
}

test oven_says {
  200, `{"state":"working"}`     => :ok(:working)
  200, `{"state":"zero_field"}`  => :ok(:finished(:zero_field))
  200, `{"state":"stray_field"}` => :ok(:finished(:stray_field))
  200, `{"state":"overheated"}`  => :ok(:finished(:overheated))
}

test "only a clear answer finishes a load" {
  expect oven_says(each(409, 500), `{"state":"zero_field"}`) is :ok(:unavailable(_))
  expect oven_says(200, each("", `{}`, `{"state":"done"}`)) is :ok(:unavailable(_))
}

fn magnetometer_says(body: Str) -> Magnetometer.measure {
  var http = web.FakeHttp { replies: [web.reply(200, body)] }
  with Http = edit http {
    with Magnetometer = MagnetometerController.new("http://magnetometer.example") {
      Magnetometer.measure("job", "A")
    }
  }
}

test magnetometer_says {
  `{"state":"working"}`                         => :ok(:working)
  `{"state":"unreadable"}`                      => :ok(:finished(:unreadable))
  `{"state":"read","x":1,"y":-2,"z":3}`         => :ok(:finished(:read(Vector { x: 1, y: -2, z: 3 })))
  `{"state":"read","x":1,"y":2,"z":1000000001}` => :ok(:finished(:unreadable))
}

test "a reading with a part missing isn't taken" {
  expect magnetometer_says(`{"state":"read","x":1,"y":2}`) is :ok(:unavailable(_))
}
