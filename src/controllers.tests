import ./plan { Plan }
import ./rack { Rack }

fn oven_says(status: u16, body: Str) -> Oven.fire {
  var rack = Rack.new([Plan { name: "A", steps: [150] }], 1)
  rack.set_place("A", :waiting(150))
  load = rack.take_load() else panic("A is waiting")

  var http = web.FakeHttp { replies: [web.reply(status, body)] }
  with Http = edit http {
    with Oven = OvenController.new("http://oven.example") { Oven.fire("job", load) }
  }
}

test oven_says {
  200, `{"state":"working"}`     => :ok(:working)
  200, `{"state":"zero_field"}`  => :ok(:finished(:zero_field))
  200, `{"state":"stray_field"}` => :ok(:finished(:stray_field))
  200, `{"state":"overheated"}`  => :ok(:finished(:overheated))
}

test "only a clear answer finishes a load" {
  expect oven_says(each(409, 500), `{"state":"zero_field"}`) is :ok(:unavailable(_))
  expect oven_says(200, each("", `{}`, `{"state":"done"}`)) is :ok(:unavailable(_))
}

fn magnetometer_says(body: Str) -> Magnetometer.measure {
  var http = web.FakeHttp { replies: [web.reply(200, body)] }
  with Http = edit http {
    with Magnetometer = MagnetometerController.new("http://magnetometer.example") {
      Magnetometer.measure("job", "A")
    }
  }
}

test magnetometer_says {
  `{"state":"working"}`                         => :ok(:working)
  `{"state":"unreadable"}`                      => :ok(:finished(:unreadable))
  `{"state":"read","x":1,"y":-2,"z":3}`         => :ok(:finished(:read(Vector { x: 1, y: -2, z: 3 })))
  `{"state":"read","x":1.0,"y":-2.0,"z":3}`     => :ok(:finished(:read(Vector { x: 1, y: -2, z: 3 })))
  `{"state":"read","x":1,"y":2,"z":1000000001}` => :ok(:finished(:unreadable))
}

// A reading that has this text for one component, and 0 for the others.
fn reading_with(axis: Str, number: Str) -> Magnetometer.measure {
  members = ["x", "y", "z"].map(name => "\"{name}\":{if name == axis { number } else { "0" }}")
  magnetometer_says("\{\"state\":\"read\",{members.join(",")}\}")
}

test "each component may be at either end of the range" {
  edge: Component = each(-1_000_000_000, 1_000_000_000)
  expect reading_with("x", "{edge}") == :ok(:finished(:read(Vector { x: edge, y: 0, z: 0 })))
  expect reading_with("y", "{edge}") == :ok(:finished(:read(Vector { x: 0, y: edge, z: 0 })))
  expect reading_with("z", "{edge}") == :ok(:finished(:read(Vector { x: 0, y: 0, z: edge })))
}

test "a component may be written with an exponent" {
  expect reading_with("x", each("5.3E+04", "53e3", "530000e-1"))
    == :ok(:finished(:read(Vector { x: 53_000, y: 0, z: 0 })))
}

// Instruments often send 9.9e37 for an overload.
test "any component beyond the range makes a reading unreadable" {
  size = each(
    "1000000001",
    "1000000000.5",
    "1000000000.00000001",
    "9223372036854775809",
    "9.9e37",
    "1e400",
    "1e9999999999999999",
  )
  expect reading_with(each("x", "y", "z"), each("", "-") + size) == :ok(:finished(:unreadable))
}

// One way to write a number in JSON. It's `whole`, then a point and `zeros` zeros, and then a 1 if
// it has a fraction. The point is then moved, and an exponent makes up for that.
data Spelling { whole: NearRange, zeros: Count, has_fraction: Bool, point: Count, is_capital: Bool }

type NearRange = Int where -2_000_000_000 <= it <= 2_000_000_000
type Count = Int where 0 <= it <= 30

fn Spelling.json(self) -> Text {
  whole_digits = "{@whole.abs()}"
  digits = whole_digits + "0".repeat(@zeros) + if @has_fraction { "1" } else { "" }
  point = if @whole == 0 { 1 } else { 1 + @point % digits.size }  // JSON has no leading zeros.

  var text = if @whole < 0 { "-{digits[..point]}" } else { "{digits[..point]}" }
  if point < digits.size { text.add(".{digits[point..]}") }
  if point != whole_digits.size {
    text.add("{if @is_capital { "E" } else { "e" }}{whole_digits.size - point}")
  }

  text
}

test "a component is judged by its value, however it's written" (number: Spelling) {
  axis = each("x", "y", "z")
  reply = reading_with(axis, number.json())
  if number.whole.abs() + (if number.has_fraction { 1 } else { 0 }) > 1_000_000_000 {
    expect reply == :ok(:finished(:unreadable))
  } else if number.has_fraction {
    expect reply is :ok(:unavailable(_))
  } else {
    :ok(:finished(:read(moment))) = reply else panic("{number.json()} wasn't taken")
    expect [Int(moment.x), moment.y, moment.z]
      == ["x", "y", "z"].map(name => if name == axis { Int(number.whole) } else { 0 })
  }
}

test "a component that isn't a whole number isn't taken" {
  expect reading_with(each("x", "y", "z"), each("1.5", "-1e-9", `"5"`, "null"))
    is :ok(:unavailable(_))
}

test "a reading with a part missing isn't taken" {
  expect magnetometer_says(`{"state":"read","x":1,"y":2}`) is :ok(:unavailable(_))
}
