import ./plan { Plan }
import ./rack { Rack }

fn oven_says(status: u16, body: Str) -> Oven.fire {
  var rack = Rack.new([Plan { name: "A", steps: [150] }], 1)
  rack.set_place("A", :waiting(150))
  load = rack.take_load() else panic("A is waiting")

  var http = web.FakeHttp { replies: [web.reply(status, body)] }
  with Http = edit http {
    with Oven = OvenController.new("http://oven.example") { Oven.fire("job", load) }
  }
}

test oven_says {
  200, `{"state":"working"}`     => :ok(:working)
  200, `{"state":"zero_field"}`  => :ok(:finished(:zero_field))
  200, `{"state":"stray_field"}` => :ok(:finished(:stray_field))
  200, `{"state":"overheated"}`  => :ok(:finished(:overheated))
}

test "only a clear answer finishes a load" {
  expect oven_says(409, `{"state":"zero_field"}`) is :ok(:busy(_))
  expect oven_says(500, `{"state":"zero_field"}`) is :ok(:unavailable(_))
  expect oven_says(200, each("", `{}`, `{"state":"done"}`)) is :ok(:unavailable(_))
}

test "no status but 409 says that the oven is busy" {
  status = u16(each(200..600))
  expect (oven_says(status, "") is :ok(:busy(_))) == (status == 409)
}

fn magnetometer_says(body: Str) -> Magnetometer.measure {
  var http = web.FakeHttp { replies: [web.reply(200, body)] }
  with Http = edit http {
    with Magnetometer = MagnetometerController.new("http://magnetometer.example") {
      Magnetometer.measure("job", "A")
    }
  }
}

test magnetometer_says {
  `{"state":"working"}`                         => :ok(:working)
  `{"state":"unreadable"}`                      => :ok(:finished(:unreadable))
  `{"state":"read","x":1,"y":-2,"z":3}`         => :ok(:finished(:read(Vector { x: 1, y: -2, z: 3 })))
  `{"state":"read","x":1.0,"y":-2.0,"z":3}`     => :ok(:finished(:read(Vector { x: 1, y: -2, z: 3 })))
  `{"state":"read","x":1,"y":2,"z":1000000001}` => :ok(:finished(:unreadable))
}

// A reading that has this text for one component, and 0 for the others.
fn reading_with(axis: Str, number: Str) -> Magnetometer.measure {
  members = ["x", "y", "z"].map(name => "\"{name}\":{if name == axis { number } else { "0" }}")
  magnetometer_says("\{\"state\":\"read\",{members.join(",")}\}")
}

test "each component may be at either end of the range" {
  edge: Component = each(-1_000_000_000, 1_000_000_000)
  expect reading_with("x", "{edge}") == :ok(:finished(:read(Vector { x: edge, y: 0, z: 0 })))
  expect reading_with("y", "{edge}") == :ok(:finished(:read(Vector { x: 0, y: edge, z: 0 })))
  expect reading_with("z", "{edge}") == :ok(:finished(:read(Vector { x: 0, y: 0, z: edge })))
}

test "a component may be written with an exponent" {
  expect reading_with("x", each("5.3E+04", "53e3", "530000e-1"))
    == :ok(:finished(:read(Vector { x: 53_000, y: 0, z: 0 })))
}

// Instruments often send 9.9e37 for an overload.
test "any component beyond the range makes a reading unreadable" {
  size = each(
    "1000000001",
    "1000000000.5",
    "1000000000.00000001",
    "9223372036854775809",
    "9.9e37",
    "1e400",
    "1e9999999999999999",
  )
  expect reading_with(each("x", "y", "z"), each("", "-") + size) == :ok(:finished(:unreadable))
}

// One way to write a number in JSON. It's a sign, `whole` and the fraction's digits. The point is
// then moved, and an exponent makes up for that.
data Spelling {
  is_negative: Bool,
  whole: NearRange,
  fraction: List<DigitRun>,
  point: Count,
  is_capital: Bool,
}

data DigitRun { digit: Digit, length: Count }
type Digit = Int where 0 <= it <= 9
type NearRange = Int where 0 <= it <= 2_000_000_000
type Count = Int where 0 <= it <= 30

fn Spelling.fraction_digits(self) -> Text {
  @fraction.map(run => "{run.digit}".repeat(run.length)).join("")
}

fn Spelling.json(self) -> Text {
  whole_digits = "{@whole}"
  digits = whole_digits + @fraction_digits()
  point = if @whole == 0 { 1 } else { 1 + @point % digits.size }  // JSON has no leading zeros.

  var text = if @is_negative { "-{digits[..point]}" } else { "{digits[..point]}" }
  if point < digits.size { text.add(".{digits[point..]}") }
  if point != whole_digits.size {
    text.add("{if @is_capital { "E" } else { "e" }}{whole_digits.size - point}")
  }

  text
}

// Rounds it as one would on paper. Returns none if it's out of range.
fn Spelling.rounded(self) -> Int? {
  digits = @fraction_digits()
  has_fraction = digits.bytes.any(digit => digit != '0')
  if @whole + (if has_fraction { 1 } else { 0 }) > 1_000_000_000 { return none }

  size = @whole + if digits.get(0) is some('5'..='9') { 1 } else { 0 }
  if @is_negative { -size } else { size }
}

fn expect_rounded(number: Spelling) {
  axis = each("x", "y", "z")
  reply = reading_with(axis, number.json())
  if number.rounded() is some(expected) {
    :ok(:finished(:read(moment))) = reply else panic("{number.json()} wasn't taken")
    expect [Int(moment.x), moment.y, moment.z]
      == ["x", "y", "z"].map(name => if name == axis { expected } else { 0 })
  } else {
    expect reply == :ok(:finished(:unreadable))
  }
}

test "a component is judged by its value, however it's written" (number: Spelling) {
  expect_rounded(number)
}

// A float can't tell these fractions from 0, a half or 1.
test "a component is rounded exactly, however near it is to a half or to the range's end" {
  expect_rounded(Spelling {
    is_negative: each(false, true),
    whole: each(0, 1, 2, 999_999_999, 1_000_000_000),
    fraction: [
      DigitRun { digit: each(0, 4, 5, 9), length: 1 },
      DigitRun { digit: each(0, 9), length: 30 },
      DigitRun { digit: each(0, 1), length: 1 },
    ],
    point: each(0, 20),
    is_capital: false,
  })
}

test "a component that's next to nothing is 0, however long its exponent is" {
  size = each("1e-9", "1e-400", "1e-9999999999999999", "0e9999999999999999")
  expect reading_with(each("x", "y", "z"), each("", "-") + size)
    == :ok(:finished(:read(Vector { x: 0, y: 0, z: 0 })))
}

test "a component that isn't a number makes a reading unreadable" {
  value = each(`"5"`, `"NaN"`, `""`, "null", "true", "[5]", `{"value":5}`)
  expect reading_with(each("x", "y", "z"), value) == :ok(:finished(:unreadable))
}

test "a component that's missing makes a reading unreadable" {
  members = each(`,"x":1,"y":2`, `,"x":1,"z":3`, `,"y":2,"z":3`, "")
  expect magnetometer_says("\{\"state\":\"read\"{members}\}") == :ok(:finished(:unreadable))
}

test "a reply that isn't JSON, or has no known state, is no answer" {
  body = each(
    `{"state":"read","x":1,"y":2,"z":3`,
    `{"state":"read","x":NaN,"y":2,"z":3}`,
    `{"state":"done","x":1,"y":2,"z":3}`,
    `{"x":1,"y":2,"z":3}`,
  )
  expect magnetometer_says(body) is :ok(:unavailable(_))
}
