// The specimens are named a, b, c and so on.
fn rack_with(places: [Place], capacity: Capacity) -> Rack {
  var rack = Rack.new([], capacity)
  for at, place in places { rack.set_place("{Char(u8(at) + 'a')}", place) }
  rack
}

fn next_load_of_two(places: [Place]) -> Text {
  var rack = rack_with(places, 2)
  load = rack.take_load() else return "wait"
  "{load.step}: {load.specimens.join(" ")}"
}

test "a load stops at the oven's capacity, and takes specimens in the file's order" {
  expect next_load_of_two([:waiting(100), :waiting(200), :waiting(100), :waiting(100)])
    == "100: a c"
}

test "the coolest full load goes first, even ahead of a cooler one that isn't full" {
  expect next_load_of_two([
    :waiting(300),
    :waiting(300),
    :waiting(100),
    :waiting(200),
    :waiting(200),
    :due(100),
  ]) == "200: d e"
}

test "a load with room waits for a specimen that could join it" {
  expect next_load_of_two([:waiting(200), each(:due(100), :due(200), :unloaded(:zero_field))])
    == "wait"
}

test "a load with room doesn't wait for a specimen that can't join it" {
  expect next_load_of_two([each(:due(201), :waiting(201), :gone), :waiting(200)]) == "200: b"
}

test "nothing is loaded if nothing is waiting" {
  expect next_load_of_two([]) == "wait"
  expect next_load_of_two([:gone, :due(100)]) == "wait"
}

test "only a load's own specimens come out of the oven" {
  var rack = Rack.new([Plan { name: "a", steps: [100] }, Plan { name: "b", steps: [150] }], 2)
  rack.set_place("a", :waiting(100))
  load = rack.take_load() else panic("a is ready")
  expect rack.place("a") == :in_oven

  rack.unload(load, :stray_field)
  expect rack.place("a") == :unloaded(:stray_field) and rack.place("b") == :due(150)
}
