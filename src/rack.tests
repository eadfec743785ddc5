// The specimens are named a, b, c and so on.
fn rack_with(places: [Place], capacity: Capacity) -> Rack {
  var rack = Rack.new([], capacity)
  for at, place in places { rack.set_place("{Char(u8(at) + 'a')}", place) }
  rack
}

fn next_load_of_two(places: [Place]) -> Text {
  var rack = rack_with(places, 2)
  load = rack.take_load() else return "wait"
  "{load.step}: {load.specimens.join(" ")}"
}

test "a load stops at the oven's capacity, and takes specimens in the file's order" {
  expect next_load_of_two([:waiting(100), :waiting(200), :waiting(100), :waiting(100)])
    == "100: a c"
}

test "the coolest full load goes first, even ahead of a cooler one that isn't full" {
  expect next_load_of_two([
    :waiting(300),
    :waiting(300),
    :waiting(100),
    :waiting(200),
    :waiting(200),
    :due(100),
  ]) == "200: d e"
}

test "a load with room waits for a specimen that could join it" {
  expect next_load_of_two([:waiting(200), each(:due(100), :due(200), :unloaded(:zero_field))])
    == "wait"
}

test "a load with room doesn't wait for a specimen that can't join it" {
  expect next_load_of_two([each(:due(201), :waiting(201), :gone), :waiting(200)]) == "200: b"
}

test "nothing is loaded if nothing is waiting" {
  expect next_load_of_two([]) == "wait"
  expect next_load_of_two([:gone, :due(100)]) == "wait"
}

test "only a load's own specimens come out of the oven" {
  var rack = Rack.new([Plan { name: "a", steps: [100] }, Plan { name: "b", steps: [150] }], 2)
  rack.set_place("a", :waiting(100))
  load = rack.take_load() else panic("a is ready")
  expect rack.place("a") == :in_oven

  rack.unload(load, :stray_field)
  expect rack.place("a") == :unloaded(:stray_field) and rack.place("b") == :due(150)
}

// The rule in NOTES.md, worked out slowly. It returns the step, and the specimens' positions.
fn expected_load(places: [Place], capacity: Int) -> (Int, List<Int>)? {
  var queues = List<(Int, List<Int>)>()
  for step in [100, 200] {
    var queue = List<Int>()
    for at, place in places {
      if place is :waiting(wanted) and wanted == step { queue.push(at) }
    }

    if queue.size >= capacity { return (step, copy queue[..capacity]) }
    if not queue.is_empty() { queues.push((step, queue)) }
  }

  (coolest, members) = try queues.first()
  for place in places {
    if place is :in_oven | :unloaded(_) { return none }
    if place is :due(next) and next <= coolest { return none }
  }

  (coolest, members)
}

const some_places: List<Place> = [
  :waiting(100),
  :waiting(200),
  :due(100),
  :due(200),
  :in_oven,
  :unloaded(:zero_field),
  :gone,
]

test "every rack of four specimens gives the load that the rule does" {
  names = ["c", "a", "d", "b"]  // The file's order isn't the alphabet's.
  capacity = each(1..=5)
  for choice in 0..some_places.size.pow(4) {
    places = List.filled_by(4, at => {
      some_places[choice / some_places.size.pow(at) % some_places.size]
    })

    var rack = Rack.new(names.map(name => Plan { name, steps: [100] }), capacity)
    for at, place in places { rack.set_place(names[at], place) }
    expect rack.take_load().map(load => (Int(load.step), load.specimens.join(" ")))
      == expected_load(places, capacity)
        .map(((step, members)) => { (step, members.map(at => names[at]).join(" ")) })
  }
}
