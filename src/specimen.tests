const two_steps = Plan { name: "A", steps: [100, 200], stop_below: 50 }

fn along_z(z: Component) -> Vector { Vector { x: 0, y: 0, z } }

// Measures the specimen once for each moment, or until it ends.
fn series_for(moments: [Vector]) -> Series {
  var specimen = Specimen.new(two_steps)
  for moment in moments {
    match take specimen.heated(:zero_field).measured(moment) {
      :going_on(next) => specimen = next
      :ended(series) => return series
    }
  }

  specimen.leave_unfinished()
}

test "a strong specimen goes through its whole plan" {
  series = series_for([along_z(900), along_z(-50)])
  expect series.ending == :complete
  expect series.readings == [
    Reading { step: 100, firings: 1, moment: along_z(900) },
    Reading { step: 200, firings: 1, moment: along_z(-50) },
  ]
}

test "a specimen stops as soon as it's below its limit" {
  series = series_for([Vector { x: 30, y: -39, z: 8 }, along_z(900)])
  expect series.ending == :demagnetized and series.readings.size == 1
}

test "a specimen that's exactly at its limit goes on" {
  expect series_for([Vector { x: 30, y: -40, z: 0 }]).ending == :unfinished(200)
}

test "the strongest moment has a strength" {
  expect Vector { x: -1_000_000_000, y: 1_000_000_000, z: 1_000_000_000 }.strength()
    == 1_732_050_807
}

fn action_after_first(firing: Firing, max_firings: MaxFirings) -> Action {
  heated = Specimen.new(two_steps).heated(firing)
  action = heated.next_action(max_firings)
  _ = heated.held(:not_measured)
  action
}

test action_after_first {
  :zero_field, 1  => :measure
  :stray_field, 2 => :reheat
  :stray_field, 1 => :void(:stray_field)
  :overheated, 2  => :void(:overheated)
  :unconfirmed, 2 => :hold(:unconfirmed)
}

test "a reheat stays at its step, and is counted" {
  series = Specimen.new(two_steps).heated(:stray_field).reheated(:overheated).voided(:overheated)
  expect series.ending == :voided(100, 2, :overheated) and series.readings.is_empty()
}
