import ./plan { Celsius, Plan }
import ./specimen { Specimen, Vector }

const heading = "specimen,celsius,firings,x,y,z,moment,outcome\n"

// Reads 3, -4, 0 at each step, and calls `stop` if the specimen wants more than `readings` of them.
fn series_of(plan: Plan, readings: Int, stop: fn(take Specimen) -> Series) -> Series {
  var specimen = Specimen.new(plan)
  for _ in 0..readings {
    match take specimen.heated(:zero_field).measured(Vector { x: 3, y: -4, z: 0 }) {
      :going_on(next) => specimen = next
      :ended(series) => return series
    }
  }

  stop(specimen)
}

fn leave(take specimen: Specimen) -> Series { specimen.leave_unfinished() }

fn spoil(take specimen: Specimen) -> Series {
  specimen.heated(:stray_field).reheated(:overheated).voided(:overheated)
}

test "each ending has its rows" {
  expect to_csv(
    [
      series_of(Plan { name: "A", steps: [100, 200] }, 2, leave),
      series_of(Plan { name: "B", steps: [100, 200], stop_below: 6 }, 2, leave),
      series_of(Plan { name: "C", steps: [100, 200] }, 1, spoil),
      series_of(Plan { name: "D", steps: [100, 200] }, 0, leave),
    ],
    has_record: each(false, true),
  ) == heading + """
    A,100,1,3,-4,0,5,measured
    A,200,1,3,-4,0,5,complete
    B,100,1,3,-4,0,5,demagnetized
    C,100,1,3,-4,0,5,measured
    C,200,2,,,,,voided: the oven overheated
    D,100,0,,,,,not heated

    """
}

test "a specimen is only reported as held if there's a record to resume" {
  (has_record, verdict) = each((true, "held"), (false, "voided"))
  series = series_of(Plan { name: "A", steps: [100, 200] }, 1, specimen => {
    specimen.heated(:zero_field).held(:unreadable)
  })

  expect to_csv([series], has_record) == heading + """
    A,100,1,3,-4,0,5,measured
    A,200,1,,,,,{verdict}: the magnetometer couldn't read it

    """
}

test "a name is kept as it is, and can't break its row" {
  text = to_csv([series_of(Plan { name: "A, \"top\"", steps: [100] }, 1, leave)], false)
  expect csv.rows(text, ',')[1] == ["A, \"top\"", "100", "1", "3", "-4", "0", "5", "complete"]
}

test "an empty report has its heading" { expect to_csv([], false) == heading }

// A specimen's story. It's read at each step but the last, and the run stops before that one.
data Story { name: Text, measurements: List<Measured> }
data Measured { moment: Vector, reheats: Reheats }
type Reheats = Int where 0 <= it <= 3

fn series_for(story: Story) -> Series {
  steps = List.filled_by(story.measurements.size + 1, at => Celsius(100 + at))
  var specimen = Specimen.new(Plan { name: story.name, steps })
  for measured in story.measurements {
    var heated = specimen.heated(if measured.reheats == 0 { :zero_field } else { :stray_field })
    for left in reverse 0..measured.reheats {
      heated = heated.reheated(if left == 0 { :zero_field } else { :stray_field })
    }

    match take heated.measured(measured.moment) {
      :going_on(next) => specimen = next
      :ended(series) => return series
    }
  }

  specimen.leave_unfinished()
}

test "every specimen and reading is read back from the report, in order" (stories: List<Story>) {
  rows = csv.rows(to_csv(stories.map(story => series_for(story)), false), ',')
  var next = 1
  for story in stories {
    for at, measured in story.measurements {
      Vector { x, y, z } = measured.moment
      length = rows[next][6].to_int() else panic("the moment isn't a number")
      expect length * length <= x * x + y * y + z * z < (length + 1) * (length + 1)
      expect rows[next][0] == story.name
      expect rows[next][1..].join(",")
        == "{100 + at},{measured.reheats + 1},{x},{y},{z},{length},measured"
      next += 1
    }

    expect rows[next][0] == story.name
    expect rows[next][1..].join(",") == "{100 + story.measurements.size},0,,,,,not heated"
    next += 1
  }

  expect next == rows.size
}
