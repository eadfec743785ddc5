import ./plan { Plan }
import ./specimen { Specimen, Vector }

const heading = "specimen,celsius,firings,x,y,z,moment,outcome\n"

// Reads 3, -4, 0 at each step, and calls `stop` if the specimen wants more than `readings` of them.
fn series_of(plan: Plan, readings: Int, stop: fn(take Specimen) -> Series) -> Series {
  var specimen = Specimen.new(plan)
  for _ in 0..readings {
    match take specimen.heated(:zero_field).measured(Vector { x: 3, y: -4, z: 0 }) {
      :going_on(next) => specimen = next
      :ended(series) => return series
    }
  }

  stop(specimen)
}

fn leave(take specimen: Specimen) -> Series { specimen.leave_unfinished() }

fn spoil(take specimen: Specimen) -> Series {
  specimen.heated(:stray_field).reheated(:overheated).voided(:overheated)
}

test "each ending has its rows" {
  expect to_csv([
    series_of(Plan { name: "A", steps: [100, 200] }, 2, leave),
    series_of(Plan { name: "B", steps: [100, 200], stop_below: 6 }, 2, leave),
    series_of(Plan { name: "C", steps: [100, 200] }, 1, spoil),
    series_of(Plan { name: "D", steps: [100, 200] }, 0, leave),
  ]) == heading + """
    A,100,1,3,-4,0,5,measured
    A,200,1,3,-4,0,5,complete
    B,100,1,3,-4,0,5,demagnetized
    C,100,1,3,-4,0,5,measured
    C,200,2,,,,,voided: the oven overheated
    D,100,0,,,,,not heated

    """
}

test "a name is kept as it is, and can't break its row" {
  text = to_csv([series_of(Plan { name: "A, \"top\"", steps: [100] }, 1, leave)])
  expect csv.rows(text, ',')[1] == ["A, \"top\"", "100", "1", "3", "-4", "0", "5", "complete"]
}

test "an empty report has its heading" { expect to_csv([]) == heading }
