// The tests that run the whole command are in end_to_end/.
import ./plan { Plan }

test "the exit code is 1 even if no specimen was voided"
    with Stdout = system.FakeStdout {}, Log = system.FakeLog {} {
  expect print_report(
    [specimen.Specimen.new(Plan { name: "A", steps: [100] }).leave_unfinished()],
    false,
  ) == 1
  expect Log.lines == ["demag: 1 of 1 specimen didn't finish"]
}
