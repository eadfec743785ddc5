// The tests that run the whole command are in end_to_end/.
import ./plan { Plan }
import ./specimen { Series }

test "the exit code is 1 even if no specimen was voided" with Log = system.FakeLog {} {
  not_heated = Series.new(Plan { name: "A", steps: [100] })
  expect choose_exit_code(Results { all_series: [not_heated] }, none) == 1
  expect Log.lines == ["demag: 1 of 1 specimen didn't finish"]
}
