// The measurement series as CSV, with a row for each step that a specimen reached.
import csv
import ./specimen { Ending, Series }

const header: List<Text> = ["specimen", "celsius", "firings", "x", "y", "z", "moment", "outcome"]

// A run with no record can't be resumed, so there a held specimen is as good as voided.
pub fn to_csv(all_series: [Series], has_record: Bool) -> Text {
  var writer = csv.Writer.for_programs(',', line_ending: :lf)
  writer.write_row(header)
  for series in all_series { write_series(edit writer, series, has_record) }
  writer.take_text()
}

fn write_series(edit writer: csv.Writer, series: Series, has_record: Bool) {
  name = series.plan.name
  for at, reading in series.readings {
    outcome = if at + 1 == series.readings.size { last_outcome(series.ending) } else { "measured" }
    moment = reading.moment
    numbers = [reading.step, reading.firings, moment.x, moment.y, moment.z, moment.strength()]
    writer.write_row([name] + numbers.map(number => "{number}") + [outcome])
  }

  match series.ending {
    :complete | :demagnetized => {}
    :voided(step, firings, reason) | :held(step, firings, reason) => {
      verdict = if has_record and series.ending is :held(_, _, _) { "held" } else { "voided" }
      outcome = "{verdict}: {reason.message}"
      writer.write_row([name, "{step}", "{firings}", "", "", "", "", outcome])
    }
    :unfinished(step) => writer.write_row([name, "{step}", "0", "", "", "", "", "not heated"])
  }
}

// What a series' last reading says. One that was cut short gets another row after it.
table last_outcome(ending: Ending) -> Str {
  :complete     => "complete"
  :demagnetized => "demagnetized"
  :voided(_, _, _) or :held(_, _, _) or :unfinished(_) => "measured"
}
