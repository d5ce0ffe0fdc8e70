// Each line is read back as a client would read it, and has to give the values that it was made of.
import time
import ./grading { Grade, Percent }
import ./units { CubicMetresPerSecond, Metres }

// A request's time is in the years 0 to 9999.
type Micros = Int where -62_167_219_200_000_000 <= it < 253_402_300_800_000_000

fn moment_at(micros: Micros) -> Moment { Moment.checked_from_micros(micros) else panic("it fits") }

fn columns_of(line: Str) -> List<Text> {
  expect line.ends_with("\n") and line.count("\n") == 1
  line.trim_suffix("\n").split(' ').map(column => Text(column))
}

fn expect_shown(columns: [Text], assessment: Assessment) {
  [grade, rating, expected, difference] = columns else panic("an assessment has four columns")
  match assessment {
    :unrated => expect [grade, rating, expected, difference] == ["unrated", "-", "-", "-"]
    :off_curve(number) => {
      expect [grade, expected, difference] == ["off_curve", "-", "-"]
      expect rating.to_int() == number
    }
    :graded(number, comparison) => {
      expect Grade.from_name(grade) == comparison.grade
      expect rating.to_int() == number
      expect CubicMetresPerSecond.read(expected) == comparison.expected
      expect Percent.read(difference.trim_suffix("%")) == comparison.difference
    }
  }
}

test "a receipt shows its entry's number and assessment" (entry: Entry) {
  columns = columns_of(receipt_line(:filed(entry)))
  expect columns[0] == "OK" and columns[1].to_int() == entry.number
  expect_shown(columns[2..], entry.assessment)
}

test "a register's line shows all of its entry" (drawn: Entry, micros: Micros) {
  // A name is one word, or the server doesn't start.
  filed = Measurement { ..drawn.measurement, hydrographer: "zoë", taken_at: moment_at(micros) }
  columns = columns_of(item_line(:entry(Entry { ..drawn, measurement: filed })))

  expect columns[0].to_int() == drawn.number and columns[1] == "zoë"
  expect time.parse(columns[2]) == filed.taken_at
  expect Metres.read(columns[3]) == filed.stage
  expect CubicMetresPerSecond.read(columns[4]) == filed.discharge
  expect_shown(columns[5..], drawn.assessment)
}

test "a rating's line shows its start and every point" (
  number: Int,
  drawn: Rating,
  micros: Micros,
) {
  rating = Rating { ..drawn, start: moment_at(micros) }
  columns = columns_of(item_line(:rating(number, rating)))

  expect columns[0].to_int() == number and time.parse(columns[1]) == rating.start
  expect columns.size == 2 + rating.curve.points.size
  for at, point in rating.curve.points {
    (stage, discharge) = columns[2 + at].cut(':')
    expect Metres.read(stage) == point.stage
    expect CubicMetresPerSecond.read(discharge else "") == point.discharge
  }
}
