expect parse("FILE ab-1 2026-05-01T12:00:00+02:00 -0.25 3")
  == parse("FILE AB-1 2026-05-01T10:00:00Z -0.250 3.0000")

expect parse("") fails :unknown_command
expect parse([0xff]) fails :unknown_command
expect parse("FILE A 2026-05-01T10:00:00Z 1") fails :wrong_argument_count
expect parse("FILE A/1 2026-05-01T10:00:00Z 1 1") fails :bad_site
expect parse("FILE {"A".repeat(65)} 2026-05-01T10:00:00Z 1 1") fails :bad_site
expect parse("REGISTER") fails :wrong_argument_count
expect parse("REGISTER A -1") fails :bad_number

test "a measurement needs a real time, with its offset" {
  taken_at = each("2026-05-01", "2026-05-01T10:00:00", "2026-02-30T10:00:00Z")
  expect parse("FILE A {taken_at} 1 1") fails :bad_time
}

test "a number that's out of range or too precise is rejected, and never rounded" {
  stage = each("10000.001", "-10000.001", "1.0001", "1,5", "NaN")
  expect parse("FILE A 2026-05-01T10:00:00Z {stage} 1") fails :bad_stage

  discharge = each("1000000.0001", "-0.0001", "1.00001", "1e999")
  expect parse("FILE A 2026-05-01T10:00:00Z 1 {discharge}") fails :bad_discharge
}

expect parse("RATE A 2026-05-01 0:0 1:5") == parse("RATE A 2026-05-01T12:00:00+12:00 0:0 1:5")
expect parse("RATE A") fails :wrong_argument_count
expect parse("RATE A 2026-02-30 0:0 1:5") fails :bad_time
expect parse("RATE A 2026-05-01 0:0 x:5") fails :bad_stage
expect parse("RATE A 2026-05-01 0:0 1:5:6") fails :bad_discharge

test "a rating needs a whole curve" {
  expect parse(
    "RATE A 2026-05-01 {each("", "0:0", "0:0 1", "1:0 0:5", "0:5 1:0")}"
  ) fails :bad_curve
}
