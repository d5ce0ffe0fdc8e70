expect parse("FILE ab-1 2026-05-01T12:00:00+02:00 -0.25 3")
  == parse("FILE AB-1 2026-05-01T10:00:00Z -0.250 3.0000")

expect parse("") fails :unknown_command
expect parse([0xff]) fails :unknown_command
expect parse("FILE A 2026-05-01T10:00:00Z 1") fails :wrong_argument_count
expect parse("FILE A/1 2026-05-01T10:00:00Z 1 1") fails :bad_site
expect parse("FILE {"A".repeat(65)} 2026-05-01T10:00:00Z 1 1") fails :bad_site
expect parse("REGISTER") fails :wrong_argument_count
expect parse("REGISTER A -1") fails :bad_number

test "a measurement needs a real time, with its offset" {
  taken_at = each("2026-05-01", "2026-05-01T10:00:00", "2026-02-30T10:00:00Z")
  expect parse("FILE A {taken_at} 1 1") fails :bad_time
}

test "a number that's out of range or too precise is rejected, and never rounded" {
  stage = each("10000.001", "-10000.001", "1.0001", "1,5", "NaN")
  expect parse("FILE A 2026-05-01T10:00:00Z {stage} 1") fails :bad_stage

  discharge = each("1000000.0001", "-0.0001", "1.00001", "1e999")
  expect parse("FILE A 2026-05-01T10:00:00Z 1 {discharge}") fails :bad_discharge
}
