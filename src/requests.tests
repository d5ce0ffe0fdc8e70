expect parse("ann", "FILE ab-1 2026-05-01T12:00:00+02:00 -0.25 3")
  == parse("ann", "FILE AB-1 2026-05-01T10:00:00Z -0.250 3.0000")

expect parse("ann", "") fails :unknown_command
expect parse("ann", [0xff]) fails :unknown_command
expect parse("ann", "FILE A 2026-05-01T10:00:00Z 1") fails :wrong_argument_count
expect parse("ann", "FILE A/1 2026-05-01T10:00:00Z 1 1") fails :bad_site
expect parse("ann", "FILE {"A".repeat(65)} 2026-05-01T10:00:00Z 1 1") fails :bad_site
expect parse("ann", "REGISTER") fails :wrong_argument_count
expect parse("ann", "REGISTER A -1") fails :bad_number

test "a measurement needs a real time, with its offset" {
  taken_at = each("2026-05-01", "2026-05-01T10:00:00", "2026-02-30T10:00:00Z")
  expect parse("ann", "FILE A {taken_at} 1 1") fails :bad_time
}

test "a number that's out of range or too precise is rejected, and never rounded" {
  stage = each("10000.001", "-10000.001", "1.0001", "1,5", "NaN")
  expect parse("ann", "FILE A 2026-05-01T10:00:00Z {stage} 1") fails :bad_stage

  discharge = each("1000000.0001", "-0.0001", "1.00001", "1e999")
  expect parse("ann", "FILE A 2026-05-01T10:00:00Z 1 {discharge}") fails :bad_discharge
}

expect parse("ann", "RATE A 2026-05-01 0:0 1:5")
  == parse("ann", "RATE A 2026-05-01T12:00:00+12:00 0:0 1:5")

expect parse("ann", "RATE A") fails :wrong_argument_count
expect parse("ann", "RATE A 2026-02-30 0:0 1:5") fails :bad_time
expect parse("ann", "RATE A 2026-05-01 0:0 x:5") fails :bad_stage
expect parse("ann", "RATE A 2026-05-01 0:0 1:5:6") fails :bad_discharge

test "a rating needs a whole curve" {
  expect parse(
    "ann",
    "RATE A 2026-05-01 {each("", "0:0", "0:0 1", "1:0 0:5", "0:5 1:0")}",
  ) fails :bad_curve
}

expect parse_sign_in("AUTH secret") == "secret"
expect parse_sign_in("AUTH") is none and parse_sign_in("REGISTER A") is none

expect parse("ann", "REGISTER A x") fails :bad_number

test "a filing holds the very values on its line" (
  stage: Stage,
  discharge: Discharge,
  second: u32,
  micros: u16,
) {
  taken_at = Moment.from_seconds(second) + 1us * micros
  expect parse("ann", "FILE A {taken_at} {stage} {discharge}")
    == :command(:file("A", Measurement { taken_at, stage, discharge, hydrographer: "ann" }))
}

test "a rating holds the very values on its line" (curve: Curve, second: u32, over: Size) {
  start = Moment.from_seconds(second)
  points = curve.points.map(point => "{point.stage}:{point.discharge}")
  expect parse("office", "RATE A {start} {points.join(" ")}")
    == :command(:rate("A", Rating { start, curve }))
  expect parse("office", "RATE A {start} {points.join(" ")} OVER {over}")
    == :command(:rate_over("A", Rating { start, curve }, over))
  expect parse("office", "TRY A {start} {points.join(" ")}")
    == :report(ReportQuery { code: "A", subject: :draft(Rating { start, curve }) })
}

test "OVER is followed by just one number, of the kind that REGISTER takes" {
  rest = each("", "two", "2 2", "-1", "1.0", "99999999999999999999", "2 OVER 2", "2 2:9")
  expect parse("office", "RATE A 2026-05-01 {each("0:0 1:5", "")} OVER {rest}") fails :bad_number
}

expect parse("office", "RATE A 2026-05-01 0:0 OVER 1") fails :bad_curve
expect parse("office", "RATE OVER 2026-05-01 0:0 1:5") is :command(:rate("OVER", _))

test "a number may be at either end of its range, and may have extra zeros" {
  (stage, discharge) = each(("-10000", "0"), ("10000", "1000000"), ("1.00000", "1.00000"))
  expect parse("ann", "FILE {"A".repeat(64)} 2026-05-01T10:00:00Z {stage} {discharge}") succeeds
}

expect parse_time("2026-05-01T10:00:00.0000019Z") == parse_time("2026-05-01T10:00:00.000001Z")

// Two sites whose codes were read as one would share a register, and each other's ratings.
test "every request keeps its site's code as it was written, apart from its case" {
  c = each("ABCDEFGHIJKLMNOPQRSTUVWXYZ0123456789-_.".char_list())
  code = each("{c}", "{c}A{c}{c}B{c}", "{c}".repeat(64))
  written = each(code, code.lower_ascii())

  expect parse("ann", "FILE {written} 2026-05-01T10:00:00Z 1 1") is :command(:file(filed_at, _))
    and filed_at == code
  expect parse("office", "RATE {written} 2026-05-01 0:0 1:5") is :command(:rate(rated_at, _))
    and rated_at == code
  expect parse("office", "RATE {written} 2026-05-01 0:0 1:5 OVER 1")
      is :command(:rate_over(taken_over_at, _, _))
    and taken_over_at == code
  expect parse("office", "EXCLUDE {written} 1 ice") is :command(:exclude(excluded_at, _, _))
    and excluded_at == code
  expect parse("office", "INCLUDE {written} 1") is :command(:include(included_at, _))
    and included_at == code
  for line in ["FIT {written} 1", "TRY {written} 2026-05-01 0:0 1:5"] {
    expect parse("office", line) is :report(query) and query.code == code
  }

  for line in ["REGISTER {written}", "REGISTER {written} 1", "RATINGS {written}"] {
    expect parse("office", line) is :list(query) and query.code == code
  }
}

test "an exclusion holds the very values on its line, and its sender's name" (
  number: Size,
  reason: Reason,
) {
  expect parse("olga", "EXCLUDE A {number} {reason.name}")
    == :command(:exclude("A", number, Exclusion { reason, excluded_by: "olga" }))
  expect parse("olga", "INCLUDE A {number}") == :command(:include("A", number))
}

expect Reason.all.map(reason => reason.name) == ["slip", "ice", "weed", "instrument", "other"]
expect parse("olga", "EXCLUDE A 1 {each("Ice", "ICE", "ic", "ices", "-", "0")}") fails :bad_reason
expect parse("olga", each("EXCLUDE A -1 ice", "INCLUDE A 1.0")) fails :bad_number
expect parse("olga", each("EXCLUDE A/1 1 ice", "INCLUDE A/1 1")) fails :bad_site

test "EXCLUDE has three arguments, and INCLUDE has two" {
  line = each("EXCLUDE A 1", "EXCLUDE A 1 ice weed", "INCLUDE A", "INCLUDE A 1 ice")
  expect parse("olga", line) fails :wrong_argument_count
}

expect parse("olga", each("FIT A", "FIT A 1 1", "TRY", "TRY A")) fails :wrong_argument_count
expect parse("olga", "FIT A {each("-1", "1.0", "99999999999999999999")}") fails :bad_number
expect parse("olga", "TRY A 2026-05-01 {each("", "0:0", "0:5 1:0")}") fails :bad_curve
expect parse("olga", "TRY A 2026-02-30 0:0 1:5") fails :bad_time
expect parse("olga", "TRY A 2026-05-01 0:0 x:5") fails :bad_stage
expect parse("olga", "TRY OVER 2026-05-01 0:0 1:5") succeeds

test "a draft can't have OVER, whatever is around it" {
  points = each("0:0 1:5", "0:0 x:5", "")
  expect parse("olga", "TRY A 2026-05-01 {points} OVER {each("1", "two", "")}") fails :bad_curve
}
