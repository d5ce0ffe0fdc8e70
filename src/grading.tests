fn outcome(measured: Discharge, expected: Discharge) -> Text {
  comparison = compare(measured, expected)
  "{comparison.grade.name} {comparison.difference.map(percent => percent.text()) else "none"}"
}

test "a difference that's exactly at a limit earns the better grade" {
  expect outcome(100, 100) == "excellent 0.00"
  expect outcome(102, 100) == "excellent 2.00" and outcome(98, 100) == "excellent -2.00"
  expect outcome(105, 100) == "good 5.00" and outcome(95, 100) == "good -5.00"
  expect outcome(108, 100) == "fair 8.00" and outcome(92, 100) == "fair -8.00"
}

test "a difference that's just over a limit is shown and graded as over it" {
  expect outcome(102.0001, 100) == "good 2.01" and outcome(97.9999, 100) == "good -2.01"
  expect outcome(105.0001, 100) == "fair 5.01" and outcome(94.9999, 100) == "fair -5.01"
  expect outcome(108.0001, 100) == "poor 8.01" and outcome(91.9999, 100) == "poor -8.01"
}

test "a dry river" {
  expect outcome(0, 0) == "excellent 0.00"
  expect outcome(0.0001, 0) == "poor none"
  expect outcome(0, 0.0001) == "poor -100.00"
}

expect outcome(1_000_000, 0.0001) == "poor 999999999900.00"
