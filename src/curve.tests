fn curve_of(pairs: [(Stage, Discharge)]) -> Curve? {
  Curve.through(pairs.map(((stage, discharge)) => Point { stage, discharge }))
}

test "a curve needs two points, rising stages and discharges that never fall" {
  expect curve_of([]) is none
  expect curve_of([(1, 10)]) is none
  expect curve_of([(1, 10), (1, 20)]) is none
  expect curve_of([(1, 10), (3, 20), (2, 30)]) is none
  expect curve_of([(1, 10), (2, 20), (3, 19)]) is none
  expect curve_of([(1, 0), (2, 0), (3, 19)]) is not none
}

test "a curve joins its points with straight lines, and stops at its ends" {
  curve = curve_of([(-0.5, 0), (1, 10), (2, 50)]) else panic("that's a curve")
  expect curve.discharge_at(-0.501) is none
  expect curve.discharge_at(-0.5) == 0
  expect curve.discharge_at(0) == 3.3333
  expect curve.discharge_at(0.5) == 6.6667
  expect curve.discharge_at(1) == 10
  expect curve.discharge_at(1.25) == 20
  expect curve.discharge_at(2) == 50
  expect curve.discharge_at(2.001) is none
}

test "on the widest curve, a higher stage never has less discharge" (a: Stage, b: Stage) {
  curve =
    curve_of([(-10_000, 0), (0.001, 0.0007), (10_000, 1_000_000)]) else panic("that's a curve")
  lower = curve.discharge_at(min(a, b)) else panic("it covers every stage")
  higher = curve.discharge_at(max(a, b)) else panic("it covers every stage")
  expect lower <= higher
}
