// A rating curve, which turns a stage into an expected discharge. It's a table of points, joined by
// straight lines.
must not panic

import bytes { Bytes }
import ./units { CubicMetresPerSecond, Discharge, Stage }

pub data Point { stage: Stage, discharge: Discharge }

pub type Curve { pub readonly points: List<Point> }
  claim @points.size >= 2
  claim every at in 1..@points.size { rises(@points[at - 1], @points[at]) }

pub Curve is Bytes, Equal

fn rises(low: Point, high: Point) -> Bool {
  low.stage < high.stage and low.discharge <= high.discharge
}

// Returns none unless there are two points or more, whose stages rise and whose discharges never
// fall.
pub fn Curve.through(take points: List<Point>) -> Curve? {
  claim (result is not none) == is_curve(old points)
  claim if result is some(curve) { curve.points == old points }

  if points.size < 2 { return none }
  for at in 1..points.size {
    if not rises(points[at - 1], points[at]) { return none }
  }

  Curve { points }
}

// This doesn't call `rises`, so that a slip there can't change what's claimed.
spec fn is_curve(points: [Point]) -> Bool {
  points.size >= 2 and every at in 1..points.size {
    points[at].stage > points[at - 1].stage and points[at].discharge >= points[at - 1].discharge
  }
}

// Returns none for a stage outside the table, since the curve says nothing about the river there.
pub fn Curve.discharge_at(self, stage: Stage) -> Discharge? {
  claim (result is not none) == (@points[0].stage <= stage <= @points[@points.size - 1].stage)
  claim if result is some(discharge) {
    any at in 1..@points.size { is_on_line(@points[at - 1], @points[at], stage, discharge) }
  }

  if stage < @points[0].stage { return none }
  for at in 1..@points.size {
    if stage <= @points[at].stage { return interpolate(@points[at - 1], @points[at], stage) }
  }

  none
}

fn interpolate(low: Point, high: Point, stage: Stage) -> Discharge {
  proved require rises(low, high) and low.stage <= stage <= high.stage
  claim is_on_line(low, high, stage, result)

  height = high.stage.units - low.stage.units
  climbed = stage.units - low.stage.units
  gain = high.discharge.units - low.discharge.units
  CubicMetresPerSecond.units(low.discharge.units + (gain * climbed + height / 2) / height)
}

// Whether the stage is between two points, and the discharge is on the straight line that joins
// them, to within half of its last decimal place.
spec fn is_on_line(low: Point, high: Point, stage: Stage, discharge: Discharge) -> Bool {
  below = stage.units - low.stage.units
  above = high.stage.units - stage.units
  error = (discharge.units - low.discharge.units) * above
    + (discharge.units - high.discharge.units) * below
  below >= 0 and above >= 0 and -(below + above) <= 2 * error <= below + above
}
