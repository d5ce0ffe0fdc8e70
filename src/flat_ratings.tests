// A simple rating, for tests in which its curve matters little.
import ./curve { Curve, Point }
import ./ratings { Rating }
import ./units { Discharge }

pub fn at_second(second: u16) -> Moment { Moment.from_seconds(second) }

// It starts at that second, and expects the same discharge at any stage from 0 to 1.
pub fn flat_rating(start: u16, discharge: Discharge) -> Rating {
  points: List<Point> = [Point { stage: 0, discharge }, Point { stage: 1, discharge }]
  Rating { start: at_second(start), curve: Curve.through(points) else panic("that's a curve") }
}
