// Chooses the rating that was in force at a time, and assesses a measurement against it.
must not panic

import bytes { Bytes }
import ./curve { Curve }
import ./grading { Comparison }
import ./units { Discharge, Stage }

pub data Rating { start: Moment, curve: Curve }
pub Rating is Bytes

// A site keeps its ratings in the order they were added, and numbers them from one in that order.
pub type Assessment =
  | unrated                 // No rating had started.
  | off_curve(rating: Int)  // The stage is outside the rating's table.
  | graded(rating: Int, comparison: Comparison)

pub Assessment is Bytes

// Returns the position of the rating that was in force.
pub fn find_in_force(ratings: [Rating], at_time: Moment) -> Size? {
  // **The rating in force** has the latest start that isn't after the time, and there's none only
  // if every rating starts later. Of two with the same start, the one added later is in force.
  claim (result is none) == ratings.all(rating => rating.start > at_time)
  claim if result is some(chosen) { chosen < ratings.size and ratings[chosen].start <= at_time }
  claim if result is some(chosen) {
    every at, other in ratings {
      other.start > at_time
        or other.start < ratings[chosen].start
        or (other.start == ratings[chosen].start and at <= chosen)
    }
  }

  var latest: Size? = none
  for at, rating in ratings {
    if rating.start > at_time { continue }
    if latest is some(best) and ratings[best].start > rating.start { continue }
    latest = at
  }

  latest
}

// It doesn't include its end, so a replaced rating's period is empty.
pub data Period { start: Moment, end: Moment? }

pub fn Period.has(self, time: Moment) -> Bool {
  @start <= time and not (@end is some(end) and end <= time)
}

// Returns when the rating with that number and start is in force. It's one of `ratings`, or the
// next to be added. A report tests each entry against this, where `find_in_force` would go through
// all the ratings for each.
pub fn period_in_force(ratings: [Rating], number: Size, start: Moment) -> Period {
  claim every time: Moment {
    result.has(time) == is_in_force(ratings, number, start, time)
  }

  var end: Moment? = none
  for at, other in ratings {
    takes_over = other.start > start or (other.start == start and at + 1 > number)
    if takes_over { end = min(other.start, end else other.start) }
  }

  Period { start, end }
}

// Whether the rating with that number and start had started by then, and none had taken over.
pub spec fn is_in_force(ratings: [Rating], number: Int, start: Moment, time: Moment) -> Bool {
  start <= time and every at, other in ratings {
    other.start > time or other.start < start or (other.start == start and at < number)
  }
}

pub fn assess(
  ratings: [Rating],
  taken_at: Moment,
  stage: Stage,
  measured: Discharge,
) -> Assessment {
  claim match find_in_force(ratings, taken_at) {
    none => result is :unrated
    some(at) => match ratings[at].curve.discharge_at(stage) {
      none => result == :off_curve(at + 1)
      some(expected) => result == :graded(at + 1, grading.compare(measured, expected))
    }
  }

  at = find_in_force(ratings, taken_at) else return :unrated
  assess_against(at + 1, ratings[at], stage, measured)
}

pub fn assess_against(
  number: Int,
  rating: Rating,
  stage: Stage,
  measured: Discharge,
) -> Assessment {
  claim match rating.curve.discharge_at(stage) {
    none => result == :off_curve(number)
    some(expected) => result == :graded(number, grading.compare(measured, expected))
  }

  expected = rating.curve.discharge_at(stage) else return :off_curve(number)
  :graded(number, grading.compare(measured, expected))
}

// Adding a rating never changes how a measurement from before its start is assessed.
pub proof fn the_past_is_undisturbed(
  before: [Rating],
  after: [Rating],
  taken_at: Moment,
  stage: Stage,
  measured: Discharge,
) {
  require after.size == before.size + 1 and after[..before.size] == before
  require taken_at < after[before.size].start

  claim assess(after, taken_at, stage, measured) == assess(before, taken_at, stage, measured)
}
