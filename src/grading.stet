// Grades a measured discharge by how far it is from the expected one. The arithmetic is exact.
must not panic

import bytes { Bytes }
import ./units { Discharge }

pub type Percent = Decimal(2)

// From best to worst.
pub type Grade = excellent | good | fair | poor

// `difference` is a percentage of `expected`, and is negative if less was measured. It's none if
// water flowed where none was expected, which is further off than any percentage.
pub data Comparison { expected: Discharge, difference: Percent?, grade: Grade }
pub Comparison is Bytes

pub fn compare(measured: Discharge, expected: Discharge) -> Comparison {
  claim result.expected == expected

  // **Grades.** Each limit applies to the exact difference, on either side of the curve.
  claim (result.grade is :excellent) == is_within(2, measured, expected)
  claim (result.grade is :excellent | :good) == is_within(5, measured, expected)
  claim (result.grade is :poor) == not is_within(8, measured, expected)

  // **The percentage** is missing only if water flowed where none was expected.
  claim (result.difference is none) == (expected == 0 and measured > 0)
  claim if result.difference is some(percent) { is_percentage(percent, measured, expected) }

  difference = percent_difference(measured, expected)
  grade = if difference is some(percent) { grade_of(percent) } else { Grade.poor }
  Comparison { expected, difference, grade }
}

// It rounds away from zero, so that a difference just over a grade's limit stays over it.
fn percent_difference(measured: Discharge, expected: Discharge) -> Percent? {
  if measured == expected { return 0 }
  if expected == 0 { return none }

  excess = measured.units - expected.units
  hundredths = (excess.abs() * 10_000).ceil_div(expected.units)
  Percent.units(if excess < 0 { -hundredths } else { hundredths })
}

fn grade_of(difference: Percent) -> Grade {
  if -2 <= difference <= 2 { return :excellent }
  if -5 <= difference <= 5 { return :good }
  if -8 <= difference <= 8 { return :fair }
  :poor
}

spec fn gap(measured: Discharge, expected: Discharge) -> Int {
  max(measured.units - expected.units, expected.units - measured.units)
}

spec fn is_within(percent: Int, measured: Discharge, expected: Discharge) -> Bool {
  gap(measured, expected) * 100 <= percent * expected.units
}

// Whether it has the sign of `measured - expected`, and its size is the exact percentage of
// `expected`, or less than 0.01 above that.
spec fn is_percentage(percent: Percent, measured: Discharge, expected: Discharge) -> Bool {
  hundredths = max(percent.units, -percent.units)
  (percent < 0) == (measured < expected)
    and (percent > 0) == (measured > expected)
    and gap(measured, expected) * 10_000 <= hundredths * expected.units
    and (hundredths == 0 or (hundredths - 1) * expected.units < gap(measured, expected) * 10_000)
}

// Someone who checks a grade against the percentage beside it never finds that they disagree.
pub proof fn grade_agrees_with_percentage(measured: Discharge, expected: Discharge) {
  spec comparison = compare(measured, expected)
  claim match comparison.difference {
    none => comparison.grade is :poor
    some(percent) => (comparison.grade is :excellent) == (-2 <= percent <= 2)
      and (comparison.grade is :excellent | :good) == (-5 <= percent <= 5)
      and (comparison.grade is :poor) == not (-8 <= percent <= 8)
  }
}

// Whatever the limits are, a measurement that's no further from its curve than another is graded no
// worse. So two that are equally far off, on either side, get the same grade.
pub proof fn closer_is_never_worse(
  closer: Discharge,
  closer_expected: Discharge,
  further: Discharge,
  further_expected: Discharge,
) {
  claim if further_expected > 0
      and gap(closer, closer_expected) * further_expected.units
        <= gap(further, further_expected) * closer_expected.units {
    Int(compare(closer, closer_expected).grade) <= Int(compare(further, further_expected).grade)
  }
}
