// The figures at the top of a report, from the percentages that count.
must only panic explicitly

import ./grading { Percent }

// `bias` and `scatter` are none if nothing counts. `run` is negative if it's below the curve.
pub data Summary { counted: Size, bias: Percent?, scatter: Percent?, run: Int }

// The percentages are in order of time.
pub fn summarize(percentages: [Percent]) -> Summary {
  spec count = percentages.size
  claim result.counted == count
  claim is_mean(result.bias, percentages.sum(percent => percent.units), count)
  claim is_mean(result.scatter, percentages.sum(percent => size_of(percent)), count)
  claim is_final_run(result.run, percentages)

  // A percentage can reach 10^14 hundredths, so 100,000 of them would overflow an Int.
  var total: i128 = 0, total_size: i128 = 0
  for at, percent in percentages {
    invariant total == percentages[..at].sum(each => each.units)
    invariant total_size == percentages[..at].sum(each => size_of(each))

    total += percent.units
    total_size += i128(percent.units).abs()
  }

  counted = percentages.size
  Summary {
    counted,
    bias: mean(total, counted),
    scatter: mean(total_size, counted),
    run: final_run(percentages),
  }
}

fn mean(hundredths: i128, count: Size) -> Percent? {
  claim is_mean(result, hundredths, count)

  rounded = try hundredths.div_round(count, :half_up)
  Percent.units(Int.of(rounded) else panic("a mean is no larger than the largest percentage"))
}

fn final_run(percentages: [Percent]) -> Int {
  claim is_final_run(result, percentages)

  var run = 0
  for percent in percentages {
    if percent > 0 {
      run = max(run, 0) + 1
    } else if percent < 0 {
      run = min(run, 0) - 1
    } else {
      run = 0
    }
  }

  run
}

spec fn size_of(percent: Percent) -> Int { max(percent.units, -percent.units) }

// Whether it's the mean to the nearest 0.01, with halves away from zero, or is none for no values.
spec fn is_mean(shown: Percent?, hundredths: Int, count: Int) -> Bool {
  percent = shown else return count == 0
  error = 2 * (percent.units * count - hundredths)
  if hundredths >= 0 { -count < error <= count } else { -count <= error < count }
}

// Whether that many percentages at the end are on the run's side, and the one before them isn't.
spec fn is_final_run(run: Int, percentages: [Percent]) -> Bool {
  if run == 0 {
    return percentages.size == 0 or percentages[percentages.size - 1] == 0
  }

  first = percentages.size - max(run, -run)
  first >= 0
    and (every at in first..percentages.size { is_on_side(run, percentages[at]) })
    and (first == 0 or not is_on_side(run, percentages[first - 1]))
}

spec fn is_on_side(run: Int, percent: Percent) -> Bool {
  if run > 0 { percent > 0 } else { percent < 0 }
}
