// The figures at the top of a report, from the percentages that count.
must only panic explicitly

import ./grading { Percent }

// `bias` and `scatter` are none if nothing counts. `run` is negative if it's below the curve.
pub data Summary { counted: Size, bias: Percent?, scatter: Percent?, run: Int }

// The percentages are in order of time.
pub fn summarize(percentages: [Percent]) -> Summary {
  // A percentage can reach 10^14 hundredths, so 100,000 of them would overflow an Int.
  var total: i128 = 0, total_size: i128 = 0
  for percent in percentages {
    total += percent.units
    total_size += i128(percent.units).abs()
  }

  counted = percentages.size
  Summary {
    counted,
    bias: mean(total, counted),
    scatter: mean(total_size, counted),
    run: final_run(percentages),
  }
}

fn mean(hundredths: i128, count: Size) -> Percent? {
  rounded = try hundredths.div_round(count, :half_up)
  Percent.units(Int.of(rounded) else panic("a mean is no larger than the largest percentage"))
}

fn final_run(percentages: [Percent]) -> Int {
  var run = 0
  for percent in percentages {
    if percent > 0 {
      run = max(run, 0) + 1
    } else if percent < 0 {
      run = min(run, 0) - 1
    } else {
      run = 0
    }
  }

  run
}
