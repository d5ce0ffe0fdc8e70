expect summarize([]) == Summary { counted: 0, bias: none, scatter: none, run: 0 }

expect summarize([-1, 9, 11, 1000, 10])
  == Summary { counted: 5, bias: 205.8, scatter: 206.2, run: 4 }

test "a mean is rounded to the nearest 0.01, with halves away from zero" {
  expect summarize([0.01, 0]).bias == 0.01 and summarize([-0.01, 0]).bias == -0.01
  expect summarize([0.05, 0]).bias == 0.03 and summarize([-0.05, 0]).bias == -0.03
  expect summarize([0.01, 0, 0]).bias == 0 and summarize([-0.01, 0, 0]).bias == 0
  expect summarize([0.02, 0, 0]).bias == 0.01 and summarize([-0.02, 0, 0]).bias == -0.01
  expect summarize([-0.04, 0.01]).scatter == 0.03 and summarize([-0.01, 0, 0]).scatter == 0
}

test "a run goes back from the last percentage, as far as a zero or the other side" {
  expect summarize([1, 2, 3]).run == 3 and summarize([-1, -2, -3]).run == -3
  expect summarize([1, -1, 0.01, 2]).run == 2 and summarize([-1, 1, 1, -0.01]).run == -1
  expect summarize([1, 0, 1]).run == 1 and summarize([-1, 0, -1, -1]).run == -2
  expect summarize([1, 1, 0]).run == 0 and summarize([-1, 0]).run == 0
}

test "the largest percentage doesn't overflow, however many entries have it" {
  largest = grading.compare(1_000_000, 0.0001).difference else panic("some flow was expected")
  expect summarize(List.filled(100_000, largest))
    == Summary { counted: 100_000, bias: largest, scatter: largest, run: 100_000 }
}
