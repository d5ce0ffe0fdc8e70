import ./flat_ratings { at_second, flat_rating }

fn ratings_starting(starts: [u16]) -> List<Rating> { starts.map(start => flat_rating(start, 100)) }

test "a rating is in force from its very start, in whatever order the ratings were added" {
  ratings = ratings_starting([200, 300, 100])
  expect find_in_force(ratings, at_second(100) - 1us) is none
  expect find_in_force(ratings, at_second(100)) == 2
  expect find_in_force(ratings, at_second(200) - 1us) == 2
  expect find_in_force(ratings, at_second(200)) == 0
  expect find_in_force(ratings, at_second(300) + 24h * 365 * 7_000) == 1
}

expect find_in_force([], at_second(100)) is none
expect find_in_force(ratings_starting([100, 100, 50]), at_second(100)) == 1

test "an assessment names the rating by its number" {
  ratings = ratings_starting([100, 200])
  expect assess(ratings, at_second(50), 1, 104) is :unrated
  expect assess(ratings, at_second(150), 2, 104) == :off_curve(1)
  expect assess(ratings, at_second(250), 1, 104)
    == :graded(2, Comparison { expected: 100, difference: 4, grade: :good })
}
