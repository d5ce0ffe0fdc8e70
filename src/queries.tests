// The engine copies nothing that's larger than the room that it's given.
import bytes
import ./flat_ratings { at_second, flat_rating }
import ./site { Exclusion, Measurement }

type NameSize = Int where 1 <= it <= 255
type CodeSize = Int where 1 <= it <= 64
type Second = u16 where 0 <= it <= 3

data Filed { name_size: NameSize, second: Second, excluder_size: NameSize? }

// The ratings start at seconds 1 and 3.
fn state_with(filings: [Filed]) -> State {
  var state = State()
  for rating in [flat_rating(1, 10), flat_rating(3, 10)] {
    _ = state.execute(:rate("AVON", rating))
  }

  for at, filed in filings {
    measurement = Measurement {
      taken_at: at_second(filed.second) + 1us * at,
      stage: 1,
      discharge: 10,
      hydrographer: "n".repeat(filed.name_size),
    }

    _ = state.execute(:file("AVON", measurement))
    if filed.excluder_size is some(size) {
      exclusion = Exclusion { reason: :ice, excluded_by: "n".repeat(size) }
      _ = state.execute(:exclude("AVON", Size(at + 1), exclusion))
    }
  }

  state
}

fn size_of<T: Owned>(value: T) -> Int { bytes.memory_size(value) else panic("it's plain data") }

// An item's place in a list takes this much, and a list may have as many again to spare.
fn gauging_place() -> Int {
  measurement = Measurement { taken_at: at_second(0), stage: 0, discharge: 0, hydrographer: "" }
  size_of(fit.Gauging { number: 1, measurement, exclusion: none })
}

test "a sample is refused if it may not fit, and is taken if there's ample room" (
  filings: List<Filed>,
  draft_start: Second,
) {
  state = state_with(filings)
  subject = each(Subject.rating(1), Subject.rating(2), Subject.draft(flat_rating(draft_start, 10)))
  query = ReportQuery { code: "AVON", subject }
  sample = sample_of(state, query) else panic("the site has that rating")
  needed = sample.gaugings.sum(gauging => size_of(gauging) + gauging_place())

  expect needed == 0 or look_up(state, :sample(query, needed - 1)) is :too_large
  expect look_up(state, :sample(query, 2 * needed)).value == :sample(sample)
}

test "a rating that the site doesn't have isn't found, however little room there is" {
  state = state_with([Filed { name_size: 3, second: 1, excluder_size: none }])
  query = ReportQuery { code: SiteCode(each("AVON", "TAY")), subject: :rating(each(0, 3)) }
  expect look_up(state, :sample(query, 0)) is :sample(none)
}

test "the tallies are refused if they may not fit, and are made if there's ample room" (
  code_sizes: List<CodeSize>,
) {
  var state = State()
  for size in code_sizes {
    _ = state.execute(:rate(SiteCode("A".repeat(size)), flat_rating(0, 10)))
  }

  place = size_of(Tally { code: "A", entries: 0, ratings: 0 }) - 16  // less its code's block
  needed = tallies_of(state).sum(tally => size_of(tally) + place)

  expect needed == 0 or look_up(state, :tallies(needed - 1)) is :too_large
  expect look_up(state, :tallies(2 * needed)).value == :tallies(Frozen.of(tallies_of(state)))
}
