import ./flat_ratings { at_second, flat_rating }
import ./units { CubicMetresPerSecond }

// Each entry is of 104, and is filed before there's any rating.
fn site_with(times: [u8], added: [Rating]) -> Site {
  var site = Site()
  for at, time in times {
    taken_at = at_second(time)
    _ = site.file(Measurement { taken_at, stage: 1, discharge: 104, hydrographer: "tablet{at}" })
  }

  for rating in added { _ = site.add_rating(rating, none) }
  site
}

fn fit_of(site: Site, number: Size) -> Report {
  report(take_sample(site, :rating(number)) else panic("the site has that rating"))
}

fn Report.numbers(self) -> List<Int> { @lines.map(line => line.entry.number) }

test "a report runs from its rating's start until the next one's, by time and then by number" {
  site = site_with([20, 19, 10, 9, 19, 10], [flat_rating(20, 100), flat_rating(10, 100)])
  expect fit_of(site, 1).numbers() == [1]
  expect fit_of(site, 2).numbers() == [3, 6, 2, 5]
  expect take_sample(site, :rating(each(0, 3))) is none
}

test "a correction takes all of a rating's entries, and assesses them afresh" {
  site = site_with([10, 11], [flat_rating(10, 100), flat_rating(10, 104)])
  expect fit_of(site, 1).lines.is_empty()
  expect fit_of(site, 2).summary == Summary { counted: 2, bias: 0, scatter: 0, run: 0 }
}

test "an entry that's excluded is listed, but neither counts nor stops a run" {
  var site = site_with([10, 11, 12], [flat_rating(10, 100)])
  exclusion = site.exclude(2, Exclusion { reason: :ice, excluded_by: "olga" })
  expect fit_of(site, 1).lines.map(line => line.exclusion) == [none, exclusion, none]
  expect fit_of(site, 1).summary == Summary { counted: 2, bias: 4, scatter: 4, run: 2 }
}

test "an entry is in exactly one report, or in none if no rating had started" (
  times: List<u8>,
  starts: [u8; 5],
) {
  // There are few times, so that they often tie.
  added = List.filled_by(5, at => flat_rating(starts[at] % 8, CubicMetresPerSecond.units(at)))
  site = site_with(times.map(time => time % 8), added)
  listed = List.filled_by(5, at => fit_of(site, at + 1)).flat_map(each => each.numbers())
  for entry in site.register {
    has_started = added.any(rating => rating.start <= entry.measurement.taken_at)
    expect listed.count(number => number == entry.number) == if has_started { 1 } else { 0 }
  }
}

test "a draft gets the report that it has once it's added" (times: List<u8>, starts: [u8; 5]) {
  added = List.filled_by(5, at => flat_rating(starts[at] % 8, CubicMetresPerSecond.units(at)))
  before = site_with(times.map(time => time % 8), added[..4])
  after = site_with(times.map(time => time % 8), added)
  expect take_sample(before, :draft(added[4])).map(report) == fit_of(after, 5)
}
