// How a site's entries fit one rating. Other callers wait while the engine takes a sample, so that
// only copies. The slow work is in `report`, which needs nothing but the sample.
must only panic explicitly

import ./grading { Percent }
import ./ratings { Period, Rating }
import ./site { Entry, Exclusion, Measurement, Site }
import ./summary { Summary }

// What a report is about: one of the site's ratings, or a draft as if it were added now.
pub type Subject = rating(number: Size) | draft(Rating)

// A subject as the site stands now: its rating, that rating's number, and when it's in force.
pub type Scope { rating_number: Size, rating: read Rating, period: Period }

// An entry, without the assessment that it got when it was filed.
pub data Gauging { number: Int, measurement: Measurement, exclusion: Exclusion? }

// A rating, and the entries at whose times it's in force, in order of number.
pub data Sample { rating_number: Size, rating: Rating, gaugings: List<Gauging> }

// The entry is assessed against the report's rating.
pub data Line { entry: Entry, exclusion: Exclusion? }
pub data Report { summary: Summary, lines: List<Line> }

// Returns none if the site has no such rating.
pub fn scope_of(site: Site, subject: Subject) -> Scope? {
  match subject {
    :rating(number) => scope_for(site, number, try site.ratings.get(number - 1))
    :draft(draft) => scope_for(site, site.ratings.size + 1, draft)
  }
}

fn scope_for(site: Site, rating_number: Size, rating: Rating) -> Scope {
  period = ratings.period_in_force(site.ratings, rating_number, rating.start)
  Scope { rating_number, rating, period }
}

// Whether the entry belongs in the report.
pub fn Scope.has(self, entry: Entry) -> Bool { @period.has(entry.measurement.taken_at) }

// Returns none if the site has no such rating.
pub fn take_sample(site: Site, subject: Subject) -> Sample? {
  claim if subject is :rating(number) { (result is not none) == (1 <= number <= site.ratings.size) }
  claim if subject is :rating(number) and result is some(sample) {
    sample.rating_number == number and sample.rating == site.ratings[number - 1]
  }

  claim if subject is :draft(draft) {
    result is some(sample)
      and sample.rating_number == site.ratings.size + 1
      and sample.rating == draft
  }

  claim if result is some(sample) { is_sample_of(site, sample) }

  scope = try scope_of(site, subject)
  var gaugings = List<Gauging>()
  for entry in site.register {
    Entry { number, measurement, .. } = entry
    if scope.has(entry) {
      gaugings.push(Gauging { number, measurement, exclusion: site.exclusions.get(number) })
    }
  }

  Sample { rating_number: scope.rating_number, rating: scope.rating, gaugings }
}

// Whether it has each entry at whose time its rating is in force, once, and has nothing else.
spec fn is_sample_of(site: Site, sample: Sample) -> Bool {
  is_by_number(sample.gaugings)
    and (every gauging in sample.gaugings {
      is_copied(site, gauging) and covers(site, sample, gauging.measurement.taken_at)
    })
    and (every at, entry in site.register {
      if covers(site, sample, entry.measurement.taken_at) { has_number(sample.gaugings, at + 1) }
    })
}

spec fn covers(site: Site, sample: Sample, time: Moment) -> Bool {
  ratings.is_in_force(site.ratings, sample.rating_number, sample.rating.start, time)
}

spec fn is_copied(site: Site, gauging: Gauging) -> Bool {
  1 <= gauging.number <= site.register.size
    and gauging.measurement == site.register[gauging.number - 1].measurement
    and gauging.exclusion == site.exclusions.get(gauging.number)
}

spec fn is_by_number(gaugings: [Gauging]) -> Bool {
  every later in 0..gaugings.size {
    every earlier in 0..later { gaugings[earlier].number < gaugings[later].number }
  }
}

spec fn has_number(gaugings: [Gauging], number: Int) -> Bool {
  any gauging in gaugings { gauging.number == number }
}

pub fn report(sample: Sample) -> Report {
  // **Lines.** There's one for each gauging, in order of time, with ties in order of number.
  claim is_permutation(result.lines, sample.gaugings.map(gauging => assess_afresh(sample, gauging)))
  claim every later in 0..result.lines.size {
    every earlier in 0..later {
      is_in_order(result.lines[earlier].entry, result.lines[later].entry)
    }
  }

  // **Figures** are those of the lines that count, in that order.
  claim result.summary == summary.summarize(result.lines.filter_map(counted_percentage))

  var lines = sample.gaugings.map(gauging => assess_afresh(sample, gauging))
  lines.sort_by(line => (line.entry.measurement.taken_at, line.entry.number))
  Report { summary: summary.summarize(lines.filter_map(counted_percentage)), lines }
}

spec fn is_in_order(earlier: Entry, later: Entry) -> Bool {
  earlier.measurement.taken_at < later.measurement.taken_at
    or (earlier.measurement.taken_at == later.measurement.taken_at
      and earlier.number <= later.number)
}

fn assess_afresh(sample: Sample, gauging: Gauging) -> Line {
  spec filed = gauging.measurement
  claim result.entry.number == gauging.number and result.entry.measurement == filed
  claim result.exclusion == gauging.exclusion
  claim result.entry.assessment
    == ratings.assess_against(sample.rating_number, sample.rating, filed.stage, filed.discharge)

  Gauging { number, measurement, exclusion } = gauging
  assessment = ratings.assess_against(
    sample.rating_number, sample.rating, measurement.stage, measurement.discharge,
  )
  Line { entry: Entry { number, measurement, assessment }, exclusion }
}

// Returns none unless the line counts.
fn counted_percentage(line: Line) -> Percent? {
  claim if line.exclusion is not none { result is none }
  claim if line.exclusion is none {
    match line.entry.assessment {
      :unrated | :off_curve(_) => result is none
      :graded(_, comparison) => result == comparison.difference
    }
  }

  if line.exclusion is none and line.entry.assessment is :graded(_, comparison) {
    comparison.difference
  } else {
    none
  }
}

// An entry is in the sample of the rating that a filing at its time would be graded against now,
// and in no other. So it's in exactly one, or in none if no rating had started.
pub proof fn entry_is_in_one_sample(site: Site, at: Size, number: Size) {
  require at < site.register.size

  spec in_force = ratings.find_in_force(site.ratings, site.register[at].measurement.taken_at)
  claim (take_sample(site, :rating(number)) is some(sample) and has_number(sample.gaugings, at + 1))
    == (in_force == number - 1)
}

// A draft is tried on just the entries that it has once it's added.
pub proof fn draft_is_sampled_as_if_added(before: Site, after: Site, draft: Rating, at: Size) {
  require after.ratings == before.ratings + [draft] and after.register == before.register
  require at < before.register.size

  claim take_sample(before, :draft(draft)) is some(tried)
    and take_sample(after, :rating(after.ratings.size)) is some(added)
    and tried.rating_number == added.rating_number
    and tried.rating == added.rating
    and has_number(tried.gaugings, at + 1) == has_number(added.gaugings, at + 1)
}
