// How a site's entries fit one rating. Other callers wait while the engine takes a sample, so that
// only copies. The slow work is in `report`, which needs nothing but the sample.
must only panic explicitly

import ./grading { Percent }
import ./ratings { Rating }
import ./site { Entry, Exclusion, Measurement, Site }
import ./summary { Summary }

// What a report is about: one of the site's ratings, or a draft as if it were added now.
pub type Subject = rating(number: Size) | draft(Rating)

// An entry, without the assessment that it got when it was filed.
pub data Gauging { number: Int, measurement: Measurement, exclusion: Exclusion? }

// A rating, and the entries at whose times it's in force, in order of number.
pub data Sample { rating_number: Size, rating: Rating, gaugings: List<Gauging> }

// The entry is assessed against the report's rating.
pub data Row { entry: Entry, exclusion: Exclusion? }
pub data Report { summary: Summary, rows: List<Row> }

// Returns none if the site has no such rating.
pub fn take_sample(site: Site, subject: Subject) -> Sample? {
  match subject {
    :rating(number) => sample_against(site, number, try site.ratings.get(number - 1))
    :draft(draft) => sample_against(site, site.ratings.size + 1, draft)
  }
}

fn sample_against(site: Site, rating_number: Size, rating: Rating) -> Sample {
  period = ratings.period_in_force(site.ratings, rating_number, rating.start)
  var gaugings = List<Gauging>()
  for entry in site.register {
    Entry { number, measurement, .. } = entry
    if period.has(measurement.taken_at) {
      gaugings.push(Gauging { number, measurement, exclusion: site.exclusions.get(number) })
    }
  }

  Sample { rating_number, rating, gaugings }
}

pub fn report(sample: Sample) -> Report {
  var rows = sample.gaugings.map(gauging => assess_afresh(sample, gauging))

  // The sort is stable, so ties stay in order of number.
  rows.sort_by_int(row => row.entry.measurement.taken_at.micros())
  Report { summary: summary.summarize(rows.filter_map(counted_percentage)), rows }
}

fn assess_afresh(sample: Sample, gauging: Gauging) -> Row {
  Gauging { number, measurement, exclusion } = gauging
  assessment = ratings.assess_against(
    sample.rating_number, sample.rating, measurement.stage, measurement.discharge,
  )
  Row { entry: Entry { number, measurement, assessment }, exclusion }
}

// Returns none unless the row counts.
fn counted_percentage(row: Row) -> Percent? {
  if row.exclusion is none and row.entry.assessment is :graded(_, comparison) {
    comparison.difference
  } else {
    none
  }
}
