// Writes the lines of replies. README.md describes the protocol.
import ./fit { Line, Report }
import ./grading { Percent }
import ./queries { Item }
import ./ratings { Assessment, Rating }
import ./site { Entry, Exclusion, Measurement }
import ./state { Receipt }
import ./summary { Summary }
import ./tallies { Tally }

pub fn receipt_line(receipt: Receipt) -> Text {
  claim if receipt is :filed(entry) {
    result.bytes.starts_with("OK {entry.number} ") and shows_percentage(result, entry.assessment)
  }

  match receipt {
    :filed(entry) => "OK {entry.number} {assessment_words(entry.assessment)}\n"
    :rated(number) => "OK {number}\n"
    :excluded(exclusion) => "OK {exclusion_words(exclusion)}\n"
    :included => "OK\n"
  }
}

pub fn item_line(item: Item) -> Text {
  claim if item is :entry(entry) {
    result.bytes.starts_with("{entry.number} ") and shows_percentage(result, entry.assessment)
  }

  match item {
    :entry(entry) => "{entry_words(entry)}\n"
    :rating(number, rating) => rating_line(number, rating)
  }
}

pub fn report_text(report: Report) -> Text {
  Summary { counted, bias, scatter, run } = report.summary
  var text = "OK {report.lines.size} {counted} {percent_word(bias)} {percent_word(scatter)} {run}\n"
  for line in report.lines { text.add(report_line(line)) }
  text
}

pub fn sites_text(tallies: [Tally]) -> Text {
  // It has as many lines as its first says, apart from that one.
  claim result.bytes.starts_with("OK {tallies.size}\n")
  claim result.bytes.count(c => c == '\n') == tallies.size + 1

  var text = "OK {tallies.size}\n"
  for tally in tallies { text.add("{tally.code} {tally.entries} {tally.ratings}\n") }
  text
}

fn report_line(line: Line) -> Text {
  ending = if line.exclusion is some(exclusion) { exclusion_words(exclusion) } else { "- -" }
  "{entry_words(line.entry)} {ending}\n"
}

fn rating_line(number: Int, rating: Rating) -> Text {
  points = rating.curve.points.map(point => "{point.stage}:{point.discharge}")
  "{number} {rating.start} {points.join(" ")}\n"
}

fn entry_words(entry: Entry) -> Text {
  Measurement { hydrographer, taken_at, stage, discharge } = entry.measurement
  "{entry.number} {hydrographer} {taken_at} {stage} {discharge} {assessment_words(entry.assessment)}"
}

// GRADE RATING EXPECTED DIFFERENCE, with a dash for each that the measurement doesn't have.
fn assessment_words(assessment: Assessment) -> Text {
  match assessment {
    :unrated => "unrated - - -"
    :off_curve(rating) => "off_curve {rating} - -"
    :graded(rating, comparison) => {
      difference = percent_word(comparison.difference)
      "{comparison.grade.name} {rating} {comparison.expected} {difference}"
    }
  }
}

fn percent_word(percentage: Percent?) -> Text {
  if percentage is some(percent) { "{percent}%" } else { "-" }
}

fn exclusion_words(exclusion: Exclusion) -> Text {
  "{exclusion.reason.name} {exclusion.excluded_by}"
}

// Whether the line's last word is the assessment's percentage, or a dash if it has none.
spec fn shows_percentage(line: [u8], assessment: Assessment) -> Bool {
  if assessment is :graded(_, comparison) and comparison.difference is some(percent) {
    line.ends_with(" ".bytes + fixed_point_text(percent.units, 2) + "%\n".bytes)
  } else {
    line.ends_with(" -\n")
  }
}
