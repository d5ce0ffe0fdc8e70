// Writes the lines of replies. README.md describes the protocol.
import ./ratings { Assessment, Rating }
import ./site { Entry, Exclusion, Measurement }
import ./state { Item, Receipt }

pub fn receipt_line(receipt: Receipt) -> Text {
  claim if receipt is :filed(entry) {
    result.bytes.starts_with("OK {entry.number} ") and shows_percentage(result, entry.assessment)
  }

  match receipt {
    :filed(entry) => "OK {entry.number} {assessment_words(entry.assessment)}\n"
    :rated(number) => "OK {number}\n"
    :excluded(exclusion) => "OK {exclusion_words(exclusion)}\n"
    :included => "OK\n"
  }
}

pub fn item_line(item: Item) -> Text {
  claim if item is :entry(entry) {
    result.bytes.starts_with("{entry.number} ") and shows_percentage(result, entry.assessment)
  }

  match item {
    :entry(entry) => entry_line(entry)
    :rating(number, rating) => rating_line(number, rating)
  }
}

fn rating_line(number: Int, rating: Rating) -> Text {
  points = rating.curve.points.map(point => "{point.stage}:{point.discharge}")
  "{number} {rating.start} {points.join(" ")}\n"
}

fn entry_line(entry: Entry) -> Text {
  Measurement { hydrographer, taken_at, stage, discharge } = entry.measurement
  "{entry.number} {hydrographer} {taken_at} {stage} {discharge} {assessment_words(entry.assessment)}\n"
}

// GRADE RATING EXPECTED DIFFERENCE, with a dash for each that the measurement doesn't have.
fn assessment_words(assessment: Assessment) -> Text {
  match assessment {
    :unrated => "unrated - - -"
    :off_curve(rating) => "off_curve {rating} - -"
    :graded(rating, comparison) => {
      difference = if comparison.difference is some(percent) { "{percent}%" } else { "-" }
      "{comparison.grade.name} {rating} {comparison.expected} {difference}"
    }
  }
}

fn exclusion_words(exclusion: Exclusion) -> Text {
  "{exclusion.reason.name} {exclusion.excluded_by}"
}

// Whether the line's last word is the assessment's percentage, or a dash if it has none.
spec fn shows_percentage(line: [u8], assessment: Assessment) -> Bool {
  if assessment is :graded(_, comparison) and comparison.difference is some(percent) {
    line.ends_with(" ".bytes + fixed_point_text(percent.units, 2) + "%\n".bytes)
  } else {
    line.ends_with(" -\n")
  }
}
