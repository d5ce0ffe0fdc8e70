// Parses a line into a request. README.md describes the protocol.
import time
import ./curve { Curve, Point }
import ./queries { PageQuery, ReportQuery }
import ./ratings { Rating }
import ./site { Exclusion, Measurement, Reason }
import ./state { Command }
import ./units { CubicMetresPerSecond, Discharge, Metres, SiteCode, Stage }

pub type Request = command(Command) | list(PageQuery) | report(ReportQuery) | sites

// Why a request was rejected. The client gets "ERR" and the case's name.
pub type Rejection =
  | unknown_command
  | wrong_argument_count
  | bad_site
  | bad_time
  | bad_stage
  | bad_discharge
  | bad_curve
  | bad_number
  | bad_reason
  | office_only

pub const max_line_size = 64 << 10  // A rating of a few thousand points fits.
pub const max_sign_in_size = 1 << 10
pub const max_token_size = max_sign_in_size - "AUTH ".size

// Returns the token of an AUTH line, which begins every connection.
pub fn parse_sign_in(line: [u8]) -> Str? {
  ["AUTH", token] = (try line.utf8()).words().list() else return none
  token
}

// `sender` is the name that the client signed in with.
pub fn parse(sender: Str, line: [u8]) -> Request {
  text = line.utf8() else fail Rejection.unknown_command
  words = text.words().list()
  match words {
    ["FILE", code, taken_at, stage, discharge] =>
      :command(:file(parse_site(code), parse_measurement(sender, taken_at, stage, discharge)))
    ["RATE", code, start, ..] => :command(parse_rate(parse_site(code), start, words[3..]))
    ["REGISTER", code] => :list(PageQuery { listing: :register, code: parse_site(code), skip: 0 })
    ["REGISTER", code, after] =>
      :list(PageQuery { listing: :register, code: parse_site(code), skip: parse_number(after) })
    ["RATINGS", code] => :list(PageQuery { listing: :ratings, code: parse_site(code), skip: 0 })
    ["FIT", code, number] =>
      :report(ReportQuery { code: parse_site(code), subject: :rating(parse_number(number)) })
    ["TRY", code, start, ..] => :report(parse_try(parse_site(code), start, words[3..]))
    ["EXCLUDE", code, number, reason] =>
      :command(:exclude(parse_site(code), parse_number(number), parse_exclusion(sender, reason)))
    ["INCLUDE", code, number] => :command(:include(parse_site(code), parse_number(number)))
    ["SITES"] => :sites
    [
      "FILE" | "RATE" | "REGISTER" | "RATINGS" | "FIT" | "TRY" | "EXCLUDE" | "INCLUDE" | "SITES",
      ..,
    ] => fail Rejection.wrong_argument_count
    else => fail Rejection.unknown_command
  }
}

fn parse_measurement(sender: Str, taken_at: Str, stage: Str, discharge: Str) -> Measurement {
  Measurement {
    hydrographer: sender,
    taken_at: parse_time(taken_at),
    stage: parse_stage(stage),
    discharge: parse_discharge(discharge),
  }
}

fn parse_exclusion(sender: Str, word: Str) -> Exclusion {
  reason = Reason.from_name(word) else fail Rejection.bad_reason
  Exclusion { reason, excluded_by: sender }
}

// `words` are the rating's points, and then perhaps OVER and a number.
fn parse_rate(code: SiteCode, start: Str, words: [Str]) -> Command {
  at = words.find("OVER") else return :rate(code, parse_rating(start, words))
  [number] = words[at + 1..] else fail Rejection.bad_number
  over = parse_number(number)
  :rate_over(code, parse_rating(start, words[..at]), over)
}

fn parse_try(code: SiteCode, start: Str, points: [Str]) -> ReportQuery {
  if points.has("OVER") { fail Rejection.bad_curve }
  ReportQuery { code, subject: :draft(parse_rating(start, points)) }
}

fn parse_rating(start: Str, points: [Str]) -> Rating {
  curve = Curve.through(points.map(parse_point)) else fail Rejection.bad_curve
  Rating { start: parse_start(start), curve }
}

// A point is written as STAGE:DISCHARGE.
fn parse_point(word: Str) -> Point {
  (stage, rest) = word.cut(':')
  discharge = rest else fail Rejection.bad_curve
  Point { stage: parse_stage(stage), discharge: parse_discharge(discharge) }
}

fn parse_start(word: Str) -> Moment {
  if time.Date.parse(word) is some(date) { date.start_of_day() } else { parse_time(word) }
}

fn parse_number(word: Str) -> Size {
  number = word.to_int() else fail Rejection.bad_number
  Size.of(number) else fail Rejection.bad_number
}

fn parse_site(word: Str) -> SiteCode {
  SiteCode.of(word.upper_ascii()) else fail Rejection.bad_site
}

fn parse_time(word: Str) -> Moment { time.parse(word) else fail Rejection.bad_time }

fn parse_stage(word: Str) -> Stage {
  metres = Metres.read(word) else fail Rejection.bad_stage
  Stage.of(metres) else fail Rejection.bad_stage
}

fn parse_discharge(word: Str) -> Discharge {
  flow = CubicMetresPerSecond.read(word) else fail Rejection.bad_discharge
  Discharge.of(flow) else fail Rejection.bad_discharge
}
