// Parses a line into a request. README.md describes the protocol.
import time
import ./site { Measurement }
import ./state { Command }
import ./units { CubicMetresPerSecond, Discharge, Metres, SiteCode, Stage }

// Why a request was rejected. The client gets "ERR" and the case's name.
pub type Rejection =
  | unknown_command
  | wrong_argument_count
  | bad_site
  | bad_time
  | bad_stage
  | bad_discharge

pub fn parse(line: [u8]) -> Command {
  text = line.utf8() else fail Rejection.unknown_command
  match text.words().list() {
    ["FILE", code, taken_at, stage, discharge] => :file(parse_site(code), Measurement {
      taken_at: parse_time(taken_at),
      stage: parse_stage(stage),
      discharge: parse_discharge(discharge),
    })
    ["FILE", ..] => fail Rejection.wrong_argument_count
    else => fail Rejection.unknown_command
  }
}

fn parse_site(word: Str) -> SiteCode {
  SiteCode.of(word.upper_ascii()) else fail Rejection.bad_site
}

fn parse_time(word: Str) -> Moment { time.parse(word) else fail Rejection.bad_time }

fn parse_stage(word: Str) -> Stage {
  metres = Metres.read(word) else fail Rejection.bad_stage
  Stage.of(metres) else fail Rejection.bad_stage
}

fn parse_discharge(word: Str) -> Discharge {
  flow = CubicMetresPerSecond.read(word) else fail Rejection.bad_discharge
  Discharge.of(flow) else fail Rejection.bad_discharge
}
