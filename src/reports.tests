// The office sees how a site's entries fit a rating, or a draft of one.
import time
import server/scenarios
import ./clients { ask, ask_without_reading, restart_each_way, resume_reading, send, with_server }

with scenarios

const mistyped = "FILE WYE 2026-07-01T10:00:00Z 1 110"
const draft = "WYE 2026-04-01 0:0 1:11 2:33 3:55"

fn first_line(request: Str) -> Text { ask(request).cut('\n').0 }

// The site has one rating and seven entries, of which the fourth is mistyped.
fn with_wye(scene: fn()) {
  with_server(() => {
    expect ask("RATE WYE 2026-01-01 0:0 1:10 2:30") == "OK 1"
    expect ask("FIT WYE 1") == "OK 0 0 - - 0"
    filings = [
      ("ann", "FILE WYE 2026-02-01T10:00:00Z 1 9.9"),
      ("ann", "FILE WYE 2026-06-01T10:00:00Z 1.5 22.2"),
      ("ann", "FILE WYE 2026-05-01T10:00:00Z 0.5 5.45"),
      ("ann", mistyped),
      ("bo", "FILE WYE 2026-07-01T11:00:00+01:00 1 11"),
      ("ann", "FILE WYE 2026-08-01T10:00:00Z 2.5 43.5"),
      ("ann", "FILE WYE 2025-12-01T10:00:00Z 1 10"),
    ]
    for at, (name, filing) in filings { expect send(name, filing).starts_with("OK {at + 1} ") }
    scene()
  })
}

test "a report lists a rating's entries in order of time, under their figures" {
  with_wye(() => {
    expect ask("FIT wye 1") == """
      OK 6 5 205.80% 206.20% 4
      1 ann 2026-02-01T10:00:00.000Z 1.000 9.9000 excellent 1 10.0000 -1.00% - -
      3 ann 2026-05-01T10:00:00.000Z 0.500 5.4500 poor 1 5.0000 9.00% - -
      2 ann 2026-06-01T10:00:00.000Z 1.500 22.2000 poor 1 20.0000 11.00% - -
      4 ann 2026-07-01T10:00:00.000Z 1.000 110.0000 poor 1 10.0000 1000.00% - -
      5 bo 2026-07-01T10:00:00.000Z 1.000 11.0000 poor 1 10.0000 10.00% - -
      6 ann 2026-08-01T10:00:00.000Z 2.500 43.5000 off_curve 1 - - - -
      """
  })
}

test "an excluded entry is listed but doesn't count, even after it's sent again" {
  with_wye(() => {
    expect ask("EXCLUDE WYE 4 slip") == "OK slip olga"
    expect send("omar", "EXCLUDE WYE 4 other") == "OK slip olga"
    report = ask("FIT WYE 1")
    expect report.lines()[0] == "OK 6 4 7.25% 7.75% 3"
    expect report.lines()[4]
      == "4 ann 2026-07-01T10:00:00.000Z 1.000 110.0000 poor 1 10.0000 1000.00% slip olga"

    expect send("ann", mistyped) == "OK 4 poor 1 10.0000 1000.00%"
    expect ask("FIT WYE 1") == report
  })
}

test "an entry that's excluded while it's unrated doesn't count under a later rating" {
  with_wye(() => {
    expect ask("EXCLUDE WYE 7 ice") == "OK ice olga"
    expect ask("RATE WYE 2025-01-01 0:0 1:10") == "OK 2"
    expect ask("FIT WYE 2") == """
      OK 1 0 - - 0
      7 ann 2025-12-01T10:00:00.000Z 1.000 10.0000 excellent 2 10.0000 0.00% ice olga
      """
  })
}

// The draft's report under that number, with entry 4 excluded in those words.
fn draft_report(number: Int, exclusion: Str) -> Text {
  """
    OK 5 4 -0.29% 0.74% -1
    3 ann 2026-05-01T10:00:00.000Z 0.500 5.4500 excellent {number} 5.5000 -0.91% - -
    2 ann 2026-06-01T10:00:00.000Z 1.500 22.2000 excellent {number} 22.0000 0.91% - -
    4 ann 2026-07-01T10:00:00.000Z 1.000 110.0000 poor {number} 11.0000 900.00% {exclusion}
    5 bo 2026-07-01T10:00:00.000Z 1.000 11.0000 excellent {number} 11.0000 0.00% - -
    6 ann 2026-08-01T10:00:00.000Z 2.500 43.5000 excellent {number} 44.0000 -1.14% - -
    """
}

test "a draft is tried, added and corrected, and no grade in the register changes" {
  with_wye(() => {
    register = ask("REGISTER WYE")
    expect ask("EXCLUDE WYE 4 slip") == "OK slip olga"
    expect ask("TRY {draft}") == draft_report(2, "slip olga")
    expect first_line("RATINGS WYE") == "OK 1" and ask("RATINGS WYE").lines().size == 2
    expect ask("FIT WYE 2") == "ERR not_found"

    expect ask("RATE {draft}") == "OK 2"
    restart_each_way()
    expect ask("FIT WYE 2") == draft_report(2, "slip olga")
    expect ask("FIT WYE 1") == """
      OK 1 1 -1.00% 1.00% -1
      1 ann 2026-02-01T10:00:00.000Z 1.000 9.9000 excellent 1 10.0000 -1.00% - -
      """
    expect ask("REGISTER WYE") == register
    expect ask("TRY WYE 2025-01-01 0:0 1:10") == """
      OK 1 1 0.00% 0.00% 0
      7 ann 2025-12-01T10:00:00.000Z 1.000 10.0000 excellent 3 10.0000 0.00% - -
      """

    // A draft takes the next number even if it's identical to the rating in force.
    expect ask("TRY {draft}") == draft_report(3, "slip olga")

    for _ in 0..2 { expect send("omar", "INCLUDE WYE 4") == "OK" }
    restart_each_way()
    expect first_line("FIT WYE 2") == "OK 5 5 179.77% 180.59% -1"
    expect send("omar", "EXCLUDE WYE 4 instrument") == "OK instrument omar"
    expect ask("RATE WYE 2026-04-01 0:0 3:60 OVER 2") == "OK 3"
    expect ask("FIT WYE 2") == "OK 0 0 - - 0"
    expect ask("TRY {draft}") == draft_report(4, "instrument omar")
  })
}

test "a draft can be tried at a site that nobody has used, and adds nothing there" {
  with_server(() => {
    expect ask("TRY LUGG 2026-01-01 0:0 1:1") == "OK 0 0 - - 0"
    expect ask("FIT LUGG 1") == "ERR not_found"
    expect ask("RATE LUGG 2026-01-01 0:0 1:2") == "OK 1"
  })
}

test "an error changes nothing, and leaves the connection open" {
  with_wye(() => {
    report = ask("FIT WYE 1")
    for request in ["FIT WYE 0", "FIT LUGG 1", "EXCLUDE WYE 8 ice", "INCLUDE LUGG 1"] {
      expect ask(request) == "ERR not_found"
    }

    expect ask("FIT WYE two") == "ERR bad_number"
    expect ask("FIT WYE") == "ERR wrong_argument_count"
    expect ask("EXCLUDE WYE 1 Ice") == "ERR bad_reason"
    expect ask("TRY WYE 2026-04-01 0:0 1:11 OVER 3") == "ERR bad_curve"
    expect send("ann", "TRY WYE 2026-04-01 0:0 1:11") == "ERR office_only"
    for request in ["FIT WYE 1", "FIT WYE 9", "EXCLUDE WYE 1 ice", "INCLUDE WYE 4"] {
      expect send("ann", request) == "ERR office_only"
    }

    expect ask("FIT WYE 1") == report
  })
}

test "where no flow is expected, none counts as 0.00%, and any other doesn't count" {
  with_server(() => {
    expect ask("RATE LUGG 2026-01-01 0:0 0.2:0 1.2:10") == "OK 1"
    for at, measured in ["1.2 10", "0.1 0", "1.2 9.9999", "0.1 0.05"] {
      expect send("ann", "FILE LUGG 2026-05-0{at + 1}T10:00:00Z {measured}").starts_with("OK ")
    }

    expect first_line("FIT LUGG 1") == "OK 4 3 0.00% 0.00% -1"
    expect ask("FIT LUGG 1").ends_with(" poor 1 0.0000 - - -")
  })
}

test "a tiny flow is compared with the expected discharge as it's shown, which is rounded" {
  with_server(() => {
    filing = "FILE LUGG 2026-05-01T10:00:00Z 0.5"
    expect ask("RATE LUGG 2026-01-01 0:0 1:0.0003") == "OK 1"
    expect send("ann", "{filing} 0.0002") == "OK 1 excellent 1 0.0002 0.00%"
    expect send("ann", "{filing} 0.0001") == "OK 2 poor 1 0.0002 -50.00%"
    expect first_line("FIT LUGG 1") == "OK 2 2 -25.00% 25.00% -1"
  })
}

// Each entry was taken a minute earlier than the one that was filed before it.
fn usk_time(number: Int) -> Moment {
  (time.parse("2026-06-01T00:00:00Z") else panic("that's a time")) - 1m * (number - 1)
}

fn with_usk(scene: fn()) {
  with_server(() => {
    expect ask("RATE USK 2026-01-01 0:0 1:10") == "OK 1"
    _ = send("ann", List.filled_by(3_000, at => "FILE USK {usk_time(at + 1)} 1 10.3").join("\n"))
    scene()
  })
}

test "a long report is in order of time from end to end" {
  with_usk(() => {
    report = ask("FIT USK 1")
    lines = report.lines()
    expect lines[0] == "OK 3000 3000 3.00% 3.00% 3000" and lines.size == 3_001
    for number in 1..=3_000 {
      expect lines[3_001 - number]
        == "{number} ann {usk_time(number)} 1.000 10.3000 good 1 10.0000 3.00% - -"
    }
  })
}

test "a long report shows the site as it began, whatever changes while it's being sent" {
  with_usk(() => {
    request = each("FIT USK 1", "TRY USK 2026-02-01 0:0 1:11")
    expect ask("EXCLUDE USK 2 weed") == "OK weed olga"
    before = ask(request)
    ask_without_reading(request)

    expect send("omar", "EXCLUDE USK 1 ice\nINCLUDE USK 2") == "OK ice omar\nOK"
    expect send("bo", "FILE USK {usk_time(3)} 1 9").starts_with("OK 3001 ")
    expect send("omar", "RATE USK {usk_time(100)} 0:0 1:12") == "OK 2"

    expect resume_reading() == ("{before}\n", false)
    expect first_line(request).starts_with("OK 2900 2900 ")
  })
}
