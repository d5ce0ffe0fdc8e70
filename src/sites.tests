// The office lists the sites. Codes that hold a token are in access.tests.
import server/scenarios { set_disk_fault, wait }
import ./clients { ask, ask_without_reading, restart_each_way, resume_reading, send, with_server }

with scenarios

const by_ann = "FILE AVON 2026-05-01T10:00:00Z 1 10"
const after_correction = "OK 2\nAV0N 1 0\nAVON 2 2"

// Bo mistypes the code of his second measurement.
fn rate_and_file() {
  expect ask("RATE avon 2026-01-01 0:0 1:10") == "OK 1"
  expect send("ann", by_ann).starts_with("OK 1 ")
  expect send("bo", "FILE Avon 2026-05-01T11:00:00Z 1 101").starts_with("OK 2 ")
  expect send("bo", "FILE av0n 2026-05-01T12:00:00Z 1 10.1").starts_with("OK 1 ")
}

fn resend_exclude_and_correct() {
  expect send("ann", by_ann).starts_with("OK 1 ")
  expect ask("EXCLUDE AVON 2 slip") == "OK slip olga"
  for _ in 0..2 { expect ask("RATE AVON 2026-01-01 0:0 1:11 OVER 1") == "OK 2" }
}

fn with_avon(scene: fn()) {
  with_server(() => {
    rate_and_file()
    resend_exclude_and_correct()
    scene()
  })
}

test "each site is listed with its counts, which include excluded entries and replaced ratings" {
  with_server(() => {
    expect ask("SITES") == "OK 0"
    rate_and_file()
    expect ask("SITES") == "OK 2\nAV0N 1 0\nAVON 2 1"
    resend_exclude_and_correct()
    expect ask("SITES") == after_correction
  })
}

test "a site isn't listed for being asked about, or for a request that was refused" {
  with_avon(() => {
    expect ask("REGISTER TAY") == "OK 0" and ask("RATINGS TAY") == "OK 0"
    expect ask("TRY TAY 2026-01-01 0:0 1:10") == "OK 0 0 - - 0"
    for request in ["EXCLUDE TAY 1 ice", "INCLUDE TAY 1", "FIT TAY 1"] {
      expect ask(request) == "ERR not_found"
    }

    expect ask("RATE TAY 2026-01-01 0:0 1:10 OVER 1") == "ERR not_in_force"
    expect send("ann", "FILE TAY 2026-05-01T10:00:00Z 1 -3") == "ERR bad_discharge"
    expect send("ann", "RATE TAY 2026-01-01 0:0 1:10") == "ERR office_only"
    expect ask("SITES") == after_correction
  })
}

test "SITES is for the office and has no arguments, and an error leaves the connection open" {
  with_avon(() => {
    expect send("ann", "SITES") == "ERR office_only"
    expect send("ann", "SITES AVON") == "ERR wrong_argument_count"
    expect send("ann", by_ann).starts_with("OK 1 ")
    expect ask("SITES AVON") == "ERR wrong_argument_count"
    expect ask("SITES") == after_correction
  })
}

const nine_sites = """
  10 0 1
  9 0 1
  A 0 1
  A-1 0 1
  A.1 0 1
  A1 0 1
  AV0N 1 0
  AVON 2 2
  A_1 0 1
  """

fn with_nine_sites(scene: fn()) {
  with_avon(() => {
    for code in ["a_1", "A1", "9", "a.1", "A", "10", "a-1"] {
      expect ask("RATE {code} 2026-01-01 0:0 1:10") == "OK 1"
    }

    scene()
  })
}

test "the sites are in ASCII order of code, however the server was restarted" {
  with_nine_sites(() => {
    expect ask("SITES") == "OK 9\n{nine_sites}"
    restart_each_way()
    expect ask("SITES") == "OK 9\n{nine_sites}"
  })
}

// Ann files at each, from the last to the first. Returns the sites' lines, in order.
fn file_at_3000_sites(prefix: Str) -> Text {
  codes = List.filled_by(3_000, at => "{prefix}{(at + 1).zero_pad(4)}")
  _ = send("ann", codes.reversed().map(code => "FILE {code} 2026-05-01T10:00:00Z 1 1").join("\n"))
  codes.map(code => "{code} 1 0").join("\n")
}

test "a long list is in order from end to end" {
  with_nine_sites(() => {
    lines = file_at_3000_sites("S")
    expect ask("SITES") == "OK 3009\n{nine_sites}\n{lines}"
  })
}

test "a long list shows the sites as it began, whatever is filed or rated while it's being sent" {
  with_server(() => {
    prefix = "S".repeat(60)
    lines = file_at_3000_sites(prefix)
    ask_without_reading("SITES")

    for code in ["A", "{prefix}3000", "TAY"] {
      expect send("bo", "FILE {code} 2026-05-01T10:00:00Z 1 1").starts_with("OK ")
      expect send("omar", "RATE {code} 2026-01-01 0:0 1:10") == "OK 1"
    }

    expect resume_reading() == ("OK 3001\nLUGG 1 0\n{lines}\n", false)
    after = ask("SITES")
    expect after.starts_with("OK 3003\nA 1 1\n") and after.ends_with("3000 2 1\nTAY 1 1")
  })
}

test "a site isn't listed for a filing that couldn't be saved" {
  with_avon(() => {
    set_disk_fault(:full)
    expect send("ann", "FILE TAY 2026-05-01T10:00:00Z 1 1") == "ERR try_again"
    expect ask("SITES") == after_correction
  })
}

test "SITES gets an error while a filing may or may not be saved, and the connection stays open" {
  with_avon(() => {
    filing = "FILE TAY 2026-05-01T10:00:00Z 1 1"
    set_disk_fault(:error)
    expect send("ann", filing) == "ERR try_again"
    expect ask("SITES") == "ERR try_again"

    set_disk_fault(:ok)
    wait(1m)
    expect send("ann", filing) == "OK 1 unrated - - -"
    expect ask("SITES") == "OK 3\nAV0N 1 0\nAVON 2 2\nTAY 1 0"
  })
}
