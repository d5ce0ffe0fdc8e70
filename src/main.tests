// The protocol, as clients see it. Simultaneous clients are in races.tests.
import tasks
import server/scenarios {
  checkpoint, close, kill, send_sigterm, start, start_build, wait, write_bytes,
}
import ./clients { ask, reconnect, restart_each_way, send, with_server }

with scenarios

test "each site has its own numbers, and a rejected filing takes none" {
  with_server(() => {
    expect send("ann", "FILE AVON 2026-05-01T10:00:00Z 1 10") == "OK 1 unrated - - -"
    expect send("ann", "FILE TAY 2026-05-01T11:00:00Z 1 10") == "OK 1 unrated - - -"
    expect send("bo", "FILE AVON 2026-05-01T12:00:00Z 1 -10") == "ERR bad_discharge"
    expect send("bo", "FILE avon 2026-05-01T09:00:00Z 1 10") == "OK 2 unrated - - -"
  })
}

test "numbering carries on however the server ended" {
  with_server(() => {
    expect send("ann", "FILE AVON 2026-05-01T10:00:00Z 1 10") == "OK 1 unrated - - -"
    restart_each_way()
    expect send("ann", "FILE AVON 2026-05-01T11:00:00Z 1 10") == "OK 2 unrated - - -"
  })
}

test "a line that isn't a command closes the connection, and the lines after it aren't run" {
  with_server(() => {
    line = each("HELLO", "", "file AVON 2026-05-01T10:00:00Z 1 10")
    reply = write_bytes("bo", "{line}\nFILE AVON 2026-05-01T10:00:00Z 1 10\n", 1s)
    expect reply.bytes() == "ERR unknown_command\n"
    expect reply.is_closed()
    expect send("ann", "FILE AVON 2026-05-01T11:00:00Z 1 10") == "OK 1 unrated - - -"
  })
}

test "a line that's too long is rejected" {
  with_server(() => {
    expect send("ann", "FILE {"A".repeat(70_000)}") == "ERR line_too_long"
  })
}

test "the register lists a site's measurements in the order of their numbers" {
  with_server(() => {
    expect ask("REGISTER AVON") == "OK 0"
    expect send("ann", "FILE AVON 2026-05-01T12:00:00+02:00 1.5 10") == "OK 1 unrated - - -"
    expect send("ann", "FILE AVON 2026-04-01T10:00:00Z -0.02 0.0005") == "OK 2 unrated - - -"

    expect ask("REGISTER AVON") == """
      OK 2
      1 ann 2026-05-01T10:00:00.000Z 1.500 10.0000 unrated - - -
      2 ann 2026-04-01T10:00:00.000Z -0.020 0.0005 unrated - - -
      """
    expect ask("REGISTER AVON 1")
      == "OK 1\n2 ann 2026-04-01T10:00:00.000Z -0.020 0.0005 unrated - - -"
    expect ask("REGISTER AVON {each(2, 3)}") == "OK 0"
  })
}

test "a register of several pages is listed whole" {
  with_server(() => {
    filings = List.filled_by(600, i => "FILE AVON 2026-05-01T10:00:00Z 1 {i + 1}")
    expect send("ann", filings.join("\n")).lines().size == 600

    for after in [0, 88, 343, 344] {
      lines = ask("REGISTER AVON {after}").lines()
      expect lines[0] == "OK {600 - after}" and lines.size == 601 - after
      for at in 1..lines.size {
        expect lines[at].starts_with(
          "{after + at} ann 2026-05-01T10:00:00.000Z 1.000 {after + at}.0"
        )
      }
    }
  })
}

test "a filing is graded by the rating in force when it was taken, and keeps its grade" {
  with_server(() => {
    expect ask("RATE AVON 2026-01-01 0:0 1:10 2:50") == "OK 1"
    expect ask("RATE AVON 2026-06-01 0:0 2:24") == "OK 2"
    expect send("ann", "FILE AVON 2026-06-01T00:00:00Z 1 11.4") == "OK 1 good 2 12.0000 -5.00%"
    expect send("ann", "FILE AVON 2026-05-31T23:59:59Z 1 11.4") == "OK 2 poor 1 10.0000 14.00%"
    expect send("ann", "FILE AVON 2025-12-31T23:59:59Z 1 11.4") == "OK 3 unrated - - -"
    expect send("ann", "FILE AVON 2026-07-01T00:00:00Z 3 90") == "OK 4 off_curve 2 - -"
    expect send("ann", "FILE AVON 2026-08-01T00:00:00Z 0 0.1") == "OK 5 poor 2 0.0000 -"
    expect send("ann", "FILE TAY 2026-07-01T00:00:00Z 1 12") == "OK 1 unrated - - -"

    register = ask("REGISTER AVON")
    expect register.lines()[1]
      == "1 ann 2026-06-01T00:00:00.000Z 1.000 11.4000 good 2 12.0000 -5.00%"

    // This corrects rating 2, for later filings only.
    expect ask("RATE AVON 2026-06-01 0:0 2:22.8") == "OK 3"
    send_sigterm()
    start([])
    reconnect()
    expect ask("REGISTER AVON") == register
    expect send("ann", "FILE AVON 2026-06-02T00:00:00Z 1 11.4") == "OK 6 excellent 3 11.4000 0.00%"
  })
}

test "nothing is run for a client that hasn't signed in" {
  with_server(() => {
    (first_line, error) = each(("AUTH ann-guess", "bad_token"), ("REGISTER AVON", "sign_in_first"))
    reply = write_bytes("stranger", "{first_line}\nFILE AVON 2026-05-01T10:00:00Z 1 10\n", 1s)
    expect reply.bytes() == "ERR {error}\n"
    expect reply.is_closed()
    expect ask("REGISTER AVON") == "OK 0"
  })
}

test "only the office can add a rating or read, and anyone can file" {
  with_server(() => {
    expect send("ann", "RATE AVON 2026-01-01 0:0 1:10") == "ERR office_only"
    expect send("ann", "REGISTER AVON") == "ERR office_only"
    expect send("ann", "RATINGS AVON") == "ERR office_only"
    expect ask("RATINGS AVON") == "OK 0"
    expect send("ann", "FILE AVON 2026-05-01T10:00:00Z 1 10") == "OK 1 unrated - - -"
    expect ask("FILE AVON 2026-05-01T11:00:00Z 1 10") == "OK 2 unrated - - -"
  })
}

test "a request's words are checked first, then its sender, and then that the site has its number" {
  with_server(() => {
    for name in ["ann", "olga"] { expect send(name, "EXCLUDE WYE 9 Ice") == "ERR bad_reason" }
    expect send("ann", "EXCLUDE WYE 9 ice") == "ERR office_only"
    expect ask("EXCLUDE WYE 9 ice") == "ERR not_found"
    expect ask("FIT WYE 72057594037927936") == "ERR not_found"
    expect ask("FIT WYE 72057594037927937") == "ERR bad_number"
  })
}

test "a measurement that's sent again gets its first reply, even after a new rating and a crash" {
  with_server(() => {
    expect send("ann", "FILE AVON 2026-05-01T10:00:00Z 1 10") == "OK 1 unrated - - -"
    expect ask("RATE AVON 2026-01-01 0:0 1:10") == "OK 1"
    kill()
    start([])
    reconnect()
    expect send("ann", "FILE avon 2026-05-01T11:00:00+01:00 1.0 10.0") == "OK 1 unrated - - -"

    // Someone else's measurement isn't a repeat, and nor is one that differs at all.
    expect send("bo", "FILE AVON 2026-05-01T10:00:00Z 1 10").starts_with("OK 2 excellent")
    expect send("ann", "FILE AVON 2026-05-01T10:00:00Z 1 10.0001").starts_with("OK 3 excellent")
  })
}

test "a rating that's sent again keeps its number, unless another has replaced it" {
  with_server(() => {
    expect ask("RATE AVON 2026-01-01 0:0 1:10") == "OK 1"
    expect ask("RATE AVON 2026-06-01 0:0 1:10") == "OK 2"
    expect ask("RATE AVON 2026-01-01 0:0 1:10") == "OK 1"
    expect ask("RATE AVON 2026-01-01 0:0 1:11") == "OK 3"
    expect ask("RATE AVON 2026-01-01 0:0 1:10") == "ERR replaced"
    expect ask("RATE AVON 2026-01-01 0:0 1:10 OVER 3") == "OK 4"
  })
}

test "the office can see the ratings that a register names" {
  with_server(() => {
    expect ask("RATE AVON 2026-06-01 -0.1:0 1:10 2:50.5") == "OK 1"
    expect ask("RATE AVON 2026-01-01T00:00:00+13:00 0:0 1:9") == "OK 2"
    expect ask("RATINGS avon") == """
      OK 2
      1 2026-06-01T00:00:00.000Z -0.100:0.0000 1.000:10.0000 2.000:50.5000
      2 2025-12-31T11:00:00.000Z 0.000:0.0000 1.000:9.0000
      """
  })
}

test "a register that grows while it's being listed has as many lines as its count says" {
  with_server(() => {
    filings = List.filled_by(1_600, i => "FILE AVON 2026-05-01T10:00:00Z 1 {i + 1}")
    _ = send("ann", filings[..1_500].join("\n"))
    (_, listing) = tasks.all(
      () => send("ann", filings[1_500..].join("\n")),
      () => {
        wait(20ms)
        ask("REGISTER AVON")
      },
    )

    lines = listing.lines()
    count = lines.size - 1
    expect 1_500 < count < 1_600 and lines[0] == "OK {count}"
    expect lines[count].starts_with("{count} ann ")
  })
}

test "a filing that's cut off partway through its discharge isn't entered" {
  with_server(() => {
    _ = write_bytes("ann", "FILE AVON 2026-05-01T10:00:00Z 1 12", 1s)
    close("ann")
    wait(1s)
    expect ask("REGISTER AVON") == "OK 0"
  })
}

test "the earliest, latest and finest times are graded, saved and recognized as repeats" {
  with_server(() => {
    expect ask("RATE AVON 2026-01-01T00:00:00.000002Z 0:0 1:10") == "OK 1"
    cases = [
      ("0000-01-01T00:00:00.000Z", "1 unrated - - -"),
      ("2026-01-01T00:00:00.000001Z", "2 unrated - - -"),
      ("2026-01-01T00:00:00.000002Z", "3 excellent 1 10.0000 0.00%"),
      ("9999-12-31T23:59:59.999999Z", "4 excellent 1 10.0000 0.00%"),
    ]
    for (taken_at, receipt) in cases {
      expect send("ann", "FILE AVON {taken_at} 1 10") == "OK {receipt}"
    }

    // One start loads a snapshot, and the other runs the log again.
    if each(false, true) { send_sigterm() } else { kill() }
    start([])
    reconnect()
    register = ask("REGISTER AVON")
    for (taken_at, receipt) in cases {
      expect register.contains(" ann {taken_at} ")
      expect send("ann", "FILE AVON {taken_at} 1 10") == "OK {receipt}"
    }
  })
}

test "with DATA_THERE, a mistyped folder doesn't begin the numbers again" {
  with_server(() => {
    expect send("ann", "FILE AVON 2026-05-01T10:00:00Z 1 10") == "OK 1 unrated - - -"
    send_sigterm()
    since = checkpoint()
    start(["DATA_THERE=1", "--listen", "127.0.0.1:8090", "--data", "dat"])
    expect since.exit_codes() == [2]

    start(["--listen", "127.0.0.1:8090", "--data", "data"])
    reconnect()
    expect send("ann", "FILE AVON 2026-05-01T11:00:00Z 1 10") == "OK 2 unrated - - -"
  })
}

test "a new build, whose rules may differ, won't grade the filings in a crash's log again" {
  with_server(() => {
    expect send("ann", "FILE AVON 2026-05-01T10:00:00Z 1 10") == "OK 1 unrated - - -"
    kill()
    since = checkpoint()
    start_build(1, [])
    expect since.exit_codes() == [2]

    start_build(0, [])
    send_sigterm()
    start_build(1, [])
    reconnect()
    expect send("ann", "FILE AVON 2026-05-01T11:00:00Z 1 10") == "OK 2 unrated - - -"
  })
}
