// Each limit on a connection, from just inside it and from just outside.
import server/scenarios { wait, write_bytes }
import ./clients { ask, send, token_of, with_server }

with scenarios

const filing = "FILE AVON 2026-05-01T10:00:00Z 1 10"

// Once a connection has been seen to close, the next write on its name opens a new one.
fn is_closed(connection: Str) -> Bool { write_bytes(connection, "", 1ms).is_closed() }

test "a connection is closed after five minutes of silence, whether or not it has signed in" {
  with_server(() => {
    expect not is_closed("stranger")
    expect send("ann", filing) == "OK 1 unrated - - -"

    wait(298s)
    expect not is_closed("stranger") and not is_closed("ann")
    wait(4s)
    expect is_closed("stranger") and is_closed("ann")
  })
}

test "each request gives a connection another five minutes" {
  with_server(() => {
    for _ in 0..3 {
      wait(298s)
      expect send("ann", filing) == "OK 1 unrated - - -"
    }
  })
}

// Begins a line, adds a space every ten seconds, and returns at `time` with the line unfinished.
fn trickle(connection: Str, words: Str, time: Duration) {
  began = Clock.monotonic()
  _ = write_bytes(connection, words, 1ms)
  for _ in 0..11 { expect not write_bytes(connection, " ", 10s).is_closed() }
  wait(time - (Clock.monotonic() - began))
}

test "a request may take two minutes to arrive" {
  with_server(() => {
    trickle("ann", filing, 118s)
    expect send("ann", "") == "OK 1 unrated - - -"
  })
}

test "a request that takes over two minutes ends its connection, and isn't run" {
  with_server(() => {
    (connection, words) = each(("ann", filing), ("stranger", "AUTH {token_of("bo")}"))
    trickle(connection, words, 122s)
    expect is_closed(connection)
    expect ask("REGISTER AVON") == "OK 0"
  })
}

fn expect_too_long(connection: Str, line: Str) {
  reply = write_bytes(connection, "{line}\n", 1s)
  expect reply.bytes() == "ERR line_too_long\n" and reply.is_closed()
}

test "AUTH may be 1 KiB long" {
  with_server(() => {
    sign_in = "AUTH {token_of("bo")}"
    expect send("fits", sign_in.pad_end(1_024)) == "OK bo"
    expect_too_long("over", sign_in.pad_end(1_025))
  })
}

test "a request may be 64 KiB long" {
  with_server(() => {
    expect send("ann", filing.pad_end(65_536)) == "OK 1 unrated - - -"
    expect_too_long("bo", filing.pad_end(65_537))
    expect ask("REGISTER AVON 1") == "OK 0"
  })
}
