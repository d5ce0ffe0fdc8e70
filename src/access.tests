// Tokens, and who holds them. What each kind of caller may do is in main.tests.
import server/scenarios { checkpoint, count_writes_containing, start, write_bytes }
import ./clients { reconnect, send, token_of, with_server }

with scenarios

test "no reply, log line or file holds a token, even one that was sent in the wrong place" {
  with_server(() => {
    since = checkpoint()
    token = token_of("office")
    expect send("a", "AUTH {token}") == "OK office"
    expect send("a", "FILE AVON 2026-05-01T10:00:00Z 1 10") == "OK 1 unrated - - -"
    expect send("a", "AUTH {token}") == "ERR unknown_command"
    expect send("b", "AUTH {token}x") == "ERR bad_token"
    expect send("c", "AUTH {token} x") == "ERR sign_in_first"
    expect send("d", token) == "ERR sign_in_first"
    start([])

    expect not since.was_logged(token)
    expect count_writes_containing(token) == 0
  })
}

test "a guess that's close to a token is refused like any other" {
  with_server(() => {
    token = token_of("office")
    guess = each("x", "office", token.first_bytes(token.size - 1), token.upper_ascii())
    reply = write_bytes("stranger", "AUTH {guess}\n", 1s)
    expect reply.bytes() == "ERR bad_token\n" and reply.is_closed()
  })
}

test "a change to OFFICE takes effect at the next start" {
  with_server(() => {
    start(["OFFICE=ann,bo"])
    reconnect()
    expect send("office", "RATE AVON 2026-01-01 0:0 1:10") == "ERR office_only"
    expect send("ann", "RATE AVON 2026-01-01 0:0 1:10") == "OK 1"
    expect send("bo", "RATINGS AVON").starts_with("OK 1\n")
  })
}

test "a token that's been replaced stops working, and its owner keeps their entries" {
  with_server(() => {
    expect send("ann", "FILE AVON 2026-05-01T10:00:00Z 1 10") == "OK 1 unrated - - -"
    start(["TOKENS=ann:a-new-token-for-ann,office:{token_of("office")}"])
    expect send("old tablet", "AUTH {token_of("ann")}") == "ERR bad_token"
    expect send("new tablet", "AUTH a-new-token-for-ann") == "OK ann"
    expect send("new tablet", "FILE AVON 2026-05-01T10:00:00Z 1 10") == "OK 1 unrated - - -"
  })
}
