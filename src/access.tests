// Tokens, and who holds them. What each kind of caller may do is in main.tests, and which settings
// of TOKENS are refused is in token_pairs.tests.
import server/scenarios { checkpoint, count_writes_containing, start, write_bytes }
import ./clients { ask, reconnect, refusal_of, send, start_with, token_of, with_server }

with scenarios

test "no reply, log line or file holds a token, even one that was sent in the wrong place" {
  with_server(() => {
    since = checkpoint()
    token = token_of("olga")
    expect send("a", "AUTH {token}") == "OK olga"
    expect send("a", "FILE AVON 2026-05-01T10:00:00Z 1 10") == "OK 1 unrated - - -"
    expect send("a", "AUTH {token}") == "ERR unknown_command"
    expect send("b", "AUTH {token}x") == "ERR bad_token"
    expect send("c", "AUTH {token} x") == "ERR sign_in_first"
    expect send("d", token) == "ERR sign_in_first"
    start([])

    expect not since.was_logged(token)
    expect count_writes_containing(token) == 0
  })
}

test "SITES leaves out a site whose code holds a token, until that token is replaced" {
  with_server(() => {
    since = checkpoint()
    token = token_of(each("ann", "bo"))
    code = each(token, token.upper_ascii(), "z.{token}.z")
    expect send("ann", "FILE {code} 2026-05-01T10:00:00Z 1 10") == "OK 1 unrated - - -"
    expect send("ann", "FILE A-0123456789abcdef 2026-05-01T10:00:00Z 1 10") == "OK 1 unrated - - -"
    expect ask("RATE {token_of("olga")} 2026-01-01 0:0 1:10") == "OK 1"
    expect ask("SITES") == "OK 1\nA-0123456789ABCDEF 1 0"
    expect ask("REGISTER {code}").starts_with("OK 1\n1 ann ")
    expect not since.was_logged(token) and not since.was_logged(token.upper_ascii())

    start_with("olga:{token_of("olga")}")
    expect send("desk", "AUTH {token_of("olga")}") == "OK olga"
    expect send("desk", "SITES") == "OK 2\nA-0123456789ABCDEF 1 0\n{code.upper_ascii()} 1 0"
  })
}

test "a guess that's close to a token is refused like any other" {
  with_server(() => {
    token = token_of("olga")
    guess = each("x", "olga", token.first_bytes(token.size - 1), token.upper_ascii())
    reply = write_bytes("stranger", "AUTH {guess}\n", 1s)
    expect reply.bytes() == "ERR bad_token\n" and reply.is_closed()
  })
}

test "a change to OFFICE takes effect at the next start" {
  with_server(() => {
    start(["OFFICE=ann,bo"])
    reconnect()
    expect ask("RATE AVON 2026-01-01 0:0 1:10") == "ERR office_only"
    expect send("ann", "RATE AVON 2026-01-01 0:0 1:10") == "OK 1"
    expect send("bo", "RATINGS AVON").starts_with("OK 1\n")
  })
}

test "a token that's been replaced stops working, and its owner keeps their entries" {
  with_server(() => {
    expect send("ann", "FILE AVON 2026-05-01T10:00:00Z 1 10") == "OK 1 unrated - - -"
    start_with("ann:a-new-token-for-ann,olga:{token_of("olga")}")
    expect send("old tablet", "AUTH {token_of("ann")}") == "ERR bad_token"
    expect send("new tablet", "AUTH a-new-token-for-ann") == "OK ann"
    expect send("new tablet", "FILE AVON 2026-05-01T10:00:00Z 1 10") == "OK 1 unrated - - -"
  })
}

test "a filing is a repeat under any of its sender's tokens, but not once their name has changed" {
  with_server(() => {
    filing = "FILE AVON 2026-05-01T10:00:00Z 1 10"
    (olga, ann) = (token_of("olga"), token_of("ann"))
    start_with("olga:{olga},ann:{ann},ann:{ann}2")
    for token in [ann, "{ann}2"] {
      expect send("tablet {token}", "AUTH {token}") == "OK ann"
      expect send("tablet {token}", filing) == "OK 1 unrated - - -"
    }

    start_with("olga:{olga},Ann:{ann}")
    expect send("renamed", "AUTH {ann}") == "OK Ann"
    expect send("renamed", filing) == "OK 2 unrated - - -"
    expect send("desk", "AUTH {olga}") == "OK olga"
    expect send("desk", "REGISTER AVON") == """
      OK 2
      1 ann 2026-05-01T10:00:00.000Z 1.000 10.0000 unrated - - -
      2 Ann 2026-05-01T10:00:00.000Z 1.000 10.0000 unrated - - -
      """
  })
}

test "OFFICE has to list names from TOKENS, and its refusal shows no token, wherever that stands" {
  (olga, ann) = (token_of("olga"), token_of("ann"))
  office = each("nobody", "", olga, "{ann},,olga", "annabel.featherstonehaugh")
  with_server(() => {
    expect refusal_of("olga:{olga},{ann}:annabel.featherstonehaugh", office) is some(message)
      and message.starts_with("error: OFFICE")
      and not (message.contains(olga) or message.contains(ann))
  })
}

test "every token is known as a site's code, in either form of TOKENS" {
  codes = check_tokens(
    each(
      "olga:olga-0123456789abcdef,ann:Ann.Has.This.Token",
      `{"olga-0123456789abcdef":"olga","Ann.Has.This.Token":"ann"}`,
    )
  )
  expect codes.is_any_in("ANN.HAS.THIS.TOKEN") and codes.is_any_in("OLGA-0123456789ABCDEF")
  expect not codes.is_any_in("ANN") and not codes.is_any_in("OLGA")
}
