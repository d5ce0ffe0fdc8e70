// Tokens, and who holds them. What each kind of caller may do is in main.tests.
import json
import server/scenarios { checkpoint, count_writes_containing, send_sigterm, start, write_bytes }
import ./clients { ask, before_first_start, reconnect, send, token_of, with_server }

with scenarios

test "no reply, log line or file holds a token, even one that was sent in the wrong place" {
  with_server(() => {
    since = checkpoint()
    token = token_of("olga")
    expect send("a", "AUTH {token}") == "OK olga"
    expect send("a", "FILE AVON 2026-05-01T10:00:00Z 1 10") == "OK 1 unrated - - -"
    expect send("a", "AUTH {token}") == "ERR unknown_command"
    expect send("b", "AUTH {token}x") == "ERR bad_token"
    expect send("c", "AUTH {token} x") == "ERR sign_in_first"
    expect send("d", token) == "ERR sign_in_first"
    start([])

    expect not since.was_logged(token)
    expect count_writes_containing(token) == 0
  })
}

test "SITES leaves out a site whose code holds a token, until that token is replaced" {
  with_server(() => {
    since = checkpoint()
    token = token_of(each("ann", "bo"))
    code = each(token, token.upper_ascii(), "z.{token}.z")
    expect send("ann", "FILE {code} 2026-05-01T10:00:00Z 1 10") == "OK 1 unrated - - -"
    expect send("ann", "FILE A-0123456789abcdef 2026-05-01T10:00:00Z 1 10") == "OK 1 unrated - - -"
    expect ask("RATE {token_of("olga")} 2026-01-01 0:0 1:10") == "OK 1"
    expect ask("SITES") == "OK 1\nA-0123456789ABCDEF 1 0"
    expect ask("REGISTER {code}").starts_with("OK 1\n1 ann ")
    expect not since.was_logged(token) and not since.was_logged(token.upper_ascii())

    start(["TOKENS=olga:{token_of("olga")}", "OFFICE=olga"])
    expect send("desk", "AUTH {token_of("olga")}") == "OK olga"
    expect send("desk", "SITES") == "OK 2\nA-0123456789ABCDEF 1 0\n{code.upper_ascii()} 1 0"
  })
}

test "a guess that's close to a token is refused like any other" {
  with_server(() => {
    token = token_of("olga")
    guess = each("x", "olga", token.first_bytes(token.size - 1), token.upper_ascii())
    reply = write_bytes("stranger", "AUTH {guess}\n", 1s)
    expect reply.bytes() == "ERR bad_token\n" and reply.is_closed()
  })
}

test "a change to OFFICE takes effect at the next start" {
  with_server(() => {
    start(["OFFICE=ann,bo"])
    reconnect()
    expect ask("RATE AVON 2026-01-01 0:0 1:10") == "ERR office_only"
    expect send("ann", "RATE AVON 2026-01-01 0:0 1:10") == "OK 1"
    expect send("bo", "RATINGS AVON").starts_with("OK 1\n")
  })
}

test "a token that's been replaced stops working, and its owner keeps their entries" {
  with_server(() => {
    expect send("ann", "FILE AVON 2026-05-01T10:00:00Z 1 10") == "OK 1 unrated - - -"
    start(["TOKENS=ann:a-new-token-for-ann,olga:{token_of("olga")}", "OFFICE=olga"])
    expect send("old tablet", "AUTH {token_of("ann")}") == "ERR bad_token"
    expect send("new tablet", "AUTH a-new-token-for-ann") == "OK ann"
    expect send("new tablet", "FILE AVON 2026-05-01T10:00:00Z 1 10") == "OK 1 unrated - - -"
  })
}

test "a filing is a repeat under any of its sender's tokens, but not once their name has changed" {
  with_server(() => {
    filing = "FILE AVON 2026-05-01T10:00:00Z 1 10"
    start(["TOKENS=olga:{olga_token},ann:{ann_token},ann:{ann_token}2", "OFFICE=olga"])
    for token in [ann_token, "{ann_token}2"] {
      expect send("tablet {token}", "AUTH {token}") == "OK ann"
      expect send("tablet {token}", filing) == "OK 1 unrated - - -"
    }

    start(["TOKENS=olga:{olga_token},Ann:{ann_token}"])
    expect send("renamed", "AUTH {ann_token}") == "OK Ann"
    expect send("renamed", filing) == "OK 2 unrated - - -"
    expect send("desk", "AUTH {olga_token}") == "OK olga"
    expect send("desk", "REGISTER AVON") == """
      OK 2
      1 ann 2026-05-01T10:00:00.000Z 1.000 10.0000 unrated - - -
      2 Ann 2026-05-01T10:00:00.000Z 1.000 10.0000 unrated - - -
      """
  })
}

fn start_with_name(name: Str) {
  start(["TOKENS={name}:a-token-for-the-newcomer,olga:{token_of("olga")}", "OFFICE=olga"])
}

// These are the plain, no-break, thin, narrow no-break and ideographic spaces, and a control
// character that some clients also split a line at.
test "the server doesn't start with a name that would take two columns of a register" {
  with_server(() => {
    send_sigterm()
    since = checkpoint()
    start_with_name("Jo{each(" ", "\u{a0}", "\u{2009}", "\u{202f}", "\u{3000}", "\u{1f}")}Ng")
    expect since.exit_codes() == [2]
  })
}

test "a name of one word can be in any script" {
  with_server(() => {
    name = each("zoë", "à", "O'Neil-Ng", "山田太郎")
    start_with_name(name)
    expect send("newcomer", "AUTH a-token-for-the-newcomer") == "OK {name}"
    expect send("newcomer", "FILE AVON 2026-05-01T10:00:00Z 1 10") == "OK 1 unrated - - -"
    expect send("desk", "AUTH {token_of("olga")}") == "OK olga"
    expect send("desk", "REGISTER AVON")
      == "OK 1\n1 {name} 2026-05-01T10:00:00.000Z 1.000 10.0000 unrated - - -"
  })
}

// Starts the server with this for TOKENS. Returns what it logged if it refused to start.
fn refusal_of(tokens: Str) -> Text? {
  if scenarios.program_is_running() { send_sigterm() }
  since = checkpoint()
  start(["TOKENS={tokens}", "OFFICE=olga"])
  if since.exit_codes().is_empty() { return none }

  expect since.exit_codes() == [2]
  since.log_lines().join("\n") + since.output()
}

fn as_pairs(token: Str) -> Text { "olga:{token_of("olga")},ann:{token}" }

fn as_json(token: Str) -> Text {
  json.object().put(token_of("olga"), "olga").put(token, "ann").finish()
}

test "the server doesn't start with a token that AUTH can't carry, and says where it is and why" {
  with_server(() => {
    (token, reason, part) = each(
      ("correct horse battery staple", "white space", "horse"),
      ("q".repeat(1_020), "over 1019 bytes", "qq"),
    )
    expect refusal_of(as_pairs(token)) is some(message)
      and message.contains("pair 2 ")
      and message.contains(reason)
      and not message.contains(part)
  })
}

const olga_token = "Hs4Tn8Wd2Kp6Yc1Vb9Mf3x"
const ann_token = "q7Zk3vXw9LmB2nRt5YhC8g"

// The server mustn't listen, or make its data folder. Returns what it logged.
fn refusal_at_first_start(tokens: Str) -> Text {
  var message = ""
  before_first_start(() => {
    since = checkpoint()
    start(["TOKENS={tokens}", "OFFICE=olga"])
    expect since.exit_codes() == [2] and since.output().is_empty()
    expect count_writes_containing("") == 0
    message = since.log_lines().join("\n")
  })

  message
}

test "a slip in TOKENS is refused with the pair's place and why, and no part of any pair" {
  (rest, reason) = each(
    (",{ann_token}:ann", "pair 2 has a token under 16 bytes"),
    (",{ann_token}:Ann Lee", "pair 2 has white space in its token"),
    (";ann:{ann_token}", "pair 1 has a colon in its token"),
    (",ann:{ann_token.first_bytes(15)}", "pair 2 has a token under 16 bytes"),
  )
  expect refusal_at_first_start("olga:{olga_token}{rest}") == "error: TOKENS: {reason}"
}

test "a control character in a token is refused with its place, ahead of a later slip" {
  token = "q7Zk3vXw9Lm{each("\u{b}", "\u{1f}")}B2nRt5YhC8g"
  expect refusal_at_first_start("olga:{olga_token},ann:{token}{each("", ",bo:short")}")
    == "error: TOKENS: pair 2 has a control character in its token"
}

test "a refusal of OFFICE shows no token, even one that stands where a name belongs" {
  with_server(() => {
    send_sigterm()
    since = checkpoint()
    start([
      "TOKENS=olga:{olga_token},{ann_token}:annabel.featherstonehaugh",
      "OFFICE={each(olga_token, "{ann_token},,olga", "annabel.featherstonehaugh")}",
    ])
    expect since.exit_codes() == [2]
    expect not since.was_logged(olga_token) and not since.was_logged(ann_token)
  })
}

test "a token of 16 bytes signs in, and so does one that's padded as base64 is" {
  with_server(() => {
    token = each(ann_token.first_bytes(16), "{ann_token}==")
    expect refusal_of(as_pairs(token)) is none
    expect send("tablet", "AUTH {token}") == "OK ann"
  })
}

// A mistake in writing one pair, and a word from the reason that it's refused for.
table Slip        | reason: Str {
  reversed        | "under 16 bytes"
  reversed_spaced | "white space"
  cut_short       | "under 16 bytes"
  two_colons      | "colon"
  two_words       | "white space"
  no_comma        | "colon"
  unseen_in_token | "control character"
  repeated_token  | "same token"
  no_name         | "empty name"
  long_name       | "over 255 bytes"
  spaced_name     | "one word"
}

// There are four people, whose pairs come after the office's.
type Person = Int where 1 <= it <= 4

// Names and tokens are made of letters that no message has, so any part of one would be noticed.
fn drawn_name(person: Int) -> Text { "Z".repeat(person) }
fn drawn_token(person: Int) -> Text { "Q".repeat(15 + person) }

// Returns what's written where the name belongs, and where the token does.
fn slipped_pair(person: Int, slip: Slip?) -> (Text, Text) {
  (name, token) = (drawn_name(person), drawn_token(person))
  match slip else return (name, token) {
    :reversed => (token, name)
    :reversed_spaced => (token, "{name} {token}")
    :cut_short => (name, token.first_bytes(16 - person))
    :two_colons => (name, ":{token}")
    :two_words => (name, "{token} {token}")
    :no_comma => (name, "{token};{name}:{token}")
    :unseen_in_token => (name, "{token}\u{1}{token}")
    :repeated_token => (name, token_of("olga"))
    :no_name => ("", token)
    :long_name => ("Z".repeat(256), token)
    :spaced_name => (" {name}", token)
  }
}

test "TOKENS lets everyone in, or is refused for its first bad pair and shows none of any" (
  drawn: [(Person, Slip)?; 2],
  is_json: Bool,
) {
  var slips = List<Slip?>.filled(4, none)
  for (person, slip) in drawn.filter_map(each => each) { slips[person - 1] = slip }

  var pairs = List.filled_by(4, at => slipped_pair(at + 1, slips[at]))
  pairs.insert(0, ("olga", token_of("olga")))
  tokens = if is_json {
    members = pairs.map(((name, token)) => "{json.encode(token)}: {json.encode(name)}")
    "\{{members.join(", ")}}"
  } else {
    pairs.map(((name, token)) => "{name}:{token}").join(",")
  }

  with_server(() => {
    refusal = refusal_of(tokens)
    if slips.find_where(slip => slip is not none) is some(at) and slips[at] is some(slip) {
      expect refusal is some(message)
        and message.contains("pair {at + 2} ")
        and message.contains(slip.reason)
        and not (message.has('Z') or message.has('Q') or message.contains("olga"))
    } else {
      expect refusal is none
      for person in 1..=4 {
        expect send("tablet {person}", "AUTH {drawn_token(person)}") == "OK {drawn_name(person)}"
      }
    }
  })
}

// The library refuses more than the server needs it to, and never says where. So this puts each
// ASCII character in each part of the last pair, and lets the library be the judge.
test "whatever one character does to a pair, a refusal gives that pair's place" {
  set_time_limit(120s)
  (name, token) = (drawn_name(2), drawn_token(2))
  olga = token_of("olga")
  (before, after) = each(
    ("olga:{olga},Z", "Z:{token}"),
    ("olga:{olga},{name}", token),
    ("olga:{olga},{name}:Q", token),
    (`{"` + olga + `":"olga","Q`, token + `":"ZZ"}`),
    (`{"` + olga + `":"olga","` + token + `":"Z`, `Z"}`),
  )
  with_server(() => {
    for code in 1..128 {
      message = refusal_of("{before}{Char(u8(code))}{after}") else continue
      expect message.contains("pair 2 ") and not message.has('Z') and not message.has('Q')
    }
  })
}

test "the longest token signs in, with either line ending" {
  with_server(() => {
    token = "q".repeat(1_019)
    expect refusal_of(as_pairs(token)) is none
    expect send("tablet", "AUTH {token}{each("", "\r")}") == "OK ann"
  })
}

table Piece      | text: Str  | is_refused: Bool {
  letters        | "qq"       | false
  accented       | "é"        | false
  punctuation    | `;\/{}'`   | false
  colon          | ":"        | true
  no_break_space | "\u{a0}"   | false
  wide_space     | "\u{3000}" | false
  space          | " "        | true
  tab            | "\t"       | true
  line_feed      | "\n"       | true
  form_feed      | "\u{c}"    | true
  return_char    | "\r"       | true
}

type Offset = Int where -2 <= it <= 2

test "a token signs in if it's one word of 16 to 1,019 bytes with no colon, and no other starts" (
  pieces: [Piece?; 3],
  padding: (Bool, Offset)?,
  is_json: Bool,
) {
  used = pieces.filter_map(piece => piece)
  var token = used.map(piece => piece.text).join("")
  if padding is some((is_long, offset)) {
    limit = if is_long { 1_019 } else { 16 }
    token.add("q".repeat(max(limit + offset - token.size, 0)))
  }

  with_server(() => {
    refusal = refusal_of(if is_json { as_json(token) } else { as_pairs(token) })
    if 16 <= token.size <= 1_019 and not used.any(piece => piece.is_refused) {
      expect refusal is none and send("tablet", "AUTH {token}") == "OK ann"
    } else {
      expect refusal is some(message) and message.contains("pair 2 ") and not message.contains("qq")
    }
  })
}

test "whatever a token holds, its owner can sign in if the server starts" (drawn: Text) {
  token = drawn + "q".repeat(each(0, 16))
  with_server(() => {
    if refusal_of(as_json(token)) is none { expect send("tablet", "AUTH {token}") == "OK ann" }
  })
}

// Read as pairs, each of these would have a token where a name belongs.
test "JSON that a shell has mangled is refused without showing a token" {
  with_server(() => {
    tokens = each(`'{"qq1": "ann", "qq2": "olga"}'`, `{qq1: ann,qq2: olga}`, `{"qq1": "ann",`)
    expect refusal_of(tokens) is some(message) and not message.contains("qq")
  })
}

expect check_tokens(concat(["ann:", [0xff]])) fails

test "every token is known as a site's code, in either form of TOKENS" {
  codes = check_tokens(each(as_pairs("Ann.Has.This.Token"), as_json("Ann.Has.This.Token")))
  expect codes.is_any_in("ANN.HAS.THIS.TOKEN") and codes.is_any_in("OLGA-0123456789ABCDEF")
  expect not codes.is_any_in("ANN") and not codes.is_any_in("OLGA")
}

// The server and the library each read TOKENS, so they have to agree on where a token is.
test "however TOKENS is laid out, it's refused or SITES doesn't show its tokens" {
  with_server(() => {
    (token, olga) = ("Ann.0123456789abcdef", token_of("olga"))
    (tokens, is_accepted) = each(
      ("{as_pairs(token)},ann:another-token-for-ann", true),
      ("\n {as_json(token)}\n", true),
      (as_json(token).replace("A", `\u0041`), true),
      ("olga:{olga}, ann:{token} ", false),
      ("olga:{olga},ann : {token}", false),
      (as_pairs("\"{token}\""), false),
      ("\u{feff}{as_json(token)}", false),
      ("{as_json(token)}x", false),
    )
    expect (refusal_of(tokens) is none) == is_accepted
    if is_accepted {
      expect send("tablet", "AUTH {token}") == "OK ann"
      expect send("tablet", "FILE {token} 2026-05-01T10:00:00Z 1 10") == "OK 1 unrated - - -"
      expect send("desk", "AUTH {olga}") == "OK olga"
      expect send("desk", "SITES") == "OK 0"
    }
  })
}
