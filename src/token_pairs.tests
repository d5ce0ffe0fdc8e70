// Which settings of TOKENS are refused, and why. The library that signs people in reads the setting
// too, so most of these run the server, to show that the two agree.
import json
import server/scenarios
import ./clients { before_first_start, refusal_of, send, with_server }

with scenarios

const olga = Pair { name: "olga", token: "Hs4Tn8Wd2Kp6Yc1Vb9Mf3x" }
const ann = Pair { name: "ann", token: "q7Zk3vXw9LmB2nRt5YhC8g" }

type Form = plain | json

// Writes TOKENS with Olga's pair first, and then these.
fn setting_with(others: [Pair], form: Form = :plain) -> Text {
  pairs = [olga] + others
  match form {
    :plain => pairs.map(pair => "{pair.name}:{pair.token}").join(",")
    :json => {
      members = pairs.map(pair => "{json.encode(pair.token)}: {json.encode(pair.name)}")
      "\{{members.join(", ")}}"
    }
  }
}

fn with_token(token: Str, form: Form = :plain) -> Text {
  setting_with([Pair { ..ann, token }], form)
}

fn with_name(name: Str) -> Text { setting_with([Pair { ..ann, name }]) }

expect read_tokens(setting_with([ann], each(Form.all))) == Set.of([olga.token, ann.token])

// Each pair would pass if its byte were replaced, as lossy UTF-8 does.
test "a pair that isn't UTF-8 is refused" {
  (name, token) = each((ann.name, "{ann.token}?"), ("{ann.name}?", ann.token))
  (form, fault) = each((Form.plain, Fault.not_utf8), (Form.json, Fault.not_json))
  setting = setting_with([Pair { name, token }], form)
  expect read_tokens(setting) succeeds
  expect read_tokens(setting.bytes.replace("?", [0xff])) fails BadPair(bad)
    and bad == BadPair { place: 2, fault }
}

test "a slip in TOKENS is refused with the pair's place and why, and nothing else is logged" {
  (setting, reason) = each(
    ("{setting_with([ann])},", "pair 3 isn't written as name:token"),
    (setting_with([ann]).replace(",", ";"), "pair 1 has a colon in its token"),
    (setting_with([ann], :json).replace(`: "ann"`, ""), "pair 2 isn't a token and a name in JSON"),
    (setting_with([Pair { name: ann.token, token: "ann" }]), "pair 2 has a token under 16 bytes"),
    (
      setting_with([Pair { name: ann.token, token: "Ann Lee" }]),
      "pair 2 has white space in its token",
    ),
    (with_token(""), "pair 2 has an empty token"),
    (with_token(ann.token.first_bytes(15)), "pair 2 has a token under 16 bytes"),
    (with_token("q".repeat(1_020)), "pair 2 has a token over 1019 bytes"),
  )
  before_first_start(() => { expect refusal_of(setting) == "error: TOKENS: {reason}" })
}

test "a control character in a token is refused with its place, ahead of a later slip" {
  token = "q7Zk3vXw9Lm{each("\u{b}", "\u{1f}")}B2nRt5YhC8g"
  before_first_start(() => {
    expect refusal_of("{with_token(token)}{each("", ",bo:short")}")
      == "error: TOKENS: pair 2 has a control character in its token"
  })
}

// These are the plain, no-break, thin, narrow no-break and ideographic spaces, and a control
// character that some clients also split a line at.
test "a name that would take two columns of a register is refused" {
  name = "Jo{each(" ", "\u{a0}", "\u{2009}", "\u{202f}", "\u{3000}", "\u{1f}")}Ng"
  before_first_start(() => {
    expect refusal_of(with_name(name)) == "error: TOKENS: pair 2 has a name that isn't one word"
  })
}

test "a name of one word can be in any script" {
  name = each("zoë", "à", "O'Neil-Ng", "山田太郎")
  before_first_start(() => {
    expect refusal_of(with_name(name)) is none
    expect send("tablet", "AUTH {ann.token}") == "OK {name}"
    expect send("tablet", "FILE AVON 2026-05-01T10:00:00Z 1 10") == "OK 1 unrated - - -"
    expect send("desk", "AUTH {olga.token}") == "OK olga"
    expect send("desk", "REGISTER AVON")
      == "OK 1\n1 {name} 2026-05-01T10:00:00.000Z 1.000 10.0000 unrated - - -"
  })
}

test "the shortest and longest tokens sign in, as does one that's padded, with either line ending" {
  token = each(ann.token.first_bytes(16), "q".repeat(1_019), "{ann.token}==")
  before_first_start(() => {
    expect refusal_of(with_token(token)) is none
    expect send("tablet", "AUTH {token}{each("", "\r")}") == "OK ann"
  })
}

// A mistake in writing one pair, and a word from the reason that it's refused for.
table Slip        | reason: Str {
  reversed        | "under 16 bytes"
  reversed_spaced | "white space"
  cut_short       | "under 16 bytes"
  two_colons      | "colon"
  two_words       | "white space"
  no_comma        | "colon"
  unseen_in_token | "control character"
  repeated_token  | "same token"
  no_name         | "empty name"
  long_name       | "over 255 bytes"
  spaced_name     | "one word"
}

// There are four people, whose pairs come after Olga's.
type Person = Int where 1 <= it <= 4

// Names and tokens are made of letters that no message has, so any part of one would be noticed.
fn pair_of(person: Int) -> Pair {
  Pair { name: "Z".repeat(person), token: "Q".repeat(15 + person) }
}

fn slipped_pair(person: Int, slip: Slip?) -> Pair {
  pair = pair_of(person)
  Pair { name, token } = pair
  match slip else return pair {
    :reversed => Pair { name: token, token: name }
    :reversed_spaced => Pair { name: token, token: "{name} {token}" }
    :cut_short => Pair { name, token: token.first_bytes(16 - person) }
    :two_colons => Pair { name, token: ":{token}" }
    :two_words => Pair { name, token: "{token} {token}" }
    :no_comma => Pair { name, token: "{token};{name}:{token}" }
    :unseen_in_token => Pair { name, token: "{token}\u{1}{token}" }
    :repeated_token => Pair { name, token: olga.token }
    :no_name => Pair { name: "", token }
    :long_name => Pair { name: "Z".repeat(256), token }
    :spaced_name => Pair { name: " {name}", token }
  }
}

fn shows_a_pair(message: Str) -> Bool {
  message.has('Z')
    or message.has('Q')
    or message.contains(olga.name)
    or message.contains(olga.token)
}

test "TOKENS lets everyone in, or is refused for its first bad pair and shows none of any" (
  drawn: [(Person, Slip)?; 2],
  form: Form,
) {
  var slips = List<Slip?>.filled(4, none)
  for (person, slip) in drawn.filter_map(each => each) { slips[person - 1] = slip }
  pairs = List.filled_by(4, at => slipped_pair(at + 1, slips[at]))

  // The folder has data this time, as it does when someone is added to TOKENS.
  with_server(() => {
    refusal = refusal_of(setting_with(pairs, form))
    if slips.find_where(slip => slip is not none) is some(at) and slips[at] is some(slip) {
      expect refusal is some(message)
        and message.contains("pair {at + 2} ")
        and message.contains(slip.reason)
        and not shows_a_pair(message)
    } else {
      expect refusal is none
      for pair in pairs {
        expect send(pair.name, "AUTH {pair.token}") == "OK {pair.name}"
      }
    }
  })
}

// The library refuses more than the server needs it to, and never says where. So this puts each
// ASCII character in each part of the last pair, and lets the library be the judge.
test "whatever one character does to a pair, a refusal gives that pair's place" {
  set_time_limit(120s)
  Pair { name, token } = pair_of(2)
  marked = each(
    setting_with([Pair { name: "Z?Z", token }]),
    setting_with([Pair { name, token }]).replace("{name}:", "{name}?"),
    setting_with([Pair { name, token: "Q?{token}" }]),
    setting_with([Pair { name, token: "Q?{token}" }], :json),
    setting_with([Pair { name: "Z?Z", token }], :json),
  )
  before_first_start(() => {
    for code in 1..128 {
      message = refusal_of(marked.replace("?", "{Char(u8(code))}")) else continue
      expect message.contains("pair 2 ") and not shows_a_pair(message)
    }
  })
}

table Piece      | text: Str  | is_refused: Bool {
  letters        | "qq"       | false
  accented       | "é"        | false
  punctuation    | `;\/{}'`   | false
  colon          | ":"        | true
  no_break_space | "\u{a0}"   | false
  wide_space     | "\u{3000}" | false
  space          | " "        | true
  tab            | "\t"       | true
  line_feed      | "\n"       | true
  form_feed      | "\u{c}"    | true
  return_char    | "\r"       | true
}

type Offset = Int where -2 <= it <= 2

test "a token signs in if it's one word of 16 to 1,019 bytes with no colon, and no other starts" (
  pieces: [Piece?; 3],
  padding: (Bool, Offset)?,
  form: Form,
) {
  used = pieces.filter_map(piece => piece)
  var token = used.map(piece => piece.text).join("")
  if padding is some((is_long, offset)) {
    limit = if is_long { 1_019 } else { 16 }
    token.add("q".repeat(max(limit + offset - token.size, 0)))
  }

  before_first_start(() => {
    refusal = refusal_of(with_token(token, form))
    if 16 <= token.size <= 1_019 and not used.any(piece => piece.is_refused) {
      expect refusal is none and send("tablet", "AUTH {token}") == "OK ann"
    } else {
      expect refusal is some(message) and message.contains("pair 2 ") and not message.contains("qq")
    }
  })
}

test "whatever a token holds, its owner can sign in if the server starts" (drawn: Text) {
  token = drawn + "q".repeat(each(0, 16))
  before_first_start(() => {
    if refusal_of(with_token(token, :json)) is none {
      expect send("tablet", "AUTH {token}") == "OK ann"
    }
  })
}

// Read as pairs, each of these would have a token where a name belongs.
test "JSON that a shell has mangled is refused without showing a token" {
  before_first_start(() => {
    setting = each(`'{"qq1": "ann", "qq2": "olga"}'`, `{qq1: ann,qq2: olga}`, `{"qq1": "ann",`)
    expect refusal_of(setting) is some(message) and not message.contains("qq")
  })
}

// The server and the library each read TOKENS, so they have to agree on where a token is.
test "however TOKENS is laid out, it's refused or SITES doesn't show its tokens" {
  token = "Ann.0123456789abcdef"
  (plain, object) = (with_token(token), with_token(token, :json))
  (setting, is_accepted) = each(
    ("{plain},ann:another-token-for-ann", true),
    (object.replace(" ", ""), true),
    ("\n {object}\n", true),
    (object.replace("A", `\u0041`), true),
    (plain.replace("ann:{token}", " ann:{token} "), false),
    (plain.replace("ann:", "ann : "), false),
    (with_token("\"{token}\""), false),
    ("\u{feff}{object}", false),
    ("{object}x", false),
  )
  before_first_start(() => {
    expect (refusal_of(setting) is none) == is_accepted
    if is_accepted {
      expect send("tablet", "AUTH {token}") == "OK ann"
      expect send("tablet", "FILE {token} 2026-05-01T10:00:00Z 1 10") == "OK 1 unrated - - -"
      expect send("desk", "AUTH {olga.token}") == "OK olga"
      expect send("desk", "SITES") == "OK 0"
    }
  })
}
