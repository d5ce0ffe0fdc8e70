// Checks the pairs in TOKENS. A pair may be the wrong way round, so a name is as secret as a token.
//
// The library that signs people in reads the same setting, but only keeps the tokens' hashes, and
// doesn't say which pair it refuses. So this reads both of its forms, and knows its rules too.
import json
import ./requests { max_token_size }

const min_token_size = 16
const max_name_size = 255

// It holds no text, so a message that's made from it can't show any part of a pair.
pub data BadPair { place: Size, fault: Fault }

pub type Fault =
  | no_colon
  | not_json
  | not_utf8
  | needs_json
  | empty_token
  | long_token
  | white_space
  | control_character
  | colon
  | short_token
  | repeated_token
  | empty_name
  | long_name
  | name_not_a_word

pub fn Fault.reason(self) -> LogLine {
  match self {
    :no_colon => "isn't written as name:token"
    :not_json => "isn't a token and a name in JSON"
    :not_utf8 => "isn't UTF-8"
    :needs_json => "has a quote or a brace that's only allowed in JSON"
    :empty_token => "has an empty token"
    :long_token => "has a token over {max_token_size} bytes"
    :white_space => "has white space in its token"
    :control_character => "has a control character in its token"
    :colon => "has a colon in its token"
    :short_token => "has a token under {min_token_size} bytes"
    :repeated_token => "has the same token as an earlier one"
    :empty_name => "has an empty name"
    :long_name => "has a name over {max_name_size} bytes"
    :name_not_a_word => "has a name that isn't one word"
  }
}

data Pair { name: Text, token: Text }

// Returns the tokens, or fails for the first pair that's at fault.
pub fn read_tokens(setting: [u8]) -> Set<Text> {
  is_json = setting.trim_start().starts_with("\{")
  var tokens = Set<Text>()
  for at, written in if is_json { json_members(setting) } else { plain_pairs(setting) } {
    {
      pair = if is_json { parse_member(written) } else { parse_plain(written) }
      check_token(pair.token)
      check_name(pair.name)
      if not tokens.add(pair.token) { fail Fault.repeated_token }
    } catch fault {
      fail BadPair { place: at + 1, fault }
    }
  }

  tokens
}

fn plain_pairs(setting: [u8]) -> List<List<u8>> {
  if setting.is_empty() { [] } else { setting.split(',').map(pair => copy pair) }
}

// Cuts an object at each comma that's outside a string, so that even a member that isn't valid JSON
// has a place. A control character in a string is escaped, so that it's refused for what it is.
fn json_members(object: [u8]) -> List<List<u8>> {
  rest = object.trim()[1..]
  inside = rest.strip_suffix("}") else rest
  if inside.trim().is_empty() { return [] }

  var members = List<List<u8>>(), member = List<u8>(), is_in_string = false, is_escaped = false
  for c in inside {
    if c == ',' and not is_in_string {
      members.push(replace(edit member, []))
    } else if c < ' ' and is_in_string {
      member.extend("\\u{c.hex(4)}")
    } else {
      member.push(c)
    }

    if c == '"' and not is_escaped { is_in_string = not is_in_string }
    is_escaped = c == '\\' and not is_escaped
  }

  members.push(member)
  members
}

fn parse_plain(written: [u8]) -> Pair {
  text = written.utf8() else fail Fault.not_utf8
  (name, some(token)) = text.cut(':') else fail Fault.no_colon
  if text.has('"') or name.has('{') or name.has('}') { fail Fault.needs_json }
  Pair { name, token }
}

fn parse_member(written: [u8]) -> Pair {
  owners = json.decode<Map<Text, Text>>(concat(["\{", written, "}"])) catch json.Error(_) {
    fail Fault.not_json
  }

  [owner] = owners.entry_list() else fail Fault.not_json
  Pair { name: owner.value, token: owner.key }
}

fn check_token(token: Str) {
  if token.is_empty() { fail Fault.empty_token }
  if token.size > max_token_size { fail Fault.long_token }
  if requests.parse_sign_in("AUTH {token}") != token { fail Fault.white_space }
  if token.chars.any(is_control) { fail Fault.control_character }

  // These are the signs of a missing comma, and of a pair that's the wrong way round.
  if token.has(':') { fail Fault.colon }
  if token.size < min_token_size { fail Fault.short_token }
}

fn check_name(name: Str) {
  if name.is_empty() { fail Fault.empty_name }
  if name.size > max_name_size { fail Fault.long_name }

  // A name is one column of a register.
  if name.chars.any(c => c.is_space() or is_control(c)) { fail Fault.name_not_a_word }
}

fn is_control(c: Char) -> Bool { c < ' ' or c == '\u{7f}' }
