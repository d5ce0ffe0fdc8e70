// Checks the pairs in TOKENS. A pair may be the wrong way round, so a name is as secret as a token.
import json
import ./requests { max_token_size }

const min_token_size = 16

// It holds no text, so a message that's made from it can't show any part of a pair.
pub data BadPair { place: Size, fault: Fault }

pub type Fault = empty_token | long_token | not_utf8 | white_space | colon | short_token

pub fn Fault.reason(self) -> LogLine {
  match self {
    :empty_token => "has an empty token"
    :long_token => "has a token over {max_token_size} bytes"
    :not_utf8 => "has a token that isn't UTF-8"
    :white_space => "has white space in its token"
    :colon => "has a colon in its token"
    :short_token => "has a token under {min_token_size} bytes"
  }
}

// Returns the tokens, or fails for the first pair that's at fault. The library only keeps their
// hashes, so this reads both of its forms too. What's in neither is left for the library to refuse.
pub fn read_tokens(setting: [u8]) -> List<List<u8>> {
  var tokens = List<List<u8>>()
  if setting.trim_start().starts_with("\{") {
    owners = json.decode<Map<Text, Text>>(setting) catch json.Error(_) { return [] }
    for token, _ in owners { tokens.push(copy token.bytes) }
  } else {
    for pair in setting.split(',') {
      (_, some(token)) = pair.cut(':') else break
      tokens.push(token)
    }
  }

  for at, token in tokens {
    if token_fault(token) is some(fault) { fail BadPair { place: at + 1, fault } }
  }

  tokens
}

fn token_fault(token: [u8]) -> Fault? {
  if token.is_empty() { return :empty_token }
  if token.size > max_token_size { return :long_token }

  text = token.utf8() else return :not_utf8
  if requests.parse_sign_in("AUTH {text}") != text { return :white_space }

  // These are the signs of a missing comma, and of a pair that's the wrong way round.
  if token.has(':') { return :colon }
  if token.size < min_token_size { return :short_token }
  none
}
