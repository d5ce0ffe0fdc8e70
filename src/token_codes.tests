fn codes_of(tokens: [Text]) -> TokenCodes {
  var codes = TokenCodes()
  for token in tokens { codes.add(token) }
  codes
}

const known: List<Text> = ["Ann-0123456789abcdef", "q".repeat(64), "bo/0123456789abcdef+"]

test "a token is found anywhere in a code, whatever its case was" {
  code = SiteCode("{each("", "X")}ANN-0123456789ABCDEF{each("", ".")}")
  expect codes_of(known).is_any_in(code)
}

expect codes_of(known).is_any_in(SiteCode("Q".repeat(64)))

test "a code that only comes close to a token doesn't hold it" {
  code = each("AVON", "ANN-0123456789ABCDE", "ANN-0123456789ABCDE0", "Q".repeat(63))
  expect not codes_of(known).is_any_in(SiteCode(code))
}

// There are few letters, so that a code often holds a token.
type Letter = a | b

fn spell(first: Letter, rest: [Letter?]) -> Text {
  first.name + rest.filter_map(letter => letter).map(letter => letter.name).join("")
}

test "a code holds a token exactly if a plain search finds one" (
  drawn: [(Letter, [Letter?; 4]); 2],
  first: Letter,
  rest: [Letter?; 6],
) {
  tokens = drawn.map(each => spell(each.0, each.1))
  code = spell(first, rest)
  expect codes_of(tokens).is_any_in(SiteCode(code.upper_ascii()))
    == tokens.any(token => code.contains(token))
}
