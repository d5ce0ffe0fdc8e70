// Who is calling. Only this module can make a Caller, and only from a valid token.
import json
import net
import settings
import server/auth_throttle { Outcome }
import server/config
import ./requests
import ./token_codes { TokenCodes }

pub type Caller { pub readonly name: Text, pub readonly is_office: Bool }

pub type Staff {
  tokens: config.Tokens,
  office_names: List<Text>,
  pub readonly token_codes: TokenCodes,
}

pub fn Staff.from_env() -> Staff {
  // This comes first, since the library refuses some of these tokens without saying whose they are.
  setting = settings.secret("TOKENS").map(secret => secret.expose().exact_bytes()) else []
  token_codes = check_tokens(setting)
  tokens = config.tokens_from_env("TOKENS")

  // A name is one column of a register.
  if not tokens.names().all(is_word) { fail config.invalid("TOKENS", "a name isn't one word") }

  office_names = config.list("OFFICE")
  if office_names.is_empty() or not office_names.all(name => tokens.has(name)) {
    fail config.invalid("OFFICE", "it has to list names from TOKENS")
  }

  Staff { tokens, office_names, token_codes }
}

// Fails if AUTH can't carry one of the tokens in TOKENS. The library only keeps their hashes, so
// this reads both of its forms too. What's in neither form is left for the library to refuse,
// because what looks like a name there may be a token. Returns the site codes that they spell.
fn check_tokens(setting: [u8]) -> TokenCodes {
  var codes = TokenCodes()
  if setting.trim_start().starts_with("\{") {
    owners = json.decode<Map<Text, Text>>(setting) catch json.Error(_) { return codes }
    for token, name in owners {
      check_token(name, token)
      codes.add(token)
    }
  } else {
    for pair in setting.split(',') {
      (before, some(token)) = pair.cut(':') else continue
      if before.utf8() is some(name) and is_word(name) and not name.has('"') {
        check_token(name, token)
      }

      codes.add(token)
    }
  }

  codes
}

fn check_token(name: Str, token: [u8]) {
  if requests.token_fault(token) is some(fault) {
    fail config.invalid("TOKENS", "the token for {name} {fault}, so AUTH can't carry it")
  }
}

fn is_word(name: Str) -> Bool {
  not name.is_empty() and name.chars.all(c => c > ' ' and not c.is_space())
}

pub fn Staff.sign_in(self, socket: net.Conn, token: Str) -> Outcome<Caller> {
  // A caller is the owner of the token that was sent, and is office staff only if OFFICE names
  // them.
  claim if result is :valid(caller) {
    last auth_throttle.verify_token_text(_, token, _) returned :valid(owner)
      and caller.name == owner
      and caller.is_office == @office_names.has(owner)
  }

  // Every token is checked, and a valid one is never turned away.
  claim auth_throttle.verify_token_text(_, token, _) called
  claim if auth_throttle.verify_token_text returned :valid(_) { result is :valid(_) }

  match auth_throttle.verify_token_text(socket, token, @tokens) {
    :valid(name) => :valid(Caller { name, is_office: @office_names.has(name) })
    :invalid => :invalid
    :try_later => :try_later
  }
}
