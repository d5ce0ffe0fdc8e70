// Who is calling. Only this module can make a Caller, and only from a valid token.
import net
import settings
import server/auth_throttle { Outcome }
import server/config
import ./token_codes { TokenCodes }
import ./token_pairs { BadPair }

pub type Caller { pub readonly name: Text, pub readonly is_office: Bool }

pub type Staff {
  tokens: config.Tokens,
  office_names: List<Text>,
  pub readonly token_codes: TokenCodes,
}

pub fn Staff.from_env() -> Staff {
  // This comes first, since the library refuses some of these pairs without saying which.
  setting = settings.secret("TOKENS").map(secret => secret.expose().exact_bytes()) else []
  token_codes = check_tokens(setting)
  tokens = config.tokens_from_env("TOKENS")

  office_names = config.list("OFFICE")
  if office_names.is_empty() or not office_names.all(name => tokens.has(name)) {
    fail config.invalid("OFFICE", "it has to list names from TOKENS")
  }

  Staff { tokens, office_names, token_codes }
}

// Fails if a pair in TOKENS is at fault. Returns the site codes that the tokens spell.
fn check_tokens(setting: [u8]) -> TokenCodes {
  tokens = token_pairs.read_tokens(setting) catch BadPair(bad) {
    fail config.invalid("TOKENS", "pair {bad.place} {bad.fault.reason()}")
  }

  var codes = TokenCodes()
  for token in tokens { codes.add(token) }
  codes
}

pub fn Staff.sign_in(self, socket: net.Conn, token: Str) -> Outcome<Caller> {
  // A caller is the owner of the token that was sent, and is office staff only if OFFICE names
  // them.
  claim if result is :valid(caller) {
    last auth_throttle.verify_token_text(_, token, _) returned :valid(owner)
      and caller.name == owner
      and caller.is_office == @office_names.has(owner)
  }

  // Every token is checked, and a valid one is never turned away.
  claim auth_throttle.verify_token_text(_, token, _) called
  claim if auth_throttle.verify_token_text returned :valid(_) { result is :valid(_) }

  match auth_throttle.verify_token_text(socket, token, @tokens) {
    :valid(name) => :valid(Caller { name, is_office: @office_names.has(name) })
    :invalid => :invalid
    :try_later => :try_later
  }
}
