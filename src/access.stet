// Who is calling. Only this module can make a Caller, and only from a valid token.
import net
import server/auth_throttle { Outcome }
import server/config

pub type Caller { pub readonly name: Text, pub readonly is_office: Bool }

pub type Staff { tokens: config.Tokens, office_names: List<Text> }

pub fn Staff.from_env() -> Staff {
  tokens = config.tokens_from_env("TOKENS")

  // A name is one column of a register.
  if not tokens.names().all(is_word) { fail config.invalid("TOKENS", "a name isn't one word") }

  office_names = config.list("OFFICE")
  if office_names.is_empty() or not office_names.all(name => tokens.has(name)) {
    fail config.invalid("OFFICE", "it has to list names from TOKENS")
  }

  Staff { tokens, office_names }
}

fn is_word(name: Str) -> Bool {
  not name.is_empty() and name.chars.all(c => c > ' ' and not c.is_space())
}

pub fn Staff.sign_in(self, socket: net.Conn, token: Str) -> Outcome<Caller> {
  // A caller is the owner of the token that was sent, and is office staff only if OFFICE names
  // them.
  claim if result is :valid(caller) {
    last auth_throttle.verify_token_text(_, token, _) returned :valid(owner)
      and caller.name == owner
      and caller.is_office == @office_names.has(owner)
  }

  // Every token is checked, and a valid one is never turned away.
  claim auth_throttle.verify_token_text(_, token, _) called
  claim if auth_throttle.verify_token_text returned :valid(_) { result is :valid(_) }

  match auth_throttle.verify_token_text(socket, token, @tokens) {
    :valid(name) => :valid(Caller { name, is_office: @office_names.has(name) })
    :invalid => :invalid
    :try_later => :try_later
  }
}
