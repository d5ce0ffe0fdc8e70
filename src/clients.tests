// Helpers for tests that run the real main on a simulated network, disk and clock.
import server/scenarios { close, kill, power_loss, send_sigterm, start, write_bytes }
import ./main

const usual_names: [Str] = ["ann", "bo", "office"]
pub const office_and_field: [Str] = ["olga", "omar", "ann", "bo"]

pub fn token_of(name: Str) -> Text { "{name}-0123456789abcdef" }

pub fn with_server(scene: fn()) { with_staff(usual_names, office: "office", scene) }

pub fn with_office(scene: fn()) { with_staff(office_and_field, office: "olga,omar", scene) }

// Stops the server of `with_office` in each way that it can be stopped, and starts it again.
pub fn restart_office() {
  match each(0..3) {
    0 => send_sigterm()
    1 => kill()
    else => power_loss()
  }

  start([])
  reconnect(office_and_field)
}

// Starts the server, with a connection for each name that is signed in under that name.
pub fn with_staff(names: [Str], office: Str, scene: fn()) {
  tokens = names.map(name => "{name}:{token_of(name)}").join(",")
  scenarios.run(
    main.main,
    settings: [
      "--listen",
      "127.0.0.1:8090",
      "--data",
      "data",
      "TOKENS={tokens}",
      "OFFICE={office}",
    ],
    () => {
      sign_everyone_in(names)
      scene()
    },
  )
}

fn sign_everyone_in(names: [Str]) {
  for name in names { expect send(name, "AUTH {token_of(name)}") == "OK {name}" }
}

// Replaces the connections that were lost when the server stopped.
pub fn reconnect(names: [Str] = usual_names) {
  for name in names { close(name) }
  sign_everyone_in(names)
}

// Sends a request on the named connection, which stays open. Returns the reply, which is empty if
// there wasn't one.
pub fn send(connection: Str, request: Str) -> Text {
  write_bytes(connection, "{request}\n", 10s).bytes().utf8_lossy().trim_end()
}
