// Helpers for tests that run the real main on a simulated network, disk and clock.
import server/scenarios {
  checkpoint, close, count_writes_containing, kill, power_loss, send_sigterm, set_disk_fault, start,
  wait, write_bytes,
}
import ./main

// Olga and Omar are office staff, and Ann and Bo aren't.
const cast: [Str] = ["olga", "omar", "ann", "bo"]

pub fn token_of(name: Str) -> Text { "{name}-0123456789abcdef" }

// Starts the server, with a connection for each of the cast that is signed in under their name.
pub fn with_server(scene: fn()) {
  run_main(autostart: true, files: [], () => {
    sign_everyone_in()
    scene()
  })
}

// The server is set up in the same way, but it's left to the scene to start it.
pub fn before_first_start(files: [(Str, [u8])] = [], scene: fn()) {
  run_main(autostart: false, files, scene)
}

fn run_main(autostart: Bool, files: [(Str, [u8])], scene: fn()) {
  tokens = "TOKENS={cast.map(name => "{name}:{token_of(name)}").join(",")}"
  scenarios.run(
    main.main,
    autostart,
    settings: ["--listen", "127.0.0.1:8090", "--data", "data", tokens, "OFFICE=olga,omar"],
    files,
    scene,
  )
}

pub fn sign_everyone_in() {
  for name in cast { expect send(name, "AUTH {token_of(name)}") == "OK {name}" }
}

// Replaces the connections that were lost when the server stopped.
pub fn reconnect() {
  for name in cast { close(name) }
  sign_everyone_in()
}

// Stops the server in each way that it can be stopped, and starts it again.
pub fn restart_each_way() {
  match each(0..3) {
    0 => send_sigterm()
    1 => kill()
    else => power_loss()
  }

  start([])
  reconnect()
}

// Starts the server with these for TOKENS and OFFICE, in place of the cast.
pub fn start_with(tokens: Str, office: Str = "olga") {
  start(["TOKENS={tokens}", "OFFICE={office}"])
}

// Does the same, and returns what the server logged if it refused to start. It then has to have
// exited with 2, without listening or writing to the disk.
pub fn refusal_of(tokens: Str, office: Str = "olga") -> Text? {
  if scenarios.program_is_running() { send_sigterm() }
  (since, writes) = (checkpoint(), count_writes_containing(""))
  start_with(tokens, office)
  if since.exit_codes().is_empty() { return none }

  expect since.exit_codes() == [2] and since.output().is_empty()
  expect count_writes_containing("") == writes
  since.log_lines().join("\n")
}

// Sends a request on the named connection, which stays open. Returns the reply, which is empty if
// there wasn't one.
pub fn send(connection: Str, request: Str) -> Text {
  write_bytes(connection, "{request}\n", 10s).bytes().utf8_lossy().trim_end()
}

// Sends a request from the office, on Olga's connection.
pub fn ask(request: Str) -> Text { send("olga", request) }

// Olga sends a request, and stops reading. A slow filing at LUGG goes first, and holds the reply
// back until she has. If the reply is long, the server is left waiting to send most of it.
pub fn ask_without_reading(request: Str) {
  set_disk_fault(:slow(1s))
  requests = "FILE LUGG 2026-05-01T10:00:00Z 1 1\n{request}\n"
  expect write_bytes("olga", requests, 10ms).bytes().is_empty()
  wait(10s)
  set_disk_fault(:ok)
}

// Returns the reply that was held back, and whether the server then closed the connection.
pub fn resume_reading() -> (Text, Bool) {
  reply = write_bytes("olga", "", 30s)
  text = reply.bytes().utf8_lossy()
  (receipt, rest) = text.cut('\n')
  expect receipt == "OK 1 unrated - - -"
  (rest else "", reply.is_closed())
}
