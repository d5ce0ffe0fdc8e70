// These tests run the real main on a simulated network, disk and clock.
import server/scenarios { kill, power_loss, send_sigterm, start, write_bytes }

with scenarios

fn with_server(scene: fn()) {
  scenarios.run(main, settings: ["--listen", "127.0.0.1:8090", "--data", "data"], scene)
}

// Sends a request on the named connection, which stays open. Returns the reply, which is empty if
// there wasn't one.
fn send(connection: Str, request: Str) -> Text {
  write_bytes(connection, "{request}\n", 10s).bytes().utf8_lossy().trim_end()
}

test "each site has its own numbers, and a rejected filing takes none" {
  with_server(() => {
    expect send("ann", "FILE AVON 2026-05-01T10:00:00Z 1 10") == "OK 1"
    expect send("ann", "FILE TAY 2026-05-01T11:00:00Z 1 10") == "OK 1"
    expect send("bo", "FILE AVON 2026-05-01T12:00:00Z 1 -10") == "ERR bad_discharge"
    expect send("bo", "FILE avon 2026-05-01T09:00:00Z 1 10") == "OK 2"
  })
}

test "numbering carries on however the server ended" {
  with_server(() => {
    expect send("before", "FILE AVON 2026-05-01T10:00:00Z 1 10") == "OK 1"
    match each(0..3) {
      0 => send_sigterm()
      1 => kill()
      else => power_loss()
    }

    start([])
    expect send("after", "FILE AVON 2026-05-01T11:00:00Z 1 10") == "OK 2"
  })
}

test "a line that isn't a command closes the connection, and the lines after it aren't run" {
  with_server(() => {
    reply = write_bytes("stranger", "HELLO\nFILE AVON 2026-05-01T10:00:00Z 1 10\n", 1s)
    expect reply.bytes() == "ERR unknown_command\n"
    expect reply.is_closed()
    expect send("ann", "FILE AVON 2026-05-01T11:00:00Z 1 10") == "OK 1"
  })
}

test "a line that's too long is rejected" {
  with_server(() => {
    expect send("ann", "FILE {"A".repeat(70_000)}") == "ERR line_too_long"
  })
}
