// Two people in the office correct each other's ratings, and send them again.
import server/scenarios { kill, power_loss, send_sigterm, start }
import ./clients { reconnect, send, with_staff }

with scenarios

const names: [Str] = ["olga", "omar", "ann"]

fn with_office(scene: fn()) { with_staff(names, office: "olga,omar", scene) }

test "a rating that's sent again doesn't undo its correction, however it's spelled" {
  with_office(() => {
    expect send("olga", "RATE TEME 2026-01-01 0:0 1:100") == "OK 1"
    expect send("omar", "RATE TEME 2026-01-01 0:0 1:10") == "OK 2"
    expect send("olga", "RATE TEME 2026-01-01 0:0 1:100") == "ERR replaced"
    expect send("ann", "FILE TEME 2026-05-01T10:00:00Z 0.5 5") == "OK 1 excellent 2 5.0000 0.00%"

    match each(0..3) {
      0 => send_sigterm()
      1 => kill()
      else => power_loss()
    }

    start([])
    reconnect(names)
    expect send("olga", "RATE teme 2026-01-01T01:00:00+01:00 0.0:0 1:100.0") == "ERR replaced"
    expect send("olga", "RATINGS TEME") == """
      OK 2
      1 2026-01-01T00:00:00.000Z 0.000:0.0000 1.000:100.0000
      2 2026-01-01T00:00:00.000Z 0.000:0.0000 1.000:10.0000
      """
  })
}
