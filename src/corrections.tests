// Two people in the office correct each other's ratings, and send them again.
import server/scenarios
import ./clients { restart_each_way, send, with_server }

with scenarios

test "a rating that's sent again doesn't undo its correction, however it's spelled" {
  with_server(() => {
    expect send("olga", "RATE TEME 2026-01-01 0:0 1:100") == "OK 1"
    expect send("omar", "RATE TEME 2026-01-01 0:0 1:10") == "OK 2"
    expect send("olga", "RATE TEME 2026-01-01 0:0 1:100") == "ERR replaced"
    expect send("ann", "FILE TEME 2026-05-01T10:00:00Z 0.5 5") == "OK 1 excellent 2 5.0000 0.00%"

    restart_each_way()
    expect send("olga", "RATE teme 2026-01-01T01:00:00+01:00 0.0:0 1:100.0") == "ERR replaced"
    expect send("olga", "RATINGS TEME") == """
      OK 2
      1 2026-01-01T00:00:00.000Z 0.000:0.0000 1.000:100.0000
      2 2026-01-01T00:00:00.000Z 0.000:0.0000 1.000:10.0000
      """
  })
}

test "the office can go back on purpose, by naming the rating that's in force at the start" {
  with_server(() => {
    first = "RATE TEME 2026-01-01 0:0 1:100"
    second = "RATE TEME 2026-01-01 0:0 1:10"
    expect send("olga", first) == "OK 1"
    expect send("omar", second) == "OK 2"
    expect send("ann", "FILE TEME 2026-05-01T10:00:00Z 0.5 5") == "OK 1 excellent 2 5.0000 0.00%"

    expect send("olga", "{first} OVER 1") == "ERR not_in_force"
    for ending in ["OVER two", "OVER", "OVER 2 2"] {
      expect send("olga", "{first} {ending}") == "ERR bad_number"
    }

    expect send("ann", "{first} OVER 2") == "ERR office_only"

    expect send("olga", "{first} OVER 2") == "OK 3"
    expect send("olga", "{first} OVER 2") == "OK 3"
    expect send("olga", first) == "OK 3"
    expect send("ann", "FILE TEME 2026-05-02T10:00:00Z 0.5 51.5") == "OK 2 good 3 50.0000 3.00%"

    expect send("omar", second) == "ERR replaced"
    expect send("omar", "RATE TEME 2026-01-01 0:0 1:90") == "OK 4"
    restart_each_way()
    expect send("olga", "{first} OVER 2") == "ERR not_in_force"

    expect send("olga", "RATE TEME 2026-06-01 0:0 1:100") == "OK 5"
    expect send("olga", "RATE TEME 2026-03-01 0:0 1:80 OVER 5") == "ERR not_in_force"
    expect send("olga", "RATE TEME 2026-03-01 0:0 1:80 OVER 4") == "OK 6"
    expect send("olga", "RATE TEME 2025-01-01 0:0 1:10 OVER 1") == "ERR not_in_force"
    expect send("olga", "RATINGS TEME") == """
      OK 6
      1 2026-01-01T00:00:00.000Z 0.000:0.0000 1.000:100.0000
      2 2026-01-01T00:00:00.000Z 0.000:0.0000 1.000:10.0000
      3 2026-01-01T00:00:00.000Z 0.000:0.0000 1.000:100.0000
      4 2026-01-01T00:00:00.000Z 0.000:0.0000 1.000:90.0000
      5 2026-06-01T00:00:00.000Z 0.000:0.0000 1.000:100.0000
      6 2026-03-01T00:00:00.000Z 0.000:0.0000 1.000:80.0000
      """
  })
}

test "there's nothing to take over from at a new site, and a repeat can name any rating" {
  with_server(() => {
    rate = "RATE TEME 2026-01-01 0:0 1:100"
    over = each(0, 1, 2, 1 << 56)
    expect send("olga", "{rate} OVER {over}") == "ERR not_in_force"
    expect send("olga", rate) == "OK 1"
    expect send("olga", "{rate} OVER {over}") == "OK 1"
  })
}
