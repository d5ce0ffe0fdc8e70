// The office excludes entries, and includes them again.
import tasks
import server/scenarios { power_loss, send_sigterm, set_disk_fault, start, wait }
import ./clients { reconnect, restart_each_way, send, with_server }

with scenarios

const filing = "FILE WYE 2026-07-01T10:00:00Z 1 110"

fn with_one_entry(scene: fn()) {
  with_server(() => {
    expect send("ann", filing) == "OK 1 unrated - - -"
    scene()
  })
}

test "an entry keeps its first reason and name until it's included, however the server ended" {
  with_one_entry(() => {
    expect send("olga", "EXCLUDE WYE 1 slip") == "OK slip olga"
    restart_each_way()
    expect send("omar", "EXCLUDE wye 1 other") == "OK slip olga"

    for _ in 0..2 { expect send("omar", "INCLUDE WYE 1") == "OK" }
    restart_each_way()
    expect send("omar", "EXCLUDE WYE 1 instrument") == "OK instrument omar"
  })
}

test "an exclusion is of one entry at one site, and doesn't show in a receipt or the register" {
  with_one_entry(() => {
    expect send("bo", filing) == "OK 2 unrated - - -"
    expect send("bo", "FILE USK 2026-07-01T10:00:00Z 1 110") == "OK 1 unrated - - -"
    register = send("olga", "REGISTER WYE")

    expect send("olga", "EXCLUDE WYE 1 ice") == "OK ice olga"
    expect send("omar", "EXCLUDE WYE 2 weed") == "OK weed omar"
    expect send("omar", "EXCLUDE USK 1 other") == "OK other omar"
    expect send("ann", filing) == "OK 1 unrated - - -"
    expect send("olga", "REGISTER WYE") == register

    expect send("omar", "INCLUDE WYE 2") == "OK" and send("omar", "INCLUDE USK 1") == "OK"
    expect send("omar", "EXCLUDE WYE 1 slip") == "OK ice olga"
  })
}

test "only the office can exclude or include, and only an entry that the site has" {
  with_one_entry(() => {
    for entry in ["WYE 0", "WYE 2", "WYE {1 << 56}", "LUGG 1"] {
      expect send("olga", "EXCLUDE {entry} ice") == "ERR not_found"
      expect send("olga", "INCLUDE {entry}") == "ERR not_found"
    }

    expect send("olga", "EXCLUDE WYE 1 Ice") == "ERR bad_reason"
    expect send("ann", "EXCLUDE WYE 1 ice") == "ERR office_only"
    expect send("olga", "EXCLUDE WYE 1 weed") == "OK weed olga"
    expect send("ann", "INCLUDE WYE 1") == "ERR office_only"
    expect send("olga", "EXCLUDE WYE 1 slip") == "OK weed olga"

    // The refusal didn't exclude an entry in advance.
    expect send("bo", filing) == "OK 2 unrated - - -"
    expect send("omar", "EXCLUDE WYE 2 slip") == "OK slip omar"
  })
}

test "an exclusion that can't be saved isn't made" {
  with_one_entry(() => {
    set_disk_fault(:full)
    expect send("olga", "EXCLUDE WYE 1 ice") == "ERR try_again"

    set_disk_fault(:ok)
    wait(1m)
    expect send("omar", "EXCLUDE WYE 1 weed") == "OK weed omar"
  })
}

// Returns the last two columns of each entry's line in a report, or none if that wasn't sent.
fn read_exclusions(reader: Str) -> List<Text>? {
  report = send(reader, "TRY WYE 2026-01-01 0:0 1:110")
  if not report.starts_with("OK ") { return none }
  report.lines()[1..].map(line => line.words().list().last_items(2).join(" "))
}

test "whatever fails, an EXCLUDE or INCLUDE that was confirmed or reported is kept" {
  set_time_limit(120s)
  is_restarted = each(false, true)
  with_one_entry(() => {
    expect send("bo", filing) == "OK 2 unrated - - -"
    expect send("olga", "EXCLUDE WYE 2 weed") == "OK weed olga"
    (before, after) = (["- -", "weed olga"], ["ice olga", "- -"])

    (is_confirmed, seen) = simulate(() => {
      (excluded, (included, reported)) = tasks.all(
        () => send("olga", "EXCLUDE WYE 1 ice"),
        () => (send("omar", "INCLUDE WYE 2"), read_exclusions("omar")),
      )
      if is_restarted {
        send_sigterm()
        start([])
      }

      ([excluded == "OK ice olga", included == "OK"], reported)
    })

    reconnect()
    kept = read_exclusions("olga") else panic("the faults are over")
    for at in 0..2 {
      is_promised = is_confirmed[at] or (seen is some(shown) and shown[at] == after[at])
      expect kept[at] == after[at] or (kept[at] == before[at] and not is_promised)
    }

    power_loss()
    start([])
    reconnect()
    expect read_exclusions("olga") == kept
  })
}
