// Numbers stay gapless, and are never reused, through crashes, power failures and a bad disk.
import tasks
import server/scenarios { power_loss, send_sigterm, set_disk_fault, start, wait }
import ./clients { ask, ask_without_reading, reconnect, resume_reading, send, with_server }

// All that clients have sent and been told, so that a rule can be checked at every step.
shared port Witness = Record { note_sent, note_number, note_register, is_gapless }

// A measurement is known here by its site and its discharge, which no two of them share.
data Filing { site: Text, discharge: Int }

type Record {
  sent: Set<Filing> = Set(),
  told: Set<(Filing, Int)> = Set(),
  registers: List<List<Int>> = [],
}

fn Record.note_sent(edit self, filing: Filing) { @sent.add(filing) }

fn Record.note_number(edit self, filing: Filing, number: Int) { @told.add((filing, number)) }

fn Record.note_register(edit self, numbers: [Int]) { @registers.push(copy numbers) }

// Replies may be late or lost, so a number can be missing from those told, but only while there's a
// filing that could have it.
fn Record.is_gapless(self) -> Bool {
  for (filing, number) in @told {
    if not 1 <= number <= @sent.count(each => each.site == filing.site) { return false }
    for (other, other_number) in @told {
      if other.site == filing.site and (other == filing) != (other_number == number) {
        return false
      }
    }
  }

  @registers.all(numbers => numbers == List.filled_by(numbers.size, at => at + 1))
}

with scenarios, Witness = Record {}

// Returns whether the filing was confirmed.
fn file(hydrographer: Str, site: Str, discharge: Int) -> Bool {
  filing = Filing { site, discharge }
  Witness.note_sent(filing)
  reply = send(hydrographer, "FILE {site} 2026-05-01T10:00:00Z 1 {discharge}")
  ["OK", number, ..] = reply.words().list() else return false
  Witness.note_number(filing, number.to_int() else panic("a receipt has a number"))
  true
}

// Returns how many entries arrived.
fn pull(site: Str) -> Size {
  var numbers = List<Int>()
  for line in ask("REGISTER {site}").lines() {
    [number, _, _, _, discharge, _, _, _, _] = line.words().list() else continue
    numbers.push(number.to_int() else panic("an entry has a number"))
    whole = discharge.trim_suffix(".0000").to_int() else panic("an entry has a discharge")
    Witness.note_number(Filing { site, discharge: whole }, numbers[numbers.size - 1])
  }

  Witness.note_register(numbers)
  numbers.size
}

// Returns whether every filing was confirmed.
fn everyone_files() -> Bool {
  (by_ann, by_bo, _) = tasks.all(
    () => file("ann", "AVON", 2) and file("ann", "TAY", 3),
    () => file("bo", "AVON", 4) and file("bo", "AVON", 5),
    () => pull("AVON"),
  )
  by_ann and by_bo
}

// `simulate` runs this many times, with a crash, a power failure, a full disk or a failed sync at
// each write in turn.
test "whatever fails, each site's numbers are gapless at every step, and none is reused" {
  set_time_limit(120s)
  is_restarted = each(false, true)
  always(
    () => Witness.is_gapless(),
    () => with_server(() => {
      expect file("ann", "AVON", 1)
      simulate(() => {
        _ = everyone_files()
        if is_restarted {
          send_sigterm()
          start([])
        }
      })

      // A new measurement goes first, so that it would take any number that had been forgotten.
      reconnect()
      expect file("bo", "AVON", 6)
      expect everyone_files()

      power_loss()
      start([])
      reconnect()
      expect pull("AVON") == 5 and pull("TAY") == 1
    }),
  )
}

test "a filing that can't be saved takes no number" {
  with_server(() => {
    expect file("ann", "AVON", 1)
    set_disk_fault(:full)
    expect send("ann", "FILE AVON 2026-05-01T10:00:00Z 1 2") == "ERR try_again"
    expect pull("AVON") == 1

    set_disk_fault(:ok)
    wait(1m)
    expect send("bo", "FILE AVON 2026-05-01T10:00:00Z 1 3") == "OK 2 unrated - - -"
  })
}

test "a shutdown waits for a filing that has begun" {
  with_server(() => {
    set_disk_fault(:slow(1s))
    (is_confirmed, _) = tasks.all(
      () => file("ann", "AVON", 1),
      () => {
        wait(100ms)
        send_sigterm()
      },
    )
    expect is_confirmed
  })
}

test "a listing that can't be finished is cut off, with no error among its lines" {
  with_server(() => {
    filings = List.filled_by(3_000, i => "FILE AVON 2026-05-01T10:00:00Z 1 {i + 1}")
    _ = send("ann", filings.join("\n"))
    whole = ask("REGISTER AVON")
    ask_without_reading("REGISTER AVON")

    // Nothing can be looked up while a filing may or may not have been saved.
    set_disk_fault(:error)
    expect send("bo", "FILE AVON 2026-05-01T11:00:00Z 1 1") == "ERR try_again"

    (listed, is_closed) = resume_reading()
    expect listed.starts_with("OK 3000\n1 ann ") and listed.size < whole.size
    expect whole.starts_with(listed)
    expect is_closed
  })
}

test "a listing that can't be begun gets an error, and the connection stays open" {
  with_server(() => {
    set_disk_fault(:error)
    expect send("bo", "FILE AVON 2026-05-01T11:00:00Z 1 1") == "ERR try_again"
    expect ask("REGISTER AVON") == "ERR try_again"

    set_disk_fault(:ok)
    wait(1m)
    expect send("bo", "FILE AVON 2026-05-01T11:00:00Z 1 1") == "OK 1 unrated - - -"
    expect ask("REGISTER AVON").starts_with("OK 1\n1 bo ")
  })
}
