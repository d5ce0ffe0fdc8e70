// Ratings and grades last through crashes, power failures and a bad disk. The numbers of
// measurements are in faults.tests.
import tasks
import server/scenarios { power_loss, send_sigterm, set_disk_fault, start, wait }
import ./clients { ask, reconnect, send, with_server }

with scenarios

// The office adds these flat ratings in order, and the third corrects the second. Each measurement
// is of 104, and is taken after they all start, so its grade shows which was the latest.
table Revision | start: Str   | level: Int | assessment: Str {
  first        | "2026-01-01" | 100        | "good 1 100.0000 4.00%"
  second       | "2026-03-01" | 104        | "excellent 2 104.0000 0.00%"
  third        | "2026-03-01" | 97         | "fair 3 97.0000 7.22%"
}

fn Revision.number(self) -> Int { Int(self) + 1 }

fn Revision.line(self) -> Text {
  "{@number()} {@start}T00:00:00.000Z 0.000:{@level}.0000 2.000:{@level}.0000"
}

// Returns the line that the reply promises for RATINGS, or none if the rating wasn't confirmed.
fn rate(revision: Revision) -> Text? {
  reply = ask("RATE AVON {revision.start} 0:{revision.level} 2:{revision.level}")
  if not reply.starts_with("OK") { return none }

  expect reply == "OK {revision.number()}"
  revision.line()
}

// Returns the line that the reply promises for REGISTER, or none if the filing wasn't confirmed.
fn file(hydrographer: Str, day: Int) -> Text? {
  taken_at = "2026-05-0{day}T10:00:00.000Z"
  receipt = try send(hydrographer, "FILE AVON {taken_at} 1 104").strip_prefix("OK ")
  (number, assessment) = receipt.cut(' ')
  "{number} {hydrographer} {taken_at} 1.000 104.0000 {assessment else ""}"
}

// Returns the listing's lines, or none of them if it wasn't sent.
fn pull(listing: Str) -> List<Text> {
  lines = ask("{listing} AVON").lines()
  if lines.first() != "OK {lines.size - 1}" { return [] }
  lines[1..].map(line => Text(line))
}

// Each of these returns the lines that were promised. It stops at the first request that fails.
fn office_revises() -> List<Text> {
  second = rate(:second) else return []
  third = rate(:third) else return [second]
  [second, third] + pull("REGISTER")
}

fn tablet_files(hydrographer: Str) -> List<Text> {
  first = file(hydrographer, 2) else return []
  second = file(hydrographer, 3) else return [first]
  [first, second]
}

fn everyone_works() -> List<Text> {
  (by_office, by_ann, by_bo) =
    tasks.all(office_revises, () => tablet_files("ann"), () => tablet_files("bo"))
  by_office + by_ann + by_bo
}

// Checks that every promised line is listed, and that the grades fit the ratings. Returns the
// lines.
fn expect_kept(promised: [Text]) -> List<Text> {
  (ratings, register) = (pull("RATINGS"), pull("REGISTER"))
  for line in promised { expect ratings.has(line) or register.has(line) }

  kept = Revision.all.first_items(ratings.size)
  expect ratings == kept.map(revision => revision.line())

  // No entry is graded by a rating that was lost, or by an older one than the entry before it.
  graded_by = register.filter_map(line => kept.find_where(each => line.ends_with(each.assessment)))
  expect graded_by.size == register.size and graded_by.is_sorted()

  ratings + register
}

test "whatever fails, a confirmed rating is kept and used, and no grade changes" {
  set_time_limit(120s)
  is_restarted = each(false, true)
  with_server(() => {
    var promised = [rate(:first), file("ann", 1)].map(line => line else panic("nothing has failed"))
    promised += simulate(() => {
      lines = everyone_works()
      if is_restarted {
        send_sigterm()
        start([])
      }

      lines
    })

    // This comes before anything is sent again, which would put back what had been lost.
    reconnect()
    newest = file("bo", 4) else panic("the faults are over")
    promised = expect_kept(promised + [newest])
    expect newest.ends_with(Revision.all[pull("RATINGS").size - 1].assessment)

    // A filing that's sent again after a correction still gets the grade that it has.
    if not promised.has(Revision.third.line()) { promised += office_revises() }
    promised += tablet_files("ann") + tablet_files("bo")

    power_loss()
    start([])
    reconnect()
    expect ask("RATE AVON 2026-03-01 0:104 2:104") == "ERR replaced"
    expect expect_kept(promised).size == 3 + 6
  })
}

test "a rating that can't be saved takes no number, and grades nothing" {
  with_server(() => {
    expect rate(:first) is not none
    set_disk_fault(:full)
    expect ask("RATE AVON 2026-04-01 0:1 2:1") == "ERR try_again"

    set_disk_fault(:ok)
    wait(1m)
    expect file("ann", 1) is some(line) and line.ends_with(Revision.first.assessment)
    expect rate(:second) is not none
  })
}
