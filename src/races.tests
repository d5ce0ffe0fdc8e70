// Several clients act at once, and some order of their requests has to explain every reply.
import concurrency_check { Call, Timing }
import tasks
import server/scenarios
import ./clients { send, with_server }

with scenarios

// There are few of each, so that requests often collide.
type River = avon | tay
type Day = Int where 1 <= it <= 3

table Flow | discharge: Int {
  low      | 100
  high     | 104
}

data Filing { river: River, hydrographer: Text, day: Day, flow: Flow }
data FlatRating { river: River, day: Day, flow: Flow }
type Over = Int where 0 <= it <= 3
type Number = Int where 0 <= it <= 3

type Step =
  | file(Filing)
  | rate(FlatRating, Over?)
  | pull(River)
  | fit(River, Number)
  | try_draft(FlatRating)
  | exclude(River, Number, sender: Text)
  | include(River, Number)
  | list_sites

fn FlatRating.words(self) -> Text {
  "{@river.name} 2026-05-0{@day} 0:{@flow.discharge} 2:{@flow.discharge}"
}

fn request_for(step: Step) -> Text {
  match step {
    :file(filing) =>
      "FILE {filing.river.name} 2026-05-0{filing.day}T00:00:00Z 1 {filing.flow.discharge}"
    :rate(rating, over) => {
      ending = if over is some(number) { " OVER {number}" } else { "" }
      "RATE {rating.words()}{ending}"
    }
    :pull(river) => "REGISTER {river.name}"
    :fit(river, number) => "FIT {river.name} {number}"
    :try_draft(draft) => "TRY {draft.words()}"
    :exclude(river, number, _) => "EXCLUDE {river.name} {number} ice"
    :include(river, number) => "INCLUDE {river.name} {number}"
    :list_sites => "SITES"
  }
}

// A plain model, which handles one request at a time and shares no code with the server.
data Model {
  ratings: List<FlatRating> = [],
  filed: List<(Filing, Text)> = [],
  excluded_by: List<((River, Int), Text)> = [],
}

fn Model.in_force(self, river: River, day: Day) -> (Int, FlatRating)? {
  own = @ratings.filter(rating => rating.river == river)
  for start in reverse 1..=day {
    if own.find_last_where(rating => rating.day == start) is some(at) { return (at + 1, own[at]) }
  }

  none
}

fn Model.grade(self, filing: Filing) -> Text {
  (number, rating) = @in_force(filing.river, filing.day) else return "unrated - - -"
  match (filing.flow, rating.flow) {
    (:low, :low) => "excellent {number} 100.0000 0.00%"
    (:high, :high) => "excellent {number} 104.0000 0.00%"
    (:high, :low) => "good {number} 100.0000 4.00%"
    (:low, :high) => "good {number} 104.0000 -3.85%"
  }
}

fn Model.has_entry(self, river: River, number: Int) -> Bool {
  number >= 1 and number <= @filed.count(each => each.0.river == river)
}

fn Model.excluder(self, river: River, number: Int) -> Text? {
  (try @excluded_by.first_where(each => each.0 == (river, number))).1
}

fn entry_columns(number: Int, filing: Filing, grade: Str) -> Text {
  taken_at = "2026-05-0{filing.day}T00:00:00.000Z"
  "{number} {filing.hydrographer} {taken_at} 1.000 {filing.flow.discharge}.0000 {grade}"
}

fn Model.report(self, river: River, rating: Int) -> Text {
  own = @filed.filter(each => each.0.river == river)
  var lines = List<Text>(), counted = List<Int>()
  for day in 1..=3 {
    if not (@in_force(river, day) is some((number, _)) and number == rating) { continue }
    for at, (filing, _) in own {
      if filing.day != day { continue }
      line = entry_columns(at + 1, filing, @grade(filing))
      if @excluder(river, at + 1) is some(name) {
        lines.push("\n{line} ice {name}")
      } else {
        lines.push("\n{line} - -")
        shown = line.cut_last(' ').1 else ""
        counted.push(shown.replace(".", "").trim_suffix("%").to_int() else panic("it's graded"))
      }
    }
  }

  "OK {lines.size} {figures(counted)}{lines.join("")}"
}

// The percentages are in hundredths.
fn figures(counted: [Int]) -> Text {
  side = (counted.last() else return "0 - - 0").sign()
  length = counted.reversed().find_where(each => each.sign() != side) else counted.size
  sizes = counted.map(each => each.abs())
  "{counted.size} {mean_word(counted)} {mean_word(sizes)} {side * length}"
}

fn mean_word(hundredths: [Int]) -> Text {
  size = (2 * hundredths.sum().abs() + hundredths.size) / (2 * hundredths.size)
  sign = if hundredths.sum() < 0 and size > 0 { "-" } else { "" }
  "{sign}{size / 100}.{(size % 100).zero_pad(2)}%"
}

fn Model.reply_to(edit self, step: Step) -> Text {
  match step {
    :file(filing) => {
      if not @filed.any(each => each.0 == filing) { @filed.push((filing, @grade(filing))) }
      own = @filed.filter(each => each.0.river == filing.river)
      at = own.find_where(each => each.0 == filing) else panic("it's been filed")
      "OK {at + 1} {own[at].1}"
    }
    :rate(rating, over) => {
      in_force = @in_force(rating.river, rating.day)
      if in_force is some((number, current)) and current == rating { return "OK {number}" }
      if over is some(named) {
        if not (in_force is some((number, _)) and number == named) { return "ERR not_in_force" }
      } else if @ratings.has(rating) {
        return "ERR replaced"
      }

      @ratings.push(rating)
      "OK {@ratings.count(each => each.river == rating.river)}"
    }
    :pull(river) => {
      own = @filed.filter(each => each.0.river == river)
      var listing = "OK {own.size}"
      for at, (filing, grade) in own { listing.add("\n{entry_columns(at + 1, filing, grade)}") }
      listing
    }
    :fit(river, number) => {
      if number == 0 or number > @ratings.count(each => each.river == river) {
        return "ERR not_found"
      }

      @report(river, number)
    }
    :try_draft(draft) => {
      added = Model { ..self, ratings: @ratings + [draft] }
      added.report(draft.river, added.ratings.count(each => each.river == draft.river))
    }
    :exclude(river, number, sender) => {
      if not @has_entry(river, number) { return "ERR not_found" }
      if @excluder(river, number) is some(name) { return "OK ice {name}" }
      @excluded_by.push(((river, number), sender))
      "OK ice {sender}"
    }
    :include(river, number) => {
      if not @has_entry(river, number) { return "ERR not_found" }
      @excluded_by.retain(each => each.0 != (river, number))
      "OK"
    }
    :list_sites => {
      var lines = List<Text>()
      for (river, code) in [(River.avon, "AVON"), (River.tay, "TAY")] {
        entries = @filed.count(each => each.0.river == river)
        ratings = @ratings.count(each => each.river == river)
        if entries + ratings > 0 { lines.push("\n{code} {entries} {ratings}") }
      }

      "OK {lines.size}{lines.join("")}"
    }
  }
}

fn expect_some_order_explains(scripts: [(Str, List<Step>)]) {
  pace = Timing { gaps: [0s, 0s, 1ms, 150ms] }
  calls = concurrency_check.merge(tasks.map(scripts, ((name, steps)) => {
    steps.map(step => concurrency_check.call(step, pace, each => send(name, request_for(each))))
  }))

  expect calls.all(call => call.result is not none)
  expect concurrency_check.find_violation(Model {}, calls, (model, call) => {
    call.result == model.reply_to(call.request)
  }) is none
}

fn filings_by(hydrographer: Str, filings: [(River, Day, Flow)]) -> List<Step> {
  filings.map(((river, day, flow)) => Step.file(Filing { river, hydrographer, day, flow }))
}

test "two tablets file at one site while the office adds a rating and reads" {
  with_server(() => {
    simulate(only: [], () => expect_some_order_explains([
      ("ann", filings_by("ann", [(:avon, 2, :low), (:avon, 3, :high)])),
      ("bo", filings_by("bo", [(:avon, 2, :high), (:avon, 1, :low)])),
      ("olga", [:rate(FlatRating { river: :avon, day: 2, flow: :low }, none), :pull(:avon)]),
    ]))
  })
}

test "any requests that are made at once get replies that some order explains" (
  by_ann: [(River, Day, Flow); 4],
  by_bo: [(River, Day, Flow); 4],
  ratings: [(FlatRating, Over?); 4],
) {
  with_server(() => {
    by_office =
      ratings.flat_map(((rating, over)) => [Step.rate(rating, over), Step.pull(rating.river)])
    expect_some_order_explains([
      ("ann", filings_by("ann", by_ann)),
      ("bo", filings_by("bo", by_bo)),
      ("olga", by_office),
    ])
  })
}

test "two people correct one rating at once, with or without OVER, while a tablet files" {
  with_server(() => {
    slip = FlatRating { river: :avon, day: 1, flow: :low }
    correction = FlatRating { ..slip, flow: :high }
    over: Over? = each(none, 1, 2)
    simulate(only: [], () => expect_some_order_explains([
      ("olga", [:rate(slip, none), :rate(slip, over), :rate(slip, over)]),
      ("omar", [:rate(correction, over), :rate(correction, over), :pull(:avon)]),
      ("ann", filings_by("ann", [(:avon, 2, :high), (:avon, 3, :high)])),
    ]))
  })
}

test "two people exclude one entry at once, and read reports while a tablet files" {
  with_server(() => {
    rating = FlatRating { river: :avon, day: 1, flow: :low }
    draft = FlatRating { river: :avon, day: 2, flow: :high }
    simulate(only: [], () => expect_some_order_explains([
      ("ann", filings_by("ann", [(:avon, 3, :high), (:avon, 2, :low), (:avon, 1, :high)])),
      (
        "olga",
        [:rate(rating, none), :exclude(:avon, 1, "olga"), :try_draft(draft), :fit(:avon, 1)],
      ),
      (
        "omar",
        [:fit(:avon, 1), :exclude(:avon, 1, "omar"), :rate(draft, none), :include(:avon, 1)],
      ),
    ]))
  })
}

// They're all at one site, so that its reports have something in them.
fn office_steps(sender: Str, drawn: [(Day, Flow, Number, Bool)]) -> List<Step> {
  drawn.flat_map(((day, flow, number, is_added)) => {
    rating = FlatRating { river: :avon, day, flow }
    if is_added {
      [Step.rate(rating, none), :exclude(:avon, number, sender), :fit(:avon, day)]
    } else {
      [Step.try_draft(rating), :include(:avon, number), :fit(:avon, number)]
    }
  })
}

test "any reports, ratings, exclusions and filings at once get replies that some order explains" (
  by_ann: [(Day, Flow); 6],
  by_olga: [(Day, Flow, Number, Bool); 3],
  by_omar: [(Day, Flow, Number, Bool); 3],
) {
  with_server(() => expect_some_order_explains([
    ("ann", filings_by("ann", by_ann.map(((day, flow)) => (River.avon, day, flow)))),
    ("olga", office_steps("olga", by_olga)),
    ("omar", office_steps("omar", by_omar)),
  ]))
}

test "any lists of the sites, ratings and filings at once get replies that some order explains" (
  by_ann: [(River, Day, Flow); 4],
  by_bo: [(River, Day, Flow); 4],
  ratings: [(FlatRating, Over?); 3],
) {
  with_server(() => expect_some_order_explains([
    ("ann", filings_by("ann", by_ann)),
    ("bo", filings_by("bo", by_bo)),
    ("olga", ratings.flat_map(((rating, over)) => [Step.rate(rating, over), :list_sites])),
    ("omar", [:list_sites, :pull(:avon), :list_sites, :pull(:tay), :list_sites]),
  ]))
}
