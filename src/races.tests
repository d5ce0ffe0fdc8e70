// Several clients act at once, and some order of their requests has to explain every reply.
import concurrency_check { Call, Timing }
import tasks
import server/scenarios
import ./clients { send, with_server, with_staff }

with scenarios

// There are few of each, so that requests often collide.
type River = avon | tay
type Day = Int where 1 <= it <= 3

table Flow | discharge: Int {
  low      | 100
  high     | 104
}

data Filing { river: River, hydrographer: Text, day: Day, flow: Flow }
data FlatRating { river: River, day: Day, flow: Flow }
type Over = Int where 0 <= it <= 3
type Step = file(Filing) | rate(FlatRating, Over?) | pull(River)

fn request_for(step: Step) -> Text {
  match step {
    :file(filing) =>
      "FILE {filing.river.name} 2026-05-0{filing.day}T00:00:00Z 1 {filing.flow.discharge}"
    :rate(rating, over) => {
      level = rating.flow.discharge
      ending = if over is some(number) { " OVER {number}" } else { "" }
      "RATE {rating.river.name} 2026-05-0{rating.day} 0:{level} 2:{level}{ending}"
    }
    :pull(river) => "REGISTER {river.name}"
  }
}

// A plain model, which handles one request at a time and shares no code with the server.
data Model { ratings: List<FlatRating> = [], filed: List<(Filing, Text)> = [] }

fn Model.in_force(self, river: River, day: Day) -> (Int, FlatRating)? {
  own = @ratings.filter(rating => rating.river == river)
  for start in reverse 1..=day {
    if own.find_last_where(rating => rating.day == start) is some(at) { return (at + 1, own[at]) }
  }

  none
}

fn Model.grade(self, filing: Filing) -> Text {
  (number, rating) = @in_force(filing.river, filing.day) else return "unrated - - -"
  match (filing.flow, rating.flow) {
    (:low, :low) => "excellent {number} 100.0000 0.00%"
    (:high, :high) => "excellent {number} 104.0000 0.00%"
    (:high, :low) => "good {number} 100.0000 4.00%"
    (:low, :high) => "good {number} 104.0000 -3.85%"
  }
}

fn Model.reply_to(edit self, step: Step) -> Text {
  match step {
    :file(filing) => {
      if not @filed.any(each => each.0 == filing) { @filed.push((filing, @grade(filing))) }
      own = @filed.filter(each => each.0.river == filing.river)
      at = own.find_where(each => each.0 == filing) else panic("it's been filed")
      "OK {at + 1} {own[at].1}"
    }
    :rate(rating, over) => {
      in_force = @in_force(rating.river, rating.day)
      if in_force is some((number, current)) and current == rating { return "OK {number}" }
      if over is some(named) {
        if not (in_force is some((number, _)) and number == named) { return "ERR not_in_force" }
      } else if @ratings.has(rating) {
        return "ERR replaced"
      }

      @ratings.push(rating)
      "OK {@ratings.count(each => each.river == rating.river)}"
    }
    :pull(river) => {
      own = @filed.filter(each => each.0.river == river)
      var listing = "OK {own.size}"
      for at, (filing, grade) in own {
        listing.add("\n{at + 1} {filing.hydrographer} 2026-05-0{filing.day}T00:00:00.000Z")
        listing.add(" 1.000 {filing.flow.discharge}.0000 {grade}")
      }

      listing
    }
  }
}

fn expect_some_order_explains(scripts: [(Str, List<Step>)]) {
  pace = Timing { gaps: [0s, 0s, 1ms, 150ms] }
  calls = concurrency_check.merge(tasks.map(scripts, ((name, steps)) => {
    steps.map(step => concurrency_check.call(step, pace, each => send(name, request_for(each))))
  }))

  expect calls.all(call => call.result is not none)
  expect concurrency_check.find_violation(Model {}, calls, (model, call) => {
    call.result == model.reply_to(call.request)
  }) is none
}

fn filings_by(hydrographer: Str, filings: [(River, Day, Flow)]) -> List<Step> {
  filings.map(((river, day, flow)) => Step.file(Filing { river, hydrographer, day, flow }))
}

test "two tablets file at one site while the office adds a rating and reads" {
  with_server(() => {
    simulate(only: [], () => expect_some_order_explains([
      ("ann", filings_by("ann", [(:avon, 2, :low), (:avon, 3, :high)])),
      ("bo", filings_by("bo", [(:avon, 2, :high), (:avon, 1, :low)])),
      ("office", [:rate(FlatRating { river: :avon, day: 2, flow: :low }, none), :pull(:avon)]),
    ]))
  })
}

test "any requests that are made at once get replies that some order explains" (
  by_ann: [(River, Day, Flow); 4],
  by_bo: [(River, Day, Flow); 4],
  ratings: [(FlatRating, Over?); 4],
) {
  with_server(() => {
    by_office =
      ratings.flat_map(((rating, over)) => [Step.rate(rating, over), Step.pull(rating.river)])
    expect_some_order_explains([
      ("ann", filings_by("ann", by_ann)),
      ("bo", filings_by("bo", by_bo)),
      ("office", by_office),
    ])
  })
}

test "two people correct one rating at once, with or without OVER, while a tablet files" {
  with_staff(["olga", "omar", "ann"], office: "olga,omar", () => {
    slip = FlatRating { river: :avon, day: 1, flow: :low }
    correction = FlatRating { ..slip, flow: :high }
    over: Over? = each(none, 1, 2)
    simulate(only: [], () => expect_some_order_explains([
      ("olga", [:rate(slip, none), :rate(slip, over), :rate(slip, over)]),
      ("omar", [:rate(correction, over), :rate(correction, over), :pull(:avon)]),
      ("ann", filings_by("ann", [(:avon, 2, :high), (:avon, 3, :high)])),
    ]))
  })
}
