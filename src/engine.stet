// How a connection reaches the state, which the engine owns.
import server/listener
import server/state_machine
import ./copies
import ./fit { Sample }
import ./queries { Finding, Page, PageQuery, Query, ReportQuery }
import ./site { Refusal }
import ./state { Command, Receipt, State }
import ./tallies { Tally }

// A finding is frozen so that it isn't copied on its way out of the engine. If a connection were
// stopped during that copy, for lack of memory, the engine would hold the finding for good.
pub shared port Engine =
  state_machine.Machine<State, Command, Query, Receipt, Refusal, Frozen<Finding>>

pub fn execute(command: Command) -> Receipt {
  claim before state_machine.execute<State, Command, Query, Receipt>(_, given) {
    identical(given, command)
  }

  claim if succeeds {
    last state_machine.execute<State, Command, Query, Receipt>(_, _) returned receipt
      and identical(receipt, result)
  }

  claim never uses state_machine.call_all except [state_machine.execute]

  state_machine.execute(Engine, command)
}

pub fn read_page(query: PageQuery) -> Page {
  claim before state_machine.look_up<State, Command, Query, Receipt>(_, given) {
    given == :page(query)
  }

  :page(page) = state_machine.look_up(Engine, :page(query)) else panic("that asked for a page")
  page
}

// Returns none if the site has no such rating.
pub fn read_sample(query: ReportQuery) -> Sample? {
  claim before state_machine.look_up<State, Command, Query, Receipt>(_, given) {
    given is :sample(asked, _) and asked == query
  }

  claim if succeeds {
    last state_machine.look_up<State, Command, Query, Receipt, Refusal, Frozen<Finding>>(
      _, _,
    ) returned :sample(found) and found == result
  }

  :sample(sample) =
    look_up_or_reset(:sample(query, copies.room_now())) else panic("that asked for a sample")
  sample
}

pub fn read_tallies() -> Frozen<List<Tally>> {
  claim if succeeds {
    last state_machine.look_up<State, Command, Query, Receipt, Refusal, Frozen<Finding>>(
      _, _,
    ) returned :tallies(found) and found == result
  }

  :tallies(found) =
    look_up_or_reset(:tallies(copies.room_now())) else panic("that asked for tallies")
  found
}

// If the finding is too large, the connection ends as it would if it had run out of memory itself.
fn look_up_or_reset(query: Query) -> Frozen<Finding> {
  finding = state_machine.look_up(Engine, query)
  if finding is :too_large {
    Log.line("too little memory for a report or the list of sites, so its connection is reset")
    fail listener.EndReason.aborted
  }

  finding
}
