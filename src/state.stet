// Every site, and the commands that change them. The engine runs one command at a time, and logs it
// before it answers. A restart runs the logged commands again.
import bytes { Bytes }
import server/state_machine
import ./site { Entry, Measurement, Site }
import ./units { SiteCode }

pub shared port Engine = state_machine.Machine<State, Command, Query, Receipt, Refusal, Page>

pub type State { sites: Map<SiteCode, Site> = Map() }
pub State is Bytes

pub type Command = file(code: SiteCode, measurement: Measurement)
pub Command is Bytes

pub type Receipt = filed(Entry)

// The engine needs a type for refusals, though every command that parses is accepted.
pub data Refusal {}

// There are no queries yet.
pub data Query {}
pub data Page {}

pub fn State.new() -> State { State {} }

pub fn State.execute(edit self, command: Command) -> Receipt fails Refusal {
  match command {
    :file(code, measurement) => :filed(@sites.get_or_insert(code, Site()).file(measurement))
  }
}

pub fn State.look_up(self, _query: Query) -> Page { Page {} }
