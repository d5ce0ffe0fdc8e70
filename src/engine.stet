// How a connection reaches the state, which the engine owns.
import server/state_machine
import ./queries { Finding, Query }
import ./site { Refusal }
import ./state { Command, Receipt, State }

// A finding is frozen so that it isn't copied on its way out of the engine. If a connection were
// stopped during that copy, for lack of memory, the engine would hold the finding for good.
pub shared port Engine =
  state_machine.Machine<State, Command, Query, Receipt, Refusal, Frozen<Finding>>
