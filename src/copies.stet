// Whether the engine has room to copy a finding. Nothing stops the engine from using up the
// server's memory, so a finding that grows with the data is sized up first, without being made.
must only panic explicitly

import runtime
import serving
import ./fit { Subject }
import ./state { State }
import ./units { SiteCode }

// The bytes that each takes apart from its names or its code, if half of its list is spare room.
const gauging_memory = 256
const tally_memory = 128

// The runtime lets a connection take this much, however little is left. See serving.Split.calls.
const least_room = 64 << 10

// Returns how many bytes the engine may copy for one connection, which is what the runtime would
// let that connection take for itself.
pub fn room_now() -> Int {
  limit = runtime.read(:memory_limit) else return Int.max_value()
  used = runtime.read(:memory) else return Int.max_value()
  max(serving.may_hold(used, limit), least_room)
}

// Only the gaugings count, and there are none if the site or the rating isn't found.
pub fn sample_fits(state: State, code: SiteCode, subject: Subject, room: Int) -> Bool {
  site = state.sites.get(code) else return true
  scope = fit.scope_of(site, subject) else return true

  var left = room
  for entry in site.register {
    if not scope.has(entry) { continue }
    excluder_size = site.exclusions.get(entry.number)?.excluded_by.size else 0
    needed = gauging_memory + entry.measurement.hydrographer.size + excluder_size
    if needed > left { return false }
    left -= needed
  }

  true
}

pub fn tallies_fit(state: State, room: Int) -> Bool {
  var left = room
  for code, _ in state.sites {
    needed = tally_memory + code.size
    if needed > left { return false }
    left -= needed
  }

  true
}
