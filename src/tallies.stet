// The list of sites. Other callers wait while the engine counts, so the slow work is in `listed`.
must only panic explicitly

import ./token_codes { TokenCodes }
import ./units { SiteCode }

// How many entries and ratings a site has.
pub data Tally { code: SiteCode, entries: Size, ratings: Size }

// Returns the tallies that may be shown, in order of code. A client may have sent a token as a
// site's code, and no reply may hold one.
pub fn listed(tallies: [Tally], token_codes: TokenCodes) -> List<Tally> {
  var shown = tallies.filter(tally => not token_codes.is_any_in(tally.code))
  shown.sort_by(tally => tally.code[..])
  shown
}
