// The list of sites. Other callers wait while the engine counts, so the slow work is in `listed`.
must only panic explicitly

import ./token_codes { TokenCodes }
import ./units { SiteCode }

// How many entries and ratings a site has.
pub data Tally { code: SiteCode, entries: Size, ratings: Size }

// Returns the tallies that may be shown, in order of code. A client may have sent a token as a
// site's code, and no reply may hold one.
pub fn listed(tallies: [Tally], token_codes: TokenCodes) -> List<Tally> {
  // **Secrecy.** No code that's shown holds a token.
  claim every tally in result { not token_codes.is_any_in(tally.code) }

  // **Lines.** Every other tally is shown as it is, once, in order of code.
  claim is_permutation(result, tallies.filter(tally => not token_codes.is_any_in(tally.code)))
  claim every later in 0..result.size {
    every earlier in 0..later { result[earlier].code <= result[later].code }
  }

  var shown = tallies.filter(tally => not token_codes.is_any_in(tally.code))
  shown.sort_by(tally => tally.code[..])
  shown
}
