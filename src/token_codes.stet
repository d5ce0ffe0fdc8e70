// The tokens, as they'd be saved if a client sent them as sites' codes. Other modules can only ask
// whether a code holds one.
must only panic explicitly

import ./units { SiteCode }

pub type TokenCodes { codes: Set<List<u8>> = Set(), sizes: Set<Size> = Set() }
  claim every code in @codes { @sizes.has(code.size) }

pub fn TokenCodes.new() -> TokenCodes { TokenCodes {} }

pub fn TokenCodes.add(edit self, token: [u8]) {
  claim @codes.has(token.upper_ascii())
  claim every code in old @codes { @codes.has(code) }

  @codes.add(token.upper_ascii())
  @sizes.add(token.size)
}

// Each part of the code is looked up whole. Searching it for each token in turn would take longer
// the more of a token it had right, and the more staff there were.
pub fn TokenCodes.is_any_in(self, code: SiteCode) -> Bool {
  claim result == any start in 0..=code.size {
    any end in start..=code.size { @codes.has(code.bytes[start..end]) }
  }

  for size in @sizes {
    invariant every start in 0..=code.size {
      every end in start..=code.size {
        if @codes.has(code.bytes[start..end]) { _rest.has(end - start) }
      }
    }

    for start in 0..code.size - size + 1 {
      invariant every earlier in 0..start { not @codes.has(code.bytes[earlier..earlier + size]) }

      if @codes.has(code.bytes[start..start + size]) { return true }
    }
  }

  false
}
