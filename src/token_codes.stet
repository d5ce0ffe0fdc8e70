// The tokens, as they'd be saved if a client sent them as sites' codes. Other modules can only ask
// whether a code holds one.
must only panic explicitly

import ./units { SiteCode }

pub type TokenCodes { codes: Set<List<u8>> = Set(), sizes: Set<Size> = Set() }

pub fn TokenCodes.new() -> TokenCodes { TokenCodes {} }

pub fn TokenCodes.add(edit self, token: [u8]) {
  @codes.add(token.upper_ascii())
  @sizes.add(token.size)
}

// Each part of the code is looked up whole. Searching it for each token in turn would take longer
// the more of a token it had right, and the more staff there were.
pub fn TokenCodes.is_any_in(self, code: SiteCode) -> Bool {
  for size in @sizes {
    for start in 0..=code.size - size {
      if @codes.has(code.bytes[start..start + size]) { return true }
    }
  }

  false
}
