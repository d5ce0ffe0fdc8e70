// Names and quantities. Each one's range is part of its type, so it's checked once, where it's read
// from a request or from the disk. The ranges are far wider than any river needs.

pub type Metres = Decimal(3)
pub type CubicMetresPerSecond = Decimal(4)

// The water's height above the gauge's zero, which may be sea level.
pub type Stage = Metres where -10_000 <= it <= 10_000
pub type Discharge = CubicMetresPerSecond where 0 <= it <= 1_000_000

// It has no lower-case letters, so that a site can't get two registers by being spelled two ways.
pub type SiteCode = Text where is_site_code(it)

fn is_site_code(text: Str) -> Bool {
  1 <= text.size <= 64 and text.bytes.all(c => c is 'A'..='Z' | '0'..='9' | '-' | '_' | '.')
}
