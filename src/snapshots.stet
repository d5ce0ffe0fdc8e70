// How the state is saved and loaded. Snapshots are saved in rows, and one from an earlier release
// may be whole. Changing these types changes what's on disk (stet doc SCHEMAS).
part of state

import bytes { Bytes }
import server/state_machine
import ./site { Part }

// A snapshot is a series of small rows. The engine reads each back as it saves it, and the process
// ends if there isn't the memory for that, as there may not be for a whole state beside a report.
pub data Row { code: SiteCode, part: Part }

pub Row is Bytes

// A snapshot from a release that saved the state whole.
type WholeState { sites: Map<SiteCode, Site> = Map() }

WholeState is Bytes

pub State is state_machine.InRows {
  Row = Row

  fn each_row(self, save: fn(take Row)) {
    for code, site in @sites { site.each_part(part => save(Row { code, part })) }
  }

  fn restore(edit self, row: Row) { @sites.get_or_insert(row.code, Site()).restore(row.part) }

  fn restore_whole(edit self, saved: [u8]) -> Bool {
    whole = bytes.try_decode<WholeState>(saved) else return false
    @sites = take whole.sites
    true
  }
}
