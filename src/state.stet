// Every site, and the commands that change them. The engine runs one command at a time, and logs it
// before it answers. A restart runs the logged commands again.
import bytes { Bytes }
import server/state_machine
import ./ratings { Rating }
import ./site { Entry, Measurement, Site }
import ./units { SiteCode }

pub shared port Engine = state_machine.Machine<State, Command, Query, Receipt, Refusal, Page>

pub type State { sites: Map<SiteCode, Site> = Map() }
  // **Permanence.** No command loses a site, or changes what a number there stands for.
  claim every method {
    every code, before in old @sites { @sites.get(code) is some(after) and keeps(before, after) }
  }

spec fn keeps(before: Site, after: Site) -> Bool {
  every at, entry in before.register { after.register.get(at) == entry }
}

pub State is Bytes

pub type Command =
  | file(code: SiteCode, measurement: Measurement)
  | rate(code: SiteCode, rating: Rating)

pub Command is Bytes

pub type Receipt = filed(Entry) | rated(number: Int)

// The engine needs a type for refusals, though every command that parses is accepted.
pub data Refusal {}

// Asks for a page of a listing, which starts after its first `skip` items. Listings only grow at
// the end, so pages that are read at different times fit together.
pub data Query { listing: Listing, code: SiteCode, skip: Size }
pub type Listing = register | ratings

// `remaining` counts the items from the start of this page to the end of the listing.
pub data Page { items: List<Item>, remaining: Size }
pub type Item = entry(Entry) | rating(number: Int, rating: Rating)

// Other callers wait while the engine copies a page, so pages are small.
const entries_per_page = 256

pub fn State.new() -> State { State {} }

pub fn State.execute(edit self, command: Command) -> Receipt fails Refusal {
  // A filing is always accepted, and its receipt is an entry for it in its own site's register.
  claim if command is :file(code, measurement) {
    succeeds
      and result is :filed(entry)
      and entry.measurement == measurement
      and @sites.get(code) is some(site)
      and site.register.has(entry)
  }

  match command {
    :file(code, measurement) => :filed(@sites.get_or_insert(code, Site()).file(measurement))
    :rate(code, rating) => :rated(@sites.get_or_insert(code, Site()).add_rating(rating))
  }
}

pub fn State.look_up(self, query: Query) -> Page {
  site = @sites.get(query.code) else return Page { items: [], remaining: 0 }
  match query.listing {
    :register => {
      rest = site.register[min(query.skip, site.register.size)..]
      items = rest.first_items(entries_per_page).map(entry => Item.entry(entry))
      Page { items, remaining: rest.size }
    }
    :ratings => {
      rest = site.ratings[min(query.skip, site.ratings.size)..]

      // A rating can have thousands of points, so it gets a page to itself.
      items = rest.first_items(1).map(rating => Item.rating(query.skip + 1, rating))
      Page { items, remaining: rest.size }
    }
  }
}
