// What can be read from the state. The engine answers one query at a time, between commands, so a
// finding is of one instant. A panic here would end the server.
must only panic explicitly

import ./copies
import ./fit { Sample, Subject }
import ./ratings { Rating }
import ./site { Entry, Site }
import ./state { State }
import ./tallies { Tally }
import ./units { SiteCode }

// Each kind of query gets the finding of the same name. One whose finding grows with the data says
// how many bytes it has room for, and gets `too_large` if that would take more.
pub type Query = page(PageQuery) | sample(ReportQuery, room: Int) | tallies(room: Int)

pub type Finding =
  | page(Page)
  | sample(Sample?)
  | tallies(Frozen<List<Tally>>)  // frozen so that it can be taken from here without a copy
  | too_large

// Asks for all that a report needs. Any command can change a report, so it can't be read in pages.
pub data ReportQuery { code: SiteCode, subject: Subject }

// Asks for a page of a listing, which starts after its first `skip` items. Listings only grow at
// the end, so pages that are read at different times fit together.
pub data PageQuery { listing: Listing, code: SiteCode, skip: Size }
pub type Listing = register | ratings

// `remaining` counts the items from the start of this page to the end of the listing.
pub data Page { items: List<Item>, remaining: Size }
pub type Item = entry(Entry) | rating(number: Int, rating: Rating)

// Other callers wait while the engine copies a page, so pages are small.
const entries_per_page = 256

pub fn look_up(state: State, query: Query) -> Frozen<Finding> {
  claim result.value == match query {
    :page(asked) => Finding.page(page_of(state, asked))
    :sample(asked, room) => if copies.sample_fits(state, asked.code, asked.subject, room) {
      :sample(sample_of(state, asked))
    } else {
      :too_large
    }
    :tallies(room) => if copies.tallies_fit(state, room) {
      :tallies(Frozen.of(tallies_of(state)))
    } else {
      :too_large
    }
  }

  Frozen.of(match query {
    :page(asked) => Finding.page(page_of(state, asked))
    :sample(asked, room) if copies.sample_fits(state, asked.code, asked.subject, room) =>
      :sample(sample_of(state, asked))
    :tallies(room) if copies.tallies_fit(state, room) => :tallies(Frozen.of(tallies_of(state)))
    :sample(_, _) | :tallies(_) => :too_large
  })
}

// Any filing or rating can change these, so they can't be read in pages.
fn tallies_of(state: State) -> List<Tally> {
  // **Sites.** Each that has an entry or a rating is tallied once, and no other is. Its counts are
  // the sizes of its listings.
  claim every code: SiteCode {
    result.any(tally => tally.code == code)
      == (state.register_at(code).size + state.ratings_at(code).size > 0)
  }

  claim every later in 0..result.size {
    every earlier in 0..later { result[earlier].code != result[later].code }
  }

  claim every tally in result {
    tally.entries == state.register_at(tally.code).size
      and tally.ratings == state.ratings_at(tally.code).size
  }

  state.sites.filter_map((code, site) => {
    if site.register.is_empty() and site.ratings.is_empty() { return none }
    Tally { code, entries: site.register.size, ratings: site.ratings.size }
  })
}

// Returns none if the site has no such rating.
fn sample_of(state: State, query: ReportQuery) -> Sample? {
  // **Reports.** A sample is of the site that was named. One that nobody has used has no ratings,
  // and nothing to try a draft on.
  claim if state.sites.get(query.code) is some(site) {
    result == fit.take_sample(site, query.subject)
  } else if query.subject is :draft(_) {
    result is some(sample) and sample.gaugings.is_empty()
  } else {
    result is none
  }

  site = state.sites.get(query.code) else return fit.take_sample(Site(), query.subject)
  fit.take_sample(site, query.subject)
}

fn page_of(state: State, query: PageQuery) -> Page {
  // **Listings.** A page has the site's own entries or ratings, in order, from just after those
  // that were skipped. It counts all that are left, and is empty only if none are.
  spec total = match query.listing {
    :register => state.register_at(query.code).size
    :ratings => state.ratings_at(query.code).size
  }

  claim result.remaining == max(total - query.skip, 0)
  claim min(result.remaining, 1) <= result.items.size <= result.remaining
  claim every at, item in result.items { is_listed(state, query, query.skip + at + 1, item) }

  site = state.sites.get(query.code) else return Page { items: [], remaining: 0 }
  match query.listing {
    :register => {
      rest = site.register[min(query.skip, site.register.size)..]
      items = rest.first_items(entries_per_page).map(entry => Item.entry(entry))
      Page { items, remaining: rest.size }
    }
    :ratings => {
      rest = site.ratings[min(query.skip, site.ratings.size)..]

      // A rating can have thousands of points, so it gets a page to itself.
      items = rest.first_items(1).map(rating => Item.rating(query.skip + 1, rating))
      Page { items, remaining: rest.size }
    }
  }
}

// Whether the item is the one with that number in the listing that the query names.
spec fn is_listed(state: State, query: PageQuery, number: Int, item: Item) -> Bool {
  match item {
    :entry(entry) => query.listing is :register
      and entry.number == number
      and state.register_at(query.code).get(number - 1) == entry
    :rating(shown, rating) => query.listing is :ratings
      and shown == number
      and state.ratings_at(query.code).get(number - 1) == rating
  }
}
