// Every site, and the commands that change them. The engine runs one command at a time, and logs it
// before it answers. A restart runs the logged commands again. A panic here would end the server.
must only panic explicitly

part snapshots, state_proofs

import bytes { Bytes }
import ./ratings { Rating }
import ./site { Entry, Exclusion, Measurement, Refusal, Site }
import ./units { SiteCode }

pub type State { pub readonly sites: Map<SiteCode, Site> = Map() }
  // **Permanence.** No command loses a site, or changes what an entry's or a rating's number there
  // stands for.
  claim every method except [restore_whole] {
    every code, before in old @sites { @sites.get(code) is some(after) and keeps(before, after) }
  }

  // **No double entries.** This is claimed of each change and not of each State, because a claim on
  // the type is tested as the data is loaded, which would compare every pair of entries.
  claim every method except [restore, restore_whole] {
    every code: SiteCode {
      if has_no_repeat((old self).register_at(code)) { has_no_repeat(@register_at(code)) }
    }
  }

spec fn keeps(before: Site, after: Site) -> Bool {
  (every at, entry in before.register { after.register.get(at) == entry })
    and (every at, rating in before.ratings { after.ratings.get(at) == rating })
}

spec fn has_no_repeat(register: [Entry]) -> Bool {
  every at, entry in register {
    every earlier in 0..at { register[earlier].measurement != entry.measurement }
  }
}

// A site that nobody has used has no entries and no ratings.
pub spec fn State.register_at(self, code: SiteCode) -> [Entry] {
  if @sites.get(code) is some(site) { site.register } else { [] }
}

pub spec fn State.ratings_at(self, code: SiteCode) -> [Rating] {
  if @sites.get(code) is some(site) { site.ratings } else { [] }
}

spec fn State.exclusion_at(self, code: SiteCode, number: Int) -> Exclusion? {
  if @sites.get(code) is some(site) { site.exclusions.get(number) } else { none }
}

// `rate` and `rate_over` are both a RATE, without and with OVER. They're two cases because commands
// are logged, and a logged case can't gain a value: `rate` was on disk before there was an OVER.
pub type Command =
  | file(code: SiteCode, measurement: Measurement)
  | rate(code: SiteCode, rating: Rating)
  | rate_over(code: SiteCode, rating: Rating, over: Size)
  | exclude(code: SiteCode, number: Size, exclusion: Exclusion)
  | include(code: SiteCode, number: Size)

pub Command is Bytes

spec fn Command.site_code(self) -> SiteCode {
  match self {
    :file(code, _) | :rate(code, _) | :rate_over(code, _, _) => code
    :exclude(code, _, _) | :include(code, _) => code
  }
}

pub type Receipt = filed(Entry) | rated(number: Int) | excluded(Exclusion) | included

pub fn State.new() -> State {
  claim result.sites.is_empty()

  State {}
}

pub fn State.execute(edit self, command: Command) -> Receipt fails Refusal {
  spec named = command.site_code()
  spec old_register = (old self).register_at(named)
  spec old_ratings = (old self).ratings_at(named)

  // **Filing.** It's always accepted. A new measurement takes its site's next number, is assessed
  // against that site's ratings, and is all that's entered. A repeat gets the entry that it has.
  claim if command is :file(_, filed) {
    succeeds
      and result is :filed(entry)
      and entry.measurement == filed
      and @ratings_at(named) == old_ratings
      and if old_register.any(earlier => earlier.measurement == filed) {
        old_register.has(entry) and @register_at(named) == old_register
      } else {
        entry.number == old_register.size + 1
          and entry.assessment
            == ratings.assess(old_ratings, filed.taken_at, filed.stage, filed.discharge)
          and @register_at(named) == old_register + [entry]
      }
  }

  // **Rating.** One that's in force at its start gets the number that it has. Otherwise it's
  // refused if it names a rating to take over from that isn't in force then, or if it names none
  // and has itself been replaced. Any other takes its site's next number, and is all that's added.
  claim if command is not :file(_, _) { @register_at(named) == old_register }
  claim if command is :rate(_, rating) | :rate_over(_, rating, _) {
    in_force = ratings.find_in_force(old_ratings, rating.start)
    if in_force is some(at) and old_ratings[at] == rating {
      succeeds and result == :rated(at + 1) and @ratings_at(named) == old_ratings
    } else if command is :rate_over(_, _, over) and in_force != over - 1 {
      fails Refusal.not_in_force
    } else if command is :rate(_, _) and old_ratings.has(rating) {
      fails Refusal.replaced
    } else {
      succeeds
        and result == :rated(old_ratings.size + 1)
        and @ratings_at(named) == old_ratings + [rating]
    }
  }

  // **Excluding and including.** Either is accepted exactly if the site has the entry. One that's
  // already excluded keeps its exclusion, which is the one in the receipt.
  claim if command is :exclude(_, number, _) | :include(_, number) {
    @ratings_at(named) == old_ratings
      and if 1 <= number <= old_register.size { succeeds } else { fails Refusal.not_found }
  }

  claim if succeeds and command is :exclude(_, number, asked) {
    kept = (old self).exclusion_at(named, number) else asked
    result == :excluded(kept) and @exclusion_at(named, number) == kept
  }

  claim if succeeds and command is :include(_, number) {
    result is :included and @exclusion_at(named, number) is none
  }

  // Nothing else excludes or includes an entry, not even filing it again.
  claim every number: Int {
    (command is :exclude(_, changed, _) | :include(_, changed) and changed == number)
      or @exclusion_at(named, number) == (old self).exclusion_at(named, number)
  }

  // **Refusals** change nothing.
  claim if fails { @sites == old @sites }

  // **Other sites** are left alone.
  claim every other: SiteCode {
    other == named or identical(@sites.get(other), (old @sites).get(other))
  }

  match command {
    :file(code, measurement) => :filed(@sites.get_or_insert(code, Site()).file(measurement))
    :rate(code, rating) => :rated(@sites.get_or_insert(code, Site()).add_rating(rating, none))
    :rate_over(code, rating, over) => {
      // A new site has no rating to take over from, and a refusal mustn't add the site.
      edit site = @sites.get(code) else fail Refusal.not_in_force
      :rated(site.add_rating(rating, over))
    }
    :exclude(code, number, exclusion) => {
      edit site = @sites.get(code) else fail Refusal.not_found
      :excluded(site.exclude(number, exclusion))
    }
    :include(code, number) => {
      edit site = @sites.get(code) else fail Refusal.not_found
      site.include(number)
      :included
    }
  }
}
