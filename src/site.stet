// One site's ratings, register and exclusions. Other modules can't write its fields.
must only panic explicitly

import bytes { Bytes }
import ./ratings { Assessment, Rating }
import ./units { Discharge, Stage }

pub data Measurement { taken_at: Moment, stage: Stage, discharge: Discharge, hydrographer: Text }
pub data Entry { number: Int, measurement: Measurement, assessment: Assessment }

// Why an entry doesn't count in reports, and who said so.
pub data Exclusion { reason: Reason, excluded_by: Text }
pub type Reason = slip | ice | weed | instrument | other

pub type Site {
  pub readonly ratings: List<Rating> = [],
  pub readonly register: List<Entry> = [],
  pub readonly exclusions: Map<Int, Exclusion> = Map(),  // by the entry's number
}
  // **Numbering.** The numbers start at one, with no gap and no repeat.
  claim every at, entry in @register { entry.number == at + 1 }

  // **History.** No entry or rating is ever changed or removed.
  claim every method {
    @register.size >= (old @register).size and @register[..(old @register).size] == old @register
  }
  claim every method {
    @ratings.size >= (old @ratings).size and @ratings[..(old @ratings).size] == old @ratings
  }

pub Site is Bytes

// A piece of a site, for a snapshot. It's small, however large the site is.
pub type Part =
  | rating(Rating)
  | entries(entries: List<Entry>, register_size: Size)
  | exclusion(number: Int, exclusion: Exclusion)

pub Part is Bytes

const entries_per_part = 64

// Why a site refused a request. The client gets "ERR" and the case's name.
pub type Refusal = not_in_force | replaced | not_found

pub fn Site.new() -> Site { Site {} }

// Returns the rating's number. One that's already in force at its start isn't added again. `over`
// is the number of the rating that it's meant to take over from, if its sender named one.
pub fn Site.add_rating(edit self, rating: Rating, over: Size?) -> Int {
  claim if succeeds {
    1 <= result <= @ratings.size and @ratings[result - 1] == rating
  }

  claim if succeeds { ratings.find_in_force(@ratings, rating.start) == result - 1 }
  claim @register == old @register

  spec was_in_force = ratings.find_in_force(old @ratings, rating.start)
  spec is_repeat = was_in_force is some(at) and (old @ratings)[at] == rating
  claim @ratings == if is_repeat or fails { old @ratings } else { old @ratings + [rating] }
  claim (fails Refusal.not_in_force)
    == (not is_repeat and over is some(number) and was_in_force != number - 1)
  claim (fails Refusal.replaced) == (not is_repeat and over is none and (old @ratings).has(rating))

  in_force = ratings.find_in_force(@ratings, rating.start)
  if in_force is some(at) and @ratings[at] == rating { return at + 1 }

  match over {
    some(number) => if in_force.map(at => at + 1) != number { fail Refusal.not_in_force }
    none => if @ratings.has(rating) { fail Refusal.replaced }
  }

  @ratings.push(rating)
  @ratings.size
}

// Gives the measurement the site's next number and its grade, and returns its entry. One that's
// already in the register gets the entry that it has.
pub fn Site.file(edit self, measurement: Measurement) -> Entry {
  claim result.measurement == measurement and @register.has(result)
  claim @ratings == old @ratings

  // **Repeats.** A measurement that's sent again isn't entered twice, and any other is entered.
  spec is_repeat = (old @register).any(entry => entry.measurement == measurement)
  claim @register == if is_repeat { old @register } else { old @register + [result] }

  claim is_repeat
    or result.assessment
      == ratings.assess(@ratings, measurement.taken_at, measurement.stage, measurement.discharge)

  // A site gets some thousands of measurements in its life, so this needs no index.
  if @register.first_where(entry => entry.measurement == measurement) is some(earlier) {
    return earlier
  }

  assessment =
    ratings.assess(@ratings, measurement.taken_at, measurement.stage, measurement.discharge)
  entry = Entry { number: @register.size + 1, measurement, assessment }
  @register.reserve_exact(room_to_next_step(@register.size))
  @register.push(entry)
  entry
}

// A register grows in fixed steps, so that it takes no more memory after a restart than before. One
// from a snapshot has no spare room, and `push` would double it from whatever size it had then.
// A small one goes to the next power of two, since finer steps would fragment the heap.
fn room_to_next_step(size: Size) -> Int {
  doubled = 1 << size.bit_width()
  step = if size < 1_024 { doubled } else { doubled / 16 }
  step - size % step
}

// Returns the entry's exclusion. One that's already excluded keeps the exclusion that it has.
pub fn Site.exclude(edit self, number: Size, exclusion: Exclusion) -> Exclusion {
  if not 1 <= number <= @register.size { fail Refusal.not_found }
  @exclusions.get_or_insert(number, exclusion)
}

pub fn Site.include(edit self, number: Size) {
  if not 1 <= number <= @register.size { fail Refusal.not_found }
  _ = @exclusions.swap_remove(number)
}

pub fn Site.each_part(self, save: fn(take Part)) {
  for rating in @ratings { save(:rating(rating)) }
  for entries in @register.chunks(entries_per_part) { save(:entries(copy entries, @register.size)) }
  for number, exclusion in @exclusions { save(:exclusion(number, exclusion)) }
}

// Given what `each_part` saved, in order, this makes a new site into the same one.
pub fn Site.restore(edit self, part: Part) {
  match part {
    :rating(rating) => @ratings.push(rating)
    :entries(entries, register_size) => {
      @register.reserve_exact(register_size - @register.size)
      for entry in entries {
        if entry.number != @register.size + 1 { panic("a register is saved in order of number") }
        @register.push(entry)
      }
    }
    :exclusion(number, exclusion) => @exclusions[number] = exclusion
  }
}
