// One site's ratings and register. Other modules can't write its fields.
import bytes { Bytes }
import ./ratings { Assessment, Rating }
import ./units { Discharge, Stage }

pub data Measurement { hydrographer: Text, taken_at: Moment, stage: Stage, discharge: Discharge }
pub data Entry { number: Int, measurement: Measurement, assessment: Assessment }

pub type Site { pub readonly ratings: List<Rating> = [], pub readonly register: List<Entry> = [] }
  // **Numbering.** The numbers start at one, with no gap and no repeat.
  claim every at, entry in @register { entry.number == at + 1 }

  // **History.** No entry or rating is ever changed or removed.
  claim every method {
    @register.size >= (old @register).size and @register[..(old @register).size] == old @register
  }
  claim every method {
    @ratings.size >= (old @ratings).size and @ratings[..(old @ratings).size] == old @ratings
  }

pub Site is Bytes

pub fn Site.new() -> Site { Site {} }

// Returns the rating's number.
pub fn Site.add_rating(edit self, rating: Rating) -> Int {
  claim @ratings == old @ratings + [rating] and result == @ratings.size
  claim @register == old @register

  @ratings.push(rating)
  @ratings.size
}

// Gives the measurement the site's next number and its grade, and returns its entry.
pub fn Site.file(edit self, measurement: Measurement) -> Entry {
  claim result.measurement == measurement
  claim @register == old @register + [result]
  claim result.assessment
    == ratings.assess(@ratings, measurement.taken_at, measurement.stage, measurement.discharge)
  claim @ratings == old @ratings

  assessment =
    ratings.assess(@ratings, measurement.taken_at, measurement.stage, measurement.discharge)
  entry = Entry { number: @register.size + 1, measurement, assessment }
  @register.push(entry)
  entry
}
