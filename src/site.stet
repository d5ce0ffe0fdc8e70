// One site's register. Other modules can't write its fields.
import bytes { Bytes }
import ./units { Discharge, Stage }

pub data Measurement { taken_at: Moment, stage: Stage, discharge: Discharge }
pub data Entry { number: Int, measurement: Measurement }

pub type Site { pub readonly register: List<Entry> = [] }
  // **Numbering.** The numbers start at one, with no gap and no repeat.
  claim every at, entry in @register { entry.number == at + 1 }

pub Site is Bytes

pub fn Site.new() -> Site { Site {} }

// Gives the measurement the site's next number, and returns its entry.
pub fn Site.file(edit self, measurement: Measurement) -> Entry {
  claim result.measurement == measurement
  claim @register == old @register + [result]

  entry = Entry { number: @register.size + 1, measurement }
  @register.push(entry)
  entry
}
