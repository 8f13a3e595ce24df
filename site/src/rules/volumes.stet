// How many parcels are expected for each code.
import json { Json }
import ./codes { Range }

pub const max_parcels = 1_000_000_000

pub type Parcels = Int
  where 0 <= it <= max_parcels, "must be a whole number from 0 to 1,000,000,000"

// A shift's parcels for one range, which are spread evenly over its codes. Where two volumes
// overlap they add up, so a busy city can be laid on top of its region.
pub data Volume { note: Text, range: Range, parcels: Parcels }
Volume is Json

// Rounding the running total, and not each code's share, means that no parcel is lost or made up
// however a range is cut.
fn Volume.parcels_below(self, code: Int) -> Int {
  if code <= @range.first { return 0 }
  if code > @range.last { return @parcels }
  @parcels * (code - @range.first) / @range.code_count()
}

pub fn parcels_below(volumes: [Volume], code: Int) -> Int {
  volumes.sum(volume => volume.parcels_below(code))
}

pub fn parcels_in(volumes: [Volume], range: Range) -> Int {
  parcels_below(volumes, range.last + 1) - parcels_below(volumes, range.first)
}
