// How many parcels are expected for each code.
import json { Json }
import ./codes { Range, code_count }

pub const max_parcels = 1_000_000_000

pub type Parcels = Int
  where 0 <= it <= max_parcels, "must be a whole number from 0 to 1,000,000,000"

// A shift's parcels for one range, which are spread evenly over its codes. Where two volumes
// overlap they add up, so a busy city can be laid on top of its region.
pub data Volume { note: Text, range: Range, parcels: Parcels }
Volume is Json

// One code's share of the parcels.
pub spec fn Volume.share_for(self, code: Int) -> Int {
  // The shares are as even as whole parcels can be, and no other code gets any.
  claim if @range.has(code) {
    result - @parcels / @range.code_count() is 0 | 1
  } else {
    result == 0
  }

  if not @range.has(code) { return 0 }
  (position, count) = (code - @range.first, @range.last - @range.first + 1)
  @parcels * (position + 1) / count - @parcels * position / count
}

pub spec fn parcels_for(volumes: [Volume], code: Int) -> Int {
  volumes.sum(volume => volume.share_for(code))
}

// A range's parcels, counted one code at a time.
pub spec fn expected_in(volumes: [Volume], range: Range) -> Int {
  range_list(range.first, range.last + 1).sum(code => parcels_for(volumes, code))
}

// Rounding the running total, and not each code's share, means that no parcel is lost or made up
// however a range is cut.
pub fn Volume.parcels_below(self, code: Int) -> Int {
  if code <= @range.first { return 0 }
  if code > @range.last { return @parcels }
  @parcels * (code - @range.first) / @range.code_count()
}

pub fn parcels_below(volumes: [Volume], code: Int) -> Int {
  volumes.sum(volume => volume.parcels_below(code))
}

// This reads every volume. The page uses a VolumeIndex, which the tests compare with it.
pub fn parcels_in(volumes: [Volume], range: Range) -> Int {
  claim result == expected_in(volumes, range)

  proof shares_add_up(volumes, range.first, range.last + 1)
  parcels_below(volumes, range.last + 1) - parcels_below(volumes, range.first)
}

pub proof fn no_parcel_is_lost(volumes: [Volume]) {
  claim range_list(0, code_count).sum(code => parcels_for(volumes, code))
    == volumes.sum(volume => volume.parcels)

  shares_add_up(volumes, 0, code_count)
}

pub proof fn a_code_has_no_more_than_its_range(volumes: [Volume], range: Range, code: Int) {
  require range.has(code)
  claim 0 <= parcels_for(volumes, code) <= expected_in(volumes, range)

  sum_without(
    range_list(range.first, range.last + 1),
    code - range.first,
    it => parcels_for(volumes, it),
  )
}

pub proof fn shares_add_up(volumes: [Volume], from: Int, to: Int) {
  require 0 <= from <= to <= code_count
  claim range_list(from, to).sum(code => parcels_for(volumes, code))
    == volumes.sum(volume => volume.parcels_below(to))
      - volumes.sum(volume => volume.parcels_below(from))

  if from == to { return }
  shares_add_up(volumes, from, to - 1)
  a_share_is_one_step(volumes, to - 1)
}

proof fn a_share_is_one_step(volumes: [Volume], code: Int) {
  require 0 <= code < code_count
  claim parcels_for(volumes, code)
    == volumes.sum(volume => volume.parcels_below(code + 1))
      - volumes.sum(volume => volume.parcels_below(code))

  prove every volume in volumes {
    volume.share_for(code) == volume.parcels_below(code + 1) - volume.parcels_below(code)
  }
}
