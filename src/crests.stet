// The hours in which a demand is at its peak. Quiet services reach theirs so often that nearly
// every pair does so together, and so spares nothing. Bits show that far sooner than busy hours
// can.
import masks
import ./outlines { Outline }
import ./peaks
import ./series { Series, Stored }

// Only the first 2,048 hours are kept. If a peak comes in one hour of 16, that's enough for all but
// one pair in 3,000, and any others are settled later, like every other pair.
const word_count = 32

// A demand that's at its peak in fewer of its busy hours than this is given no crest.
const fewest_peaks = 16

// A bit for each hour.
pub data Crest { words: [u64; word_count] = [0; word_count] }

// The demand reaches the peak in each of the crest's hours.
pub spec fn Crest.is_of(self, demand: Series, peak: Int) -> Bool {
  opaque

  every at, word in @words {
    every bit in 0..64 {
      if has_bit(word, bit) {
        64 * at + bit < demand.hours() and peak <= demand.at(64 * at + bit)
      }
    }
  }
}

simd fn crest_of<T: Stored>(amounts: [T], peak: u32) -> Crest {
  claim every at, word in result.words {
    every bit in 0..64 {
      if has_bit(word, bit) {
        64 * at + bit < amounts.size and peak <= amounts[64 * at + bit].value()
      }
    }
  }

  var crest = Crest {}
  for at in 0..min(amounts.size / 64, word_count) {
    hours = amounts.chunk(at, 64)
    crest.words[at] = masks.bitmask_x64(bit => hours[bit].value() >= peak)
  }

  crest
}

pub fn Crest.new(demand: Series, outline: Outline) -> Crest {
  claim result.is_of(demand, outline.peak())

  // A constant demand needs none, since any one hour shows that it spares nothing.
  if outline.floor == outline.peak() { return Crest {} }
  if outline.busy[fewest_peaks - 1].amount < outline.peak() { return Crest {} }
  match demand {
    :narrow(amounts) => crest_of(amounts, outline.peak())
    :wide(amounts) => crest_of(amounts, outline.peak())
  }
}

pub inline fn Crest.is_empty(self) -> Bool { @words.all(word => word == 0) }

pub spec fn share_an_hour(a: Crest, b: Crest) -> Bool {
  opaque

  any at in 0..word_count { a.words[at] & b.words[at] != 0 }
}

pub inline fn Crest.meets(self, other: Crest) -> Bool {
  claim if result { share_an_hour(self, other) }

  var common: u64 = 0
  for at in 0..word_count { common |= @words[at] & other.words[at] }
  common != 0
}

// Two demands that are at their peaks in the same hour spare nothing.
pub proof fn peaks_add_up(
  a: Crest,
  first: Series,
  first_peak: Int,
  b: Crest,
  second: Series,
  second_peak: Int,
) {
  require a.is_of(first, first_peak) and b.is_of(second, second_peak) and share_an_hour(a, b)
  require first.hours() == second.hours()
  claim first_peak + second_peak
    <= min(peaks.joint_peak(first, second), peaks.joint_peak(second, first))

  if range_list(0, word_count).first_where(at => a.words[at] & b.words[at] != 0) is some(at) {
    bit = masks.first_set_bit(a.words[at] & b.words[at])
    prove has_bit(a.words[at], bit) and has_bit(b.words[at], bit)
    prove first_peak + second_peak <= first.at(64 * at + bit) + second.at(64 * at + bit)
  }
}
