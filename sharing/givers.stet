// Keeps the streams that could give a page in the order in which they'd have to.
//
// For speed, a rank is kept as one number. Only `pack` and `unpack` know how.

import ../settings { WindowPages, max_window_size, min_page_size }
import ./counts { Total, max_total }
import ./ranking { Ranking }

// A stream only has a rank if it holds more than its floor.
pub data Rank { is_protected: Bool, gain: Total, pages: WindowPages }

// Protected streams come after the others. Then the lowest gain is first, and then the most pages.
pub spec fn Rank.is_no_later_than(self, other: Rank) -> Bool {
  if @is_protected != other.is_protected { return other.is_protected }
  @gain < other.gain or (@gain == other.gain and @pages >= other.pages)
}

// Each part of a score is worth more than the later parts can add up to. If their limits were
// raised too far for an Int, these constants wouldn't compile.
const gain_unit = max_window_size / min_page_size
const protection_unit = (max_total + 1) * gain_unit
const unranked = 2 * protection_unit

inline fn pack(rank: Rank?) -> Int {
  Rank { is_protected, gain, pages } = rank else return unranked
  Int(is_protected) * protection_unit + gain * gain_unit + (gain_unit - pages)
}

inline fn unpack(score: Int) -> Rank? {
  if not 0 <= score < unranked { return none }
  Rank {
    is_protected: score >= protection_unit,
    gain: score % protection_unit / gain_unit,
    pages: gain_unit - score % gain_unit,
  }
}

pub type Givers { ranking: Ranking }
  claim every stream in 0..@ranking.size { 0 <= @ranking.score_of(stream) <= unranked }

pub fn Givers.new(streams: u32) -> Givers {
  require streams > 0
  claim result.streams() == streams
  claim every stream in 0..streams { result.rank_of(stream) is none }

  Givers { ranking: Ranking.new(streams, unranked) }
}

pub fn Givers.streams(self) -> Size { @ranking.size }

pub spec fn Givers.rank_of(self, stream: Int) -> Rank? {
  require 0 <= stream < @streams()

  unpack(@ranking.score_of(stream))
}

pub fn Givers.prefetch_record(self, stream: Size) { @ranking.prefetch(stream) }

pub inline fn Givers.set(edit self, stream: Size, rank: Rank?) {
  require stream < @streams()
  claim @streams() == (old self).streams() and @rank_of(stream) == rank
  claim every other in 0..@streams() {
    other == stream or @rank_of(other) == (old self).rank_of(other)
  }

  @ranking.set(stream, pack(rank))
}

// This is much quicker than finding which stream has it.
pub inline fn Givers.first_rank(self) -> Rank? {
  claim any stream in 0..@streams() { result == @rank_of(stream) }
  claim every stream in 0..@streams() {
    if @rank_of(stream) is some(rank) { result is some(first) and first.is_no_later_than(rank) }
  }

  prove @ranking.lowest_score() == @ranking.score_of(@ranking.lowest())
  unpack(@ranking.lowest_score())
}

// Returns the first stream other than the taker, if any has a rank.
pub fn Givers.first_for(edit self, taker: Size) -> Size? {
  require taker < @streams()
  claim @streams() == (old self).streams()
  claim every stream in 0..@streams() { @rank_of(stream) == (old self).rank_of(stream) }
  claim if result is some(giver) {
    giver < @streams() and giver != taker and @rank_of(giver) is not none
  }

  claim every other in 0..@streams() {
    if other != taker and @rank_of(other) is some(rank) {
      result is some(giver) and @rank_of(giver) is some(first) and first.is_no_later_than(rank)
    }
  }

  own_score = @ranking.score_of(taker)
  @ranking.set(taker, unranked)
  lowest = @ranking.lowest()
  is_found = @ranking.score_of(lowest) != unranked
  @ranking.set(taker, own_score)
  if is_found { lowest } else { none }
}
