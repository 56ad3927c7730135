// Keeps the eligible streams in order of gain, so that a page always comes from the lowest,
// whatever the policy's reasons for moving it.

import ../settings { Settings }
import ./gains { Gains, Savings }
import ./givers { Givers, Rank }
import ./limits { Limits }

// A new page starts with no gain, so its stream is left alone until this many rounds have ended.
pub const protected_rounds = 2

pub type Ledger {
  pub readonly gains: Gains,
  pub readonly limits: List<Limits>,
  pub readonly defaults: Limits,  // What a stream starts with, and goes back to when it's closed.
  protection: List<u8>,           // How many rounds have to end before each stream can lose a page.
  givers: Givers,
  promised: Size,  // The sum of the floors, where none counts as less than the default.
  streams_above_floor: Size = 0,
}
  where givers.streams() == gains.settings.streams
    and limits.size == gains.settings.streams
    and protection.size == gains.settings.streams
  claim every stream in 0..@gains.settings.streams {
    @givers.rank_of(stream) == rank_of(@gains, @limits, @protection, stream)
  }

  // No stream holds more than its ceiling, and the floors leave a page unpromised.
  claim every stream in 0..@gains.settings.streams {
    @gains.pages_of(stream) <= @limits[stream].ceiling <= @gains.settings.window_pages
  }
  claim @defaults.ceiling <= @gains.settings.window_pages
  claim @total_floor() < @gains.settings.pages

  // They still would if any of the streams were closed.
  claim @promised == @total_promised() and @promised < @gains.settings.pages

  claim @streams_above_floor == above_floor(@gains, @limits).sum()

pub spec fn Ledger.total_floor(self) -> Int { @limits.sum(limits => Int(limits.floor)) }

pub spec fn Ledger.total_promised(self) -> Int {
  @limits.sum(limits => Int(max(limits.floor, @defaults.floor)))
}

// A 1 for each stream that holds more than its floor, and a 0 for each other. If this called
// `pages_of`, which is ordinary code, a user's release couldn't prove the claim above.
spec fn above_floor(gains: Gains, limits: [Limits]) -> [Int] {
  require limits.size == gains.settings.streams

  range_list(0, limits.size).map(stream => Int(gains.saved(stream).size > limits[stream].floor))
}

proof fn sum_changes_by_one_item(before: [Int], after: [Int], changed: Int) {
  require 0 <= changed < before.size, after.size == before.size
  require every at, item in after { at == changed or item == before[at] }
  claim after.sum() == before.sum() - before[changed] + after[changed]
}

inline fn rank_of(gains: Gains, limits: [Limits], protection: [u8], stream: Size) -> Rank? {
  require stream < gains.settings.streams, stream < limits.size, stream < protection.size

  pages = gains.pages_of(stream)
  if pages <= limits[stream].floor { return none }
  Rank { is_protected: protection[stream] > 0, gain: gains.gain_of(stream), pages }
}

// Every change to a stream ends with this. It can't be a method, since the ledger's claim about
// ranks would have to hold before it was called.
inline fn rank_again(
  edit givers: Givers,
  gains: Gains,
  limits: [Limits],
  protection: [u8],
  stream: Size,
) {
  givers.set(stream, rank_of(gains, limits, protection, stream))
}

pub fn Ledger.new(settings: Settings, defaults: Limits) -> Ledger {
  require defaults.fit_every_stream(settings)
  claim result.gains.is_new(settings)

  Ledger {
    gains: Gains.new(settings),
    limits: List.filled(settings.streams, defaults),
    defaults,
    protection: List.filled(settings.streams, u8(0)),
    givers: Givers.new(u32(settings.streams)),
    promised: settings.streams * defaults.floor,
  }
}

// Whether a page may be taken from a stream.
pub fn Ledger.is_eligible(self, stream: Size) -> Bool {
  require stream < @gains.settings.streams

  @is_above_floor(stream) and not @is_protected(stream)
}

pub fn Ledger.is_protected(self, stream: Size) -> Bool {
  require stream < @gains.settings.streams

  @protection[stream] > 0
}

pub fn Ledger.is_below_floor(self, stream: Size) -> Bool {
  require stream < @gains.settings.streams

  @gains.pages_of(stream) < @limits[stream].floor
}

pub fn Ledger.is_above_floor(self, stream: Size) -> Bool {
  require stream < @gains.settings.streams

  @gains.pages_of(stream) > @limits[stream].floor
}

// Whether any page is free, or is beyond the floor of a stream other than the taker.
pub fn Ledger.has_page_for(self, taker: Size) -> Bool {
  require taker < @gains.settings.streams
  claim result
    == (@gains.free_pages() > 0
      or any other in 0..@gains.settings.streams { other != taker and @is_above_floor(other) })

  // The floors can't cover the whole pool.
  claim if not @is_above_floor(taker) { result }

  @gains.free_pages() > 0 or @streams_above_floor > Int(@is_above_floor(taker))
}

// One page is never promised, so that a stream with no floor can always have a trial.
pub fn Ledger.promisable_pages(self) -> Size { @gains.settings.pages - 1 - @promised }

// Whether there's room for a floor in place of the one that a stream has.
pub fn Ledger.can_promise(self, stream: Size, floor: u16) -> Bool {
  require stream < @gains.settings.streams

  promise_for(floor, @defaults)
    <= @promisable_pages() + promise_for(@limits[stream].floor, @defaults)
}

// A close puts the default floor back and can't be refused, so the room for that is always kept.
fn promise_for(floor: u16, defaults: Limits) -> Int { max(floor, defaults.floor) }

// How many more rounds a stream is protected for.
pub spec fn Ledger.protection_of(self, stream: Int) -> Int {
  require 0 <= stream < @gains.settings.streams

  if @gains.pages_of(stream) > 0 { @protection[stream] } else { 0 }
}

// Whether the giver is eligible, and no eligible stream but the taker has a lower gain, or the same
// gain and more pages.
pub spec fn Ledger.is_lowest(self, giver: Size, taker: Size) -> Bool {
  giver < @gains.settings.streams
    and giver != taker
    and @is_eligible(giver)
    and every other in 0..@gains.settings.streams {
      if other != taker and @is_eligible(other) {
        @gains.gain_of(giver) < @gains.gain_of(other)
          or (@gains.gain_of(giver) == @gains.gain_of(other)
            and @gains.pages_of(giver) >= @gains.pages_of(other))
      }
    }
}

pub fn Ledger.prefetch_record(self, stream: Size) {
  @gains.prefetch_record(stream)
  @limits.prefetch(stream)
  @protection.prefetch(stream)
  @givers.prefetch_record(stream)
}

// The lowest gain of any eligible stream. This is much quicker than finding which stream that is.
pub fn Ledger.lowest_gain(self) -> Size? {
  claim if result is none {
    every stream in 0..@gains.settings.streams { not @is_eligible(stream) }
  }

  first = try @givers.first_rank()
  if first.is_protected { none } else { first.gain }
}

// Whether the next stream to give a page gains nothing, and holds more than its equal share.
pub fn Ledger.has_surplus(self) -> Bool {
  claim result == any stream in 0..@gains.settings.streams {
    @is_eligible(stream)
      and @gains.gain_of(stream) == 0
      and @gains.pages_of(stream) > @gains.settings.equal_share()
  }

  @givers.first_rank() is some(first)
    and not first.is_protected
    and first.gain == 0
    and first.pages > @gains.settings.equal_share()
}

// Returns the stream that would have to give the taker a page, if any can.
pub fn Ledger.find_giver(edit self, taker: Size) -> Size? {
  require taker < @gains.settings.streams
  claim if result is some(giver) { giver < @gains.settings.streams }
  claim if result is some(giver) { (old self).is_lowest(giver, taker) }
  claim if result is none {
    every other in 0..@gains.settings.streams { other == taker or not @is_eligible(other) }
  }

  lowest = try @givers.first_for(taker)
  if @is_eligible(lowest) { lowest } else { none }
}

// Whether any stream could give the taker a page.
pub spec fn Ledger.has_giver(self, taker: Size) -> Bool {
  not every other in 0..@gains.settings.streams { other == taker or not @is_eligible(other) }
}

// If every other stream above its floor is protected, ends that for the one with the lowest gain.
pub fn Ledger.ensure_giver(edit self, taker: Size) {
  require taker < @gains.settings.streams
  claim if @gains.free_pages() == 0 and @has_page_for(taker) { @has_giver(taker) }

  // No protection is cut short while an eligible stream could give instead.
  claim if (old self).has_giver(taker) { @protection == old @protection }

  // One that is cut short has the lowest gain of the other streams that are above their floors.
  claim every stream, rounds in @protection {
    rounds == (old @protection)[stream]
      or (@is_above_floor(stream) and every other in 0..@gains.settings.streams {
        if other != taker and @is_above_floor(other) {
          @gains.gain_of(stream) <= @gains.gain_of(other)
        }
      })
  }

  lowest = @givers.first_for(taker) else return
  @protection[lowest] = 0
  rank_again(edit @givers, @gains, @limits, @protection, lowest)
}

pub fn Ledger.record(edit self, stream: Size, savings: Savings) {
  require stream < @gains.settings.streams, @gains.pages_of(stream) <= savings.settings.window_pages
  claim @gains.has_same_pages(old @gains)

  @gains.record(stream, savings)
  rank_again(edit @givers, @gains, @limits, @protection, stream)
}

// Counts a free page as a stream's, and protects the stream for at least this many rounds.
pub fn Ledger.grow(edit self, stream: Size, protection: u8) {
  require @gains.can_grow(stream), @gains.pages_of(stream) < @limits[stream].ceiling
  claim @gains.has_more_pages(old @gains, stream, 1)

  spec before = above_floor(@gains, @limits)
  if @gains.pages_of(stream) == @limits[stream].floor { @streams_above_floor += 1 }
  @protection[stream] = max(@protection[stream], protection)
  @gains.grow(stream)
  proof sum_changes_by_one_item(before, above_floor(@gains, @limits), stream)
  rank_again(edit @givers, @gains, @limits, @protection, stream)
}

// Counts a stream's oldest page as free. Any protection ends with its last page.
pub fn Ledger.shrink(edit self, stream: Size) {
  require stream < @gains.settings.streams, @gains.pages_of(stream) > 0
  claim @gains.has_more_pages(old @gains, stream, -1)

  spec before = above_floor(@gains, @limits)
  @gains.shrink(stream)
  proof sum_changes_by_one_item(before, above_floor(@gains, @limits), stream)
  if @gains.pages_of(stream) == @limits[stream].floor { @streams_above_floor -= 1 }
  if @gains.pages_of(stream) == 0 { @protection[stream] = 0 }
  rank_again(edit @givers, @gains, @limits, @protection, stream)
}

// Counts a stream's pages as free, apart from this many of the newest.
fn Ledger.trim(edit self, stream: Size, kept: u16) {
  require stream < @gains.settings.streams
  claim @gains.has_more_pages(old @gains, stream, -max((old @gains).pages_of(stream) - kept, 0))
  claim every other in 0..@gains.settings.streams {
    (other == stream and kept == 0) or @protection[other] == (old @protection)[other]
  }

  for freed in 0..max(@gains.pages_of(stream) - kept, 0) {
    invariant @gains.has_more_pages(old @gains, stream, -freed)

    // A protection only ends with its stream's last page.
    invariant every other in 0..@gains.settings.streams {
      (other == stream and kept == 0) or @protection[other] == (old @protection)[other]
    }

    @shrink(stream)
  }
}

// Replaces a stream's limits, and counts its pages beyond the new ceiling as free.
pub fn Ledger.set_limits(edit self, stream: Size, limits: Limits) {
  require stream < @gains.settings.streams, @can_promise(stream, limits.floor)
  require limits.ceiling <= @gains.settings.window_pages

  spec excess = max((old @gains).pages_of(stream) - limits.ceiling, 0)

  claim @limits == (old @limits).with_item_at(stream, limits)
  claim @gains.has_more_pages(old @gains, stream, -excess)
  claim every other in 0..@gains.settings.streams {
    (other == stream and limits.ceiling == 0) or @protection[other] == (old @protection)[other]
  }

  @trim(stream, limits.ceiling)
  pages = @gains.pages_of(stream)
  spec before = above_floor(@gains, @limits)
  old_floor = replace(edit @limits[stream], limits).floor
  proof sum_changes_by_one_item(before, above_floor(@gains, @limits), stream)
  @promised += promise_for(limits.floor, @defaults) - promise_for(old_floor, @defaults)
  @streams_above_floor += Int(pages > limits.floor) - Int(pages > old_floor)
  rank_again(edit @givers, @gains, @limits, @protection, stream)
}

// Counts all of a stream's pages as free, and puts its limits back to the defaults.
pub fn Ledger.release(edit self, stream: Size) {
  require stream < @gains.settings.streams
  claim @limits == (old @limits).with_item_at(stream, @defaults)
  claim @gains.has_more_pages(old @gains, stream, -(old @gains).pages_of(stream))
  claim every other in 0..@gains.settings.streams {
    other == stream or @protection[other] == (old @protection)[other]
  }

  @trim(stream, 0)
  @set_limits(stream, @defaults)
}

pub fn Ledger.end_round(edit self) {
  claim @gains.has_same_pages(old @gains)
  claim every stream, rounds in @protection { rounds == max((old @protection)[stream] - 1, 0) }

  @gains.fade()
  for stream in 0..@gains.settings.streams {
    // The streams before this one have each had a round taken off.
    invariant every other, rounds in @protection {
      rounds == max((old @protection)[other] - Int(other < stream), 0)
    }

    if @protection[stream] > 0 { @protection[stream] -= 1 }
    rank_again(edit @givers, @gains, @limits, @protection, stream)
  }
}
