// Decides where each stream's next page comes from. Only the sender has a policy, so it can change
// without a change to the link's format.
//
// Time is counted in rounds of traffic. Gains are halved at the end of each, so a gain is a recent
// rate of saving, and an idle stream's falls to nothing.

import ../memory/pool { Source }
import ../settings { Settings }
import ./gains { Gains, Savings }
import ./ranking { Ranking }

// A new page starts with no gain, so its stream is left alone until this many rounds have ended.
const protected_rounds = 2

// A stream that has lost a page can't take one until this many rounds have ended.
const resting_rounds = 16

// A stream has to gain more than this many times what the giver does, since one more page usually
// saves less than the last, and two streams that are alike shouldn't pass a page back and forth.
const advantage = 2

// A round is as much input as the pool holds. Its end visits every stream, so to keep that cheap in
// a tiny pool, it's also at least this many bytes for each.
const min_round_bytes_per_stream = 64

const ineligible = Int.max_value()

// Each of these times is the first round in which it no longer applies.
type Standing { protected_until: Int = 0, resting_until: Int = 0 }

pub type Policy {
  settings: Settings,
  pub readonly gains: Gains,
  standings: List<Standing>,
  ranking: Ranking,
  round: Int = 0,
  bytes_this_round: Size = 0,
}

pub fn Policy.new(settings: Settings) -> Policy {
  Policy {
    settings,
    gains: Gains.new(settings),
    standings: List.filled(settings.streams, Standing {}),
    ranking: Ranking.new(u32(settings.streams), ineligible),
  }
}

// Whether a page may be taken from a stream.
pub fn Policy.is_eligible(self, stream: Size) -> Bool {
  @gains.pages_of(stream) > 0 and @round >= @standings[stream].protected_until
}

fn Policy.score_of(self, stream: Size) -> Int {
  if @is_eligible(stream) { @gains.gain_of(stream) } else { ineligible }
}

fn Policy.rerank(edit self, stream: Size) { @ranking.set(stream, @score_of(stream)) }

pub fn Policy.record(edit self, stream: Size, savings: Savings) {
  @gains.record(stream, savings)
  @rerank(stream)
}

// Chooses where a stream's next page comes from, and counts it as moved.
pub fn Policy.next_page(edit self, stream: Size) -> Source {
  if @gains.pages_of(stream) == @settings.window_pages { return :own }
  if @gains.free_pages() > 0 {
    // Any stream may use a free page, but only one that had a case for it is protected.
    @grow(stream, is_protected: @outbids(stream, 0))
    return :free
  }

  giver = @lowest_except(stream) else return :own
  if not @outbids(stream, @gains.gain_of(giver)) { return :own }
  @shrink(giver)
  @grow(stream, is_protected: true)
  :taken_from(giver)
}

// Whether a stream should have a page that has been saving this much for another.
fn Policy.outbids(self, stream: Size, gain: Size) -> Bool {
  @round >= @standings[stream].resting_until and @gains.gain_of(stream) > advantage * gain
}

// Returns the eligible stream with the lowest gain, apart from the one that's asking.
fn Policy.lowest_except(edit self, asking: Size) -> Size? {
  @ranking.set(asking, ineligible)
  lowest = @ranking.lowest()
  is_found = @ranking.score_of(lowest) != ineligible
  @rerank(asking)
  if is_found { lowest } else { none }
}

fn Policy.grow(edit self, stream: Size, is_protected: Bool) {
  if is_protected {
    @standings[stream].protected_until = @round + protected_rounds
  }

  @gains.grow(stream)
  @rerank(stream)
}

fn Policy.shrink(edit self, stream: Size) {
  @standings[stream].resting_until = @round + resting_rounds
  @gains.shrink(stream)
  @rerank(stream)
}

// Frees a stream's pages, and forgets all about it.
pub fn Policy.release(edit self, stream: Size) {
  for _ in 0..@gains.pages_of(stream) { @gains.shrink(stream) }
  @standings[stream] = Standing {}
  @rerank(stream)
}

// Counts a frame's payload toward the round, and ends the round if that fills it.
pub fn Policy.end_frame(edit self, size: Size) {
  @bytes_this_round += size
  round_size = max(@settings.pool_size(), @settings.streams * min_round_bytes_per_stream)
  if @bytes_this_round < round_size { return }

  @bytes_this_round = 0
  @round += 1
  @gains.fade()
  for stream in 0..@settings.streams { @rerank(stream) }
}
