// Decides where each stream's next page comes from. Only the sender has a policy, so it can change
// without a change to the link's format.
//
// Time is counted in rounds of traffic. Gains are halved at the end of each, so a gain is a recent
// rate of saving, and an idle stream's falls to nothing.
//
// A stream that needs a page bids for the one that's saving the least. But a stream can't show what
// it would gain from pages that it doesn't have, so there are two rationed ways to get them without
// a bid. One with none may have a first page, and those that have been refused take turns at a
// trial, in which they may grow a full window. And pages that save nothing are evened out, with no
// ration: a stream below its equal share of the pool may take them from one that's above it.
//
// The sender's user can narrow all this. A stream needs no bid or ration for the pages up to its
// floor, and never gives those up. Its window is full at its ceiling.

import ../memory/shape { pages_gained }
import ../memory/source { Source }
import ../settings { Settings }
import ./allowance { Allowance }
import ./counts
import ./gains { Savings }
import ./ledger { Ledger, protected_rounds }
import ./limits { Limits }
import ./trials { Trials }

// A stream that has lost a page rests until this many rounds have ended. It can't have a first page
// in that time, and it only bids what its lost pages were saving.
const resting_rounds = 16

// A stream has to gain more than this many times what the giver does, since one more page usually
// saves less than the last, and two streams that are alike shouldn't pass a page back and forth.
const advantage = 2

// A round is as much input as the pool holds. Its end visits every stream, so to keep that cheap in
// a tiny pool, it's also at least this many bytes for each.
const min_round_bytes_per_stream = 64

type Case = floor | equal_share | trial | bid | first_page

type Rest {
  until: Int = 0,       // The first round in which the stream isn't resting.
  lost_gain: Size = 0,  // The most that any page it has lost was saving. This fades as gains do.
}

pub type Policy {
  pub readonly settings: Settings,
  pub readonly ledger: Ledger,
  pub readonly trials: Trials,
  rests: List<Rest>,
  round: Size = 0,
  bytes_this_round: Size = 0,
  first_pages: Allowance,
}
  where ledger.gains.settings.streams == settings.streams
    and trials.streams() == settings.streams
    and rests.size == settings.streams
  claim @ledger.gains.settings == @settings

  // A stream with a ceiling of 0 has no trial, and isn't waiting for one.
  claim @trials.respect_ceilings(@ledger)

  // Only a floor, a trial, a ceiling of 0 or a close can end a protection early.
  claim every pub method except [make_way_for, set_limits, release] {
    every stream in 0..@settings.streams { @keeps_protection(stream, old self) }
  }

pub fn Policy.new(settings: Settings, defaults: Limits) -> Policy {
  require defaults.fit_every_stream(settings)
  claim result.ledger.gains.is_new(settings)

  Policy {
    settings,
    ledger: Ledger.new(settings, defaults),
    trials: Trials.new(settings),
    rests: List.filled(settings.streams, Rest {}),
    first_pages: Allowance.whole_ration(settings.pages),
  }
}

// Whether a stream's protection has only been shortened by the rounds that have ended since.
spec fn Policy.keeps_protection(self, stream: Int, before: Policy) -> Bool {
  @settings == before.settings
    and 0 <= stream < @settings.streams
    and @ledger.protection_of(stream)
      >= before.ledger.protection_of(stream) - (@round - before.round)
}

pub fn Policy.prefetch_record(self, stream: Size) {
  @ledger.prefetch_record(stream)
  @trials.prefetch_record(stream)
  @rests.prefetch(stream)
}

pub fn Policy.record(edit self, stream: Size, savings: Savings) {
  require stream < @settings.streams,
    @ledger.gains.pages_of(stream) <= savings.settings.window_pages
  claim @ledger.gains.has_same_pages(old @ledger.gains)

  @ledger.record(stream, savings)
}

// Whether a stream mustn't be refused a page.
pub fn Policy.is_owed_a_page(self, stream: Size) -> Bool {
  require stream < @settings.streams

  @ledger.is_below_floor(stream) or (@trials.is_on_trial(stream) and not @has_full_window(stream))
}

// Protection gives way to a floor or a trial that has nowhere else to get a page. Waiting for it to
// end isn't enough, since short connections can follow one another and keep the whole pool
// protected.
pub fn Policy.make_way_for(edit self, stream: Size) {
  require stream < @settings.streams
  claim @has_way_for(stream) and @ledger.gains.has_same_pages(old @ledger.gains)
  claim if (old self).has_way_for(stream) {
    every other in 0..@settings.streams { @keeps_protection(other, old self) }
  }

  if @ledger.gains.free_pages() == 0 and @is_owed_a_page(stream) { @ledger.ensure_giver(stream) }
}

// Whether there's a page that a stream may have, if it's owed one.
pub spec fn Policy.has_way_for(self, stream: Size) -> Bool {
  require stream < @settings.streams

  not @is_owed_a_page(stream) or @ledger.gains.free_pages() > 0 or @ledger.has_giver(stream)
}

// Chooses where a stream's next page comes from, and counts it as moved. `bytes_left` is how much
// of its payload has yet to be kept.
pub fn Policy.next_page(edit self, stream: Size, bytes_left: Size) -> Source {
  require stream < @settings.streams
  proved require @has_way_for(stream)
  claim if result is :taken_from(giver) {
    (old @ledger).gains.free_pages() == 0 and (old @ledger).is_lowest(giver, stream)
  }

  // No page lies unused while a stream could have it.
  claim if not (old self).has_full_window(stream) and (old @ledger).gains.free_pages() > 0 {
    result is :free
  }

  // A free first page is protected for two rounds, even if the ration is spent or the stream rests.
  claim if result is :free and (old @ledger).gains.pages_of(stream) == 0 {
    @ledger.protection_of(stream) >= 2
  }

  // So is any page that's taken.
  claim if result is :taken_from(_) { @ledger.protection_of(stream) >= 2 }

  claim if (old self).can_take_surplus(stream) and not (old self).has_full_window(stream) {
    result is :taken_from(_)
  }

  claim if (old self).is_owed_a_page(stream) { result is not :own }

  // It's a move that the stream can have, and the ledger counts just that one.
  claim result is :own or not (old self).has_full_window(stream)
  claim @ledger.gains.free_pages() == (old @ledger).gains.free_pages() - Int(result is :free)
  claim every other in 0..@settings.streams {
    @ledger.gains.pages_of(other)
      == (old @ledger).gains.pages_of(other) + pages_gained(other, stream, result)
  }

  // A window may have become full without growing, because of another stream's floor.
  if @has_full_window(stream) {
    @trials.end(stream)
    return :own
  }

  if @ledger.gains.free_pages() > 0 {
    // Any stream may use a free page. A first one is always protected, or it could be taken before
    // it had saved anything. A later one is only protected if the stream had a case for it.
    had_case = @request_page(stream, 0)
    @grow(stream, is_protected: had_case or @ledger.gains.pages_of(stream) == 0)
    return :free
  }

  // Most requests are refused, so it's worth seeing that before looking for a giver.
  if @ledger.lowest_gain() is some(lowest_gain)
      and @case_for(stream, lowest_gain) is not none
      and @ledger.find_giver(stream) is some(giver)
      and @request_page(stream, @ledger.gains.gain_of(giver)) {
    @shrink(giver)
    @grow(stream, is_protected: true)
    return :taken_from(giver)
  }

  @trials.count_refusal(stream, @bytes_until_next_request(stream, bytes_left))
  :own
}

// A stream with a page only asks again when that's full, but one with none asks for every packet.
fn Policy.bytes_until_next_request(self, stream: Size, bytes_left: Size) -> Size {
  require stream < @settings.streams

  page_size = @settings.page_size
  if @ledger.gains.pages_of(stream) > 0 { page_size } else { min(bytes_left, page_size) }
}

// A window is full at its ceiling, and also when there's no page left for it to ask for.
pub fn Policy.has_full_window(self, stream: Size) -> Bool {
  require stream < @settings.streams

  @ledger.gains.pages_of(stream) >= @ledger.limits[stream].ceiling
    or not @ledger.has_page_for(stream)
}

// Returns why a stream should have a page that has been saving this much for another, if it should.
fn Policy.case_for(self, stream: Size, giver_gain: Size) -> Case? {
  require stream < @settings.streams

  if @ledger.is_below_floor(stream) { return :floor }
  if @can_take_surplus(stream) { return :equal_share }
  if @trials.is_on_trial(stream) { return :trial }
  rest = @rests[stream]
  is_resting = @round < rest.until
  bid = if is_resting { rest.lost_gain } else { @ledger.gains.gain_of(stream) }
  if bid > advantage * giver_gain { return :bid }
  is_first = @ledger.gains.pages_of(stream) == 0 and not is_resting
  if is_first and not @first_pages.is_spent() { :first_page } else { none }
}

// Whether a stream is below its equal share, and the page that it would take is beyond another's
// and saving nothing. A free page is no other stream's.
fn Policy.can_take_surplus(self, stream: Size) -> Bool {
  require stream < @settings.streams

  @ledger.gains.free_pages() == 0
    and @ledger.gains.pages_of(stream) < @settings.equal_share()
    and @ledger.has_surplus()
}

// Returns whether a stream has a case for such a page, and if so counts it as used.
fn Policy.request_page(edit self, stream: Size, giver_gain: Size) -> Bool {
  require stream < @settings.streams

  match (@case_for(stream, giver_gain) else return false) {
    :trial => @trials.use_turn(stream, @ledger)
    :floor | :equal_share | :bid => {}
    :first_page => @first_pages.spend(1, rounds: protected_rounds)
  }

  true
}

fn Policy.grow(edit self, stream: Size, is_protected: Bool) {
  require @ledger.gains.can_grow(stream)
  require @ledger.gains.pages_of(stream) < @ledger.limits[stream].ceiling

  @ledger.grow(stream, if is_protected { protected_rounds } else { 0 })
  if @has_full_window(stream) { @trials.end(stream) }
}

fn Policy.shrink(edit self, stream: Size) {
  require stream < @settings.streams, @ledger.gains.pages_of(stream) > 0

  edit rest = @rests[stream]
  rest.until = @round + resting_rounds
  rest.lost_gain = max(rest.lost_gain, @ledger.gains.gain_of(stream))

  // Otherwise two trials that don't both fit in the pool would pass pages back and forth.
  @trials.end_if_running(stream)
  @ledger.shrink(stream)
}

// Replaces a stream's limits. It doesn't rest for the pages that a lower ceiling frees.
pub fn Policy.set_limits(edit self, stream: Size, limits: Limits) {
  require stream < @settings.streams, @ledger.can_promise(stream, limits.floor)
  require limits.ceiling <= @settings.window_pages

  spec before = old @ledger.gains

  claim @ledger.limits == (old @ledger.limits).with_item_at(stream, limits)
  claim @ledger.gains.has_more_pages(
    before,
    stream,
    min(limits.ceiling - before.pages_of(stream), 0),
  )
  claim every other in 0..@settings.streams {
    (other == stream and limits.ceiling == 0) or @keeps_protection(other, old self)
  }

  if @ledger.gains.pages_of(stream) >= limits.ceiling { @trials.end(stream) }
  @ledger.set_limits(stream, limits)
}

// Frees a stream's pages, and forgets all about it.
pub fn Policy.release(edit self, stream: Size) {
  require stream < @settings.streams

  spec before = old @ledger.gains

  claim @ledger.gains.has_more_pages(before, stream, -before.pages_of(stream))
  claim @ledger.limits == (old @ledger.limits).with_item_at(stream, @ledger.defaults)
  claim every other in 0..@settings.streams {
    other == stream or @keeps_protection(other, old self)
  }

  @ledger.release(stream)
  @trials.end(stream)
  @rests[stream] = Rest {}
}

// Counts a frame's payload toward the round, and ends the round if that fills it.
pub fn Policy.end_frame(edit self, size: Size) {
  claim @ledger.gains.has_same_pages(old @ledger.gains)

  @bytes_this_round = counts.plus(@bytes_this_round, size)
  round_size = max(@settings.pool_size(), @settings.streams * min_round_bytes_per_stream)
  if @bytes_this_round >= round_size { @end_round() }
}

fn Policy.end_round(edit self) {
  claim @ledger.gains.has_same_pages(old @ledger.gains)
  claim every stream in 0..@settings.streams { @keeps_protection(stream, old self) }

  @bytes_this_round = 0
  @round = counts.plus(@round, 1)
  @ledger.end_round()
  @trials.end_round(@ledger)
  for edit rest in @rests { rest.lost_gain /= 2 }
  @first_pages.renew()
}
