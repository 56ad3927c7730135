// Decides where each stream's next page comes from. Only the sender has a policy, so it can change
// without a change to the link's format.
//
// Time is counted in rounds of traffic. Gains are halved at the end of each, so a gain is a recent
// rate of saving, and an idle stream's falls to nothing.
//
// A stream that needs a page bids for the one that's saving the least. But a stream can't show what
// it would gain from pages that it doesn't have, so there are two rationed ways to get them without
// a bid. One with none may have a first page, and those that have been refused take turns at a
// trial, in which they may grow a full window. And pages that save nothing are evened out, with no
// ration: a stream below its equal share of the pool may take them from one that's above it.
//
// The sender's user can narrow all this. A stream needs no bid or ration for the pages up to its
// floor, and never gives those up. Its window is full at its ceiling.

import ../memory/pool { Source }
import ../memory/shape { pages_gained }
import ../settings { Settings, WindowPages }
import ./allowance { Allowance }
import ./counts
import ./gains { Savings }
import ./late_turns { LateTurns }
import ./ledger { Ledger }
import ./limits { Limits }
import ./ranking { Ranking }

// A new page starts with no gain, so its stream is left alone until this many rounds have ended.
const protected_rounds = 2

// A stream that has lost a page rests until this many rounds have ended. It can't have a first page
// in that time, and it only bids what its lost pages were saving.
const resting_rounds = 16

// A stream has to gain more than this many times what the giver does, since one more page usually
// saves less than the last, and two streams that are alike shouldn't pass a page back and forth.
const advantage = 2

// A round is as much input as the pool holds. Its end visits every stream, so to keep that cheap in
// a tiny pool, it's also at least this many bytes for each.
const min_round_bytes_per_stream = 64

// A turn that's granted is late if its stream asks for no page in the next round. A trial runs from
// the first page that it's used for until the window is full, or its protection ends because it has
// gone too long without growing or has given way to another stream.
type Trial = not_granted | granted | late | running | running_late

type Case = floor | equal_share | trial | bid | first_page

type Standing {
  resting_until: Int = 0,  // The first round in which it isn't resting.
  lost_gain: Size = 0,     // The most that any page it has lost was saving. This fades as gains do.
  turn_since: Size = 0,    // The first round in which it had a turn that it's yet to use.
  trial: Trial = :not_granted,
}

pub type Policy {
  pub readonly settings: Settings,
  pub readonly ledger: Ledger,
  standings: List<Standing>,
  round: Size = 0,
  bytes_this_round: Size = 0,
  first_pages: Allowance,
  trials: Allowance,
  late_turns: LateTurns,
  trial_queue: Ranking,  // A stream's score falls by each byte that it was refused a page for.
}
  where ledger.gains.settings.streams == settings.streams
    and standings.size == settings.streams
    and trial_queue.size == settings.streams
  claim @ledger.gains.settings == @settings

  // A stream with a ceiling of 0 has no trial, and isn't waiting for one.
  claim every stream in 0..@settings.streams {
    if @ledger.limits[stream].ceiling == 0 {
      @standings[stream].trial is :not_granted and @trial_queue.score_of(stream) == 0
    }
  }

  // A turn's wait is never negative.
  claim every standing in @standings { standing.turn_since <= @round }

  // Only a floor, a trial, a ceiling of 0 or a close can end a protection early.
  claim every pub method except [make_way_for, set_limits, release] {
    every stream in 0..@settings.streams { @keeps_protection(stream, old self) }
  }

pub fn Policy.new(settings: Settings, defaults: Limits) -> Policy {
  require defaults.fit_every_stream(settings)
  claim result.ledger.gains.is_new(settings)

  Policy {
    settings,
    ledger: Ledger.new(settings, defaults),
    standings: List.filled(settings.streams, Standing {}),
    first_pages: Allowance.whole_ration(settings.pages),
    trials: Allowance.whole_ration(settings.pages),
    late_turns: LateTurns.new(settings.pages),
    trial_queue: Ranking.new(u32(settings.streams), 0),
  }
}

// Whether a stream's protection has only been shortened by the rounds that have ended since.
spec fn Policy.keeps_protection(self, stream: Int, before: Policy) -> Bool {
  @settings == before.settings
    and 0 <= stream < @settings.streams
    and @ledger.protection_of(stream)
      >= before.ledger.protection_of(stream) - (@round - before.round)
}

pub fn Policy.prefetch_record(self, stream: Size) {
  @ledger.prefetch_record(stream)
  @standings.prefetch(stream)
  @trial_queue.prefetch(stream)
}

pub fn Policy.record(edit self, stream: Size, savings: Savings) {
  require stream < @settings.streams,
    @ledger.gains.pages_of(stream) <= savings.settings.window_pages
  claim @ledger.gains.has_same_pages(old @ledger.gains)

  @ledger.record(stream, savings)
}

// Whether it's a stream's turn to grow its window without a bid.
pub fn Policy.is_on_trial(self, stream: Size) -> Bool {
  require stream < @settings.streams

  @has_turn(stream) and not @has_full_window(stream)
}

// Whether a stream's trial is running, or could start now.
fn Policy.has_turn(self, stream: Size) -> Bool {
  require stream < @settings.streams

  match @standings[stream].trial {
    :not_granted => false
    :granted | :running | :running_late => true
    :late => @late_turns.can_start(@round - @standings[stream].turn_since)
  }
}

// Whether a stream mustn't be refused a page.
pub fn Policy.is_owed_a_page(self, stream: Size) -> Bool {
  require stream < @settings.streams

  @ledger.is_below_floor(stream) or @is_on_trial(stream)
}

// Protection gives way to a floor or a trial that has nowhere else to get a page. Waiting for it to
// end isn't enough, since short connections can follow one another and keep the whole pool
// protected.
pub fn Policy.make_way_for(edit self, stream: Size) {
  require stream < @settings.streams
  claim @has_way_for(stream) and @ledger.gains.has_same_pages(old @ledger.gains)
  claim if (old self).has_way_for(stream) {
    every other in 0..@settings.streams { @keeps_protection(other, old self) }
  }

  if @ledger.gains.free_pages() == 0 and @is_owed_a_page(stream) { @ledger.ensure_giver(stream) }
}

// Whether there's a page that a stream may have, if it's owed one.
pub spec fn Policy.has_way_for(self, stream: Size) -> Bool {
  require stream < @settings.streams

  not @is_owed_a_page(stream) or @ledger.gains.free_pages() > 0 or @ledger.has_giver(stream)
}

// Chooses where a stream's next page comes from, and counts it as moved. `bytes_left` is how much
// of its payload has yet to be kept.
pub fn Policy.next_page(edit self, stream: Size, bytes_left: Size) -> Source {
  require stream < @settings.streams
  claim if result is :taken_from(giver) {
    (old @ledger).gains.free_pages() == 0 and (old @ledger).is_lowest(giver, stream)
  }

  // No page lies unused while a stream could have it.
  claim if not (old self).has_full_window(stream) and (old @ledger).gains.free_pages() > 0 {
    result is :free
  }

  // A free first page is protected for two rounds, even if the ration is spent or the stream rests.
  claim if result is :free and (old @ledger).gains.pages_of(stream) == 0 {
    @ledger.protection_of(stream) >= 2
  }

  // So is any page that's taken.
  claim if result is :taken_from(_) { @ledger.protection_of(stream) >= 2 }

  claim if (old self).can_take_surplus(stream) and not (old self).has_full_window(stream) {
    result is :taken_from(_)
  }

  claim if (old self).is_owed_a_page(stream) and (old self).has_way_for(stream) {
    result is not :own
  }

  // It's a move that the stream can have, and the ledger counts just that one.
  claim result is :own or not (old self).has_full_window(stream)
  claim @ledger.gains.free_pages() == (old @ledger).gains.free_pages() - Int(result is :free)
  claim every other in 0..@settings.streams {
    @ledger.gains.pages_of(other)
      == (old @ledger).gains.pages_of(other) + pages_gained(other, stream, result)
  }

  // A window may have become full without growing, because of another stream's floor.
  if @has_full_window(stream) {
    @end_trial(stream)
    return :own
  }

  if @ledger.gains.free_pages() > 0 {
    // Any stream may use a free page. A first one is always protected, or it could be taken before
    // it had saved anything. A later one is only protected if the stream had a case for it.
    had_case = @request_page(stream, 0)
    @grow(stream, is_protected: had_case or @ledger.gains.pages_of(stream) == 0)
    return :free
  }

  // Most requests are refused, so it's worth seeing that before looking for a giver.
  if @ledger.lowest_gain() is some(lowest_gain)
      and @case_for(stream, lowest_gain) is not none
      and @ledger.find_giver(stream) is some(giver)
      and @request_page(stream, @ledger.gains.gain_of(giver)) {
    @shrink(giver)
    @grow(stream, is_protected: true)
    return :taken_from(giver)
  }

  @count_refusal(stream, bytes_left)
  :own
}

fn Policy.count_refusal(edit self, stream: Size, bytes_left: Size) {
  require stream < @settings.streams, @ledger.limits[stream].ceiling > 0

  if @standings[stream].trial is :late {
    @late_turns.put_off(@round - @standings[stream].turn_since)
  }

  // A stream with a page only asks again when that's full, but one with none asks for every packet.
  page_size = @settings.page_size
  refused = if @ledger.gains.pages_of(stream) > 0 { page_size } else { min(bytes_left, page_size) }
  @trial_queue.set(stream, counts.minus(@trial_queue.score_of(stream), refused))
}

// A window is full at its ceiling, and also when there's no page left for it to ask for.
fn Policy.has_full_window(self, stream: Size) -> Bool {
  require stream < @settings.streams

  @ledger.gains.pages_of(stream) >= @ledger.limits[stream].ceiling
    or not @ledger.has_page_for(stream)
}

// Returns why a stream should have a page that has been saving this much for another, if it should.
fn Policy.case_for(self, stream: Size, giver_gain: Size) -> Case? {
  require stream < @settings.streams

  if @ledger.is_below_floor(stream) { return :floor }
  if @can_take_surplus(stream) { return :equal_share }
  if @has_turn(stream) { return :trial }
  standing = @standings[stream]
  is_resting = @round < standing.resting_until
  bid = if is_resting { standing.lost_gain } else { @ledger.gains.gain_of(stream) }
  if bid > advantage * giver_gain { return :bid }
  is_first = @ledger.gains.pages_of(stream) == 0 and not is_resting
  if is_first and not @first_pages.is_spent() { :first_page } else { none }
}

// Whether a stream is below its equal share, and the page that it would take is beyond another's
// and saving nothing. A free page is no other stream's.
fn Policy.can_take_surplus(self, stream: Size) -> Bool {
  require stream < @settings.streams

  @ledger.gains.free_pages() == 0
    and @ledger.gains.pages_of(stream) < @settings.equal_share()
    and @ledger.has_surplus()
}

// Returns whether a stream has a case for such a page, and if so counts it as used.
fn Policy.request_page(edit self, stream: Size, giver_gain: Size) -> Bool {
  require stream < @settings.streams

  match (@case_for(stream, giver_gain) else return false) {
    :trial => @use_turn(stream)
    :floor | :equal_share | :bid => {}
    :first_page => @first_pages.spend(1, rounds: protected_rounds)
  }

  true
}

// A late turn is charged again, since the rounds that first paid for it are over.
fn Policy.use_turn(edit self, stream: Size) {
  require stream < @settings.streams

  if @standings[stream].trial is :granted { @standings[stream].trial = :running }
  if @standings[stream].trial is :late {
    @standings[stream].trial = :running_late
    @trial_queue.set(stream, 0)  // It may have queued again while it was put off.
    @late_turns.start()
    @charge_trial(stream, u16(@largest_window(stream)), rounds: protected_rounds)
  }
}

fn Policy.charge_trial(edit self, stream: Size, pages: u16, rounds: u8) {
  require stream < @settings.streams

  @trials.spend(pages, rounds)
  if @standings[stream].trial is :running_late { @late_turns.spend(pages, rounds) }
}

// No stream that has a turn or is waiting for one has a ceiling of 0. With this type, a user's
// build can see that granting turns ends.
fn Policy.largest_window(self, stream: Size) -> WindowPages {
  require stream < @settings.streams

  WindowPages(min(Int(@ledger.limits[stream].ceiling), @settings.pages))
}

fn Policy.grow(edit self, stream: Size, is_protected: Bool) {
  require @ledger.gains.can_grow(stream)
  require @ledger.gains.pages_of(stream) < @ledger.limits[stream].ceiling

  @ledger.grow(stream, if is_protected { protected_rounds } else { 0 })
  if @has_full_window(stream) { @end_trial(stream) }
}

// Ends any trial that a stream has, and takes it out of the queue for one.
fn Policy.end_trial(edit self, stream: Size) {
  require stream < @settings.streams

  @standings[stream].trial = :not_granted
  @trial_queue.set(stream, 0)
}

fn Policy.shrink(edit self, stream: Size) {
  require stream < @settings.streams, @ledger.gains.pages_of(stream) > 0

  edit standing = @standings[stream]
  standing.resting_until = @round + resting_rounds
  standing.lost_gain = max(standing.lost_gain, @ledger.gains.gain_of(stream))

  // Otherwise two trials that don't both fit in the pool would pass pages back and forth.
  if standing.trial is :running | :running_late { standing.trial = :not_granted }
  @ledger.shrink(stream)
}

// Replaces a stream's limits. It doesn't rest for the pages that a lower ceiling frees.
pub fn Policy.set_limits(edit self, stream: Size, limits: Limits) {
  require stream < @settings.streams, @ledger.can_promise(stream, limits.floor)
  require limits.ceiling <= @settings.window_pages

  spec before = old @ledger.gains

  claim @ledger.limits == (old @ledger.limits).with_item_at(stream, limits)
  claim @ledger.gains.has_more_pages(
    before,
    stream,
    min(limits.ceiling - before.pages_of(stream), 0),
  )
  claim every other in 0..@settings.streams {
    (other == stream and limits.ceiling == 0) or @keeps_protection(other, old self)
  }

  if @ledger.gains.pages_of(stream) >= limits.ceiling { @end_trial(stream) }
  @ledger.set_limits(stream, limits)
}

// Frees a stream's pages, and forgets all about it.
pub fn Policy.release(edit self, stream: Size) {
  require stream < @settings.streams

  spec before = old @ledger.gains

  claim @ledger.gains.has_more_pages(before, stream, -before.pages_of(stream))
  claim @ledger.limits == (old @ledger.limits).with_item_at(stream, @ledger.defaults)
  claim every other in 0..@settings.streams {
    other == stream or @keeps_protection(other, old self)
  }

  for freed in 0..@ledger.gains.pages_of(stream) {
    invariant @ledger.gains.has_more_pages(before, stream, -freed)

    @ledger.shrink(stream)
  }

  @ledger.set_limits(stream, @ledger.defaults)
  @standings[stream] = Standing {}
  @trial_queue.set(stream, 0)
}

// Counts a frame's payload toward the round, and ends the round if that fills it.
pub fn Policy.end_frame(edit self, size: Size) {
  claim @ledger.gains.has_same_pages(old @ledger.gains)

  @bytes_this_round = counts.plus(@bytes_this_round, size)
  round_size = max(@settings.pool_size(), @settings.streams * min_round_bytes_per_stream)
  if @bytes_this_round >= round_size { @end_round() }
}

fn Policy.end_round(edit self) {
  claim @ledger.gains.has_same_pages(old @ledger.gains)
  claim every stream in 0..@settings.streams { @keeps_protection(stream, old self) }

  @bytes_this_round = 0
  @round = counts.plus(@round, 1)
  @ledger.end_round()
  for stream in 0..@settings.streams {
    edit standing = @standings[stream]
    standing.lost_gain /= 2
    if standing.trial is :granted { standing.trial = :late }
    if standing.trial is not :running | :running_late { continue }

    // It isn't enough to ask if it's eligible. One at its floor never is, and its trial would never
    // stop using the ration.
    if @ledger.is_protected(stream) {
      @charge_trial(stream, u16(@ledger.gains.pages_of(stream)), rounds: 1)
    } else {
      standing.trial = :not_granted
    }
  }

  @first_pages.renew()
  @trials.renew()
  @late_turns.end_round()
  @grant_trials()
}

// The stream that has been refused pages for the most bytes goes first. That favors busy streams,
// which have the most to gain, but any that goes on sending reaches the front in the end.
fn Policy.grant_trials(edit self) {
  while not @trials.is_spent() {
    decreases @trials.credit

    stream = @trial_queue.lowest()
    if @trial_queue.score_of(stream) == 0 { return }
    @trial_queue.set(stream, 0)
    edit standing = @standings[stream]
    if standing.trial is not :late { standing.turn_since = @round }
    standing.trial = :granted
    @trials.spend(u16(@largest_window(stream)), rounds: protected_rounds)
  }
}
