// Trials, in which a stream that has been refused pages may grow a full window without a bid.
//
// A stream queues by the bytes that it's refused pages for. As each round ends, those at the front
// are granted turns while the ration lasts. A trial then runs from the first page that its turn is
// used for, until `end` is called.
//
// A turn is late if its stream asks for no page in the next round. It waits however long that
// takes, so any number of them can pile up, and the streams may all wake together. Late turns get
// half of the ration, and are put off when that's spent. It goes to the first to ask, so streams
// that keep a routine could always beat another to it. So there's one spare trial too, which is
// kept for the longest wait.

import ../settings { Settings, WindowPages }
import ./allowance { Allowance }
import ./counts
import ./ledger { Ledger, protected_rounds }
import ./ranking { Ranking }

type Stage = not_granted | granted | running

type Trial {
  stage: Stage = :not_granted,
  is_late: Bool = false,
  wait: Size = 0,  // How many rounds have ended while its stream had a turn and didn't use it.
}

pub type Trials {
  by_stream: List<Trial>,
  queue: Ranking,  // A stream's score falls by each byte that it was refused a page for.
  ration: Allowance,
  late_ration: Allowance,  // Late turns are charged to both.
  has_spare: Bool = true,

  // The most rounds that a turn had waited when it was put off, less those that have ended since.
  // It runs down so that a stream which never comes back doesn't keep the spare from the rest.
  longest_wait: Size = 0,
} where queue.size == by_stream.size
  // A stream leaves the queue when it's granted a turn, and only rejoins it if that's put off.
  claim every stream, trial in @by_stream {
    if trial.stage is :running or (trial.stage is :granted and not trial.is_late) {
      @queue.score_of(stream) == 0
    }
  }

pub fn Trials.new(settings: Settings) -> Trials {
  Trials {
    by_stream: List.filled(settings.streams, Trial {}),
    queue: Ranking.new(u32(settings.streams), 0),
    ration: Allowance.whole_ration(settings.pages),
    late_ration: Allowance.half_ration(settings.pages),
  }
}

pub fn Trials.streams(self) -> Size { @by_stream.size }

// Whether no stream with a ceiling of 0 has a turn or a trial, or is queued for one.
pub spec fn Trials.respect_ceilings(self, ledger: Ledger) -> Bool {
  ledger.limits.size == @streams() and every stream, trial in @by_stream {
    if ledger.limits[stream].ceiling == 0 {
      trial.stage is :not_granted and @queue.score_of(stream) == 0
    }
  }
}

pub fn Trials.prefetch_record(self, stream: Size) {
  @by_stream.prefetch(stream)
  @queue.prefetch(stream)
}

// Whether a stream's trial is running, or could start now.
pub fn Trials.is_on_trial(self, stream: Size) -> Bool {
  require stream < @streams()

  trial = @by_stream[stream]
  match trial.stage {
    :not_granted => false
    :granted => not trial.is_late or @can_start_late(trial.wait)
    :running => true
  }
}

fn Trials.can_start_late(self, wait: Size) -> Bool {
  not @late_ration.is_spent() or (@has_spare and wait >= @longest_wait)
}

// Moves a stream up the queue. If it has a late turn, that has just been put off.
pub fn Trials.count_refusal(edit self, stream: Size, bytes: Size) {
  require stream < @streams()
  proved require not @is_on_trial(stream)

  trial = @by_stream[stream]
  if trial.is_late { @longest_wait = max(@longest_wait, trial.wait) }
  @queue.set(stream, counts.minus(@queue.score_of(stream), bytes))
}

// Starts a stream's trial, if it has a turn that it's yet to use.
pub fn Trials.use_turn(edit self, stream: Size, ledger: Ledger) {
  require stream < @streams(), stream < ledger.limits.size
  proved require @respect_ceilings(ledger)

  if @by_stream[stream].stage is not :granted { return }
  @queue.set(stream, 0)
  @by_stream[stream].stage = :running

  // A late turn is charged again, since the rounds that first paid for it are over.
  if @by_stream[stream].is_late {
    if @late_ration.is_spent() { @has_spare = false }
    @charge(stream, u16(largest_window(ledger, stream)), rounds: protected_rounds)
  }
}

// Ends a stream's trial or its turn, and takes it out of the queue. That's done when its window is
// full, when it's closed, when it loses a page, and when its protection runs out. The last two only
// end a trial that's running, so they never cost a stream its turn or a place in the queue.
pub fn Trials.end(edit self, stream: Size) {
  require stream < @streams()

  @by_stream[stream] = Trial {}
  @queue.set(stream, 0)
}

pub fn Trials.end_if_running(edit self, stream: Size) {
  require stream < @streams()

  if @by_stream[stream].stage is :running { @end(stream) }
}

// The ledger's round has to have ended first.
pub fn Trials.end_round(edit self, ledger: Ledger) {
  require ledger.limits.size == @streams()
  proved require @respect_ceilings(ledger)
  claim @respect_ceilings(ledger)

  for stream in 0..@streams() {
    invariant @respect_ceilings(ledger)

    match @by_stream[stream].stage {
      :not_granted => {}
      :granted => {
        edit trial = @by_stream[stream]
        trial.is_late = true
        trial.wait = counts.plus(trial.wait, 1)
      }

      // It isn't enough to ask if it's eligible. One at its floor never is, and its trial would
      // never stop using the ration.
      :running => if ledger.is_protected(stream) {
        @charge(stream, u16(ledger.gains.pages_of(stream)), rounds: 1)
      } else {
        @end(stream)
      }
    }
  }

  @ration.renew()
  @late_ration.renew()
  if not @late_ration.is_spent() { @has_spare = true }
  if @longest_wait > 0 { @longest_wait -= 1 }
  @grant_turns(ledger)
}

// The stream that has been refused pages for the most bytes goes first. That favors busy streams,
// which have the most to gain, but any that goes on sending reaches the front in the end.
fn Trials.grant_turns(edit self, ledger: Ledger) {
  require ledger.limits.size == @streams()
  proved require @respect_ceilings(ledger)
  claim @respect_ceilings(ledger)

  while not @ration.is_spent() {
    invariant @respect_ceilings(ledger)
    decreases @ration.credit

    stream = @queue.lowest()
    if @queue.score_of(stream) == 0 { return }
    @queue.set(stream, 0)

    // If this takes the place of a late turn, the stream's wait goes on.
    @by_stream[stream].stage = :granted
    @by_stream[stream].is_late = false
    @charge(stream, u16(largest_window(ledger, stream)), rounds: protected_rounds)
  }
}

fn Trials.charge(edit self, stream: Size, pages: u16, rounds: u8) {
  require stream < @streams()
  claim @ration.credit <= old @ration.credit - pages * rounds

  @ration.spend(pages, rounds)
  if @by_stream[stream].is_late { @late_ration.spend(pages, rounds) }
}

// No stream that has a turn or is waiting for one has a ceiling of 0. With this type, a user's
// build can see that granting turns ends.
fn largest_window(ledger: Ledger, stream: Size) -> WindowPages {
  require stream < ledger.limits.size

  WindowPages(min(Int(ledger.limits[stream].ceiling), ledger.gains.settings.pages))
}
