// Works out every stream's gain again from what's on the link, and checks that each page that was
// taken came from the eligible stream with the lowest, and that no move broke a floor or a ceiling.

import manystreams { Compressor, Settings }
import ./plain { Frame }

data Account {
  saved: List<Int> = [],  // For each place in the window, oldest first.
  floor: Int,
  ceiling: Int,

  // The rounds in which the stream was last sure to be protected, and last got a free page. The
  // link doesn't show whether a free page after the first protects it, so then the sender is asked.
  protected_in: Int = -2,
  got_free_in: Int = -2,
  is_said_eligible: Bool = false,
}

pub data Auditor {
  round_size: Int,
  new_account: Account,
  accounts: List<Account>,
  round: Int = 0,
  bytes: Int = 0,
}

pub fn Auditor.new(settings: Settings, floor: Int, ceiling: Int) -> Auditor {
  new_account = Account { floor, ceiling }
  Auditor {
    round_size: max(settings.pages * settings.page_size, settings.streams * 64),
    new_account,
    accounts: List.filled(settings.streams, new_account),
  }
}

pub fn Auditor.set_limits(edit self, stream: Int, floor: Int, ceiling: Int) {
  @accounts[stream].floor = floor
  @accounts[stream].ceiling = ceiling
}

// Takes the frames of one call, and the sender as it is after that call.
pub fn Auditor.check(edit self, frames: [Frame], sender: Compressor) {
  for frame in frames { @follow(frame) }
  for stream, edit account in @accounts {
    expect sender.gain_of(stream) == (account.saved.first() else 0)
    expect account.saved.size <= account.ceiling
    account.is_said_eligible = sender.is_eligible(stream)
    expect account.is_said_eligible == account.is_eligible(@round)
  }
}

fn Account.is_eligible(self, round: Int) -> Bool {
  @saved.size > @floor
    and round >= @protected_in + 2
    and (round >= @got_free_in + 2 or @is_said_eligible)
}

fn Auditor.follow(edit self, frame: Frame) {
  if frame.trimmed > 0 {
    return @accounts[frame.stream].saved.remove_range(0, frame.trimmed)
  }

  for place, bytes in frame.saved { @accounts[frame.stream].saved[place] += bytes }
  if frame.payload.is_empty() { @accounts[frame.stream] = @new_account }
  for source in frame.sources {
    is_below_floor = @accounts[frame.stream].saved.size < @accounts[frame.stream].floor
    expect not (source == 0 and is_below_floor)
    if source == 1 { @accounts[frame.stream].got_free_in = @round }
    if source == 1 and (is_below_floor or @accounts[frame.stream].saved.is_empty()) {
      @accounts[frame.stream].protected_in = @round
    }

    if source >= 2 { @take_page(source - 2, frame.stream) }
    if source >= 1 { @accounts[frame.stream].saved.insert(0, 0) }
  }

  @bytes += frame.payload.size
  if @bytes >= @round_size {
    @bytes = 0
    @round += 1
    for edit account in @accounts { account.saved = account.saved.map(bytes => bytes / 2) }
  }
}

fn Auditor.take_page(edit self, giver: Int, taker: Int) {
  Account { saved, floor, ceiling, .. } = @accounts[giver]
  expect saved.size > floor

  // Protection may only end early if no other stream is eligible, and then for the lowest gain.
  was_protected = @round < @accounts[giver].protected_in + 2
  for other, account in @accounts {
    if other == taker or account.saved.size <= account.floor { continue }
    expect not (was_protected and account.is_eligible(@round))
    if was_protected or account.is_eligible(@round) {
      expect @accounts[giver].saved[0] <= account.saved[0]
    }
  }

  @accounts[giver] = Account { saved: copy saved[1..], floor, ceiling }
  @accounts[taker].protected_in = @round
}
