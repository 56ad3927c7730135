// Paces the trials of streams that were silent when their turns came.
//
// Such a turn is late, and waits for its stream however long that takes. So any number of them can
// pile up, and the streams may all wake together. They get half of the ration for trials.
//
// That goes to the first to ask, so streams that keep a routine could always beat another to it.
// When it's spent, there's one spare trial too, which is kept for the longest wait.

import ./allowance { Allowance }

pub type LateTurns {
  ration: Allowance,
  has_spare: Bool = true,

  // The most rounds that a turn had waited when it was put off, less those that have ended since.
  // It runs down so that a stream which never comes back doesn't keep the spare from the rest.
  longest_wait: Size = 0,
}

pub fn LateTurns.new(pool_pages: Size) -> LateTurns {
  LateTurns { ration: Allowance.half_ration(pool_pages) }
}

// Whether a turn that has waited this many rounds can be used now.
pub fn LateTurns.can_start(self, wait: Size) -> Bool {
  not @ration.is_spent() or (@has_spare and wait >= @longest_wait)
}

pub fn LateTurns.start(edit self) {
  if @ration.is_spent() { @has_spare = false }
}

pub fn LateTurns.put_off(edit self, wait: Size) { @longest_wait = max(@longest_wait, wait) }

pub fn LateTurns.spend(edit self, pages: u16, rounds: u8) { @ration.spend(pages, rounds) }

pub fn LateTurns.end_round(edit self) {
  @ration.renew()
  if not @ration.is_spent() { @has_spare = true }
  if @longest_wait > 0 { @longest_wait -= 1 }
}
