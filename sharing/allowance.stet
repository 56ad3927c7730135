// Limits the pages that streams hold without having earned them to a share of the pool, on average.

import ./counts

// The share is one page in this many.
const pool_share = 16

// The credit is in fractions of a page held for a round. It can be overdrawn, so that a tiny pool's
// share still buys something once in a while.
pub type Allowance { pub readonly credit: Int }

pub fn Allowance.new(pool_pages: Size) -> Allowance { Allowance { credit: pool_pages } }

// A debt is carried into the next round, but unused credit isn't.
pub fn Allowance.renew(edit self, pool_pages: Size) { @credit = min(@credit, 0) + pool_pages }

pub fn Allowance.is_spent(self) -> Bool { @credit <= 0 }

pub fn Allowance.spend(edit self, pages: u16, rounds: u8) {
  claim @credit == old @credit - pages * rounds * pool_share

  @credit = counts.minus(@credit, Int(pages) * rounds * pool_share)
}
