// Limits the pages that streams hold without having earned them to a share of the pool, on average.

import ./counts

// A whole ration is one page in this many.
const pool_share = 16

// Each round adds a credit for every page of the pool. The credit can be overdrawn, so that a tiny
// pool's share still buys something once in a while.
pub type Allowance { pub readonly credit: Int, pool_pages: Size, price: Price }

// What it costs to hold one page for a round.
type Price = Int where pool_share <= it <= 2 * pool_share

pub fn Allowance.whole_ration(pool_pages: Size) -> Allowance {
  Allowance { credit: pool_pages, pool_pages, price: pool_share }
}

pub fn Allowance.half_ration(pool_pages: Size) -> Allowance {
  Allowance { credit: pool_pages, pool_pages, price: 2 * pool_share }
}

// A debt is carried into the next round, but unused credit isn't.
pub fn Allowance.renew(edit self) { @credit = min(@credit, 0) + @pool_pages }

pub fn Allowance.is_spent(self) -> Bool { @credit <= 0 }

pub fn Allowance.spend(edit self, pages: u16, rounds: u8) {
  claim @credit == old @credit - pages * rounds * @price

  @credit = counts.minus(@credit, Int(pages) * rounds * @price)
}
