// How many pages are spent in 320 rounds, if they go in lots of this size whenever they can.
fn spent(take allowance: Allowance, lot: u16) -> Int {
  var total = 0
  for _ in 0..100 { allowance.renew() }  // A quiet spell saves nothing up.
  for _ in 0..320 {
    while not allowance.is_spent() {
      allowance.spend(lot, rounds: 2)
      total += lot
    }

    allowance.renew()
  }

  total
}

test "a ration is a sixteenth of the pool on average, however small that is" {
  (pool_pages, lot, total) = each((1, u16(1), 10), (8, u16(16), 80), (1000, u16(16), 10_000))
  expect spent(Allowance.whole_ration(pool_pages), lot) == total
}

test "half a ration buys half as much" {
  expect spent(Allowance.half_ration(1), 1) == 5
  expect spent(Allowance.half_ration(1000), 10) == 5000
}
