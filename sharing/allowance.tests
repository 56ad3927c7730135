// How many pages are spent in 320 rounds, if they go in lots of this size whenever they can.
fn spent(pool_pages: Size, lot: u16) -> Int {
  var allowance = Allowance.new(pool_pages), total = 0
  for _ in 0..100 { allowance.renew(pool_pages) }  // A quiet spell saves nothing up.
  for _ in 0..320 {
    while not allowance.is_spent() {
      allowance.spend(lot, rounds: 2)
      total += lot
    }

    allowance.renew(pool_pages)
  }

  total
}

test spent {
  1, 1     => 10
  8, 16    => 80
  1000, 16 => 10_000
}
