test "the demo's traffic is restored, and what isn't encrypted shrinks" {
  gateway = run(Settings { streams: 100, pages: 200 }, 1)
  web = gateway.tallies[Int(Kind.web)]
  expect gateway.total().input >= 1_000_000 and web.output < web.input * 2 / 3
}

test "every connection gets its floor and ceiling, including those that reuse a number" {
  gateway = run(Settings { streams: 100, pages: 200 }, 10, has_limits: true)
  for stream in 0..100 {
    expect (gateway.sender.ceiling_of(stream) == 0) == (kind_of(stream) is :encrypted)
    expect (gateway.sender.floor_of(stream) == 12) == (kind_of(stream) is :carousel)
  }
}
