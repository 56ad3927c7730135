test "the demo's traffic is restored, and what isn't encrypted shrinks" {
  gateway = run(Settings { streams: 100, pages: 200 }, 1)
  web = gateway.tallies[Int(Kind.web)]
  expect gateway.total().input >= 1_000_000 and web.output < web.input * 2 / 3
}
