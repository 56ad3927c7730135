const small = Settings { streams: 2, pages: 3, page_size: 64, window_pages: 3 }

// Stream 0 has a window of 150 bytes in three pages, and finds these matches.
fn after_matches(matches: [(Int, Int)]) -> Gains {
  var gains = Gains.new(small), savings = Savings.new(small)
  for _ in 0..3 { gains.grow(0) }
  savings.start_frame(150)
  for (from, length) in matches { savings.add_match(from, length) }
  gains.record(0, savings)
  gains
}

// Returns the gain that stream 0 shows before it loses each page.
fn strip(take gains: Gains) -> List<Int> {
  var seen = List<Int>()
  while gains.pages_of(0) > 0 {
    seen.push(gains.gain_of(0))
    gains.shrink(0)
  }

  seen
}

test "a match's savings go to the pages that it's copied from" {
  expect strip(after_matches([(0, 10), (20, 4)])) == [8, 0, 0]
  expect strip(after_matches([(50, 200)])) == [11, 64, 22]
  expect strip(after_matches([(62, 10)])) == [0, 7, 0]
  expect strip(after_matches([(150, 40)])) == [0, 0, 0]
}

test "savings fade by half" {
  var gains = after_matches([(50, 200)])
  gains.fade()
  expect strip(gains) == [5, 32, 11]
}

test "a page doesn't bring its gain to another stream" {
  var gains = after_matches([(0, 100)])
  gains.shrink(0)
  gains.grow(1)
  expect gains.gain_of(1) == 0
}
