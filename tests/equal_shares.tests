import manystreams { Settings }
import ./harness { Harness }
import ./samples { noise }

// A round is 2,048 bytes, and an equal share is four pages.
const two_streams = Settings { streams: 2, pages: 8, page_size: 256, window_pages: 8 }

test "a stream takes its equal share from one whose pages save nothing, and no more" {
  var harness = Harness.new(two_streams)
  for step in 0..3 { harness.write(0, noise(step, 2048)) }
  harness.write(1, noise(3, 1792))
  expect harness.pages() == [4, 4]
}

test "an equal share is rounded down" {
  var harness = Harness.new(Settings { streams: 2, pages: 7, page_size: 256, window_pages: 7 })
  for step in 0..3 { harness.write(0, noise(step, 1792)) }
  harness.write(1, noise(3, 1536))
  expect harness.pages() == [4, 3]
}

test "an equal share stops at a page that has a gain" {
  var harness = Harness.new(two_streams)
  for step in 0..100 { harness.write(0, noise(0, 1200)[step % 12 * 100..][..100]) }
  harness.write(1, noise(1, 1024))
  expect harness.pages() == [6, 2]
}

test "of the streams that tie for the lowest gain, the one with the most pages gives" {
  var harness = Harness.new(Settings { ..two_streams, streams: 3 })
  (larger, smaller) = each((0, 1), (1, 0))
  harness.set_ceiling(larger, 6)
  harness.set_ceiling(smaller, 2)
  for step in 0..4 { harness.write(step % 2, noise(step, 2048)) }
  harness.write(2, noise(4, 100))
  expect [larger, smaller, 2].map(stream => harness.pages()[stream]) == [5, 2, 1]
}

test "a resting stream takes its equal share, which protects it" {
  var harness = Harness.new(two_streams)
  harness.write(0, noise(0, 2048))
  harness.set_limits(1, 7, 7)
  for step in 1..4 { harness.write(1, noise(step, 2048)) }
  harness.set_limits(1, 0, 7)
  expect harness.pages() == [1, 7] and harness.sender.is_eligible(0)

  harness.write(0, noise(4, 1792))
  expect harness.pages() == [4, 4] and not harness.sender.is_eligible(0)
}

test "an equal share yields to the giver's floor, the taker's ceiling and protection" {
  var harness = Harness.new(two_streams)
  (floor, ceiling, rounds, taken) = each((6, 8, 2, 2), (0, 3, 2, 3), (0, 8, 1, 0))
  harness.set_floor(0, floor)
  harness.set_ceiling(1, ceiling)
  for round in 0..rounds { harness.write(0, noise(round, 2048)) }
  harness.write(1, noise(2, 1792))
  expect harness.pages() == [8 - taken, taken]
}

// A round is 4,096 bytes, and its ration is two first pages.
test "equal shares leave the ration of first pages for the others" {
  var harness = Harness.new(Settings { streams: 32, pages: 64, page_size: 64, window_pages: 64 })
  harness.set_ceiling(0, 6)
  harness.set_limits(1, 58, 58)
  for stream in [0, 1, 1] { harness.write(stream, noise(stream, 4096)) }

  // The first four take the pages beyond stream 0's share of two.
  for stream in 2..9 { harness.write(stream, "new") }
  expect harness.pages()[..9] == [0, 58, 1, 1, 1, 1, 1, 1, 0]
}
