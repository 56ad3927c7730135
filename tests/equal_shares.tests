import manystreams { Settings }
import ./harness { Harness, noise }

// A round is 2,048 bytes, and an equal share is four pages.
const two_streams = Settings { streams: 2, pages: 8, page_size: 256, window_pages: 8 }

test "a stream takes its equal share from one whose pages save nothing, and no more" {
  var harness = Harness.new(two_streams)
  for step in 0..3 { harness.write(0, noise(step, 2048)) }
  harness.write(1, noise(3, 1792))
  expect harness.pages() == [4, 4]
}

test "an equal share stops at a page that has a gain" {
  var harness = Harness.new(two_streams)
  for step in 0..100 { harness.write(0, noise(0, 1200)[step % 12 * 100..][..100]) }
  harness.write(1, noise(1, 1024))
  expect harness.pages() == [6, 2]
}

test "of the streams that tie for the lowest gain, the one with the most pages gives" {
  var harness = Harness.new(Settings { ..two_streams, streams: 3 })
  (larger, smaller) = each((0, 1), (1, 0))
  harness.set_ceiling(larger, 6)
  harness.set_ceiling(smaller, 2)
  for step in 0..4 { harness.write(step % 2, noise(step, 2048)) }
  harness.write(2, noise(4, 100))
  expect [larger, smaller, 2].map(stream => harness.pages()[stream]) == [5, 2, 1]
}
