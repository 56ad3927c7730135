import manystreams { Settings }
import random
import ./harness { Harness, noise }

// Forty bytes from a vocabulary of 1,200, so that every extra page of a small window helps.
fn phrases(seed: Int) -> List<u8> {
  var rng = random.new(seed)
  noise(rng.below(60), 20) + noise(rng.below(60), 20)
}

test "a stream that gains takes pages from one that doesn't, and not from another that does" {
  var harness = Harness.new(Settings { streams: 3, pages: 9, page_size: 256, window_pages: 4 })
  harness.write(0, noise(0, 1024))
  for step in 0..200 { harness.write(1, phrases(step)) }
  for step in 0..40 {
    harness.write(1, phrases(200 + step))
    harness.write(2, phrases(step))
  }

  expect [0, 1, 2].map(stream => harness.sender.pages_of(stream)) == [1, 4, 4]
}

test "a stream that falls idle loses its gain, and then its pages" {
  var harness = Harness.new(Settings { streams: 2, pages: 5, page_size: 256, window_pages: 4 })
  for step in 0..200 { harness.write(0, phrases(step)) }
  expect harness.sender.pages_of(0) == 4 and harness.sender.gain_of(0) != 0
  for step in 0..400 { harness.write(1, phrases(step)) }
  expect harness.sender.pages_of(1) == 4 and harness.sender.gain_of(0) == 0
}
