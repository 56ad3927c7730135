import manystreams { Settings }
import ./harness { Harness }
import ./samples { four_pages, noise, phrases }

test "a stream that gains takes pages from one that doesn't, and not from another that does" {
  var harness = Harness.new(Settings { streams: 3, pages: 9, page_size: 256, window_pages: 4 })
  harness.write(0, noise(0, 1024))
  for step in 0..200 { harness.write(1, phrases(step)) }
  for step in 0..40 {
    harness.write(1, phrases(200 + step))
    harness.write(2, phrases(step))
  }

  expect [0, 1, 2].map(stream => harness.sender.pages_of(stream)) == [1, 4, 4]
}

test "a stream that falls idle loses its gain, and then its pages" {
  var harness = Harness.new(Settings { streams: 2, pages: 5, page_size: 256, window_pages: 4 })
  for step in 0..200 { harness.write(0, phrases(step)) }
  expect harness.sender.pages_of(0) == 4 and harness.sender.gain_of(0) != 0
  for step in 0..400 { harness.write(1, phrases(step)) }
  expect harness.sender.pages_of(1) == 4 and harness.sender.gain_of(0) == 0
}

test "a gain is halved on a round's last byte" {
  var harness = Harness.new(four_pages)
  harness.set_ceiling(1, 0)
  for _ in 0..2 { harness.write(0, noise(0, 100)) }
  expect harness.sender.gain_of(0) == 97
  for (size, gain) in [(823, 97), (1, 48), (1024, 24)] {
    harness.write(1, noise(size, size))
    expect harness.sender.gain_of(0) == gain
  }
}
