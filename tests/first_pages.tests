import manystreams { Settings }
import ./harness { Harness }
import ./samples { noise, packet_a, packet_b, packet_c, phrases }

test "a new stream gets a first page from a full pool" {
  streams = each(2, 33)  // With 33, an equal share is none.
  var harness = Harness.new(Settings { streams, pages: 32, page_size: 64, window_pages: 32 })
  for step in 0..400 { harness.write(0, phrases(step)) }
  expect harness.sender.free_pages() == 0
  harness.write(1, "hello")
  expect harness.sender.pages_of(1) == 1
}

// A round is 512 bytes, and one first page spends the ration.
const two_pages = Settings { streams: 3, pages: 2, page_size: 256, window_pages: 2 }

test "a free first page is protected when the ration is spent, and so gets to save something" {
  var harness = Harness.new(two_pages)
  harness.write(0, packet_a)
  harness.write(1, packet_b)
  expect harness.pages() == [1, 1, 0]
  expect not harness.sender.is_eligible(0) and not harness.sender.is_eligible(1)

  for _ in 0..2 { harness.write(0, packet_a) }
  harness.write(1, packet_b)
  expect harness.pages() == [1, 1, 0]
  expect harness.link.size < 20
}

test "closing a protected stream frees its page, and the next to get it is protected" {
  var harness = Harness.new(two_pages)
  harness.write(0, packet_a)
  harness.write(1, packet_b)
  harness.close(1)
  harness.write(2, packet_c)
  expect harness.pages() == [1, 0, 1]
  expect not harness.sender.is_eligible(2)
}

test "a free first page is protected until the last byte of the second round" {
  var harness = Harness.new(Settings { streams: 2, pages: 2, page_size: 256, window_pages: 1 })
  harness.write(0, packet_a)
  harness.write(1, packet_b)
  harness.write(0, noise(1, 312))
  harness.write(0, noise(2, 511))
  expect not harness.sender.is_eligible(1)
  harness.write(0, noise(3, 1))
  expect harness.sender.is_eligible(1)
}

test "a free first page's protection gives way to a trial" {
  var harness = Harness.new(two_pages)
  harness.write(0, packet_a)
  harness.write(1, packet_b)
  harness.write(1, packet_c)
  for _ in 0..4 { harness.write(0, packet_a) }
  expect harness.pages() == [1, 1, 0]
  expect not harness.sender.is_eligible(1)
  harness.write(0, packet_a)
  expect harness.pages() == [2, 0, 0]
}

test "a free second page doesn't protect a stream that gains nothing" {
  var harness = Harness.new(Settings { streams: 2, pages: 4, page_size: 256, window_pages: 2 })
  harness.write(0, packet_a)
  harness.write(1, noise(1, 924))
  harness.write(1, noise(2, 1024))
  harness.write(0, noise(3, 200))
  expect harness.sender.pages_of(0) == 2 and harness.sender.is_eligible(0)
}

// A round is 4,096 bytes, and its ration is two first pages.
const small_pages = Settings { streams: 4, pages: 64, page_size: 64, window_pages: 63 }

test "a resting stream's free first page is protected" {
  var harness = Harness.new(small_pages)
  harness.write(0, packet_a[..64])
  for round in 0..2 { harness.write(1, noise(round, 4096)) }

  // Stream 1's page has a gain, so it's stream 0's that stream 2 takes.
  harness.write(1, noise(1, 4096)[64..128])
  harness.write(2, "new")
  expect harness.pages() == [0, 63, 1, 0]

  harness.close(2)
  harness.write(0, "again")
  expect harness.pages() == [1, 63, 0, 0]
  expect not harness.sender.is_eligible(0)
}

// A round is 8,192 bytes, with the same ration. An equal share is none.
test "a free first page is charged while the ration lasts, which limits those that are taken" {
  var harness = Harness.new(Settings { ..small_pages, streams: 65, page_size: 128 })
  for round in 0..2 { harness.write(0, noise(round, 8192)) }

  // Most of these come after the ration is spent, so they leave no debt for the next round.
  for _ in 0..10 {
    harness.write(1, "short")
    harness.close(1)
  }

  harness.write(0, noise(2, 8192))
  for stream in [1, 2, 3] { harness.write(stream, "new") }
  expect harness.pages()[..4] == [62, 1, 1, 0]
}
