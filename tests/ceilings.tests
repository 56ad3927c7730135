import manystreams { BadLimits, Compressor, Settings, UnknownStream }
import random
import ./harness { Harness }
import ./samples { four_pages, noise, packet_a, phrases }

test "a lower ceiling frees the oldest pages at both ends, and a higher one sends nothing" {
  var harness = Harness.new(four_pages)
  pages = List.filled_by(4, seed => noise(seed, 256))
  for page in pages { harness.write(0, page) }
  harness.set_ceiling(0, 2)
  expect harness.link == [3, 0, 0, 0, 2]
  expect harness.receiver.pages_of(0) == 2 and harness.receiver.free_pages() == 2
  expect harness.events == 4

  harness.write(0, pages[2])
  expect harness.link.size < 100
  harness.write(0, pages[0])
  expect harness.link.size > 256 and harness.sender.free_pages() == 2

  harness.set_ceiling(0, 4)
  expect harness.link.is_empty()
  harness.write(0, noise(4, 512))
  expect harness.pages() == [4, 0]
}

test "a stream with a ceiling of 0 holds nothing, and is still compressed within each frame" {
  var harness = Harness.new(four_pages)
  harness.write(0, packet_a)
  harness.set_ceiling(0, 0)
  expect harness.sender.pages_of(0) == 0 and harness.receiver.pages_of(0) == 0

  harness.write(0, packet_a)
  expect harness.link.size > 100
  harness.write(0, List.filled(1000, u8(0)))
  expect harness.link.size < 30 and harness.sender.free_pages() == 4

  harness.set_ceiling(0, 4)
  for _ in 0..2 { harness.write(0, packet_a) }
  expect harness.link.size < 20 and harness.pages() == [1, 0]
}

test "a ceiling that leaves a stream a page doesn't end its protection" {
  var harness = Harness.new(four_pages)
  harness.write(0, noise(0, 768))
  harness.set_ceiling(0, 1)
  expect harness.pages() == [1, 0] and not harness.sender.is_eligible(0)
}

test "a stream doesn't rest for the pages that its ceiling frees" {
  var harness = Harness.new(Settings { streams: 65, pages: 64, page_size: 128, window_pages: 64 })
  harness.write(0, "first")
  harness.set_ceiling(0, 0)
  for round in 0..3 { harness.write(1, noise(round, 8192)) }

  // It has no bid and an equal share is none, so this is a first page, which a resting stream can't
  // have.
  harness.set_ceiling(0, 64)
  harness.write(0, "again")
  expect harness.pages()[..2] == [1, 63]
}

// The first round's ration is one trial, and stream 2 is at the front of the queue for it.
test "a stream with a ceiling of 0 uses no turn that another could have" {
  var harness = Harness.new(Settings { streams: 3, pages: 1, page_size: 256, window_pages: 1 })
  harness.write(0, "first")
  for _ in 0..10 { harness.write(2, "refused") }
  harness.write(1, "refused")
  harness.set_ceiling(2, 0)
  harness.write(2, noise(0, 256))
  harness.write(1, "trial")
  expect harness.pages() == [0, 1, 0]
}

test "a ceiling that's out of range, or for an unknown stream, is refused" {
  var sender = Compressor.new(four_pages), link = List<u8>()
  sender.set_limits(0, 0, 3, edit link)
  expect sender.set_limits(0, 0, each(-1, 5, 65_536), edit link) fails BadLimits.out_of_range
  expect sender.set_limits(each(-1, 2), 0, 3, edit link) fails UnknownStream { .. }
  expect sender.ceiling_of(0) == 3 and sender.ceiling_of(2) is none and link.is_empty()
  sender.close(0, edit link)
  expect sender.ceiling_of(0) == 4
}

test "a ceiling can free the longest window, or all but its newest page" {
  var harness = Harness.new(Settings { streams: 2, pages: 1025, page_size: 64, window_pages: 1024 })
  harness.set_floor(0, 1024)
  harness.write(0, noise(0, 65_536))
  ceiling = each(0, 1)
  harness.set_ceiling(0, ceiling)
  expect harness.receiver.free_pages() == 1025 - ceiling
  harness.write(0, noise(0, 65_536)[65_472..])
  harness.write(1, noise(0, 65_536))
}

test "a window that's larger than the pool works just like one that's as large" (seed: u32) {
  var rng = random.new(seed)
  pages = 1 + rng.below(6)
  exact = Settings { streams: 2 + rng.below(4), pages, page_size: 64, window_pages: pages }
  larger = Settings { ..exact, window_pages: pages + 1 + rng.below(16) }
  var senders = [exact, larger].map(settings => Compressor.new(settings))
  for step in 0..1000 {
    stream = rng.below(exact.streams)
    bytes = if stream % 2 == 0 { phrases(step) } else { rng.bytes(1 + rng.below(200)) }
    is_last = rng.below(100) == 0
    var links = [List<u8>(), List<u8>()]
    for which, edit sender in senders {
      sender.write(stream, bytes, edit links[which])
      if is_last { sender.close(stream, edit links[which]) }
    }

    // The first write has the header, which names the settings.
    expect step == 0 or links[0] == links[1]
  }
}
