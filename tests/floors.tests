import manystreams { BadLimits, Compressor, Settings, UnknownStream }
import ./harness { Harness }
import ./samples { four_pages, noise, packet_a, packet_b, packet_c }

test "promised pages are lent until they're needed, and then kept however idle their stream is" {
  var harness = Harness.new(four_pages)
  harness.set_floor(0, 3)
  expect harness.link.is_empty()
  harness.write(1, noise(-1, 1024))
  expect harness.pages() == [0, 4]
  harness.write(0, noise(-2, 768))
  expect harness.pages() == [3, 1]

  for step in 0..400 {
    harness.write(1, noise(step, 256))
    expect harness.sender.pages_of(0) == 3 and not harness.sender.is_eligible(0)
  }

  harness.write(0, noise(-2, 768))
  expect harness.link.size < 100
}

test "protection gives way to a floor, for the lowest gain of those above their own floors" {
  var harness = Harness.new(Settings { streams: 4, pages: 4, page_size: 256, window_pages: 2 })
  harness.set_floor(0, 2)
  harness.write(0, noise(0, 512))
  for _ in 0..2 { harness.write(1, packet_a) }
  harness.write(2, packet_b)
  for stream in 0..4 { expect not harness.sender.is_eligible(stream) }

  harness.set_floor(3, 1)
  harness.write(3, packet_c)
  expect harness.pages() == [2, 1, 0, 1]
}

test "the three refusals can be told apart, and change nothing" {
  var sender = Compressor.new(Settings { streams: 3, pages: 8, page_size: 256, window_pages: 4 })
  var link = List<u8>()
  expect sender.promisable_pages() == 7
  sender.set_limits(0, 4, 4, edit link)
  sender.set_limits(1, 3, 4, edit link)
  expect sender.promisable_pages() == 0
  expect sender.set_limits(2, 1, 4, edit link) fails BadLimits.too_much_promised
  expect sender.floor_of(2) == 0

  sender.set_limits(1, 3, 3, edit link)
  for (floor, ceiling) in [(3, 2), (0, 5), (-1, 4), (5, 5)] {
    expect sender.set_limits(1, floor, ceiling, edit link) fails BadLimits.out_of_range
    expect sender.floor_of(1) == 3 and sender.ceiling_of(1) == 3
  }

  expect sender.set_limits(3, 0, 4, edit link) fails UnknownStream { stream: 3 }
  expect sender.floor_of(3) is none and link.is_empty()

  sender.close(1, edit link)
  expect sender.floor_of(1) == 0 and sender.ceiling_of(1) == 4 and sender.promisable_pages() == 3
}

test "refusals come in order, and a ceiling may be larger than the pool" {
  var harness = Harness.new(Settings { streams: 2, pages: 2, page_size: 256, window_pages: 16 })
  var link = List<u8>()
  expect harness.sender.set_limits(2, 3, 1, edit link) fails UnknownStream { stream: 2 }
  expect harness.sender.set_limits(0, 3, 1, edit link) fails BadLimits.out_of_range
  expect harness.sender.set_limits(0, 2, 16, edit link) fails BadLimits.too_much_promised

  harness.set_limits(0, 1, 16)
  harness.write(0, noise(0, 4096))
  expect harness.pages() == [2, 0]
  expect harness.sender.floor_of(0) == 1 and harness.sender.ceiling_of(0) == 16
}

test "streams with no floor take turns at the page that isn't promised" {
  var harness = Harness.new(Settings { ..four_pages, streams: 3 }), holders = Set<Int>()
  harness.set_floor(0, 3)
  harness.write(0, noise(-1, 768))
  for step in 0..2000 {
    stream = 1 + step % 2
    harness.write(stream, noise(step, 100))
    expect harness.sender.pages_of(0) == 3
    if step >= 1000 and harness.sender.pages_of(stream) == 1 { holders.add(stream) }
  }

  expect holders.size == 2
}

test "a resting stream gets the pages of its floor at once" {
  var harness = Harness.new(four_pages)
  harness.write(0, packet_a)
  harness.set_floor(1, 3)
  harness.write(1, noise(0, 768))
  for step in 0..100 {
    if harness.sender.pages_of(0) == 0 { break }
    harness.write(1, noise(step, 256))
  }

  expect harness.pages() == [0, 4]
  harness.set_floor(1, 0)
  harness.set_floor(0, 2)
  harness.write(0, noise(1, 512))
  expect harness.pages() == [2, 2]
}

// A round is 8,192 bytes, and its ration is two first pages. An equal share is none.
test "pages for floors leave the ration of first pages for the others" {
  var harness = Harness.new(Settings { streams: 65, pages: 64, page_size: 128, window_pages: 64 })
  for round in 0..3 { harness.write(0, noise(round, 8192)) }
  for stream in [1, 2] { harness.set_floor(stream, 1) }
  for stream in 1..6 { harness.write(stream, "new") }
  expect harness.pages()[..6] == [60, 1, 1, 1, 1, 0]
}

test "a trial that stops at its stream's floor doesn't hold up later ones" {
  var harness = Harness.new(Settings { streams: 3, pages: 5, page_size: 256, window_pages: 5 })
  harness.write(0, noise(0, 1280))
  for step in 0..500 {
    if harness.sender.pages_of(1) == 3 { break }
    harness.write(1, noise(step, 256))
  }

  // Stream 1 falls silent in the middle of its trial. Only a trial gives noise a second page.
  expect harness.pages() == [2, 3, 0]
  harness.set_floor(1, 3)
  for step in 0..500 { harness.write(2, noise(step, 256)) }
  expect harness.pages() == [0, 3, 2]
}
