import manystreams { BadLimits, Compressor, Settings }
import random
import ./harness { Harness }
import ./samples { chatter, noise, packet_a, packet_b }

const eight_pages = Settings { streams: 3, pages: 8, page_size: 256, window_pages: 4 }

test "every stream starts with the defaults, which hold no pages and send nothing" {
  var harness = Harness.with_default_limits(eight_pages, 1, 2)
  for stream in 0..3 {
    expect harness.sender.floor_of(stream) == 1 and harness.sender.ceiling_of(stream) == 2
  }

  expect harness.sender.free_pages() == 8
  harness.write(0, noise(0, 1024))
  expect harness.sender.pages_of(0) == 2 and harness.sender.free_pages() == 6
  expect harness.receiver.pages_of(0) == 2 and harness.receiver.free_pages() == 6
}

test "a stream that was set above the defaults goes back to them when it's closed" {
  var harness = Harness.with_default_limits(eight_pages, 1, 2)
  harness.set_limits(0, 2, 4)
  harness.write(0, noise(0, 1024))
  expect harness.pages() == [4, 0, 0]

  harness.close(0)
  expect harness.sender.floor_of(0) == 1 and harness.sender.ceiling_of(0) == 2
  harness.write(0, noise(1, 1024))
  expect harness.pages() == [2, 0, 0]
}

test "a stream that was set below the defaults goes back to them when it's closed" {
  var harness = Harness.with_default_limits(eight_pages, 1, 2)
  harness.set_limits(1, 0, 0)
  harness.write(1, packet_a)
  expect harness.pages() == [0, 0, 0]

  harness.close(1)
  expect harness.sender.floor_of(1) == 1 and harness.sender.ceiling_of(1) == 2
  for _ in 0..2 { harness.write(1, packet_a) }
  expect harness.link.size < 20 and harness.pages() == [0, 1, 0]
}

test "a default floor's pages are lent until they're needed, and then kept" {
  var harness = Harness.with_default_limits(Settings { ..eight_pages, pages: 4 }, 1, 4)
  harness.write(0, noise(-3, 1024))
  expect harness.pages() == [4, 0, 0]
  harness.write(1, packet_a)
  harness.write(2, packet_b)
  expect harness.pages() == [2, 1, 1]

  for step in 0..400 {
    harness.write(0, noise(step, 256))
    expect harness.pages() == [2, 1, 1]
  }

  harness.write(1, packet_a)
  expect harness.link.size < 20
}

test "with a default ceiling of 0, only a stream that's given a higher one holds pages" {
  var harness = Harness.with_default_limits(eight_pages, 0, 0)
  for _ in 0..2 {
    harness.write(0, packet_a)
    expect harness.link.size > 100 and harness.sender.free_pages() == 8
  }

  harness.set_limits(1, 0, 4)
  for _ in 0..2 { harness.write(1, packet_a) }
  expect harness.link.size < 20 and harness.sender.free_pages() == 7
}

// The last two would also promise too much.
test "defaults that are out of range are refused" {
  (floor, ceiling) = each((2, 1), (0, 5), (-1, 4), (0, 65_536), (5, 5), (Int.max_value(), 4))
  expect Compressor.with_default_limits(eight_pages, floor, ceiling) fails BadLimits.out_of_range
}

test "a default floor has to leave a page unpromised when every stream has it" {
  sender = Compressor.with_default_limits(Settings { ..eight_pages, pages: 7 }, 2, 4)
  expect sender.promisable_pages() == 0

  most = 0xffff_ffff
  settings = each(
    Settings { ..eight_pages, pages: 6 },
    Settings { ..eight_pages, pages: 1 },
    Settings { streams: most, pages: most },
  )

  expect Compressor.with_default_limits(settings, 2, 4) fails BadLimits.too_much_promised
}

test "the room for a default floor is kept while a stream's is lower, so a close can restore it" {
  var harness = Harness.with_default_limits(eight_pages, 2, 4), link = List<u8>()
  harness.set_limits(1, 0, 0)
  expect harness.sender.promisable_pages() == 1
  expect harness.sender.set_limits(0, 4, 4, edit link) fails BadLimits.too_much_promised
  harness.set_floor(0, 3)
  expect harness.sender.promisable_pages() == 0

  // Its pages are still shared in the meantime.
  for stream in [0, 2] { harness.write(stream, noise(stream, 1024)) }
  expect harness.pages() == [4, 0, 4]

  // The other two tie with no gain, and stream 2 comes first in a tie.
  harness.close(1)
  harness.write(1, noise(1, 512))
  expect harness.sender.floor_of(1) == 2 and harness.pages() == [4, 2, 2]

  harness.close(0)
  expect harness.sender.promisable_pages() == 1
}

test "defaults give the link of a sender whose streams are set by hand, after each close too" (
  seed: u32,
) {
  var rng = random.new(seed)
  streams = 1 + rng.below(5)
  window_pages = 1 + rng.below(5)
  ceiling = rng.below(window_pages + 1)
  floor = rng.below(ceiling + 1)

  // The floors cover nearly all of the pool, so that raising one is often refused.
  settings = Settings {
    streams,
    pages: streams * floor + 1 + rng.below(5),
    page_size: 64,
    window_pages,
  }

  var harness = Harness.with_default_limits(settings, floor, ceiling)
  var by_hand = Compressor.new(settings), link = List<u8>()
  for stream in 0..streams { by_hand.set_limits(stream, floor, ceiling, edit link) }

  // Streams that are seldom set or closed have time for rests and trials.
  steps_per_change = 6 << rng.below(4)
  for step in 0..200 {
    stream = rng.below(streams)
    link.clear()
    match rng.below(steps_per_change) {
      0 => {
        harness.close(stream)
        by_hand.close(stream, edit link)
        by_hand.set_limits(stream, floor, ceiling, edit link)
      }
      1 | 2 => {
        own_ceiling = rng.below(window_pages + 1)
        own_floor = rng.below(own_ceiling + 1)
        if not harness.try_limits(stream, own_floor, own_ceiling) { continue }
        by_hand.set_limits(stream, own_floor, own_ceiling, edit link)
      }
      else => {
        size = rng.below(1 << rng.below(10))
        packet = if rng.chance(0.4) { noise(step, size) } else { chatter(step, size) }
        harness.write(stream, packet)
        by_hand.write(stream, packet, edit link)
      }
    }

    expect link == harness.link
  }
}
