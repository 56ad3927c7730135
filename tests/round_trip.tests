import manystreams { Compressor, Decompressor, Settings, UnknownStream }
import random
import ./harness { Harness }
import ./samples { chatter, four_pages, noise }

test "mixed traffic is restored exactly, in pools of every shape" (seed: u32) {
  var rng = random.new(seed)
  settings = Settings {
    streams: 1 + rng.below(8),
    pages: 1 + rng.below(20),
    page_size: 64 << rng.below(3),
    window_pages: 1 + rng.below(7),
  }

  var harness = Harness.new(settings)
  for step in 0..150 {
    stream = rng.below(settings.streams)
    size = rng.below(1 << rng.below(11))
    match rng.below(20) {
      0 => harness.close(stream)
      1..=3 => harness.write(stream, noise(step, size))
      else => harness.write(stream, chatter(step, size))
    }
  }
}

test "mixed traffic is restored exactly, however floors and ceilings change" (seed: u32) {
  var rng = random.new(seed)
  settings = Settings {
    streams: 1 + rng.below(6),
    pages: 1 + rng.below(12),
    page_size: 64,
    window_pages: 1 + rng.below(7),
  }

  // Limits that seldom change leave time for rests and trials.
  steps_per_change = 3 << rng.below(4)
  var harness = Harness.new(settings)
  for step in 0..200 {
    stream = rng.below(settings.streams)
    if rng.below(steps_per_change) == 0 {
      ceiling = rng.below(settings.window_pages + 1)
      _ = harness.try_limits(stream, rng.below(ceiling + 1), ceiling)
    }

    size = rng.below(1 << rng.below(10))
    match rng.below(40) {
      0 => harness.close(stream)
      1..=15 => harness.write(stream, noise(step, size))
      else => harness.write(stream, chatter(step, size))
    }
  }
}

// Stream 0 only makes time pass, so that the others' turns are late, and are often put off.
test "traffic is restored exactly when its streams fall silent and wake together" (seed: u32) {
  var rng = random.new(seed)
  streams = 6 + rng.below(6)
  settings = Settings { streams, pages: 6, page_size: 64, window_pages: 1 + rng.below(6) }
  var harness = Harness.new(settings)
  harness.set_ceiling(0, 0)
  for _ in 0..15 {
    for _ in 0..rng.below(30) { harness.write(0, List.filled(streams * 64, u8(0))) }
    for _ in 0..rng.below(40) {
      harness.write(1 + rng.below(streams - 1), rng.bytes(1 + rng.below(100)))
    }
  }
}

// Source code and its comments, which are dense with short matches. The file is never edited.
const real_text: [u8] = embed "../test/source_code.txt"

test "real text is restored exactly, in packets of a gateway's sizes" (seed: u32) {
  var rng = random.new(seed)
  window_pages = [1, 3, 16, 32][rng.below(4)]
  var harness = Harness.new(Settings { streams: 3, pages: window_pages + 2, window_pages })
  for _ in 0..80 {
    size = [64, 576, 1400][rng.below(3)]
    start = rng.below(real_text.size - size)
    harness.write(max(rng.below(8) - 5, 0), real_text[start..start + size])
  }
}

test "long writes are restored, with the smallest and the largest pages" {
  page_size = each(64, 32_768)
  window_pages = 65_536 / page_size
  var harness =
    Harness.new(Settings { streams: 2, pages: window_pages + 1, page_size, window_pages })
  for stream in [0, 1, 0] {
    harness.write(stream, chatter(stream, 70_000))
    harness.write(stream, noise(stream, 16_384))
    harness.write(stream, List.filled(16_385, u8(0)))
  }
}

test "loops in large writes are restored, with short repeats after long stretches of noise" (
  seed: u32,
) {
  var rng = random.new(seed)
  var harness = Harness.new(Settings { streams: 1, pages: 8, page_size: 1024 })
  lap = rng.bytes(1000 + rng.below(6000))
  for _ in 0..6 {
    harness.write(0, lap.repeat(2)[rng.below(lap.size)..])
    harness.write(0, concat([rng.bytes(1000 + rng.below(200)), List.filled(20, u8(0)), "end"]))
  }
}

test "a match can reach the far end of the largest window" {
  var harness = Harness.new(Settings { streams: 1, pages: 32, window_pages: 32 })
  harness.write(0, noise(1, 100) + List.filled(65_435, u8(0)))
  harness.write(0, noise(1, 100))
  expect harness.link == [7, 0, 0, 100, 0x0f, 0xff, 0xff, 81, 0]
}

test "a repeated packet shrinks only for the stream that sent it, until it's closed" {
  var harness = Harness.new(Settings { streams: 2, pages: 4 })
  packet = noise(1, 1000)
  harness.write(0, packet)
  harness.write(0, packet)
  expect harness.link.size == 10
  harness.write(1, packet)
  expect harness.link.size == 1009
  harness.close(0)
  harness.write(0, packet)
  expect harness.link.size == 1009
}

test "a stream's output doesn't depend on what others have left in the pool" (seed: u8) {
  outputs = [chatter(seed, 2000), noise(seed, 2000)].map(leftovers => {
    var harness = Harness.new(Settings { streams: 2, pages: 4, page_size: 64, window_pages: 4 })
    harness.write(0, leftovers)
    harness.close(0)
    List.filled_by(40, size => {
      harness.write(1, chatter(Int(seed) + size % 5, size))
      harness.link
    })
  })

  expect outputs[0] == outputs[1]
}

test "the frames that grow the most still fit" {
  var harness = Harness.new(Settings { streams: 1, pages: 256, page_size: 64, window_pages: 256 })

  // Each run of literals needs a two-byte varint, and the match after it saves only one.
  run = each(143..150)
  harness.write(0, List.filled_by(120, seed => concat(["mark", noise(seed, run)])).flatten())
}

test "a long write arrives as several events" {
  settings = Settings { streams: 1, pages: 4, page_size: 256, window_pages: 4 }
  var harness = Harness.new(settings), receiver = Decompressor.new(settings), sizes = List<Int>()
  harness.write(0, noise(0, 40_000))
  receiver.feed(harness.link, (_, event) => if event is :bytes(bytes) { sizes.push(bytes.size) })
  expect sizes == [16_384, 16_384, 7232] and harness.events == 3
}

// The harness checks that each call delivers one close, for that stream.
test "a close always sends an event, even for a stream that has never written" {
  var harness = Harness.new(four_pages)
  harness.close(1)
  expect harness.link.size == 20  // The header is 16 of these.
  harness.close(1)
  expect harness.link.size == 4
  expect harness.events == 2 and harness.receiver.free_pages() == 4
}

test "an unknown stream is refused, and an empty write sends nothing" {
  var sender = Compressor.new(Settings { streams: 2, pages: 1 }), link = List<u8>()
  stream = each(-1, 2)
  expect sender.write(stream, "lost", edit link) fails UnknownStream { .. }
  expect sender.close(stream, edit link) fails UnknownStream { .. }
  expect sender.pages_of(stream) is none and sender.gain_of(stream) is none
  expect not sender.is_eligible(stream)
  sender.write(0, "", edit link)
  expect link.is_empty()
}
