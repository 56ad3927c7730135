import manystreams { Compressor, Settings }
import random
import ./harness { Harness }
import ./samples { carousel, four_pages, noise, phrases }

test "a stream that gains takes pages from one that doesn't, and not from another that does" {
  var harness = Harness.new(Settings { streams: 3, pages: 9, page_size: 256, window_pages: 4 })
  harness.write(0, noise(0, 1024))
  for step in 0..200 { harness.write(1, phrases(step)) }
  for step in 0..40 {
    harness.write(1, phrases(200 + step))
    harness.write(2, phrases(step))
  }

  expect [0, 1, 2].map(stream => harness.sender.pages_of(stream)) == [1, 4, 4]
}

test "a stream that falls idle loses its gain, and then its pages" {
  var harness = Harness.new(Settings { streams: 2, pages: 5, page_size: 256, window_pages: 4 })
  for step in 0..200 { harness.write(0, phrases(step)) }
  expect harness.sender.pages_of(0) == 4 and harness.sender.gain_of(0) != 0
  for step in 0..400 { harness.write(1, phrases(step)) }
  expect harness.sender.pages_of(1) == 4 and harness.sender.gain_of(0) == 0
}

test "a gain is halved on a round's last byte" {
  var harness = Harness.new(four_pages)
  harness.set_ceiling(1, 0)
  for _ in 0..2 { harness.write(0, noise(0, 100)) }
  expect harness.sender.gain_of(0) == 97
  for (size, gain) in [(823, 97), (1, 48), (1024, 24)] {
    harness.write(1, noise(size, size))
    expect harness.sender.gain_of(0) == gain
  }
}

test "a new stream gets a first page from a full pool" {
  streams = each(2, 33)  // With 33, an equal share is none.
  var harness = Harness.new(Settings { streams, pages: 32, page_size: 64, window_pages: 32 })
  for step in 0..400 { harness.write(0, phrases(step)) }
  expect harness.sender.free_pages() == 0
  harness.write(1, "hello")
  expect harness.sender.pages_of(1) == 1
}

test "a stream that lost every page gets a window again once its data repeats" {
  var harness = Harness.new(Settings { streams: 2, pages: 5, page_size: 256, window_pages: 5 })
  harness.write(0, noise(0, 2000))
  for step in 0..200 {
    if harness.sender.pages_of(0) == 0 { break }
    harness.write(1, phrases(step))
  }

  expect harness.sender.pages_of(0) == 0
  for step in 0..700 { harness.write(0, carousel(step)) }
  expect harness.link.size < 20
}

test "every stream that goes on sending gets a trial, even behind a much busier one" {
  var harness = Harness.new(Settings { streams: 8, pages: 8, page_size: 64, window_pages: 3 })
  var had_trial = Set<Int>()
  for step in 0..2000 {
    stream = if step % 4 == 0 { step / 4 % 8 } else { 0 }
    had_full_window = harness.sender.pages_of(stream) == 3
    harness.write(stream, noise(step, 192))
    if step >= 32 and not had_full_window and harness.sender.pages_of(stream) == 3 {
      had_trial.add(stream)
    }
  }

  expect had_trial.size == 8
}

// With four streams an equal share is a page. That takes the one that stream 0 could spare, so a
// first page from the ration is more often one that it needs.
test "trials for useless streams cost a useful one little" {
  (streams, percent_sent) = each((6, 25), (4, 27))
  var harness = Harness.new(Settings { streams, pages: 5, page_size: 256, window_pages: 5 })
  var sent = 0
  for step in 0..1500 {
    harness.write(0, carousel(step))
    sent += harness.link.size
    if step >= 20 { harness.write(1 + step % 3, noise(step, 100)) }
  }

  expect sent < 1500 * percent_sent
}

test "a trial that stops short of a full window doesn't hold up later ones" {
  var harness = Harness.new(Settings { streams: 2, pages: 5, page_size: 256, window_pages: 5 })
  harness.write(0, noise(0, 1280))
  for step in 0..500 {
    if harness.sender.pages_of(1) == 4 { break }
    harness.write(1, noise(step, 256))
  }

  expect harness.sender.pages_of(1) == 4
  for step in 0..700 { harness.write(0, carousel(step)) }
  expect harness.link.size < 20
}

test "a trial that takes the whole pool doesn't hold up later ones" {
  var harness = Harness.new(Settings { streams: 2, pages: 5, page_size: 256, window_pages: 8 })
  harness.write(0, noise(0, 1280))
  for step in 0..100 { harness.write(1, noise(step, 1280)) }
  expect harness.sender.pages_of(1) == 5
  for step in 0..700 { harness.write(0, carousel(step)) }
  expect harness.link.size < 20
}

test "a window that's larger than the pool works just like one that's as large" (seed: u32) {
  var rng = random.new(seed)
  pages = 1 + rng.below(6)
  exact = Settings { streams: 2 + rng.below(4), pages, page_size: 64, window_pages: pages }
  larger = Settings { ..exact, window_pages: pages + 1 + rng.below(16) }
  var senders = [exact, larger].map(settings => Compressor.new(settings))
  for step in 0..1000 {
    stream = rng.below(exact.streams)
    bytes = if stream % 2 == 0 { phrases(step) } else { rng.bytes(1 + rng.below(200)) }
    is_last = rng.below(100) == 0
    var links = [List<u8>(), List<u8>()]
    for which, edit sender in senders {
      sender.write(stream, bytes, edit links[which])
      if is_last { sender.close(stream, edit links[which]) }
    }

    // The first write has the header, which names the settings.
    expect step == 0 or links[0] == links[1]
  }
}

test "a stream gets its trial beside short connections that each fill the pool" {
  var harness = Harness.new(four_pages)
  var most_pages = 0, smallest = 100
  for step in 0..200 {
    harness.close(1)
    for _ in 0..4 { harness.write(1, noise(step, 200)) }
    for packet in 0..3 { harness.write(0, carousel(3 * step + packet)) }
    most_pages = max(most_pages, harness.sender.pages_of(0) else panic("stream 0 exists"))
    smallest = min(smallest, harness.link.size)
  }

  expect most_pages == 4
  expect smallest < 20
}

test "two trials that don't both fit in the pool don't pass pages back and forth" {
  var harness = Harness.new(Settings { streams: 3, pages: 4, page_size: 64, window_pages: 4 })

  // Streams 1 and 2 are refused, and then wait in silence until both have been granted a trial.
  harness.write(0, noise(0, 256))
  for stream in [1, 2] { harness.write(stream, "refused") }
  for step in 0..80 { harness.write(0, noise(step, 256)) }

  var moves = 0
  for step in 0..40 {
    frames = harness.write(1 + step % 2, noise(step, 64))
    moves += frames[0].sources.count(source => source >= 2)
  }

  // Each takes two pages from stream 0, and then stream 1 takes the other two from stream 2. When
  // their protection ends, stream 2 takes back its equal share of one.
  expect moves == 7 and harness.pages() == [0, 3, 1]
}
