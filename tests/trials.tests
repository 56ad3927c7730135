import manystreams { Settings }
import ./harness { Harness }
import ./samples { carousel, four_pages, noise, phrases }

test "a stream that lost every page gets a window again once its data repeats" {
  var harness = Harness.new(Settings { streams: 2, pages: 5, page_size: 256, window_pages: 5 })
  harness.write(0, noise(0, 2000))
  for step in 0..200 {
    if harness.sender.pages_of(0) == 0 { break }
    harness.write(1, phrases(step))
  }

  expect harness.sender.pages_of(0) == 0
  for step in 0..700 { harness.write(0, carousel(step)) }
  expect harness.link.size < 20
}

// With four streams an equal share is a page. That takes the one that stream 0 could spare, so a
// first page from the ration is more often one that it needs.
test "trials for useless streams cost a useful one little" {
  (streams, percent_sent) = each((6, 25), (4, 27))
  var harness = Harness.new(Settings { streams, pages: 5, page_size: 256, window_pages: 5 })
  var sent = 0
  for step in 0..1500 {
    harness.write(0, carousel(step))
    sent += harness.link.size
    if step >= 20 { harness.write(1 + step % 3, noise(step, 100)) }
  }

  expect sent < 1500 * percent_sent
}

test "a trial that stops short of a full window doesn't hold up later ones" {
  var harness = Harness.new(Settings { streams: 2, pages: 5, page_size: 256, window_pages: 5 })
  harness.write(0, noise(0, 1280))
  for step in 0..500 {
    if harness.sender.pages_of(1) == 4 { break }
    harness.write(1, noise(step, 256))
  }

  expect harness.sender.pages_of(1) == 4
  for step in 0..700 { harness.write(0, carousel(step)) }
  expect harness.link.size < 20
}

test "a trial that takes the whole pool doesn't hold up later ones" {
  var harness = Harness.new(Settings { streams: 2, pages: 5, page_size: 256, window_pages: 8 })
  harness.write(0, noise(0, 1280))
  for step in 0..100 { harness.write(1, noise(step, 1280)) }
  expect harness.sender.pages_of(1) == 5
  for step in 0..700 { harness.write(0, carousel(step)) }
  expect harness.link.size < 20
}

test "a stream gets its trial beside short connections that each fill the pool" {
  var harness = Harness.new(four_pages)
  var most_pages = 0, smallest = 100
  for step in 0..200 {
    harness.close(1)
    for _ in 0..4 { harness.write(1, noise(step, 200)) }
    for packet in 0..3 { harness.write(0, carousel(3 * step + packet)) }
    most_pages = max(most_pages, harness.sender.pages_of(0) else panic("stream 0 exists"))
    smallest = min(smallest, harness.link.size)
  }

  expect most_pages == 4
  expect smallest < 20
}

test "two trials that don't both fit in the pool don't pass pages back and forth" {
  var harness = Harness.new(Settings { streams: 3, pages: 4, page_size: 64, window_pages: 4 })

  // Streams 1 and 2 are refused, and then wait in silence until both have been granted a trial.
  harness.write(0, noise(0, 256))
  for stream in [1, 2] { harness.write(stream, "refused") }
  for step in 0..80 { harness.write(0, noise(step, 256)) }

  var moves = 0
  for step in 0..40 {
    frames = harness.write(1 + step % 2, noise(step, 64))
    moves += frames[0].sources.count(source => source >= 2)
  }

  // Each takes two pages from stream 0, and then stream 1 takes the other two from stream 2. When
  // their protection ends, stream 2 takes back its equal share of one.
  expect moves == 7 and harness.pages() == [0, 3, 1]
}
