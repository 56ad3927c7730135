// No stream that goes on sending is left without a page for long, whatever the others do.

import manystreams { BadLimits, Compressor, Settings }
import random
import ./samples { noise }

// A stream may have to rest, and then wait for the others' trials. Those get a sixteenth of the
// pool. Each is charged for two rounds of a window when it's granted, and for about as much again
// while it fills its window, which may be the whole pool.
const resting_rounds = 16
const rounds_per_turn = 16 * (2 + 2)

const min_round_bytes_per_stream = 64

// How many bytes may be sent while a stream has no page, if it has this many turns to wait for.
fn patience_for(settings: Settings, turns: Int) -> Int {
  pool_size = settings.pages * settings.page_size
  round_size = max(pool_size, settings.streams * min_round_bytes_per_stream)
  (resting_rounds + turns * rounds_per_turn) * round_size
}

test "no stream that goes on sending is left without a page for long" (seed: u32) {
  var rng = random.new(seed)
  settings = Settings {
    streams: 2 + rng.below(4),
    pages: 1 + rng.below(6),
    page_size: 64,
    window_pages: 1 + rng.below(6),
  }

  patience = patience_for(settings, turns: settings.streams)
  gains = List.filled_by(settings.streams, _ => rng.chance(0.5))
  var sender = Compressor.new(settings), link = List<u8>()
  var last_held = List.filled(settings.streams, 0)
  for sent in 0..3 * patience by 40 {
    stream = rng.below(settings.streams)
    link.clear()
    sender.write(stream, if gains[stream] { noise(stream, 40) } else { rng.bytes(40) }, edit link)
    for other, edit when in last_held {
      if sender.pages_of(other) != 0 { when = sent }
      expect sent - when <= patience
    }
  }
}

// Traffic that's drawn afresh leaves openings by luck. A routine that's repeated may leave none.
test "no routine of writes and closes keeps another stream from the pool" (seed: u32) {
  var rng = random.new(seed)
  pages = 1 + rng.below(4)
  settings = Settings { streams: 2 + rng.below(3), pages, page_size: 64, window_pages: pages }

  // Each turn is a stream, whether it starts a new connection, and how many packets it sends.
  routine = List.filled_by(1 + rng.below(3), _ => {
    (1 + rng.below(settings.streams - 1), rng.chance(0.7), 1 + rng.below(2 * pages))
  })

  // Stream 0 sends as many packets as the rest together. If those are smaller than theirs, it waits
  // for that many times more of their turns.
  own_size = each(1, 40)
  patience = patience_for(settings, turns: settings.streams * 40 / own_size)
  var sender = Compressor.new(settings), link = List<u8>(), sent = 0, last_held = 0
  while sent < 2 * patience {
    link.clear()
    for (stream, is_new, packets) in routine {
      if is_new { sender.close(stream, edit link) }
      for _ in 0..packets { sender.write(stream, noise(stream, 40), edit link) }
      sent += 40 * packets
    }

    for _ in 0..routine.sum(((_, _, packets)) => packets) {
      sender.write(0, noise(0, own_size), edit link)
      sent += own_size
      if sender.pages_of(0) != 0 { last_held = sent }
    }

    expect sent - last_held <= patience
  }
}

// Each connection gets the page that the last one freed, and is closed before its protection ends.
// It's refused too few times to keep a place in the queue, so stream 0 only has to rest, wait for
// the trials that have been granted, and not for a turn behind every other stream.
test "a crowd of short connections can't keep a stream from trying again" (seed: u32) {
  var rng = random.new(seed)
  pages = 1 + rng.below(40)
  settings = Settings {
    streams: pages + 2 + rng.below(40),
    pages,
    page_size: 64,
    window_pages: 1 + rng.below(8),
  }

  lifetimes = List.filled_by(settings.streams, _ => 1 + rng.below(3))
  patience = patience_for(settings, turns: 2)
  var sender = Compressor.new(settings), link = List<u8>(), sent = 0, last_held = 0, turn = 0
  while sent < 3 * patience {
    for stream in 0..settings.streams {
      link.clear()
      if stream != 0 and turn % lifetimes[stream] == 0 { sender.close(stream, edit link) }
      sender.write(stream, rng.bytes(20), edit link)
      sent += 20
    }

    turn += 1
    if sender.pages_of(0) != 0 { last_held = sent }
    expect sent - last_held <= patience
  }
}

test "no floors and ceilings of other streams keep one from trying again" (seed: u32) {
  var rng = random.new(seed)
  settings = Settings {
    streams: 2 + rng.below(4),
    pages: 1 + rng.below(6),
    page_size: 64,
    window_pages: 1 + rng.below(6),
  }

  patience = patience_for(settings, turns: settings.streams)
  writes_per_change = 2 << rng.below(10)
  var sender = Compressor.new(settings), link = List<u8>(), last_held = 0
  for sent in 0..3 * patience by 40 {
    stream = rng.below(settings.streams)
    link.clear()
    if rng.below(writes_per_change) == 0 {
      // Stream 0 has no floor, and its ceiling is never 0.
      ceiling = max(rng.below(settings.window_pages + 1), Int(stream == 0))
      floor = if stream == 0 { 0 } else { rng.below(ceiling + 1) }
      sender.set_limits(stream, floor, ceiling, edit link) catch BadLimits.too_much_promised {}
    }

    sender.write(stream, if stream % 2 == 1 { noise(stream, 40) } else { rng.bytes(40) }, edit link)
    if sender.pages_of(0) != 0 { last_held = sent }
    expect sent - last_held <= patience
  }
}

// A trial of the whole pool for two rounds uses 32 rounds of the ration.
test "five streams take turns at a pool of one page, with the default window" {
  var sender = Compressor.new(Settings { streams: 5, pages: 1, page_size: 64 }), link = List<u8>()
  var last_held = List.filled(5, 0)
  for round in 0..1000 {
    for stream in 0..5 {
      link.clear()
      sender.write(stream, noise(5 * round + stream, 64), edit link)
      if sender.pages_of(stream) != 0 { last_held[stream] = round }
      expect round - last_held[stream] <= resting_rounds + 5 * 32
    }
  }
}
