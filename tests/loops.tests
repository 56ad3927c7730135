import manystreams { Compressor, Settings }
import random

// The newest page may be nearly empty, so a loop is only sure to fit in the others.
test "a loop that fits the window is found in large writes, whatever their size" (seed: u32) {
  var rng = random.new(seed)
  page_size = 512 << rng.below(4)
  settings = Settings { streams: 1, pages: 16, page_size }
  write_size = if rng.chance(0.5) { 1024 << rng.below(5) } else { 1024 + rng.below(20_000) }
  for _ in 0..10 {
    lap = rng.bytes(1 + rng.below(15 * page_size))
    laps = lap.repeat(write_size / lap.size + 2)
    writes = 2 * lap.size / write_size + 20
    var sender = Compressor.new(settings), link = List<u8>()
    for number in 0..writes {
      if number == writes - 10 { link.clear() }
      sender.write(0, laps[number * write_size % lap.size..][..write_size], edit link)
    }

    expect link.size < 10 * write_size / 2
  }
}
