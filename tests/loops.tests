import manystreams { Compressor, Settings }
import random
import ./samples { noise }

// Whether ten writes save half of their size, after ten more and two laps to find the loop in.
fn is_found(settings: Settings, lap: [u8], write_size: Size) -> Bool {
  laps = lap.repeat(write_size / lap.size + 2)
  writes = 2 * lap.size / write_size + 20
  var sender = Compressor.new(settings), link = List<u8>()
  for number in 0..writes {
    if number == writes - 10 { link.clear() }
    sender.write(0, laps[number * write_size % lap.size..][..write_size], edit link)
  }

  link.size < 10 * write_size / 2
}

// The newest page may be nearly empty, so a loop is only sure to fit in the others.
test "a loop that fits the window is found in large writes, whatever their size" (seed: u32) {
  var rng = random.new(seed)
  page_size = 512 << rng.below(4)
  settings = Settings { streams: 1, pages: 16, page_size }
  write_size = if rng.chance(0.5) { 1024 << rng.below(5) } else { 1024 + rng.below(20_000) }
  for _ in 0..10 {
    expect is_found(settings, rng.bytes(1 + rng.below(15 * page_size)), write_size)
  }
}

// Each write is cut into two frames. Unless the stretch before the first one's match is indexed,
// the second misses, and that goes on for ever.
test "a loop that's found late in one frame is found at once in the next" {
  settings = Settings { streams: 1, pages: 16, page_size: 512 }
  expect is_found(settings, noise(each(0..8), 7290), 20_866)
}
