import manystreams { Compressor, Settings }
import random { Rng }
import ./harness { Harness }
import ./samples { noise }

// Streams 1 to 3 are granted turns while they're silent, but only if they were refused before that.
test "late turns use their ration and then the spare trial, and the next is put off" {
  var harness = Harness.new(Settings { streams: 9, pages: 8, page_size: 256, window_pages: 8 })
  (were_refused, held) = each((true, [3, 2, 2, 1]), (false, [7, 1, 0, 0]))
  for stream in 1..=3 { harness.set_ceiling(stream, 2) }
  harness.write(0, noise(0, 2048))
  if were_refused {
    for stream in 1..=3 { harness.write(stream, noise(-stream, 10)) }
  }

  for step in 1..=100 { harness.write(0, noise(step, 2048)) }
  for stream in 1..=3 { harness.write(stream, noise(100 + stream, 512)) }
  expect harness.pages()[..4] == held
}

const page_size = 64

// Noise has no bid, and with more streams than pages an equal share is none. So when no page is
// free, only a trial gives a stream of noise a second one.
type Crowd { settings: Settings, sender: Compressor, rng: Rng }

// Stream 0 is only there to make time pass.
fn Crowd.new(settings: Settings, seed: Int) -> Crowd {
  require settings.streams > settings.pages

  var crowd = Crowd { settings, sender: Compressor.new(settings), rng: random.new(seed) }
  var link = List<u8>()
  crowd.sender.set_limits(0, 0, 0, edit link)
  for stream in 1..=settings.pages { _ = crowd.send(stream, 1) }
  crowd
}

// Sends this many pages of noise, and returns whether that showed a trial.
fn Crowd.send(edit self, stream: Int, pages: Int) -> Bool {
  var link = List<u8>()
  before = @pages_of(stream)
  @sender.write(stream, @rng.bytes(pages * page_size), edit link)
  @pages_of(stream) > max(before, 1)
}

fn Crowd.pages_of(self, stream: Int) -> Int { @sender.pages_of(stream) else panic("it's a stream") }

fn Crowd.pass_round(edit self) {
  var link = List<u8>()
  @sender.write(0, List.filled(@settings.streams * page_size, u8(0)), edit link)
}

// Streams wake in any number, at any pace, and more than once. A trial is charged for two rounds of
// a window, from a sixteenth of the pool, and a few may be overdrawn.
test "trials keep to the ration, however long their streams were silent" (seed: u32) {
  var rng = random.new(seed)
  pages = 8 + rng.below(56)
  streams = pages + 20 + rng.below(20)
  window_pages = 2 + rng.below(3)
  var crowd = Crowd.new(Settings { streams, pages, page_size, window_pages }, seed)
  for stream in 1..streams { _ = crowd.send(stream, 1) }
  for _ in 0..2 {
    for _ in 0..rng.below(150) { crowd.pass_round() }

    pauses = rng.chance(0.5)
    var trials = 0, pages_sent = 0
    for stream in 1..1 + rng.below(streams) {
      trials += Int(crowd.send(stream, window_pages))
      pages_sent += window_pages
      if pauses and rng.chance(0.2) {
        crowd.pass_round()
        pages_sent += streams
      }

      rounds = pages_sent / streams + 2
      expect trials <= rounds * pages / (16 * 2 * window_pages) + 4
    }
  }
}

// The order never changes, so if trials just went to the first to ask, the last would get none.
test "streams that all send once in many rounds each get to try again" (seed: u32) {
  var rng = random.new(seed)
  pages = 2 + rng.below(5)
  streams = pages + 2 + rng.below(5)
  var crowd = Crowd.new(Settings { streams, pages, page_size, window_pages: 2 }, seed)
  silence = 20 + rng.below(80)

  // Stream 1 may be busy, and have trials of its own in between.
  has_busy_stream = rng.chance(0.5)
  var waiting = Set.of(List.filled_by(streams - 2, place => place + 2))
  for _ in 0..10 * streams {
    for stream in 2..streams {
      if crowd.send(stream, 2) { _ = waiting.swap_remove(stream) }
    }

    if waiting.is_empty() { break }
    for _ in 0..silence {
      if has_busy_stream { _ = crowd.send(1, 1) }
      crowd.pass_round()
    }
  }

  expect waiting.is_empty()
}
