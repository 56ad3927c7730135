import manystreams { Settings }
import random
import ./harness { Harness }
import ./samples { noise }

test "every stream that goes on sending gets a trial, even behind a much busier one" {
  var harness = Harness.new(Settings { streams: 8, pages: 8, page_size: 64, window_pages: 3 })
  var had_trial = Set<Int>()
  for step in 0..2000 {
    stream = if step % 4 == 0 { step / 4 % 8 } else { 0 }
    had_full_window = harness.sender.pages_of(stream) == 3
    harness.write(stream, noise(step, 192))
    if step >= 32 and not had_full_window and harness.sender.pages_of(stream) == 3 {
      had_trial.add(stream)
    }
  }

  expect had_trial.size == 8
}

// A round is 8,192 bytes, and its ration is one trial. An equal share is none.
const settings = Settings { streams: 33, pages: 32, page_size: 256, window_pages: 32 }
const rivals = 3

// A stream with a page only asks for another as each fills, so they differ by more than a page.
test "the stream that sent the most bytes has the first trial, however its packets were cut" (
  seed: u32,
) {
  var rng = random.new(seed), harness = Harness.new(settings)
  busiest = rng.below(rivals)

  // Some start with a page. Another stream takes the rest, and all are protected for the next
  // round.
  for rival in 0..rivals {
    if rng.chance(0.5) { harness.write(rival, "x") }
  }

  harness.set_ceiling(rivals, harness.sender.free_pages())
  harness.write(rivals, rng.bytes(8192))

  for rival in 0..rivals {
    size = if rival == busiest { 1500 } else { rng.below(1000) }
    for packet in rng.bytes(size).chunks(4 << rng.below(10)) { harness.write(rival, packet) }
  }

  harness.write(rivals, rng.bytes(8192))

  // Only a trial gives noise a second page.
  for rival in 0..rivals {
    var later = copy harness
    later.write(rival, rng.bytes(1024))
    expect (later.pages()[rival] > 1) == (rival == busiest)
  }
}
