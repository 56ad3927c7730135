// Checks that a stream with a full window finds its loop in large writes, whatever its length.

import manystreams { Settings }
import random
import ./rig { Link, Loop, Tally }

// Returns what's saved in the second half of 6 MB.
fn percent_saved(length: Size, write_size: Size) -> F64 {
  var link = Link.new(Settings { streams: 1, pages: 16 }), rng = random.new(length)
  var source = Loop.new(edit rng, length), tally = Tally.new()
  writes = 6_000_000 / write_size
  for number in 0..writes {
    sent = link.send(0, source.next(write_size))
    if number >= writes / 2 { tally.add(write_size, sent) }
  }

  tally.percent_saved()
}

fn main() {
  var missed = 0
  for write_size in [16_384, 9000] {
    for length in 1000..=30_000 by 70 {
      if percent_saved(length, write_size) < 90.0 {
        Console.print("a loop of {length} saved under 90% in writes of {write_size}")
        missed += 1
      }
    }
  }

  if missed > 0 { panic("too little was saved") }
}
