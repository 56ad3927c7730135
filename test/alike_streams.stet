// Measures what the shared pool saves when every connection goes round a loop of the same length.

import manystreams { Settings }
import random
import ./rig { Link, Loop, Tally, check_saving }

const streams = 100
const packets = 200_000
const packet_size = 1000
const loop_length = 6000
const mean_packets_per_connection = 200

// Returns what's saved in the second half of a run.
fn percent_saved(pages: Int) -> F64 {
  var link = Link.new(Settings { streams, pages }), rng = random.new(1), tally = Tally.new()
  var loops = List.filled_by(streams, _ => Loop.new(edit rng, loop_length))
  for number in 0..packets {
    stream = rng.below(streams)
    sent = link.send(stream, loops[stream].next(packet_size))
    if number >= packets / 2 { tally.add(packet_size, sent) }
    if rng.below(mean_packets_per_connection) == 0 {
      link.close(stream)
      loops[stream] = Loop.new(edit rng, loop_length)
    }
  }

  tally.percent_saved()
}

fn main() {
  check_saving("twice the pool that they need", percent_saved(800), 92.0)
  check_saving("just the pool that they need", percent_saved(400), 57.0)
}
