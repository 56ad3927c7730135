// Measures what busy streams save beside quieter, encrypted ones that send far more packets.

import manystreams { Settings }
import random
import ./rig { Link, Loop, Tally, check_saving }

const busy_streams = 10
const busy_packets = 18_000
const busy_packet_size = 1400
const calls = 1000
const call_packet_size = 60

fn main() {
  var link = Link.new(Settings { streams: busy_streams + calls, pages: 500 })
  var rng = random.new(1), tally = Tally.new()
  var loops = List.filled_by(busy_streams, _ => Loop.new(edit rng, 13_000))
  for number in 0..5_000_000 / call_packet_size {
    link.send(busy_streams + number % calls, rng.bytes(call_packet_size))
  }

  for number in 0..busy_packets {
    stream = rng.below(busy_streams)
    sent = link.send(stream, loops[stream].next(busy_packet_size))
    if number >= busy_packets / 2 { tally.add(busy_packet_size, sent) }
    for _ in 0..210 {
      link.send(busy_streams + rng.below(calls), rng.bytes(call_packet_size))
    }
  }

  check_saving("loops beside voice calls", tally.percent_saved(), 90.0)
}
