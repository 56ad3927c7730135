// Measures what floors save for slow streams that repeat themselves, beside busy encrypted ones.

import manystreams { Compressor, Decompressor, Settings }
import random

const settings = Settings { streams: 1000, pages: 2000 }
const slow_streams = 100
const packets = 600_000
const packet_size = 1000
const packets_per_loop = 3

fn main() {
  var sender = Compressor.new(settings), receiver = Decompressor.new(settings)
  var rng = random.new(1), link = List<u8>(), input = 0, output = 0

  // Each slow stream's packets, with the one that it last sent first.
  var loops = List.filled_by(slow_streams, _ => {
    List.filled_by(packets_per_loop, _ => rng.bytes(packet_size))
  })

  for stream in 0..slow_streams {
    sender.set_limits(stream, 3, settings.window_pages, edit link)
  }

  for number in 0..packets {
    is_slow = rng.below(100) == 0
    stream = if is_slow {
      rng.below(slow_streams)
    } else {
      slow_streams + rng.below(settings.streams - slow_streams)
    }

    if is_slow { loops[stream].rotate_left(1) }
    packet = if is_slow { copy loops[stream][0] } else { rng.bytes(packet_size) }
    link.clear()
    sender.write(stream, packet, edit link)

    var is_restored = false
    receiver.feed(link, (named, event) => {
      is_restored = named == stream and event is :bytes(bytes) and bytes == packet
    })

    if not is_restored { panic("a packet was changed or lost") }
    if is_slow and number >= packets / 2 {
      input += packet_size
      output += link.size
    }
  }

  saved = 100.0 * F64(input - output) / F64(input)
  Console.print("slow streams: {saved.to_fixed(2)}% saved, and 98% is needed")
  if saved < 98.0 { panic("too little was saved") }
}
