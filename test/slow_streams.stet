// Measures what floors save for slow streams that repeat themselves, beside busy encrypted ones.

import manystreams { Compressor, Decompressor, Settings, UnknownStream }
import random

const streams = 1000
const slow_streams = 100
const packets = 600_000
const packet_size = 1000
const packets_per_loop = 3

fn main() {
  try_own_floors()
  try_default_floor()
}

fn try_own_floors() {
  settings = Settings { streams, pages: 2000 }
  var sender = Compressor.new(settings), link = List<u8>()
  for stream in 0..slow_streams {
    sender.set_limits(stream, 3, settings.window_pages, edit link)
  }

  report("their own floors", percent_saved(settings, sender, (_, _, _) => {}), needed: 98)
}

// The link also has to be that of a sender whose streams were all set by hand.
fn try_default_floor() {
  settings = Settings { streams, pages: 3000 }
  var by_hand = Compressor.new(settings), link = List<u8>()
  for stream in 0..streams { by_hand.set_limits(stream, 2, 16, edit link) }

  sender = Compressor.with_default_limits(settings, 2, 16)
  saved = percent_saved(settings, sender, (stream, packet, sent) => {
    by_hand.write(stream, packet, edit link)
    if link != sent { panic("the two links differ") }
    link.clear()
  })

  report("a default floor", saved, needed: 90)
}

fn report(label: Str, saved: F64, needed: Int) {
  Console.print("slow streams with {label}: {saved.to_fixed(2)}% saved, and {needed}% is needed")
  if saved < F64(needed) { panic("too little was saved") }
}

// Returns what the slow streams save in the second half of a run. `watch` is given each packet's
// stream, its bytes, and what was sent for it.
fn percent_saved(
  settings: Settings,
  take sender: Compressor,
  watch: fn(Int, [u8], [u8]) fails UnknownStream,
) -> F64 {
  var receiver = Decompressor.new(settings)
  var rng = random.new(1), link = List<u8>(), input = 0, output = 0

  // Each slow stream's packets, with the one that it last sent first.
  var loops = List.filled_by(slow_streams, _ => {
    List.filled_by(packets_per_loop, _ => rng.bytes(packet_size))
  })

  for number in 0..packets {
    is_slow = rng.below(100) == 0
    stream = if is_slow {
      rng.below(slow_streams)
    } else {
      slow_streams + rng.below(streams - slow_streams)
    }

    if is_slow { loops[stream].rotate_left(1) }
    packet = if is_slow { copy loops[stream][0] } else { rng.bytes(packet_size) }
    link.clear()
    sender.write(stream, packet, edit link)
    watch(stream, packet, link)

    var is_restored = false
    receiver.feed(link, (named, event) => {
      is_restored = named == stream and event is :bytes(bytes) and bytes == packet
    })

    if not is_restored { panic("a packet was changed or lost") }
    if is_slow and number >= packets / 2 {
      input += packet_size
      output += link.size
    }
  }

  100.0 * F64(input - output) / F64(input)
}
