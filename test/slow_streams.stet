// Measures what floors save for slow streams that repeat themselves, beside busy encrypted ones.

import manystreams { Compressor, Settings, UnknownStream }
import random
import ./rig { Link, Loop, Tally, check_saving }

const streams = 1000
const slow_streams = 100
const packets = 600_000
const packet_size = 1000
const loop_length = 3000

fn main() {
  try_own_floors()
  try_default_floor()
}

fn try_own_floors() {
  settings = Settings { streams, pages: 2000 }
  var sender = Compressor.new(settings), link = List<u8>()
  for stream in 0..slow_streams {
    sender.set_limits(stream, 3, settings.window_pages, edit link)
  }

  saved = percent_saved(Link.around(sender, settings), (_, _, _) => {})
  check_saving("slow streams with their own floors", saved, 98.0)
}

// The link also has to be that of a sender whose streams were all set by hand.
fn try_default_floor() {
  settings = Settings { streams, pages: 3000 }
  var by_hand = Compressor.new(settings), link = List<u8>()
  for stream in 0..streams { by_hand.set_limits(stream, 2, 16, edit link) }

  sender = Compressor.with_default_limits(settings, 2, 16)
  saved = percent_saved(Link.around(sender, settings), (stream, packet, sent) => {
    by_hand.write(stream, packet, edit link)
    if link != sent { panic("the two links differ") }
    link.clear()
  })

  check_saving("slow streams with a default floor", saved, 90.0)
}

// Returns what the slow streams save in the second half of a run. `watch` is given each packet's
// stream, its bytes, and what was sent for it.
fn percent_saved(take link: Link, watch: fn(Int, [u8], [u8]) fails UnknownStream) -> F64 {
  var rng = random.new(1), tally = Tally.new()
  var loops = List.filled_by(slow_streams, _ => Loop.new(edit rng, loop_length))
  for number in 0..packets {
    is_slow = rng.below(100) == 0
    stream = if is_slow {
      rng.below(slow_streams)
    } else {
      slow_streams + rng.below(streams - slow_streams)
    }

    packet = if is_slow { loops[stream].next(packet_size) } else { rng.bytes(packet_size) }
    sent = link.send(stream, packet)
    watch(stream, packet, link.wire)
    if is_slow and number >= packets / 2 { tally.add(packet_size, sent) }
  }

  tally.percent_saved()
}
