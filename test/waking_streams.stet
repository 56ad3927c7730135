// Measures what useful streams keep when many encrypted ones wake after a long silence.

import manystreams { Settings }
import random
import ./rig { Link, Loop, Tally, check_saving }

const settings = Settings { streams: 1000, pages: 1600 }
const useful_streams = 100
const packet_size = 1000

// The streams that have loops, which send in turn.
type Useful { loops: List<Loop>, turn: Size = 0 }

fn Useful.send_next(edit self, edit link: Link) -> ignorable Size {
  stream = replace(edit @turn, (@turn + 1) % useful_streams)
  link.send(stream, @loops[stream].next(packet_size))
}

fn main() {
  var link = Link.new(settings), rng = random.new(1), tally = Tally.new()
  var useful = Useful { loops: List.filled_by(useful_streams, _ => Loop.new(edit rng, 30_000)) }
  for _ in 0..33_000 { useful.send_next(edit link) }
  for stream in useful_streams..settings.streams { link.send(stream, rng.bytes(100)) }

  // This is 400 rounds.
  for _ in 0..1_310_800 { useful.send_next(edit link) }

  for stream in useful_streams..settings.streams {
    for _ in 0..32 {
      link.send(stream, rng.bytes(packet_size))
      tally.add(packet_size, useful.send_next(edit link))
    }
  }

  var kept = 0
  for stream in 0..useful_streams {
    kept += (link.sender.pages_of(stream) else panic("the settings have this stream"))
  }

  Console.print("the loops kept {kept} pages, and 1300 are needed")
  check_saving("loops beside streams that wake", tally.percent_saved(), 75.0)
  if kept < 1300 { panic("too few pages were kept") }
}
