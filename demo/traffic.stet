// Makes up a gateway's traffic. The same number of streams always gives the same packets.

import random { Rng }

pub table Kind | percent: Int | max_packet: Int {
  encrypted    | 70           | 1400  // No history helps.
  telemetry    | 15           | 300  // A little history helps a lot.
  web          | 10           | 1400  // Every page helps a little more.
  carousel     | 5            | 1400  // It repeats every 6 to 24 KB, so only a window that long helps.
}

pub data Packet { stream: Size, kind: Kind, bytes: List<u8>, is_last: Bool }

const corpus_size = 1 << 22
const mean_packets_per_flow = 2000

// A flow goes round and round its own stretch of its kind's corpus.
type Flow { start: Size, size: Size, at: Size = 0 }

pub type Traffic { rng: Rng, corpora: List<List<u8>>, flows: List<Flow> }

pub fn kind_of(stream: Size) -> Kind {
  var share = stream % 100
  for kind in Kind.all {
    if share < kind.percent { return kind }
    share -= kind.percent
  }

  panic("the percentages add up to 100")
}

pub fn Traffic.new(streams: Size) -> Traffic {
  var rng = random.new(1)
  corpora = Kind.all.map(kind => make_corpus(edit rng, kind))
  flows = List.filled_by(streams, stream => new_flow(edit rng, kind_of(stream)))
  Traffic { rng, corpora, flows }
}

pub fn Traffic.next(edit self) -> Packet {
  // A tenth of the streams send over half of the packets.
  stream = @rng.below(if @rng.chance(0.5) { @flows.size.ceil_div(10) } else { @flows.size })
  kind = kind_of(stream)
  edit flow = @flows[stream]
  size = min(kind.max_packet - @rng.below(kind.max_packet / 2), flow.size - flow.at)
  bytes = copy @corpora[Int(kind)][flow.start + flow.at..][..size]
  flow.at = (flow.at + size) % flow.size
  is_last = @rng.below(mean_packets_per_flow) == 0
  if is_last { flow = new_flow(edit @rng, kind) }
  Packet { stream, kind, bytes, is_last }
}

fn new_flow(edit rng: Rng, kind: Kind) -> Flow {
  size = if kind is :carousel { 6000 + rng.below(18_000) } else { corpus_size / 2 }
  Flow { start: rng.below(corpus_size - size), size }
}

fn make_corpus(edit rng: Rng, kind: Kind) -> List<u8> {
  if kind is :encrypted | :carousel { return rng.bytes(corpus_size) }
  paths = List.filled_by(1024, _ => "/assets/{rng.next().hex(16)}/{rng.next().to_radix(36)}")
  var text = ""
  while text.size < corpus_size {
    if kind is :telemetry {
      text.add("\{\"sensor\":\"meter-{rng.below(8)}\",\"volts\":{225 + rng.below(10)},")
      text.add("\"watts\":{rng.below(4000)},\"status\":\"normal\"}\n")
    } else {
      path = paths[rng.below(8 << rng.below(8))]
      text.add("GET {path} HTTP/1.1\r\nRange: bytes={rng.below(100_000)}-\r\n\r\n")
    }
  }

  text.into_bytes()
}
