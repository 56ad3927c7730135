// Times both ends of a link on a gateway's traffic, and checks that every packet is restored. It
// prints a hash of the link, so that two builds can be seen to send the same bytes.

import io
import manystreams { Compressor, Decompressor, Settings }
import random { Rng }
import xxh

const packets_per_batch = 256
const mean_packets_per_flow = 2000
const link_piece_size = 1460
const noise_size = 1 << 22

table Load    | streams: Int | pages: Int | page_size: Int | window_pages: Int | megabytes: Int {
  gateway     | 10_000       | 20_000     | 2048           | 16                | 2000
  tiny        | 2            | 2          | 2048           | 16                | 20
  small_pages | 1000         | 100_000    | 64             | 1024              | 100
  bulk        | 16           | 24         | 32_768         | 2                 | 1000
  sparse      | 1_000_000    | 1000       | 2048           | 16                | 200
}

fn Load.settings(self) -> Settings {
  Settings { streams: @streams, pages: @pages, page_size: @page_size, window_pages: @window_pages }
}

fn Load.packet_size(self, edit rng: Rng) -> Int {
  match self {
    :tiny => 1 + rng.below(16)
    :bulk => 100_000
    :gateway | :small_pages | :sparse => match rng.below(15) {
      0..7 => 64
      7..11 => 576
      else => 1400
    }
  }
}

// Each stream starts at a random place in its source, so there has to be one.
type Source = List<u8> where it.size > 0

type Packet { stream: Size, start: Size, end: Size, is_last: Bool }

// The packets' bytes are copied here, so that they're in the cache as they'd be in a gateway.
type Batch { packets: List<Packet> = [], bytes: List<u8> = [] }

// Even streams read on through the noise from a place of their own, and odd ones through the text.
type Traffic { load: Load, rng: Rng, sources: List<List<u8>>, places: List<Size> }

fn Traffic.new(load: Load, take text: Source) -> Traffic {
  var rng = random.new(1)
  sources: List<List<u8>> = [rng.bytes(noise_size), text]
  places: List<Size> = List.filled_by(load.streams, stream => rng.below(sources[stream % 2].size))
  Traffic { load, rng, sources, places }
}

fn Traffic.refill(edit self, edit batch: Batch) {
  batch.packets.clear()
  batch.bytes.clear()
  for _ in 0..packets_per_batch {
    // A tenth of the streams send over half of the packets.
    stream = @rng.below(if @rng.chance(0.5) { @places.size.ceil_div(10) } else { @places.size })
    source = @sources[stream % 2]
    size = min(@load.packet_size(edit @rng), source.size)
    place = if @places[stream] + size <= source.size { @places[stream] } else { 0 }
    start = batch.bytes.size
    batch.bytes.extend(source[place..place + size])
    is_last = @rng.below(mean_packets_per_flow) == 0
    batch.packets.push(Packet { stream, start, end: start + size, is_last })
    @places[stream] = if is_last { @rng.below(source.size) } else { place + size }
  }
}

fn send(edit sender: Compressor, batch: Batch, edit link: List<u8>) {
  for packet in batch.packets {
    sender.write(packet.stream, batch.bytes[packet.start..packet.end], edit link)
    if packet.is_last { sender.close(packet.stream, edit link) }
  }
}

fn receive(edit receiver: Decompressor, link: [u8], batch: Batch) {
  var count = 0, restored = 0
  for piece in link.chunks(link_piece_size) {
    receiver.feed(piece, (stream, event) => if event is :bytes(bytes) {
      packet = batch.packets[count]
      if stream != packet.stream or bytes != batch.bytes[restored..restored + bytes.size] {
        panic("a packet was changed")
      }

      restored += bytes.size
      count += Int(restored == packet.end)
    })
  }

  if restored != batch.bytes.size { panic("a packet was lost") }
}

fn run(load: Load, take text: Source) {
  var traffic = Traffic.new(load, text), batch = Batch {}, link = List<u8>()
  var input = 0, output = 0, hash: u64 = 0

  var start = Clock.monotonic()
  var sender = Compressor.new(load.settings()), receiver = Decompressor.new(load.settings())
  starting = Clock.monotonic() - start

  var sending = 0s, receiving = 0s
  while input < load.megabytes * 1_000_000 {
    traffic.refill(edit batch)
    link.clear()
    start = Clock.monotonic()
    send(edit sender, batch, edit link)
    sent = Clock.monotonic()
    receive(edit receiver, link, batch)
    receiving += Clock.monotonic() - sent
    sending += sent - start
    input += batch.bytes.size
    output += link.size
    hash = xxh.xxh64(link, hash)
  }

  receiver.finish()
  Console.print("{load.name}: {input} bytes became {output}, with the hash {hash.hex(16)}")
  Log.line("start {starting.ms()} ms, compress {sending.ms()} ms, restore {receiving.ms()} ms")
}

fn main() -> u8 {
  if Env.args() is [name, file] and Load.from_name(name.text()) is some(load) {
    text = Source.of(io.read("{file}")) else {
      Log.line("the text file is empty")
      return 1
    }

    run(load, text)
    return 0
  }

  Log.line("usage: bench gateway|tiny|small_pages|bulk|sparse TEXT_FILE")
  2
}
