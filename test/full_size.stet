// Sends ten thousand streams through a pool that's far too small for them, cuts the link into
// pieces that ignore its frames, and checks every byte and every stream's pages at the far end.

import manystreams { Compressor, Decompressor, Settings }
import ../demo/traffic { Traffic, kind_of }

const settings = Settings { streams: 10_000, pages: 4000 }

fn check(holds: Bool, rule: Str) {
  if not holds { panic("it isn't true that {rule}") }
}

fn main() {
  var sender = Compressor.new(settings), receiver = Decompressor.new(settings)
  var source = Traffic.new(settings.streams)
  for _ in 0..3000 {
    packets = List.filled_by(100, _ => source.next())
    var link = List<u8>(), restored = 0
    for packet in packets {
      sender.write(packet.stream, packet.bytes, edit link)
      if packet.is_last { sender.close(packet.stream, edit link) }
    }

    for piece in link.chunks(1460) {
      receiver.feed(piece, (stream, event) => if event is :bytes(bytes) {
        check(
          stream == packets[restored].stream and bytes == packets[restored].bytes,
          "packets are unchanged",
        )
        restored += 1
      })
    }

    check(restored == packets.size, "every packet arrives")
  }

  var held = 0, wasted = 0
  for stream in 0..settings.streams {
    pages = sender.pages_of(stream) else panic("the settings have this stream")
    check(receiver.pages_of(stream) == pages, "both ends agree")
    held += pages
    if kind_of(stream) is :encrypted { wasted += pages }
  }

  check(held + receiver.free_pages() == settings.pages, "every page is held or free")
  check(
    wasted < settings.pages / 5,
    "the 70% of streams that can't gain hold under 20% of the pages",
  )
}
