import manystreams { Compressor, Decompressor, Settings }

fn main() {
  settings = Settings { streams: 10_000, pages: 20_000 }
  var sender = Compressor.new(settings), receiver = Decompressor.new(settings)

  var link = List<u8>()
  sender.write(7, "meter 12 reads 230 volts", edit link)
  sender.write(4096, "GET /index.html", edit link)
  sender.write(7, "meter 12 reads 231 volts", edit link)
  sender.close(7, edit link)

  // The link's bytes may arrive in pieces of any size.
  for piece in link.chunks(10) {
    receiver.feed(piece, (stream, event) => match event {
      :bytes(bytes) => Console.print("{stream}: {bytes.utf8_lossy()}")
      :closed => Console.print("{stream} closed")
    })
  }

  receiver.finish()
}
