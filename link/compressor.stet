// The sending end.

import ../memory/pool { Pool, Source, overrun }
import ../search/index { Index }
import ../search/matcher
import ../settings { Settings, max_payload_size }
import ./wire

pub data UnknownStream { stream: Int }

UnknownStream is Shown {
  fn text(self) -> Text { "the settings have no stream {@stream}" }
}

pub type Compressor { pool: Pool, index: Index, frame: List<u8>, has_sent_header: Bool = false }

// Allocates all the memory that this end will ever use.
pub fn Compressor.new(settings: Settings) -> Compressor {
  Compressor {
    pool: Pool.new(settings),
    index: Index.new(settings),
    frame: List.filled(wire.max_frame_size + overrun, u8(0)),
  }
}

// Compresses a stream's next bytes, and appends the result to `link`. Nothing is held back, so the
// receiver can restore all of them as soon as that arrives.
pub fn Compressor.write(edit self, stream: Int, bytes: [u8], edit link: List<u8>)
    fails UnknownStream {
  if not @has_stream(stream) { fail UnknownStream { stream } }
  for payload in bytes.chunks(max_payload_size) {
    size = @make_frame(stream, payload)
    @send_frame(size, edit link)
  }
}

// Ends a stream and frees its pages at both ends. Its number can then be used for a new stream.
pub fn Compressor.close(edit self, stream: Int, edit link: List<u8>) fails UnknownStream {
  if not @has_stream(stream) { fail UnknownStream { stream } }
  size = @make_closing_frame(stream)
  @send_frame(size, edit link)
}

pub fn Compressor.free_pages(self) -> Size { @pool.free_pages() }

// Returns none if there's no such stream.
pub fn Compressor.pages_of(self, stream: Int) -> Size? {
  if @has_stream(stream) { @pool.pages_of(stream) } else { none }
}

fn Compressor.has_stream(self, stream: Int) -> Bool { 0 <= stream < @pool.settings.streams }

// This and the next two write in `frame`, and return how much of it they've used.
fn Compressor.start_frame(edit self, stream: Size, payload_size: Size) -> Int {
  var end = wire.prefix_size
  wire.put_varint(edit @frame, edit end, stream)
  wire.put_varint(edit @frame, edit end, payload_size)
  end
}

fn Compressor.make_frame(edit self, stream: Size, payload: [u8]) -> Int {
  @pool.select(stream)
  @index.select(stream)
  @pool.work_area()[..payload.size].copy_from(payload)

  var end = @start_frame(stream, payload.size)
  end = matcher.write_sequences(@pool, edit @index, payload.size, edit @frame, end, (_, _) => {})
  @index.advance(stream, payload.size)

  edit index = @index
  edit frame = @frame
  @pool.keep_payload(stream, payload.size, pool => {
    source: Source = if pool.can_supply(stream, :free) { :free } else { :own }
    if source is not :own { index.grow(stream) }
    wire.put_varint(edit frame, edit end, wire.code_of(source))
    source
  })

  end
}

fn Compressor.make_closing_frame(edit self, stream: Size) -> Int {
  @pool.release(stream)
  @index.release(stream)
  @start_frame(stream, 0)
}

fn Compressor.send_frame(edit self, size: Int, edit link: List<u8>) {
  if not replace(edit @has_sent_header, true) { link.extend(wire.header(@pool.settings)) }
  @frame.store_le16(0, u16(size - wire.prefix_size))
  link.extend(@frame[..size])
}
