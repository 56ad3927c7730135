const small = Settings { streams: 3, pages: 4, page_size: 64, window_pages: 3 }

type Stream = Int where 0 <= it < 3
type Step = grow(Stream, u8) | slide(Stream, u8) | rob(Stream, u8, Stream) | release(Stream)

fn Pool.write(edit self, stream: Size, payload: [u8], wanted: Source) {
  @load(stream, payload)
  var done = 0
  while done < payload.size {
    if @needs_page(stream) {
      @start_page(stream, if @can_supply(stream, wanted) { wanted } else { :own })
    }

    done += @keep_piece(stream, :in_work_area(payload.size), done)
  }
}

fn Pool.read_window(edit self, stream: Size) -> List<u8> {
  @select(stream)
  List.filled_by(@window.size, position => @bytes[@window.locate(position).0])
}

test "each window is the end of what its own stream wrote" (steps: List<Step>) {
  var pool = Pool.new(small), written = List.filled(3, List<u8>())
  for step in steps {
    (stream, size, source) = match step {
      :grow(writer, count) => (writer, count, Source.free)
      :slide(writer, count) => (writer, count, Source.own)
      :rob(writer, count, giver) => (writer, count, Source.taken_from(giver))
      :release(closed) => {
        pool.release(closed)
        written[closed].clear()
        (closed, u8(0), Source.own)
      }
    }

    // No two streams have a byte value in common.
    payload = List.filled_by(size, i => u8(stream * 83 + (written[stream].size + i) % 83))
    pool.write(stream, payload, source)
    written[stream].extend(payload)
    for other, bytes in written {
      window = pool.read_window(other)
      expect bytes.ends_with(window) and window.size.ceil_div(64) == pool.pages_of(other)
    }

    expect pool.free_pages() + pool.pages_of(0) + pool.pages_of(1) + pool.pages_of(2) == 4
  }
}

test "a window stops growing at its limit, and loses its oldest page when robbed" {
  var pool = Pool.new(small)
  payload = List.filled_by(250, i => u8(i))
  pool.write(0, payload, :free)
  expect pool.read_window(0) == payload[64..]
  pool.write(1, "new", :taken_from(0))
  expect pool.read_window(0) == payload[128..]
  expect pool.read_window(1) == "new"
}
