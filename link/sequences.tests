import leb128
import ../settings { Settings }

const small = Settings { streams: 2, pages: 4, page_size: 64, window_pages: 3 }

fn write(edit pool: Pool, stream: Size, payload: [u8]) {
  var done = 0
  while done < payload.size {
    if pool.needs_page(stream) {
      pool.start_page(stream, if pool.can_supply(stream, :free) { :free } else { :own })
    }

    done += pool.keep_piece(stream, :outside(payload), done)
  }
}

test "a match agrees with copying a byte at a time, from every distance" {
  var pool = Pool.new(small), restorer = Restorer.new()

  // Stream 0 gets the pool's last page, which is just before the work area.
  write(edit pool, 1, "other")
  write(edit pool, 0, List.filled_by(each(130, 190, 192, 200), i => u8(i)))
  pool.select(0)
  history = List.filled_by(pool.window.size, at => pool.bytes[pool.window.locate(at).0])
  for distance in 1..=history.size + 3 {
    for length in [4, 18, 19, 31, 32, 33, 63, 64, 65, 146, 147, 300] {
      var expected = history + "abc".bytes
      for _ in 0..length { expected.push(expected[expected.size - distance]) }

      var frame = concat([[u8(0x30 + min(length - 4, 15))], "abc", u16(distance).le_bytes()])
      if length >= 19 { leb128.put(edit frame, u64(length - 19)) }
      input = frame + List.filled(overrun, u8(0xff))
      expect restorer.restore(edit pool, 0, input, frame.size, 0, 3 + length) == frame.size
      expect pool.work_area()[..3 + length] == expected[history.size..]
    }
  }
}
