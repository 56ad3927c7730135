import ./probes { distance_between }

const roomy = Settings { streams: 2, pages: 7, page_size: 8192, window_pages: 7 }

test parent_of {
  1 => 0
  2 => 0
  3 => 1
  4 => 0
  7 => 3
}

// Adds a payload that has twenty words, and returns the distance that was offered for each.
fn Index.add_words(edit self, stream: Size) -> List<u16> {
  @select(stream)
  distances = List.filled_by(20, at => {
    (slot, entry) = @layout.probe(concat([List.filled(at, u8(0)), u32(at + 1).le_bytes()]), at)
    u16.of(distance_between(entry, replace(edit @entries[slot], entry))) else 0
  })

  @advance(stream, 100)
  distances
}

test "a stream's latest entries survive as it grows and shrinks" {
  var index = Index.new(roomy)
  index.advance(0, each(0, 65_000))  // The second makes the positions wrap around.
  _ = index.add_words(0)
  for step in 0..13 {
    if step < 7 { index.grow(0) } else { index.shrink(0) }
    expect index.add_words(0) == List.filled(20, u16(100))
  }
}

test "a table says nothing about the stream that had it before" {
  var used = Index.new(Settings { ..roomy, pages: 1 }), fresh = Index.new(roomy)
  has_table = each(true, false)
  used.advance(0, 500)
  _ = used.add_words(0)
  if has_table { used.grow(0) }
  used.release(0)
  used.select(1)
  if has_table { used.grow(1) }
  expect used.add_words(1) == fresh.add_words(1)
}
