const small = Settings { streams: 3, pages: 2, page_size: 64, window_pages: 1 }
const small_header: List<u8> = ['M', 'S', 'M', 1, 3, 0, 0, 0, 2, 0, 0, 0, 64, 0, 1, 0]

// Stream 0 sends six literals, and keeps them in a free page.
const secret: List<u8> = [0, 6, 0x60, 's', 'e', 'c', 'r', 'e', 't', 1]

fn link_of(bodies: [List<u8>]) -> List<u8> {
  var link = copy small_header
  for body in bodies {
    link.put_le16(u16(body.size))
    link.extend(body)
  }

  link
}

fn transcript(link: [u8], piece_size: Int = 1000) -> Text {
  var receiver = Decompressor.new(small), text = ""
  for piece in link.chunks(piece_size) {
    receiver.feed(piece, (stream, event) => match event {
      :bytes(bytes) => text.add("{stream}:{bytes.utf8_lossy()} ")
      :closed => text.add("{stream} closed ")
    })
  }

  receiver.finish()
  text
}

fn sample() -> List<u8> {
  link_of([
    secret,
    [1, 8, 0x22, 'a', 'b', 2, 0, 1],
    [0, 8, 0x12, '!', 7, 0, 0x10, '?'],
    [2, 21, 0x1f, 'z', 1, 0, 1, 2],
    [1, 0],
  ])
}

test "the format, worked by hand and cut into pieces of every size" {
  expect transcript(sample(), each(1..70))
    == "0:secret 1:abababab 0:!secret? 2:{"z".repeat(21)} 1 closed "
}

test "a link that ends inside a frame is reported" {
  link = link_of([secret])
  for size in 0..link.size {
    if size is 0 | 16 {
      expect transcript(link[..size]) == ""
    } else {
      expect transcript(link[..size]) fails :truncated
    }
  }
}

test "a stream can't read what's left in a page that it has inherited" {
  robbed: List<List<u8>> = [secret, [1, 1, 0x10, 'x', 2]]
  freed: List<List<u8>> = [secret, [0, 0], [1, 1, 0x10, 'x', 1]]
  start = each(robbed, freed)
  for distance in 0..=255 {
    link = link_of(start + [[1, 4, 0x00, u8(distance), 0]])
    if distance == 1 {
      expect transcript(link).ends_with("1:x 1:xxxx ")
    } else {
      expect transcript(link) fails :bad_distance
    }
  }
}

test "a stream can't read a page that it has lost, or one from before it was closed" {
  peek: List<u8> = [0, 4, 0x00, 6, 0]
  expect transcript(link_of([secret, peek])) == "0:secret 0:secr "
  expect transcript(link_of([secret, [1, 1, 0x10, 'x', 2], peek])) fails :bad_distance
  expect transcript(link_of([secret, [0, 0], peek])) fails :bad_distance
}

test "a frame that frees a page delivers nothing, and the page can't be read but can be reused" {
  freed: List<List<u8>> = [secret, [1, 1, 0x10, 'x', 1], [0, 0, 1]]
  expect transcript(link_of(freed + [[2, 1, 0x10, 'y', 1]]), each(1..50)) == "0:secret 1:x 2:y "
  expect transcript(link_of(freed + [[0, 4, 0x00, 6, 0, 0]])) fails :bad_distance
}

test "a frame can't free pages that its stream doesn't hold" {
  expect transcript(link_of([secret, [0, 0, 2]])) fails :bad_page_move
  expect transcript(link_of([secret, [1, 0, 1]])) fails :bad_page_move
  expect transcript(link_of([secret, [0, 0, 1], [0, 0, 1]])) fails :bad_page_move
  expect transcript(link_of([secret, [0, 0, 0x81, 0x80, 0x80, 0x80, 0x10]])) fails :bad_page_move
}

test "impossible page moves are refused" {
  // The pool is empty.
  expect transcript(link_of([
    secret,
    [1, 1, 0x10, 'x', 1],
    [2, 1, 0x10, 'x', 1],
  ])) fails :bad_page_move

  // The giver is the taker, has no pages or doesn't exist.
  expect transcript(link_of([secret, [1, 1, 0x10, 'x', each(3, 4, 5)]])) fails :bad_page_move

  // The window is at its limit.
  expect transcript(link_of([secret, [0, 60, 0x0f, 1, 0, 41, 1]])) fails :bad_page_move
}

test "frames whose sizes don't add up are refused" {
  bodies: List<List<u8>> = [
    [],
    [0, 0, 0],
    [0, 0, 1, 0],
    [0, 0, 0x81],
    [0, 0x81, 0x80, 0x01],
    [0, 1, 0xf0, 0xff, 0xff, 0xff, 0xff, 0xff, 0xff, 0xff, 0xff, 0x7f],
    [0, 1, 0x20, 'a', 'b', 0],
    [0, 3, 0x30, 'a'],
    [0, 4, 0x10, 'a', 1, 0, 0],
    [0, 1, 0x10, 'a'],
    List.filled(wire.max_frame_size, u8(0)),
  ]

  for body in bodies { expect transcript(link_of([body])) fails :bad_frame }
  expect transcript(link_of([[3, 0]])) fails :unknown_stream
}

test "the header has to match" {
  expect transcript("GET / HTTP/1.1\r\n") fails :unknown_format
  expect transcript(wire.header(Settings { ..small, pages: 3 })) fails :other_settings
}

test "nothing is delivered after a failure" {
  var receiver = Decompressor.new(small), events = 0
  expect receiver.feed(link_of([[3, 0]]), (_, _) => { events += 1 }) fails :unknown_stream
  expect receiver.feed([2, 0, 0, 0], (_, _) => { events += 1 }) fails :unknown_stream
  expect receiver.finish() fails :unknown_stream
  expect events == 0 and receiver.pages_of(3) is none
}

test "no change to one byte causes a panic, or an answer that depends on the cuts" {
  for at in 0..sample().size {
    var link = sample()
    for byte in 0..=255 {
      link[at] = u8(byte)
      expect (transcript(link) catch e { "{e}" }) == (transcript(link, 1) catch e { "{e}" })
    }
  }
}
