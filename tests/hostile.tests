// Feeds the receiver what no real sender would send. The proofs hold it to link/format.stet, and
// these tests would notice if that were itself too lax.

import codec
import leb128
import manystreams { Compressor, Decompressor, Settings }
import random { Rng }
import ./plain
import ./samples { chatter }

const small = Settings { streams: 3, pages: 4, page_size: 64, window_pages: 3 }

// A frame that may well be invalid. Its literals are all `letter`, and its matches reach anywhere.
fn wild_frame(edit rng: Rng, stream: Int, letter: u8, has_free_page: Bool) -> List<u8> {
  var sequences = List<u8>(), size = 0
  for _ in 0..rng.below(3) {
    (literals, length) = (rng.below(15), 4 + rng.below(1 << rng.below(8)))
    sequences.push(u8(literals * 16 + min(length - 4, 15)))
    sequences.grow_by(literals, letter)
    sequences.put_le16(u16(rng.below(1 << rng.below(9))))
    if length >= 19 { leb128.put(edit sequences, u64(length - 19)) }
    size += literals + length
  }

  var body: List<u8> = [u8(stream)]
  leb128.put(edit body, u64(size + 1))
  body += concat([sequences, [0x10, letter]])
  for _ in 0..rng.below(3) {
    body.push(u8(rng.below(if has_free_page { 2 } else { 5 })))
  }

  concat([u16(body.size).le_bytes(), body])
}

fn all_pages(receiver: Decompressor) -> Int {
  receiver.free_pages() + [0, 1, 2].filter_map(stream => receiver.pages_of(stream)).sum()
}

test "a hostile sender can't make a stream copy another's bytes, or its own from before a close" (
  seed: u32,
) {
  var rng = random.new(seed), receiver = Decompressor.new(small), model = plain.Receiver.new(small)
  header: List<u8> = ['M', 'S', 'M', 1, 3, 0, 0, 0, 4, 0, 0, 0, 64, 0, 3, 0]
  receiver.feed(header, (_, _) => {})
  _ = model.read(header)

  // Each stream has a letter of its own, and gets a new one when it's closed.
  var letters: List<u8> = [1, 2, 3], restored = 0
  for _ in 0..600 {
    stream = rng.below(3)
    is_closing = rng.below(60) == 0
    frame: List<u8> = if is_closing {
      [2, 0, u8(stream), 0]
    } else if rng.below(30) == 0 {
      [3, 0, u8(stream), 0, u8(rng.below(5))]
    } else {
      wild_frame(edit rng, stream, letters[stream], receiver.free_pages() > 0)
    }

    // A frame that's refused ends the link, so each is tried on a copy.
    var trial = copy receiver, payload = List<u8>()
    trial.feed(frame, (_, event) => if event is :bytes(bytes) { payload.extend(bytes) }) catch _ {
      expect payload.is_empty() and not is_closing
      continue
    }

    expect payload.all(byte => byte == letters[stream]) and all_pages(trial) == small.pages
    expect model.read(frame)[0].payload == payload
    expect trial.pages_of(stream) == model.windows[stream].size
    if is_closing { letters[stream] += 3 }
    restored += payload.size
    receiver = trial
  }

  expect restored > small.pool_size()
}

// The events, and then how the link ended.
fn transcript(link: [u8], piece_size: Int) -> List<Text> {
  var receiver = Decompressor.new(small), lines = List<Text>()
  {
    for piece in link.chunks(piece_size) {
      receiver.feed(piece, (stream, event) => match event {
        :bytes(bytes) => lines.push("{stream}: {codec.hex(bytes)}")
        :closed => lines.push("{stream} closed")
      })
    }

    receiver.finish()
  } catch damage {
    lines.push("{damage}")
  }

  expect all_pages(receiver) == small.pages
  lines
}

test "no damage to a real link causes a panic, or an answer that depends on the cuts" (seed: u32) {
  var rng = random.new(seed), sender = Compressor.new(small), link = List<u8>()
  for step in 0..20 {
    sender.write(rng.below(3), chatter(step, 1 + rng.below(300)), edit link)
  }

  for _ in 0..30 {
    var damaged = copy link
    for _ in 0..=rng.below(4) {
      (at, size) = (16 + rng.below(damaged.size - 32), 1 + rng.below(12))
      match rng.below(4) {
        0 => damaged[at] ^= u8(1 << rng.below(8))
        1 => damaged[at..at + size].fill([u8(0), 0x80, 0xff][rng.below(3)])
        2 => damaged.copy_items(rng.below(damaged.size - size), at, size)
        else => damaged.remove_range(at, at + size)
      }
    }

    expect transcript(damaged, damaged.size) == transcript(damaged, 1 + rng.below(50))
  }
}
