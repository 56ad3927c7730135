// The link's format. Fixed-size numbers are little-endian, and a varint is unsigned LEB128.
//
// The link starts with a header:
//
//   4 bytes    "MSM", and the version, which is 1
//   4+4 bytes  the numbers of streams and of pages
//   2+2 bytes  the size of a page, and the most pages in a window
//
// The rest is frames:
//
//   2 bytes    the size of the rest of the frame
//   varint     the stream
//   varint     the size of the payload
//   sequences  until they add up to the payload
//   varints    a source for each new page that the payload then needs to join the window: 0 for the
//              stream's own oldest page, 1 for a free page, or 2 + n for stream n's oldest page
//
// A frame with no payload has a size of 0, and no sequences or sources. If it ends there, it closes
// the stream and frees its pages. Otherwise the stream stays open, and the frame ends with:
//
//   varint     how many of the stream's oldest pages to free, from 1 to all that it holds
//
// A sequence is some literal bytes and then a match, unless the literals complete the payload:
//
//   1 byte     the number of literals in the high four bits, and the match's length - 4 in the low
//   varint     more literals, only if their four bits are 15
//   bytes      the literals
//   2 bytes    how far back the match starts, in the stream's window and the payload so far
//   varint     more length, only if its four bits are 15

import leb128
import ../memory/sameness { are_same }
import ../memory/source { Source }
import ../memory/steps { overrun }
import ../settings { Settings, max_payload_size, min_page_size }
import ./damaged { Damaged }
import ./encoding
import ./format { varint_at }

pub const magic: [u8; 4] = ['M', 'S', 'M', 1]
pub const header_size = 16
pub const prefix_size = 2
pub const min_match = 4

// The bytes that a short match takes on the link.
pub const match_cost = 3

// The four bits that say that a varint follows.
pub const escape = 15

// A sequence only outgrows its bytes if it has over 128 literals, and then by one for each 128.
// The last may grow by three more.
pub const max_sequences_size = max_payload_size + max_payload_size / 128 + 3

// A source takes at most five bytes.
pub const max_sources_size = 5 * (max_payload_size / min_page_size)

// A frame's size, its stream and the size of its payload.
pub const max_head_size = 13

pub const max_frame_size = max_head_size + max_sequences_size + max_sources_size

pub fn header(settings: Settings) -> [u8; header_size] {
  var bytes = [u8(0); header_size]
  bytes[..4].copy_from(magic)
  bytes.store_le32(4, u32(settings.streams))
  bytes.store_le32(8, u32(settings.pages))
  bytes.store_le16(12, u16(settings.page_size))
  bytes.store_le16(14, u16(settings.window_pages))
  bytes
}

pub fn source_of(code: Size) -> Source {
  if code == 0 { :own } else if code == 1 { :free } else { :taken_from(code - 2) }
}

pub fn code_of(source: Source) -> Int {
  match source {
    :own => 0
    :free => 1
    :taken_from(giver) => 2 + giver
  }
}

pub inline fn read_varint(frame: [u8], edit at: Int) -> Size fails Damaged {
  claim succeeds == (varint_at(frame, old at) is not none)
  claim if succeeds and varint_at(frame, old at) is some(varint) {
    result == varint.value and at == varint.end
  }

  number = leb128.read(frame, edit at) else fail :bad_frame
  Size.of(number) else fail :bad_frame
}

// Whether `code` has been written after the first `start` bytes. What's beyond it may be junk.
pub spec fn has_added(out: [u8], end: Int, before: [u8], start: Int, code: [u8]) -> Bool {
  out.size == before.size
    and end == start + code.size
    and are_same(out, 0, before, 0, start)
    and are_same(out, start, code, 0, code.size)
}

pub inline fn put_varint(edit out: [u8], edit end: Int, number: Size) {
  proved require 0 <= end <= out.size - encoding.varint(number).size
  claim has_added(out, end, old out, old end, encoding.varint(number))

  var left = number
  while left >= 0x80 {
    invariant left >= 0 and old end <= end <= out.size and are_same(out, 0, old out, 0, old end)
    invariant out[old end..end] + leb128.encoding(left) == leb128.encoding(number)
    decreases left

    out[end] = u8.wrap(left) | 0x80
    end += 1
    left >>= 7
  }

  out[end] = u8(left)
  end += 1
}

// Literals are copied a block at a time, so both `bytes` and `out` need `overrun` bytes to spare.
spec fn can_put(out: [u8], end: Int, bytes: [u8], count: Int) -> Bool {
  0 <= count <= max_payload_size
    and max(count, overrun) <= bytes.size
    and 0 <= end <= out.size - 3 - count - overrun
}

// Writes a sequence whose literals are the first `count` of `bytes`.
pub inline fn put_sequence(
  edit out: [u8],
  edit end: Int,
  bytes: [u8],
  count: Int,
  distance: u16,
  length: Int,
) {
  proved require can_put(out, end, bytes, count) and min_match <= length <= max_payload_size
  claim has_added(out, end, old out, old end, encoding.sequence(bytes[..count], distance, length))

  extra = length - min_match
  put_literals(edit out, edit end, bytes, count, min(extra, escape))
  out.store_le16(end, distance)
  end += 2
  if extra >= escape { put_varint(edit out, edit end, extra - escape) }
}

// The same without a branch on the length, for a match whose varint would have only one byte.
pub inline fn put_short_sequence(
  edit out: [u8],
  edit end: Int,
  bytes: [u8],
  count: Int,
  distance: u16,
  length: Int,
) {
  require length < min_match + escape + 0x80
  proved require can_put(out, end, bytes, count) and min_match <= length
  claim has_added(out, end, old out, old end, encoding.sequence(bytes[..count], distance, length))

  extra = length - min_match
  put_literals(edit out, edit end, bytes, count, min(extra, escape))
  out.store_le32(end, u32(distance) | (u32.wrap(extra - escape) <<% 16))
  end += 2 + Int(extra >= escape)
}

// Writes a sequence as far as its literals, which is all of one that ends a payload.
pub inline fn put_literals(
  edit out: [u8],
  edit end: Int,
  bytes: [u8],
  count: Int,
  length_bits: Int = 0,
) {
  proved require can_put(out, end, bytes, count) and 0 <= length_bits <= escape
  claim has_added(
    out,
    end,
    old out,
    old end,
    encoding.literal_count(count, length_bits) + bytes[..count],
  )

  put_literal_count(edit out, edit end, count, length_bits)
  if count <= overrun {
    out[end..end + overrun].copy_from(bytes[..overrun])
  } else {
    out[end..end + count].copy_from(bytes[..count])
  }

  end += count
}

// Writes the part of a sequence that comes before its literals.
pub inline fn put_literal_count(edit out: [u8], edit end: Int, count: Int, length_bits: Int = 0) {
  proved require 0 <= count <= max_payload_size and 0 <= length_bits <= escape
  proved require 0 <= end <= out.size - 3
  claim has_added(out, end, old out, old end, encoding.literal_count(count, length_bits))

  out[end] = u8((min(count, escape) << 4) | length_bits)
  end += 1
  if count >= escape { put_varint(edit out, edit end, count - escape) }
}
