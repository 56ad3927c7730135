// Measures the match that a probe of the index points to.

import masks
import ../link/wire { min_match }
import ../memory/pool { Pool }
import ../memory/sameness { are_same, repeats }
import ../memory/steps { Advance, overrun }
import ../memory/window { PageBits, Span, Window, has_text, span_has_text, span_number }
import ../settings { max_payload_size }

pub const max_distance = 0xffff

// A short match is measured by comparing this many bytes behind the probe, and this many ahead.
pub const behind = 8
pub const ahead = 24

// The selected window and the payload in the work area. What each probe needs is copied out of the
// pool, so that the search can keep it in registers.
pub data View {
  window: read Window,
  bytes: [u8],
  spans: [Span],
  window_size: Size,
  page_bits: PageBits,
  padded: [u8],  // The work area, and the `behind` bytes before it.
}

pub inline fn View.of(pool: Pool) -> View {
  start = pool.window.payload_address - behind
  View {
    window: pool.window,
    bytes: pool.bytes,
    spans: pool.window.spans,
    window_size: pool.window.size,
    page_bits: pool.window.page_bits,
    padded: pool.bytes[start..][..behind + max_payload_size + overrun],
  }
}

pub spec fn View.shows(self, text: [u8]) -> Bool {
  has_text(@bytes, @window, text, text.size)
    and @spans == @window.spans
    and @window_size == @window.size
    and @page_bits == @window.page_bits
    and @padded == @bytes[@window.payload_address - behind..]
}

pub inline fn View.payload(self) -> [u8] { @padded[behind..] }

// A repeat that starts `back` bytes before its probe, and ends `forward` bytes after it.
pub data Match {
  distance: u16,
  back: Int,
  forward: Int,
  from: Int,   // The position that the probe's bytes are copied from.
  span: Span,  // The one that has that position.
  span_number: Int,
}

pub inline fn Match.length(self) -> Int { @back + @forward }

// Whether this is what `compare` finds at a position. It's only true of the text as far as it stays
// inside its span and the payload.
pub spec fn Match.is_compared(self, window: Window, text: [u8], position: Int) -> Bool {
  @from == position - @distance
    and 0 <= @from < position <= text.size - min_match
    and @span == window.span_at(@from)
    and 0 <= @span_number < window.spans.size
    and @from + min_match <= @span.end
    and 0 <= @back <= behind
    and min_match <= @forward <= ahead
    and are_same(
      text,
      position,
      text,
      @from,
      min(@forward, min(@span.end - @from, text.size - position)),
    )
    and if @span.start <= @from - @back {
      are_same(text, position - @back, text, @from - @back, @back)
    }
}

// Whether all of this is true of the text, for a probe at a position.
pub spec fn Match.is_in(self, text: [u8], position: Int) -> Bool {
  @from == position - @distance < position
    and 0 <= @back <= @from
    and min_match <= @forward <= text.size - position
    and repeats(text, position - @back, @distance, @back + @forward)
}

// Compares the bytes around a probe with those that are `distance` before them, and returns the
// match if there is one. Unless it's short, it then has to be measured. The payload before
// `written` has been sent, so a match can't reach back into it.
pub inline fn View.compare(
  self,
  written: Int,
  at: Int,
  distance: Int,
  text: ProofOnly<List<u8>>,
) -> Match? {
  spec position = @window_size + at

  proved require @shows(text) and 0 <= written <= at and position <= text.size - min_match
  proved require 0 <= distance <= min(position, max_distance)
  claim if result is some(found) {
    found.is_compared(@window, text, position) and found.back <= at - written
  }

  from = @window_size + at - distance
  number = span_number(from, @window_size, @page_bits)
  span = @spans[number]
  prove span == @window.span_at(from)
  address = from + span.offset
  there = @bytes[address - behind..address + ahead]
  here = @padded[at..at + behind + ahead]
  forward = same_ahead(there, here)
  back = min(same_behind(there, here), at - written)

  // A word that crosses the end of a page is passed over.
  if distance == 0 or forward < min_match or from + min_match > span.end { return none }
  proof compared_in_span(@bytes, @window, text, from, position, there, here, back, forward)
  Match { distance: u16(distance), back, forward, from, span, span_number: number }
}

// Whether `compare` saw both ends of the match, which has `left` bytes of payload from its probe.
// The bytes just outside the span may be another stream's, so they mustn't decide anything.
pub inline fn Match.is_short(self, left: Int) -> Bool {
  is_in_sight = @forward < ahead and @back < behind and @forward <= left
  is_in_span = @span.start < @from - @back and @from + @forward < @span.end
  is_in_sight and is_in_span
}

// Finds the true ends of a match that may run past what `compare` saw, or into another span.
pub inline fn View.measure(
  self,
  edit found: Match,
  written: Int,
  at: Int,
  size: Size,
  text: ProofOnly<List<u8>>,
) {
  proved require @shows(text) and text.size == @window_size + size and 0 <= written <= at
  proved require found.is_compared(@window, text, @window_size + at) and found.back <= at - written
  claim found.is_in(text, @window_size + at) and found.back <= at - written

  payload = @payload()
  found.forward = Advance(match_length(@bytes, @window, found.from, payload[at..], size - at, text))
  if found.back == behind or found.from - found.back <= found.span.start {
    found.back = length_behind(@bytes, @window, found.from, payload[written..at], text)
  }
}

// Words are used here because a vector's answer takes longer to arrive.
inline fn same_ahead(there: [u8], here: [u8]) -> Int {
  proved require there.size == behind + ahead and here.size == behind + ahead
  claim 0 <= result <= ahead and are_same(there, behind, here, behind, result)

  first = there.load_le64(behind) ^ here.load_le64(behind)
  second = there.load_le64(behind + 8) ^ here.load_le64(behind + 8)
  third = there.load_le64(behind + 16) ^ here.load_le64(behind + 16)
  bits = [first.trailing_zeros(), 64 + second.trailing_zeros(), 128 + third.trailing_zeros()]
  proof same_in_word(there, here, behind)
  proof same_in_word(there, here, behind + 8)
  proof same_in_word(there, here, behind + 16)
  later = if second != 0 { bits[1] } else { bits[2] }
  (if first != 0 { bits[0] } else { later }) >> 3
}

proof fn same_in_word(there: [u8], here: [u8], at: Int) {
  require 0 <= at <= 24, there.size == 32, here.size == 32

  bits = (there.load_le64(at) ^ here.load_le64(at)).trailing_zeros()

  claim every k in 0..8 {
    if 8 * k + 8 <= bits { there[at + k] == here[at + k] }
  }
}

inline fn same_behind(there: [u8], here: [u8]) -> Int {
  proved require there.size == behind + ahead and here.size == behind + ahead
  claim 0 <= result <= behind and are_same(there, behind - result, here, behind - result, result)

  (there.load_le64(0) ^ here.load_le64(0)).leading_zeros() >> 3
}

// Counts how many of the first `limit` bytes of `wanted` are at a position in the window.
inline fn match_length(
  bytes: [u8],
  window: Window,
  from: Int,
  wanted: [u8],
  limit: Int,
  text: ProofOnly<List<u8>>,
) -> Int {
  spec position = text.size - limit

  proved require has_text(bytes, window, text, text.size) and 0 <= from < position <= text.size
  proved require are_same(wanted, 0, text, position, limit) and limit + overrun <= wanted.size
  claim 0 <= result <= limit and are_same(text, position, text, from, result)
  claim result == limit or text[position + result] != text[from + result]

  var length = 0
  while length < limit {
    invariant 0 <= length <= limit

    // The first `length` bytes match.
    invariant are_same(text, position, text, from, length)
    decreases limit - length

    (address, run) = window.locate(from + length)
    piece = min(run, limit - length)
    proof span_has_text(bytes, window, text, text.size, from + length)
    for done in 0..piece by 32 {
      invariant are_same(text, position, text, from, length + min(done, piece))

      same = same_in_block(bytes[address + done..][..32], wanted[length + done..][..32])
      if same < min(piece - done, 32) { return length + done + same }
    }

    length += piece
  }

  length
}

inline fn same_in_block(there: [u8], here: [u8]) -> Int {
  proved require there.size == 32 and here.size == 32
  claim 0 <= result <= 32 and are_same(there, 0, here, 0, result)
  claim result == 32 or there[result] != here[result]

  masks.bitmask_x32(k => there[k] != here[k]).trailing_zeros()
}

// Counts how many of the last bytes of `wanted` are just before a position in the window.
inline fn length_behind(
  bytes: [u8],
  window: Window,
  from: Int,
  wanted: [u8],
  text: ProofOnly<List<u8>>,
) -> Int {
  proved require has_text(bytes, window, text, text.size) and 0 <= from <= text.size
  claim 0 <= result <= min(wanted.size, from)
  claim are_same(text, from - result, wanted, wanted.size - result, result)

  var length = 0
  while length < min(wanted.size, from)
      and bytes[window.locate(from - length - 1).0] == wanted[wanted.size - length - 1] {
    decreases from - length

    length += 1
  }

  length
}

// What a comparison finds is true of the text, as far as it stays inside the span and the payload.
proof fn compared_in_span(
  bytes: [u8],
  window: Window,
  text: [u8],
  from: Int,
  position: Int,
  there: [u8],
  here: [u8],
  back: Int,
  length: Int,
) {
  require has_text(bytes, window, text, text.size), 0 <= from < position < text.size
  require 0 <= back <= position - window.size, length >= 0

  span = window.span_at(from)

  require are_same(there, 0, bytes, from + span.offset - behind, behind + ahead)
  require are_same(
    here,
    0,
    bytes,
    window.payload_address + position - window.size - behind,
    behind + ahead,
  )
  require are_same(there, behind - back, here, behind - back, back + length), length <= ahead

  claim are_same(
    text,
    position,
    text,
    from,
    min(length, min(span.end - from, text.size - position)),
  )
  claim if span.start <= from - back { are_same(text, position - back, text, from - back, back) }
}
