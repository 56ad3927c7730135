// Finds the repeats in a payload, greedily and with one probe of the index for each position.
//
// Each match's length decides where the next probe is, so in text the search is one long chain of
// loads. It's arranged to keep that chain short, and to branch on little but whether a probe hit.

import masks
import ../link/encoding { spells }
import ../link/wire { min_match }
import ../memory/pool {
  Advance, PageBits, Pool, Span, Window, are_same, has_text, overrun, repeats, span_has_text,
  span_number,
}
import ../settings { max_payload_size }
import ../sharing/counts
import ../sharing/gains { Savings }
import ./index { Index }
import ./probes { Layout, Probes, are_below, distance_between, entry_of, hash_of, probe_count }

const skip_bits = 5

// How far the next probe is, after this many bytes in a row that match nothing.
inline fn step_after(unmatched: Int) -> Int { 1 + (unmatched >> skip_bits) }

// So a search starts by probing this many positions in a row, and its steps are longer than that
// once it has gone this far without a match.
const dense_run = 1 << skip_bits
const sparse_distance = dense_run << skip_bits

// Some positions inside a match are indexed too, or data that goes on repeating would be forgotten
// once its first copy had left the window. They start this far from its probe, and are this far
// apart.
const inner_offset = 2
const inner_stride = 8

const max_distance = 0xffff

// A short match is measured by comparing this many bytes behind the probe, and this many ahead.
const behind = 8
const ahead = 24

// Indexes as much of a payload as is quick to rule out, and returns where the search has to start,
// or none if there can't be a match.
pub fn find_start(edit index: Index, payload: [u8]) -> Int? {
  require payload.size <= max_payload_size
  claim if result is some(first) { 0 <= first <= payload.size - min_match }

  position = index.layout.payload_position
  at = if index.uses_spare { skip_unseen(edit index.spare_entries(), position, payload) } else { 0 }
  if at + min_match <= payload.size { at } else { none }
}

// What a search needs. `text` is the selected window, and then the payload that's in the work area.
pub spec fn can_search(pool: Pool, text: [u8], size: Int, out: [u8], start: Int) -> Bool {
  text.size == pool.window.size + size
    and has_text(pool.bytes, pool.window, text, text.size)
    and 0 <= start <= out.size - wire.max_sequences_size - overrun
}

// Whether sequences for the first `written` bytes of the payload have been added from `start` on.
spec fn has_matched(
  out: [u8],
  before: [u8],
  start: Int,
  end: Int,
  text: [u8],
  window_size: Int,
  written: Int,
) -> Bool {
  out.size == before.size
    and are_same(out, 0, before, 0, start)
    and 0 <= start <= end <= min(start + written + written / 128, out.size)
    and spells(out[start..end], text, window_size, window_size + written)
    and 0 <= written <= text.size - window_size
}

// Writes the sequences for the `size` bytes in the pool's work area at `start`, and returns where
// they end. `first` is from `find_start`. The pool and the index have to have the same stream
// selected, and `is_prefetched` says whether its tables and window are on their way into the cache.
pub fn write_sequences(
  pool: Pool,
  edit index: Index,
  edit probes: Probes,
  edit savings: Savings,
  is_prefetched: Bool,
  first: Int,
  size: Size,
  edit out: [u8],
  start: Int,
  text: ProofOnly<List<u8>>,
) -> Int {
  require size <= max_payload_size, 0 <= first <= size - min_match
  proved require can_search(pool, text, size, out, start) and savings.settings == pool.settings
  proved require are_below(probes.slots, index.entries.size)
  claim never panics except [counts.plus]
  claim start <= result <= start + wire.max_sequences_size and are_same(out, 0, old out, 0, start)

  claim are_below(probes.slots, index.entries.size)

  // Whatever is in the index and the rest of the pool, they only need the stream's own window.
  claim spells(out[start..result], text, pool.window.size, text.size)

  payload = pool.work_area()
  var written = 0, end = start
  if index.layout.suits_vectors() {
    probes.fill(index.layout, payload, size, proof_only(index.entries.size))
    if not is_prefetched { prefetch_hints(pool, index.entries, probes, size) }
    (written, end) = search_prepared(
      pool,
      edit index.entries,
      probes,
      edit savings,
      first,
      size,
      edit out,
      start,
      text,
    )
  } else {
    (written, end) = search_unprepared(
      pool,
      edit index.entries,
      index.layout,
      edit savings,
      first,
      size,
      edit out,
      start,
      text,
    )
  }

  if written < size {
    spec code = out[start..end]
    proof encoding.spells_the_rest(code, text, pool.window.size, pool.window.size + written)
    wire.put_literals(edit out, edit end, payload[written..], size - written)
  }

  end
}

// Starts loading each position's entry, and then the bytes that it points to.
simd fn prefetch_hints(pool: Pool, entries: [u32], probes: Probes, size: Size) {
  require min_match <= size <= max_payload_size
  proved require are_below(probes.slots, entries.size)

  bytes = pool.bytes[..]
  spans = pool.window.spans[..]
  window_size = Int(pool.window.size)
  page_bits = pool.window.page_bits
  count = size - min_match + 1
  for slot in probes.slots[..count] { entries.prefetch(slot) }
  for at in 0..count {
    from = window_size + at - distance_between(probes.entries[at], entries[probes.slots[at]])
    seen = if from >= 0 { from } else { window_size }
    address = seen + spans[span_number(seen, window_size, page_bits)].offset
    bytes.prefetch(address - behind)
    bytes.prefetch(address + ahead - 1)
  }
}

// Indexes a payload in a single table, as far as the first probe that might hit, and returns where
// that is. For encrypted bytes that's the end, and few positions have to be hashed on the way.
simd fn skip_unseen(edit table: [u32], position: u16, payload: [u8]) -> Int {
  require payload.size <= max_payload_size, table.size.is_power_of_two()

  var at = 0
  while at + min_match <= payload.size {
    hash = hash_of(payload.load_le32(at))
    edit entry = table[Int(hash) & (table.size - 1)]
    if u16.wrap(entry) == hash >> 16 { break }
    entry = entry_of(hash, u32(at) + position)
    at += step_after(at)
  }

  at
}

simd fn search_prepared(
  pool: Pool,
  edit entries: [u32],
  probes: Probes,
  edit savings: Savings,
  first: Int,
  size: Size,
  edit out: [u8],
  start: Int,
  text: ProofOnly<List<u8>>,
) -> (Int, Int) {
  require size <= max_payload_size, 0 <= first <= size - min_match
  proved require can_search(pool, text, size, out, start) and savings.settings == pool.settings
  proved require are_below(probes.slots, entries.size)
  claim has_matched(out, old out, start, result.1, text, pool.window.size, result.0)

  slots = probes.slots[..probe_count]
  new_entries = probes.entries[..probe_count]
  write_matches(
    pool,
    edit entries,
    edit savings,
    first,
    size,
    edit out,
    start,
    text,
    at => (slots[at], new_entries[at]),
  )
}

simd fn search_unprepared(
  pool: Pool,
  edit entries: [u32],
  layout: Layout,
  edit savings: Savings,
  first: Int,
  size: Size,
  edit out: [u8],
  start: Int,
  text: ProofOnly<List<u8>>,
) -> (Int, Int) {
  require size <= max_payload_size, 0 <= first <= size - min_match
  proved require can_search(pool, text, size, out, start) and savings.settings == pool.settings
  proved require layout.is_within(entries.size)
  claim has_matched(out, old out, start, result.1, text, pool.window.size, result.0)

  payload = pool.work_area()[..probe_count]
  write_matches(
    pool,
    edit entries,
    edit savings,
    first,
    size,
    edit out,
    start,
    text,
    at => layout.probe(payload, at),
  )
}

// Searches from `first`, and returns how much of the payload its sequences cover and where they
// end.
inline fn write_matches(
  pool: Pool,
  edit entries: [u32],
  edit savings: Savings,
  first: Int,
  size: Size,
  edit out: [u8],
  start: Int,
  text: ProofOnly<List<u8>>,
  probe: fn(Int) -> (Int, u32),
) -> (Int, Int) {
  proved require can_search(pool, text, size, out, start) and first >= 0
  proved require savings.settings == pool.settings
  claim has_matched(out, old out, start, result.1, text, pool.window.size, result.0)

  view = View.of(pool)
  var at = first, written = 0, end = start
  proof encoding.spells_nothing(text, view.window_size)
  prove out[start..end] == []
  while at <= size - min_match {
    invariant 0 <= written <= at
    invariant has_matched(out, old out, start, end, text, view.window_size, written)
    decreases size - at

    // Most probes miss here. The loop is tighter if that isn't left to `compare`.
    (slot, entry) = probe(at)
    distance = Int(distance_between(entry, replace(edit entries[slot], entry)))
    if distance > min(view.window_size + at, max_distance) {
      at += step_after(at - written)
      continue
    }

    var found = view.compare(written, at, distance, text) else {
      at += step_after(at - written)
      continue
    }

    index_skipped(edit entries, written, at, probe)

    // Both ways give the same result. Most matches in text are short, and the first way is for
    // speed: it has no loop or branch that depends on a match's length.
    spec before = out[..]
    spec code_end = end
    rest = view.payload()[written..]
    if found.is_short(size - at) {
      index_short_match(edit entries, at, found.forward, probe)
      found.put_short(edit out, edit end, rest, at - written)
      savings.add_match_in_span(found.span_number, found.length())
    } else {
      view.measure(edit found, written, at, size, text)
      index_match(edit entries, at, found.forward, probe)
      found.put(edit out, edit end, rest, at - written)
      savings.add_match(found.from - found.back, found.length())
    }

    proof adds_a_match(out, before, old out, start, code_end, end, text, view, written, at, found)
    at += found.forward
    written = at
  }

  // A stream with no history may never get here, since `find_start` can rule out its whole payload.
  // That's only a short cut, so the index has to be left the same whether or not it's taken.
  if view.window_size > 0 {
    index_skipped(edit entries, written, size - min_match + 1, probe)
  }

  (written, end)
}

// Long steps fall in the same places in every payload, so they could pass over a repeat for ever.
// This indexes enough of a stretch that had no match for a later search's first probes to hit it.
inline fn index_skipped(edit entries: [u32], start: Int, end: Int, probe: fn(Int) -> (Int, u32)) {
  for at in start + sparse_distance..end by dense_run {
    (slot, entry) = probe(at)
    entries[slot] = entry
  }
}

// Indexes some of the words that lie wholly in the `length` bytes from a match's probe.
inline fn index_match(edit entries: [u32], at: Int, length: Int, probe: fn(Int) -> (Int, u32)) {
  for inner in at + inner_offset..at + length - min_match + 1 by inner_stride {
    (slot, entry) = probe(inner)
    entries[slot] = entry
  }
}

// The same for a short match. A branch on its length couldn't be predicted, so this always makes
// three writes, and those past the match's end go to the index's last slot, which is never read.
inline fn index_short_match(
  edit entries: [u32],
  at: Int,
  length: Int,
  probe: fn(Int) -> (Int, u32),
) {
  unused_slot = entries.size - 1
  for offset in inner_offset..ahead by inner_stride {
    (slot, entry) = probe(at + offset)
    entries[if offset + min_match <= length { slot } else { unused_slot }] = entry
  }
}

// The selected window and the payload in the work area. What each probe needs is copied out of the
// pool, so that the search can keep it in registers.
type View {
  window: read Window,
  bytes: [u8],
  spans: [Span],
  window_size: Size,
  page_bits: PageBits,
  padded: [u8],  // The work area, and the `behind` bytes before it.
}

inline fn View.of(pool: Pool) -> View {
  start = pool.window.payload_address - behind
  View {
    window: pool.window,
    bytes: pool.bytes,
    spans: pool.window.spans,
    window_size: pool.window.size,
    page_bits: pool.window.page_bits,
    padded: pool.bytes[start..][..behind + max_payload_size + overrun],
  }
}

spec fn View.shows(self, text: [u8]) -> Bool {
  has_text(@bytes, @window, text, text.size)
    and @spans == @window.spans
    and @window_size == @window.size
    and @page_bits == @window.page_bits
    and @padded == @bytes[@window.payload_address - behind..]
}

inline fn View.payload(self) -> [u8] { @padded[behind..] }

// A repeat that starts `back` bytes before its probe, and ends `forward` bytes after it.
type Match {
  distance: u16,
  back: Int,
  forward: Int,
  from: Int,   // The position that the probe's bytes are copied from.
  span: Span,  // The one that has that position.
  span_number: Int,
}

inline fn Match.length(self) -> Int { @back + @forward }

// Whether this is what `compare` finds at a position. It's only true of the text as far as it stays
// inside its span and the payload.
spec fn Match.is_compared(self, window: Window, text: [u8], position: Int) -> Bool {
  @from == position - @distance
    and 0 <= @from < position <= text.size - min_match
    and @span == window.span_at(@from)
    and 0 <= @span_number < window.spans.size
    and @from + min_match <= @span.end
    and 0 <= @back <= behind
    and min_match <= @forward <= ahead
    and are_same(
      text,
      position,
      text,
      @from,
      min(@forward, min(@span.end - @from, text.size - position)),
    )
    and if @span.start <= @from - @back {
      are_same(text, position - @back, text, @from - @back, @back)
    }
}

// Whether all of this is true of the text, for a probe at a position.
spec fn Match.is_in(self, text: [u8], position: Int) -> Bool {
  @from == position - @distance < position
    and 0 <= @back <= @from
    and min_match <= @forward <= text.size - position
    and repeats(text, position - @back, @distance, @back + @forward)
}

// Compares the bytes around a probe with those that are `distance` before them, and returns the
// match if there is one. Unless it's short, it then has to be measured. The payload before
// `written` has been sent, so a match can't reach back into it.
inline fn View.compare(
  self,
  written: Int,
  at: Int,
  distance: Int,
  text: ProofOnly<List<u8>>,
) -> Match? {
  spec position = @window_size + at

  proved require @shows(text) and 0 <= written <= at and position <= text.size - min_match
  proved require 0 <= distance <= min(position, max_distance)
  claim if result is some(found) {
    found.is_compared(@window, text, position) and found.back <= at - written
  }

  from = @window_size + at - distance
  number = span_number(from, @window_size, @page_bits)
  span = @spans[number]
  prove span == @window.span_at(from)
  address = from + span.offset
  there = @bytes[address - behind..address + ahead]
  here = @padded[at..at + behind + ahead]
  forward = same_ahead(there, here)
  back = min(same_behind(there, here), at - written)

  // A word that crosses the end of a page is passed over.
  if distance == 0 or forward < min_match or from + min_match > span.end { return none }
  proof compared_in_span(@bytes, @window, text, from, position, there, here, back, forward)
  Match { distance: u16(distance), back, forward, from, span, span_number: number }
}

// Whether `compare` saw both ends of the match, which has `left` bytes of payload from its probe.
// The bytes just outside the span may be another stream's, so they mustn't decide anything.
inline fn Match.is_short(self, left: Int) -> Bool {
  is_in_sight = @forward < ahead and @back < behind and @forward <= left
  is_in_span = @span.start < @from - @back and @from + @forward < @span.end
  is_in_sight and is_in_span
}

// Finds the true ends of a match that may run past what `compare` saw, or into another span.
inline fn View.measure(
  self,
  edit found: Match,
  written: Int,
  at: Int,
  size: Size,
  text: ProofOnly<List<u8>>,
) {
  proved require @shows(text) and text.size == @window_size + size and 0 <= written <= at
  proved require found.is_compared(@window, text, @window_size + at) and found.back <= at - written
  claim found.is_in(text, @window_size + at) and found.back <= at - written

  payload = @payload()
  found.forward = Advance(match_length(@bytes, @window, found.from, payload[at..], size - at, text))
  if found.back == behind or found.from - found.back <= found.span.start {
    found.back = length_behind(@bytes, @window, found.from, payload[written..at], text)
  }
}

// Writes the match's sequence. `rest` is the payload that's yet to be sent, and the probe is
// `skipped` bytes into that.
inline fn Match.put(self, edit out: [u8], edit end: Int, rest: [u8], skipped: Int) {
  wire.put_sequence(edit out, edit end, rest, skipped - @back, @distance, @length())
}

inline fn Match.put_short(self, edit out: [u8], edit end: Int, rest: [u8], skipped: Int) {
  wire.put_short_sequence(edit out, edit end, rest, skipped - @back, @distance, @length())
}

// Words are used here because a vector's answer takes longer to arrive.
inline fn same_ahead(there: [u8], here: [u8]) -> Int {
  proved require there.size == behind + ahead and here.size == behind + ahead
  claim 0 <= result <= ahead and are_same(there, behind, here, behind, result)

  first = there.load_le64(behind) ^ here.load_le64(behind)
  second = there.load_le64(behind + 8) ^ here.load_le64(behind + 8)
  third = there.load_le64(behind + 16) ^ here.load_le64(behind + 16)
  bits = [first.trailing_zeros(), 64 + second.trailing_zeros(), 128 + third.trailing_zeros()]
  proof same_in_word(there, here, behind)
  proof same_in_word(there, here, behind + 8)
  proof same_in_word(there, here, behind + 16)
  later = if second != 0 { bits[1] } else { bits[2] }
  (if first != 0 { bits[0] } else { later }) >> 3
}

proof fn same_in_word(there: [u8], here: [u8], at: Int) {
  require 0 <= at <= 24, there.size == 32, here.size == 32

  bits = (there.load_le64(at) ^ here.load_le64(at)).trailing_zeros()

  claim every k in 0..8 {
    if 8 * k + 8 <= bits { there[at + k] == here[at + k] }
  }
}

inline fn same_behind(there: [u8], here: [u8]) -> Int {
  proved require there.size == behind + ahead and here.size == behind + ahead
  claim 0 <= result <= behind and are_same(there, behind - result, here, behind - result, result)

  (there.load_le64(0) ^ here.load_le64(0)).leading_zeros() >> 3
}

// Counts how many of the first `limit` bytes of `wanted` are at a position in the window.
inline fn match_length(
  bytes: [u8],
  window: Window,
  from: Int,
  wanted: [u8],
  limit: Int,
  text: ProofOnly<List<u8>>,
) -> Int {
  spec position = text.size - limit

  proved require has_text(bytes, window, text, text.size) and 0 <= from < position <= text.size
  proved require are_same(wanted, 0, text, position, limit) and limit + overrun <= wanted.size
  claim 0 <= result <= limit and are_same(text, position, text, from, result)
  claim result == limit or text[position + result] != text[from + result]

  var length = 0
  while length < limit {
    // The first `length` bytes match.
    invariant 0 <= length <= limit
    invariant are_same(text, position, text, from, length)
    decreases limit - length

    (address, run) = window.locate(from + length)
    piece = min(run, limit - length)
    proof span_has_text(bytes, window, text, text.size, from + length)
    for done in 0..piece by 32 {
      invariant are_same(text, position, text, from, length + min(done, piece))

      same = same_in_block(bytes[address + done..][..32], wanted[length + done..][..32])
      if same < min(piece - done, 32) { return length + done + same }
    }

    length += piece
  }

  length
}

inline fn same_in_block(there: [u8], here: [u8]) -> Int {
  proved require there.size == 32 and here.size == 32
  claim 0 <= result <= 32 and are_same(there, 0, here, 0, result)
  claim result == 32 or there[result] != here[result]

  masks.bitmask_x32(k => there[k] != here[k]).trailing_zeros()
}

// Counts how many of the last bytes of `wanted` are just before a position in the window.
inline fn length_behind(
  bytes: [u8],
  window: Window,
  from: Int,
  wanted: [u8],
  text: ProofOnly<List<u8>>,
) -> Int {
  proved require has_text(bytes, window, text, text.size) and 0 <= from <= text.size
  claim 0 <= result <= min(wanted.size, from)
  claim are_same(text, from - result, wanted, wanted.size - result, result)

  var length = 0
  while length < min(wanted.size, from)
      and bytes[window.locate(from - length - 1).0] == wanted[wanted.size - length - 1] {
    invariant 0 <= length <= min(wanted.size, from)
    invariant are_same(text, from - length, wanted, wanted.size - length, length)
    decreases from - length

    proof span_has_text(bytes, window, text, text.size, from - length - 1)
    length += 1
  }

  length
}

// What a comparison finds is true of the text, as far as it stays inside the span and the payload.
proof fn compared_in_span(
  bytes: [u8],
  window: Window,
  text: [u8],
  from: Int,
  position: Int,
  there: [u8],
  here: [u8],
  back: Int,
  length: Int,
) {
  require has_text(bytes, window, text, text.size), 0 <= from < position < text.size
  require 0 <= back <= position - window.size, length >= 0

  span = window.span_at(from)

  require are_same(there, 0, bytes, from + span.offset - behind, behind + ahead)
  require are_same(
    here,
    0,
    bytes,
    window.payload_address + position - window.size - behind,
    behind + ahead,
  )
  require are_same(there, behind - back, here, behind - back, back + length), length <= ahead

  claim are_same(
    text,
    position,
    text,
    from,
    min(length, min(span.end - from, text.size - position)),
  )
  claim if span.start <= from - back { are_same(text, position - back, text, from - back, back) }
}

proof fn adds_a_match(
  out: [u8],
  before: [u8],
  first_out: [u8],
  start: Int,
  code_end: Int,
  end: Int,
  text: [u8],
  view: View,
  written: Int,
  at: Int,
  found: Match,
) {
  window_size = view.window_size
  literals = at - found.back - written

  require view.shows(text),
    has_matched(before, first_out, start, code_end, text, window_size, written)
  require literals >= 0, found.is_in(text, window_size + at)

  length = found.back + found.forward
  code = encoding.sequence(view.padded[behind + written..][..literals], found.distance, length)

  require wire.has_added(out, end, before, code_end, code)

  claim has_matched(out, first_out, start, end, text, window_size, at + found.forward)

  position = window_size + written
  prove view.padded[behind + written..][..literals] == text[position..position + literals]
  encoding.spells_a_match(
    before[start..code_end],
    text,
    window_size,
    position,
    literals,
    found.distance,
    length,
  )
}
