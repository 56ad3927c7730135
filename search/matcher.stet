// Finds the repeats in a payload, greedily and with one probe of the index for each position.
//
// Each match's length decides where the next probe is, so in text the search is one long chain of
// loads. It's arranged to keep that chain short, and to branch on little but whether a probe hit.

import masks
import ../link/wire { min_match }
import ../memory/pool { Pool, Window, overrun, span_number }
import ../settings { max_payload_size }
import ../sharing/gains { Savings }
import ./index { Index }
import ./probes { Layout, Probes, distance_between, entry_of, hash_of, probe_count }

// The search speeds up by a byte a step for every 2^this bytes in a row that match nothing.
const skip_bits = 5

// Every this many bytes inside a match are indexed too, or data that goes on repeating would be
// forgotten once its first copy had left the window.
const inner_stride = 8

const max_distance = 0xffff

// A short match is measured by comparing this many bytes behind the probe, and this many ahead.
const behind = 8
const ahead = 24

// Indexes as much of a payload as is quick to rule out, and returns where the search has to start,
// or none if there can't be a match.
pub fn find_start(edit index: Index, payload: [u8]) -> Int? {
  position = index.layout.payload_position
  at = if index.uses_spare { skip_unseen(edit index.spare_entries(), position, payload) } else { 0 }
  if at + min_match <= payload.size { at } else { none }
}

// Writes the sequences for the `size` bytes in the pool's work area at `start`, and returns where
// they end. `first` is from `find_start`. The pool and the index have to have the same stream
// selected, and `is_prefetched` says whether its tables and window are on their way into the cache.
pub fn write_sequences(
  pool: Pool,
  edit index: Index,
  edit probes: Probes,
  edit savings: Savings,
  is_prefetched: Bool,
  first: Int,
  size: Size,
  edit out: [u8],
  start: Int,
) -> Int {
  payload = pool.work_area()
  var written = 0, end = start
  if index.layout.suits_vectors() {
    probes.fill(index.layout, payload, size)
    if not is_prefetched { prefetch_hints(pool, index.entries, probes, size) }
    (written, end) =
      search_prepared(pool, edit index.entries, probes, edit savings, first, size, edit out, start)
  } else {
    (written, end) = search_unprepared(
      pool,
      edit index.entries,
      index.layout,
      edit savings,
      first,
      size,
      edit out,
      start,
    )
  }

  if written < size {
    wire.put_literals(edit out, edit end, payload[written..], size - written)
  }

  end
}

// Starts loading each position's entry, and then the bytes that it points to.
simd fn prefetch_hints(pool: Pool, entries: [u32], probes: Probes, size: Size) {
  bytes = pool.bytes[..]
  spans = pool.window.spans[..]
  window_size = Int(pool.window.size)
  page_bits = pool.window.page_bits
  count = size - min_match + 1
  for slot in probes.slots[..count] { entries.prefetch(slot) }
  for at in 0..count {
    from = window_size + at - distance_between(probes.entries[at], entries[probes.slots[at]])
    seen = if from >= 0 { from } else { window_size }
    address = seen + spans[span_number(seen, window_size, page_bits)].offset
    bytes.prefetch(address - behind)
    bytes.prefetch(address + ahead - 1)
  }
}

// Indexes a payload in a single table, as far as the first probe that might hit, and returns where
// that is. For encrypted bytes that's the end, and few positions have to be hashed on the way.
simd fn skip_unseen(edit table: [u32], position: u16, payload: [u8]) -> Int {
  require payload.size <= max_payload_size, table.size.is_power_of_two()

  var at = 0
  while at + min_match <= payload.size {
    hash = hash_of(payload.load_le32(at))
    edit entry = table[Int(hash) & (table.size - 1)]
    if u16.wrap(entry) == hash >> 16 { break }
    entry = entry_of(hash, u32(at) + position)
    at += 1 + (at >> skip_bits)
  }

  at
}

simd fn search_prepared(
  pool: Pool,
  edit entries: [u32],
  probes: Probes,
  edit savings: Savings,
  first: Int,
  size: Size,
  edit out: [u8],
  start: Int,
) -> (Int, Int) {
  require size <= max_payload_size, 0 <= first <= size - min_match

  slots = probes.slots[..probe_count]
  new_entries = probes.entries[..probe_count]
  write_matches(
    pool,
    edit entries,
    edit savings,
    first,
    size,
    edit out,
    start,
    at => (slots[at], new_entries[at]),
  )
}

simd fn search_unprepared(
  pool: Pool,
  edit entries: [u32],
  layout: Layout,
  edit savings: Savings,
  first: Int,
  size: Size,
  edit out: [u8],
  start: Int,
) -> (Int, Int) {
  require size <= max_payload_size, 0 <= first <= size - min_match

  payload = pool.work_area()[..probe_count]
  write_matches(
    pool,
    edit entries,
    edit savings,
    first,
    size,
    edit out,
    start,
    at => layout.probe(payload, at),
  )
}

// Searches from `first`, and returns how much of the payload its sequences cover and where they
// end.
inline fn write_matches(
  pool: Pool,
  edit entries: [u32],
  edit savings: Savings,
  first: Int,
  size: Size,
  edit out: [u8],
  start: Int,
  probe: fn(Int) -> (Int, u32),
) -> (Int, Int) {
  unused_slot = entries.size - 1
  bytes = pool.bytes[..]
  spans = pool.window.spans[..]
  window_size = Int(pool.window.size)
  page_bits = pool.window.page_bits
  padded = bytes[pool.window.payload_address - behind..][..behind + max_payload_size + overrun]
  payload = padded[behind..]

  var at = first, written = 0, end = start
  while at <= size - min_match {
    (slot, entry) = probe(at)
    distance = Int(distance_between(entry, replace(edit entries[slot], entry)))
    if distance > min(window_size + at, max_distance) {
      at += 1 + ((at - written) >> skip_bits)
      continue
    }

    from = window_size + at - distance
    number = span_number(from, window_size, page_bits)
    span = spans[number]
    address = from + span.offset
    there = bytes[address - behind..address + ahead]
    here = padded[at..at + behind + ahead]
    var length = same_ahead(there, here)
    var back = min(same_behind(there, here), at - written)

    // The bytes just outside the span may be another stream's, so they mustn't decide anything.
    is_short = min_match <= length < ahead and back < behind and length <= size - at
    if is_short and span.start < from - back and from + length < span.end and distance > 0 {
      for offset in 2..ahead by inner_stride {
        (inner_slot, inner_entry) = probe(at + offset)
        entries[if offset + min_match <= length { inner_slot } else { unused_slot }] = inner_entry
      }

      literals = at - back - written
      wire.put_short_sequence(
        edit out,
        edit end,
        payload[written..],
        literals,
        u16(distance),
        back + length,
      )
      savings.add_match_in_span(number, back + length)
    } else {
      // A word that crosses the end of a page is passed over.
      if distance == 0 or length < min_match or from + min_match > span.end {
        at += 1 + ((at - written) >> skip_bits)
        continue
      }

      length = match_length(bytes, pool.window, from, payload[at..], size - at)
      for inner in at + 2..at + length - 3 by inner_stride {
        (inner_slot, inner_entry) = probe(inner)
        entries[inner_slot] = inner_entry
      }

      if back == behind or from - back <= span.start {
        back = length_behind(bytes, pool.window, from, payload[written..at])
      }

      literals = at - back - written
      wire.put_sequence(
        edit out,
        edit end,
        payload[written..],
        literals,
        u16(distance),
        back + length,
      )
      savings.add_match(from - back, back + length)
    }

    at += length
    written = at
  }

  (written, end)
}

// Words are used here because a vector's answer takes longer to arrive.
inline fn same_ahead(there: [u8], here: [u8]) -> Int {
  first = there.load_le64(behind) ^ here.load_le64(behind)
  second = there.load_le64(behind + 8) ^ here.load_le64(behind + 8)
  third = there.load_le64(behind + 16) ^ here.load_le64(behind + 16)
  bits = [first.trailing_zeros(), 64 + second.trailing_zeros(), 128 + third.trailing_zeros()]
  later = if second != 0 { bits[1] } else { bits[2] }
  (if first != 0 { bits[0] } else { later }) >> 3
}

inline fn same_behind(there: [u8], here: [u8]) -> Int {
  (there.load_le64(0) ^ here.load_le64(0)).leading_zeros() >> 3
}

// Counts how many of the first `limit` bytes of `wanted` are at a position in the window.
inline fn match_length(bytes: [u8], window: Window, from: Int, wanted: [u8], limit: Int) -> Int {
  var length = 0
  while length < limit {
    (address, run) = window.locate(from + length)
    piece = min(run, limit - length)
    for done in 0..piece by 32 {
      there = bytes[address + done..][..32]
      here = wanted[length + done..][..32]
      same = masks.bitmask_x32(k => there[k] != here[k]).trailing_zeros()
      if same < min(piece - done, 32) { return length + done + same }
    }

    length += piece
  }

  length
}

// Counts how many of the last bytes of `wanted` are just before a position in the window.
inline fn length_behind(bytes: [u8], window: Window, from: Int, wanted: [u8]) -> Int {
  var length = 0
  while length < min(wanted.size, from)
      and bytes[window.locate(from - length - 1).0] == wanted[wanted.size - length - 1] {
    length += 1
  }

  length
}
