// Finds the repeats in a payload, greedily and with one probe of the index for each position.
//
// Each match's length decides where the next probe is, so in text the search is one long chain of
// loads. It's arranged to keep that chain short, and to branch on little but whether a probe hit.

import ../link/encoding { spells }
import ../link/wire { min_match }
import ../memory/pool { Pool }
import ../memory/sameness { are_same }
import ../memory/steps { overrun }
import ../memory/window { has_text, span_number }
import ../settings { max_payload_size }
import ../sharing/counts
import ../sharing/gains { Savings }
import ./index { Index }
import ./matches { Match, View, ahead, behind, max_distance }
import ./probes { Layout, Probes, are_below, distance_between, entry_of, hash_of, probe_count }

const skip_bits = 5

// How far the next probe is, after this many bytes in a row that match nothing.
inline fn step_after(unmatched: Int) -> Int { 1 + (unmatched >> skip_bits) }

// So a search starts by probing this many positions in a row, and its steps are longer than that
// once it has gone this far without a match.
const dense_run = 1 << skip_bits
const sparse_distance = dense_run << skip_bits

// Some positions inside a match are indexed too, or data that goes on repeating would be forgotten
// once its first copy had left the window. They start this far from its probe, and are this far
// apart.
const inner_offset = 2
const inner_stride = 8

// Indexes as much of a payload as is quick to rule out, and returns where the search has to start,
// or none if there can't be a match.
pub fn find_start(edit index: Index, payload: [u8]) -> Int? {
  require payload.size <= max_payload_size
  claim if result is some(first) { 0 <= first <= payload.size - min_match }

  position = index.layout.payload_position
  at = if index.uses_spare { skip_unseen(edit index.spare_entries(), position, payload) } else { 0 }
  if at + min_match <= payload.size { at } else { none }
}

// What a search needs. `text` is the selected window, and then the payload that's in the work area.
pub spec fn can_search(pool: Pool, text: [u8], size: Int, out: [u8], start: Int) -> Bool {
  text.size == pool.window.size + size
    and has_text(pool.bytes, pool.window, text, text.size)
    and 0 <= start <= out.size - wire.max_sequences_size - overrun
}

// Whether sequences for the first `written` bytes of the payload have been added from `start` on.
spec fn has_matched(
  out: [u8],
  before: [u8],
  start: Int,
  end: Int,
  text: [u8],
  window_size: Int,
  written: Int,
) -> Bool {
  out.size == before.size
    and are_same(out, 0, before, 0, start)
    and 0 <= start <= end <= min(start + written + written / 128, out.size)
    and spells(out[start..end], text, window_size, window_size + written)
    and 0 <= written <= text.size - window_size
}

// Writes the sequences for the `size` bytes in the pool's work area at `start`, and returns where
// they end. `first` is from `find_start`. The pool and the index have to have the same stream
// selected, and `is_prefetched` says whether its tables and window are on their way into the cache.
pub fn write_sequences(
  pool: Pool,
  edit index: Index,
  edit probes: Probes,
  edit savings: Savings,
  is_prefetched: Bool,
  first: Int,
  size: Size,
  edit out: [u8],
  start: Int,
  text: ProofOnly<List<u8>>,
) -> Int {
  require size <= max_payload_size, 0 <= first <= size - min_match
  proved require can_search(pool, text, size, out, start) and savings.settings == pool.settings
  proved require are_below(probes.slots, index.entries.size)
  claim never panics except [counts.plus]
  claim start <= result <= start + wire.max_sequences_size and are_same(out, 0, old out, 0, start)

  claim are_below(probes.slots, index.entries.size)

  // Whatever is in the index and the rest of the pool, they only need the stream's own window.
  claim spells(out[start..result], text, pool.window.size, text.size)

  payload = pool.work_area()
  var written = 0, end = start
  if index.layout.suits_vectors() {
    probes.fill(index.layout, payload, size, proof_only(index.entries.size))
    if not is_prefetched { prefetch_hints(pool, index.entries, probes, size) }
    (written, end) = search_prepared(
      pool,
      edit index.entries,
      probes,
      edit savings,
      first,
      size,
      edit out,
      start,
      text,
    )
  } else {
    (written, end) = search_unprepared(
      pool,
      edit index.entries,
      index.layout,
      edit savings,
      first,
      size,
      edit out,
      start,
      text,
    )
  }

  if written < size {
    spec code = out[start..end]
    proof encoding.spells_the_rest(code, text, pool.window.size, pool.window.size + written)
    wire.put_literals(edit out, edit end, payload[written..], size - written)
  }

  end
}

// Starts loading each position's entry, and then the bytes that it points to.
simd fn prefetch_hints(pool: Pool, entries: [u32], probes: Probes, size: Size) {
  require min_match <= size <= max_payload_size
  proved require are_below(probes.slots, entries.size)

  bytes = pool.bytes[..]
  spans = pool.window.spans[..]
  window_size = Int(pool.window.size)
  page_bits = pool.window.page_bits
  count = size - min_match + 1
  for slot in probes.slots[..count] { entries.prefetch(slot) }
  for at in 0..count {
    from = window_size + at - distance_between(probes.entries[at], entries[probes.slots[at]])
    seen = if from >= 0 { from } else { window_size }
    address = seen + spans[span_number(seen, window_size, page_bits)].offset
    bytes.prefetch(address - behind)
    bytes.prefetch(address + ahead - 1)
  }
}

// Indexes a payload in a single table, as far as the first probe that might hit, and returns where
// that is. For encrypted bytes that's the end, and few positions have to be hashed on the way.
simd fn skip_unseen(edit table: [u32], position: u16, payload: [u8]) -> Int {
  require payload.size <= max_payload_size, table.size.is_power_of_two()

  var at = 0
  while at + min_match <= payload.size {
    hash = hash_of(payload.load_le32(at))
    edit entry = table[Int(hash) & (table.size - 1)]
    if u16.wrap(entry) == hash >> 16 { break }
    entry = entry_of(hash, u32(at) + position)
    at += step_after(at)
  }

  at
}

simd fn search_prepared(
  pool: Pool,
  edit entries: [u32],
  probes: Probes,
  edit savings: Savings,
  first: Int,
  size: Size,
  edit out: [u8],
  start: Int,
  text: ProofOnly<List<u8>>,
) -> (Int, Int) {
  require size <= max_payload_size, 0 <= first <= size - min_match
  proved require can_search(pool, text, size, out, start) and savings.settings == pool.settings
  proved require are_below(probes.slots, entries.size)
  claim has_matched(out, old out, start, result.1, text, pool.window.size, result.0)

  slots = probes.slots[..probe_count]
  new_entries = probes.entries[..probe_count]
  write_matches(
    pool,
    edit entries,
    edit savings,
    first,
    size,
    edit out,
    start,
    text,
    at => (slots[at], new_entries[at]),
  )
}

simd fn search_unprepared(
  pool: Pool,
  edit entries: [u32],
  layout: Layout,
  edit savings: Savings,
  first: Int,
  size: Size,
  edit out: [u8],
  start: Int,
  text: ProofOnly<List<u8>>,
) -> (Int, Int) {
  require size <= max_payload_size, 0 <= first <= size - min_match
  proved require can_search(pool, text, size, out, start) and savings.settings == pool.settings
  proved require layout.is_within(entries.size)
  claim has_matched(out, old out, start, result.1, text, pool.window.size, result.0)

  payload = pool.work_area()[..probe_count]
  write_matches(
    pool,
    edit entries,
    edit savings,
    first,
    size,
    edit out,
    start,
    text,
    at => layout.probe(payload, at),
  )
}

// Searches from `first`, and returns how much of the payload its sequences cover and where they
// end.
inline fn write_matches(
  pool: Pool,
  edit entries: [u32],
  edit savings: Savings,
  first: Int,
  size: Size,
  edit out: [u8],
  start: Int,
  text: ProofOnly<List<u8>>,
  probe: fn(Int) -> (Int, u32),
) -> (Int, Int) {
  proved require can_search(pool, text, size, out, start) and first >= 0
  proved require savings.settings == pool.settings
  claim has_matched(out, old out, start, result.1, text, pool.window.size, result.0)

  view = View.of(pool)
  var at = first, written = 0, end = start
  proof encoding.spells_nothing(text, view.window_size)
  prove out[start..end] == []
  while at <= size - min_match {
    invariant 0 <= written <= at
    invariant has_matched(out, old out, start, end, text, view.window_size, written)
    decreases size - at

    // Most probes miss here. The loop is tighter if that isn't left to `compare`.
    (slot, entry) = probe(at)
    distance = Int(distance_between(entry, replace(edit entries[slot], entry)))
    if distance > min(view.window_size + at, max_distance) {
      at += step_after(at - written)
      continue
    }

    var found = view.compare(written, at, distance, text) else {
      at += step_after(at - written)
      continue
    }

    index_skipped(edit entries, written, at, probe)

    // Both ways give the same result. Most matches in text are short, and the first way is for
    // speed: it has no loop or branch that depends on a match's length.
    spec before = out[..]
    spec code_end = end
    rest = view.payload()[written..]
    if found.is_short(size - at) {
      index_short_match(edit entries, at, found.forward, probe)
      put_short_match(edit out, edit end, rest, at - written, found)
      savings.add_match_in_span(found.span_number, found.length())
    } else {
      view.measure(edit found, written, at, size, text)
      index_match(edit entries, at, found.forward, probe)
      put_match(edit out, edit end, rest, at - written, found)
      savings.add_match(found.from - found.back, found.length())
    }

    proof adds_a_match(out, before, old out, start, code_end, end, text, view, written, at, found)
    at += found.forward
    written = at
  }

  // A stream with no history may never get here, since `find_start` can rule out its whole payload.
  // That's only a short cut, so the index has to be left the same whether or not it's taken.
  if view.window_size > 0 {
    index_skipped(edit entries, written, size - min_match + 1, probe)
  }

  (written, end)
}

// Writes a match's sequence. `rest` is the payload that's yet to be sent, and the match's probe is
// `skipped` bytes into that.
inline fn put_match(edit out: [u8], edit end: Int, rest: [u8], skipped: Int, found: Match) {
  literals = skipped - found.back
  wire.put_sequence(edit out, edit end, rest, literals, found.distance, found.length())
}

inline fn put_short_match(edit out: [u8], edit end: Int, rest: [u8], skipped: Int, found: Match) {
  literals = skipped - found.back
  wire.put_short_sequence(edit out, edit end, rest, literals, found.distance, found.length())
}

// Long steps fall in the same places in every payload, so they could pass over a repeat for ever.
// This indexes enough of a stretch that had no match for a later search's first probes to hit it.
inline fn index_skipped(edit entries: [u32], start: Int, end: Int, probe: fn(Int) -> (Int, u32)) {
  for at in start + sparse_distance..end by dense_run {
    (slot, entry) = probe(at)
    entries[slot] = entry
  }
}

// Indexes some of the words that lie wholly in the `length` bytes from a match's probe.
inline fn index_match(edit entries: [u32], at: Int, length: Int, probe: fn(Int) -> (Int, u32)) {
  for inner in at + inner_offset..at + length - min_match + 1 by inner_stride {
    (slot, entry) = probe(inner)
    entries[slot] = entry
  }
}

// The same for a short match. A branch on its length couldn't be predicted, so this always makes
// three writes, and those past the match's end go to the index's last slot, which is never read.
inline fn index_short_match(
  edit entries: [u32],
  at: Int,
  length: Int,
  probe: fn(Int) -> (Int, u32),
) {
  unused_slot = entries.size - 1
  for offset in inner_offset..ahead by inner_stride {
    (slot, entry) = probe(at + offset)
    entries[if offset + min_match <= length { slot } else { unused_slot }] = entry
  }
}

proof fn adds_a_match(
  out: [u8],
  before: [u8],
  first_out: [u8],
  start: Int,
  code_end: Int,
  end: Int,
  text: [u8],
  view: View,
  written: Int,
  at: Int,
  found: Match,
) {
  window_size = view.window_size
  literals = at - found.back - written

  require view.shows(text),
    has_matched(before, first_out, start, code_end, text, window_size, written)
  require literals >= 0, found.is_in(text, window_size + at)

  length = found.back + found.forward
  code = encoding.sequence(view.padded[behind + written..][..literals], found.distance, length)

  require wire.has_added(out, end, before, code_end, code)

  claim has_matched(out, first_out, start, end, text, window_size, at + found.forward)

  position = window_size + written
  encoding.spells_a_match(
    before[start..code_end],
    text,
    window_size,
    position,
    literals,
    found.distance,
    length,
  )
}
