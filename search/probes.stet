// Works out where each position of a payload belongs in the index, and what would be written there.
// That takes vector instructions little time, and keeps hashing off the search's critical path.

import ../settings { max_payload_size }

const multiplier: u64 = 0x9e37_79b9_7f4a_7c15
const lanes = 16

// The search reads a little past the end of a payload, and ignores what it finds there.
pub const probe_count = max_payload_size + 2 * lanes

pub type TableBits = Int where 0 <= it < 16

// Where one stream's entries are. The directory has the number of each of its tables, and is filled
// up to a power of two with the parents of the tables that it doesn't have.
pub data Layout {
  table_bits: TableBits,
  has_narrow_slots: Bool,  // Whether every slot's number fits in 32 bits.
  directory: List<u32>,
  hash_mask: u16 = 0,
  payload_position: u16 = 0,
}

// Whether every probe falls in the first `slots` entries.
pub spec fn Layout.is_within(self, slots: Int) -> Bool {
  @directory.size >= min_directory_size
    and @hash_mask >> @table_bits < @directory.size
    and (not @has_narrow_slots or slots <= 1 << 32)
    and every table in @directory { (table + 1) << @table_bits <= slots }
}

// A directory of this many tables fits in a vector.
pub const min_directory_size = lanes

pub inline fn hash_of(word: u32) -> u32 { u32((u64(word) *% multiplier) >> 32) }

// The same, in a form that suits lanes of 32 bits.
inline fn vector_hash(word: u32) -> u32 {
  word *% u32(multiplier >> 32) +% u32((u64(word) * (multiplier & 0xffff_ffff)) >> 32)
}

// An entry's high half is a position in the stream, modulo 2^16. Its low half is more of the hash,
// which rules out most false hints without touching a cold page.
pub inline fn entry_of(hash: u32, position: u32) -> u32 { (position <<% 16) | (hash >> 16) }

pub inline fn position_of(entry: u32) -> u16 { u16(entry >> 16) }

// How far the earlier entry is behind the other. That's over 0xffff if their hashes differ.
pub inline fn distance_between(entry: u32, earlier: u32) -> u32 {
  (entry -% earlier).rotate_left(16)
}

// Returns the slot and the entry for one position.
pub inline fn Layout.probe(self, payload: [u8], at: Int) -> (Int, u32) {
  require @hash_mask >> @table_bits < @directory.size
  claim every slots: Size {
    if @is_within(slots) { 0 <= result.0 < slots }
  }

  hash = hash_of(payload.load_le32(at))
  key = Int(hash & @hash_mask)
  prove key >> @table_bits <= @hash_mask >> @table_bits
  slot = (Int(@directory[key >> @table_bits]) << @table_bits) | (key & ((1 << @table_bits) - 1))
  (slot, entry_of(hash, u32.wrap(at) +% @payload_position))
}

pub type Probes { pub readonly slots: List<u32>, pub readonly entries: List<u32> }
  where slots.size == probe_count and entries.size == probe_count

pub spec fn are_below(slots: [u32], limit: Int) -> Bool {
  every slot in slots { slot < limit }
}

pub fn Probes.new() -> Probes {
  claim are_below(result.slots, 1)

  Probes { slots: List.filled(probe_count, u32(0)), entries: List.filled(probe_count, u32(0)) }
}

// Whether `Probes.fill` can be used. If not, the search calls `probe` as it goes.
pub fn Layout.suits_vectors(self) -> Bool {
  @has_narrow_slots and @hash_mask >> @table_bits < lanes
}

// Covers the first `size` bytes of a work area.
pub fn Probes.fill(edit self, layout: Layout, work_area: [u8], size: Size, limit: ProofOnly<Int>) {
  require layout.suits_vectors(), size <= max_payload_size, work_area.size >= probe_count
  require layout.directory.size >= min_directory_size
  claim if layout.is_within(limit) and are_below(old @slots, limit) { are_below(@slots, limit) }

  fill_by_vectors(layout, work_area, size, edit @slots, edit @entries, limit)
}

simd fn fill_by_vectors(
  layout: Layout,
  work_area: [u8],
  size: Size,
  edit slots: [u32],
  edit entries: [u32],
  limit: ProofOnly<Int>,
) {
  require size <= max_payload_size, work_area.size >= probe_count, layout.directory.size >= lanes
  require slots.size == probe_count, entries.size == probe_count

  spec is_safe = layout.is_within(limit) and are_below(old slots, limit)

  claim if is_safe { are_below(slots, limit) }

  bits = layout.table_bits
  hash_mask = u32(layout.hash_mask)
  slot_mask = (u32(1) << bits) - 1
  var directory = [u32(0); lanes], positions = [u32(0); lanes]
  for k in 0..lanes { directory[k] = layout.directory[k] <<% bits }
  for k in 0..lanes { positions[k] = u32(layout.payload_position) + u32(k) }
  for at in 0..size by lanes {
    var block = [u8(0); 2 * lanes], hashes = [u32(0); lanes], tables = [u32(0); lanes]
    for k in 0..2 * lanes { block[k] = work_area[at + k] }
    for k in 0..lanes {
      low = u32(block[k]) | (u32(block[k + 1]) << 8)
      hashes[k] = vector_hash(low | (u32(block[k + 2]) << 16) | (u32(block[k + 3]) << 24))
    }

    for k in 0..lanes {
      tables[k] = directory[Int(((hashes[k] & hash_mask) >> bits) % lanes)]
    }

    for k in 0..lanes { slots[at + k] = tables[k] | (hashes[k] & slot_mask) }
    for k in 0..lanes { entries[at + k] = entry_of(hashes[k], positions[k]) }
    for k in 0..lanes { positions[k] +%= lanes }
  }
}
