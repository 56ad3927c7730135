// The sender's hash tables, which remember where each stream last sent a given few bytes.
//
// There's one small table for each page of the pool, and a stream holds as many as it has pages.
// Together they act as one table, by linear hashing: table n splits off from its parent when it's
// added, and merges back when it's removed. So moving a page never means hashing a window again,
// and no stream's bytes can push another's out of the index.
//
// An entry is only a hint, and may be stale.

import ../memory/holdings { Holdings }
import ../settings { Settings, max_window_size }
import ./probes { Layout, min_directory_size, position_of }

const history_bytes_per_entry = 8
const entries_per_cache_line = 16

pub type Index {
  // The tables, then a spare one for streams that have none, and then a slot that's never read.
  pub entries: List<u32>,
  pub readonly tables: Holdings,
  positions: List<u16>,         // Where each stream's next payload starts.
  pub readonly layout: Layout,  // The selected stream's.
  pub readonly uses_spare: Bool = false,
  spare_table: u32,
  pub readonly spare_user: Size? = none,  // The stream whose entries are in the spare table.
}
  where positions.size == tables.held.owners()
    and entries.size == ((spare_table + 1) << layout.table_bits) + 1
  claim @spare_table == @tables.holder_of.size
  claim @layout.is_within(((@spare_table + 1) << @layout.table_bits) + 1)
    and every table in @layout.directory { table <= @spare_table }
  claim every held in @tables.held.lists { held.size <= @tables.held.max_size }
  claim directory_size(@tables.held.max_size) <= @layout.directory.size
  claim @tables.held.max_size << @layout.table_bits <= max_window_size / history_bytes_per_entry

pub fn Index.new(settings: Settings) -> Index {
  claim result.counts() == range_list(0, settings.streams).map(_ => 0)
  claim result.tables.held.max_size == settings.window_pages
    and result.tables.free_count == settings.pages

  table_size = settings.page_size / history_bytes_per_entry
  slots = (settings.pages + 1) * table_size + 1
  Index {
    entries: List.filled(slots, u32(0)),
    tables: Holdings.new(u32(settings.streams), u16(settings.window_pages), u32(settings.pages)),
    positions: List.filled(settings.streams, u16(0)),
    layout: Layout {
      table_bits: table_size.trailing_zeros(),
      has_narrow_slots: slots <= 1 << 32,
      directory: List.filled(
        max(directory_size(settings.window_pages), min_directory_size),
        u32(0),
      ),
    },
    spare_table: u32(settings.pages),
  }
}

// How many tables each stream holds.
pub spec fn Index.counts(self) -> [Int] { @tables.held.lists.map(held => held.size) }

fn directory_size(tables: Size) -> Int {
  claim max(tables, 1) <= result <= max(2 * tables - 1, 1)

  if tables <= 1 { 1 } else { 1 << u64(tables - 1).bit_width() }
}

// A table's parent has the same number, without its highest bit.
fn parent_of(number: u16) -> Int { number - directory_size(Int(number) + 1) / 2 }

fn Index.table_size(self) -> Int { 1 << @layout.table_bits }

pub fn Index.spare_entries(self) -> edit [u32] { @entries.chunk(@spare_table, @table_size()) }

pub fn Index.prefetch_record(self, stream: Size) {
  @tables.prefetch_extent(stream)
  @positions.prefetch(stream)
}

// Points `layout` at a stream's tables, until they next change.
pub fn Index.select(edit self, stream: Size) {
  require stream < @tables.held.owners()
  claim @spare_user == if @tables.count(stream) == 0 { stream } else { old @spare_user }
  claim @layout.directory[..@tables.count(stream)] == @tables.items_of(stream)

  count = Int(@tables.count(stream))
  table_size = @table_size()
  edit directory = @layout.directory
  directory[..count].copy_from(@tables.items_of(stream))
  @uses_spare = count == 0
  if count == 0 {
    @spare_user = stream
    directory[0] = @spare_table
    @spare_entries().fill(0)
  } else {
    directory.copy_items(parent_of(u16(count)), count, directory_size(count) - count)
  }

  @layout.hash_mask = u16(directory_size(count) * table_size - 1)
  @layout.payload_position = @positions[stream]
}

// Moves past a payload that has been searched.
pub fn Index.advance(edit self, stream: Size, size: Size) {
  require stream < @tables.held.owners()

  @positions[stream] = @positions[stream] +% u16.wrap(size)
}

// Whether a stream has entries for a new table to start from.
pub fn Index.can_grow(self, stream: Size) -> Bool {
  stream < @tables.held.owners() and (@tables.count(stream) > 0 or @spare_user == stream)
}

// Gives a stream a free table. Its first starts as a copy of the spare one, so that the payload
// which earned it can still be found.
pub fn Index.grow(edit self, stream: Size) {
  require stream < @tables.held.owners(), @can_grow(stream)
  require @tables.count(stream) < @tables.held.max_size, @tables.free_count > 0
  claim @counts() == (old self).counts().with_item_at(stream, (old self).counts()[stream] + 1)
  claim @tables.free_count == old @tables.free_count - 1

  number = Int(@tables.count(stream))
  @tables.grow(stream)
  @select(stream)
  size = @table_size()
  parent = if number == 0 { @spare_table } else { @layout.directory[parent_of(u16(number))] }
  @entries.copy_items(parent * size, @layout.directory[number] * size, size)
}

// Frees one of a stream's tables, keeping the later of each two entries that now share a slot.
pub fn Index.shrink(edit self, stream: Size) {
  require stream < @tables.held.owners(), @tables.count(stream) > 0
  claim @counts() == (old self).counts().with_item_at(stream, (old self).counts()[stream] - 1)
  claim @tables.free_count == old @tables.free_count + 1
  claim @spare_user == old @spare_user

  number = Int(@tables.count(stream)) - 1
  if number > 0 {
    @select(stream)
    size = @table_size()
    child = @layout.directory[number] * size
    parent = @layout.directory[parent_of(u16(number))] * size
    now = @layout.payload_position
    @entries.edit_split(max(child, parent), (edit low, edit high) => if parent < child {
      merge(edit low[parent..parent + size], high[..size], now)
    } else {
      merge(edit high[..size], low[child..child + size], now)
    })
  }

  @tables.shrink(stream)
}

simd fn merge(edit parent: [u32], child: [u32], now: u16) {
  require child.size == parent.size

  for slot in 0..parent.size {
    is_later = now -% position_of(child[slot]) < now -% position_of(parent[slot])
    parent[slot] = if is_later { child[slot] } else { parent[slot] }
  }
}

pub fn Index.prefetch_tables(self, stream: Size) {
  require stream < @tables.held.owners()

  size = @table_size()
  for table in @tables.items_of(stream) {
    entries = @entries.chunk(table, size)
    for slot in 0..size by entries_per_cache_line { entries.prefetch(slot) }
  }
}

// Frees all of a stream's tables.
pub fn Index.release(edit self, stream: Size) {
  require stream < @tables.held.owners()

  spec before = (old self).counts()

  claim @counts() == before.with_item_at(stream, 0)
  claim @tables.free_count == old @tables.free_count + before[stream]

  for freed in 0..Int(@tables.count(stream)) {
    invariant @counts() == before.with_item_at(stream, before[stream] - freed)

    @tables.shrink(stream)
  }

  @positions[stream] = 0
}

// Frees this many of a stream's tables, and keeps its latest entries in any that are left.
pub fn Index.trim(edit self, stream: Size, count: Size) {
  require stream < @tables.held.owners(), count <= @tables.count(stream)

  spec before = (old self).counts()

  claim @counts() == before.with_item_at(stream, before[stream] - count)
  claim @tables.free_count == old @tables.free_count + count

  for freed in 0..count {
    invariant @counts() == before.with_item_at(stream, before[stream] - freed)

    @shrink(stream)
  }
}
