// A stack for each of many owners, in memory that's fixed by their total size and not by each
// one's.
//
// Each stack's items are side by side, so reading one costs a cache miss or two, where a linked
// list would cost one for each item. A stack grows by moving to the end of the used space, and when
// that runs out, all of them are moved down over the gaps.

// The spare room is this fraction of the total, so closing the gaps costs a few steps for each item
// that has been moved.
const spare_fraction = 4

type Extent { start: Size = 0, size: u16 = 0 }

pub type Stacks<T: Plain> {
  items: List<T>,
  extents: List<Extent>,  // One for each owner.
  starters: List<u32>,    // For each item, the owner whose stack last started there.
  used: Size = 0,
}

// No stack may have more than `max_size` items, and all of them no more than `max_total`.
pub fn Stacks.new(owners: u32, max_size: u16, max_total: u32, blank: T) -> Stacks<T> {
  capacity = Int(max_total) + max_total / spare_fraction + max_size
  Stacks {
    items: List.filled(capacity, blank),
    extents: List.filled(owners, Extent {}),
    starters: List.filled(capacity, u32(0)),
  }
}

pub fn Stacks.size_of(self, owner: Int) -> u16 { @extents[owner].size }

// The top is the last.
pub fn Stacks.items_of(self, owner: Int) -> edit [T] {
  extent = @extents[owner]
  @items[extent.start..extent.start + extent.size]
}

pub fn Stacks.prefetch_extent(self, owner: Int) { @extents.prefetch(owner) }

pub fn Stacks.prefetch_items(self, owner: Int) {
  extent = @extents[owner]
  @items.prefetch(extent.start)
  @items.prefetch(extent.start + extent.size / 2)
  @items.prefetch(extent.start + extent.size - 1)
}

pub fn Stacks.pop(edit self, owner: Int) -> ignorable T {
  require @size_of(owner) > 0

  edit extent = @extents[owner]
  extent.size -= 1
  @items[extent.start + extent.size]
}

pub fn Stacks.push(edit self, owner: Int, item: T) {
  size = @size_of(owner)
  if @used + size >= @items.size { @close_gaps() }
  edit extent = @extents[owner]
  if size == 0 or extent.start + size != @used {
    @items.copy_items(extent.start, @used, size)
    @starters[@used] = u32(owner)
    extent.start = @used
    @used += size
  }

  @items[@used] = item
  @used += 1
  extent.size += 1
}

fn Stacks.close_gaps(edit self) {
  var from = 0, to = 0
  while from < @used {
    owner = @starters[from]
    edit extent = @extents[owner]
    if extent.start != from or extent.size == 0 {
      from += 1
      continue
    }

    @items.copy_items(from, to, extent.size)
    @starters[to] = owner
    extent.start = to
    from += extent.size
    to += extent.size
  }

  @used = to
}
