// A stack for each of many owners, in memory that's fixed by their total size and not by each
// one's.
//
// Each stack's items are side by side, so reading one costs a cache miss or two, where a linked
// list would cost one for each item. A stack grows by moving to the end of the used space, and when
// that runs out, all of them are moved down over the gaps.

// The spare room is this fraction of the total, so closing the gaps costs a few steps for each item
// that has been moved.
const spare_fraction = 4

type Extent { start: Size = 0, size: u16 = 0 }

pub type Stacks<T: Plain> {
  items: List<T>,
  extents: List<Extent>,  // One for each owner.
  starters: List<u32>,    // For each item, the owner whose stack last started there.
  used: Size = 0,
  pub readonly max_size: u16,
  pub readonly max_total: u32,
  pub readonly lists: ProofOnly<List<List<T>>>,  // Each owner's stack, with its top last.
} where extents.size <= 0xffff_ffff and starters.size == items.size and used <= items.size
  claim @lists.size == @extents.size
  claim @max_total + @max_size <= @items.size
  claim every starter in @starters { starter < @extents.size }
  claim every owner, extent in @extents {
    extent.size == @lists[owner].size and extent.start + extent.size <= @items.size
  }
  claim every owner, extent in @extents {
    if extent.size > 0 {
      extent.start + extent.size <= @used and @starters[extent.start] == owner
    }
  }

  // No two stacks overlap.
  claim every owner, extent in @extents {
    every other, other_extent in @extents { other == owner or are_apart(extent, other_extent) }
  }

  claim every owner, extent in @extents {
    every place in 0..extent.size { @lists[owner][place] == @items[extent.start + place] }
  }

spec fn are_apart(a: Extent, b: Extent) -> Bool {
  a.size == 0 or b.size == 0 or a.start + a.size <= b.start or b.start + b.size <= a.start
}

// No stack may have more than `max_size` items, and all of them no more than `max_total`.
pub fn Stacks.new(owners: u32, max_size: u16, max_total: u32, blank: T) -> Stacks<T> {
  require owners > 0
  claim result.owners() == owners and result.max_size == max_size and result.max_total == max_total
  claim every list in result.lists { list.size == 0 }

  capacity = Int(max_total) + max_total / spare_fraction + max_size
  Stacks {
    items: List.filled(capacity, blank),
    extents: List.filled(owners, Extent {}),
    starters: List.filled(capacity, u32(0)),
    max_size,
    max_total,
    lists: proof_only(range_list(0, owners).map(_ => [blank][..0])),
  }
}

pub fn Stacks.owners(self) -> Size {
  claim result == @lists.size

  @extents.size
}

pub spec fn Stacks.total(self) -> Int { @lists.sum(list => list.size) }

pub fn Stacks.size_of(self, owner: Size) -> u16 {
  require owner < @owners()
  claim result == @lists[owner].size

  @extents[owner].size
}

// The top is the last.
pub fn Stacks.items_of(self, owner: Size) -> [T] {
  require owner < @owners()
  claim result == @lists[owner]

  extent = @extents[owner]
  @items[extent.start..extent.start + extent.size]
}

// Replaces each of an owner's items by what `change` makes of its place and itself.
pub inline fn Stacks.update(edit self, owner: Size, change: fn(Int, T) -> T) {
  require owner < @owners()
  claim @lists.size == (old @lists).size and @lists[owner].size == (old @lists)[owner].size
  claim every other, list in @lists { other == owner or list == (old @lists)[other] }
  claim every place, item in @lists[owner] { item == change(place, (old @lists)[owner][place]) }

  extent = @extents[owner]
  edit items = @items[extent.start..extent.start + extent.size]
  for place, edit item in items { item = change(place, item) }
  @lists = proof_only(@lists.with_item_at(owner, @items[extent.start..extent.start + extent.size]))
}

// Moves an owner's top item to the bottom.
pub fn Stacks.rotate(edit self, owner: Size) {
  require owner < @owners(), @size_of(owner) > 0
  claim @lists == (old @lists).with_item_at(owner, rotated((old @lists)[owner]))

  extent = @extents[owner]
  top = @items[extent.start + extent.size - 1]
  @items.copy_items(extent.start, extent.start + 1, extent.size - 1)
  @items[extent.start] = top
  @lists = proof_only(@lists.with_item_at(owner, rotated(@lists[owner])))
}

pub spec fn rotated<T: Exact>(list: [T]) -> [T] {
  require list.size > 0

  [list[list.size - 1]] + list[..list.size - 1]
}

pub fn Stacks.prefetch_extent(self, owner: Int) { @extents.prefetch(owner) }

pub fn Stacks.prefetch_items(self, owner: Size) {
  require owner < @owners()

  extent = @extents[owner]
  @items.prefetch(extent.start)
  @items.prefetch(extent.start + extent.size / 2)
  @items.prefetch(extent.start + extent.size - 1)
}

pub fn Stacks.pop(edit self, owner: Size) -> ignorable T {
  require owner < @owners(), @size_of(owner) > 0
  claim result == (old @lists)[owner][(old @lists)[owner].size - 1]
  claim @lists
    == (old @lists).with_item_at(owner, (old @lists)[owner][..(old @lists)[owner].size - 1])

  edit extent = @extents[owner]
  extent.size -= 1
  top = @items[extent.start + extent.size]
  @lists = proof_only(@lists.with_item_at(owner, @lists[owner][..@lists[owner].size - 1]))
  top
}

pub fn Stacks.push(edit self, owner: Size, item: T) {
  require owner < @owners(), @size_of(owner) < @max_size
  proved require @total() < @max_total
  claim @lists == (old @lists).with_item_at(owner, (old @lists)[owner] + [item])

  if @used + @size_of(owner) >= @items.size { @close_gaps() }
  extent = @extents[owner]
  if extent.size == 0 or extent.start + extent.size != @used { @move_to_end(owner) }
  @items[@used] = item
  @used += 1
  @extents[owner].size += 1
  @lists = proof_only(@lists.with_item_at(owner, @lists[owner] + [item]))
}

fn Stacks.move_to_end(edit self, owner: Size) {
  require owner < @extents.size, @used + @extents[owner].size < @items.size
  claim @lists == old @lists and @used == old @used + @lists[owner].size
  claim @extents[owner].start + @extents[owner].size == @used
  claim @starters[@extents[owner].start] == owner

  extent = @extents[owner]
  @items.copy_items(extent.start, @used, extent.size)
  @starters[@used] = u32(owner)
  @extents[owner].start = @used
  @used += extent.size
}

fn Stacks.close_gaps(edit self) {
  claim @lists == old @lists and @used <= @total()

  var from = 0, to = 0
  while from < @used {
    invariant 0 <= to <= from <= @used and @lists == old @lists and @is_gap(to, from)
    invariant to <= size_before(@extents, to)

    owner = @starters[from]
    extent = @extents[owner]
    if extent.start != from or extent.size == 0 {
      from += 1
    } else {
      @move_down(owner, to)
      from += extent.size
      to += extent.size
    }
  }

  @used = to
}

spec fn size_before(extents: [Extent], end: Int) -> Int {
  extents.sum(extent => if extent.start < end { Int(extent.size) } else { 0 })
}

spec fn Stacks.is_gap(self, start: Int, end: Int) -> Bool {
  every extent in @extents {
    extent.size == 0 or extent.start + extent.size <= start or end <= extent.start
  }
}

fn Stacks.move_down(edit self, owner: Size, to: Size) {
  require owner < @extents.size
  proved require @extents[owner].size > 0
  proved require to <= @extents[owner].start and @is_gap(to, @extents[owner].start)
  claim @lists == old @lists and @used == old @used
  claim @extents
    == (old @extents).with_item_at(owner, Extent { ..(old @extents)[owner], start: to })

  extent = @extents[owner]
  @items.copy_items(extent.start, to, extent.size)
  @starters[to] = u32(owner)
  @extents[owner].start = to
}
