// Shares a fixed set of numbered items, such as pages, among numbered holders.

import ./stacks { Stacks, rotated }

pub type Holdings {
  pub readonly held: Stacks<u32>,
  free: List<u32>,  // Only the first `free_count` are free, and the last of those goes next.
  pub readonly free_count: u32,
  pub readonly holder_of: ProofOnly<List<Int>>,  // That's -1 for a free item.
} where free_count <= free.size
  claim @holder_of.size == @free.size and @held.max_total == @free.size

  // No item is lost or made up.
  claim @held.total() + @free_count == @free.size

  // No item has two holders, is both held and free, or is in one list twice.
  claim every holder, list in @held.lists {
    every item in list { item < @free.size and @holder_of[item] == holder }
  }
  claim every place in 0..@free_count {
    place < @free.size and @free[place] < @free.size and @holder_of[@free[place]] == -1
  }
  claim every list in @held.lists {
    every i in 0..list.size {
      every j in 0..i { list[i] != list[j] }
    }
  }
  claim every i in 0..@free_count {
    every j in 0..i { @free[i] != @free[j] }
  }

// All the items start out free.
pub fn Holdings.new(holders: u32, max_held: u16, items: u32) -> Holdings {
  require holders > 0
  claim result.held.max_size == max_held
  claim result.held.owners() == holders and result.holder_of.size == items
  claim every list in result.held.lists { list.size == 0 }
  claim result.free_count == items
  claim every holder in result.holder_of { holder == -1 }

  Holdings {
    held: Stacks.new(holders, max_held, items, 0),
    free: List.filled_by(items, place => u32(items - 1 - place)),
    free_count: items,
    holder_of: proof_only(range_list(0, items).map(_ => -1)),
  }
}

// The last of these goes next.
pub spec fn Holdings.free_items(self) -> [u32] { @free[..@free_count] }

pub fn Holdings.count(self, holder: Size) -> u16 {
  require holder < @held.owners()

  @held.size_of(holder)
}

pub fn Holdings.items_of(self, holder: Size) -> [u32] {
  require holder < @held.owners()

  @held.items_of(holder)
}

pub fn Holdings.prefetch_extent(self, holder: Int) { @held.prefetch_extent(holder) }

pub fn Holdings.prefetch_items(self, holder: Size) {
  require holder < @held.owners()

  @held.prefetch_items(holder)
}

// Makes a free item the holder's last.
pub fn Holdings.grow(edit self, holder: Size) {
  require holder < @held.owners(), @count(holder) < @held.max_size, @free_count > 0

  spec lists = old @held.lists
  spec given = (old self).free_items()[old @free_count - 1]

  claim @free_items() + [given] == (old self).free_items() and @free_count == old @free_count - 1
  claim @held.lists == lists.with_item_at(holder, lists[holder] + [given])
  claim @holder_of == (old @holder_of).with_item_at(given, holder)

  @free_count -= 1
  item = @free[@free_count]
  @held.push(holder, item)
  @holder_of = proof_only(@holder_of.with_item_at(item, holder))
}

// Frees the holder's last item.
pub fn Holdings.shrink(edit self, holder: Size) {
  require holder < @held.owners(), @count(holder) > 0

  spec lists = old @held.lists
  spec freed = lists[holder][lists[holder].size - 1]

  claim @free_items() == (old self).free_items() + [freed] and @free_count == old @free_count + 1
  claim @held.lists == lists.with_item_at(holder, lists[holder][..lists[holder].size - 1])
  claim @holder_of == (old @holder_of).with_item_at(freed, -1)

  item = @held.pop(holder)
  @free[@free_count] = item
  @free_count += 1
  @holder_of = proof_only(@holder_of.with_item_at(item, -1))
}

// Makes the holder's last item its first.
pub fn Holdings.rotate(edit self, holder: Size) {
  require holder < @held.owners(), @count(holder) > 0

  spec lists = old @held.lists

  claim @held.lists == lists.with_item_at(holder, rotated(lists[holder]))
  claim @free_items() == (old self).free_items() and @holder_of == old @holder_of

  @held.rotate(holder)
}
