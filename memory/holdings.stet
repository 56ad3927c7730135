// Shares a fixed set of numbered items, such as pages, among numbered holders.

import ./stacks { Stacks }

pub type Holdings {
  held: Stacks<u32>,
  free: List<u32>,  // Only the first `free_count` are free, and the last of those goes next.
  pub readonly free_count: u32,
}

// All the items start out free.
pub fn Holdings.new(holders: u32, max_held: u16, items: u32) -> Holdings {
  Holdings {
    held: Stacks.new(holders, max_held, items, 0),
    free: List.filled_by(items, place => u32(items - 1 - place)),
    free_count: items,
  }
}

pub fn Holdings.count(self, holder: Int) -> u16 { @held.size_of(holder) }

pub fn Holdings.items_of(self, holder: Int) -> [u32] { @held.items_of(holder) }

pub fn Holdings.prefetch_extent(self, holder: Int) { @held.prefetch_extent(holder) }

pub fn Holdings.prefetch_items(self, holder: Int) { @held.prefetch_items(holder) }

// Makes a free item the holder's last.
pub fn Holdings.grow(edit self, holder: Int) {
  @free_count -= 1
  @held.push(holder, @free[@free_count])
}

// Frees the holder's last item.
pub fn Holdings.shrink(edit self, holder: Int) {
  @free[@free_count] = @held.pop(holder)
  @free_count += 1
}

// Makes the holder's last item its first.
pub fn Holdings.rotate(edit self, holder: Int) {
  edit items = @held.items_of(holder)
  last = items[items.size - 1]
  items.copy_items(0, 1, items.size - 1)
  items[0] = last
}
