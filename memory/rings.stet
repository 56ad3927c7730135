// Shares a fixed set of numbered items, such as pages, among numbered owners.
//
// Each owner's items form a circular linked list, so the bookkeeping takes a few bytes for each
// item and each owner, however unevenly the items are shared. Items only ever move between rings.

// `last` means nothing in an empty ring. The first item is the one that follows it.
type Ring { last: u32 = 0, size: u32 = 0 }

pub type Rings { next: List<u32>, rings: List<Ring> }

// The last owner starts with all the items.
pub fn Rings.new(owners: Size, items: u32) -> Rings {
  require owners > 0, items > 0

  var rings = List.filled(owners, Ring {})
  rings[owners - 1] = Ring { last: items - 1, size: items }
  next = List.filled_by(items, item => if item + 1 < items { u32(item + 1) } else { 0 })
  Rings { next, rings }
}

pub fn Rings.count(self, owner: Int) -> u32 { @rings[owner].size }

pub fn Rings.last(self, owner: Int) -> u32 {
  require @count(owner) > 0

  @rings[owner].last
}

pub fn Rings.first(self, owner: Int) -> u32 { @next[@last(owner)] }

// Calls visit with the position and the number of each of an owner's items, from first to last.
pub inline fn Rings.each(self, owner: Int, visit: fn(Int, u32)) {
  var item = @rings[owner].last
  for position in 0..Int(@count(owner)) {
    item = @next[item]
    visit(position, item)
  }
}

// Makes an owner's first item its last.
pub fn Rings.rotate(edit self, owner: Int) { @rings[owner].last = @first(owner) }

// Makes the giver's first item the taker's first.
pub fn Rings.move_first(edit self, giver: Int, taker: Int) {
  require giver != taker

  item = @first(giver)
  @next[@last(giver)] = @next[item]
  @rings[giver].size -= 1

  edit ring = @rings[taker]
  if ring.size == 0 { ring.last = item } else { @next[item] = @next[ring.last] }
  @next[ring.last] = item
  ring.size += 1
}
