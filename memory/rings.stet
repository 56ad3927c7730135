// Shares a fixed set of numbered items, such as pages, among numbered owners.
//
// Each owner's items form a circular linked list, so the bookkeeping takes a few bytes for each
// item and each owner, however unevenly the items are shared. Items only ever move between rings.

// `last` means nothing in an empty ring. The first item is the one that follows it.
type Ring { last: u32 = 0, size: u32 = 0 }

pub type Rings {
  next: List<u32>,
  rings: List<Ring>,
  pub readonly lists: ProofOnly<List<List<Int>>>,  // Each owner's items, from first to last.
  pub readonly owner_of: ProofOnly<List<Int>>,
}
  claim @lists.size == @rings.size and @owner_of.size == @next.size

  // No item is lost or made up.
  claim @lists.sum(list => list.size) == @next.size

  // No item has two owners, or is in one ring twice.
  claim every owner, list in @lists {
    every item in list { 0 <= item < @next.size and @owner_of[item] == owner }
  }
  claim every list in @lists {
    every i in 0..list.size {
      every j in 0..i { list[i] != list[j] }
    }
  }

  // The links follow the lists.
  claim every owner, list in @lists { @rings[owner].size == list.size }
  claim every owner, list in @lists {
    if list.size > 0 {
      @rings[owner].last == list[list.size - 1] and @next[list[list.size - 1]] == list[0]
    }
  }

  claim every list in @lists {
    every i in 1..list.size { @next[list[i - 1]] == list[i] }
  }

// The last owner starts with all the items.
pub fn Rings.new(owners: Size, items: u32) -> Rings {
  require owners > 0, items > 0
  claim result.lists.size == owners and result.owner_of.size == items
  claim every owner in 0..owners - 1 { result.count(owner) == 0 }

  var rings = List.filled(owners, Ring {})
  rings[owners - 1] = Ring { last: items - 1, size: items }
  Rings {
    next: List.filled_by(items, item => if item + 1 < items { u32(item + 1) } else { 0 }),
    rings,
    lists: proof_only(range_list(0, owners).map(owner => range_list(0, rings[owner].size))),
    owner_of: proof_only(range_list(0, items).map(_ => owners - 1)),
  }
}

pub fn Rings.count(self, owner: Int) -> u32 {
  claim result == @lists[owner].size

  @rings[owner].size
}

pub fn Rings.last(self, owner: Int) -> u32 {
  require @count(owner) > 0
  claim result == @lists[owner][@lists[owner].size - 1]

  @rings[owner].last
}

pub fn Rings.first(self, owner: Int) -> u32 {
  claim result == @lists[owner][0]

  @next[@last(owner)]
}

// Calls visit with the position and the number of each of an owner's items, from first to last.
pub inline fn Rings.each(self, owner: Int, visit: fn(Int, u32)) {
  var item = @rings[owner].last
  for position in 0..Int(@count(owner)) {
    invariant if position < @count(owner) {
      item < @next.size and @next[item] == @lists[owner][position]
    }

    item = @next[item]
    visit(position, item)
  }
}

// Makes an owner's first item its last.
pub fn Rings.rotate(edit self, owner: Int) {
  claim @lists
    == (old @lists).with_item_at(owner, (old @lists)[owner][1..] + (old @lists)[owner][..1])
  claim @owner_of == old @owner_of

  item = @first(owner)
  @rings[owner].last = item
  @lists = proof_only(@lists.with_item_at(owner, @lists[owner][1..] + [Int(item)]))
}

// Makes the giver's first item the taker's first.
pub fn Rings.move_first(edit self, giver: Int, taker: Int) {
  require giver != taker
  claim @lists == moved(old @lists, giver, taker)
  claim @owner_of.size == old @owner_of.size

  item = @first(giver)
  @next[@last(giver)] = @next[item]
  @rings[giver].size -= 1

  edit ring = @rings[taker]
  if ring.size == 0 { ring.last = item } else { @next[item] = @next[ring.last] }
  @next[ring.last] = item
  ring.size += 1
  @lists = proof_only(moved(@lists, giver, taker))
  @owner_of = proof_only(@owner_of.with_item_at(item, taker))
}

pub spec fn moved(lists: [List<Int>], giver: Int, taker: Int) -> [List<Int>] {
  lists.with_item_at(giver, lists[giver][1..]).with_item_at(taker, [lists[giver][0]] + lists[taker])
}
