type Owner = Int where 0 <= it < 3
type Step = rotate(Owner) | move_first(Owner, Owner)

test "rings agree with a list for each owner" (steps: List<Step>) {
  var rings = Rings.new(3, 4)
  var model: List<List<u32>> = [[], [], [0, 1, 2, 3]]
  for step in steps {
    match step {
      :rotate(owner) => if not model[owner].is_empty() {
        rings.rotate(owner)
        model[owner].rotate_left(1)
      }
      :move_first(giver, taker) => if giver != taker and not model[giver].is_empty() {
        rings.move_first(giver, taker)
        item = model[giver].remove(0)
        model[taker].insert(0, item)
      }
    }

    for owner, expected in model {
      var items = List<u32>()
      rings.each(owner, (_, item) => items.push(item))
      expect items == expected and rings.count(owner) == expected.size
    }
  }
}
