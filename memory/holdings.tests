type Holder = Int where 0 <= it < 3
type Step = grow(Holder) | shrink(Holder) | rotate(Holder)

test "holdings agree with a list for each holder" (steps: List<Step>) {
  var holdings = Holdings.new(3, 3, 5)
  var model = List.filled(3, List<u32>()), free: List<u32> = [4, 3, 2, 1, 0]

  // Going through the steps again uses up the spare room, so that the gaps have to be closed.
  for step in steps.repeat(4) {
    match step {
      :grow(holder) => if model[holder].size < 3 and free.pop() is some(item) {
        holdings.grow(holder)
        model[holder].push(item)
      }
      :shrink(holder) => if model[holder].pop() is some(item) {
        holdings.shrink(holder)
        free.push(item)
      }
      :rotate(holder) => if not model[holder].is_empty() {
        holdings.rotate(holder)
        model[holder].rotate_right(1)
      }
    }

    expect holdings.free_count == free.size
    for holder, expected in model {
      expect holdings.items_of(holder) == expected and holdings.count(holder) == expected.size
    }
  }
}
