// Says when two runs of bytes are the same. It's only for proofs.

pub spec fn are_same(a: [u8], a_start: Int, b: [u8], b_start: Int, size: Int) -> Bool {
  0 <= a_start <= a.size - size
    and 0 <= b_start <= b.size - size
    and every at in a_start..a_start + size { a[at] == b[at - a_start + b_start] }
}

// Whether each of `length` bytes of a text is the same as the one that's `distance` before it.
pub spec fn repeats(text: [u8], start: Int, distance: Int, length: Int) -> Bool {
  length == 0 or are_same(text, start, text, start - distance, length)
}
