import random

type TableCount = Int where 1 <= it <= lanes

test "vectors give the probes that are worked out singly" (
  seed: u32,
  tables: TableCount,
  position: u16,
  size: u8,
) {
  var rng = random.new(seed), probes = Probes.new()
  table_bits = 3 + rng.below(10)
  layout = Layout {
    table_bits,
    has_narrow_slots: true,
    directory: List.filled_by(lanes, _ => u32(rng.below(1 << (32 - table_bits)))),
    hash_mask: u16((1 << (table_bits + u64(tables - 1).bit_width())) - 1),
    payload_position: position,
  }

  work_area = rng.bytes(probe_count)
  probes.fill(layout, work_area, size, proof_only(1 << 32))
  for at in 0..Int(size) {
    expect (Int(probes.slots[at]), probes.entries[at]) == layout.probe(work_area, at)
  }
}
