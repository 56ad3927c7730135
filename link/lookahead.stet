// Peeks at the frames that the receiver is about to read, so that what it keeps about their streams
// can be loaded into the cache meanwhile. Nothing else depends on what's found, so it needn't be
// right.

import leb128
import ../memory/pool { Pool }
import ./wire

const max_frames = 8

// A run of frames, from `start` up to `end`.
pub type Lookahead {
  pub readonly start: Int,
  pub readonly end: Size,
  streams: [u32; max_frames] = [0; max_frames],
  count: Int where 0 <= it <= max_frames = 0,
}

// Finds the frames from `start` on, and prefetches their streams' records.
pub inline fn Lookahead.new(pool: Pool, bytes: [u8], start: Size) -> Lookahead {
  var run = Lookahead { start, end: start }
  while run.count < max_frames and bytes.le16(run.end) is some(body_size) {
    var at = run.end + wire.prefix_size
    run.end = at + body_size
    stream = leb128.read(bytes, edit at) else break
    if stream >= pool.settings.streams { break }
    pool.prefetch_record(Int(stream))
    run.streams[run.count] = u32(stream)
    run.count += 1
  }

  run
}

// This reads the records, so it's best left until they've had time to arrive.
pub inline fn Lookahead.prefetch_page_numbers(self, pool: Pool) {
  for stream in @streams[..@count] {
    if stream < pool.settings.streams { pool.prefetch_page_numbers(stream) }
  }
}
