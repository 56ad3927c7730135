// How the loops at both ends step through bytes.

// Copies and comparisons go a block at a time, and may run this far past the bytes that they need.
pub const overrun = 32

pub const cache_line_size = 64

// Comparisons may start a little before a pool's first page too, so it has this many bytes there.
pub const margin = cache_line_size

// How far a step of a loop gets. With this type, a user's build can see that the loop ends.
pub type Advance = Int where 1 <= it <= 1 << 48
