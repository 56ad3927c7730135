// Running counts, such as of bytes saved and of rounds. No proof bounds them, so they're checked
// as they grow, and this is the one place where the sender may panic. That would take many
// petabytes of traffic.

// A gain fades, so it stays under a quarter of this even in the largest pool.
pub const max_total = 1 << 51
pub type Total = Int where 0 <= it <= max_total

pub inline fn plus(count: Size, more: Size) -> Total { count + more }

pub inline fn minus(count: Int, less: Size) -> Int { count - less }
