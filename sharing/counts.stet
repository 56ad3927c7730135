// Running counts, such as of bytes saved and of rounds. No proof bounds them, so they're checked
// as they grow, and this is the one place where the sender may panic. That would take many
// petabytes of traffic.

pub inline fn plus(count: Size, more: Size) -> Size { count + more }

pub inline fn minus(count: Int, less: Size) -> Int { count - less }
