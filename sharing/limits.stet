// What the sender's user has said about how many pages a stream should hold.

import ../settings { Settings }

// A stream is promised pages up to its floor, and may not hold more than its ceiling.
pub data Limits { floor: u16, ceiling: u16 } where floor <= ceiling

// What a stream starts with, and goes back to when it's closed.
pub fn Limits.new(settings: Settings) -> Limits {
  Limits { floor: 0, ceiling: u16(settings.window_pages) }
}

pub table BadLimits | message: Str {
  out_of_range      | "it isn't true that 0 <= floor <= ceiling <= the settings' full window"
  too_much_promised | "the floors together have to leave a page of the pool unpromised"
}

BadLimits is Shown {
  fn text(self) -> Text { @message }
}
