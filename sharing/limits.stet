// What the sender's user has said about how many pages a stream should hold.

import ../settings { Settings }

// A stream is promised pages up to its floor, and may not hold more than its ceiling.
pub data Limits { floor: u16, ceiling: u16 } where floor <= ceiling

pub fn Limits.new(settings: Settings, floor: Int, ceiling: Int) -> Limits fails BadLimits {
  if not 0 <= floor <= ceiling <= settings.window_pages { fail BadLimits.out_of_range }
  Limits { floor: u16(floor), ceiling: u16(ceiling) }
}

pub fn Limits.widest(settings: Settings) -> Limits {
  Limits { floor: 0, ceiling: u16(settings.window_pages) }
}

// Whether every stream can have these at once, and leave a page of the pool unpromised.
pub fn Limits.fit_every_stream(self, settings: Settings) -> Bool {
  @ceiling <= settings.window_pages and settings.streams * @floor < settings.pages
}

pub table BadLimits | message: Str {
  out_of_range      | "it isn't true that 0 <= floor <= ceiling <= the settings' full window"
  too_much_promised | "the floors together have to leave a page of the pool unpromised"
}

BadLimits is Shown {
  fn text(self) -> Text { @message }
}
