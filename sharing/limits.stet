// What the sender's user has said about how many pages a stream should hold.

import ../settings { Settings }

pub data Limits { ceiling: u16 }

// What a stream starts with, and goes back to when it's closed.
pub fn Limits.new(settings: Settings) -> Limits { Limits { ceiling: u16(settings.window_pages) } }

pub table BadLimits | message: Str {
  out_of_range      | "a ceiling has to be from 0 to the settings' full window"
}

BadLimits is Shown {
  fn text(self) -> Text { @message }
}
