pub table Damaged | message: Str {
  unknown_format  | "the link doesn't start with a header of this version"
  other_settings  | "the sender's settings aren't the receiver's"
  bad_frame       | "a frame's sizes don't add up"
  unknown_stream  | "a frame is for a stream that the settings don't have"
  bad_distance    | "a match starts outside its stream's own bytes"
  bad_page_move   | "a frame asks for a page that its stream can't have, or frees one that it doesn't hold"
  truncated       | "the link ended partway through a frame or its header"
}

Damaged is Shown {
  fn text(self) -> Text { @message }
}
