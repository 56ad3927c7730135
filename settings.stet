// The link's format has 32 bits for a count of streams or pages, and 16 for a distance.
pub type Count = Int where 1 <= it <= 0xffff_ffff
pub const max_window_size = 65_536

pub const min_page_size = 64
pub type PageSize = Int where min_page_size <= it <= max_window_size / 2 and it.is_power_of_two()
pub type WindowPages = Int where 1 <= it <= max_window_size / min_page_size

// Longer input is cut into frames of this many bytes, so that fixed buffers can hold any frame.
pub const max_payload_size = 16_384

// Both ends of a link need the same settings, which fix how much memory they use.
pub data Settings {
  streams: Count,  // Streams are numbered from 0 up to, but not including, this.
  pages: Count,
  page_size: PageSize = 2048,
  window_pages: WindowPages = 16,  // The most pages that one stream may hold.
} where window_pages * page_size <= max_window_size

pub fn Settings.pool_size(self) -> Size { @pages * @page_size }

// How many pages every stream could hold at once.
pub fn Settings.equal_share(self) -> Size { @pages / @streams }
