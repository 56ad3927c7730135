// The bytes and the settings that several files of tests use.

import manystreams { Settings }
import random

// A round is 1,024 bytes.
pub const four_pages = Settings { streams: 2, pages: 4, page_size: 256, window_pages: 4 }

pub const packet_a = noise(-1, 100)
pub const packet_b = noise(-2, 100)
pub const packet_c = noise(-3, 100)

pub fn noise(seed: Int, size: Size) -> List<u8> {
  var rng = random.new(seed)
  rng.bytes(size)
}

// Every seed draws on the same few words, so one stream's pages are full of what another wants.
pub fn chatter(seed: Int, size: Size) -> List<u8> {
  var rng = random.new(seed), bytes = List<u8>()
  while bytes.size < size {
    word = rng.below(24)
    bytes.extend(noise(word, 1 + word / 2).repeat(if rng.below(16) == 0 { 9 } else { 1 }))
  }

  bytes.truncate(size)
  bytes
}

// Forty bytes from a vocabulary of 1,200, so that every extra page of a small window helps.
pub fn phrases(seed: Int) -> List<u8> {
  var rng = random.new(seed)
  noise(rng.below(60), 20) + noise(rng.below(60), 20)
}

// A hundred bytes of a loop of 700, so that fewer than three pages of 256 save nothing at all.
pub fn carousel(step: Int) -> List<u8> { noise(-1 - step % 7, 100) }
