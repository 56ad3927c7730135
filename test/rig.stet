// What the scripts that measure savings have in common.

import manystreams { Compressor, Decompressor, Settings }
import random { Rng }

// Both ends of a link.
pub type Link {
  pub readonly sender: Compressor,
  receiver: Decompressor,
  pub readonly wire: List<u8> = [],  // What the latest call sent.
}

pub fn Link.new(settings: Settings) -> Link { Link.around(Compressor.new(settings), settings) }

pub fn Link.around(take sender: Compressor, settings: Settings) -> Link {
  Link { sender, receiver: Decompressor.new(settings) }
}

// Checks that a packet of one frame is restored, and returns how many bytes were sent for it.
pub fn Link.send(edit self, stream: Int, packet: [u8]) -> ignorable Size {
  @wire.clear()
  @sender.write(stream, packet, edit @wire)
  var is_restored = false
  @receiver.feed(@wire, (named, event) => {
    is_restored = named == stream and event is :bytes(bytes) and bytes == packet
  })

  if not is_restored { panic("a packet was changed or lost") }
  @wire.size
}

pub fn Link.close(edit self, stream: Int) {
  @wire.clear()
  @sender.close(stream, edit @wire)
  @receiver.feed(@wire, (_, _) => {})
}

// Random bytes that a stream sends round and round.
pub type Loop { bytes: List<u8>, at: Size = 0 }

pub fn Loop.new(edit rng: Rng, length: Size) -> Loop { Loop { bytes: rng.bytes(length) } }

pub fn Loop.next(edit self, size: Size) -> List<u8> {
  var packet = List<u8>()
  while packet.size < size {
    piece = @bytes[@at..].first_items(size - packet.size)
    packet.extend(piece)
    @at = (@at + piece.size) % @bytes.size
  }

  packet
}

pub type Tally { input: Int = 0, output: Int = 0 }

pub fn Tally.new() -> Tally { Tally {} }

pub fn Tally.add(edit self, input: Size, output: Size) {
  @input += input
  @output += output
}

pub fn Tally.percent_saved(self) -> F64 { 100.0 * F64(@input - @output) / F64(@input) }

pub fn check_saving(load: Str, saved: F64, least: F64) {
  Console.print("{load}: {saved.to_fixed(2)}% saved, and {least.to_fixed(2)}% is needed")
  if saved < least { panic("too little was saved") }
}
