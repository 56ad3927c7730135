import manystreams { Compressor, Decompressor, Settings }
import random
import ./auditor { Auditor }
import ./plain

// A sender, with the real receiver and the plain one. Every call checks that all three agree, and
// has its page moves audited.
pub data Harness {
  settings: Settings,
  sender: Compressor,
  receiver: Decompressor,
  model: plain.Receiver,
  auditor: Auditor,
  link: List<u8> = [],  // What the latest call sent.
}

pub fn Harness.new(settings: Settings) -> Harness {
  Harness {
    settings,
    sender: Compressor.new(settings),
    receiver: Decompressor.new(settings),
    model: plain.Receiver.new(settings),
    auditor: Auditor.new(settings),
  }
}

pub fn Harness.write(edit self, stream: Int, bytes: [u8]) -> ignorable List<plain.Frame> {
  @link.clear()
  @sender.write(stream, bytes, edit @link)
  @receive(stream, bytes, 0)
}

pub fn Harness.close(edit self, stream: Int) {
  @link.clear()
  @sender.close(stream, edit @link)
  expect @receive(stream, [], 1).size == 1
  expect @sender.pages_of(stream) == 0
}

fn Harness.receive(
  edit self,
  stream: Int,
  expected: [u8],
  expected_closes: Int,
) -> List<plain.Frame> {
  var restored = List<u8>(), closes = 0
  @receiver.feed(@link, (named, event) => {
    expect named == stream
    match event {
      :bytes(bytes) => restored.extend(bytes)
      :closed => closes += 1
    }
  })

  @receiver.finish()
  expect restored == expected and closes == expected_closes

  frames = @model.read(@link)
  expect frames.flat_map(frame => frame.payload) == expected
  expect @sender.free_pages() == @model.free_pages and @receiver.free_pages() == @model.free_pages
  for other, window in @model.windows {
    expect @sender.pages_of(other) == window.size and @receiver.pages_of(other) == window.size
  }

  @auditor.check(frames, @sender)
  frames
}

pub fn noise(seed: Int, size: Size) -> List<u8> {
  var rng = random.new(seed)
  rng.bytes(size)
}

// Every seed draws on the same few words, so one stream's pages are full of what another wants.
pub fn chatter(seed: Int, size: Size) -> List<u8> {
  var rng = random.new(seed), bytes = List<u8>()
  while bytes.size < size {
    word = rng.below(24)
    bytes.extend(noise(word, 1 + word / 2).repeat(if rng.below(16) == 0 { 9 } else { 1 }))
  }

  bytes.truncate(size)
  bytes
}
