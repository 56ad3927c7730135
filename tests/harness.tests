import manystreams { BadLimits, Compressor, Decompressor, Settings }
import ./auditor { Auditor }
import ./plain
import ./plain_sender

// The real sender and receiver, and the plain ones. Every call checks that all four agree, and has
// its page moves audited.
pub data Harness {
  settings: Settings,
  sender: Compressor,
  receiver: Decompressor,
  model_sender: plain_sender.Sender,
  model: plain.Receiver,
  auditor: Auditor,
  link: List<u8> = [],  // What the latest call sent.
  events: Int = 0,      // How many the receiver has delivered in all.
}

pub fn Harness.new(settings: Settings) -> Harness {
  Harness.around(Compressor.new(settings), settings, 0, settings.window_pages)
}

pub fn Harness.with_default_limits(settings: Settings, floor: Int, ceiling: Int) -> Harness {
  Harness.around(Compressor.with_default_limits(settings, floor, ceiling), settings, floor, ceiling)
}

fn Harness.around(
  take sender: Compressor,
  settings: Settings,
  floor: Int,
  ceiling: Int,
) -> Harness {
  Harness {
    settings,
    sender,
    receiver: Decompressor.new(settings),
    model_sender: plain_sender.Sender.new(settings, floor, ceiling),
    model: plain.Receiver.new(settings),
    auditor: Auditor.new(settings, floor, ceiling),
  }
}

pub fn Harness.write(edit self, stream: Int, bytes: [u8]) -> ignorable List<plain.Frame> {
  @link.clear()
  @sender.write(stream, bytes, edit @link)
  expect @frames_sent() == @model_sender.write(stream, bytes)
  @receive(stream, bytes, 0)
}

pub fn Harness.close(edit self, stream: Int) {
  @link.clear()
  @sender.close(stream, edit @link)
  expect @frames_sent() == @model_sender.close(stream)
  expect @receive(stream, [], 1).size == 1
  expect @sender.pages_of(stream) == 0
}

// Only a ceiling that frees pages sends a frame, and that has no event.
pub fn Harness.set_limits(edit self, stream: Int, floor: Int, ceiling: Int) {
  held = @pages()[stream]
  @link.clear()
  @sender.set_limits(stream, floor, ceiling, edit @link)
  @auditor.set_limits(stream, floor, ceiling)
  expect @frames_sent() == @model_sender.set_limits(stream, floor, ceiling)
  expect @receive(stream, [], 0).size == Int(held > ceiling)
  expect @sender.pages_of(stream) == min(held, ceiling)
}

// Sets limits that are in range, and returns true, unless they should be refused for their floor.
pub fn Harness.try_limits(edit self, stream: Int, floor: Int, ceiling: Int) -> Bool {
  var floors = @model_sender.streams.map(other => other.floor)
  floors[stream] = floor
  if @model_sender.promised_by(floors) < @settings.pages {
    @set_limits(stream, floor, ceiling)
    return true
  }

  // The plain sender isn't told, so the later steps would show any change.
  @link.clear()
  expect @sender.set_limits(stream, floor, ceiling, edit @link) fails BadLimits.too_much_promised
  expect @link.is_empty()
  false
}

pub fn Harness.set_floor(edit self, stream: Int, floor: Int) {
  @set_limits(stream, floor, @settings.window_pages)
}

pub fn Harness.set_ceiling(edit self, stream: Int, ceiling: Int) { @set_limits(stream, 0, ceiling) }

pub fn Harness.pages(self) -> List<Int> {
  List.filled_by(@settings.streams, stream => @sender.pages_of(stream) else panic("it's a stream"))
}

fn Harness.frames_sent(self) -> List<u8> {
  copy @link[if @model.has_header { 0 } else { min(16, @link.size) }..]
}

fn Harness.receive(
  edit self,
  stream: Int,
  expected: [u8],
  expected_closes: Int,
) -> List<plain.Frame> {
  var restored = List<u8>(), closes = 0
  @receiver.feed(@link, (named, event) => {
    expect named == stream
    @events += 1
    match event {
      :bytes(bytes) => restored.extend(bytes)
      :closed => closes += 1
    }
  })

  @receiver.finish()
  expect restored == expected and closes == expected_closes

  frames = @model.read(@link)
  expect frames.flat_map(frame => frame.payload) == expected
  expect @sender.free_pages() == @model.free_pages and @receiver.free_pages() == @model.free_pages
  for other, window in @model.windows {
    expect @sender.pages_of(other) == window.size and @receiver.pages_of(other) == window.size
    expect @sender.floor_of(other) == @model_sender.streams[other].floor
    expect @sender.ceiling_of(other) == @model_sender.streams[other].ceiling
  }

  expect @sender.promisable_pages() == @settings.pages - 1 - @model_sender.promised()
  @auditor.check(frames, @sender)
  frames
}
