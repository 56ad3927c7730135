// Measures what the shared pool saves on small packets of real text, among short connections.

import manystreams { Compressor, Settings }
import random { Rng }
import ./rig { check_saving }

// An old copy of some of this package's code, which is longer than any window. The savings that
// are expected below depend on it, so it isn't kept up to date.
const text: [u8] = embed "source_code.txt"
const packet_size = 100

// A link on which each connection of text reads on from a place of its own.
type Gateway {
  sender: Compressor,
  rng: Rng,
  places: List<Size>,
  text_input: Int = 0,
  text_output: Int = 0,
}

fn Gateway.new(settings: Settings) -> Gateway {
  var rng = random.new(1)
  places: List<Size> = List.filled_by(settings.streams, _ => rng.below(text.size))
  Gateway { sender: Compressor.new(settings), rng, places }
}

fn Gateway.send_text(edit self, stream: Size) {
  place = if @places[stream] + packet_size <= text.size { @places[stream] } else { 0 }
  var link = List<u8>()
  @sender.write(stream, text[place..place + packet_size], edit link)
  @places[stream] = place + packet_size
  @text_input += packet_size
  @text_output += link.size
}

fn Gateway.send_noise(edit self, stream: Size) {
  var link = List<u8>()
  @sender.write(stream, @rng.bytes(packet_size), edit link)
}

fn Gateway.close(edit self, stream: Size) {
  var link = List<u8>()
  @sender.close(stream, edit link)
  @places[stream] = @rng.below(text.size)
}

fn Gateway.percent_saved(self) -> F64 { 100.0 * F64(@text_input - @text_output) / F64(@text_input) }

// Every stream is alike, and a connection lasts for 100 packets on average.
fn saved_on_short_connections(settings: Settings) -> F64 {
  var gateway = Gateway.new(settings)
  for _ in 0..500_000 {
    stream = gateway.rng.below(settings.streams)
    gateway.send_text(stream)
    if gateway.rng.below(100) == 0 { gateway.close(stream) }
  }

  gateway.percent_saved()
}

// Half of the packets are on 100 streams of text that never close, and half are on short
// connections of noise.
fn saved_beside_noise() -> F64 {
  var gateway = Gateway.new(Settings { streams: 1000, pages: 500 })
  for _ in 0..1_000_000 {
    if gateway.rng.chance(0.5) {
      gateway.send_text(gateway.rng.below(100))
    } else {
      stream = 100 + gateway.rng.below(900)
      gateway.send_noise(stream)
      if gateway.rng.below(5) == 0 { gateway.close(stream) }
    }
  }

  gateway.percent_saved()
}

// What those streams save if a free first page is only protected while the ration lasts.
const saved_with_rationed_protection = 45.39

fn main() {
  shared_pool = Settings { streams: 500, pages: 1000 }
  equal_windows = saved_on_short_connections(Settings { ..shared_pool, window_pages: 2 })
  check_saving("short connections", saved_on_short_connections(shared_pool), equal_windows - 3.0)
  check_saving("text beside noise", saved_beside_noise(), saved_with_rationed_protection - 1.0)
}
