// Measures what the shared pool saves on small packets of real text, among short connections.

import manystreams { Settings }
import random { Rng }
import ./rig { Link, Tally, check_saving }

// An old copy of some of this package's code, which is longer than any window. The savings that
// are expected below depend on it, so it isn't kept up to date.
const text: [u8] = embed "source_code.txt"
const packet_size = 100

// A link on which each connection of text reads on from a place of its own.
type Gateway { link: Link, rng: Rng, places: List<Size>, text_tally: Tally }

fn Gateway.new(settings: Settings) -> Gateway {
  var rng = random.new(1)
  places: List<Size> = List.filled_by(settings.streams, _ => rng.below(text.size))
  Gateway { link: Link.new(settings), rng, places, text_tally: Tally.new() }
}

fn Gateway.send_text(edit self, stream: Size) {
  place = if @places[stream] + packet_size <= text.size { @places[stream] } else { 0 }
  @text_tally.add(packet_size, @link.send(stream, text[place..place + packet_size]))
  @places[stream] = place + packet_size
}

fn Gateway.send_noise(edit self, stream: Size) { @link.send(stream, @rng.bytes(packet_size)) }

fn Gateway.close(edit self, stream: Size) {
  @link.close(stream)
  @places[stream] = @rng.below(text.size)
}

// Every stream is alike, and a connection lasts for 100 packets on average.
fn saved_on_short_connections(settings: Settings) -> F64 {
  var gateway = Gateway.new(settings)
  for _ in 0..500_000 {
    stream = gateway.rng.below(settings.streams)
    gateway.send_text(stream)
    if gateway.rng.below(100) == 0 { gateway.close(stream) }
  }

  gateway.text_tally.percent_saved()
}

// Half of the packets are on 100 streams of text that never close, and half are on short
// connections of noise.
fn saved_beside_noise() -> F64 {
  var gateway = Gateway.new(Settings { streams: 1000, pages: 500 })
  for _ in 0..1_000_000 {
    if gateway.rng.chance(0.5) {
      gateway.send_text(gateway.rng.below(100))
    } else {
      stream = 100 + gateway.rng.below(900)
      gateway.send_noise(stream)
      if gateway.rng.below(5) == 0 { gateway.close(stream) }
    }
  }

  gateway.text_tally.percent_saved()
}

// This is about half a point less than those streams save.
const least_saved_beside_noise = 44.39

fn main() {
  shared_pool = Settings { streams: 500, pages: 1000 }
  equal_windows = saved_on_short_connections(Settings { ..shared_pool, window_pages: 2 })
  check_saving("short connections", saved_on_short_connections(shared_pool), equal_windows - 3.0)
  check_saving("text beside noise", saved_beside_noise(), least_saved_beside_noise)
}
