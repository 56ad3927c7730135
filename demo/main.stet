// Sends a gateway's traffic through both ends of a link, checks that it's restored, and compares a
// shared pool with equal windows in the same memory, and with a full window for every stream. Then
// it shares the pool again, with the floors and ceilings of an operator who knows the traffic.

import manystreams { Compressor, Decompressor, Settings }
import ./traffic { Kind, Packet, Traffic, kind_of }

const pages_per_stream = 2
const full_window_pages = 16
const carousel_floor = 12
const packets_per_batch = 64

type StreamCount = Int where 1 <= it <= 0xffff_ffff / full_window_pages

type Tally { input: Int = 0, output: Int = 0 }

type Gateway {
  sender: Compressor,
  receiver: Decompressor,
  has_limits: Bool,
  link: List<u8> = [],
  tallies: List<Tally>,  // One for each Kind.
  sending_time: Duration = 0s,
  receiving_time: Duration = 0s,
}

// Tells the sender what's known of a new connection.
fn Gateway.open(edit self, stream: Size) {
  if not @has_limits { return }
  match kind_of(stream) {
    :encrypted => @sender.set_limits(stream, 0, 0, edit @link)
    :carousel => @sender.set_limits(stream, carousel_floor, full_window_pages, edit @link)
    :telemetry | :web => {}
  }
}

fn Gateway.send(edit self, packets: [Packet]) {
  @link.clear()
  start = Clock.monotonic()
  for packet in packets {
    before = @link.size
    @sender.write(packet.stream, packet.bytes, edit @link)
    if packet.is_last {
      @sender.close(packet.stream, edit @link)
      @open(packet.stream)
    }

    edit tally = @tallies[Int(packet.kind)]
    tally.input += packet.bytes.size
    tally.output += @link.size - before
  }

  @sending_time += Clock.monotonic() - start
}

fn Gateway.receive(edit self, expected: [Packet]) {
  start = Clock.monotonic()
  var count = 0
  @receiver.feed(@link, (stream, event) => if event is :bytes(bytes) {
    if stream != expected[count].stream or bytes != expected[count].bytes {
      panic("a packet was changed")
    }

    count += 1
  })

  if count != expected.size { panic("a packet was lost") }
  @receiving_time += Clock.monotonic() - start
}

fn Gateway.total(self) -> Tally {
  Tally { input: @tallies.sum(tally => tally.input), output: @tallies.sum(tally => tally.output) }
}

fn run(settings: Settings, megabytes: u32, has_limits: Bool = false) -> Gateway {
  var source = Traffic.new(settings.streams)
  var gateway = Gateway {
    sender: Compressor.new(settings),
    receiver: Decompressor.new(settings),
    has_limits,
    tallies: Kind.all.map(_ => Tally {}),
  }

  for stream in 0..settings.streams { gateway.open(stream) }
  while gateway.total().input < Int(megabytes) * 1_000_000 {
    packets = List.filled_by(packets_per_batch, _ => source.next())
    gateway.send(packets)
    gateway.receive(packets)
  }

  gateway.receiver.finish()
  gateway
}

fn report(title: Str, settings: Settings, megabytes: u32, has_limits: Bool = false) {
  gateway = run(settings, megabytes, has_limits)
  total = gateway.total()
  Console.print("{title}, {settings.pages.with_commas()} pages: {total.saving()} saved")
  for kind in Kind.all {
    var streams = 0, pages = 0
    for stream in 0..settings.streams {
      if kind_of(stream) != kind { continue }
      streams += 1
      pages += (gateway.receiver.pages_of(stream) else panic("the settings have this stream"))
    }

    tally = gateway.tallies[Int(kind)]
    if tally.input == 0 { continue }
    held = (F64(pages) / F64(streams)).to_fixed(1)
    Console.print(
      "  {kind.name.pad_end(10)}{held.pad_start(5)} pages each{tally.saving().pad_start(8)} saved"
    )
  }

  sending = speed(total.input, gateway.sending_time)
  Console.print(
    "  compressed at {sending}, restored at {speed(total.input, gateway.receiving_time)}"
  )
}

fn Tally.saving(self) -> Text {
  "{(100.0 * F64(@input - @output) / F64(@input)).to_fixed(1)}%"
}

fn speed(bytes: Int, time: Duration) -> Text {
  "{(F64(bytes) / time.float_seconds() / 1e6).to_fixed(0)} MB/s"
}

fn read_arguments() -> (StreamCount, u32)? {
  arguments = Env.args()
  if arguments.is_empty() { return (10_000, 4000) }
  [streams, megabytes] = arguments else return none
  amount = try u32.of(try megabytes.to_int())
  if amount == 0 { return none }
  (try StreamCount.of(try streams.to_int()), amount)
}

fn main() -> u8 {
  (streams, megabytes) = read_arguments() else {
    Log.line("usage: demo [STREAMS MEGABYTES]")
    return 2
  }

  shared_pool = Settings {
    streams,
    pages: streams * pages_per_stream,
    window_pages: full_window_pages,
  }

  report("Equal windows", Settings { ..shared_pool, window_pages: pages_per_stream }, megabytes)
  report("Shared pool", shared_pool, megabytes)
  report("Full windows", Settings { ..shared_pool, pages: streams * full_window_pages }, megabytes)
  report("Floors and ceilings", shared_pool, megabytes, has_limits: true)
  0
}
