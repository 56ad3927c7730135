// A slow, plain sender, whose link the real one has to match byte for byte. Each stream has lists
// of its own, bytes are compared one at a time, and the lowest score is found by looking at all.

import leb128
import manystreams { Settings }

pub data Stream {
  history: List<u8> = [],
  position: Int = 0,             // How many bytes it has sent.
  tables: List<List<u32>> = [],  // One for each page.
  saved: List<Int> = [],         // One for each page, oldest first.
  protection: Int = 0,
  resting_until: Int = 0,
  lost_gain: Int = 0,
  trial: Trial = :not_granted,
  turn_since: Int = 0,
  refused_bytes: Int = 0,
  floor: Int,
  ceiling: Int,
}

pub type Trial = not_granted | granted | late | running | running_late

pub data Sender {
  settings: Settings,
  new_stream: Stream,
  streams: List<Stream>,
  free_pages: Int,
  first_page_credit: Int,
  trial_credit: Int,
  late_credit: Int,
  has_spare_trial: Bool = true,
  // The latest of the rounds in which a turn was put off, plus its wait.
  spare_kept_until: Int = 0,
  round: Int = 0,
  bytes_this_round: Int = 0,
}

pub fn Sender.new(settings: Settings, floor: Int, ceiling: Int) -> Sender {
  new_stream = Stream { floor, ceiling }
  Sender {
    settings,
    new_stream,
    streams: List.filled(settings.streams, new_stream),
    free_pages: settings.pages,
    first_page_credit: settings.pages,
    trial_credit: settings.pages,
    late_credit: settings.pages,
  }
}

// This and the next two return frames, without the link's header.
pub fn Sender.write(edit self, number: Int, bytes: [u8]) -> List<u8> {
  var link = List<u8>()
  for payload in bytes.chunks(16_384) {
    var body = varint(number) + varint(payload.size)
    var tables = copy @streams[number].tables
    if tables.is_empty() { tables.push(List.filled(@settings.page_size / 8, u32(0))) }
    body += @streams[number].sequences(payload, edit tables, @settings.page_size)
    if not @streams[number].tables.is_empty() { @streams[number].tables = tables }
    @streams[number].position += payload.size
    body += @keep(number, payload, tables[0])
    link += frame(body)
    @bytes_this_round += payload.size
    if @bytes_this_round >= max(@settings.pool_size(), @settings.streams * 64) { @end_round() }
  }

  link
}

pub fn Sender.close(edit self, number: Int) -> List<u8> {
  @free_pages += @streams[number].saved.size
  @streams[number] = @new_stream
  frame(varint(number) + varint(0))
}

pub fn Sender.set_limits(edit self, number: Int, floor: Int, ceiling: Int) -> List<u8> {
  @streams[number].floor = floor
  @streams[number].ceiling = ceiling
  excess = max(@streams[number].saved.size - ceiling, 0)
  for _ in 0..excess { @streams[number].drop_oldest(@settings.page_size) }
  @free_pages += excess
  if ceiling == 0 { @streams[number].protection = 0 }
  if @streams[number].saved.size == ceiling { @streams[number].end_trial() }
  if excess == 0 { [] } else { frame(varint(number) + varint(0) + varint(excess)) }
}

pub fn Sender.promised(self) -> Int { @promised_by(@streams.map(stream => stream.floor)) }

// The most that such floors could add up to, whichever streams were closed.
pub fn Sender.promised_by(self, floors: [Int]) -> Int {
  floors.sum(floor => max(floor, @new_stream.floor))
}

fn frame(body: [u8]) -> List<u8> { concat([u16(body.size).le_bytes(), body]) }

fn varint(number: Int) -> List<u8> {
  var bytes = List<u8>()
  leb128.put(edit bytes, u64(number))
  bytes
}

fn escaped(count: Int) -> List<u8> {
  if count < 15 { [] } else { varint(count - 15) }
}

fn without_highest_bit(number: Int) -> Int { number - (1 << (u64(number).bit_width() - 1)) }

// Records a word's position, and returns how far back it was last recorded, or 0.
fn exchange(edit tables: List<List<u32>>, word: u32, position: Int) -> ignorable Int {
  hash = Int((u64(word) *% 0x9e37_79b9_7f4a_7c15) >> 32)
  size = tables[0].size
  var number = hash / size % (1 << u64(tables.size - 1).bit_width())
  if number >= tables.size { number = without_highest_bit(number) }
  entry = hash / 65_536 * 65_536 + position % 65_536
  previous = Int(replace(edit tables[number][hash % size], u32(entry)))
  if previous / 65_536 == hash / 65_536 { (entry - previous).floor_mod(65_536) } else { 0 }
}

fn Stream.sequences(
  edit self,
  payload: [u8],
  edit tables: List<List<u32>>,
  page_size: Int,
) -> List<u8> {
  start = @history.size
  text = concat([@history, payload])
  var out = List<u8>(), written = start, at = start
  while at + 4 <= text.size {
    distance = exchange(edit tables, text.load_le32(at), @position + at - start)
    from = at - distance
    is_cut = from < start and (from + 4 > start or from % page_size + 4 > page_size)
    if distance == 0 or from < 0 or is_cut or text[from..from + 4] != text[at..at + 4] {
      at += 1 + (at - written) / 32
      continue
    }

    var end = at
    while end < text.size and text[end] == text[end - distance] { end += 1 }
    for skipped in written + 1024..at by 32 {
      exchange(edit tables, text.load_le32(skipped), @position + skipped - start)
    }

    for inner in at + 2..end - 3 by 8 {
      exchange(edit tables, text.load_le32(inner), @position + inner - start)
    }

    while at > written and at > distance and text[at - 1] == text[at - 1 - distance] { at -= 1 }
    out.push(u8(min(at - written, 15) * 16 + min(end - at - 4, 15)))
    out += concat([escaped(at - written), text[written..at], u16(distance).le_bytes()])
    out += escaped(end - at - 4)
    for source in at - distance + 3..min(end - distance, start) { @saved[source / page_size] += 1 }
    (written, at) = (end, end)
  }

  if not @history.is_empty() {
    for skipped in written + 1024..text.size - 3 by 32 {
      exchange(edit tables, text.load_le32(skipped), @position + skipped - start)
    }
  }

  if written < text.size {
    out.push(u8(min(text.size - written, 15) * 16))
    out += concat([escaped(text.size - written), text[written..]])
  }

  out
}

// Adds a payload to a stream's history, and returns the sources of its new pages.
fn Sender.keep(edit self, number: Int, payload: [u8], first_table: [u32]) -> List<u8> {
  page_size = @settings.page_size
  var sources = List<u8>(), at = 0
  while at < payload.size {
    if @streams[number].history.size % page_size == 0 {
      source = @next_page(number, payload[at..].first_items(page_size).size)
      sources += varint(source)
      edit stream = @streams[number]
      if source > 0 {
        count = stream.tables.size
        stream.tables.push(
          if count == 0 { copy first_table } else { copy stream.tables[without_highest_bit(count)] }
        )
      } else if stream.history.is_empty() {
        at += page_size
        continue
      } else {
        stream.history.remove_range(0, page_size)
      }
    }

    piece = payload[at..].first_items(page_size - @streams[number].history.size % page_size)
    @streams[number].history.extend(piece)
    at += piece.size
  }

  sources
}

fn Stream.gain(self) -> Int { @saved.first() else 0 }

// The lowest gives a page first.
fn Stream.rank(self) -> (Int, Int) { (@gain(), -@saved.size) }

fn Stream.is_eligible(self) -> Bool { @saved.size > @floor and @protection == 0 }

// The streams, in the order that settles ties.
fn Sender.tie_order(self) -> List<Int> {
  count = @streams.size
  first = (1 << u64(count - 1).bit_width()) - count
  List.filled_by(count, place => (first + place) % count)
}

fn Sender.others_above_floor(self, number: Int) -> List<Int> {
  @tie_order()
    .filter(other => other != number and @streams[other].saved.size > @streams[other].floor)
}

fn Sender.is_full(self, number: Int) -> Bool {
  @streams[number].saved.size == @streams[number].ceiling
    or (@free_pages == 0 and @others_above_floor(number).is_empty())
}

fn Sender.next_page(edit self, number: Int, piece_size: Int) -> Int {
  if @is_full(number) {
    @streams[number].end_trial()
    return 0
  }

  if @free_pages > 0 {
    @free_pages -= 1
    is_protected = @request_page(number, 0)
    @grow(number, is_protected)
    if @streams[number].saved.size == 1 { @streams[number].protection = 2 }
    return 1
  }

  holders = @others_above_floor(number)
  is_below_floor = @streams[number].saved.size < @streams[number].floor
  if (is_below_floor or @has_turn(number))
      and not holders.any(other => @streams[other].is_eligible())
      and holders.min_by(other => @streams[other].rank()) is some(lowest) {
    @streams[lowest].protection = 0
  }

  eligible = holders.filter(other => @streams[other].is_eligible())
  if eligible.min_by(other => @streams[other].rank()) is some(giver)
      and (@is_owed_share(number, giver) or @request_page(number, @streams[giver].gain())) {
    @streams[giver].lose_page(@round, @settings.page_size)
    @grow(number, true)
    return 2 + giver
  }

  if @streams[number].trial is :late {
    @spare_kept_until = max(@spare_kept_until, @round + @wait_of(number))
  }

  // These are all the bytes that it will send before it asks again.
  @streams[number].refused_bytes += if @streams[number].saved.is_empty() {
    piece_size
  } else {
    @settings.page_size
  }

  0
}

fn Sender.is_owed_share(self, number: Int, giver: Int) -> Bool {
  @streams[giver].gain() == 0
    and @streams[number].saved.size < @settings.pages / @streams.size < @streams[giver].saved.size
}

fn Sender.wait_of(self, number: Int) -> Int { @round - @streams[number].turn_since }

fn Sender.has_turn(self, number: Int) -> Bool {
  if @streams[number].trial is not :late { return @streams[number].trial is not :not_granted }
  @late_credit > 0 or (@has_spare_trial and @round + @wait_of(number) >= @spare_kept_until)
}

fn Sender.request_page(edit self, number: Int, giver_gain: Int) -> Bool {
  has_turn = @has_turn(number)
  edit stream = @streams[number]
  if stream.saved.size < stream.floor { return true }
  if has_turn {
    if stream.trial is :granted { stream.trial = :running }
    if stream.trial is :late {
      stream.trial = :running_late
      stream.refused_bytes = 0
      if @late_credit <= 0 { @has_spare_trial = false }
      @trial_credit -= min(stream.ceiling, @settings.pages) * 2 * 16
      @late_credit -= min(stream.ceiling, @settings.pages) * 2 * 32
    }

    return true
  }

  is_resting = @round < stream.resting_until
  if (if is_resting { stream.lost_gain } else { stream.gain() }) > 2 * giver_gain { return true }
  if not stream.saved.is_empty() or is_resting or @first_page_credit <= 0 { return false }
  @first_page_credit -= 2 * 16
  true
}

fn Sender.grow(edit self, number: Int, is_protected: Bool) {
  @streams[number].saved.insert(0, 0)
  if is_protected { @streams[number].protection = 2 }
  if @is_full(number) { @streams[number].end_trial() }
}

fn Stream.is_running(self) -> Bool { @trial is :running | :running_late }

fn Stream.end_trial(edit self) {
  @trial = :not_granted
  @refused_bytes = 0
}

fn Stream.lose_page(edit self, round: Int, page_size: Int) {
  if @is_running() { @trial = :not_granted }
  @resting_until = round + 16
  @lost_gain = max(@lost_gain, @gain())
  @drop_oldest(page_size)
}

fn Stream.drop_oldest(edit self, page_size: Int) {
  @saved.remove(0)
  @history.remove_range(0, min(page_size, @history.size))
  child = @tables.remove(@tables.size - 1)
  if @tables.is_empty() { return }
  now = @position
  for slot, edit entry in @tables[without_highest_bit(@tables.size)] {
    if (now - child[slot]).floor_mod(65_536) < (now - entry).floor_mod(65_536) {
      entry = child[slot]
    }
  }
}

fn Sender.end_round(edit self) {
  @bytes_this_round = 0
  @round += 1
  for edit stream in @streams {
    stream.saved = stream.saved.map(bytes => bytes / 2)
    stream.lost_gain /= 2
    stream.protection = max(stream.protection - 1, 0)
    if stream.trial is :granted { stream.trial = :late }
    if stream.is_running() and stream.protection == 0 { stream.trial = :not_granted }
    if stream.is_running() { @trial_credit -= stream.saved.size * 16 }
    if stream.trial is :running_late { @late_credit -= stream.saved.size * 32 }
  }

  @first_page_credit = min(@first_page_credit, 0) + @settings.pages
  @trial_credit = min(@trial_credit, 0) + @settings.pages
  @late_credit = min(@late_credit, 0) + @settings.pages
  if @late_credit > 0 { @has_spare_trial = true }
  for number in @tie_order().sorted_by(other => -@streams[other].refused_bytes) {
    if @trial_credit <= 0 or @streams[number].refused_bytes == 0 { break }
    @streams[number].refused_bytes = 0
    if @streams[number].trial is not :late { @streams[number].turn_since = @round }
    @streams[number].trial = :granted
    @trial_credit -= min(@streams[number].ceiling, @settings.pages) * 2 * 16
  }
}
