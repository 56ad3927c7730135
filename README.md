# Many Streams, One Memory

A Stet package that compresses thousands of streams over one reliable, ordered link, in a fixed amount of memory. Each stream's window of history is made of pages from one pool. The sender measures how many bytes each stream's oldest page has been saving, which is its *gain*, and moves pages from the streams that gain little to those that gain more. The losers get to try again now and then. Every move travels in the link, so the receiver follows with a pool of the same size.

## Using it

Add it with `stet add PATH/TO/THIS/FOLDER local/manystreams`. This is examples/basic.stet, as you'd write it in your own project:

```stet
import local/manystreams { Compressor, Decompressor, Settings }

fn main() {
  settings = Settings { streams: 10_000, pages: 20_000 }
  var sender = Compressor.new(settings), receiver = Decompressor.new(settings)

  var link = List<u8>()
  sender.write(7, "meter 12 reads 230 volts", edit link)
  sender.write(4096, "GET /index.html", edit link)
  sender.write(7, "meter 12 reads 231 volts", edit link)
  sender.close(7, edit link)

  // The link's bytes may arrive in pieces of any size.
  for piece in link.chunks(10) {
    receiver.feed(piece, (stream, event) => match event {
      :bytes(bytes) => Console.print("{stream}: {bytes.utf8_lossy()}")
      :closed => Console.print("{stream} closed")
    })
  }

  receiver.finish()
}
```

| Call | What it does |
|-|-|
| `Compressor.with_default_limits(settings, floor, ceiling)` | Creates a sender as `new` does, but with the [floor and ceiling that streams start with](#defaults-for-every-stream). |
| `sender.write(stream, bytes, edit link)` | Appends the compressed bytes to `link`, and holds nothing back. Streams are numbered from 0, and needn't be opened. |
| `sender.close(stream, edit link)` | Frees the stream's pages at both ends, and puts its floor and ceiling back to the defaults. Call it before you give the number to a new stream. |
| `sender.set_limits(stream, floor, ceiling, edit link)` | Replaces the stream's [floor and ceiling](#floors-and-ceilings), which are in pages. |
| `sender.floor_of(stream)`, `sender.ceiling_of(stream)`, `sender.promisable_pages()` | Say what those are, and how many more pages can be promised. |
| `receiver.feed(bytes, deliver)` | Calls `deliver` for each frame that's now complete, unless it only frees pages. That closure isn't allowed to fail, so catch your own errors inside it. `feed` fails with `Damaged` if the link breaks the format, and so does every later call. |
| `receiver.finish()` | Fails if the link ended inside a frame. It can't tell if whole frames are missing from the end. |
| `pages_of(stream)`, `free_pages()` | Say where the pages are, at either end. |
| `sender.gain_of(stream)`, `sender.is_eligible(stream)` | Say what the sender has measured, and whether the stream could lose a page now, for which it has to hold more than its floor. One that has just got its first page is protected while that's measured, and a later page may protect it too. That ends early if no stream is eligible when a starved one's turn comes, or when one below its floor needs a page. |

Both ends need the same `Settings`, and the receiver checks that they do.

| Setting | Default | Limits |
|-|-|-|
| `streams`, `pages` | | 1 to 2³² − 1 |
| `page_size` | 2,048 | A power of two from 64 to 32,768 |
| `window_pages`, the most that one stream may hold | 16 | Up to 64 KiB in all |

The receiver needs about `pages × page_size` bytes, and the sender half as much again for its index. At the receiver, each stream adds 12 bytes and each page 14. At the sender those are under 100 and under 50. The example's two ends come to about 100 MB together when they're full.

The coding is LZ77 with no entropy stage, much like LZ4, and link/wire.stet describes it. There's no checksum, so a link that flips a bit can give wrong bytes, or give them to the wrong stream. Sizes aren't secret either: they depend on a stream's own content, and on how many pages the others leave it.

## Floors and ceilings

If you know what a connection carries, you can tell the sender at any time. The receiver needs no matching call.

```stet
// A slow stream that repeats every 3,000 bytes is sure of three pages.
sender.set_limits(7, 3, settings.window_pages, edit link)

// History can't help an encrypted one, so it gets none.
sender.set_limits(4096, 0, 0, edit link)
```

A stream starts with the sender's defaults, which are a floor of 0 and a ceiling of `window_pages` unless you [choose others](#defaults-for-every-stream). Closing it restores those, so set any others again for each new connection.

- **A floor is a promise.** The stream gets each page up to it at the moment that it needs one, and keeps those however idle it is. Until then, the others use them. From its floor upward it competes as usual.
- **A ceiling is the most that a stream may hold.** If it holds more, its oldest pages are freed at once at both ends, and it keeps its newest history. Only then does the call append anything to `link`. With a ceiling of 0, a stream is still compressed within each frame.

A call that's refused changes nothing and sends nothing.

| It fails with | If |
|-|-|
| `UnknownStream` | The settings have no such stream. |
| `BadLimits.out_of_range` | It isn't true that 0 ≤ floor ≤ ceiling ≤ `window_pages`. |
| `BadLimits.too_much_promised` | The floors together wouldn't leave a page of the pool unpromised. One that's below the default floor counts as the default. |

In test/slow_streams.stet, 100 slow streams that repeat every 3,000 bytes share 2,000 pages with 900 encrypted ones. With a floor of 3 they save 98.9%, and without one 59%.

A receiver from before this feature reports the frame that frees pages as damage, so update it before you set a ceiling below what a stream holds. The rest of the link's format is the same.

### Defaults for every stream

To give nearly every connection the same floor and ceiling, choose them when you create the sender. They stay the same for its life, they send nothing, and the receiver is created as usual.

```stet
// Two pages each, and share the rest.
settings = Settings { streams: 1000, pages: 3000 }
var sender = Compressor.with_default_limits(settings, floor: 2, ceiling: settings.window_pages)

// One stream can still be set higher or lower, until it's closed.
sender.set_limits(7, 0, 0, edit link)
sender.close(7, edit link)  // Its floor is 2 again, and its ceiling 16.
```

- **Defaults can be refused,** and then you get no sender. They fail with `BadLimits.out_of_range` just as one stream's would, and with `BadLimits.too_much_promised` unless `streams × floor` is less than `pages`. So two pages each for 1,000 streams is refused in a pool of under 2,001.
- **Leave a tenth of the pool unpromised,** and at least three full windows, besides the pages that you want streams to earn. Trials use about a sixteenth of the whole pool however much is promised, and they take that from the rest. This goes for floors that are set one by one too. With 1,000 streams and a default floor of 2, one had 5% of the packets and repeated every 13,000 bytes, beside encrypted ones. It saved nothing with 2,001 pages, 60% with 2,020, 88% with 2,080 and 99% with 2,200. With no floors, it saved 99% with 2,020.
- **The default floor is always promised to every stream,** so that a close can put it back. Setting a stream's floor lower than that lets the others use its pages, but doesn't add to `promisable_pages()`.

With those settings and defaults, the 100 slow streams in test/slow_streams.stet save 95%, though the sender isn't told which they are.

## The demo

    stet build demo/main.stet -o tmp/demo
    tmp/demo              # 10,000 streams and 4,000 MB, in about a minute
    tmp/demo 1000 200     # 1,000 streams and 200 MB

It makes up a gateway's traffic, in which 70% of the streams are encrypted and can't shrink, and checks that every packet is restored. These are the bytes that it saves:

| | Pool | All traffic | Telemetry | Web | Carousel |
|-|-:|-:|-:|-:|-:|
| Two pages for every stream | 41 MB | 8.5% | 77% | 57% | −1% |
| **The same pages, shared** | 41 MB | 12.4% | 78% | 70% | 41% |
| A full window for every stream | 328 MB | 15.6% | 79% | 73% | 95% |
| **Shared, with floors and ceilings** | 41 MB | 15.3% | 78% | 70% | 94.5% |

In the last row, each encrypted connection has a ceiling of 0, and each carousel a floor of 12.

With the shared pool, one core of an AMD EPYC compresses that mix at about 1 GB/s, and restores it at about 4 GB/s.

## When equal windows do better

Sharing pays when streams differ. A stream's *equal share* is `pages / streams`, rounded down. One that holds less takes any page that an eligible stream holds beyond its own share, if that stream gains nothing. But pages that have a gain, are protected or are on trial stay where they are, so an equal share isn't a promise.

In the cases below, set `window_pages` to `pages / streams` to get equal windows. Or make that the [default floor](#defaults-for-every-stream), with at least one page more in the pool, which saved as much in the first two.

- **If the streams are all alike, sharing loses in a pool that's only just large enough,** and may do so in anything under twice that. Here 100 streams send packets of 1,000 bytes. Each connection repeats its own 6,000 bytes, which needs four pages, and closes after 200 packets on average. These are for the second half of 200,000 packets, and the range is over different pools and runs.

  | Pages | Equal windows | Shared |
  |-|-:|-:|
  | 400 | 96% | 63% |
  | 450 to 700 | 96% | 64% to 96% |
  | 800 | 96% | 95% |

- **Text that comes in bursts loses too,** since a stream's pages save nothing between its bursts. Here 1,000 streams each read on from their own place in 10 MB of Python source, and never close. These are for the second half of 4 million packets of 100 bytes.

  | Pages | Equal windows | Shared, no bursts | 100 packets in a row | 1,000 in a row |
  |-|-:|-:|-:|-:|
  | 2,000 | 46.3% | 44.9% | 39.6% | 40.9% |
  | 4,000 | 49.3% | 49.0% | 47.8% | 38.3% |
  | 8,000 | 52.0% | 51.8% | 51.5% | 49.3% |

- **Short connections of text lose a point or two.** On 10,000 streams with 20,000 pages, sharing saved 43.2% and two pages for every stream saved 44.5%. That was the same packets with no bursts, on connections that closed after 100 on average.
- **A stream with a small share of the traffic may never keep a long window,** even beside streams that gain nothing. One that repeated every 13 KB shared 16 pages with an encrypted stream. It saved 33% with 2% of the traffic and nothing with 0.5%, and 99% when they had eight pages each. If you know which streams those are, give them floors.

## Long repeats in tiny writes

A write's first bytes are indexed the most closely, so tiny writes fill the index before they fill the window, and a distant repeat may be missed. This is what one stream with the default window of 16 pages saves, when it sends the same random bytes round and round:

| Size of a write | Repeats every 12,000 bytes | 20,000 | 30,000 |
|-|-:|-:|-:|
| 32 | 75% | 52% | −15% |
| 64 | 87% | 71% | 12% |
| 128 | 93% | 92% | 61% |
| 256 | 96% | 96% | 95% |

So in writes of under about 200 bytes, only count on repeats within a third of the window. To reach further, gather them into larger writes.

## Speed

    stet build bench/main.stet -o tmp/bench
    tmp/bench gateway TEXT_FILE

That sends 2 GB of packets of 64 to 1,400 bytes, on 10,000 streams that share 20,000 pages. Half of the streams are encrypted, and half read from your file. With 38 MB of source code, HTML, JSON and logs, the same core compresses them in 3.4 to 5.2 s and restores them in 1.1 to 1.7 s, depending on how busy the machine's memory is. In place of `gateway`, the loads `tiny`, `small_pages`, `bulk` and `sparse` try other settings and sizes.

Once for each poolful of input, a write also does upkeep on every stream and page. Now and then a page move has either end tidy its lists of pages too. Each takes at most a few milliseconds at this size.

## What's proved

proved.stet has the rules that concern both ends. Both are held to link/format.stet and link/reading.stet, which say in plain terms what a link means.

### The data

- **Every stream is restored exactly.** The receiver accepts all that the sender wrote, and delivers it to the right streams and in order. Both ends then agree on who holds how many pages. That holds for any writes, closes, floors, ceilings and defaults, and for a link that arrives unchanged in pieces of any size.
- **No stream copies another's bytes, even if the sender is hostile.** What a frame delivers depends only on that frame, on how full each window is, and on what its own stream has been given since it was last closed. So an inherited page's old bytes never show.
- **No input crashes or hangs the receiver.** `feed` delivers just what the bytes mean, and fails just when they break the format.

### The pages

A stream is *eligible* to lose a page if it holds more than its floor and isn't *protected*, as it may be for a while after it gets one. A *trial* is a starved stream's turn to try again. A *round* is about a poolful of input. NOTES.md has the details.

- **The pool never grows.** Its held and free pages always add up to `pages`, no page has two holders, and no stream has more than `window_pages`.
- **The sender only takes a page when none is free,** and then from the eligible stream with the lowest gain, other than the one that's asking. Of those that tie, it's one that holds the most pages. That's by `gain_of` and `is_eligible` at that moment.
- **Floors and ceilings are kept.** No page is taken from a stream that holds its floor or less, and none holds more than its ceiling. The floors always leave a page unpromised, and still would if any streams were closed.
- **A stream that asks for a page gets one if it's below its floor, if it's on trial, or if one is free,** unless its window is full. It's full at its ceiling, or when no page is free and no other stream is above its floor. **That a stream with no pages asks for one is only tested,** so the proofs alone don't show that it gets its floor.
- **A stream that asks for a page gets one if it's below its equal share and its ceiling,** whenever an eligible stream has no gain and holds more than its own share.
- **A stream that takes a page, or is given a free first one, is protected until two rounds have ended,** so no page is taken from it. That ends sooner only if it's closed or given a ceiling of 0, or if a floor or a trial has nowhere else to get a page. In that last case, the stream that loses its protection has the lowest gain of those that could give one.
- **A stream with a ceiling of 0 never has a trial or waits for one.**

When rounds and trials begin and end is only tested. A turn waits for a silent stream for any length of time, but it may then be put off, so that streams which wake together keep to the ration for trials. A trial can end before the window is full, if its stream loses a page or goes a round or two without a new one.

### The calls

- **Every stream starts with the defaults, and goes back to them when it's closed.** They never change, and a close leaves the other streams' pages, floors and ceilings alone. `with_default_limits` succeeds exactly when neither of its refusals applies.
- **`set_limits` does just what it's asked.** It succeeds exactly when none of its three refusals applies, and then frees just the stream's pages beyond its ceiling. If there are none, it sends nothing. A refused call changes nothing.
- **`write`, `close` and `set_limits` always finish,** and the first two only fail for an unknown stream. They don't panic, unless one of the running counts below overflows.
- **Making a frame allocates nothing, and nor does `feed`.** `write`, `close` and `set_limits` then append the frame to your list.

Which failure a refused call gives is only tested, and so is what `floor_of` and `ceiling_of` report.

The proofs stop at the closure that you give `feed`. They follow each event as far as `hand_over` in link/decompressor.stet, the few lines that call it, and they're made for the closures in this project. That your closure is given those events and no others is only tested, and it may itself panic or allocate. Running out of memory isn't covered either.

## What's only tested, or checked as it runs

- **The format is the one that link/wire.stet describes.** A link that's worked by hand checks that, and so does a plain receiver that has a separate history for each stream, on both real and hostile frames. Which `Damaged` case a bad link gets is only tested too.
- **Anything is compressed at all.** A sender that found no matches would pass the proofs. On real text and generated traffic, the link has to match a slow, plain sender's byte for byte. That also tests that one stream's content doesn't change which matches another finds in its window.
- **Gains are the bytes really saved, and protection starts and ends when it should,** beyond what's proved above. An auditor works both out again from the link, and checks every move.
- **Pages go where they help, and every starved stream gets a turn.** A sender that never gave any stream a page would pass the proofs too. These are tested by example and on generated traffic, and test/full_size.stet runs ten thousand streams. The other scripts in test/ check what's saved among short connections, among streams that are alike, with floors, and beside streams that wake or send tiny packets. slow/demo.sh checks what the demo saves.
- **Trials go to the streams with the most bytes, and keep to their ration** however long streams were silent. One that sends once in many rounds still gets its turn. Those are tested on generated traffic.
- **A repeat that fits the window is found in large writes.** That's tested on generated sizes, and in test/large_writes.stet.
- **The pages of a floor or an equal share aren't charged to a ration, and a ceiling doesn't make a stream rest.** Examples check those, and the plain sender follows floors and ceilings that change at random.
- **Defaults act just as limits that are set by hand.** The two links have to match byte for byte, on generated traffic and in test/slow_streams.stet.
- **The sender's running counts don't overflow.** Bytes saved, bytes in a round, rounds, refused bytes and rations are checked as they grow, in sharing/counts.stet.

`stet add` reports about 150 guards, which are checks that stay in the built code. Apart from those counts, the proofs show that none fails in `new`, `with_default_limits`, `write`, `close`, `set_limits`, `feed` or `finish`. Your program's first `stet release` proves some of the package's claims again, which takes up to about three minutes on four cores. slow/user_release.sh checks that it succeeds.

## The code

memory/ has the pool that both ends keep, and link/ has the format and the two ends. Only the sender uses search/, which finds matches, and sharing/, which measures gains and moves pages. NOTES.md gives the rules for that. memory/shape.stet, and format.stet, reading.stet and encoding.stet in link/, are only for proofs. Among thousands of streams nearly every window is out of the cache, so both ends prefetch a good deal, and the comments say why.
