# Many Streams, One Memory

This is a Stet package that compresses thousands of streams over one reliable, ordered link, in a fixed amount of memory. It's for a program such as a broadband gateway, which has too many connections to keep a long history for each.

A stream is compressed by copying from its *window*, which is the latest bytes that it has sent. Here every window is made of pages from one pool. The sender measures which streams gain from their pages, and moves pages to them from those that don't. Every move travels in the link, so the receiver follows with a pool of the same size.

## A first program

Make a project, and add this folder to it:

    stet new gateway tool empty
    cd gateway
    stet add PATH/TO/THIS/FOLDER local/manystreams

Put this in src/main.stet. It sends three packets on two streams, closes one of them, and restores it all at the other end.

```stet
import local/manystreams { Compressor, Decompressor, Settings }

fn main() {
  settings = Settings { streams: 10_000, pages: 20_000 }
  var sender = Compressor.new(settings), receiver = Decompressor.new(settings)

  var link = List<u8>()
  sender.write(7, "meter 12 reads 230 volts", edit link)
  sender.write(4096, "GET /index.html", edit link)
  sender.write(7, "meter 12 reads 231 volts", edit link)
  sender.close(7, edit link)

  // The link's bytes may arrive in pieces of any size.
  for piece in link.chunks(10) {
    receiver.feed(piece, (stream, event) => match event {
      :bytes(bytes) => Console.print("{stream}: {bytes.utf8_lossy()}")
      :closed => Console.print("{stream} closed")
    })
  }

  receiver.finish()
}
```

`stet run src/main.stet` then prints:

    7: meter 12 reads 230 volts
    4096: GET /index.html
    7: meter 12 reads 231 volts
    7 closed

In this folder, `stet run examples/basic.stet` runs the same program.

## The calls

| Call | What it does |
|-|-|
| `Compressor.new(settings)`, `Decompressor.new(settings)` | Create the sender and the receiver. |
| `sender.write(stream, bytes, edit link)` | Compresses a stream's next bytes, and appends them to `link`. |
| `sender.close(stream, edit link)` | Ends a stream, and frees its pages at both ends. |
| `receiver.feed(bytes, deliver)` | Reads more of the link, and calls `deliver` with each event. |
| `receiver.finish()` | Checks that the link didn't end inside a frame. |
| `pages_of(stream)`, `free_pages()` | Say where the pages are, at either end. |

Streams are numbered from 0, and needn't be opened. Close one before you give its number to a new connection. `write` and `close` fail with `UnknownStream` if the settings have no such stream.

A write holds nothing back. It's sent as *frames* of up to 16 KiB of your bytes, and each arrives as one event, so a longer write arrives as several and an empty one sends nothing. A close always sends an event, even if the stream has never written.

The closure that you give `feed` isn't allowed to fail, so catch your own errors inside it. `feed` fails with `Damaged` if the link breaks the format, and so does every later call.

Both ends need the same `Settings`, and the receiver checks that they have them.

| Setting | What it is | Default | Limits |
|-|-|-|-|
| `streams` | How many streams there are | | 1 to 2³² − 1 |
| `pages` | How many pages the pool has | | 1 to 2³² − 1 |
| `page_size` | The bytes in a page | 2,048 | A power of two from 64 to 32,768 |
| `window_pages` | The most pages that one stream may hold | 16 | Up to 64 KiB in all |

## How pages are shared

You don't have to manage the pages, but the rest of this page uses these words. NOTES.md has the finer rules.

- A stream's **gain** is how many bytes its oldest page has been saving. `sender.gain_of(stream)` returns it.
- Time is counted in **rounds**. A round is as much input as the pool holds, or 64 bytes for each stream if that's more. Gains are halved after each.
- A stream that takes a page from another, or gets its first, is **protected** until two rounds have ended, so that it has time to show a gain. A later free page may protect it too.
- A stream is **eligible** to lose a page if it isn't protected, and holds more than any [floor](#floors-and-ceilings) that you've given it. `sender.is_eligible(stream)` says whether it is.
- A stream's **equal share** is `pages / streams`, rounded down, whether or not the other streams are in use.
- A **trial** is a stream's turn to grow a full window without showing a gain first. Turns go to the streams that have been refused pages for the most bytes, which is how one that has lost its pages gets to try again.

When a stream has filled its newest page, it gets a free one until its window is full. If none is free, it may take one from the eligible stream with the lowest gain. It *bids* its own gain for that page, and wins if that's more than twice the other's. It needs no bid if it's below its equal share, and the other is above its own and gains nothing. Nor does it if it's on trial or below its floor, and then if no stream is eligible, one loses its protection early. A stream that's refused, or whose window is full, reuses its own oldest page.

A stream with no pages may take a first one without a bid, too. Those first pages and trials aren't earned, so each has a **ration** of about a sixteenth of the pool. A stream that gets no page is still compressed within each frame.

## Floors and ceilings

If you know what a connection carries, you can tell the sender at any time, by `sender.set_limits(stream, floor, ceiling, edit link)`. Both numbers are in pages, and the receiver needs no matching call.

```stet
// A slow stream that repeats every 3,000 bytes is sure of three pages.
sender.set_limits(7, 3, settings.window_pages, edit link)

// History can't help an encrypted one, so it gets none.
sender.set_limits(4096, 0, 0, edit link)
```

- **A floor is a promise.** The stream gets each page up to it at the moment that it needs one, and keeps those however idle it is. Until then, the others use them. From its floor upward it competes as usual.
- **A ceiling is the most that a stream may hold.** If it holds more, its oldest pages are freed at once at both ends, and it keeps its newest history. Only then does the call append anything to `link`, and that makes no event. A ceiling may be larger than the pool.

A stream starts with a floor of 0 and a ceiling of `window_pages`, and goes back to those when it's closed, so set any others again for each new connection. To give nearly every connection the same ones, choose other defaults when you create the sender. They stay the same for its life, they send nothing, and the receiver is created as usual.

```stet
// Two pages each, and share the rest.
settings = Settings { streams: 1000, pages: 3000 }
var sender = Compressor.with_default_limits(settings, floor: 2, ceiling: settings.window_pages)

// One stream can still be set higher or lower, until it's closed.
sender.set_limits(7, 0, 0, edit link)
sender.close(7, edit link)  // Its floor is 2 again, and its ceiling 16.
```

`sender.floor_of(stream)` and `sender.ceiling_of(stream)` return a stream's limits, and `sender.promisable_pages()` says how many more pages can be promised. The default floor always counts as promised to every stream, so that a close can put it back. Setting a stream's floor lower than that lets the others use its pages, but doesn't let you promise them.

Limits are refused for the first of these that applies. A refused `set_limits` changes nothing and sends nothing, and refused defaults give you no sender.

| It fails with | If |
|-|-|
| `UnknownStream` | The settings have no such stream. |
| `BadLimits.out_of_range` | It isn't true that 0 ≤ floor ≤ ceiling ≤ `window_pages`. |
| `BadLimits.too_much_promised` | The floors together wouldn't leave a page of the pool unpromised. For defaults, `streams × floor` has to be less than `pages`. |

In test/slow_streams.stet, 100 slow streams that repeat every 3,000 bytes share the pool with 900 encrypted ones. With 2,000 pages, they save 98.9% with a floor of 3, and 59% without one. With 3,000 pages and the defaults above they save 95%, though the sender isn't told which they are.

## Choosing the sizes

**Memory.** The receiver needs about `pages × page_size` bytes, and the sender half as much again for its index. At the receiver, each stream adds 12 bytes and each page 14. At the sender those are under 100 and under 50. The first program's two ends come to about 100 MB together when they're full.

**The size of a page.** Small pages weaken compression even within a frame, since a stream's index is sized by its pages. With a ceiling of 0, Python source in writes of 1,400 bytes saved 40% with pages of 2,048 bytes, 25% with 256, and 11% with 64.

**Whether to share at all.** Sharing pays when streams differ. To give each an equal window instead, set `window_pages` to `pages / streams`. Do that if your streams' users [don't trust each other](#limits), or in the cases [where equal windows do better](#where-equal-windows-do-better).

**How much to leave unpromised.** That depends on what you want from the pages beyond the floors.

- **If the floors give every stream all that it needs, one page is enough.** That's the least that the sender accepts, so two pages each for 1,000 streams takes a pool of 2,001. It's how you'd use a default floor of the equal share in place of equal windows.
- **If some streams should earn more than their floors, leave a tenth of the pool,** and at least three full windows, besides the pages that you want them to earn. Trials use about a sixteenth of the whole pool however much is promised, and they take that from the rest. This goes for defaults and for floors that are set one by one.

For example, one of 1,000 streams had 5% of the packets and repeated every 13,000 bytes, beside encrypted ones. With a default floor of 2, it saved nothing with 2,001 pages, 60% with 2,020, 88% with 2,080 and 99% with 2,200. With no floors, it saved 99% with 2,020.

## Limits

- **The link has to be reliable.** There's no checksum, so a link that flips a bit can give wrong bytes, or give them to the wrong stream. `finish` can't tell if whole frames are missing from the end.
- **Sizes aren't secret.** They depend on a stream's own content, and on how many pages the others leave it. So one stream can tell from its own sizes whether another's data repeats. Of two that shared 16 pages, one saved 89% beside random bytes and 43% beside a stream that repeated. Equal windows suit users who don't trust each other, since each stream can then always fill its own.
- **The coding is simple.** It's LZ77 with no entropy stage, much like LZ4, and link/wire.stet describes it. A packet that can't be compressed grows by about nine bytes, which include its stream's number and its size, and by a byte or more for each page that it fills.
- **Keep the receiver's copy of the package as new as the sender's.** A copy that's so old that it has no `set_limits` reports damage when a ceiling frees pages, though it reads the rest of the link.
- **A write sometimes pauses for upkeep.** Once a round it visits every stream and page, and now and then a page move has either end tidy its lists of pages. Each takes at most a few milliseconds with 10,000 streams and 20,000 pages.

### Where equal windows do better

An equal share isn't a promise, since pages that have a gain, are protected or are on trial stay where they are. Equal windows saved more in each of these cases. In the first two, a default floor of the equal share saved as much as they did.

- **If the streams are all alike, sharing loses in a pool that's only just large enough,** and may do so in anything under twice that. Here 100 streams send packets of 1,000 bytes. Each connection repeats its own 6,000 bytes, which needs four pages, and closes after 200 packets on average. These are for the second half of 200,000 packets, and the range is over different pools and runs.

  | Pages | Equal windows | Shared |
  |-|-:|-:|
  | 400 | 96% | 63% |
  | 450 to 700 | 96% | 64% to 96% |
  | 800 | 96% | 95% |

- **Text that comes in bursts loses too,** since a stream's pages save nothing between its bursts. Here 1,000 streams each read on from their own place in 10 MB of Python source, and never close. These are for the second half of 4 million packets of 100 bytes.

  | Pages | Equal windows | Shared, no bursts | 100 packets in a row | 1,000 in a row |
  |-|-:|-:|-:|-:|
  | 2,000 | 46.3% | 44.9% | 39.6% | 40.9% |
  | 4,000 | 49.3% | 49.0% | 47.8% | 38.3% |
  | 8,000 | 52.0% | 51.8% | 51.5% | 49.3% |

- **Short connections of text lose a point or two.** On 10,000 streams with 20,000 pages, sharing saved 43.2% and two pages for every stream saved 44.5%. That was the same packets with no bursts, on connections that closed after 100 on average.
- **A stream with a small share of the traffic may never keep a long window,** even beside streams that gain nothing. One that repeated every 13 KB shared 16 pages with an encrypted stream. It saved 33% with 2% of the traffic and nothing with 0.5%, and 99% when they had eight pages each. If you know which streams those are, give them floors.

### Long repeats in tiny writes

A write's first bytes are indexed the most closely, so tiny writes fill the index before they fill the window, and a distant repeat may be missed. This is what one stream with the default window of 16 pages saves, when it sends the same random bytes round and round:

| Size of a write | Repeats every 12,000 bytes | 20,000 | 30,000 |
|-|-:|-:|-:|
| 32 | 75% | 52% | −15% |
| 64 | 87% | 71% | 12% |
| 128 | 93% | 92% | 61% |
| 256 | 96% | 96% | 95% |

So in writes of under about 200 bytes, only count on repeats within a third of the window. To reach further, gather them into larger writes.

## The demo

The demo compares a shared pool with equal windows. Run it from this folder:

    stet build demo/main.stet -o tmp/demo
    tmp/demo              # 10,000 streams and 4,000 MB, in about a minute
    tmp/demo 1000 200     # 1,000 streams and 200 MB

It makes up a gateway's traffic, in which 70% of the streams are encrypted and can't shrink, and checks that every packet is restored. These are the bytes that it saves:

| | Pool | All traffic | Telemetry | Web | Carousel |
|-|-:|-:|-:|-:|-:|
| Two pages for every stream | 41 MB | 8.5% | 77% | 57% | −1% |
| **The same pages, shared** | 41 MB | 12.4% | 78% | 70% | 41% |
| A full window for every stream | 328 MB | 15.6% | 79% | 73% | 95% |
| **Shared, with floors and ceilings** | 41 MB | 15.3% | 78% | 70% | 94.5% |

In the last row, each encrypted connection has a ceiling of 0, and each carousel a floor of 12.

With the shared pool, one core of an AMD EPYC compresses that mix at about 1 GB/s, and restores it at about 4 GB/s.

## Speed

The benchmark times both ends, and prints a hash of the link:

    stet build bench/main.stet -o tmp/bench
    tmp/bench gateway TEXT_FILE

That sends 2 GB of packets of 64 to 1,400 bytes, on 10,000 streams that share 20,000 pages. Half of the streams are encrypted, and half read from your file. With 38 MB of source code, HTML, JSON and logs, the same core compresses them in 3.4 to 5.2 s and restores them in 1.1 to 1.7 s, depending on how busy the machine's memory is. In place of `gateway`, the loads `tiny`, `small_pages`, `bulk` and `sparse` try other settings and sizes.

## What's proved

proved.stet has the rules that concern both ends. Both are held to link/format.stet and link/reading.stet, which say in plain terms what a link means.

### The data

- **Every stream is restored exactly.** The receiver accepts all that the sender wrote, and delivers it to the right streams and in order. Both ends then agree on who holds how many pages. That holds for any writes, closes, floors, ceilings and defaults, and for a link that arrives unchanged in pieces of any size.
- **No stream copies another's bytes, even if the sender is hostile.** What a frame delivers depends only on that frame, on how full each window is, and on what its own stream has been given since it was last closed. So an inherited page's old bytes never show.
- **No input crashes or hangs the receiver.** `feed` delivers just what the bytes mean, and fails just when they break the format.

### The pages

- **The pool never grows.** Its held and free pages always add up to `pages`, no page has two holders, and no stream has more than `window_pages`.
- **The sender only takes a page when none is free,** and then from the eligible stream with the lowest gain, other than the one that's asking. Of those that tie, it's one that holds the most pages. That's by `gain_of` and `is_eligible` at that moment.
- **Floors and ceilings are kept.** No page is taken from a stream that holds its floor or less, and none holds more than its ceiling. The floors always leave a page unpromised, and still would if any streams were closed.
- **A stream that asks for a page gets one if it's below its floor, if it's on trial, or if one is free,** unless its window is full. It's full at its ceiling, or when no page is free and no other stream is above its floor. **That a stream with no pages asks for one is only tested,** so the proofs alone don't show that it gets its floor.
- **A stream that asks for a page gets one if it's below its equal share and its ceiling,** whenever an eligible stream has no gain and holds more than its own share.
- **A stream that takes a page, or is given a free first one, is protected until two rounds have ended,** so no page is taken from it. That ends sooner only if it's closed or given a ceiling of 0, or if a floor or a trial has nowhere else to get a page. In that last case, the stream that loses its protection has the lowest gain of those that could give one.
- **A stream with a ceiling of 0 never has a trial or waits for one.**

When rounds and trials begin and end is only tested. A turn waits for a silent stream for any length of time, but it may then be put off, so that streams which wake together keep to the ration for trials. A trial can end before the window is full, if its stream loses a page or goes a round or two without a new one.

### The calls

- **Every stream starts with the defaults, and goes back to them when it's closed.** They never change, and a close leaves the other streams' pages, floors and ceilings alone. `with_default_limits` succeeds exactly when neither of its refusals applies.
- **`set_limits` does just what it's asked.** It succeeds exactly when none of its three refusals applies, and then frees just the stream's pages beyond its ceiling. If there are none, it sends nothing. A refused call changes nothing.
- **`write`, `close` and `set_limits` always finish,** and the first two only fail for an unknown stream. They don't panic, unless one of the running counts below overflows.
- **Making a frame allocates nothing, and nor does `feed`.** `write`, `close` and `set_limits` then append the frame to your list.

Which failure a refused call gives is only tested, and so is what `floor_of` and `ceiling_of` report.

The proofs stop at the closure that you give `feed`. They follow each event as far as `hand_over` in link/decompressor.stet, the few lines that call it, and they're made for the closures in this project. That your closure is given those events and no others is only tested, and it may itself panic or allocate. Running out of memory isn't covered either.

## What's only tested, or checked as it runs

- **The format is the one that link/wire.stet describes.** A link that's worked by hand checks that, and so does a plain receiver that has a separate history for each stream, on both real and hostile frames. Which `Damaged` case a bad link gets is only tested too.
- **Anything is compressed at all.** A sender that found no matches would pass the proofs. On real text and generated traffic, the link has to match a slow, plain sender's byte for byte. That also tests that one stream's content doesn't change which matches another finds in its window.
- **Gains are the bytes really saved, and protection starts and ends when it should,** beyond what's proved above. An auditor works both out again from the link, and checks every move.
- **Pages go where they help, and every stream that goes on being refused gets a trial.** A sender that never gave any stream a page would pass the proofs too. These are tested by example and on generated traffic, and test/full_size.stet runs ten thousand streams. The other scripts in test/ check what's saved among short connections, among streams that are alike, with floors, and beside streams that wake or send tiny packets. slow/demo.sh checks what the demo saves.
- **Trials go to the streams with the most bytes, and keep to their ration** however long streams were silent. One that sends once in many rounds still gets its turn. Those are tested on generated traffic.
- **A repeat that fits the window is found in large writes.** That's tested on generated sizes, and in test/large_writes.stet.
- **The pages of a floor or an equal share aren't charged to a ration, and a ceiling doesn't make a stream rest.** Examples check those, and the plain sender follows floors and ceilings that change at random.
- **Defaults act just as limits that are set by hand.** The two links have to match byte for byte, on generated traffic and in test/slow_streams.stet.
- **The sender's running counts don't overflow.** Bytes saved, bytes in a round, rounds, refused bytes and rations are checked as they grow, in sharing/counts.stet.

`stet add` reports about 150 guards, which are checks that stay in the built code. Apart from those counts, the proofs show that none fails in `new`, `with_default_limits`, `write`, `close`, `set_limits`, `feed` or `finish`. Your program's first `stet release` proves some of the package's claims again, which takes up to about three minutes on four cores. slow/user_release.sh checks that it succeeds.

## The code

| Folder | What it has |
|-|-|
| memory/ | The pool that both ends keep, and the windows in it. |
| link/ | The format, and the two ends. |
| search/ | The sender's index, and its search for matches. |
| sharing/ | The sender's gains, its trials, and its policy for moving pages. |
| tests/ | Tests of the whole package, with the plain sender, the plain receiver and the auditor. |
| test/, slow/ | Scripts that send a lot of traffic, or use the package from another program. |

shape.stet and sameness.stet in memory/, and format.stet, reading.stet and encoding.stet in link/, are only for proofs. Among thousands of streams nearly every window is out of the cache, so both ends prefetch a good deal, and the comments say why.

To check a change, run `stet prove --thorough` and then `stet test --thorough --scripts`. The scripts in slow/ have to be run by hand.
