# Reviews

## 2027-01-09, at c110398

**No bug found.** Everything was tried from a separate program that added the package as a user would.

- 1,500 random settings, with 1,500 calls each: every page size, windows up to 64 KiB, defaults, good and bad limits, closes, writes up to 64 KiB, and links cut at random. The bytes, the pages at both ends, floors, ceilings, refusals and `promisable_pages()` were always right.
- Extremes of size: one page, windows of 1,024 pages, 4 million streams, one-byte packets, and 8 GB through a pool of 5 GB. Nothing panicked or stalled. The slowest write took 55 ms, with 4 million streams.
- Loops of a known length in packets of many sizes, the same traffic with the streams renumbered, a link inside a link, a link sent twice or cut short, and mismatched settings.
- slow/demo.sh, which saves what README.md says.

### For the owner to decide
None of these breaks a stated rule, but each could hurt a user. Pages are 2,048 bytes and windows 16 pages. A "loop" is random bytes that a stream sends round and round, and savings are for the second half of a run.

1. **A link that loses or changes bytes can give wrong data with no failure.** Stream 1 wrote `pay alice 100 dollars`, and then `PAY MALLORY 999 EUROS` twice. With the second frame dropped, the receiver delivered `pay alice 100 dollars` twice. With one bit of the first frame flipped, it gave that to stream 3. With the last frame dropped, it just stopped. `feed` and `finish` succeeded each time. The spec assumes a reliable link, and README.md says that there's no checksum. Is one wanted?
2. **Floors that promise nearly all of the pool leave the rest to trials.** With 1,000 streams and 2,020 pages, 600,000 packets of 1,000 bytes were sent. One stream had 5% of them and a loop of 13,000 bytes, and the rest were noise. It saved 99% with no floors, but 55% to 61% with a default floor of 2, over three seeds, though the spare pages were enough for it and no other stream gained. With 2,200 pages it saved 99% again. "Two pages each, and share the rest" invites such a pool. Should the rations be a sixteenth of the unpromised pages, and not of the whole pool?
3. **Some loops that fit the window are never found.** One stream had all 16 pages to itself, for 2,000 laps.
   - In writes of 16,384 bytes, a loop of 13,670 saved −1%, where loops of 13,660 and 13,680 saved 99%. Of 2,900 lengths from 1,000 to 30,000, 144 saved under 10%. So did 39 in writes of 9,000 bytes, and none in the five sizes tried from 100 to 1,500.
   - In writes of 32 bytes, a loop of 15,000 saved 70%, one of 24,000 saved 0%, and one of 30,000 saved −16%.

   These streams already have a full window, so a floor can't help. Is the speed of the search worth that?
4. **A stream's number affects what it saves, since gains often tie at 0.** This was the ticket's traffic with no floors, for 2.4 million packets: 100 slow streams beside 900 of noise, on 3,000 pages. Numbered 0 to 99, the slow streams saved 3% to 8%, over three seeds. Numbered 900 to 999, they saved 17% to 26%. With a default floor of 2 and 600,000 packets, it was 94% against 99%. The spec doesn't say who gives a page in a tie. Should that be spread evenly?
5. **Both open questions in NOTES.md come up on ordinary settings.** README.md's first settings, 10,000 streams and 20,000 pages, are refused a default floor of 2. With 1,000 streams, 2,001 pages and a default floor of 2, one stream is refused a floor of 3 even after 900 others are given a ceiling of 0, when the floors add up to only 200.

### What's called proved
Three slips were made together in a scratch copy, and `stet prove` still passed. `stet test` caught each one alone. README.md now says that these are only tested.

- A stream with no pages never asks for one. No stream then gets a page, whatever its floor, and however many are free.
- A trial ends after its first page. README.md said that one lasts until the window is full, though NOTES.md gives ways for it to end sooner.
- `ceiling_of` returns the floor.

## 2027-01-09, at a190cc5

**Two bugs, both in how pages are shared.** No byte was lost or changed in any run. This review looked where the last one didn't, again from separate programs that added the package. Pages are 2,048 bytes and windows 16 pages unless it says otherwise, and a "loop" is as above.

### Bugs
1. **Streams that are all alike can save less than half of what equal windows do.**
   - **Input.** There are 1,000 streams and 4,000 pages. Send 4 million packets of 1,000 bytes, each on a stream that's drawn at random. Every connection goes round its own loop of 6,000 bytes. It's closed after a packet with a chance of 1 in 200, and the next has a new loop.
   - **Right answer.** About the 96% that `window_pages: 4` saves in the same pool. README.md says: "If the streams are all alike, equal windows save about as much, and on small packets a point or two more."
   - **What it did.** It saved 42% to 43% in the second half, over three seeds, and wasn't improving. At the end about 19% of the streams held no page, and over 40% of the pool was beyond the four pages that a stream can use.
   - README.md's warning about a stream with a small share of the traffic doesn't cover this, since four streams show it too. These are also for the second half:

     | Streams | Pages | Traffic | Equal windows | Shared |
     |-:|-:|-|-:|-:|
     | 4 | 16 | The same, for 100,000 packets | 96% | 49% to 52% |
     | 1,000 | 4,000 | The same, but never closed | 99% | 76% |
     | 1,000 | 8,000 | The same, in twice the pool that it needs | 96% | 76% |
     | 10,000 | 20,000 | 8 million packets of 100 bytes, loops of 2,000, closed 1 in 100 | 70% | 44% |
     | 1,000 | 2,000 | 4 million packets of 100 bytes of Python source, 100 in a row on each stream, never closed | 46% | 39% |

     With no such bursts, Python source lost only a point or two in that pool, as README.md says.

2. **A silent stream keeps its trial for ever, so streams that wake together take most of the pool from those that gain.**
   - **Input.** There are 2 streams and 16 pages. Stream 0 sends 330 packets of 1,000 bytes from a loop of 30,000. Stream 1 writes 3,000 bytes of noise. Stream 0 sends 33,000 more packets, which is about 1,000 rounds. Stream 1 then writes 32,768 bytes of noise.
   - **Right answer.** Stream 1 takes at most a first page, as it does if it didn't write earlier. It has no gain to bid, and NOTES.md says: "A trial doesn't wait for a slow stream. It ends after a round or two without a new page."
   - **What it did.** That one write took all 16 pages from stream 0, whose gain was 14,078.
   - **The harm grows with the silence.** With 1,000 streams and 1,600 pages, 100 streams with loops of 30,000 bytes filled the pool. The other 900 each wrote 100 bytes of noise, and were silent for 400 rounds. Then each in turn sent 32 packets of 1,000 bytes of noise, with a loop's packet after each. The loops fell to about 240 pages, and saved 27% to 30% meanwhile, over three seeds. Without those early 100 bytes they kept 1,489 pages and saved 85%, and without the silence, 1,464 and 83%. Trials are meant to have about a sixteenth of the pool on average.
   - One test, "two trials that don't both fit in the pool…", relies on a trial waiting for a silent stream, and rule 6 may need some wait. If that's wanted, NOTES.md should say so, and whether unused trials may pile up is for the owner to decide.

### For the owner to decide
1. **Small encrypted packets can keep a busier stream from saving anything.** There were 500 pages, held by 1,000 streams of noise. Ten streams joined with loops of 13,000 bytes, in packets of 1,400. Each had 1% of the bytes, which is 11 times a noise stream's share. With the noise in packets of 1,400 bytes, the ten saved 92% of their first 25 MB and then 99%. With as much noise in packets of 60 bytes, as in voice calls, they saved −1% throughout 100 MB, over three seeds. With 2,000 pages, they still saved −1% of their first 50 MB. NOTES.md says that "a quiet stream waits longer than a busy one". Should busy mean bytes, and not packets?
2. **One stream can tell whether another's data repeats.** Two streams shared 16 pages and took turns. One, with a loop of 25,000 bytes, saved 86% beside noise and 48% beside a loop of 13,000. README.md says that sizes aren't secret. Should it also say that equal windows suit users who don't trust each other?
3. **Small pages weaken compression within a frame.** With a ceiling of 0, Python source in writes of 1,400 bytes saved 43% with pages of 2,048 bytes, 29% with 256, and 12% with 64. Should README.md warn of that beside `page_size`?

### What held
- The package from before floors and ceilings, at bb0be00, wrote the same link on 500 random settings. Its receiver read today's links, and reported each of 500 frames that free pages as damage.
- Eight tasks shared one sender and changed ceilings as they wrote, and the closure for `feed` saved files. `stet release` passed in three minutes, and the files were exact. slow/user_release.sh passed too.
- A sender that restarts on the same link, and a receiver that joins late, were reported as damage. A copy of a sender carried on alike. The extremes of Int were refused as streams, floors and ceilings.
- Memory was as README.md says: 12 bytes a stream and 14 a page at the receiver, and 88 and 43 at the sender. A pool of 8 TB stopped the program in `new`, as out of memory.
- Nothing was slow on zeros, short periods, random bits, Fibonacci words, counters, text or noise, in four shapes of window and writes from 1 byte to 1 MB.
- Useful streams that already had their pages still saved 99% beside 9,900 streams of short encrypted connections. Text was still compressed after up to 8,000 bytes of noise in the same write.
