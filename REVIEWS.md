# Reviews

## 2027-01-09, at c110398

**No bug found.** Everything was tried from a separate program that added the package as a user would.

- 1,500 random settings, with 1,500 calls each: every page size, windows up to 64 KiB, defaults, good and bad limits, closes, writes up to 64 KiB, and links cut at random. The bytes, the pages at both ends, floors, ceilings, refusals and `promisable_pages()` were always right.
- Extremes of size: one page, windows of 1,024 pages, 4 million streams, one-byte packets, and 8 GB through a pool of 5 GB. Nothing panicked or stalled. The slowest write took 55 ms, with 4 million streams.
- Loops of a known length in packets of many sizes, the same traffic with the streams renumbered, a link inside a link, a link sent twice or cut short, and mismatched settings.
- slow/demo.sh, which saves what README.md says.

### For the owner to decide
None of these breaks a stated rule, but each could hurt a user. Pages are 2,048 bytes and windows 16 pages. A "loop" is random bytes that a stream sends round and round, and savings are for the second half of a run.

1. **A link that loses or changes bytes can give wrong data with no failure.** Stream 1 wrote `pay alice 100 dollars`, and then `PAY MALLORY 999 EUROS` twice. With the second frame dropped, the receiver delivered `pay alice 100 dollars` twice. With one bit of the first frame flipped, it gave that to stream 3. With the last frame dropped, it just stopped. `feed` and `finish` succeeded each time. The spec assumes a reliable link, and README.md says that there's no checksum. Is one wanted?
2. **Floors that promise nearly all of the pool leave the rest to trials.** With 1,000 streams and 2,020 pages, 600,000 packets of 1,000 bytes were sent. One stream had 5% of them and a loop of 13,000 bytes, and the rest were noise. It saved 99% with no floors, but 55% to 61% with a default floor of 2, over three seeds, though the spare pages were enough for it and no other stream gained. With 2,200 pages it saved 99% again. "Two pages each, and share the rest" invites such a pool. Should the rations be a sixteenth of the unpromised pages, and not of the whole pool?
3. **Some loops that fit the window are never found.** One stream had all 16 pages to itself, for 2,000 laps.
   - In writes of 16,384 bytes, a loop of 13,670 saved −1%, where loops of 13,660 and 13,680 saved 99%. Of 2,900 lengths from 1,000 to 30,000, 144 saved under 10%. So did 39 in writes of 9,000 bytes, and none in the five sizes tried from 100 to 1,500.
   - In writes of 32 bytes, a loop of 15,000 saved 70%, one of 24,000 saved 0%, and one of 30,000 saved −16%.

   These streams already have a full window, so a floor can't help. Is the speed of the search worth that?
4. **A stream's number affects what it saves, since gains often tie at 0.** This was the ticket's traffic with no floors, for 2.4 million packets: 100 slow streams beside 900 of noise, on 3,000 pages. Numbered 0 to 99, the slow streams saved 3% to 8%, over three seeds. Numbered 900 to 999, they saved 17% to 26%. With a default floor of 2 and 600,000 packets, it was 94% against 99%. The spec doesn't say who gives a page in a tie. Should that be spread evenly?
5. **Both open questions in NOTES.md come up on ordinary settings.** README.md's first settings, 10,000 streams and 20,000 pages, are refused a default floor of 2. With 1,000 streams, 2,001 pages and a default floor of 2, one stream is refused a floor of 3 even after 900 others are given a ceiling of 0, when the floors add up to only 200.

### What's called proved
Three slips were made together in a scratch copy, and `stet prove` still passed. `stet test` caught each one alone. README.md now says that these are only tested.

- A stream with no pages never asks for one. No stream then gets a page, whatever its floor, and however many are free.
- A trial ends after its first page. README.md said that one lasts until the window is full, though NOTES.md gives ways for it to end sooner.
- `ceiling_of` returns the floor.
