# Notes

## Open questions about the spec
- **Which streams are "eligible"?** SPEC.md doesn't say. Here it's every stream that holds a page, except the one that's asking and any that's protected while a new page is measured (below). Protection ends early if it would keep a trial from a page. The alternative is for it always to last, but then short connections can keep a stream out of the pool for good.
- **Is the output ordered across streams?** It's taken to be one link that carries them all. A page move concerns two streams, so both ends have to see all the moves in one order.
- **Should gain allow for the size of the window?** It's the oldest page's savings alone, as SPEC.md says. If a stream repeats every ten pages, its oldest gets the credit for what takes all ten, so it can outbid streams that would save more with them.
- **Should a new stream's free page always be protected?** It's only protected while the ration of first pages lasts, so it can be taken before it has been measured. With 500 streams of text in 100-byte packets, two pages for each and 100 packets to a connection, sharing saves 26% where equal windows save 37%. Protecting every such page brings that to 35% and leaves the demo's savings as they are, but takes the limit off what encrypted connections can keep protected.
- **Should a trial wait for a slow stream?** It ends after a round or two without a new page. So a slower stream keeps getting first pages, but seldom a window. One with 5% of the traffic that repeats every 13 KB saves nothing in a pool of eight pages, even if the only other stream is encrypted. A longer trial would help it, and leave less of the ration for others.
- **Is "the same fixed memory" the same pool, or the same number of bytes?** It's taken to be the same pool. The sender needs about half as much again for its index.

## Rules that must always hold
1. Every stream comes out exactly as it went in, however the link's bytes are cut up on the way.
2. No stream ever copies from another's bytes, even from a page that it has just inherited, and even if the sender is hostile.
3. The streams never hold more pages than the pool has, and no page is lost or held twice.
4. A page is only taken when none is free, and then from the eligible stream with the lowest measured gain.
5. Neither end uses more memory than it was created with, and both agree on who holds how many pages.
6. A stream that has lost its pages and goes on sending gets to try again.
7. Damaged input never crashes the receiver.

## Other rules
- Time is counted in rounds. A round is as much input as the pool holds, or 64 bytes for each stream if that's more.
- A page saves the bytes that matches copy from it, less three for each match. Gains are halved after each round.
- Any stream may have a free page until its window is full. With none free, it takes one if its gain is more than twice the giver's, and otherwise reuses its own oldest.
- A stream that takes a page has all of its pages protected until two rounds have ended. If a trial needs a page and no other stream is eligible, the one with the lowest gain loses its protection early. A free page only protects a stream that could have taken it from a giver with no gain.
- A stream that loses a page rests for 16 rounds, in which it bids what its lost pages were saving in place of its gain.
- A stream that has no pages and isn't resting may take a first page without a bid.
- The streams that have been refused most often get trials, in which they take pages without a bid until their window is full or their protection ends. So a quiet stream waits longer than a busy one. A window that has the whole pool counts as full.
- First pages and trials are each rationed to about a sixteenth of the pool on average. They may take a page from a stream that gains more than they do, if it's the lowest.
- A stream with no pages is still compressed within each frame.
- A write of over 16 KiB arrives as several events, and an empty write sends nothing.
- Closing a stream always sends an event, even if it has sent nothing.
- A packet that can't be compressed grows by about nine bytes, which include its stream's number and its size, and by a byte or more for each page that it fills.
