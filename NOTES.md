# Notes

## Rules that must always hold
1. Every stream comes out exactly as it went in, however the link's bytes are cut up on the way, and however floors and ceilings change.
2. No stream ever copies from another's bytes, even from a page that it has just inherited, and even if the sender is hostile.
3. The streams never hold more pages than the pool has, and no page is lost or held twice.
4. A page is only taken when none is free, and then from the eligible stream with the lowest measured gain. Of those that tie, the one that holds the most pages gives.
5. Neither end uses more memory than it was created with, and both agree on who holds how many pages.
6. A stream that has lost its pages and goes on sending gets to try again, however many short connections come and go, unless its ceiling is 0.
7. Damaged input never crashes the receiver.
8. A stream that is given a free first page keeps a page until two rounds have ended, unless it's closed, it's given a ceiling of 0, or a trial or a floor has nowhere else to get one.
9. No page is taken from a stream that holds its floor or less, and a stream below its floor is never refused one.
10. No stream holds more than its ceiling.
11. The floors together leave at least one page of the pool unpromised.
12. Every stream starts with the sender's default floor and ceiling, and goes back to them when it's closed. They never change, and they get and keep it pages just as if they had been set for it alone.
13. A stream that holds less than its equal share and its ceiling always gets the giver's page, if the giver's gain is 0 and it holds more than its equal share.

## Other rules
- There is one link, ordered across all streams. It's trusted to be reliable, so it has no checksum.
- "The same fixed memory" means the same pool. The sender needs more for its index.
- Time is counted in rounds. A round is as much input as the pool holds, or 64 bytes for each stream if that's more.
- A page saves the bytes that matches copy from it, less three for each match. Gains are halved after each round.
- A stream's gain is its oldest page's savings alone, however long its window is.
- A stream is eligible if it holds more than its floor, isn't the one that's asking, and isn't protected.
- A window is full at its ceiling, and also when no page is free and no other stream holds more than its floor. A stream with a full window reuses its own oldest page, which doesn't count as a refusal.
- Any stream may have a free page until its window is full. With none free, it takes one if its gain is more than twice the giver's, and otherwise reuses its own oldest.
- An equal share is `pages / streams`, rounded down, whether or not the other streams are in use. A page that's taken toward it needs no bid, ration or trial, even if the stream is resting.
- A stream that takes a page has all of its pages protected until two rounds have ended. So does one that holds none and is given a free page, even if it's resting or the ration of first pages is spent.
- A free page for a stream that already holds one only protects it if it could have taken that page from a giver with no gain, without counting on its equal share.
- A stream below its floor gets each page when it needs it, with no bid and no charge to a ration, even if it's resting. Such a page protects it as a taken one does, which matters if its floor is then lowered.
- Closing a stream or giving it a ceiling of 0 ends its protection, and any other ceiling leaves that as it was.
- Protection gives way to a trial or a floor: if that needs a page and no other stream is eligible, then of the others that hold more than their floors, the one with the lowest gain, and then the most pages, loses its protection early.
- A stream that loses a page rests for 16 rounds, in which it bids what its lost pages were saving in place of its gain. Pages that its own ceiling frees don't count as lost.
- A stream that has no pages and isn't resting may take a first page without a bid.
- The streams that have been refused pages for the most bytes get trials, in which they take pages without a bid until their window is full or their protection ends. So a quiet stream waits longer than a busy one, whatever the size of their packets.
- A refusal counts for the bytes that the stream sends before it asks again. That's a page's worth, or if it holds no page, what's left of the frame if that's less.
- A stream loses its turn or its trial, and its count of refused bytes, if its window is full when it asks for a page or gets one, or if it's given a ceiling of no more than it holds. So one with a ceiling of 0 uses no trial.
- A turn at a trial waits for its stream for any length of time. If the stream asks for a page in the round after it's granted, the trial starts then. After that round, the turn is late.
- A late turn is charged again when it's used, and late turns may use half of the ration for trials. When that's spent they're put off, except for one spare trial. That's kept for a turn that has waited as long as any that was put off, less the rounds that have ended since, so streams that keep a routine can't always get there first.
- A stream whose late turn is put off keeps it, and also queues for a new one until it can use either.
- Once a trial has started, it doesn't wait for a slow stream. It ends after a round or two without a new page, even if the stream's floor keeps it from being eligible.
- Trials, and first pages that are taken from another stream, are each rationed to about a sixteenth of the pool on average. They may take a page from a stream that gains more than they do, if it's the lowest.
- A trial is charged for the stream's whole window, up to its ceiling, however much of that it already holds or has been promised.
- A free first page is charged to the ration of first pages while that lasts, unless the stream is resting, on trial or below its floor. It's never refused, so there's no limit on how many free pages new connections keep protected.
- A stream with no pages is still compressed within each frame.
- A write of over 16 KiB arrives as several events, and an empty write sends nothing.
- A floor and a ceiling that are wrong in several ways are refused for the first of these: an unknown stream, a number out of range, too much promised. That goes for defaults too.
- Defaults are refused as `too_much_promised` unless `streams × floor < pages`, so that rule 11 holds.
- Each stream counts as promised its floor or the default floor, whichever is higher, even if it has never sent anything. A close puts the default back and can't fail, so there has to be room for it.
- A ceiling may be as high as `window_pages`, even if the pool is smaller than that.
- Closing a stream always sends an event, even if it has sent nothing.
- A packet that can't be compressed grows by about nine bytes, which include its stream's number and its size, and by a byte or more for each page that it fills.
