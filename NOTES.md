# Notes

README.md defines the words that are used here, such as gain, round, eligible, trial and ration.

## Rules that must always hold
1. Every stream comes out exactly as it went in, however the link's bytes are cut up on the way, and however floors and ceilings change.
2. No stream ever copies from another's bytes, even from a page that it has just inherited, and even if the sender is hostile.
3. Damaged input never crashes the receiver.
4. Neither end uses more memory than it was created with. The streams never hold more pages than the pool has, no page is lost or held twice, and both ends agree on who holds how many.
5. A page is only taken when none is free, and then from the eligible stream with the lowest measured gain, other than the one that's asking. Of those that tie, the one that holds the most pages gives.
6. A stream that holds less than its equal share and its ceiling always gets the giver's page, if the giver's gain is 0 and it holds more than its equal share.
7. A stream that has lost its pages and goes on sending gets to try again, however many short connections come and go, unless its ceiling is 0.
8. A stream that takes a page, or is given a free first one, has all of its pages protected until two rounds have ended. That only ends early if it's closed, if it's given a ceiling of 0, or if a trial or a floor needs a page and no other stream is eligible. Then, of the others that hold more than their floors, the one with the lowest gain, and then the most pages, loses its protection.
9. No page is taken from a stream that holds its floor or less, a stream below its floor is never refused one, and no stream holds more than its ceiling.
10. The floors together leave at least one page of the pool unpromised. Each stream counts for its floor or the default floor, whichever is higher, even if it has never sent anything.
11. Every stream starts with the sender's default floor and ceiling, and goes back to them when it's closed. They never change, and they get and keep it pages just as if they had been set for it alone.

## Other rules

### Gains and pages
- A page saves the bytes that matches copy from it, less three for each match.
- A stream that loses a page rests for 16 rounds. In that time it can't take a first page from the ration, and it bids what its lost pages were saving in place of its gain. Pages that its own ceiling frees don't count as lost.
- A page toward a stream's floor or its equal share needs no bid, ration or trial, even if the stream is resting.
- A free first page is never refused, and protects its stream even if that's resting or the ration is spent. So there's no limit on how many free pages new connections keep protected. It's charged to the ration of first pages while that lasts, unless the stream is resting, on trial or below its floor.
- A later free page only protects its stream if that could have taken the page from a giver with no gain, without counting on its equal share. So one toward a floor does, which matters if the floor is then lowered.
- A trial or a first page may take a page from a stream that gains more than the taker, if that's the lowest.

### Trials
- A refusal counts in the queue for the bytes that the stream sends before it asks again. That's a page's worth, or if it holds no page, what's left of the frame if that's less. So a quiet stream waits longer than a busy one, whatever the size of their packets. Reusing the oldest page of a full window isn't a refusal.
- A turn waits for its stream for any length of time, and the trial starts when the stream asks for a page. It's charged for the stream's whole window, up to its ceiling, however much of that it already holds or has been promised.
- A turn that isn't used in the round after it's granted is late, and is charged again when it's used. Late turns may use half of the ration for trials. When that's spent they're put off, and the stream keeps its turn and also queues for a new one until it can use either. One spare trial is kept for a turn that has waited as long as any that was put off, less the rounds that have ended since, so streams that keep a routine can't always get there first.
- A trial that has started ends if its stream loses a page or its protection, which is after a round or two without a new page, even if its floor keeps it from being eligible. A stream loses its trial, its turn and its place in the queue if it's closed, if its window is full when it asks for a page or gets one, or if it's given a ceiling of no more than it holds.
