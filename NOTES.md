# Notes

## Open questions about the spec
- **Which streams are "eligible"?** SPEC.md doesn't say. Here it's every stream that holds a page, except one that has just been given pages whose gain hasn't been measured yet.
- **Is the output ordered across streams?** It's taken to be one link that carries them all. A page move concerns two streams, so both ends have to see all the moves in one order.

## Rules that must always hold
1. Every stream comes out exactly as it went in, however the link's bytes are cut up on the way.
2. No stream ever copies from another's bytes, even from a page that it has just inherited, and even if the sender is hostile.
3. The streams never hold more pages than the pool has, and no page is lost or held twice.
4. A page is only taken when none is free, and then from the eligible stream with the lowest measured gain.
5. Neither end uses more memory than it was created with, and both agree on who holds how many pages.
6. A stream that has lost its pages and goes on sending gets to try again.
7. Damaged input never crashes the receiver.
