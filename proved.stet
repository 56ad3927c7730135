// This file is only here for its proofs, and the package's users can't import it.

import ./link/damaged { Damaged }
import ./link/decompressor { Decompressor }

// The claim isn't on `feed` itself, where it would forbid a user's closure to allocate.
pub fn feed_and_discard(edit receiver: Decompressor, bytes: [u8]) fails Damaged {
  claim never allocates

  receiver.feed(bytes, (_, _) => {})
}
