// This file is only here for its proofs, and the package's users can't import it.

import ./link/damaged { Damaged }
import ./link/decompressor { Decompressor }

// No bytes can crash or hang the receiver, whatever came before them. These claims aren't on
// `feed` itself, where they would be about a user's closure too.
pub fn feed_and_discard(edit receiver: Decompressor, bytes: [u8]) fails Damaged {
  claim never panics
  claim terminates
  claim never allocates

  receiver.feed(bytes, (_, _) => {})
}
