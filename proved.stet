// This file is only here for its proofs, and the package's users can't import it.
//
// The package uses `claim never panics`, and has no `must` line. That would bind the closures that
// users pass to `feed`, and have their builds prove the package's guards again.

import ./link/compressor { Compressor }
import ./link/damaged { Damaged }
import ./link/decompressor { Decompressor }
import ./link/format { Message, meaning }
import ./link/reading { Reading, history_of, pieces }
import ./settings { Settings }

// No bytes can crash or hang the receiver, whatever came before them. These claims aren't on
// `feed` itself, where they would be about a user's closure too.
pub fn feed_and_discard(edit receiver: Decompressor, bytes: [u8]) fails Damaged {
  claim never panics
  claim terminates
  claim never allocates

  receiver.feed(bytes, (_, _) => {})
}

pub type Call = write(Int, List<u8>) | close(Int) | set_limits(Int, Int, Int)

// What a call should come out as. One for a stream that doesn't exist is refused.
spec fn Call.messages(self, settings: Settings) -> [Message] {
  match self {
    :write(stream, bytes) => if 0 <= stream < settings.streams { pieces(stream, bytes) } else { [] }
    :close(stream) => if 0 <= stream < settings.streams { [Message.closed(stream)] } else { [] }
    :set_limits(_, _, _) => []
  }
}

// After any calls, and wherever their link is cut, the receiver accepts all of it and delivers just
// what was written, in order. Both ends then agree on who holds how many pages. The sender has any
// default floor and ceiling, or if those are refused, it's one that was given none.
pub fn is_restored(
  settings: Settings,
  defaults: (Int, Int),
  calls: [Call],
  cuts: [u16],
) -> ProofOnly<Bool> fails Damaged {
  claim succeeds and result

  var sender = Compressor.with_default_limits(settings, defaults.0, defaults.1) catch _ {
    Compressor.new(settings)
  }

  var link = List<u8>()
  spec start = Reading.new(settings)
  for number, call in calls {
    invariant compressor.reading_of(sender) == start.after(link)
    invariant compressor.reading_of(sender).messages
      == calls[..number].flat_map(made => made.messages(settings))
    invariant compressor.reading_of(sender).progress?.contents.shape.settings == settings

    spec earlier = link
    match call {
      :write(stream, bytes) => sender.write(stream, bytes, edit link) catch _ {}
      :close(stream) => sender.close(stream, edit link) catch _ {}
      :set_limits(stream, floor, ceiling) => {
        sender.set_limits(stream, floor, ceiling, edit link) catch _ {}
      }
    }

    proof reading.in_two_pieces(start, earlier, link[earlier.size..])
  }

  var receiver = Decompressor.new(settings), used = 0
  for cut in cuts {
    invariant decompressor.reading_of(receiver).after(link[used..]) == start.after(link)

    piece = link[used..].first_items(cut)
    proof reading.in_two_pieces(decompressor.reading_of(receiver), piece, link[used + piece.size..])
    receiver.feed(piece, (_, _) => {})
    used += piece.size
  }

  receiver.feed(link[used..], (_, _) => {})
  receiver.finish()
  proof_only(
    decompressor.reading_of(receiver).messages == calls.flat_map(made => made.messages(settings))
      and receiver.free_pages() == sender.free_pages()
      and every stream: Int { receiver.pages_of(stream) == sender.pages_of(stream) }
  )
}

// No stream copies another's bytes, even if the sender is hostile. Take any two links that leave
// the pages in the same shape, and have delivered the same on one stream since it was last closed.
// Whatever else they've carried, the next frame gives that stream the same bytes after each.
pub proof fn others_are_unseen(settings: Settings, link: [u8], other_link: [u8], frame: [u8]) {
  one = Reading.new(settings).after(link)
  other = Reading.new(settings).after(other_link)

  claim if one.progress is some(here)
      and other.progress is some(there)
      and here.contents.shape == there.contents.shape
      and meaning(here.contents, frame)?.message is some(:bytes(stream, payload))
      and history_of(one.messages, stream) == history_of(other.messages, stream) {
    meaning(there.contents, frame)?.message == Message.bytes(stream, payload)
  }

  reading.histories_are_own(settings, link)
  reading.histories_are_own(settings, other_link)
}
