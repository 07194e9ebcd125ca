// What the peers send each other.
//
// A proposal has five shapes. The rules see only the first, and the others are ways to carry it.
// - `Proposal`, here, is the plain value that `receive` takes.
// - `LineProposal` (line.stet) is its JSON in a line, with the choices disguised. It has no reader
//   that's written by hand, so json's claims cover it, and the laws hold for `receive_json`.
// - `FallbackProposal` (line.stet) is that without `dropped`. A line that fails to read is read
//   again as this, which forgives a `dropped` that's unreadable or is given twice.
// - `EmbeddedProposal` (embedded.stet) is the same JSON inside a caller's own. That read is the
//   caller's and can't be tried again, so a `DroppedList` forgives an unreadable list as it goes.
//   Lines can't use this shape, since json's claims leave it out, and it refuses `dropped` twice.
// - `FramedProposal` (framed.stet) is for a caller that sends a message's parts in its own frames.
//   It has a `Proposal`'s JSON, but also shows whether its sender is from before choices, and has a
//   `DroppedList`. `Proposal` can't take that over, since callers rely on the types of its fields.
import json
import ./declaration { Round }
import ./dropped { DroppedFeature }
import ./embedded { EmbeddedMessage }
import ./line { LineMessage, is_line_of, read_message }
import ./offer { Offer }
import ./reason { Reason }
import ./terms { Terms }

// A counterproposal is a proposal in a round after the first. An acceptance repeats the terms, so
// that the proposer can see that they're the same.
pub type Message = propose(Proposal) | accept(Terms) | reject(Reason)

pub data Proposal {
  round: Round,
  // The smallest that the sender knows of.
  max_rounds: Round,
  offer: Offer,
  // What either side has dropped so far, oldest first. It's kept apart from the offer, since it's
  // taken on trust and must have no say in the terms.
  dropped: List<DroppedFeature> = [],
}

// A message that's part of a caller's own type is written as `to_json` writes it.
pub Message is StandIn {
  fn stand_in(self) -> EmbeddedMessage { EmbeddedMessage.of(self) }

  fn from_stand_in(take written: EmbeddedMessage) -> Message? { written.into_message() }
}

// A message loses nothing on its way to its stand-in and back. This can't be claimed of
// `json.encode` and `json.decode`, since json's claims leave out a reader that's written by hand.
pub proof fn converts_to_stand_in_and_back(message: Message) {
  claim Message.from_stand_in(message.stand_in()) == message
}

// Writes a message as one line of JSON, without a line ending.
pub fn Message.to_json(take self) -> Text {
  claim read_message(result) == old self
  claim is_line_of(result, old self)

  json.encode(LineMessage.of(self))
}
