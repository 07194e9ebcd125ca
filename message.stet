// What the peers send each other.
import json { Json }
import ./declaration { Round }
import ./dropped { DroppedFeature }
import ./json_message { JsonMessage }
import ./offer { Offer }
import ./reason { Reason }
import ./terms { Terms }
import ./wire { WireMessage, WireOffer, WireProposal, WireReason, WireTerms, equal_wires_are_alike }

// A counterproposal is a proposal in a round after the first. An acceptance repeats the terms, so
// that the proposer can see that they're the same.
pub type Message = propose(Proposal) | accept(Terms) | reject(Reason)

pub data Proposal {
  round: Round,
  // The smallest that the sender knows of.
  max_rounds: Round,
  offer: Offer,
  // What either side has dropped so far, oldest first. It's kept apart from the offer, since it's
  // taken on trust and must have no say in the terms.
  dropped: List<DroppedFeature> = [],
}

// A message that's part of a caller's own type is written as `to_json` writes it.
pub Message is StandIn {
  fn stand_in(self) -> JsonMessage { JsonMessage.of(self) }

  fn from_stand_in(take written: JsonMessage) -> Message? { written.into_message() }
}

// A message loses nothing on its way to its stand-in and back. This can't be claimed of
// `json.encode` and `json.decode`, since json's claims leave out a reader that's written by hand.
pub proof fn reads_back_through_stand_in(message: Message) {
  claim Message.from_stand_in(message.stand_in()) == message
}

// Writes a message as one line of JSON, without a line ending.
pub fn Message.to_json(take self) -> Text {
  claim read_message(result) == old self
  claim is_line_of(result, old self)

  json.encode(WireMessage.of(self))
}

// Reads a line of JSON. A proposal whose `dropped` can't be read is taken without it, since nothing
// that a peer puts there may change whether the sides agree.
pub fn read_message(line: [u8]) -> Message fails json.Error {
  claim if json.decode<WireMessage>(line) returns wire {
    succeeds and identical(result, wire.into_message())
  }

  claim every message: Message {
    if is_line_of(line, message) { succeeds and result == message }
  }

  wire = json.decode<WireMessage>(line) catch e {
    :propose(bare) = json.decode<BareMessage>(line) else fail e
    :propose(WireProposal { round: bare.round, max_rounds: bare.max_rounds, offer: bare.offer })
  }

  prove every message: Message {
    every written: WireMessage {
      if json.spells(line, written) and written.stands_for(message) { wire.stands_for(message) }
    }
  } by {
    equal_wires_are_alike(written, wire, message)
  }

  wire.into_message()
}

// Whether this is one line of JSON that means the message to every reader.
pub spec fn is_line_of(line: [u8], message: Message) -> Bool {
  opaque
  any wire: WireMessage { json.spells(line, wire) and wire.stands_for(message) }
}

// A message as it's read by a release that skips `dropped`.
type BareMessage = propose(BareProposal) | accept(WireTerms) | reject(WireReason)
data BareProposal { round: Round, max_rounds: Round, offer: WireOffer }

BareMessage is Json { tag = :member("type") }
