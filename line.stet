// A message as one line of JSON, which `to_json` writes and `receive_json` reads.
import json { Json }
import ./declaration { Round }
import ./dropped { DroppedFeature }
import ./message { Message, Proposal }
import ./wire { WireOffer, WireReason, WireTerms }

pub type LineMessage = propose(LineProposal) | accept(WireTerms) | reject(WireReason)

// Fields that aren't known are skipped, so that a later release can add some.
pub LineMessage is Json { tag = :member("type") }

pub data LineProposal {
  round: Round,
  max_rounds: Round,
  offer: WireOffer,
  dropped: List<DroppedFeature> = [],
}

LineProposal is Json { omits_defaults = true }

// What a line is read as on the second try. `dropped` isn't a field here, so it's skipped.
type FallbackMessage = propose(FallbackProposal) | accept(WireTerms) | reject(WireReason)

FallbackMessage is Json { tag = :member("type") }

data FallbackProposal { round: Round, max_rounds: Round, offer: WireOffer }

// Reads a line of JSON. A proposal whose `dropped` can't be read is taken without it, since nothing
// that a peer puts there may change whether the sides agree.
pub fn read_message(line: [u8]) -> Message fails json.Error {
  claim if json.decode<LineMessage>(line) returns decoded {
    succeeds and identical(result, decoded.into_message())
  }

  claim every message: Message {
    if is_line_of(line, message) { succeeds and result == message }
  }

  decoded = json.decode<LineMessage>(line) catch e {
    :propose(rest) = json.decode<FallbackMessage>(line) else fail e
    :propose(LineProposal { round: rest.round, max_rounds: rest.max_rounds, offer: rest.offer })
  }

  prove every message: Message {
    every written: LineMessage {
      if json.spells(line, written) and written.stands_for(message) { decoded.stands_for(message) }
    }
  } by {
    equal_lines_are_alike(written, decoded, message)
  }

  decoded.into_message()
}

pub fn LineMessage.of(take message: Message) -> LineMessage {
  claim result.stands_for(old message)

  match take message {
    :propose(Proposal { round, max_rounds, offer, dropped }) =>
      :propose(LineProposal { round, max_rounds, offer: WireOffer.of(offer), dropped })
    :accept(terms) => :accept(WireTerms.of(terms))
    :reject(reason) => :reject(WireReason.of(reason))
  }
}

pub fn LineMessage.into_message(take self) -> Message {
  claim every message: Message {
    if (old self).stands_for(message) { result == message }
  }

  match take self {
    :propose(LineProposal { round, max_rounds, offer, dropped }) =>
      :propose(Proposal { round, max_rounds, offer: offer.into_offer(), dropped })
    :accept(terms) => :accept(terms.into_terms())
    :reject(reason) => :reject(reason.into_reason())
  }
}

// Whether this is one line of JSON that means the message to every reader.
pub spec fn is_line_of(line: [u8], message: Message) -> Bool {
  opaque
  any written: LineMessage { json.spells(line, written) and written.stands_for(message) }
}

spec fn LineMessage.stands_for(self, message: Message) -> Bool {
  match (self, message) {
    (:propose(written), :propose(proposal)) => written.round == proposal.round
      and written.max_rounds == proposal.max_rounds
      and written.offer.stands_for(proposal.offer)
      and written.dropped == proposal.dropped
    (:accept(written), :accept(terms)) => written.stands_for(terms)
    (:reject(written), :reject(reason)) => written.stands_for(reason)
    else => false
  }
}

// What's read from JSON equals what was written, but isn't identical to it.
proof fn equal_lines_are_alike(written: LineMessage, read: LineMessage, message: Message) {
  require read == written and written.stands_for(message)
  claim read.stands_for(message)
}
