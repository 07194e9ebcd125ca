// A message as it's written and read inside a caller's own JSON. That's the same text as a line,
// which has types of its own in wire.stet, since json's claims leave out a DroppedList.
import json { Json }
import ./declaration { Round }
import ./dropped_list { DroppedList }
import ./message { Message }
import ./wire { WireMessage, WireOffer, WireProposal, WireReason, WireTerms }

pub type JsonMessage = propose(JsonProposal) | accept(WireTerms) | reject(WireReason)

pub JsonMessage is Json { tag = :member("type") }

pub data JsonProposal {
  round: Round,
  max_rounds: Round,
  offer: WireOffer,
  // This is none in place of empty, so that it's left out.
  dropped: DroppedList? = none,
}

pub fn JsonMessage.of(take message: Message) -> JsonMessage {
  claim result.into_message() == old message

  match WireMessage.of(message) {
    :propose(WireProposal { round, max_rounds, offer, dropped }) => :propose(JsonProposal {
      round,
      max_rounds,
      offer,
      dropped: if dropped.is_empty() { none } else { dropped },
    })
    :accept(terms) => :accept(terms)
    :reject(reason) => :reject(reason)
  }
}

pub fn JsonMessage.into_message(take self) -> Message {
  wire: WireMessage = match take self {
    :propose(JsonProposal { round, max_rounds, offer, dropped }) =>
      :propose(WireProposal { round, max_rounds, offer, dropped: dropped else [] })
    :accept(terms) => :accept(terms)
    :reject(reason) => :reject(reason)
  }

  wire.into_message()
}
