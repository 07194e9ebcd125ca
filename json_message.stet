// A message as it's written and read inside a caller's own JSON. That's the same text as a line,
// which has types of its own in wire.stet, since json's claims leave out a DroppedList.
import format
import json { Json }
import ./declaration { Round }
import ./dropped { DroppedList }
import ./message { Message }
import ./wire { WireMessage, WireOffer, WireProposal, WireReason, WireTerms }

pub type JsonMessage = propose(JsonProposal) | accept(WireTerms) | reject(WireReason)

pub JsonMessage is Json { tag = :member("type") }

pub data JsonProposal {
  round: Round,
  max_rounds: Round,
  offer: WireOffer,
  // This is none in place of empty, so that it's left out.
  dropped: DroppedList? = none,
}

pub fn JsonMessage.of(take message: Message) -> JsonMessage {
  claim result.into_message() == old message

  match WireMessage.of(message) {
    :propose(WireProposal { round, max_rounds, offer, dropped }) => :propose(JsonProposal {
      round,
      max_rounds,
      offer,
      dropped: if dropped.is_empty() { none } else { dropped },
    })
    :accept(terms) => :accept(terms)
    :reject(reason) => :reject(reason)
  }
}

pub fn JsonMessage.into_message(take self) -> Message {
  wire: WireMessage = match take self {
    :propose(JsonProposal { round, max_rounds, offer, dropped }) =>
      :propose(WireProposal { round, max_rounds, offer, dropped: dropped else [] })
    :accept(terms) => :accept(terms)
    :reject(reason) => :reject(reason)
  }

  wire.into_message()
}

// A type that has a stand-in can't go in a `format.Flat`, so this goes there in place of a Message.
// Its field is private, which keeps the `$choice` features from callers.
pub type FlatMessage { members: format.Flat<JsonMessage> }

pub FlatMessage is Json, Equal

pub fn FlatMessage.of(take message: Message) -> FlatMessage {
  claim result.into_message() == old message

  FlatMessage { members: format.Flat(JsonMessage.of(message)) }
}

pub fn FlatMessage.into_message(take self) -> Message { @members.value.into_message() }
