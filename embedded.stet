// A message as it's written and read inside a caller's own JSON. Its text is the same as a line's.
import format
import json { Json }
import ./declaration { Round }
import ./dropped { DroppedList }
import ./line { LineMessage, LineProposal }
import ./message { Message }
import ./wire { WireOffer, WireReason, WireTerms }

pub type EmbeddedMessage = propose(EmbeddedProposal) | accept(WireTerms) | reject(WireReason)

pub EmbeddedMessage is Json { tag = :member("type") }

pub data EmbeddedProposal {
  round: Round,
  max_rounds: Round,
  offer: WireOffer,
  // This is none in place of empty, so that it's left out.
  dropped: DroppedList? = none,
}

pub fn EmbeddedMessage.of(take message: Message) -> EmbeddedMessage {
  claim result.into_message() == old message

  match LineMessage.of(message) {
    :propose(LineProposal { round, max_rounds, offer, dropped }) => :propose(EmbeddedProposal {
      round,
      max_rounds,
      offer,
      dropped: if dropped.is_empty() { none } else { dropped },
    })
    :accept(terms) => :accept(terms)
    :reject(reason) => :reject(reason)
  }
}

pub fn EmbeddedMessage.into_message(take self) -> Message {
  line: LineMessage = match take self {
    :propose(EmbeddedProposal { round, max_rounds, offer, dropped }) =>
      :propose(LineProposal { round, max_rounds, offer, dropped: dropped else [] })
    :accept(terms) => :accept(terms)
    :reject(reason) => :reject(reason)
  }

  line.into_message()
}

// A type that has a stand-in can't go in a `format.Flat`, so this goes there in place of a Message.
// Its field is private, which keeps the `$choice` features from callers.
pub type FlatMessage { members: format.Flat<EmbeddedMessage> }

pub FlatMessage is Json, Equal

pub fn FlatMessage.of(take message: Message) -> FlatMessage {
  claim result.into_message() == old message

  FlatMessage { members: format.Flat(EmbeddedMessage.of(message)) }
}

pub fn FlatMessage.into_message(take self) -> Message { @members.value.into_message() }
