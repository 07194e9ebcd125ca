// What the peers send each other.
import json { Json }
import ./declaration { Round }
import ./offer { Offer }
import ./reason { Reason }
import ./terms { Terms }

// A counterproposal is a proposal in a round after the first. An acceptance repeats the terms, so
// that the proposer can see that they're the same.
pub type Message = propose(Proposal) | accept(Terms) | reject(Reason)

// max_rounds is the smallest that the sender knows of.
pub data Proposal { round: Round, max_rounds: Round, offer: Offer }

// Fields that aren't known are skipped, so that a later release can add some.
pub Message is Json { tag = :member("type") }

// Writes a message as one line of JSON, without a line ending.
pub fn Message.to_json(self) -> Text {
  claim json.try_decode<Message>(result) == self
  claim json.spells(result, self)

  json.encode(self)
}
