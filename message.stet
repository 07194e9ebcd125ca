// What the peers send each other.
import ./declaration { Round }
import ./offer { Offer }
import ./reason { Reason }
import ./terms { Terms }

// A counterproposal is a proposal in a round after the first. An acceptance repeats the terms, so
// that the proposer can see that they're the same.
pub type Message = propose(Proposal) | accept(Terms) | reject(Reason)

// max_rounds is the smallest that the sender knows of.
pub data Proposal { round: Round, max_rounds: Round, offer: Offer }
