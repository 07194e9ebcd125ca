// A message for a caller that puts its parts in frames of its own.
//
// Only an opening has the features of choice_features.stet, since it's sent before the peer is
// known. Later terms need none, since they have only choices that the peer has listed.
import ./choice_features {
  as_missing_feature, choice_feature, with_choice_features, without_choice_features,
}
import ./declaration { ChoiceValue, Round }
import ./dropped { DroppedList }
import ./message { Message, Proposal }
import ./offer { Offer }
import ./reason { Reason }
import ./terms { Range, Terms }

pub type FramedMessage = propose(FramedProposal) | accept(Terms) | reject(Reason)

// It has the fields of a Proposal, and the same JSON.
pub data FramedProposal {
  round: Round,
  max_rounds: Round,
  offer: FramedOffer,
  dropped: DroppedList = [],
}

pub data FramedOffer {
  terms: Terms,
  versions: List<Int>,
  ranges: Map<Text, Range> = Map(),
  // This is none if the sender is from before choices. A later one sends it even if it's empty.
  choices: Map<Text, List<ChoiceValue>>? = none,
  insists_on: Set<Text> = Set(),
}

internal fn FramedMessage.of(take message: Message) -> FramedMessage {
  claim result.holds(old message)
  claim if old message is :propose(proposal) and proposal.round == 1 {
    result is :propose(opening) and every name, _ in proposal.offer.terms.choices {
      opening.offer.terms.features.has(choice_feature(name))
    }
  }

  match take message {
    :propose(Proposal { round, max_rounds, offer, dropped }) => {
      Offer { terms, versions, ranges, choices, insists_on } = take offer
      sent = if round == 1 {
        Terms { ..terms, features: with_choice_features(terms.features, terms.choices) }
      } else {
        terms
      }

      framed = FramedOffer { terms: sent, versions, ranges, choices, insists_on }
      :propose(FramedProposal { round, max_rounds, offer: framed, dropped })
    }
    :accept(terms) => :accept(terms)
    :reject(reason) => :reject(reason)
  }
}

internal fn FramedMessage.into_message(take self) -> Message {
  match take self {
    :propose(FramedProposal { round, max_rounds, offer, dropped }) => {
      FramedOffer { terms, versions, ranges, choices, insists_on } = take offer
      meant = if round == 1 {
        Terms { ..terms, features: without_choice_features(terms.features, terms.choices) }
      } else {
        terms
      }

      plain = Offer { terms: meant, versions, ranges, choices: choices else Map(), insists_on }
      :propose(Proposal { round, max_rounds, offer: plain, dropped })
    }
    :accept(terms) => :accept(terms)
    :reject(reason) => :reject(reason)
  }
}

internal fn FramedMessage.is_from_before_choices(self) -> Bool {
  self is :propose(proposal) and proposal.offer.choices is none
}

// Whether a side reads this as the message, and as coming from a release that has choices.
pub spec fn FramedMessage.holds(self, message: Message) -> Bool {
  @into_message() == message and not @is_from_before_choices()
}

// Words a reply so that the release from before choices can read it. That release lists no values,
// so a missing choice is the only one that a reply to it can name.
pub fn for_peer_before_choices(take reply: Message) -> Message {
  :reject(:missing_choice(missing)) = reply else return reply
  :reject(:missing_feature(as_missing_feature(missing.name)))
}
