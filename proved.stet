// Laws about whole handshakes. Each is a function that makes the real calls. This file is only here
// for its proofs, and the package's users can't import it.
import ./declaration { Declaration, Feature, Limit }
import ./message { Message, Proposal }
import ./negotiation { Negotiation, Outcome, Role }

// One side, against a peer that may send anything at all.
pub fn face_any_peer(
  versions: [Int],
  features: [Feature],
  limits: [Limit],
  max_rounds: Int,
  role: Role,
  messages: [Message],
) -> Outcome {
  // A required feature is never dropped, and no feature is enabled without its prerequisites.
  claim if succeeds and result is :agreed(terms) {
    every feature in features {
      if terms.features.has(feature.name) {
        feature.needs.all(need => terms.features.has(need))
          and feature.needs_limits.all(need => terms.limits.has(need))
      } else {
        not feature.is_required
      }
    }
  }

  // It's never left with a version or a value that it can't handle, or without a required limit.
  claim if succeeds and result is :agreed(terms) {
    versions.has(terms.version) and every limit in limits {
      if terms.limits.get(limit.name) is some(value) {
        limit.min <= value <= limit.max
      } else {
        not limit.is_required
      }
    }
  }

  // The peer can't keep it waiting. Each message that doesn't end the handshake uses up two rounds.
  claim if succeeds and result is :pending { 2 * messages.size <= max_rounds }

  own = Declaration.new(versions, features, limits, max_rounds)
  var side = if role is :initiator { Negotiation.initiate(own).0 } else { Negotiation.respond(own) }
  for received, message in messages {
    invariant if side.outcome is :pending { side.round >= 2 * received }

    _ = side.receive(message)
  }

  side.outcome
}

// Lists the rounds that a side takes part in, against a peer that may send anything at all. Those
// are the proposals that it makes, counters or accepts.
pub fn rounds_played(own: Declaration, role: Role, messages: [Message]) -> List<Proposal> {
  // There are no more of them than either side ever said there could be.
  claim result.size <= own.max_rounds
  claim every proposal in result { result.size <= proposal.max_rounds }

  var side = Negotiation.respond(own), played = List<Proposal>()
  if role is :initiator {
    (initiator, opening) = Negotiation.initiate(own)
    side = initiator
    if opening is :propose(first) { played.push(first) }
  }

  for message in messages {
    invariant side.max_rounds <= own.max_rounds and played.size <= own.max_rounds
    invariant every proposal in played { played.size <= proposal.max_rounds }
    invariant if side.outcome is :pending {
      played.size == side.round
        and every proposal in played { side.max_rounds <= proposal.max_rounds }
    }

    reply = side.receive(message) else continue
    if message is :propose(proposal) and reply is not :reject(_) { played.push(proposal) }
    if reply is :propose(counter) { played.push(counter) }
  }

  played
}

// Hands a side one of the messages that its peer has sent so far.
pub data Delivery { to: Role, index: Size }

// Both sides, over a network that may lose, repeat and reorder messages, but doesn't forge them.
pub fn cross_any_network(
  first: Declaration,
  second: Declaration,
  deliveries: [Delivery],
) -> (Outcome, Outcome) {
  // If both finish successfully, they hold the same terms, which satisfy both declarations.
  claim if result.0 is :agreed(ours) and result.1 is :agreed(theirs) {
    ours == theirs and first.is_satisfied_by(ours) and second.is_satisfied_by(theirs)
  }

  var (initiator, opening) = Negotiation.initiate(first)
  var responder = Negotiation.respond(second)
  var from_initiator: List<Message> = [opening], from_responder = List<Message>()
  for delivery in deliveries {
    invariant identical(initiator.declaration, first) and identical(responder.declaration, second)
    invariant could_have_sent(initiator, from_initiator)
      and could_have_sent(responder, from_responder)
    invariant is_in_step(initiator, responder) and is_in_step(responder, initiator)

    match delivery.to {
      :initiator => if from_responder.get(delivery.index) is some(message) {
        if initiator.receive(message) is some(reply) { from_initiator.push(reply) }
      }
      :responder => if from_initiator.get(delivery.index) is some(message) {
        if responder.receive(message) is some(reply) { from_responder.push(reply) }
      }
    }
  }

  (initiator.outcome, responder.outcome)
}

spec fn could_have_sent(side: Negotiation, sent: [Message]) -> Bool {
  every message in sent {
    match message {
      :propose(proposal) => proposal.round <= side.round
      :accept(terms) => side.outcome is :agreed(agreed) and identical(agreed, terms)
      :reject(_) => true
    }
  }
}

// The first side to agree did so by accepting a round that's later than all of its own. So its peer
// can't accept one of those, and can only agree by receiving that acceptance.
spec fn is_in_step(side: Negotiation, peer: Negotiation) -> Bool {
  if side.outcome is :agreed(ours) {
    match peer.outcome {
      :pending => side.round < peer.round
      :agreed(theirs) => ours == theirs
      :failed(_) => true
    }
  } else {
    true
  }
}
