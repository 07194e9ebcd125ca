// Laws about whole handshakes. Each is a function that makes the real calls. This file is only here
// for its proofs, and the package's users can't import it.
import ./declaration { Choice, Declaration, Feature, Limit }
import ./dropped { DroppedFeature }
import ./dry_run { converse }
import ./framed { FramedMessage, FramedProposal }
import ./laws/nearest { has_one_nearest_value }
import ./laws/preference { differ_only_in_insisting, has_one_best_value }
import ./message { Message, Proposal }
import ./negotiation { Failure, Negotiation, Outcome, after_receiving }
import ./packet { Encoding, Packet }
import ./role { Role }

// One side, against a peer that may send anything at all.
pub fn face_any_peer(
  versions: [Int],
  features: [Feature],
  limits: [Limit],
  max_rounds: Int,
  choices: [Choice],
  role: Role,
  messages: [Message],
) -> Outcome {
  // A required feature is never dropped, and no feature is enabled without its prerequisites.
  claim if succeeds and result is :agreed(terms) {
    every feature in features {
      if terms.features.has(feature.name) {
        feature.needs.all(need => terms.features.has(need))
          and feature.needs_limits.all(need => terms.limits.has(need))
      } else {
        not feature.is_required
      }
    }
  }

  // It's never left with a version or a value that it can't handle, or without a required limit.
  claim if succeeds and result is :agreed(terms) {
    versions.has(terms.version) and every limit in limits {
      if terms.limits.get(limit.name) is some(value) {
        limit.min <= value <= limit.max
      } else {
        not limit.is_required
      }
    }
  }

  // It has each choice that it requires, and only values that it declared, with their
  // prerequisites.
  claim if succeeds and result is :agreed(terms) {
    every choice in choices {
      if choice.is_required { terms.choices.has(choice.name) }
    }
  }

  claim if succeeds and result is :agreed(terms) {
    every name, chosen in terms.choices {
      any choice in choices {
        choice.name == name and any value in choice.values {
          value.name == chosen
            and (every need in value.needs { terms.features.has(need) })
            and every need in value.needs_limits { terms.limits.has(need) }
        }
      }
    }
  }

  // The peer can't keep it waiting. Each message that doesn't end the handshake uses up two rounds.
  claim if succeeds and result is :pending { 2 * messages.size <= max_rounds }

  own = Declaration.new(versions, features, limits, max_rounds, choices)
  var side = if role is :initiator { Negotiation.initiate(own).0 } else { Negotiation.respond(own) }
  for received, message in messages {
    invariant if side.outcome is :pending { side.round >= 2 * received }

    _ = side.receive(message)
  }

  side.outcome
}

// Lists the rounds that a side takes part in, against a peer that may send anything at all. Those
// are the proposals that it makes, counters or accepts.
pub fn rounds_played(own: Declaration, role: Role, messages: [Message]) -> List<Proposal> {
  // There are no more of them than either side ever said there could be.
  claim result.size <= own.max_rounds
  claim every proposal in result { result.size <= proposal.max_rounds }

  var side = Negotiation.respond(own), played = List<Proposal>()
  if role is :initiator {
    (initiator, opening) = Negotiation.initiate(own)
    side = initiator
    if opening is :propose(first) { played.push(first) }
  }

  for message in messages {
    invariant if side.outcome is :pending {
      played.size == side.round
        and every proposal in played { side.max_rounds <= proposal.max_rounds }
    }

    reply = side.receive(message) else continue
    if message is :propose(proposal) and reply is not :reject(_) { played.push(proposal) }
    if reply is :propose(counter) { played.push(counter) }
  }

  played
}

// Whatever a proposal says about what was dropped, a side is left just as it would be otherwise,
// and sends the same reply. Only the list that it passes back, and what a failure lacks, can
// differ.
pub proof fn explanations_decide_nothing(
  side: Negotiation,
  proposal: Proposal,
  dropped: List<DroppedFeature>,
) {
  spec one = after_receiving(side, :propose(proposal))
  spec other = after_receiving(side, :propose(Proposal { ..proposal, dropped }))

  claim identical(one.0, other.0) or fail_over_same_thing(one.0.outcome, other.0.outcome)
  claim match (one.1, other.1) {
    (some(:propose(a)), some(:propose(b))) => identical(Proposal { ..a, dropped: b.dropped }, b)
    (some(:reject(:missing_feature(a))), some(:reject(:missing_feature(b)))) => a.name == b.name
    (some(:reject(:unusable_choice(a))), some(:reject(:unusable_choice(b)))) =>
      a.name == b.name and a.value == b.value
    else => identical(one.1, other.1)
  }
}

spec fn fail_over_same_thing(one: Outcome, other: Outcome) -> Bool {
  one is :failed(ours)
    and other is :failed(theirs)
    and ours.rejected_by == theirs.rejected_by
    and match (ours.reason, theirs.reason) {
      (:missing_feature(a), :missing_feature(b)) => a.name == b.name
      (:unusable_choice(a), :unusable_choice(b)) => a.name == b.name and a.value == b.value
      else => false
    }
}

// A peer from before choices is never sent terms that have one, which it would skip, nor a reason
// that names one, which it couldn't read.
pub fn answer_peer_before_choices(
  take side: Negotiation,
  proposal: FramedProposal,
) -> FramedMessage? {
  proved require proposal.offer.choices is none and proposal.offer.terms.choices.is_empty()
  claim if result is some(:propose(counter)) { counter.offer.terms.choices.is_empty() }
  claim if result is some(:accept(terms)) { terms.choices.is_empty() }
  claim if result is some(:reject(reason)) {
    reason is not :missing_choice(_) | :no_common_choice(_) | :unusable_choice(_)
  }

  claim every name: Text {
    match result {
      some(:reject(:circular(dispute))) => not dispute.disputed.has(:choice(name))
      some(:reject(:out_of_rounds(ended))) => not ended.disputed.has(:choice(name))
      else => true
    }
  }

  spec message = FramedMessage.propose(proposal).into_message()
  prove if after_receiving(side, message).1 is some(:propose(counter)) {
    counter.round > 1 and counter.offer.terms.choices.is_empty()
  }

  side.receive_framed(:propose(proposal))
}

// Two handshakes whose sides differ only in what they insist on. If both end in agreement, that's
// on the same terms, except for the value of a choice that a side insists on in just one of them.
pub fn insist_differently(
  initiator: Declaration,
  responder: Declaration,
  other_initiator: Declaration,
  other_responder: Declaration,
  encoding: Encoding,
) -> (Outcome, Outcome) {
  proved require differ_only_in_insisting(initiator, other_initiator)
  proved require differ_only_in_insisting(responder, other_responder)

  claim if result is (:agreed(a), :agreed(b)) {
    a.version == b.version and a.features == b.features and a.limits == b.limits
  }

  claim every name: Text {
    if result is (:agreed(a), :agreed(b))
        and initiator.choices.get(name) == other_initiator.choices.get(name)
        and responder.choices.get(name) == other_responder.choices.get(name) {
      a.choices.get(name) == b.choices.get(name)
    }
  }

  one = converse(initiator, responder, encoding).answerer.outcome
  other = converse(other_initiator, other_responder, encoding).answerer.outcome
  if one is :agreed(a) and other is :agreed(b) {
    prove initiator.is_satisfied_apart_from_choices(b)
      and responder.is_satisfied_apart_from_choices(b)
    prove other_initiator.is_satisfied_apart_from_choices(a)
      and other_responder.is_satisfied_apart_from_choices(a)
    proof has_one_nearest_value(initiator, responder, a, b)
    prove every name: Text {
      if initiator.choices.get(name) == other_initiator.choices.get(name)
          and responder.choices.get(name) == other_responder.choices.get(name) {
        a.choices.get(name) == b.choices.get(name)
      }
    } by {
      has_one_best_value(initiator, responder, other_initiator, other_responder, a, b, name)
    }
  }

  (one, other)
}

// Hands a side one of the messages that its peer has sent so far.
pub data Delivery { to: Role, index: Size }

// Both sides, over a network that may lose, repeat and reorder messages, but doesn't forge them.
pub fn cross_any_network(
  first: Declaration,
  second: Declaration,
  encoding: Encoding,
  deliveries: [Delivery],
) -> (Outcome, Outcome) {
  // If both finish successfully, they hold the same terms, which satisfy both declarations.
  claim if result.0 is :agreed(ours) and result.1 is :agreed(theirs) {
    ours == theirs and first.is_satisfied_by(ours) and second.is_satisfied_by(theirs)
  }

  // If one side says that its peer gave up, the peer did, and for that reason.
  claim if result.0 is :failed(Failure { rejected_by: :responder, .. }) { result.0 == result.1 }
  claim if result.1 is :failed(Failure { rejected_by: :initiator, .. }) { result.1 == result.0 }

  var (initiator, opening) = Negotiation.initiate(first)
  var responder = Negotiation.respond(second)
  var from_initiator: List<Packet> = [Packet.of(opening, encoding)], from_responder = List<Packet>()
  for delivery in deliveries {
    invariant identical(initiator.declaration, first) and identical(responder.declaration, second)

    // Whatever is still on the network is true of its sender, however old it is.
    invariant every packet in from_initiator { could_have_sent(initiator, packet) }
    invariant every packet in from_responder { could_have_sent(responder, packet) }
    invariant is_in_step(initiator, responder) and is_in_step(responder, initiator)

    match delivery.to {
      :initiator => if from_responder.get(delivery.index) is some(packet) {
        relay(responder, packet, edit initiator, edit from_initiator)
      }
      :responder => if from_initiator.get(delivery.index) is some(packet) {
        relay(initiator, packet, edit responder, edit from_responder)
      }
    }
  }

  (initiator.outcome, responder.outcome)
}

// Hands a side one of its peer's packets, and adds any reply to those that it has sent.
fn relay(peer: Negotiation, packet: Packet, edit side: Negotiation, edit sent: List<Packet>) {
  proved require could_have_sent(peer, packet)
  proved require every earlier in sent { could_have_sent(side, earlier) }
  proved require is_in_step(side, peer) and is_in_step(peer, side) and side.role != peer.role
  claim identical(side.declaration, old side.declaration) and side.role == old side.role
  claim every earlier in sent { could_have_sent(side, earlier) }
  claim is_in_step(side, peer) and is_in_step(peer, side)

  // What the side reads from the packet equals what was sent, so the peer could have said that too.
  prove every message: Message {
    every read: Message {
      if could_have_said(peer, message) and read == message { could_have_said(peer, read) }
    }
  }

  prove every read: Message {
    if could_have_said(peer, read) {
      (after, reply) = after_receiving(side, read)
      is_in_step(after, peer)
        and is_in_step(peer, after)
        and is_later(after, side)
        and if reply is some(message) { could_have_said(after, message) } else { true }
    }
  }

  // A side never goes back on what it has said.
  spec before = side
  answer = packet.deliver(edit side)
  prove is_later(side, before)
  prove every message: Message {
    if could_have_said(before, message) { could_have_said(side, message) }
  }

  if answer is some(new) { sent.push(new) }
}

spec fn is_later(after: Negotiation, before: Negotiation) -> Bool {
  after.round >= before.round and (before.outcome is :pending or identical(after, before))
}

spec fn could_have_sent(side: Negotiation, packet: Packet) -> Bool {
  any message: Message { packet.holds(message) and could_have_said(side, message) }
}

spec fn could_have_said(side: Negotiation, message: Message) -> Bool {
  match message {
    :propose(proposal) => proposal.round <= side.round
    :accept(terms) => side.outcome == :agreed(terms)
    :reject(reason) => side.outcome == :failed(Failure { rejected_by: side.role, reason })
  }
}

// The first side to agree did so by accepting a round that's later than all of its own. So its peer
// can't accept one of those, and can only agree by receiving that acceptance.
spec fn is_in_step(side: Negotiation, peer: Negotiation) -> Bool {
  match side.outcome {
    :pending => true
    :agreed(ours) => match peer.outcome {
      :pending => side.round < peer.round
      :agreed(theirs) => ours == theirs
      :failed(_) => true
    }
    :failed(failure) => failure.rejected_by == side.role or side.outcome == peer.outcome
  }
}
