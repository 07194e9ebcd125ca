// One turn between two sides of this package. Its claims are about the sides and not the messages,
// so the laws in dry_run.stet that rest on them hold for either encoding.
import ./cause { explains, names_root_cause, traces_causes }
import ./conflict { counters_fairly, is_true_conflict, keeps_what_works }
import ./declaration { Declaration }
import ./message { Message }
import ./negotiation { Failure, Negotiation, after_receiving }
import ./offer { counter_terms, is_clamped }
import ./packet { Packet }
import ./terms { Terms }

// Has the listener answer the speaker's proposal. Its answer becomes the packet.
pub fn take_turn(speaker: Negotiation, edit packet: Packet, edit listener: Negotiation) {
  proved require is_turn(speaker, listener)
    and carries_latest_from(speaker, listener.declaration, packet)
  claim has_answered(speaker, old listener, listener)
  claim carries_latest_from(listener, speaker.declaration, packet)

  proof reading_keeps_meaning(speaker, listener.declaration)
  prove every read: Message {
    if is_latest_from(speaker, listener.declaration, read) {
      (after, reply) = after_receiving(listener, read)
      has_answered(speaker, listener, after)
        and reply is some(sent)
        and is_latest_from(after, speaker.declaration, sent)
    }
  } by {
    answers_proposal(speaker, read, listener)
  }

  if packet.deliver(edit listener) is some(reply) { packet = reply }
}

// Hands the side that made the last proposal the acceptance or the rejection.
pub fn hear_verdict(answerer: Negotiation, packet: Packet, edit proposer: Negotiation) {
  proved require carries_latest_from(answerer, proposer.declaration, packet)
    and answerer.role != proposer.role
  proved require answerer.outcome is not :pending and proposer.outcome is :pending
  proved require if answerer.outcome is :agreed(terms) { proposer.proposed == terms }
  claim proposer.outcome == answerer.outcome
  claim identical(proposer.declaration, old proposer.declaration)
  claim proposer.round == old proposer.round

  proof reading_keeps_meaning(answerer, proposer.declaration)
  prove every read: Message {
    if is_latest_from(answerer, proposer.declaration, read) {
      after_receiving(proposer, read).0.outcome == answerer.outcome
    }
  }

  _ = packet.deliver(edit proposer)
}

// Whether the speaker has made a proposal that the listener is waiting for.
pub spec fn is_turn(speaker: Negotiation, listener: Negotiation) -> Bool {
  speaker.outcome is :pending
    and listener.outcome is :pending
    and speaker.proposed is some(offered)
    and keeps_what_works(listener.declaration, speaker.declaration, offered)
    and speaker.round == listener.round + 1
    and speaker.round <= listener.max_rounds
    and speaker.role != listener.role
    and is_narrowing(speaker, listener)
}

// Whether the two sides have these declarations. The initiator speaks in the odd rounds.
pub spec fn are_sides_of(
  initiator: Declaration,
  responder: Declaration,
  speaker: Negotiation,
  listener: Negotiation,
) -> Bool {
  if speaker.round % 2 == 1 {
    speaker.role is :initiator
      and identical(speaker.declaration, initiator)
      and identical(listener.declaration, responder)
  } else {
    speaker.role is :responder
      and identical(speaker.declaration, responder)
      and identical(listener.declaration, initiator)
  }
}

// What a turn does to the listener.
pub spec fn has_answered(speaker: Negotiation, before: Negotiation, after: Negotiation) -> Bool {
  opaque
  offered = speaker.proposed else return false
  (own, peer) = (before.declaration, speaker.declaration)
  max_rounds = min(before.max_rounds, speaker.max_rounds)
  identical(after.declaration, own) and after.role == before.role and match after.outcome {
    :agreed(terms) => terms == offered and peer.is_satisfied_by(terms)
    :pending => is_turn(after, speaker)
      and after.max_rounds == max_rounds
      and after.proposed is some(counter)
      and can_counter(own, offered, counter)
      and is_clamped(own, offered, counter)
      and every possible: Terms {
        if is_still_open(own, peer, offered, possible) { counter.covers(possible) }
      }
    :failed(Failure { reason: :out_of_rounds(ended), .. }) => ended.max_rounds == max_rounds
      and speaker.round == max_rounds
      and any counter: Terms { can_counter(own, offered, counter) }
    :failed(failure) => is_true_conflict(failure.reason, own, peer)
      and names_root_cause(failure.reason, own, peer)
      and every possible: Terms { not is_still_open(own, peer, offered, possible) }
  }
}

// Whether a side can't take what's offered, but can take these terms, which add nothing to it.
pub spec fn can_counter(own: Declaration, offered: Terms, counter: Terms) -> Bool {
  not own.is_satisfied_by(offered)
    and own.is_satisfied_by(counter)
    and offered.has_options_of(counter)
}

// Whether these terms satisfy both sides, and haven't been given up by what's now offered.
spec fn is_still_open(own: Declaration, peer: Declaration, offered: Terms, terms: Terms) -> Bool {
  own.is_satisfied_by(terms) and peer.is_satisfied_by(terms) and offered.covers(terms)
}

pub spec fn carries_latest_from(sender: Negotiation, peer: Declaration, packet: Packet) -> Bool {
  any message: Message {
    packet.holds(message) and is_latest_from(sender, peer, message)
  }
}

// Whether the message says where its sender now stands, and why features were dropped.
spec fn is_latest_from(sender: Negotiation, peer: Declaration, message: Message) -> Bool {
  match sender.outcome {
    :pending => message is :propose(proposal)
      and proposal.round == sender.round
      and proposal.max_rounds == sender.max_rounds
      and proposal.offer.is_from(sender.declaration)
      and sender.proposed == proposal.offer.terms
      and explains(sender.declaration, peer, proposal.dropped, proposal.offer.terms)
    :agreed(terms) => message is :accept(accepted) and accepted == terms
    :failed(failure) => message == :reject(failure.reason) and failure.rejected_by == sender.role
  }
}

// No proposal adds an option, and each after the first has a version and values that suit both.
spec fn is_narrowing(speaker: Negotiation, listener: Negotiation) -> Bool {
  only_narrowed(speaker)
    and only_narrowed(listener)
    and if listener.proposed is some(earlier) {
      speaker.proposed is some(latest)
        and earlier.has_options_of(latest)
        and listener.declaration.versions.has(latest.version)
        and listener.declaration.is_in_range(latest.limits)
    } else {
      true
    }
}

spec fn only_narrowed(side: Negotiation) -> Bool {
  every refused in side.refused {
    side.proposed is some(terms) and refused.has_options_of(terms)
  }
}

// The claims of `take_turn`, for a message that has been read.
proof fn answers_proposal(speaker: Negotiation, message: Message, listener: Negotiation) {
  require is_turn(speaker, listener) and is_latest_from(speaker, listener.declaration, message)

  spec after = after_receiving(listener, message).0
  claim after_receiving(listener, message).1 is some(reply)
    and is_latest_from(after, speaker.declaration, reply)
  claim has_answered(speaker, listener, after)

  never_circles(speaker, listener)
  if speaker.proposed is some(offered) and message is :propose(proposal) {
    offer = proposal.offer
    equal_terms_are_alike(offered, offer.terms)
    counters_fairly(listener.declaration, speaker.declaration, offered, offer)
    traces_causes(listener.declaration, speaker.declaration, proposal)
    prove offer.tolerates(offer.terms)
    prove every possible: Terms {
      if is_still_open(listener.declaration, speaker.declaration, offered, possible) {
        offer.leaves_room_for(possible)
      }
    }

    prove listener.refused.has(offer.terms) == listener.refused.has(offered)
    prove if after.outcome is :pending {
      after.proposed is some(counter)
        and offer.terms.has_options_of(counter)
        and offer.tolerates(counter)
    }

    prove if after.outcome is :failed(Failure { reason: :out_of_rounds(_), .. }) {
      counter_terms(listener.declaration, offer) returns counter
        and can_counter(listener.declaration, offered, counter.terms)
    }

    prove if after.outcome is :pending { only_narrowed(after) }
    prove if after.outcome is :pending { is_narrowing(after, speaker) }
  }
}

// A message that's read from JSON equals the one that was sent, but isn't identical to it.
proof fn reading_keeps_meaning(sender: Negotiation, peer: Declaration) {
  claim every sent: Message {
    every read: Message {
      if is_latest_from(sender, peer, sent) and read == sent { is_latest_from(sender, peer, read) }
    }
  }
}

proof fn equal_terms_are_alike(a: Terms, b: Terms) {
  require a == b
  claim a.covers(b) and b.covers(a)
  claim every own: Declaration { own.is_satisfied_by(a) == own.is_satisfied_by(b) }
}

// Two sides of this package never haggle in a circle. Terms that came round again would have just
// the options of the listener's own last proposal, so it would accept them.
proof fn never_circles(speaker: Negotiation, listener: Negotiation) {
  require is_narrowing(speaker, listener)
  claim if speaker.proposed is some(offered) and listener.refused.has(offered) {
    listener.declaration.is_satisfied_by(offered)
  }

  if speaker.proposed is some(offered) and listener.proposed is some(earlier) {
    prove if listener.refused.has(offered) { offered.has_options_of(earlier) }
  }
}
