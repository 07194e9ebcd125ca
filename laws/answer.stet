// What it means for two sides of this package to be in step, and why each answer keeps them so. It
// brings together the laws about conflicts, causes and preferences. None of this is compiled.
import ../choice { choose, counter_offer, has_insisted_values, insisted_terms, lists_enough }
import ../declaration { ChoiceValue, Declaration, can_use }
import ../dropped { DroppedFeature }
import ../message { Message, Proposal }
import ../negotiation { Failure, Negotiation, after_receiving, counter_proposal }
import ../offer { Offer, counter_terms, is_clamped }
import ../packet { Packet }
import ../role { Role }
import ../terms { Terms }
import ./cause { explains, names_root_cause, traces_causes, traces_value }
import ./conflict {
  counters_fairly, has_shared_limits, is_true_conflict, keeps_what_works, refuses_choice_fairly,
}
import ./preference {
  chooses_best, has_best_values, has_best_values_for, has_first_values, insists_on_best,
  is_content_with_best, keeps_usable_choices, lists_contenders, replies_with_contenders,
}

// Whether the speaker has made a proposal that the listener is waiting for.
pub spec fn is_turn(speaker: Negotiation, listener: Negotiation) -> Bool {
  speaker.outcome is :pending
    and listener.outcome is :pending
    and speaker.proposed is some(offered)
    and keeps_what_works(listener.declaration, speaker.declaration, offered)
    and (if speaker.round == 1 {
      speaker.role is :initiator and has_first_values(speaker.declaration, offered)
    } else {
      has_best_values_for(speaker.role, speaker.declaration, listener.declaration, offered)
    })
    and speaker.round == listener.round + 1
    and speaker.round <= listener.max_rounds
    and speaker.role != listener.role
    and is_narrowing(speaker, listener)
}

// Whether the two sides have these declarations. The initiator speaks in the odd rounds.
pub spec fn are_sides_of(
  initiator: Declaration,
  responder: Declaration,
  speaker: Negotiation,
  listener: Negotiation,
) -> Bool {
  if speaker.round % 2 == 1 {
    speaker.role is :initiator
      and identical(speaker.declaration, initiator)
      and identical(listener.declaration, responder)
  } else {
    speaker.role is :responder
      and identical(speaker.declaration, responder)
      and identical(listener.declaration, initiator)
  }
}

// What a turn does to the listener.
pub spec fn has_answered(speaker: Negotiation, before: Negotiation, after: Negotiation) -> Bool {
  opaque
  offered = speaker.proposed else return false
  (own, peer) = (before.declaration, speaker.declaration)
  max_rounds = min(before.max_rounds, speaker.max_rounds)
  identical(after.declaration, own) and after.role == before.role and match after.outcome {
    :agreed(terms) => terms == offered
      and peer.is_satisfied_by(terms)
      and has_best_values_for(speaker.role, peer, own, terms)
    :pending => is_turn(after, speaker)
      and after.max_rounds == max_rounds
      and after.proposed is some(counter)
      and can_counter(own, speaker.round, offered, counter)
      and is_clamped(own, offered, counter)
      and every possible: Terms {
        if is_still_open(own, peer, offered, possible) { counter.covers(possible) }
      }
    :failed(Failure { reason: :out_of_rounds(ended), .. }) => ended.max_rounds == max_rounds
      and speaker.round == max_rounds
      and any counter: Terms { can_counter(own, speaker.round, offered, counter) }
    :failed(failure) => is_true_conflict(failure.reason, own, peer)
      and names_root_cause(failure.reason, own, peer)
      and leaves_nothing(own, peer, offered)
  }
}

// Whether a side can't take what's offered, but can take these terms, which add nothing to it.
// Only an opening is ever countered for its choices alone.
pub spec fn can_counter(own: Declaration, round: Int, offered: Terms, counter: Terms) -> Bool {
  (round == 1 or not own.is_satisfied_apart_from_choices(offered))
    and own.is_satisfied_by(counter)
    and offered.has_options_of(counter)
}

// Whether these terms satisfy both sides, choices aside, and haven't been given up by what's now
// offered.
spec fn is_still_open(own: Declaration, peer: Declaration, offered: Terms, terms: Terms) -> Bool {
  own.is_satisfied_apart_from_choices(terms)
    and peer.is_satisfied_apart_from_choices(terms)
    and offered.covers(terms)
}

// Whether none of the terms that are still open would satisfy both sides.
spec fn leaves_nothing(own: Declaration, peer: Declaration, offered: Terms) -> Bool {
  every terms: Terms {
    not (own.is_satisfied_by(terms) and peer.is_satisfied_by(terms) and offered.covers(terms))
  }
}

pub spec fn carries_latest_from(sender: Negotiation, peer: Declaration, packet: Packet) -> Bool {
  any message: Message {
    packet.holds(message) and is_latest_from(sender, peer, message)
  }
}

// Whether the message says where its sender now stands, and why features were dropped.
pub spec fn is_latest_from(sender: Negotiation, peer: Declaration, message: Message) -> Bool {
  match sender.outcome {
    :pending => message is :propose(proposal)
      and proposal.round == sender.round
      and proposal.max_rounds == sender.max_rounds
      and proposal.offer.is_from(sender.declaration)
      and lists_contenders(proposal.offer, sender.role, sender.declaration, peer)
      and sender.proposed == proposal.offer.terms
      and explains(sender.declaration, peer, proposal.dropped, proposal.offer.terms)
    :agreed(terms) => message is :accept(accepted) and accepted == terms
    :failed(failure) => message == :reject(failure.reason) and failure.rejected_by == sender.role
  }
}

// No proposal adds an option, and each after the first has a version and values that suit both.
spec fn is_narrowing(speaker: Negotiation, listener: Negotiation) -> Bool {
  only_narrowed(speaker)
    and only_narrowed(listener)
    and if listener.proposed is some(earlier) {
      speaker.proposed is some(latest)
        and earlier.has_options_of(latest)
        and listener.declaration.versions.has(latest.version)
        and listener.declaration.is_in_range(latest.limits)
        and listener.declaration.can_choose(latest.choices, latest.features, latest.limits)
    } else {
      true
    }
}

spec fn only_narrowed(side: Negotiation) -> Bool {
  every refused in side.refused {
    side.proposed is some(terms) and refused.has_options_of(terms)
  }
}

// The claims of `take_turn`, for a message that has been read.
pub proof fn answers_proposal(speaker: Negotiation, message: Message, listener: Negotiation) {
  require is_turn(speaker, listener) and is_latest_from(speaker, listener.declaration, message)

  spec after = after_receiving(listener, message).0
  claim after_receiving(listener, message).1 is some(reply)
    and is_latest_from(after, speaker.declaration, reply)
  claim has_answered(speaker, listener, after)

  // Terms that come round again are ones that the listener accepts, so it never finds a circle.
  never_circles(speaker, listener)
  if speaker.proposed is some(offered) and message is :propose(proposal) {
    (own, peer, role) = (listener.declaration, speaker.declaration, listener.role)

    // What was read only equals what the speaker holds, so carry the facts from one to the other.
    equal_terms_are_alike(offered, proposal.offer.terms)
    equal_terms_are_alike(proposal.offer.terms, offered)
    prove listener.refused.has(proposal.offer.terms) == listener.refused.has(offered)

    // If the terms don't satisfy the listener, it gives up for a true reason or narrows them.
    gives_up_fairly(own, peer, role, offered, proposal)
    counters_narrowly(own, peer, role, offered, proposal)

    // If they do, only an opening can have a value that the listener insists on bettering.
    prove role.peer() == speaker.role
    if speaker.round > 1 {
      is_content_with_best(own, peer, role, proposal.offer)
    } else if own.is_satisfied_by(offered) {
      insists_narrowly(own, peer, offered, proposal)
    }

    // A counterproposal lists each value that could win, so the speaker can choose from it in turn.
    prove every reply: Offer {
      if lists_enough(reply, own, role, proposal.offer) { lists_contenders(reply, role, own, peer) }
    } by {
      replies_with_contenders(own, peer, role, proposal.offer, reply)
    }

    // After the opening, choices alone never call for a counter, and countered terms are new ones.
    if counter_proposal(own, role, proposal) returns counter and not own.is_satisfied_by(offered) {
      if speaker.round > 1 {
        has_required_choices(own, peer, speaker.role, offered, counter.terms)
      }

      prove can_counter(own, speaker.round, offered, counter.terms)
      prove not listener.refused.has(offered)
    }

    // Trace each outcome of `receive` to the call that decided it, so that the facts above apply.
    prove if after.outcome is :pending {
      if own.is_satisfied_by(offered) {
        identical(after.proposed, insisted_terms(own, role, proposal.offer))
      } else {
        counter_proposal(own, role, proposal) returns counter
          and identical(after.proposed, some(counter.terms))
      }
    }

    prove if after.outcome is :failed(Failure { reason: :out_of_rounds(_), .. }) {
      if own.is_satisfied_by(offered) {
        insisted_terms(own, role, proposal.offer) is some(terms)
          and can_counter(own, speaker.round, offered, terms)
      } else {
        counter_proposal(own, role, proposal) returns counter
          and can_counter(own, speaker.round, offered, counter.terms)
      }
    }

    // It's in turn and not in a circle, so any other failure is a conflict.
    prove if after.outcome is :failed(failure) and failure.reason is not :out_of_rounds(_) {
      counter_proposal(own, role, proposal) fails reason and reason == failure.reason
    }

    // If the listener has countered, the sides are in step again, with their parts swapped.
    prove if after.outcome is :pending { only_narrowed(after) }
    prove if after.outcome is :pending { is_narrowing(after, speaker) }
    prove if after.outcome is :pending { is_turn(after, speaker) }
  }
}

// What a side knows of a proposal of these terms, if its peer uses this package.
spec fn is_honest(
  own: Declaration,
  peer: Declaration,
  role: Role,
  offered: Terms,
  proposal: Proposal,
) -> Bool {
  proposal.offer.is_from(peer)
    and lists_contenders(proposal.offer, role.peer(), peer, own)
    and offered == proposal.offer.terms
    and peer.is_satisfied_by(proposal.offer.terms)
    and keeps_what_works(own, peer, offered)
    and explains(peer, own, proposal.dropped, proposal.offer.terms)
}

proof fn gives_up_fairly(
  own: Declaration,
  peer: Declaration,
  role: Role,
  offered: Terms,
  proposal: Proposal,
) {
  require is_honest(own, peer, role, offered, proposal)
  claim if counter_proposal(own, role, proposal) fails reason {
    is_true_conflict(reason, own, peer)
      and names_root_cause(reason, own, peer)
      and leaves_nothing(own, peer, offered)
  }

  offer = proposal.offer
  equal_terms_are_alike(offered, offer.terms)
  counters_fairly(own, peer, offered, offer)
  prove has_shared_limits(own, peer, offer.terms)
  traces_causes(own, peer, proposal)
  prove every possible: Terms {
    if is_still_open(own, peer, offered, possible) { offer.leaves_room_for(possible) }
  }

  prove if counter_terms(own, offer) fails _ { leaves_nothing(own, peer, offered) }
  if counter_terms(own, offer) returns counter
      and choose(own, role, offer, counter.terms) fails reason {
    refuses_choice_fairly(own, peer, role.peer(), offer, counter.terms, reason)
    prove leaves_nothing(own, peer, offered)
    prove has_shared_limits(own, peer, counter.terms)
    if reason is :unusable_choice(found) {
      traces_value(own, peer, role.peer(), proposal, counter, found)
    }
  }
}

// What a side's peer can count on in the terms that it counters with, and the list that it sends.
spec fn is_narrow_counter(
  own: Declaration,
  peer: Declaration,
  role: Role,
  offered: Terms,
  terms: Terms,
  dropped: [DroppedFeature],
) -> Bool {
  offered.has_options_of(terms)
    and is_clamped(own, offered, terms)
    and peer.versions.has(terms.version)
    and peer.is_in_range(terms.limits)
    and peer.can_choose(terms.choices, terms.features, terms.limits)
    and has_best_values_for(role, own, peer, terms)
    and keeps_what_works(peer, own, terms)
    and explains(own, peer, dropped, terms)
    and every possible: Terms {
      if is_still_open(own, peer, offered, possible) { terms.covers(possible) }
    }
}

// An opening that satisfies the responder has the best values, or else it's given them.
proof fn insists_narrowly(own: Declaration, peer: Declaration, offered: Terms, proposal: Proposal) {
  require is_honest(own, peer, :responder, offered, proposal)
  require own.is_satisfied_by(offered) and has_first_values(peer, offered)
  claim if has_insisted_values(own, :responder, proposal.offer, proposal.offer.terms) {
    has_best_values(peer, own, proposal.offer.terms)
  }

  claim if insisted_terms(own, :responder, proposal.offer) is some(terms) {
    is_narrow_counter(own, peer, :responder, offered, terms, proposal.dropped)
  }

  offer = proposal.offer
  equal_terms_are_alike(offered, offer.terms)
  if has_insisted_values(own, :responder, offer, offer.terms) {
    insists_on_best(own, peer, offer, offer.terms)
  }

  if insisted_terms(own, :responder, offer) is some(terms) {
    insists_on_best(own, peer, offer, terms)
  }
}

proof fn counters_narrowly(
  own: Declaration,
  peer: Declaration,
  role: Role,
  offered: Terms,
  proposal: Proposal,
) {
  require is_honest(own, peer, role, offered, proposal)
  claim if counter_proposal(own, role, proposal) returns counter {
    is_narrow_counter(own, peer, role, offered, counter.terms, proposal.dropped + counter.dropped)
  }

  offer = proposal.offer
  equal_terms_are_alike(offered, offer.terms)
  counters_fairly(own, peer, offered, offer)
  prove has_shared_limits(own, peer, offer.terms)
  traces_causes(own, peer, proposal)
  prove offer.tolerates(offer.terms)
  prove every possible: Terms {
    if is_still_open(own, peer, offered, possible) { offer.leaves_room_for(possible) }
  }

  if counter_proposal(own, role, proposal) returns counter
      and counter_terms(own, offer) returns kept {
    chooses_best(own, peer, role, offer, kept.terms, counter.terms)
    prove offer.tolerates(counter.terms)
  }
}

// If a side could counter with its required choices, the best values have those already.
proof fn has_required_choices(
  own: Declaration,
  peer: Declaration,
  peer_role: Role,
  offered: Terms,
  counter: Terms,
) {
  require has_best_values_for(peer_role, peer, own, offered) and offered.has_options_of(counter)
  require own.is_satisfied_by(counter)
  require peer.can_choose(counter.choices, counter.features, counter.limits)
  claim own.has_required_choices_in(offered.choices)

  if peer_role is :initiator {
    keeps_usable_choices(peer, own, offered, counter)
  } else {
    // The initiator's declaration always comes first.
    keeps_usable_choices(own, peer, offered, counter)
  }
}

// A message that's read from JSON equals the one that was sent, but isn't identical to it.
pub proof fn reading_keeps_meaning(sender: Negotiation, peer: Declaration) {
  claim every sent: Message {
    every read: Message {
      if is_latest_from(sender, peer, sent) and read == sent { is_latest_from(sender, peer, read) }
    }
  }
}

proof fn equal_terms_are_alike(a: Terms, b: Terms) {
  require a == b
  claim a.covers(b) and b.covers(a)
  claim every own: Declaration { own.is_satisfied_by(a) == own.is_satisfied_by(b) }
  claim every initiator: Declaration {
    every responder: Declaration {
      if has_best_values(initiator, responder, a) { has_best_values(initiator, responder, b) }
    }
  }

  prove every value: ChoiceValue {
    value.works_with(a.features, a.limits) == value.works_with(b.features, b.limits)
  }

  prove every values: List<ChoiceValue> {
    every name: Text {
      can_use(values, name, a.features, a.limits) == can_use(values, name, b.features, b.limits)
    }
  }

  prove every name: Text { a.choices.get(name) == b.choices.get(name) }
  prove every own: Declaration {
    own.is_satisfied_apart_from_choices(a) == own.is_satisfied_apart_from_choices(b)
  }

  prove every own: Declaration {
    own.can_choose(a.choices, a.features, a.limits)
      == own.can_choose(b.choices, b.features, b.limits)
  }
}

// Two sides of this package never haggle in a circle. Terms that came round again would have just
// the options of the listener's own last proposal, so it would accept them.
proof fn never_circles(speaker: Negotiation, listener: Negotiation) {
  require is_narrowing(speaker, listener)
  claim if speaker.proposed is some(offered) and listener.refused.has(offered) {
    listener.round > 0 and listener.declaration.is_satisfied_apart_from_choices(offered)
  }

  if speaker.proposed is some(offered) and listener.proposed is some(earlier) {
    prove if listener.refused.has(offered) { offered.has_options_of(earlier) }
  }
}
