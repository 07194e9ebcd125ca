// A whole handshake in memory.
import ./declaration { Declaration }
import ./message { Message }
import ./negotiation { Failure, Negotiation }
import ./terms { Terms }

// Returns the terms that both sides end with, or fails as they both do.
pub fn negotiate(initiator: Declaration, responder: Declaration) -> Terms fails Failure {
  claim terminates
  claim if succeeds {
    initiator.is_satisfied_by(result) and responder.is_satisfied_by(result)
  }

  // If any terms satisfy both sides, they agree on terms with at least that version and those
  // features and limits, unless they run out of rounds.
  claim every possible: Terms {
    if initiator.is_satisfied_by(possible) and responder.is_satisfied_by(possible) {
      if succeeds {
        result.covers(possible)
      } else {
        fails Failure { reason: :out_of_rounds(_), .. }
      }
    }
  }

  match converse(initiator, responder).answerer.outcome {
    :agreed(terms) => terms
    :failed(failure) => fail failure
    :pending => panic("a conversation settles both sides")
  }
}

// The side that made a handshake's last proposal, and the side that accepted or rejected it.
pub data Ending { proposer: Negotiation, answerer: Negotiation }

// Has two sides take turns until one of them accepts or rejects, and the other has heard that.
pub fn converse(initiator: Declaration, responder: Declaration) -> Ending {
  claim terminates

  // Neither side is left waiting, and they hold the same terms or the same failure.
  claim result.answerer.outcome is not :pending
  claim result.proposer.outcome == result.answerer.outcome
  claim if result.answerer.outcome is :failed(failure) {
    failure.rejected_by == result.answerer.role
  }

  claim if result.answerer.outcome is :agreed(terms) {
    initiator.is_satisfied_by(terms) and responder.is_satisfied_by(terms)
  }

  // They give up nothing that both could have had, unless they run out of rounds.
  claim every possible: Terms {
    if initiator.is_satisfied_by(possible) and responder.is_satisfied_by(possible) {
      if result.answerer.outcome is :agreed(terms) {
        terms.covers(possible)
      } else {
        result.answerer.outcome is :failed(Failure { reason: :out_of_rounds(_), .. })
      }
    }
  }

  var (speaker, message) = Negotiation.initiate(initiator)
  var listener = Negotiation.respond(responder)
  loop {
    invariant (identical(speaker.declaration, initiator)
        and identical(listener.declaration, responder))
      or (identical(speaker.declaration, responder) and identical(listener.declaration, initiator))

    // The sides stay in step, and their proposals only get narrower.
    invariant is_turn(speaker, message, listener) and is_narrowing(speaker, listener)

    // Nothing that both could have has been given up.
    invariant every possible: Terms {
      if initiator.is_satisfied_by(possible) and responder.is_satisfied_by(possible) {
        speaker.proposed is some(terms) and terms.covers(possible)
      }
    }

    decreases initiator.max_rounds + responder.max_rounds - speaker.round

    take_turn(speaker, edit message, edit listener)
    if listener.outcome is not :pending { break }
    swap(edit speaker, edit listener)
  }

  _ = speaker.receive(message)
  Ending { proposer: speaker, answerer: listener }
}

// Has the listener answer the speaker. Its answer becomes the message.
fn take_turn(speaker: Negotiation, edit message: Message, edit listener: Negotiation) {
  proved require is_turn(speaker, message, listener) and is_narrowing(speaker, listener)
  claim identical(listener.declaration, old listener.declaration)
  claim listener.role == old listener.role and is_latest_from(listener, message)
  claim if listener.outcome is :pending { is_turn(listener, message, speaker) }
  claim if listener.outcome is :pending { is_narrowing(listener, speaker) }
  claim if listener.outcome is :agreed(terms) {
    identical(speaker.proposed, some(terms)) and listener.declaration.is_satisfied_by(terms)
  }

  claim every possible: Terms {
    if speaker.declaration.is_satisfied_by(possible)
        and listener.declaration.is_satisfied_by(possible)
        and speaker.proposed is some(offered)
        and offered.covers(possible) {
      match listener.outcome {
        :agreed(_) => true
        :failed(failure) => failure.reason is :out_of_rounds(_)
        :pending => listener.proposed is some(counter) and counter.covers(possible)
      }
    }
  }

  proof never_circles(speaker, listener)
  prove message is :propose(proposal) and proposal.offer.tolerates(proposal.offer.terms)
  prove message is :propose(proposal) and every possible: Terms {
    if speaker.declaration.is_satisfied_by(possible) { proposal.offer.tolerates(possible) }
  }

  if listener.receive(message) is some(reply) { message = reply }
}

// Two sides of this package never haggle in a circle. Terms that came round again would have just
// the options of the listener's own last proposal, so it would accept them.
proof fn never_circles(speaker: Negotiation, listener: Negotiation) {
  require is_narrowing(speaker, listener)
  claim if speaker.proposed is some(offered) and listener.refused.has(offered) {
    listener.declaration.is_satisfied_by(offered)
  }

  if speaker.proposed is some(offered) and listener.proposed is some(earlier) {
    prove if listener.refused.has(offered) { offered.has_options_of(earlier) }
  }
}

// Whether the message is the speaker's latest proposal, which the listener is waiting for.
spec fn is_turn(speaker: Negotiation, message: Message, listener: Negotiation) -> Bool {
  speaker.outcome is :pending
    and listener.outcome is :pending
    and speaker.round == listener.round + 1
    and speaker.role != listener.role
    and is_latest_from(speaker, message)
}

// Whether the message says where its sender now stands.
spec fn is_latest_from(sender: Negotiation, message: Message) -> Bool {
  match sender.outcome {
    :pending => message is :propose(proposal)
      and proposal.round == sender.round
      and proposal.offer.is_from(sender.declaration)
      and identical(sender.proposed, some(proposal.offer.terms))
    :agreed(terms) => message is :accept(accepted) and accepted == terms
    :failed(failure) => message == :reject(failure.reason) and failure.rejected_by == sender.role
  }
}

// No proposal adds an option, and each after the first has a version and values that suit both.
spec fn is_narrowing(speaker: Negotiation, listener: Negotiation) -> Bool {
  only_narrowed(speaker)
    and only_narrowed(listener)
    and if listener.proposed is some(earlier) {
      speaker.proposed is some(latest)
        and earlier.has_options_of(latest)
        and listener.declaration.versions.has(latest.version)
        and listener.declaration.is_in_range(latest.limits)
    } else {
      true
    }
}

spec fn only_narrowed(side: Negotiation) -> Bool {
  every refused in side.refused {
    side.proposed is some(terms) and refused.has_options_of(terms)
  }
}
