// A whole handshake in memory.
import ./declaration { Declaration }
import ./message { Message }
import ./negotiation { Failure, Negotiation, Outcome }
import ./terms { Terms }

// Has two sides take turns until one of them accepts or rejects.
pub fn negotiate(initiator: Declaration, responder: Declaration) -> Terms fails Failure {
  claim terminates
  claim if succeeds {
    initiator.is_satisfied_by(result) and responder.is_satisfied_by(result)
  }

  // If any terms satisfy both sides, they agree on terms with at least that version and those
  // features and limits, unless they run out of rounds.
  claim every possible: Terms {
    if initiator.is_satisfied_by(possible) and responder.is_satisfied_by(possible) {
      if succeeds {
        result.covers(possible)
      } else {
        fails Failure { reason: :out_of_rounds(_), .. }
      }
    }
  }

  var (speaker, message) = Negotiation.initiate(initiator)
  var listener = Negotiation.respond(responder)
  loop {
    invariant (identical(speaker.declaration, initiator)
        and identical(listener.declaration, responder))
      or (identical(speaker.declaration, responder) and identical(listener.declaration, initiator))

    // The sides stay in step, and their proposals only get narrower.
    invariant is_turn(speaker, message, listener) and is_narrowing(speaker, listener)

    // Nothing that both could have has been given up.
    invariant every possible: Terms {
      if initiator.is_satisfied_by(possible) and responder.is_satisfied_by(possible) {
        speaker.proposed is some(terms) and terms.covers(possible)
      }
    }

    decreases initiator.max_rounds + responder.max_rounds - speaker.round

    match take_turn(speaker, edit message, edit listener) {
      :agreed(terms) => return terms
      :failed(failure) => fail failure
      :pending => swap(edit speaker, edit listener)
    }
  }
}

// Has the listener answer the speaker. If it counters, that becomes the message.
fn take_turn(speaker: Negotiation, edit message: Message, edit listener: Negotiation) -> Outcome {
  proved require is_turn(speaker, message, listener) and is_narrowing(speaker, listener)
  claim identical(listener.declaration, old listener.declaration)
  claim if result is :pending { is_turn(listener, message, speaker) }
  claim if result is :pending { is_narrowing(listener, speaker) }
  claim if result is :agreed(terms) {
    identical(speaker.proposed, some(terms)) and listener.declaration.is_satisfied_by(terms)
  }

  claim every possible: Terms {
    if speaker.declaration.is_satisfied_by(possible)
        and listener.declaration.is_satisfied_by(possible)
        and speaker.proposed is some(offered)
        and offered.covers(possible) {
      match result {
        :agreed(_) => true
        :failed(failure) => failure.reason is :out_of_rounds(_)
        :pending => listener.proposed is some(counter) and counter.covers(possible)
      }
    }
  }

  proof never_circles(speaker, listener)
  prove message is :propose(proposal) and proposal.offer.tolerates(proposal.offer.terms)
  prove message is :propose(proposal) and every possible: Terms {
    if speaker.declaration.is_satisfied_by(possible) { proposal.offer.tolerates(possible) }
  }

  if listener.receive(message) is some(reply) { message = reply }
  listener.outcome
}

// Two sides of this package never haggle in a circle. Terms that came round again would have just
// the options of the listener's own last proposal, so it would accept them.
proof fn never_circles(speaker: Negotiation, listener: Negotiation) {
  require is_narrowing(speaker, listener)
  claim if speaker.proposed is some(offered) and listener.refused.has(offered) {
    listener.declaration.is_satisfied_by(offered)
  }

  if speaker.proposed is some(offered) and listener.proposed is some(earlier) {
    prove if listener.refused.has(offered) { offered.has_options_of(earlier) }
  }
}

// Whether the message is the speaker's latest proposal, which the listener is waiting for.
spec fn is_turn(speaker: Negotiation, message: Message, listener: Negotiation) -> Bool {
  speaker.outcome is :pending
    and listener.outcome is :pending
    and speaker.round == listener.round + 1
    and message is :propose(proposal)
    and proposal.round == speaker.round
    and proposal.offer.is_from(speaker.declaration)
    and identical(speaker.proposed, some(proposal.offer.terms))
}

// No proposal adds an option, and each after the first has a version and values that suit both.
spec fn is_narrowing(speaker: Negotiation, listener: Negotiation) -> Bool {
  only_narrowed(speaker)
    and only_narrowed(listener)
    and if listener.proposed is some(earlier) {
      speaker.proposed is some(latest)
        and earlier.has_options_of(latest)
        and listener.declaration.versions.has(latest.version)
        and listener.declaration.is_in_range(latest.limits)
    } else {
      true
    }
}

spec fn only_narrowed(side: Negotiation) -> Bool {
  every refused in side.refused {
    side.proposed is some(terms) and refused.has_options_of(terms)
  }
}
