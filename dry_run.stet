// A whole handshake in memory.
import ./declaration { Declaration }
import ./laws/answer { are_sides_of, can_counter, carries_latest_from, is_turn }
import ./laws/cause { is_root_cause, is_root_cause_of_value }
import ./laws/conflict { is_true_conflict }
import ./laws/nearest { has_nearest_values, has_preferred_values, keeps_nearest_values }
import ./laws/preference { has_best_values }
import ./laws/rounds { enough_rounds, is_on_pace, keeps_pace }
import ./negotiation { Failure, Negotiation }
import ./packet { Encoding, Packet }
import ./terms { Terms }
import ./turn { hear_verdict, take_turn }

// Returns the terms that both sides end with, or fails as they both do.
pub fn negotiate(initiator: Declaration, responder: Declaration) -> Terms fails Failure {
  claim terminates
  claim if succeeds {
    initiator.is_satisfied_by(result) and responder.is_satisfied_by(result)
  }

  // If any terms satisfy both sides, they agree on terms with at least that version and those
  // features and limits, unless one of them allows too few rounds.
  claim every possible: Terms {
    if initiator.is_satisfied_by(possible) and responder.is_satisfied_by(possible) {
      if succeeds {
        result.covers(possible)
      } else {
        min(initiator.max_rounds, responder.max_rounds) < enough_rounds(initiator, responder)
          and fails Failure { reason: :out_of_rounds(_), .. }
      }
    }
  }

  match converse(initiator, responder, :values).answerer.outcome {
    :agreed(terms) => terms
    :failed(failure) => fail failure
    :pending => panic("a conversation settles both sides")
  }
}

// The side that made a handshake's last proposal, and the side that accepted or rejected it.
pub data Ending { proposer: Negotiation, answerer: Negotiation }

// Has two sides take turns until one of them accepts or rejects, and the other has heard that.
pub fn converse(initiator: Declaration, responder: Declaration, encoding: Encoding) -> Ending {
  claim terminates

  // Neither side is left waiting, and they hold the same terms or the same failure.
  claim result.answerer.outcome is not :pending
  claim result.proposer.outcome == result.answerer.outcome
  claim if result.answerer.outcome is :failed(failure) {
    failure.rejected_by == result.answerer.role
  }

  claim if result.answerer.outcome is :agreed(terms) {
    initiator.is_satisfied_by(terms) and responder.is_satisfied_by(terms)
  }

  // They give up nothing that both could have had, unless they run out of rounds.
  claim every possible: Terms {
    if initiator.is_satisfied_by(possible) and responder.is_satisfied_by(possible) {
      if result.answerer.outcome is :agreed(terms) {
        terms.covers(possible)
      } else {
        result.answerer.outcome is :failed(Failure { reason: :out_of_rounds(_), .. })
      }
    }
  }

  claim if result.answerer.outcome is :agreed(terms) {
    has_nearest_values(initiator, responder, terms)
  }

  // Choices cost them no version, feature or limit, and each has the best value that those allow.
  claim every possible: Terms {
    if result.answerer.outcome is :agreed(terms)
        and initiator.is_satisfied_apart_from_choices(possible)
        and responder.is_satisfied_apart_from_choices(possible) {
      terms.covers(possible)
    }
  }

  claim if result.answerer.outcome is :agreed(terms) {
    has_best_values(initiator, responder, terms)
  }

  // They never need more than `enough_rounds`, so they only run out if one of them allows fewer.
  spec max_rounds = min(initiator.max_rounds, responder.max_rounds)
  claim result.proposer.round <= min(max_rounds, enough_rounds(initiator, responder))
  claim if result.answerer.outcome is :failed(Failure { reason: :out_of_rounds(ended), .. }) {
    max_rounds < enough_rounds(initiator, responder)
      and result.proposer.round == max_rounds
      and ended.max_rounds == max_rounds
  }

  // Any other failure names something that they really can't agree on.
  claim if result.answerer.outcome is :failed(failure) and failure.reason is not :out_of_rounds(_) {
    match failure.rejected_by {
      :initiator => is_true_conflict(failure.reason, initiator, responder)
      :responder => is_true_conflict(failure.reason, responder, initiator)
    }
  }

  // What a required feature lacks is something that a person could go and change.
  claim if result.answerer.outcome is :failed(Failure { reason: :missing_feature(missing), .. }) {
    is_root_cause(initiator, responder, missing.name, missing.lacks)
  }

  claim if result.answerer.outcome is :failed(Failure { reason: :unusable_choice(unusable), .. }) {
    is_root_cause_of_value(initiator, responder, unusable)
  }

  var (speaker, opening) = Negotiation.initiate(initiator)
  var packet = Packet.of(opening, encoding)
  var listener = Negotiation.respond(responder)
  loop {
    invariant are_sides_of(initiator, responder, speaker, listener)

    // The sides stay in step, and their proposals only get narrower.
    invariant is_turn(speaker, listener)
      and carries_latest_from(speaker, listener.declaration, packet)

    // Nothing that both could have has been given up.
    invariant every possible: Terms {
      if initiator.is_satisfied_apart_from_choices(possible)
          and responder.is_satisfied_apart_from_choices(possible) {
        speaker.proposed is some(terms) and terms.covers(possible)
      }
    }

    // The values are settled by the second round.
    invariant speaker.proposed is some(terms)
      and if speaker.round == 1 {
        has_preferred_values(initiator, terms)
      } else {
        has_nearest_values(initiator, responder, terms)
      }

    // The smaller max_rounds is in force, and what's left to drop fits in `enough_rounds`.
    invariant min(speaker.max_rounds, listener.max_rounds) == max_rounds
    invariant speaker.proposed is some(terms)
      and is_on_pace(initiator, responder, speaker.round, terms)
    decreases initiator.max_rounds + responder.max_rounds - speaker.round

    spec offered = speaker.proposed else Terms { version: 0 }

    // This also covers a counterproposal that the listener has no round left to make.
    prove every counter: Terms {
      if can_counter(listener.declaration, speaker.round, offered, counter) {
        is_on_pace(initiator, responder, speaker.round + 1, counter)
      }
    } by {
      keeps_pace(initiator, responder, speaker, listener, offered, counter)
    }

    take_turn(speaker, edit packet, edit listener)
    if listener.outcome is not :pending { break }
    proof keeps_nearest_values(
      initiator,
      responder,
      speaker.round,
      offered,
      listener.proposed else offered,
    )
    swap(edit speaker, edit listener)
  }

  prove if listener.outcome is :agreed(terms) { has_nearest_values(initiator, responder, terms) }
  hear_verdict(listener, packet, edit speaker)
  Ending { proposer: speaker, answerer: listener }
}
