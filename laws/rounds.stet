// How many rounds two sides of this package need, and why. None of this is compiled.
import ../declaration { Declaration }
import ../negotiation { Negotiation }
import ../terms { Terms }
import ./answer { are_sides_of, can_counter, is_turn }

pub spec fn enough_rounds(a: Declaration, b: Declaration) -> Int {
  if have_same_prerequisites(a, b) { 2 } else { 2 + shared_option_count(a, b) }
}

// Whether each feature that both declare has the same prerequisites in both, in any order.
spec fn have_same_prerequisites(a: Declaration, b: Declaration) -> Bool {
  every name, ours in a.features {
    if b.features.get(name) is some(theirs) {
      have_same_names(ours.needs, theirs.needs)
        and have_same_names(ours.needs_limits, theirs.needs_limits)
    }
  }
}

spec fn have_same_names(a: [Text], b: [Text]) -> Bool {
  (every name in a { b.has(name) }) and every name in b { a.has(name) }
}

// The number of features and limits that both declare.
spec fn shared_option_count(a: Declaration, b: Declaration) -> Int {
  claim result >= 0

  a.features.entry_list().count(entry => b.features.has(entry.key))
    + a.limits.entry_list().count(entry => b.limits.has(entry.key))
}

// The number of a side's features and limits that these terms still have.
spec fn options_left(own: Declaration, terms: Terms) -> Int {
  claim result >= 0

  own.features.entry_list().count(entry => terms.features.has(entry.key))
    + own.limits.entry_list().count(entry => terms.limits.has(entry.key))
}

// Each round after the second drops an option. There's no such round if the prerequisites match.
pub spec fn is_on_pace(
  initiator: Declaration,
  responder: Declaration,
  round: Int,
  terms: Terms,
) -> Bool {
  opaque

  claim if result { round <= enough_rounds(initiator, responder) }
  claim if round == 1 { result }

  if round == 1 { return true }
  if have_same_prerequisites(initiator, responder) {
    return round == 2 and initiator.can_enable(terms.features, terms.limits)
  }

  round + options_left(initiator, terms) <= 2 + shared_option_count(initiator, responder)
}

// Any counterproposal is on pace, so there's no call for one once enough rounds have passed.
pub proof fn keeps_pace(
  initiator: Declaration,
  responder: Declaration,
  speaker: Negotiation,
  listener: Negotiation,
  offered: Terms,
  counter: Terms,
) {
  require are_sides_of(initiator, responder, speaker, listener) and is_turn(speaker, listener)
  require identical(speaker.proposed, some(offered))
  require is_on_pace(initiator, responder, speaker.round, offered)
  require can_counter(listener.declaration, speaker.round, offered, counter)
  claim is_on_pace(initiator, responder, speaker.round + 1, counter)

  if speaker.round == 1 {
    keeps_only_shared(initiator, responder, counter)
    if have_same_prerequisites(initiator, responder) {
      prove every name in counter.features { initiator.features.has(name) }
      prove initiator.can_enable(counter.features, counter.limits)
    }
  } else {
    // The version and the values already suit the listener, so only a prerequisite can be amiss.
    prove not listener.declaration.can_enable(offered.features, offered.limits)
    prove not counter.has_options_of(offered)
    leaves_fewer(initiator, offered, counter)
  }
}

proof fn keeps_only_shared(a: Declaration, b: Declaration, terms: Terms) {
  require b.is_satisfied_by(terms)
  claim options_left(a, terms) <= shared_option_count(a, b)
}

proof fn leaves_fewer(own: Declaration, more: Terms, fewer: Terms) {
  require own.is_in_range(more.limits) and every name in more.features { own.features.has(name) }
  require more.has_options_of(fewer) and not fewer.has_options_of(more)
  claim options_left(own, fewer) < options_left(own, more)
}
