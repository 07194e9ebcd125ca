// What it means for two sides to have the best value of each choice, and why they do. None of this
// is compiled.
import ./choice { choose, is_best }
import ./declaration { Declaration, can_use }
import ./negotiation { Role }
import ./offer { Offer }
import ./terms { Terms }

// Whether, with these features and limits, no value that the initiator prefers would work for both
// sides, and no choice is left out that has a value that would.
pub spec fn has_best_values(initiator: Declaration, responder: Declaration, terms: Terms) -> Bool {
  opaque
  every name, ours in initiator.choices {
    if responder.choices.get(name) is some(theirs) {
      is_best(ours.values, theirs.values, terms.choices.get(name), terms)
    }
  }
}

// The same, from the side that has this role.
pub spec fn has_best_values_for(
  role: Role,
  own: Declaration,
  peer: Declaration,
  terms: Terms,
) -> Bool {
  if role is :initiator {
    has_best_values(own, peer, terms)
  } else {
    has_best_values(peer, own, terms)
  }
}

pub proof fn opens_with_best(initiator: Declaration, responder: Declaration, terms: Terms) {
  require every name, choice in initiator.choices {
    terms.choices.get(name) == choice.values[0].name
  }

  claim has_best_values(initiator, responder, terms)
}

// A side knows all of its peer's values, so what it chooses suits the peer too.
pub proof fn chooses_best(
  own: Declaration,
  peer: Declaration,
  role: Role,
  offer: Offer,
  kept: Terms,
  terms: Terms,
) {
  require offer.has_values_of(peer)
  require choose(own, role, offer, kept) returns choices
    and identical(terms, Terms { ..kept, choices })
  claim peer.can_choose(terms.choices, terms.features, terms.limits)
  claim has_best_values_for(role, own, peer, terms)
}

// Terms with the best values have each choice that both sides could have with no more options.
pub proof fn keeps_usable_choices(a: Declaration, b: Declaration, best: Terms, other: Terms) {
  require has_best_values(a, b, best) and best.has_options_of(other)
  require a.can_choose(other.choices, other.features, other.limits)
  require b.can_choose(other.choices, other.features, other.limits)
  claim every name, _ in other.choices { best.choices.has(name) }

  prove every name, value in other.choices {
    a.choices.get(name) is some(ours)
      and b.choices.get(name) is some(theirs)
      and can_use(ours.values, value, best.features, best.limits)
      and can_use(theirs.values, value, best.features, best.limits)
  }
}
