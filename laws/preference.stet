// What it means for two sides to have the best value of each choice, and why they do. None of this
// is compiled.
import ../choice {
  changes_only_insisted, choose, counts_over, ends_with_sure_value, has_insisted_values, is_best,
  is_start_of, lists_enough,
}
import ../declaration { ChoiceValue, Declaration, can_use, have_distinct_names }
import ../offer { Offer }
import ../role { Role }
import ../terms { Terms }

// Whether, with these features and limits, no earlier value would work for both sides, and no
// choice is left out that has a value that would. The order is the responder's if it alone insists,
// and otherwise the initiator's.
pub spec fn has_best_values(initiator: Declaration, responder: Declaration, terms: Terms) -> Bool {
  opaque
  every name, ours in initiator.choices {
    if responder.choices.get(name) is some(theirs) {
      if theirs.insists_on_order and not ours.insists_on_order {
        is_best(theirs.values, ours.values, terms.choices.get(name), terms)
      } else {
        is_best(ours.values, theirs.values, terms.choices.get(name), terms)
      }
    }
  }
}

// The same, from the side that has this role.
pub spec fn has_best_values_for(
  role: Role,
  own: Declaration,
  peer: Declaration,
  terms: Terms,
) -> Bool {
  if role is :initiator {
    has_best_values(own, peer, terms)
  } else {
    has_best_values(peer, own, terms)
  }
}

pub spec fn has_first_values(own: Declaration, terms: Terms) -> Bool {
  opaque
  every name, choice in own.choices { terms.choices.get(name) == choice.values[0].name }
}

// Whether an offer says truly what its sender, in this role, insists on, and has each of its values
// that could be picked with this peer.
pub spec fn lists_contenders(
  offer: Offer,
  role: Role,
  sender: Declaration,
  peer: Declaration,
) -> Bool {
  opaque
  (every name, _ in offer.choices { sender.choices.has(name) })
    and every name, choice in sender.choices {
      offer.insists_on.has(name) == choice.insists_on_order
        and offer.choices.get(name) is some(listed)
        and (listed == choice.values
          or (peer.choices.get(name) is some(theirs)
            and counts_over(choice, role, theirs.insists_on_order)
            and ends_with_sure_value(listed, choice.values, theirs.values)))
    }
}

// Only the side whose order counts cuts its list short, so it does that from the peer's whole one.
pub proof fn replies_with_contenders(
  own: Declaration,
  peer: Declaration,
  role: Role,
  offer: Offer,
  reply: Offer,
) {
  require lists_contenders(offer, role.peer(), peer, own) and lists_enough(reply, own, role, offer)
  claim lists_contenders(reply, role, own, peer)
}

// A list that's cut short has the same best value as the whole one.
proof fn keeps_best(
  listed: [ChoiceValue],
  all: [ChoiceValue],
  others: [ChoiceValue],
  chosen: Text?,
  terms: Terms,
) {
  require ends_with_sure_value(listed, all, others) and is_best(listed, others, chosen, terms)
  claim is_best(all, others, chosen, terms)
}

// An opening has the initiator's best values, so only what the responder insists on can be amiss.
pub proof fn insists_on_best(own: Declaration, peer: Declaration, offer: Offer, terms: Terms) {
  require lists_contenders(offer, :initiator, peer, own) and has_first_values(peer, offer.terms)
  require peer.is_satisfied_by(offer.terms)
  require changes_only_insisted(own, :responder, offer, terms)
  require has_insisted_values(own, :responder, offer, terms)
  claim has_best_values(peer, own, terms)
  claim peer.can_choose(terms.choices, terms.features, terms.limits)
}

// The best values leave a side nothing to insist on.
pub proof fn is_content_with_best(own: Declaration, peer: Declaration, role: Role, offer: Offer) {
  require lists_contenders(offer, role.peer(), peer, own)
  require has_best_values_for(role, own, peer, offer.terms)
  claim has_insisted_values(own, role, offer, offer.terms)
}

// A side knows each of its peer's values that could win, so what it chooses suits the peer too.
pub proof fn chooses_best(
  own: Declaration,
  peer: Declaration,
  role: Role,
  offer: Offer,
  kept: Terms,
  terms: Terms,
) {
  require lists_contenders(offer, role.peer(), peer, own)
  require choose(own, role, offer, kept) returns choices
    and identical(terms, Terms { ..kept, choices })
  claim peer.can_choose(terms.choices, terms.features, terms.limits)
  claim has_best_values_for(role, own, peer, terms)

  prove every name, ours in own.choices {
    if peer.choices.get(name) is some(theirs)
        and not counts_over(ours, role, theirs.insists_on_order) {
      is_best(theirs.values, ours.values, terms.choices.get(name), terms)
    }
  } by {
    if peer.choices.get(name) is some(theirs)
        and offer.choices.get(name) is some(listed)
        and listed != theirs.values {
      keeps_best(listed, theirs.values, ours.values, terms.choices.get(name), terms)
    }
  }
}

// Terms with the best values have each choice that both sides could have with no more options.
pub proof fn keeps_usable_choices(a: Declaration, b: Declaration, best: Terms, other: Terms) {
  require has_best_values(a, b, best) and best.has_options_of(other)
  require a.can_choose(other.choices, other.features, other.limits)
  require b.can_choose(other.choices, other.features, other.limits)
  claim every name, _ in other.choices { best.choices.has(name) }

  prove every name, value in other.choices {
    a.choices.get(name) is some(ours)
      and b.choices.get(name) is some(theirs)
      and can_use(ours.values, value, best.features, best.limits)
      and can_use(theirs.values, value, best.features, best.limits)
  }
}

pub spec fn differ_only_in_insisting(a: Declaration, b: Declaration) -> Bool {
  a.versions == b.versions
    and identical(a.features, b.features)
    and identical(a.limits, b.limits)
    and a.choices.keys() == b.choices.keys()
    and every name, ours in a.choices {
      b.choices.get(name) is some(theirs)
        and ours.values == theirs.values
        and ours.is_required == theirs.is_required
    }
}

// Given the features and limits, a choice's value depends only on how the two sides declare it.
pub proof fn has_one_best_value(
  initiator: Declaration,
  responder: Declaration,
  other_initiator: Declaration,
  other_responder: Declaration,
  a: Terms,
  b: Terms,
  name: Text,
) {
  require initiator.choices.get(name) == other_initiator.choices.get(name)
  require responder.choices.get(name) == other_responder.choices.get(name)
  require initiator.is_satisfied_by(a) and responder.is_satisfied_by(a)
  require other_initiator.is_satisfied_by(b) and other_responder.is_satisfied_by(b)
  require has_best_values(initiator, responder, a)
    and has_best_values(other_initiator, other_responder, b)
  require a.has_options_of(b) and b.has_options_of(a)
  claim a.choices.get(name) == b.choices.get(name)

  if initiator.choices.get(name) is some(ours) and responder.choices.get(name) is some(theirs) {
    (one, other) = (a.choices.get(name), b.choices.get(name))
    if theirs.insists_on_order and not ours.insists_on_order {
      is_only_best(theirs.values, ours.values, one, other, a, b)
    } else {
      is_only_best(ours.values, theirs.values, one, other, a, b)
    }
  }
}

proof fn is_only_best(
  preferred: [ChoiceValue],
  others: [ChoiceValue],
  one: Text?,
  other: Text?,
  a: Terms,
  b: Terms,
) {
  require have_distinct_names(preferred) and a.has_options_of(b) and b.has_options_of(a)
  require is_best(preferred, others, one, a) and is_best(preferred, others, other, b)
  require if one is some(value) {
    can_use(preferred, value, a.features, a.limits) and can_use(others, value, a.features, a.limits)
  }

  require if other is some(value) {
    can_use(preferred, value, b.features, b.limits) and can_use(others, value, b.features, b.limits)
  }

  claim one == other
}
