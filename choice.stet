// Which value each choice gets, once the features and limits are known.
import ./declaration { Choice, ChoiceValue, Declaration, can_use }
import ./offer { Offer }
import ./reason { ChoiceConflict, MissingChoice, Reason, UnusableChoice }
import ./role { Role }
import ./terms { Terms, Topic }

// Whether the order that counts for a choice is this side's, and not its peer's.
table has_the_say(role: Role, insists: Bool, peer_insists: Bool) -> Bool {
  _          | true  | false => true
  _          | false | true  => false
  :initiator | _     | _     => true
  :responder | _     | _     => false
}

// Gives each choice the first value, in the order that counts, that both sides could use with these
// terms' features and limits. An offer says what its sender's values need, so this takes no extra
// round.
pub fn choose(own: Declaration, role: Role, offer: Offer, terms: Terms) -> Map<Text, Text>
    fails Reason {
  claim if succeeds {
    own.can_choose(result, terms.features, terms.limits) and own.has_required_choices_in(result)
  }

  claim if succeeds {
    every name, value in result {
      offer.choices.get(name) is some(theirs)
        and can_use(theirs, value, terms.features, terms.limits)
    }
  }

  claim if succeeds {
    every name, choice in own.choices {
      if offer.choices.get(name) is some(theirs) {
        is_best_for(
          counts_over(choice, role, offer.insists_on.has(name)),
          choice.values,
          theirs,
          result.get(name),
          terms,
        )
      }
    }
  }

  claim if fails reason {
    names_choice_conflict(own, offer, terms, reason)
      and reason is :missing_choice(_) | :no_common_choice(_) | :unusable_choice(_)
  }

  var chosen = Map<Text, Text>()
  for name, choice in own.choices {
    invariant every seen, value in chosen {
      not _rest.has(seen)
        and own.choices.get(seen) is some(ours)
        and offer.choices.get(seen) is some(theirs)
        and can_use(ours.values, value, terms.features, terms.limits)
        and can_use(theirs, value, terms.features, terms.limits)
    }

    invariant every seen, ours in own.choices {
      if not _rest.has(seen) and offer.choices.get(seen) is some(theirs) {
        is_best_for(
          counts_over(ours, role, offer.insists_on.has(seen)),
          ours.values,
          theirs,
          chosen.get(seen),
          terms,
        )
      }
    }

    if chosen_value(name, choice, role, offer, terms) is some(value) {
      chosen[name] = value
    } else if choice.is_required {
      fail choice_refusal(name, choice.values, offer, terms)
    }
  }

  chosen
}

fn chosen_value(name: Str, choice: Choice, role: Role, offer: Offer, terms: Terms) -> Text? {
  spec ours = choice.values

  claim if offer.choices.get(name) is some(theirs) {
    is_best_for(counts_over(choice, role, offer.insists_on.has(name)), ours, theirs, result, terms)
      and if result is some(value) {
        can_use(ours, value, terms.features, terms.limits)
          and can_use(theirs, value, terms.features, terms.limits)
      } else {
        have_none_usable(ours, theirs, terms)
      }
  } else {
    result is none
  }

  theirs = try offer.choices.get(name)
  if has_the_say(role, choice.insists_on_order, offer.insists_on.has(name)) {
    first_usable(choice.values, theirs, terms)
  } else {
    first_usable(theirs, choice.values, terms)
  }
}

// Returns the offered terms with each better value that this side insists on, or none if there's no
// such value. Nothing else in them changes, even if the peer could have done better for itself.
pub fn insisted_terms(own: Declaration, role: Role, offer: Offer) -> Terms? {
  claim (result is none) == has_insisted_values(own, role, offer, offer.terms)
  claim if result is some(terms) {
    has_insisted_values(own, role, offer, terms) and changes_only_insisted(own, role, offer, terms)
  }

  claim if result is some(terms) and own.is_satisfied_by(offer.terms) { own.is_satisfied_by(terms) }

  var better = Map<Text, Text>()
  for name, choice in own.choices {
    invariant every seen, _ in better { own.choices.has(seen) and not _rest.has(seen) }
    invariant every seen, ours in own.choices {
      _rest.has(seen) or is_betterment(seen, ours, role, offer, better.get(seen))
    }

    if better_value(name, choice, role, offer) is some(value) { better[name] = value }
  }

  if better.is_empty() { return none }
  var terms = copy offer.terms
  for name, value in better {
    invariant identical(terms, Terms { ..offer.terms, choices: terms.choices })
    invariant every other: Text {
      terms.choices.get(other)
        == if better.has(other) and not _rest.has(other) {
          better.get(other)
        } else {
          offer.terms.choices.get(other)
        }
    }

    terms.choices[name] = value
  }

  terms
}

// The first value that would work for both sides, if this side insists on it over the offered one.
fn better_value(name: Str, choice: Choice, role: Role, offer: Offer) -> Text? {
  claim is_betterment(name, choice, role, offer, result)

  if not overrules(name, choice, role, offer) { return none }
  theirs = try offer.choices.get(name)
  offered = offer.terms.choices.get(name)
  rank = choice.values.find_where(value => offered == value.name) else choice.values.size
  first_usable(choice.values[..rank], theirs, offer.terms)
}

// Returns the offer that answers the peer's with these terms.
//
// The release from before insisting picks by the initiator's order whenever it counters, and it
// takes a round to undo that. So a list that's insisted on leaves out the values that can never
// win. Then that peer has just one to pick once every feature and limit is gone, which is the only
// time that it has no round to spare.
pub fn counter_offer(own: Declaration, role: Role, offer: Offer, take terms: Terms) -> Offer {
  claim identical(result.terms, old terms) and result.is_from(own)
  claim lists_enough(result, own, role, offer)

  var reply = Offer.of(own, terms)
  spec whole = reply
  for name, choice in own.choices {
    invariant identical(reply, Offer { ..whole, choices: reply.choices })
    invariant lists_enough(reply, own, role, offer)

    if overrules(name, choice, role, offer) and offer.choices.get(name) is some(theirs) {
      reply.choices[name] = contenders(choice.values, theirs)
    }
  }

  reply
}

// This side's values, as far as the first that both sides could use with no feature or limit.
fn contenders(ours: [ChoiceValue], theirs: [ChoiceValue]) -> List<ChoiceValue> {
  claim result == ours or ends_with_sure_value(result, ours, theirs)

  last = find_usable(ours, theirs, Terms { version: 0 }) else return ours
  ours[..last + 1]
}

// Whether this side insists on its order for a choice, and the offer's sender has to give way.
fn overrules(name: Str, choice: Choice, role: Role, offer: Offer) -> Bool {
  choice.insists_on_order and has_the_say(role, true, offer.insists_on.has(name))
}

fn first_usable(preferred: [ChoiceValue], others: [ChoiceValue], terms: Terms) -> Text? {
  claim is_best(preferred, others, result, terms)
  claim if result is some(value) {
    can_use(preferred, value, terms.features, terms.limits)
      and can_use(others, value, terms.features, terms.limits)
  } else {
    have_none_usable(preferred, others, terms)
  }

  preferred[try find_usable(preferred, others, terms)].name
}

fn find_usable(preferred: [ChoiceValue], others: [ChoiceValue], terms: Terms) -> Size? {
  claim every at, value in preferred {
    if value.works_with(terms.features, terms.limits)
        and can_use(others, value.name, terms.features, terms.limits) {
      result is some(found) and found <= at
    }
  }

  claim if result is some(at) {
    at < preferred.size
      and preferred[at].works_with(terms.features, terms.limits)
      and can_use(others, preferred[at].name, terms.features, terms.limits)
  }

  var usable = Set<Text>()
  for at, value in others {
    invariant every seen in others[..at] {
      if seen.works_with(terms.features, terms.limits) { usable.has(seen.name) }
    }

    if value.lacks(terms) is none { usable.add(value.name) }
  }

  preferred.find_where(value => usable.has(value.name) and value.lacks(terms) is none)
}

// Says why a choice has no value. What that lacks is a direct prerequisite, by either side.
fn choice_refusal(name: Str, ours: [ChoiceValue], offer: Offer, terms: Terms) -> Reason {
  proved require if offer.choices.get(name) is some(theirs) {
    have_none_usable(ours, theirs, terms)
  }

  claim is_refusal_of(name, ours, offer, terms, result)

  theirs = offer.choices.get(name) else return :missing_choice(MissingChoice { name })
  offered = theirs.map(value => value.name)
  shared = Set.of(offered)
  value = ours.first_where(value => shared.has(value.name)) else {
    declared = ours.map(each => each.name)
    return :no_common_choice(ChoiceConflict { name, declared, offered })
  }

  same = theirs.first_where(other => other.name == value.name) else panic("the value is shared")
  lacks = value.lacks(terms) else same.lacks(terms) else panic("it would have been chosen")
  :unusable_choice(UnusableChoice { name, value: value.name, lacks })
}

// Whether no value that comes before the chosen one would work for both sides. If none is chosen,
// none would.
pub spec fn is_best(
  preferred: [ChoiceValue],
  others: [ChoiceValue],
  chosen: Text?,
  terms: Terms,
) -> Bool {
  every at, value in preferred {
    if value.works_with(terms.features, terms.limits)
        and can_use(others, value.name, terms.features, terms.limits) {
      any earlier in 0..=at { chosen == preferred[earlier].name }
    }
  }
}

// Whether a side's order counts over its peer's. An initiator's does unless only the peer insists.
pub spec fn counts_over(choice: Choice, role: Role, peer_insists: Bool) -> Bool {
  if role is :initiator {
    choice.insists_on_order or not peer_insists
  } else {
    choice.insists_on_order and not peer_insists
  }
}

pub spec fn is_best_for(
  is_our_order: Bool,
  ours: [ChoiceValue],
  theirs: [ChoiceValue],
  chosen: Text?,
  terms: Terms,
) -> Bool {
  opaque
  if is_our_order {
    is_best(ours, theirs, chosen, terms)
  } else {
    is_best(theirs, ours, chosen, terms)
  }
}

pub spec fn is_insisted_on(name: Str, choice: Choice, role: Role, offer: Offer) -> Bool {
  choice.insists_on_order and counts_over(choice, role, offer.insists_on.has(name))
}

// Whether, by the offer's lists, no value that this side insists on over those of these terms would
// work for both sides.
pub spec fn has_insisted_values(own: Declaration, role: Role, offer: Offer, terms: Terms) -> Bool {
  opaque
  every name, choice in own.choices {
    if is_insisted_on(name, choice, role, offer) and offer.choices.get(name) is some(theirs) {
      is_best(choice.values, theirs, terms.choices.get(name), terms)
    }
  }
}

// Whether these are the offered terms, but for values that this side insists on and both can use.
pub spec fn changes_only_insisted(
  own: Declaration,
  role: Role,
  offer: Offer,
  terms: Terms,
) -> Bool {
  identical(terms, Terms { ..offer.terms, choices: terms.choices }) and every name: Text {
    terms.choices.get(name) == offer.terms.choices.get(name)
      or (own.choices.get(name) is some(choice)
        and is_insisted_on(name, choice, role, offer)
        and offer.choices.get(name) is some(theirs)
        and terms.choices.get(name) is some(value)
        and can_use(choice.values, value, terms.features, terms.limits)
        and can_use(theirs, value, terms.features, terms.limits))
  }
}

// Whether this is the value to insist on in place of the offered one, or none if there isn't one.
spec fn is_betterment(name: Str, choice: Choice, role: Role, offer: Offer, better: Text?) -> Bool {
  terms = offer.terms
  if is_insisted_on(name, choice, role, offer)
      and offer.choices.get(name) is some(theirs)
      and not is_best_for(true, choice.values, theirs, terms.choices.get(name), terms) {
    better is some(value)
      and is_best_for(true, choice.values, theirs, better, terms)
      and can_use(choice.values, value, terms.features, terms.limits)
      and can_use(theirs, value, terms.features, terms.limits)
  } else {
    better is none
  }
}

// Whether a reply says truly what this side insists on, and has each value that could be picked.
pub spec fn lists_enough(reply: Offer, own: Declaration, role: Role, offer: Offer) -> Bool {
  opaque
  (every name, _ in reply.choices { own.choices.has(name) }) and every name, choice in own.choices {
    reply.insists_on.has(name) == choice.insists_on_order
      and reply.choices.get(name) is some(listed)
      and (listed == choice.values
        or (is_insisted_on(name, choice, role, offer)
          and offer.choices.get(name) is some(theirs)
          and ends_with_sure_value(listed, choice.values, theirs)))
  }
}

// Whether this is the start of our list, as far as a value that needs nothing by either side.
pub spec fn ends_with_sure_value(
  listed: [ChoiceValue],
  ours: [ChoiceValue],
  theirs: [ChoiceValue],
) -> Bool {
  opaque
  is_start_of(listed, ours)
    and listed.last() is some(last)
    and needs_nothing(last)
    and any same in theirs { same.name == last.name and needs_nothing(same) }
}

pub spec fn is_start_of(listed: [ChoiceValue], all: [ChoiceValue]) -> Bool {
  listed.size <= all.size and every at, value in listed { value == all[at] }
}

spec fn needs_nothing(value: ChoiceValue) -> Bool {
  value.needs.size == 0 and value.needs_limits.size == 0
}

// Whether each value that's in both lists lacks something, by one list or the other.
pub spec fn have_none_usable(a: [ChoiceValue], b: [ChoiceValue], terms: Terms) -> Bool {
  every ours in a {
    every theirs in b {
      if ours.name == theirs.name {
        not ours.works_with(terms.features, terms.limits)
          or not theirs.works_with(terms.features, terms.limits)
      }
    }
  }
}

// Whether a reason is true of one of this side's required choices, this offer and these terms.
pub spec fn names_choice_conflict(
  own: Declaration,
  offer: Offer,
  terms: Terms,
  reason: Reason,
) -> Bool {
  opaque
  any name, choice in own.choices {
    choice.is_required and is_refusal_of(name, choice.values, offer, terms, reason)
  }
}

pub spec fn is_refusal_of(
  name: Str,
  ours: [ChoiceValue],
  offer: Offer,
  terms: Terms,
  reason: Reason,
) -> Bool {
  match reason {
    :missing_choice(missing) => missing.name == name and not offer.choices.has(name)
    :no_common_choice(conflict) => conflict.name == name
      and offer.choices.get(name) is some(theirs)
      and lists_disjoint(conflict, ours, theirs)
    :unusable_choice(unusable) => unusable.name == name
      and offer.choices.get(name) is some(theirs)
      and has_value(ours, unusable.value)
      and has_value(theirs, unusable.value)
      and have_none_usable(ours, theirs, terms)
      and (has_need(ours, unusable.value, unusable.lacks)
        or has_need(theirs, unusable.value, unusable.lacks))
      and not terms.includes(unusable.lacks)
    else => false
  }
}

// Whether this gives both lists whole and in order, and they have no name in common.
pub spec fn lists_disjoint(
  conflict: ChoiceConflict,
  ours: [ChoiceValue],
  theirs: [ChoiceValue],
) -> Bool {
  conflict.declared == ours.map(value => value.name)
    and conflict.offered == theirs.map(value => value.name)
    and every value in ours { not has_value(theirs, value.name) }
}

pub spec fn has_value(values: [ChoiceValue], name: Text) -> Bool {
  any value in values { value.name == name }
}

pub spec fn has_need(values: [ChoiceValue], name: Text, need: Topic) -> Bool {
  any value in values { value.name == name and value.needs_directly(need) }
}
