// Which value each choice gets, once the features and limits are known.
import ./declaration { ChoiceValue, Declaration }
import ./negotiation { Role }
import ./offer { Offer }
import ./reason { ChoiceConflict, MissingChoice, Reason, UnusableChoice }
import ./terms { Terms }

// Gives each choice the initiator's first value that both sides could use with these terms'
// features and limits. An offer says what its sender's values need, so this takes no extra round.
pub fn choose(own: Declaration, role: Role, offer: Offer, terms: Terms) -> Map<Text, Text>
    fails Reason {
  var chosen = Map<Text, Text>()
  for name, choice in own.choices {
    if chosen_value(name, choice.values, role, offer, terms) is some(value) {
      chosen[name] = value
    } else if choice.is_required {
      fail choice_refusal(name, choice.values, offer, terms)
    }
  }

  chosen
}

fn chosen_value(name: Str, ours: [ChoiceValue], role: Role, offer: Offer, terms: Terms) -> Text? {
  theirs = try offer.choices.get(name)
  match role {
    :initiator => first_usable(ours, theirs, terms)
    :responder => first_usable(theirs, ours, terms)
  }
}

fn first_usable(preferred: [ChoiceValue], others: [ChoiceValue], terms: Terms) -> Text? {
  var usable = Set<Text>()
  for value in others {
    if value.lacks(terms) is none { usable.add(value.name) }
  }

  preferred.first_where(value => usable.has(value.name) and value.lacks(terms) is none)?.name
}

// Says why a choice has no value. What that lacks is a direct prerequisite, by either side.
fn choice_refusal(name: Str, ours: [ChoiceValue], offer: Offer, terms: Terms) -> Reason {
  theirs = offer.choices.get(name) else return :missing_choice(MissingChoice { name })
  offered = theirs.map(value => value.name)
  shared = Set.of(offered)
  value = ours.first_where(value => shared.has(value.name)) else {
    declared = ours.map(each => each.name)
    return :no_common_choice(ChoiceConflict { name, declared, offered })
  }

  same = theirs.first_where(other => other.name == value.name) else panic("the value is shared")
  lacks = value.lacks(terms) else same.lacks(terms) else panic("it would have been chosen")
  :unusable_choice(UnusableChoice { name, value: value.name, lacks })
}
