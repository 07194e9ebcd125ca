// What it means for a reason to be true of two declarations, and why it is. None of this is
// compiled.
import ../choice { has_value, have_none_usable, lists_disjoint, names_choice_conflict }
import ../declaration { Declaration }
import ../offer { Offer, could_enable, counter_terms }
import ../reason { Reason }
import ../role { Role }
import ../terms { Range, Terms }
import ./preference { lists_contenders }

// Whether a reason names something that rules out any agreement between the side that gave it and
// its peer.
pub spec fn is_true_conflict(reason: Reason, own: Declaration, peer: Declaration) -> Bool {
  opaque
  match reason {
    :no_common_version(conflict) => conflict.declared == own.versions
      and conflict.offered == peer.versions
      and every version in own.versions { not peer.versions.has(version) }
    :no_common_value(conflict) => own.limits.get(conflict.name) is some(ours)
      and peer.limits.get(conflict.name) is some(theirs)
      and ours.is_required
      and (ours.max < theirs.min or theirs.max < ours.min)
      and conflict.declared == Range { min: ours.min, max: ours.max }
      and conflict.offered == Range { min: theirs.min, max: theirs.max }
    :missing_limit(missing) => own.limits.get(missing.name) is some(limit)
      and limit.is_required
      and not peer.limits.has(missing.name)
    :missing_feature(missing) => own.features.get(missing.name) is some(feature)
      and feature.is_required
      and every terms: Terms {
        if is_workable(own, peer, terms) {
          not terms.features.has(missing.name) and not terms.includes(missing.lacks)
        }
      }
    :missing_choice(missing) => own.choices.get(missing.name) is some(choice)
      and choice.is_required
      and not peer.choices.has(missing.name)
    :no_common_choice(conflict) => own.choices.get(conflict.name) is some(ours)
      and peer.choices.get(conflict.name) is some(theirs)
      and ours.is_required
      and lists_disjoint(conflict, ours.values, theirs.values)
    :unusable_choice(unusable) => own.choices.get(unusable.name) is some(ours)
      and peer.choices.get(unusable.name) is some(theirs)
      and ours.is_required
      and has_value(ours.values, unusable.value)
      and has_value(theirs.values, unusable.value)
      and every terms: Terms {
        if is_workable(own, peer, terms) { have_none_usable(ours.values, theirs.values, terms) }
      }
    else => false
  }
}

// Whether both sides could use these features and limits, leaving aside what they require.
spec fn is_workable(a: Declaration, b: Declaration, terms: Terms) -> Bool {
  a.can_enable(terms.features, terms.limits)
    and b.can_enable(terms.features, terms.limits)
    and a.is_in_range(terms.limits)
    and b.is_in_range(terms.limits)
}

// Whether a proposal still has each option that both sides could use.
pub spec fn keeps_what_works(a: Declaration, b: Declaration, offered: Terms) -> Bool {
  opaque
  has_shared_limits(a, b, offered) and every terms: Terms {
    if is_workable(a, b, terms) { offered.has_options_of(terms) }
  }
}

pub spec fn has_shared_limits(a: Declaration, b: Declaration, offered: Terms) -> Bool {
  every name, ours in a.limits {
    if b.limits.get(name) is some(theirs) and ours.min <= theirs.max and theirs.min <= ours.max {
      offered.limits.has(name)
    }
  }
}

// No proposal drops an option that would work. So if a side misses one, it couldn't have had it.
pub proof fn counters_fairly(own: Declaration, peer: Declaration, offered: Terms, offer: Offer) {
  require offer.is_from(peer) and offer.terms.has_options_of(offered)
  require keeps_what_works(own, peer, offered)
  claim if counter_terms(own, offer) returns counter { keeps_what_works(peer, own, counter.terms) }
  claim if counter_terms(own, offer) fails reason { is_true_conflict(reason, own, peer) }

  prove has_shared_limits(own, peer, offer.terms)
  prove every terms: Terms {
    if is_workable(own, peer, terms) { could_enable(own, offer, terms) }
  }
}

// A value that can't be used with all that would work can't be used with any less.
pub proof fn refuses_choice_fairly(
  own: Declaration,
  peer: Declaration,
  peer_role: Role,
  offer: Offer,
  kept: Terms,
  reason: Reason,
) {
  require lists_contenders(offer, peer_role, peer, own) and keeps_what_works(peer, own, kept)
  require names_choice_conflict(own, offer, kept, reason)
  claim is_true_conflict(reason, own, peer)
  claim every terms: Terms {
    not (own.is_satisfied_by(terms) and peer.is_satisfied_by(terms))
  }

  prove every terms: Terms {
    if is_workable(own, peer, terms) { kept.has_options_of(terms) }
  }

  prove is_true_conflict(reason, own, peer)
  prove every terms: Terms {
    not (own.is_satisfied_by(terms) and peer.is_satisfied_by(terms))
  } by {
    rules_out_choice(own, peer, reason, terms)
  }
}

proof fn rules_out_choice(own: Declaration, peer: Declaration, reason: Reason, terms: Terms) {
  require reason is :missing_choice(_) | :no_common_choice(_) | :unusable_choice(_)
  require is_true_conflict(reason, own, peer)
  claim not (own.is_satisfied_by(terms) and peer.is_satisfied_by(terms))
}
