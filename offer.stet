// Which terms a side opens with, and how it counters terms that it can't accept.
import ./declaration { ChoiceValue, Declaration, Feature, Limit }
import ./dropped { DroppedFeature, is_listed }
import ./reason { LimitConflict, MissingFeature, MissingLimit, Reason, VersionConflict }
import ./terms { Range, Terms, Topic }

// Some terms, and the other versions and values that their sender would take. Saying so lets the
// peer settle all of those in one counteroffer, or name the conflict.
pub data Offer {
  terms: Terms,
  versions: List<Int>,
  ranges: Map<Text, Range> = Map(),
  // The values of each of the sender's choices, best first. One that insists may leave out those
  // that can never be picked.
  choices: Map<Text, List<ChoiceValue>> = Map(),
  // The choices for which the sender insists on its own order.
  insists_on: Set<Text> = Set(),
}

pub fn Offer.of(own: Declaration, take terms: Terms) -> Offer {
  claim identical(result.terms, old terms) and result.is_from(own)
  claim result.has_values_of(own)

  var ranges = Map<Text, Range>()
  for name, limit in own.limits { ranges[name] = limit.range() }
  var choices = Map<Text, List<ChoiceValue>>(), insists_on = Set<Text>()
  for name, choice in own.choices {
    choices[name] = choice.values
    if choice.insists_on_order { insists_on.add(name) }
  }

  Offer { terms, versions: own.versions, ranges, choices, insists_on }
}

// Asks for everything: the highest version, every feature, and the preferred value of each limit
// and choice.
pub fn opening_terms(own: Declaration) -> Terms {
  claim own.is_satisfied_by(result)
  claim every version in own.versions { version <= result.version }
  claim every name, _ in own.features { result.features.has(name) }
  claim every name, limit in own.limits { result.limits.get(name) == limit.opening_value() }
  claim every name, choice in own.choices { result.choices.get(name) == choice.values[0].name }

  version = own.versions.max() else panic("a declaration has a version")
  var limits = Map<Text, Int>()
  for name, limit in own.limits {
    invariant every seen, value in limits {
      own.limits.get(seen) is some(declared) and value == declared.opening_value()
    }

    limits[name] = limit.opening_value()
  }

  var choices = Map<Text, Text>()
  for name, choice in own.choices { choices[name] = choice.values[0].name }
  features = Set.of(own.features.keys())
  prove every _, choice in own.choices { choice.values[0].works_with(features, limits) }
  prove own.can_choose(choices, features, limits)
  Terms { version, features, limits, choices }
}

// Some terms, and why they leave out features that were offered and that this side declares.
pub data Counter { terms: Terms, dropped: List<DroppedFeature> }

// Returns the most of an offer's version, features and limits that this side can take. Choices have
// no say in those, and are settled afterward.
pub fn counter_terms(own: Declaration, offer: Offer) -> Counter fails Reason {
  claim if succeeds { own.is_satisfied_apart_from_choices(result.terms) }
  claim if fails reason { names_conflict(own, offer, reason) }

  // It adds no option, and asks for no version or value that the peer has ruled out.
  claim if succeeds { offer.terms.has_options_of(result.terms) }
  claim if succeeds and offer.tolerates(offer.terms) { offer.tolerates(result.terms) }

  // It moves no value further than it has to.
  claim if succeeds { is_clamped(own, offer.terms, result.terms) }

  // It gives up nothing that both sides could have.
  claim every possible: Terms {
    if own.is_satisfied_apart_from_choices(possible) and offer.leaves_room_for(possible) {
      succeeds and result.terms.covers(possible)
    }
  }

  // That goes for each option, even if the handshake is bound to fail over another.
  claim every possible: Terms {
    if succeeds and could_enable(own, offer, possible) { result.terms.has_options_of(possible) }
  }

  claim every name, limit in own.limits {
    if succeeds and offer.terms.limits.has(name) and not offer.rules_out(name, limit) {
      result.terms.limits.has(name)
    }
  }

  // It says what each feature lacks that it gives up on, or that it knows and drops.
  claim if fails :missing_feature(missing) { is_lacking(own, offer, missing.name, missing.lacks) }
  claim if succeeds {
    every feature in result.dropped {
      offer.terms.features.has(feature.name) and is_lacking(own, offer, feature.name, feature.lacks)
    }
  }

  claim every name, _ in own.features {
    if succeeds and offer.terms.features.has(name) {
      result.terms.features.has(name) or is_listed(result.dropped, :feature(name))
    }
  }

  version = counter_version(own, offer)
  limits = counter_limits(own, offer)
  (features, dropped) = counter_features(own, offer.terms.features, limits)

  // Without these, the proof that nothing is added takes a long search.
  prove every name, _ in limits { offer.terms.limits.has(name) }
  prove every name in features { offer.terms.features.has(name) }
  Counter { terms: Terms { version, features, limits }, dropped }
}

// Keeps the offered version if this side speaks it, and otherwise picks the highest that both do.
fn counter_version(own: Declaration, offer: Offer) -> Int fails Reason {
  claim if fails reason {
    reason is :no_common_version(_) and names_conflict(own, offer, reason)
  }

  claim if succeeds { own.versions.has(result) }
  claim if succeeds { result == offer.terms.version or offer.versions.has(result) }
  claim every version in own.versions {
    if offer.versions.has(version) and version <= offer.terms.version {
      succeeds and version <= result
    }
  }

  if own.versions.has(offer.terms.version) { return offer.terms.version }
  offered = Set.of(offer.versions)
  own.versions.filter(version => offered.has(version)).max()
    else fail :no_common_version(VersionConflict {
      declared: own.versions,
      offered: offer.versions,
    })
}

// Moves each value into this side's range. It drops a limit that's unknown here, or that's optional
// and has no value that suits both sides.
fn counter_limits(own: Declaration, offer: Offer) -> Map<Text, Int> fails Reason {
  claim if fails reason { names_conflict(own, offer, reason) }
  claim if succeeds { own.is_satisfied_by_limits(result) }
  claim if succeeds {
    every name, limit in own.limits { result.get(name) == counter_value(name, limit, offer) }
  }

  claim fails == any name, limit in own.limits {
    limit.is_required and counter_value(name, limit, offer) is none
  }

  var values = Map<Text, Int>()
  for name, limit in own.limits {
    if counter_value(name, limit, offer) is some(value) {
      values[name] = value
    } else if limit.is_required {
      fail limit_refusal(name, limit, offer)
    }
  }

  values
}

// The value in this side's range that's nearest to the offered one, if both sides could take one.
fn counter_value(name: Str, limit: Limit, offer: Offer) -> Int? {
  value = try offer.terms.limits.get(name)
  if conflicting_range(name, limit, offer) is not none { return none }
  max(limit.min, min(value, limit.max))
}

fn conflicting_range(name: Str, limit: Limit, offer: Offer) -> Range? {
  offered = try offer.ranges.get(name)
  if offered.overlaps(limit.range()) { none } else { offered }
}

// A peer that dropped the limit because the ranges conflict still sends its range, so that's
// looked at first.
fn limit_refusal(name: Str, limit: Limit, offer: Offer) -> Reason {
  offered = conflicting_range(name, limit, offer) else return :missing_limit(MissingLimit { name })
  :no_common_value(LimitConflict { name, declared: limit.range(), offered })
}

// Keeps the offered features that this side knows, and whose prerequisites are kept too. It also
// lists the other offered features that it knows, with what each lacks.
fn counter_features(
  own: Declaration,
  offered: Set<Text>,
  limits: Map<Text, Int>,
) -> (Set<Text>, List<DroppedFeature>) fails Reason {
  claim if fails reason {
    reason is :missing_feature(missing)
      and own.features.get(missing.name) is some(feature)
      and feature.is_required
  }

  claim every possible: Terms {
    if is_within_reach(own, possible, offered, limits) and fails :missing_feature(missing) {
      not possible.features.has(missing.name) and not possible.includes(missing.lacks)
    }
  }

  claim if succeeds {
    own.can_enable(result.0, limits) and own.has_requirements_in(result.0)
  }

  claim if succeeds {
    every name in result.0 { offered.has(name) }
  }

  // It keeps each feature that's within reach, and fails only if a required one isn't.
  claim every possible: Terms {
    if is_within_reach(own, possible, offered, limits) {
      if succeeds {
        every name in possible.features { result.0.has(name) }
      } else {
        not own.has_requirements_in(possible.features)
      }
    }
  }

  claim if fails :missing_feature(missing) {
    is_cause(own, offered, limits, missing.name, missing.lacks)
  }

  claim if succeeds {
    every feature in result.1 {
      offered.has(feature.name) and is_cause(own, offered, limits, feature.name, feature.lacks)
    }
  }

  claim every name, _ in own.features {
    if succeeds and offered.has(name) { result.0.has(name) or is_listed(result.1, :feature(name)) }
  }

  dropped = dropped_features(own, offered, limits)
  var kept = Set<Text>(), newly_dropped = List<DroppedFeature>()
  for name, feature in own.features {
    invariant every seen in kept { own.features.has(seen) and not dropped.has(seen) }
    invariant every seen, declared in own.features {
      _rest.has(seen) or kept.has(seen) or (dropped.has(seen) and not declared.is_required)
    }

    invariant every seen, _ in own.features {
      _rest.has(seen)
        or kept.has(seen)
        or not offered.has(seen)
        or is_listed(newly_dropped, :feature(seen))
    }

    if dropped.get(name) is some(lacks) {
      if feature.is_required { fail :missing_feature(MissingFeature { name, lacks }) }
      if offered.has(name) { newly_dropped.push(DroppedFeature { name, lacks }) }
    } else {
      kept.add(name)
    }
  }

  (kept, newly_dropped)
}

// Finds each declared feature that can't be enabled, and the missing thing that's the cause.
fn dropped_features(
  own: Declaration,
  offered: Set<Text>,
  limits: Map<Text, Int>,
) -> Map<Text, Topic> {
  claim terminates
  claim every name, feature in own.features {
    result.has(name) or (offered.has(name) and has_prerequisites(feature, result, limits))
  }

  claim every possible: Terms {
    if is_within_reach(own, possible, offered, limits) {
      every name in possible.features { not result.has(name) }
    }
  }

  claim every possible: Terms {
    if is_within_reach(own, possible, offered, limits) {
      every _, cause in result { not possible.includes(cause) }
    }
  }

  claim every name, cause in result { is_cause(own, offered, limits, name, cause) }

  var dropped = Map<Text, Topic>()
  for name, _ in own.features {
    invariant every seen, cause in dropped { is_cause(own, offered, limits, seen, cause) }
    invariant every seen, _ in own.features {
      _rest.has(seen) or dropped.has(seen) or offered.has(seen)
    }

    if not offered.has(name) { dropped[name] = :feature(name) }
  }

  // Dropping a feature can strand one that this pass has already seen, so go on until none is.
  loop {
    invariant every name, _ in own.features { dropped.has(name) or offered.has(name) }
    invariant every name, _ in dropped { own.features.has(name) }
    invariant every name, cause in dropped { is_cause(own, offered, limits, name, cause) }
    decreases own.features.size - dropped.size

    dropped_before = dropped.size
    for name, feature in own.features {
      invariant every seen, _ in own.features { dropped.has(seen) or offered.has(seen) }
      invariant every seen, cause in dropped { is_cause(own, offered, limits, seen, cause) }
      invariant dropped.size >= dropped_before
      invariant dropped.size > dropped_before or every seen, declared in own.features {
        _rest.has(seen) or dropped.has(seen) or has_prerequisites(declared, dropped, limits)
      }

      if not dropped.has(name) and missing_prerequisite(feature, dropped, limits) is some(cause) {
        dropped[name] = cause
      }
    }

    proof pigeonhole(dropped.keys(), name => name, own.features.keys())
    if dropped.size == dropped_before { return dropped }
  }
}

fn missing_prerequisite(
  feature: Feature,
  dropped: Map<Text, Topic>,
  limits: Map<Text, Int>,
) -> Topic? {
  claim (result is none) == has_prerequisites(feature, dropped, limits)
  claim if result is some(cause) {
    (any need in feature.needs { dropped.get(need) == cause })
      or (cause is :limit(name) and feature.needs_limits.has(name) and not limits.has(name))
  }

  for need in feature.needs {
    if dropped.get(need) is some(cause) { return cause }
  }

  :limit(try feature.needs_limits.first_where(need => not limits.has(need)))
}

// Whether haggling over this offer could still lead to these terms.
pub spec fn Offer.leaves_room_for(self, possible: Terms) -> Bool {
  @terms.covers(possible) and @tolerates(possible)
}

// Whether the sender would take the version and the values of these terms.
pub spec fn Offer.tolerates(self, terms: Terms) -> Bool {
  @versions.has(terms.version) and @tolerates_values(terms.limits)
}

spec fn Offer.tolerates_values(self, values: Map<Text, Int>) -> Bool {
  every name, value in values {
    @ranges.get(name) is some(range) and range.min <= value <= range.max
  }
}

// Whether an offer gives the true versions and ranges of a declaration.
pub spec fn Offer.is_from(self, sender: Declaration) -> Bool {
  @versions == sender.versions
    and (every name, _ in @ranges { sender.limits.has(name) })
    and every name, limit in sender.limits {
      @ranges.get(name) is some(range) and range.min == limit.min and range.max == limit.max
    }
}

// Whether an offer gives the true values of a declaration's choices, and which it insists on.
pub spec fn Offer.has_values_of(self, sender: Declaration) -> Bool {
  opaque
  (every name, _ in @choices { sender.choices.has(name) })
    and every name, choice in sender.choices {
      @choices.get(name) == choice.values and @insists_on.has(name) == choice.insists_on_order
    }
}

// Whether each of the counter's values is the offered one, or else the nearer end of this side's
// range.
pub spec fn is_clamped(own: Declaration, offered: Terms, counter: Terms) -> Bool {
  every name, value in counter.limits {
    own.limits.get(name) is some(limit)
      and offered.limits.get(name) is some(asked)
      and value
        == if asked < limit.min { limit.min } else if asked > limit.max { limit.max } else { asked }
  }
}

// Whether a reason is true of this side and this offer.
pub spec fn names_conflict(own: Declaration, offer: Offer, reason: Reason) -> Bool {
  match reason {
    :no_common_version(conflict) => conflict.declared == own.versions
      and conflict.offered == offer.versions
      and every version in own.versions { not offer.versions.has(version) }
    :no_common_value(conflict) => own.limits.get(conflict.name) is some(limit)
      and limit.is_required
      and conflict.declared == Range { min: limit.min, max: limit.max }
      and offer.ranges.get(conflict.name) == conflict.offered
      and offer.rules_out(conflict.name, limit)
    :missing_limit(missing) => own.limits.get(missing.name) is some(limit)
      and limit.is_required
      and not offer.terms.limits.has(missing.name)
      and not offer.rules_out(missing.name, limit)
    :missing_feature(missing) => own.features.get(missing.name) is some(feature)
      and feature.is_required
      and every possible: Terms {
        if could_enable(own, offer, possible) {
          not possible.features.has(missing.name) and not possible.includes(missing.lacks)
        }
      }
    else => false
  }
}

// Whether the sender gives a range for this limit that has none of this side's values.
spec fn Offer.rules_out(self, name: Text, limit: Limit) -> Bool {
  @ranges.get(name) is some(range) and max(range.min, limit.min) > min(range.max, limit.max)
}

// Whether haggling could still lead to the options of these terms, if nothing else were required.
pub spec fn could_enable(own: Declaration, offer: Offer, possible: Terms) -> Bool {
  own.can_enable(possible.features, possible.limits)
    and own.is_in_range(possible.limits)
    and offer.terms.has_options_of(possible)
    and offer.tolerates_values(possible.limits)
}

// Whether `lacks` is something that this side's feature needs, and that the offer doesn't give it.
// A feature that isn't offered lacks itself.
pub spec fn is_lacking(own: Declaration, offer: Offer, name: Text, lacks: Topic) -> Bool {
  own.features.has(name)
    and own.needs_for(name, lacks)
    and (offer.terms.features.has(name) or lacks == :feature(name))
    and match lacks {
      :version | :choice(_) => false
      :feature(need) => own.features.has(need) and not offer.terms.features.has(need)
      :limit(need) => own.limits.get(need) is some(limit)
        and (not offer.terms.limits.has(need) or offer.rules_out(need, limit))
    }
}

// What `is_lacking` says, in terms of the limits that have been countered.
spec fn is_cause(
  own: Declaration,
  offered: Set<Text>,
  limits: Map<Text, Int>,
  name: Text,
  lacks: Topic,
) -> Bool {
  own.features.has(name)
    and own.needs_for(name, lacks)
    and (offered.has(name) or lacks == :feature(name))
    and match lacks {
      :version | :choice(_) => false
      :feature(need) => own.features.has(need) and not offered.has(need)
      :limit(need) => own.limits.has(need) and not limits.has(need)
    }
}

spec fn has_prerequisites(
  feature: Feature,
  dropped: Map<Text, Topic>,
  limits: Map<Text, Int>,
) -> Bool {
  (every need in feature.needs { not dropped.has(need) })
    and every need in feature.needs_limits { limits.has(need) }
}

// Whether this side could enable the features of some terms, given these features and limits.
spec fn is_within_reach(
  own: Declaration,
  possible: Terms,
  offered: Set<Text>,
  limits: Map<Text, Int>,
) -> Bool {
  own.can_enable(possible.features, possible.limits)
    and (every name in possible.features { offered.has(name) })
    and every name, _ in possible.limits { limits.has(name) }
}
