// An offer, terms and a reason as they're written in a message's JSON, whether that's a line or is
// embedded. The release from before choices reads these too, so each choice is disguised as
// choice_features.stet says.
import json { Json }
import ./choice_features {
  as_missing_feature, read_topics, stand_for_features, stand_for_topics, with_choice_features,
  without_choice_features, written_topics,
}
import ./declaration { ChoiceValue }
import ./offer { Offer }
import ./reason {
  ChoiceConflict, Dispute, LimitConflict, Malformed, MissingChoice, MissingFeature, MissingLimit,
  OutOfRounds, Reason, UnusableChoice, VersionConflict,
}
import ./terms { Range, Terms, Topic }

pub data WireOffer {
  terms: WireTerms,
  versions: List<Int>,
  ranges: Map<Text, Range> = Map(),
  // These are none in place of empty, so that they're left out.
  choices: Map<Text, List<ChoiceValue>>? = none,
  insists_on: Set<Text>? = none,
}

pub data WireTerms {
  version: Int,
  // This also has a feature for each choice.
  features: Set<Text> = Set(),
  limits: Map<Text, Int> = Map(),
  choices: Map<Text, Text>? = none,
}

// These are all the kinds that the release from before choices can read.
pub type WireReason =
  | no_common_version(VersionConflict)
  | no_common_value(LimitConflict)
  | missing_limit(MissingLimit)
  | missing_feature(WireMissingFeature)
  | circular(Dispute)
  | out_of_rounds(OutOfRounds)
  | out_of_turn
  | wrong_terms_accepted(Dispute)
  | malformed(Malformed)

pub WireReason is Json { tag = :member("reason") }

// If there's a `choice`, that's the real reason, and the rest is for a peer from before choices.
pub data WireMissingFeature { name: Text, lacks: Topic, choice: ChoiceReason? = none }

pub type ChoiceReason =
  | missing_choice(MissingChoice)
  | no_common_choice(ChoiceConflict)
  | unusable_choice(UnusableChoice)

pub ChoiceReason is Json { tag = :member("reason") }

internal fn WireOffer.of(take offer: Offer) -> WireOffer {
  claim result.stands_for(old offer)

  Offer { terms, versions, ranges, choices, insists_on } = take offer
  WireOffer {
    terms: WireTerms.of(terms),
    versions,
    ranges,
    choices: if choices.is_empty() { none } else { choices },
    insists_on: if insists_on.is_empty() { none } else { insists_on },
  }
}

internal fn WireOffer.into_offer(take self) -> Offer {
  claim every offer: Offer {
    if (old self).stands_for(offer) { result == offer }
  }

  WireOffer { terms, versions, ranges, choices, insists_on } = take self
  Offer {
    terms: terms.into_terms(),
    versions,
    ranges,
    choices: choices else Map(),
    insists_on: insists_on else Set(),
  }
}

internal fn WireTerms.of(take terms: Terms) -> WireTerms {
  claim result.stands_for(old terms)

  Terms { version, features, limits, choices } = take terms
  WireTerms {
    version,
    features: with_choice_features(features, choices),
    limits,
    choices: if choices.is_empty() { none } else { choices },
  }
}

internal fn WireTerms.into_terms(take self) -> Terms {
  claim every sent: Terms {
    if (old self).stands_for(sent) { result == sent }
  }

  WireTerms { version, features, limits, choices } = take self
  chosen = choices else Map()
  Terms { version, features: without_choice_features(features, chosen), limits, choices: chosen }
}

internal fn WireReason.of(take reason: Reason) -> WireReason {
  claim result.stands_for(old reason)

  match take reason {
    :no_common_version(conflict) => :no_common_version(conflict)
    :no_common_value(conflict) => :no_common_value(conflict)
    :missing_limit(missing) => :missing_limit(missing)
    :missing_feature(MissingFeature { name, lacks }) =>
      :missing_feature(WireMissingFeature { name, lacks })
    :missing_choice(missing) => WireReason.of_choice(:missing_choice(missing))
    :no_common_choice(conflict) => WireReason.of_choice(:no_common_choice(conflict))
    :unusable_choice(unusable) => WireReason.of_choice(:unusable_choice(unusable))
    :circular(dispute) => :circular(Dispute { disputed: written_topics(dispute.disputed) })
    :out_of_rounds(OutOfRounds { max_rounds, disputed }) =>
      :out_of_rounds(OutOfRounds { max_rounds, disputed: written_topics(disputed) })
    :out_of_turn => :out_of_turn
    :wrong_terms_accepted(dispute) =>
      :wrong_terms_accepted(Dispute { disputed: written_topics(dispute.disputed) })
    :malformed(malformed) => :malformed(malformed)
  }
}

fn WireReason.of_choice(take choice: ChoiceReason) -> WireReason {
  MissingFeature { name, lacks } = as_missing_feature(match choice {
    :missing_choice(missing) => missing.name
    :no_common_choice(conflict) => conflict.name
    :unusable_choice(unusable) => unusable.name
  })

  :missing_feature(WireMissingFeature { name, lacks, choice })
}

internal fn WireReason.into_reason(take self) -> Reason {
  claim every reason: Reason {
    if (old self).stands_for(reason) { result == reason }
  }

  match take self {
    :no_common_version(conflict) => :no_common_version(conflict)
    :no_common_value(conflict) => :no_common_value(conflict)
    :missing_limit(missing) => :missing_limit(missing)
    :missing_feature(WireMissingFeature { name, lacks, choice }) => match take choice {
      none => :missing_feature(MissingFeature { name, lacks })
      some(:missing_choice(missing)) => :missing_choice(missing)
      some(:no_common_choice(conflict)) => :no_common_choice(conflict)
      some(:unusable_choice(unusable)) => :unusable_choice(unusable)
    }
    :circular(dispute) => :circular(Dispute { disputed: read_topics(dispute.disputed) })
    :out_of_rounds(OutOfRounds { max_rounds, disputed }) =>
      :out_of_rounds(OutOfRounds { max_rounds, disputed: read_topics(disputed) })
    :out_of_turn => :out_of_turn
    :wrong_terms_accepted(dispute) =>
      :wrong_terms_accepted(Dispute { disputed: read_topics(dispute.disputed) })
    :malformed(malformed) => :malformed(malformed)
  }
}

// What's written stands for just one value, which is why that reads back unchanged.
internal spec fn WireOffer.stands_for(self, offer: Offer) -> Bool {
  opaque
  @terms.stands_for(offer.terms)
    and @versions == offer.versions
    and @ranges == offer.ranges
    and (if @choices is some(choices) {
      choices == offer.choices
    } else {
      offer.choices.is_empty()
    })
    and if @insists_on is some(names) {
      names == offer.insists_on
    } else {
      offer.insists_on.is_empty()
    }
}

internal spec fn WireTerms.stands_for(self, terms: Terms) -> Bool {
  opaque
  @version == terms.version
    and @limits == terms.limits
    and (if @choices is some(choices) {
      choices == terms.choices
    } else {
      terms.choices.is_empty()
    })
    and stand_for_features(@features, terms.features, terms.choices)
}

internal spec fn WireReason.stands_for(self, reason: Reason) -> Bool {
  opaque
  match (self, reason) {
    (:no_common_version(a), :no_common_version(b)) => a == b
    (:no_common_value(a), :no_common_value(b)) => a == b
    (:missing_limit(a), :missing_limit(b)) => a == b
    (:missing_feature(a), :missing_feature(b)) =>
      a.choice is none and a.name == b.name and a.lacks == b.lacks
    (:missing_feature(a), :missing_choice(b)) => a.choice == :missing_choice(b)
    (:missing_feature(a), :no_common_choice(b)) => a.choice == :no_common_choice(b)
    (:missing_feature(a), :unusable_choice(b)) => a.choice == :unusable_choice(b)
    (:circular(a), :circular(b)) => stand_for_topics(a.disputed, b.disputed)
    (:out_of_rounds(a), :out_of_rounds(b)) =>
      a.max_rounds == b.max_rounds and stand_for_topics(a.disputed, b.disputed)
    (:out_of_turn, :out_of_turn) => true
    (:wrong_terms_accepted(a), :wrong_terms_accepted(b)) => stand_for_topics(a.disputed, b.disputed)
    (:malformed(a), :malformed(b)) => a == b
    else => false
  }
}
