// A message as it's written in JSON. The release from before choices reads these lines too. It
// skips a field that it doesn't know, but not a kind of topic or reason, so a choice is named as a
// feature.
import json { Json }
import ./declaration { ChoiceValue, Round }
import ./message { Message, Proposal }
import ./offer { DroppedFeature, Offer }
import ./reason {
  ChoiceConflict, Dispute, LimitConflict, Malformed, MissingChoice, MissingFeature, MissingLimit,
  OutOfRounds, Reason, UnusableChoice, VersionConflict,
}
import ./terms { Range, Terms, Topic }

pub type WireMessage = propose(WireProposal) | accept(WireTerms) | reject(WireReason)

// Fields that aren't known are skipped, so that a later release can add some.
pub WireMessage is Json { tag = :member("type") }

pub data WireProposal {
  round: Round,
  max_rounds: Round,
  offer: WireOffer,
  dropped: List<DroppedFeature> = [],
}

WireProposal is Json { omits_defaults = true }

pub data WireOffer {
  terms: WireTerms,
  versions: List<Int>,
  ranges: Map<Text, Range> = Map(),
  // It's none in place of empty, so that it's left out.
  choices: Map<Text, List<ChoiceValue>>? = none,
}

pub data WireTerms {
  version: Int,
  // This also has a feature for each choice. The older release would skip `choices` and accept the
  // rest, but a feature that it doesn't know makes it counter.
  features: Set<Text> = Set(),
  limits: Map<Text, Int> = Map(),
  choices: Map<Text, Text>? = none,
}

// These are all the kinds that the older release can read.
pub type WireReason =
  | no_common_version(VersionConflict)
  | no_common_value(LimitConflict)
  | missing_limit(MissingLimit)
  | missing_feature(WireMissingFeature)
  | circular(Dispute)
  | out_of_rounds(OutOfRounds)
  | out_of_turn
  | wrong_terms_accepted(Dispute)
  | malformed(Malformed)

pub WireReason is Json { tag = :member("reason") }

// If there's a `choice`, that's the real reason, and the rest is for the older release.
pub data WireMissingFeature { name: Text, lacks: Topic, choice: ChoiceReason? = none }

pub type ChoiceReason =
  | missing_choice(MissingChoice)
  | no_common_choice(ChoiceConflict)
  | unusable_choice(UnusableChoice)

pub ChoiceReason is Json { tag = :member("reason") }

pub fn WireMessage.of(take message: Message) -> WireMessage {
  match take message {
    :propose(Proposal { round, max_rounds, offer, dropped }) =>
      :propose(WireProposal { round, max_rounds, offer: WireOffer.of(offer), dropped })
    :accept(terms) => :accept(WireTerms.of(terms))
    :reject(reason) => :reject(WireReason.of(reason))
  }
}

pub fn WireMessage.into_message(take self) -> Message {
  match take self {
    :propose(WireProposal { round, max_rounds, offer, dropped }) =>
      :propose(Proposal { round, max_rounds, offer: offer.into_offer(), dropped })
    :accept(terms) => :accept(terms.into_terms())
    :reject(reason) => :reject(reason.into_reason())
  }
}

fn WireOffer.of(take offer: Offer) -> WireOffer {
  Offer { terms, versions, ranges, choices } = take offer
  WireOffer {
    terms: WireTerms.of(terms),
    versions,
    ranges,
    choices: if choices.is_empty() { none } else { choices },
  }
}

fn WireOffer.into_offer(take self) -> Offer {
  WireOffer { terms, versions, ranges, choices } = take self
  Offer { terms: terms.into_terms(), versions, ranges, choices: choices else Map() }
}

fn WireTerms.of(take terms: Terms) -> WireTerms {
  Terms { version, features, limits, choices } = take terms
  var names = features
  if names.any(name => is_reserved(name)) { names = Set.of(names.map(name => escaped(name))) }
  for name, _ in choices { names.add(choice_feature(name)) }
  WireTerms {
    version,
    features: names,
    limits,
    choices: if choices.is_empty() { none } else { choices },
  }
}

fn WireTerms.into_terms(take self) -> Terms {
  WireTerms { version, features, limits, choices } = take self
  var terms = Terms { version, features, limits, choices: choices else Map() }
  if terms.features.any(name => is_reserved(name)) {
    terms.features = Set.of(terms.features.filter_map(name => feature_in(name, terms.choices)))
  }

  terms
}

// The feature that a name in some terms stands for, or none if it stands for one of their choices.
// One for a choice that they don't have is kept, so that it's dropped as any unknown feature is.
fn feature_in(name: Str, choices: Map<Text, Text>) -> Text? {
  if choice_named(name) is some(choice) and choices.has(choice) { none } else { unescaped(name) }
}

fn WireReason.of(take reason: Reason) -> WireReason {
  match take reason {
    :no_common_version(conflict) => :no_common_version(conflict)
    :no_common_value(conflict) => :no_common_value(conflict)
    :missing_limit(missing) => :missing_limit(missing)
    :missing_feature(MissingFeature { name, lacks }) =>
      :missing_feature(WireMissingFeature { name, lacks })
    :missing_choice(missing) => as_missing_feature(:missing_choice(missing))
    :no_common_choice(conflict) => as_missing_feature(:no_common_choice(conflict))
    :unusable_choice(unusable) => as_missing_feature(:unusable_choice(unusable))
    :circular(dispute) => :circular(Dispute { disputed: wire_topics(dispute.disputed) })
    :out_of_rounds(OutOfRounds { max_rounds, disputed }) =>
      :out_of_rounds(OutOfRounds { max_rounds, disputed: wire_topics(disputed) })
    :out_of_turn => :out_of_turn
    :wrong_terms_accepted(dispute) =>
      :wrong_terms_accepted(Dispute { disputed: wire_topics(dispute.disputed) })
    :malformed(malformed) => :malformed(malformed)
  }
}

fn as_missing_feature(take choice: ChoiceReason) -> WireReason {
  name = choice_feature(match choice {
    :missing_choice(missing) => missing.name
    :no_common_choice(conflict) => conflict.name
    :unusable_choice(unusable) => unusable.name
  })

  :missing_feature(WireMissingFeature { name, lacks: :feature(name), choice })
}

fn WireReason.into_reason(take self) -> Reason {
  match take self {
    :no_common_version(conflict) => :no_common_version(conflict)
    :no_common_value(conflict) => :no_common_value(conflict)
    :missing_limit(missing) => :missing_limit(missing)
    :missing_feature(WireMissingFeature { name, lacks, choice }) => match take choice {
      none => :missing_feature(MissingFeature { name, lacks })
      some(:missing_choice(missing)) => :missing_choice(missing)
      some(:no_common_choice(conflict)) => :no_common_choice(conflict)
      some(:unusable_choice(unusable)) => :unusable_choice(unusable)
    }
    :circular(dispute) => :circular(Dispute { disputed: read_topics(dispute.disputed) })
    :out_of_rounds(OutOfRounds { max_rounds, disputed }) =>
      :out_of_rounds(OutOfRounds { max_rounds, disputed: read_topics(disputed) })
    :out_of_turn => :out_of_turn
    :wrong_terms_accepted(dispute) =>
      :wrong_terms_accepted(Dispute { disputed: read_topics(dispute.disputed) })
    :malformed(malformed) => :malformed(malformed)
  }
}

fn wire_topics(topics: [Topic]) -> List<Topic> { topics.map(topic => wire_topic(topic)) }

fn read_topics(topics: [Topic]) -> List<Topic> { topics.map(topic => read_topic(topic)) }

fn wire_topic(topic: Topic) -> Topic {
  match topic {
    :version | :limit(_) => topic
    :feature(name) => :feature(escaped(name))
    :choice(name) => :feature(choice_feature(name))
  }
}

fn read_topic(topic: Topic) -> Topic {
  :feature(name) = topic else return topic
  if choice_named(name) is some(choice) { :choice(choice) } else { :feature(unescaped(name)) }
}

// Whether a name is one that no feature may be declared with, since it could stand for a choice.
pub fn is_reserved(name: Str) -> Bool { name.starts_with("$choice") }

fn choice_feature(choice: Str) -> Text { "$choice:{choice}" }

fn choice_named(feature: Str) -> Str? { feature.strip_prefix("$choice:") }

// A peer can still send a reserved name. It gets the prefix again, so that it isn't read back as a
// choice.
fn escaped(feature: Str) -> Text {
  if is_reserved(feature) { "$choice{feature}" } else { feature }
}

fn unescaped(feature: Str) -> Str {
  if feature.strip_prefix("$choice") is some(rest) and is_reserved(rest) { rest } else { feature }
}
