// What one side can do, and which terms satisfy it.
import json { Json }
import ./choice_features { is_reserved }
import ./terms { Range, Terms, Topic }

pub const default_max_rounds = 16

// Rounds are numbered from 1.
pub type Round = Int where it >= 1

pub data Feature {
  name: Text,
  is_required: Bool = false,
  // The features that have to be enabled for this one to be. Features may need each other.
  needs: List<Text> = [],
  // The limits that have to be agreed for this feature to be enabled.
  needs_limits: List<Text> = [],
}

// A number that both sides have to agree on, such as the size of a message.
pub data Limit {
  name: Text,
  min: Int,
  max: Int,
  // The value to ask for when this side opens the handshake. If it's none, that's max.
  preferred: Int? = none,
  is_required: Bool = true,
}

pub fn Limit.range(self) -> Range { Range { min: @min, max: @max } }

pub fn Limit.opening_value(self) -> Int { @preferred else @max }

// Something that both sides have to settle on one value of, such as a cipher.
pub data Choice {
  name: Text,
  // The best comes first. It's the initiator's order that counts, unless only the responder
  // insists.
  values: List<ChoiceValue>,
  is_required: Bool = true,
  // Whether this order counts in place of an ordinary list from the peer, whichever initiates.
  insists_on_order: Bool = false,
}

pub data ChoiceValue {
  name: Text,
  // The features that have to be enabled for this value to be chosen.
  needs: List<Text> = [],
  // The limits that have to be agreed for this value to be chosen.
  needs_limits: List<Text> = [],
}

pub ChoiceValue is Json { omits_defaults = true }

// The first of this value's prerequisites that these terms don't have.
pub fn ChoiceValue.lacks(self, terms: Terms) -> Topic? {
  claim (result is none) == @works_with(terms.features, terms.limits)
  claim if result is some(topic) { @needs_directly(topic) and not terms.includes(topic) }

  if @needs.first_where(need => not terms.features.has(need)) is some(need) {
    return :feature(need)
  }

  :limit(try @needs_limits.first_where(need => not terms.limits.has(need)))
}

pub type InvalidDeclaration =
  | no_versions
  | no_rounds
  | declared_twice(Topic)
  | undeclared_prerequisite(feature: Text, needs: Topic)
  | empty_range(limit: Text)
  | preferred_out_of_range(limit: Text)
  | reserved_name(feature: Text)
  | no_values(choice: Text)
  | value_declared_twice(choice: Text, value: Text)
  | undeclared_value_prerequisite(choice: Text, value: Text, needs: Topic)

pub InvalidDeclaration is Shown {
  fn text(self) -> Text {
    match self {
      :no_versions => "no version is declared"
      :no_rounds => "max_rounds must be at least 1"
      :declared_twice(topic) => "{topic} is declared twice"
      :undeclared_prerequisite(feature, needs) =>
        "the feature {feature} needs {needs}, which isn't declared"
      :empty_range(limit) => "the limit {limit} has a min that's above its max"
      :preferred_out_of_range(limit) => "the limit {limit} prefers a value outside its range"
      :reserved_name(feature) => "the feature {feature} begins with $choice, which is reserved"
      :no_values(choice) => "the choice {choice} has no values"
      :value_declared_twice(choice, value) => "the choice {choice} has the value {value} twice"
      :undeclared_value_prerequisite(choice, value, needs) =>
        "the value {value} of the choice {choice} needs {needs}, which isn't declared"
    }
  }
}

pub type Declaration {
  pub readonly versions: List<Int>,
  pub readonly features: Map<Text, Feature>,
  pub readonly limits: Map<Text, Limit>,
  pub readonly max_rounds: Round,
  pub readonly choices: Map<Text, Choice>,
}
  claim @versions.size > 0
  claim every _, limit in @limits { limit.min <= limit.opening_value() <= limit.max }
  claim every _, feature in @features {
    (every need in feature.needs { @features.has(need) })
      and every need in feature.needs_limits { @limits.has(need) }
  }

  claim every _, choice in @choices { choice.values.size > 0 }
  claim every _, choice in @choices { choice.has_needs_among(@features, @limits) }
  claim every _, choice in @choices { have_distinct_names(choice.values) }

// Checks that a declaration makes sense by itself. The order of each of these lists doesn't affect
// the terms, but decides which of several conflicts is named.
pub fn Declaration.new(
  versions: [Int],
  features: [Feature] = [],
  limits: [Limit] = [],
  max_rounds: Int = default_max_rounds,
  choices: [Choice] = [],
) -> Declaration fails InvalidDeclaration {
  // It holds all that was declared, and nothing else.
  claim if succeeds {
    result.versions == versions and result.max_rounds == max_rounds
  }

  claim if succeeds {
    (every feature in features { result.features.get(feature.name) == feature })
      and every name, feature in result.features { feature.name == name and features.has(feature) }
  }

  claim if succeeds {
    (every limit in limits { result.limits.get(limit.name) == limit })
      and every name, limit in result.limits { limit.name == name and limits.has(limit) }
  }

  claim if succeeds {
    (every choice in choices { result.choices.get(choice.name) == choice })
      and every name, choice in result.choices { choice.name == name and choices.has(choice) }
  }

  if versions.is_empty() { fail :no_versions }
  rounds = Round.of(max_rounds) else fail :no_rounds
  known_limits = limits_by_name(limits)
  known_features = features_by_name(features)
  for name, feature in known_features {
    if undeclared(feature.needs, feature.needs_limits, known_features, known_limits) is some(need) {
      fail :undeclared_prerequisite(name, need)
    }
  }

  known_choices = choices_by_name(choices)
  for _, choice in known_choices { choice.check_needs(known_features, known_limits) }
  Declaration {
    versions,
    features: known_features,
    limits: known_limits,
    max_rounds: rounds,
    choices: known_choices,
  }
}

fn Choice.check_needs(self, features: Map<Text, Feature>, limits: Map<Text, Limit>)
    fails InvalidDeclaration {
  claim if succeeds { @has_needs_among(features, limits) }

  for value in @values {
    if undeclared(value.needs, value.needs_limits, features, limits) is some(need) {
      fail :undeclared_value_prerequisite(@name, value.name, need)
    }
  }
}

// The first of these prerequisites that isn't declared.
fn undeclared(
  needs: [Text],
  needs_limits: [Text],
  features: Map<Text, Feature>,
  limits: Map<Text, Limit>,
) -> Topic? {
  claim if result is none {
    (every need in needs { features.has(need) }) and every need in needs_limits { limits.has(need) }
  }

  if needs.first_where(need => not features.has(need)) is some(need) { return :feature(need) }
  :limit(try needs_limits.first_where(need => not limits.has(need)))
}

fn features_by_name(features: [Feature]) -> Map<Text, Feature> fails InvalidDeclaration {
  var by_name = Map<Text, Feature>()
  for feature in features {
    if by_name.has(feature.name) { fail :declared_twice(:feature(feature.name)) }
    if is_reserved(feature.name) { fail :reserved_name(feature.name) }
    by_name[feature.name] = feature
  }

  by_name
}

fn limits_by_name(limits: [Limit]) -> Map<Text, Limit> fails InvalidDeclaration {
  var by_name = Map<Text, Limit>()
  for limit in limits {
    if by_name.has(limit.name) { fail :declared_twice(:limit(limit.name)) }
    if limit.min > limit.max { fail :empty_range(limit.name) }
    if not limit.range().has(limit.opening_value()) { fail :preferred_out_of_range(limit.name) }
    by_name[limit.name] = limit
  }

  by_name
}

fn choices_by_name(choices: [Choice]) -> Map<Text, Choice> fails InvalidDeclaration {
  var by_name = Map<Text, Choice>()
  for choice in choices {
    if by_name.has(choice.name) { fail :declared_twice(:choice(choice.name)) }
    if choice.values.is_empty() { fail :no_values(choice.name) }
    var seen = Set<Text>()
    for value in choice.values {
      if seen.has(value.name) { fail :value_declared_twice(choice.name, value.name) }
      seen.add(value.name)
    }

    by_name[choice.name] = choice
  }

  by_name
}

// Whether this side could work under these terms.
pub fn Declaration.allows(self, terms: Terms) -> Bool {
  claim result == @is_satisfied_by(terms)

  @versions.has(terms.version)
    and terms.features.all(name => @features.has(name))
    and terms.limits.all((name, _) => @limits.has(name))
    and terms.choices.all((name, _) => @choices.has(name))
    and @features.all((name, feature) => feature.allows(name, terms))
    and @limits.all((name, limit) => limit.allows(terms.limits.get(name)))
    and @choices.all((name, choice) => choice.allows(name, terms))
}

fn Feature.allows(self, name: Str, terms: Terms) -> Bool {
  if not terms.features.has(name) { return not @is_required }
  @needs.all(need => terms.features.has(need)) and @needs_limits.all(need => terms.limits.has(need))
}

fn Limit.allows(self, agreed: Int?) -> Bool {
  if agreed is some(value) { @range().has(value) } else { not @is_required }
}

fn Choice.allows(self, name: Str, terms: Terms) -> Bool {
  claim result
    == if terms.choices.get(name) is some(value) {
      can_use(@values, value, terms.features, terms.limits)
    } else {
      not @is_required
    }

  chosen = terms.choices.get(name) else return not @is_required
  @values.any(value => value.name == chosen and value.lacks(terms) is none)
}

// The package's claims are written in terms of these definitions, which are never compiled.

pub spec fn Declaration.is_satisfied_by(self, terms: Terms) -> Bool {
  @is_satisfied_apart_from_choices(terms)
    and @can_choose(terms.choices, terms.features, terms.limits)
    and @has_required_choices_in(terms.choices)
}

pub spec fn Declaration.is_satisfied_apart_from_choices(self, terms: Terms) -> Bool {
  @versions.has(terms.version)
    and @is_satisfied_by_limits(terms.limits)
    and @can_enable(terms.features, terms.limits)
    and @has_requirements_in(terms.features)
}

// No required feature is left out of these.
pub spec fn Declaration.has_requirements_in(self, enabled: Set<Text>) -> Bool {
  every name, feature in @features {
    if feature.is_required { enabled.has(name) }
  }
}

// These limits are in range, and no required one is left out.
pub spec fn Declaration.is_satisfied_by_limits(self, values: Map<Text, Int>) -> Bool {
  @is_in_range(values) and every name, limit in @limits {
    if limit.is_required { values.has(name) }
  }
}

// Each of these limits is declared, and has a value in its range.
pub spec fn Declaration.is_in_range(self, values: Map<Text, Int>) -> Bool {
  every name, value in values {
    @limits.get(name) is some(limit) and limit.min <= value <= limit.max
  }
}

// Each of these features is declared, and has all of its prerequisites.
pub spec fn Declaration.can_enable(self, enabled: Set<Text>, values: Map<Text, Int>) -> Bool {
  every name in enabled {
    @features.get(name) is some(feature)
      and (every need in feature.needs { enabled.has(need) })
      and every need in feature.needs_limits { values.has(need) }
  }
}

// All that this choice's values need is among these features and limits.
spec fn Choice.has_needs_among(
  self,
  features: Map<Text, Feature>,
  limits: Map<Text, Limit>,
) -> Bool {
  opaque
  every value in @values {
    (every need in value.needs { features.has(need) })
      and every need in value.needs_limits { limits.has(need) }
  }
}

pub spec fn have_distinct_names(values: [ChoiceValue]) -> Bool {
  opaque
  every at, value in values {
    every earlier in 0..at { values[earlier].name != value.name }
  }
}

// No required choice is left out of these.
pub spec fn Declaration.has_required_choices_in(self, chosen: Map<Text, Text>) -> Bool {
  every name, choice in @choices {
    if choice.is_required { chosen.has(name) }
  }
}

// Each of these choices is declared, and so is its value, which has all of its prerequisites.
pub spec fn Declaration.can_choose(
  self,
  chosen: Map<Text, Text>,
  enabled: Set<Text>,
  limits: Map<Text, Int>,
) -> Bool {
  opaque
  every name, value in chosen {
    @choices.get(name) is some(choice) and can_use(choice.values, value, enabled, limits)
  }
}

// One of these values has this name, and all of its prerequisites.
pub spec fn can_use(
  values: [ChoiceValue],
  name: Text,
  enabled: Set<Text>,
  limits: Map<Text, Int>,
) -> Bool {
  any value in values { value.name == name and value.works_with(enabled, limits) }
}

pub spec fn ChoiceValue.works_with(self, enabled: Set<Text>, limits: Map<Text, Int>) -> Bool {
  (every need in @needs { enabled.has(need) }) and every need in @needs_limits { limits.has(need) }
}

pub spec fn ChoiceValue.needs_directly(self, topic: Topic) -> Bool {
  match topic {
    :version | :choice(_) => false
    :feature(name) => @needs.has(name)
    :limit(name) => @needs_limits.has(name)
  }
}

// These terms have what this side says their features need. They may have what it doesn't declare.
pub spec fn Declaration.has_needs_met_by(self, terms: Terms) -> Bool {
  every name, feature in @features {
    if terms.features.has(name) {
      (every need in feature.needs { terms.features.has(need) })
        and every need in feature.needs_limits { terms.limits.has(need) }
    }
  }
}

// Whether a topic is this feature, or one of its prerequisites here, however indirect.
pub spec fn Declaration.needs_for(self, name: Text, topic: Topic) -> Bool {
  every terms: Terms {
    if @has_needs_met_by(terms) and terms.features.has(name) { terms.includes(topic) }
  }
}
