// The slow model: a search of all the terms that there are, and a check of each reason. It's
// written from the spec, and calls nothing of the package's. against_model.tests compares them.
import handshake { Choice, ChoiceValue, Declaration, Feature, Limit, Terms, UnusableChoice }

// The search covers these features, the limits x and y, and the versions and values from 0 to 3.
pub type FeatureName = a | b | c | d

pub data Side {
  versions: List<Int>,
  features: List<Feature> = [],
  limits: List<Limit> = [],
  choices: List<Choice> = [],
}

pub fn Side.values_of(self, choice: Str) -> List<ChoiceValue> {
  @choices.filter(each => each.name == choice).flat_map(each => each.values)
}

pub fn Side.can_use(self, choice: Str, name: Str, terms: Terms) -> Bool {
  @values_of(choice).any(
    value => value.name == name
      and value.needs.all(need => terms.features.has(need))
      and value.needs_limits.all(need => terms.limits.has(need))
  )
}

// This is how a test hands the same side to the package.
pub fn Side.declare(self, max_rounds: Int = 16) -> Declaration {
  Declaration.new(@versions, @features, @limits, max_rounds, @choices)
}

// This leaves choices aside.
fn Side.is_happy_with(self, terms: Terms) -> Bool {
  if not @versions.has(terms.version) { return false }
  for name in terms.features {
    feature = @features.first_where(each => each.name == name) else return false
    if feature.needs.any(need => not terms.features.has(need)) { return false }
    if feature.needs_limits.any(need => not terms.limits.has(need)) { return false }
  }

  for name, value in terms.limits {
    if not @limits.any(limit => limit.name == name and limit.min <= value <= limit.max) {
      return false
    }
  }

  @features.all(feature => terms.features.has(feature.name) or not feature.is_required)
    and @limits.all(limit => terms.limits.has(limit.name) or not limit.is_required)
}

// Every set of terms that has these names and values. A value of -1 leaves its limit out.
fn all_terms() -> List<Terms> {
  var all = List<Terms>()
  for version in 0..4 {
    for chosen in 0..16 {
      names = FeatureName.all
        .filter(name => ((chosen >> Int(name)) & 1) == 1)
        .map(name => Text(name.name))
      for x in -1..4 {
        for y in -1..4 {
          var limits = Map<Text, Int>.of_pairs([("x", x), ("y", y)])
          limits.retain((_, value) => value >= 0)
          all.push(Terms { version, features: Set.of(names), limits })
        }
      }
    }
  }

  all
}

const candidates = all_terms()

// The best has the highest version, the most options, and the values nearest the initiator's wish.
pub fn best_terms(initiator: Side, responder: Side) -> Terms? {
  possible =
    candidates.filter(terms => initiator.is_happy_with(terms) and responder.is_happy_with(terms))
  var best = try possible.max_by(terms => {
    distance = initiator.limits.sum(limit => {
      value = terms.limits.get(limit.name) else return 0
      (value - (limit.preferred else limit.max)).abs()
    })

    (terms.version, terms.features.size + terms.limits.size, -distance)
  })

  // Each choice then gets the first value that both can use. An order that's insisted on counts in
  // place of an ordinary list, and otherwise the initiator's does.
  for choice in initiator.choices {
    insisted = responder.choices.first_where(
      each => each.name == choice.name and each.insists_on_order and not choice.insists_on_order
    )

    value = (insisted else choice).values.first_where(
      each => initiator.can_use(choice.name, each.name, best)
        and responder.can_use(choice.name, each.name, best)
    ) else continue
    best.choices[choice.name] = value.name
  }

  required = (initiator.choices + responder.choices).filter(choice => choice.is_required)
  if required.all(choice => best.choices.has(choice.name)) { best } else { none }
}

// Whether what a reason names is enough, by itself, to rule out an agreement.
pub fn is_true(reason: handshake.Reason, own: Side, peer: Side) -> Bool {
  match reason {
    :no_common_version(conflict) => conflict.declared == own.versions
      and conflict.offered == peer.versions
      and not own.versions.any(version => peer.versions.has(version))
    :no_common_value(conflict) => {
      ours = own.limits.first_where(limit => limit.name == conflict.name) else return false
      theirs = peer.limits.first_where(limit => limit.name == conflict.name) else return false
      ours.is_required
        and (ours.max < theirs.min or theirs.max < ours.min)
        and (conflict.declared.min, conflict.declared.max) == (ours.min, ours.max)
        and (conflict.offered.min, conflict.offered.max) == (theirs.min, theirs.max)
    }
    :missing_limit(missing) => own.limits.any(
      limit => limit.name == missing.name and limit.is_required
    ) and not peer.limits.any(limit => limit.name == missing.name)
    :missing_feature(missing) => {
      workable = workable_terms(own, peer)
      own.features.any(feature => feature.name == missing.name and feature.is_required)
        and not workable.any(terms => terms.features.has(missing.name))
        and not workable.any(terms => has_topic(terms, missing.lacks))
        and could_be_changed(missing, own, peer)
    }
    :missing_choice(missing) =>
      own.requires_choice(missing.name) and peer.values_of(missing.name).is_empty()
    :no_common_choice(conflict) => own.requires_choice(conflict.name)
      and conflict.declared == own.values_of(conflict.name).map(value => value.name)
      and conflict.offered == peer.values_of(conflict.name).map(value => value.name)
      and not conflict.offered.is_empty()
      and not conflict.declared.any(name => conflict.offered.has(name))
    :unusable_choice(UnusableChoice { name, value, lacks }) => {
      values = own.values_of(name) + peer.values_of(name)
      named = values.filter(each => each.name == value)
      features = own.features + peer.features
      own.requires_choice(name)
        and named.size == 2
        and not workable_terms(own, peer).any(
          terms => values.any(
            each => own.can_use(name, each.name, terms) and peer.can_use(name, each.name, terms)
          )
        )
        and is_mismatch(lacks, own, peer)
        and named.any(
          each => each.needs.any(need => all_needed_for(need, features).has(lacks))
            or each.needs_limits.any(need => lacks == :limit(need))
        )
    }
    // Two sides that both use this package have no cause for any other.
    else => false
  }
}

fn workable_terms(own: Side, peer: Side) -> List<Terms> {
  (ours, theirs) = (own.relaxed(), peer.relaxed())
  candidates.filter(terms => ours.is_happy_with(terms) and theirs.is_happy_with(terms))
}

fn Side.requires_choice(self, name: Str) -> Bool {
  @choices.any(choice => choice.name == name and choice.is_required)
}

// Whether what a required feature lacks is something that a person could go and change.
fn could_be_changed(missing: handshake.MissingFeature, own: Side, peer: Side) -> Bool {
  if not peer.features.any(feature => feature.name == missing.name) {
    return missing.lacks == :feature(missing.name)
  }

  all_needed_for(missing.name, own.features + peer.features).has(missing.lacks)
    and is_mismatch(missing.lacks, own, peer)
}

fn is_mismatch(topic: handshake.Topic, own: Side, peer: Side) -> Bool {
  match topic {
    :version | :choice(_) => false
    :feature(name) => (own.features + peer.features).count(feature => feature.name == name) == 1
    :limit(name) => match (own.limits + peer.limits).filter(limit => limit.name == name) {
      [_] => true
      [ours, theirs] => ours.max < theirs.min or theirs.max < ours.min
      else => false
    }
  }
}

// A feature itself, and its prerequisites, however indirect.
fn all_needed_for(name: Str, features: [Feature]) -> List<handshake.Topic> {
  var needed: List<handshake.Topic> = [:feature(name)]
  for _ in features {
    for feature in features {
      if not needed.has(:feature(feature.name)) { continue }
      for need in feature.needs { needed.push_unique(:feature(need)) }
      for need in feature.needs_limits { needed.push_unique(:limit(need)) }
    }
  }

  needed
}

fn has_topic(terms: Terms, topic: handshake.Topic) -> Bool {
  match topic {
    :version => true
    :feature(name) => terms.features.has(name)
    :limit(name) => terms.limits.has(name)
    :choice(name) => terms.choices.has(name)
  }
}

// The same side, with nothing required and a version that any other relaxed side has.
pub fn Side.relaxed(self) -> Side {
  Side {
    versions: [0],
    features: @features.map(feature => Feature { ..feature, is_required: false }),
    limits: @limits.map(limit => Limit { ..limit, is_required: false }),
    choices: @choices.map(choice => Choice { ..choice, is_required: false }),
  }
}

// The same side, requiring nothing but its choices.
pub fn Side.choosy(self) -> Side { Side { ..@relaxed(), choices: @choices } }

pub fn shared_option_count(a: Side, b: Side) -> Int {
  a.features.count(ours => b.features.any(theirs => theirs.name == ours.name))
    + a.limits.count(ours => b.limits.any(theirs => theirs.name == ours.name))
}
