// How a choice is disguised as a feature, for the release from before choices.
//
// That release skips a field that it doesn't know, so it would accept terms without seeing their
// choices. It also can't read a kind of topic or reason that it doesn't know. But it counters a
// feature that it doesn't know, and can read a reason that names one. So the choice NAME is also
// sent as the feature `$choice:NAME`:
// - Terms list that feature beside the choice.
// - A list of what's disputed has that feature in place of the choice.
// - A reason about the choice is worded as that feature being missing.
//
// No side may declare a feature whose name begins with `$choice`. A peer can still send one, so
// such a name is escaped when it's written, and isn't read back as a choice.
//
// JSON (wire.stet) does all of this in every message, and undoes it on reading. Frames
// (framed.stet) do it only in an opening's terms and in a reason for a peer from before choices,
// since a later peer that uses the plain calls wouldn't undo it.
import ./reason { MissingFeature }
import ./terms { Topic }

// Whether a name is one that no feature may be declared with, since it could stand for a choice.
pub fn is_reserved(name: Str) -> Bool { name.starts_with("$choice") }

pub fn choice_feature(choice: Str) -> Text {
  claim choice_named(result) == choice

  "$choice:{choice}"
}

fn choice_named(feature: Str) -> Str? { feature.strip_prefix("$choice:") }

// A reserved name gets the prefix again.
fn escaped(feature: Str) -> Text {
  claim stands_for_feature(result, feature)

  if is_reserved(feature) { "$choice{feature}" } else { feature }
}

fn unescaped(feature: Str) -> Str {
  if feature.strip_prefix("$choice") is some(rest) and is_reserved(rest) { rest } else { feature }
}

// Adds a name that stands for each of these choices.
pub fn with_choice_features(take features: Set<Text>, choices: Map<Text, Text>) -> Set<Text> {
  claim stand_for_features(result, old features, choices)
  claim every name, _ in choices { result.has(choice_feature(name)) }

  var names = features
  if names.any(name => is_reserved(name)) { names = Set.of(names.map(name => escaped(name))) }
  for name, _ in choices { names.add(choice_feature(name)) }
  names
}

// Leaves out the names that stand for these choices. One for a choice that has no value is kept, so
// that it's dropped as any unknown feature is.
pub fn without_choice_features(take names: Set<Text>, choices: Map<Text, Text>) -> Set<Text> {
  claim every sent: Set<Text> {
    if stand_for_features(old names, sent, choices) { result == sent }
  }

  if not names.any(name => is_reserved(name)) { return names }
  var features = Set<Text>()
  for name in names {
    invariant every sent: Set<Text> {
      if stand_for_features(names, sent, choices) {
        every feature in features { sent.has(feature) }
      }
    }

    invariant every seen in names {
      _rest.has(seen) or choice_named(seen) is not none or features.has(unescaped(seen))
    }

    if choice_named(name) is some(choice) and choices.has(choice) { continue }
    features.add(unescaped(name))
  }

  features
}

// Words a reason about this choice.
pub fn as_missing_feature(choice: Str) -> MissingFeature {
  name = choice_feature(choice)
  MissingFeature { name, lacks: :feature(name) }
}

pub fn written_topics(topics: [Topic]) -> List<Topic> {
  claim stand_for_topics(result, topics)

  topics.map(topic => written_topic(topic))
}

pub fn read_topics(topics: [Topic]) -> List<Topic> {
  claim every sent: List<Topic> {
    if stand_for_topics(topics, sent) { result == sent }
  }

  topics.map(topic => read_topic(topic))
}

fn written_topic(topic: Topic) -> Topic {
  claim stands_for_topic(result, topic)

  match topic {
    :version | :limit(_) => topic
    :feature(name) => :feature(escaped(name))
    :choice(name) => :feature(choice_feature(name))
  }
}

fn read_topic(topic: Topic) -> Topic {
  :feature(name) = topic else return topic
  if choice_named(name) is some(choice) { :choice(choice) } else { :feature(unescaped(name)) }
}

// What's written stands for just one set of features or of topics, so that reads back unchanged.

pub spec fn stand_for_features(
  names: Set<Text>,
  features: Set<Text>,
  choices: Map<Text, Text>,
) -> Bool {
  (every feature in features {
    any name in names { stands_for_feature(name, feature) }
  })
    and every name in names {
      if choice_named(name) is some(choice) {
        choices.has(choice)
      } else {
        features.has(unescaped(name))
      }
    }
}

spec fn stands_for_feature(name: Str, feature: Str) -> Bool {
  choice_named(name) is none and unescaped(name) == feature
}

pub spec fn stand_for_topics(written: [Topic], topics: [Topic]) -> Bool {
  written.size == topics.size and every at, topic in topics { stands_for_topic(written[at], topic) }
}

spec fn stands_for_topic(written: Topic, topic: Topic) -> Bool {
  match topic {
    :version | :limit(_) => written == topic
    :feature(feature) => written is :feature(name) and stands_for_feature(name, feature)
    :choice(choice) => written is :feature(name) and choice_named(name) == choice
  }
}
