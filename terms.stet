// What two peers agree on.
import json { Json }
import printf { replace_control_chars }

pub data Terms {
  version: Int,
  features: Set<Text> = Set(),
  limits: Map<Text, Int> = Map(),
  // The value of each agreed choice.
  choices: Map<Text, Text> = Map(),
}

// Lists what these terms and the others settle differently.
pub fn Terms.differences(self, other: Terms) -> List<Topic> {
  claim result.has(:version) == (@version != other.version)
  claim every name: Text {
    result.has(:feature(name)) == (@features.has(name) != other.features.has(name))
  }

  claim every name: Text {
    result.has(:limit(name)) == (@limits.get(name) != other.limits.get(name))
  }

  claim every name: Text {
    result.has(:choice(name)) == (@choices.get(name) != other.choices.get(name))
  }

  var topics = List<Topic>()
  if @version != other.version { topics.push(:version) }
  for name in @features.union(other.features) {
    if @features.has(name) != other.features.has(name) { topics.push(:feature(name)) }
  }

  for name in Set.of(@limits.keys() + other.limits.keys()) {
    invariant every topic in topics {
      if topic is :limit(seen) { @limits.get(seen) != other.limits.get(seen) }
    }

    if @limits.get(name) != other.limits.get(name) { topics.push(:limit(name)) }
  }

  for name in Set.of(@choices.keys() + other.choices.keys()) {
    invariant every topic in topics {
      if topic is :choice(seen) { @choices.get(seen) != other.choices.get(seen) }
    }

    if @choices.get(name) != other.choices.get(name) { topics.push(:choice(name)) }
  }

  topics
}

// Whether these terms have as high a version as the others, and all of their features and limits.
pub spec fn Terms.covers(self, other: Terms) -> Bool {
  @version >= other.version and @has_options_of(other)
}

pub spec fn Terms.has_options_of(self, other: Terms) -> Bool {
  (every name in other.features { @features.has(name) })
    and every name, _ in other.limits { @limits.has(name) }
}

pub spec fn Terms.includes(self, topic: Topic) -> Bool {
  match topic {
    :version => true
    :feature(name) => @features.has(name)
    :limit(name) => @limits.has(name)
    :choice(name) => @choices.has(name)
  }
}

// The values from min to max, including both.
pub data Range { min: Int, max: Int }

pub fn Range.has(self, value: Int) -> Bool { @min <= value <= @max }

pub fn Range.overlaps(self, other: Range) -> Bool { max(@min, other.min) <= min(@max, other.max) }

pub Range is Json

pub Range is Shown {
  fn text(self) -> Text { "{@min} to {@max}" }
}

// One of the things that terms settle.
pub type Topic = version | feature(Text) | limit(Text) | choice(Text)

pub Topic is Json

pub Topic is Shown {
  fn text(self) -> Text {
    claim is_safe_to_print(result)

    // The peer may have chosen the name.
    replace_control_chars(match self {
      :version => "the version"
      :feature(name) => "the feature {name}"
      :limit(name) => "the limit {name}"
      :choice(name) => "the choice {name}"
    })
  }
}

// Whether a text has no line break, terminal escape or mark that changes its direction.
pub spec fn is_safe_to_print(text: Str) -> Bool {
  every char in text.chars.remaining() { not char.is_unsafe_to_print() }
}
