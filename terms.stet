// What two peers agree on.

pub data Terms { version: Int, features: Set<Text> = Set(), limits: Map<Text, Int> = Map() }

// Whether these terms have as high a version as the others, and all of their features and limits.
pub spec fn Terms.covers(self, other: Terms) -> Bool {
  @version >= other.version
    and (every name in other.features { @features.has(name) })
    and every name, _ in other.limits { @limits.has(name) }
}

// The values from min to max, including both.
pub data Range { min: Int, max: Int }

pub fn Range.has(self, value: Int) -> Bool { @min <= value <= @max }

pub fn Range.overlaps(self, other: Range) -> Bool { max(@min, other.min) <= min(@max, other.max) }

pub Range is Shown {
  fn text(self) -> Text { "{@min} to {@max}" }
}

// One of the things that terms settle.
pub type Topic = version | feature(Text) | limit(Text)

pub Topic is Shown {
  fn text(self) -> Text {
    match self {
      :version => "the version"
      :feature(name) => "the feature {name}"
      :limit(name) => "the limit {name}"
    }
  }
}
