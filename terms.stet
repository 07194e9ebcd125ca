// What two peers agree on.

pub data Terms { version: Int, features: Set<Text> = Set(), limits: Map<Text, Int> = Map() }

// The values from min to max, including both.
pub data Range { min: Int, max: Int }

pub fn Range.has(self, value: Int) -> Bool { @min <= value <= @max }

pub fn Range.overlaps(self, other: Range) -> Bool { max(@min, other.min) <= min(@max, other.max) }

pub Range is Shown {
  fn text(self) -> Text { "{@min} to {@max}" }
}

// One of the things that terms settle.
pub type Topic = version | feature(Text) | limit(Text)

pub Topic is Shown {
  fn text(self) -> Text {
    match self {
      :version => "the version"
      :feature(name) => "the feature {name}"
      :limit(name) => "the limit {name}"
    }
  }
}
