// Why a handshake failed.
import ./terms { Range, Topic }

// A reason is worded from the side that gave up. What's `declared` is that side's, and what's
// `offered` is its peer's.
pub type Reason =
  | no_common_version(VersionConflict)
  | no_common_value(LimitConflict)
  | missing_limit(MissingLimit)
  | missing_feature(MissingFeature)

pub data VersionConflict { declared: List<Int>, offered: List<Int> }

// A required limit has no value that's in both ranges.
pub data LimitConflict { name: Text, declared: Range, offered: Range }

// A required limit wasn't offered.
pub data MissingLimit { name: Text }

// A required feature can't be enabled. What it `lacks` is the feature itself, if that wasn't
// offered, or else the prerequisite, however indirect, that's missing.
pub data MissingFeature { name: Text, lacks: Topic }

pub Reason is Shown {
  fn text(self) -> Text {
    match self {
      :no_common_version(conflict) =>
        "it speaks the versions {conflict.declared}, but was offered {conflict.offered}"
      :no_common_value(conflict) =>
        "it needs {conflict.name} to be {conflict.declared}, but was offered {conflict.offered}"
      :missing_limit(missing) => "it requires the limit {missing.name}, which wasn't offered"
      :missing_feature(missing) if missing.lacks == :feature(missing.name) =>
        "it requires the feature {missing.name}, which wasn't offered"
      :missing_feature(missing) =>
        "it requires the feature {missing.name}, which can't work without {missing.lacks}"
    }
  }
}
