// Why a handshake failed.
import json { Json }
import printf { replace_control_chars }
import ./terms { Range, Topic, is_safe_to_print }

// A reason is worded from the side that gave up. What's `declared` is that side's, and what's
// `offered` is its peer's.
pub type Reason =
  | no_common_version(VersionConflict)
  | no_common_value(LimitConflict)
  | missing_limit(MissingLimit)
  | missing_feature(MissingFeature)
  | missing_choice(MissingChoice)
  | no_common_choice(ChoiceConflict)
  | unusable_choice(UnusableChoice)
  // The peer came back with terms that had already been countered.
  | circular(Dispute)
  | out_of_rounds(OutOfRounds)
  | out_of_turn
  | wrong_terms_accepted(Dispute)
  | malformed(Malformed)

pub Reason is Json { tag = :member("reason") }

pub data VersionConflict { declared: List<Int>, offered: List<Int> }

// A required limit has no value that's in both ranges.
pub data LimitConflict { name: Text, declared: Range, offered: Range }

// A required limit wasn't offered.
pub data MissingLimit { name: Text }

// A required feature can't be enabled. What it `lacks` is the feature itself, if that wasn't
// offered and the peer didn't say why, or else the prerequisite, however indirect, that's missing.
pub data MissingFeature { name: Text, lacks: Topic }

// A required choice wasn't offered.
pub data MissingChoice { name: Text }

// A required choice has no value that's in both lists. Each is in its declared order.
pub data ChoiceConflict { name: Text, declared: List<Text>, offered: List<Text> }

// No shared value of a required choice can be used. This is one of them, and what it `lacks` is the
// prerequisite, however indirect, that's missing.
pub data UnusableChoice { name: Text, value: Text, lacks: Topic }

// Nothing is disputed if the peer sent a proposal after the last round, since that isn't read.
pub data OutOfRounds { max_rounds: Int, disputed: List<Topic> }

// Where the two sides' latest terms differ.
pub data Dispute { disputed: List<Topic> }

// A message couldn't be read.
pub data Malformed { problem: Text }

pub Reason is Shown {
  fn text(self) -> Text {
    claim is_safe_to_print(result)

    // The peer may have chosen any of these names and words.
    replace_control_chars(match self {
      :no_common_version(conflict) =>
        "it speaks the versions {conflict.declared}, but was offered {conflict.offered}"
      :no_common_value(conflict) =>
        "it needs {conflict.name} to be {conflict.declared}, but was offered {conflict.offered}"
      :missing_limit(missing) => "it requires the limit {missing.name}, which wasn't offered"
      :missing_feature(missing) if missing.lacks == :feature(missing.name) =>
        "it requires the feature {missing.name}, which wasn't offered"
      :missing_feature(missing) =>
        "it requires the feature {missing.name}, which can't work without {missing.lacks}"
      :missing_choice(missing) => "it requires the choice {missing.name}, which wasn't offered"
      :no_common_choice(conflict) =>
        "it needs {conflict.name} to be one of {quoted(conflict.declared)}, "
          + "but was offered {quoted(conflict.offered)}"
      :unusable_choice(unusable) => "it requires the choice {unusable.name}, "
        + "whose value {unusable.value} can't work without {unusable.lacks}"
      :circular(dispute) => "the haggling went in a circle over {listed(dispute.disputed)}"
      :out_of_rounds(ended) if ended.disputed.is_empty() =>
        "the peer went past max_rounds, which is {ended.max_rounds}"
      :out_of_rounds(ended) =>
        "max_rounds is {ended.max_rounds}, which didn't settle {listed(ended.disputed)}"
      :malformed(malformed) => "a message couldn't be read: {malformed.problem}"
      :out_of_turn => "a message came out of turn"
      :wrong_terms_accepted(dispute) =>
        "the peer accepted terms that differ from the proposal in {listed(dispute.disputed)}"
    })
  }
}

fn listed(topics: [Topic]) -> Text { topics.map(topic => "{topic}").join(", ") }

// A list would print a line break as an escape, and not as the other reasons do.
fn quoted(names: [Text]) -> Text { "{names.map(name => replace_control_chars(name))}" }
