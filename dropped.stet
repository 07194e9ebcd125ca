// What a proposal says was dropped, and why. It's taken on trust, and only words a failure.
import format
import json { Json }
import ./terms { Terms, Topic }

// A feature that both sides declare, and the prerequisite, however indirect, that was missing when
// it was dropped. If that's a feature, it may have been dropped itself, in an earlier round.
pub data DroppedFeature { name: Text, lacks: Topic }

pub DroppedFeature is Json

// Follows something that's been left out back through the rounds, to what began it.
pub fn root_cause(dropped: [DroppedFeature], missing: Topic) -> Topic {
  // It goes as far back as the list does.
  claim if is_listed(dropped, missing) {
    any at, feature in dropped {
      feature.lacks == result and not is_listed(dropped[..at], result)
    }
  } else {
    result == missing
  }

  // If the list is true, there's no having what's missing without the result.
  claim every terms: Terms {
    if has_causes(terms, dropped) and terms.includes(missing) { terms.includes(result) }
  }

  var cause = missing
  for feature in reverse dropped {
    if cause is :feature(name) and name == feature.name { cause = feature.lacks }
  }

  cause
}

// Whether these terms have what each of their listed features is said to have lacked.
spec fn has_causes(terms: Terms, dropped: [DroppedFeature]) -> Bool {
  every feature in dropped {
    if terms.features.has(feature.name) { terms.includes(feature.lacks) }
  }
}

pub spec fn is_listed(dropped: [DroppedFeature], topic: Topic) -> Bool {
  topic is :feature(name) and any feature in dropped { feature.name == name }
}

// The list as it's read inside a caller's own JSON. It's empty if it can't be read, since nothing
// that a peer puts there may change whether the sides agree. The `where` lets it have its own
// reader, and still be used as a List.
pub type DroppedList = List<DroppedFeature> where true

pub DroppedList is Json {
  fn put_to(self, edit out: json.Out, depth: format.Levels) {
    entries: List<DroppedFeature> = self
    Json.put_to(entries, edit out, depth)
  }

  fn get_from<I: format.Reader of json.In>(edit input: I, _: format.Levels) -> DroppedList? {
    input.own(own => read_or_skip(edit own))
  }
}

// Returns none only if what comes next isn't JSON.
fn read_or_skip(edit input: json.In) -> List<DroppedFeature>? {
  // A reader can't go on after an error, so the list is tried on a copy.
  var trial = copy input
  entries = json.get<List<DroppedFeature>>(edit trial) else {
    _ = try input.skip()
    return []
  }

  input = trial
  entries
}
