// What it means for a `missing_feature` to name something that a person could go and change. None
// of this is compiled.
import ./declaration { Declaration }
import ./terms { Terms, Topic }

// Whether `lacks` is at the root of why two sides can't have this feature.
pub spec fn is_root_cause(a: Declaration, b: Declaration, name: Text, lacks: Topic) -> Bool {
  is_mismatch(a, b, lacks)
    and if a.features.has(name) and b.features.has(name) {
      is_needed_for(a, b, name, lacks)
    } else {
      lacks == :feature(name)
    }
}

// Whether only one side declares this, or it's a limit whose ranges don't meet.
spec fn is_mismatch(a: Declaration, b: Declaration, topic: Topic) -> Bool {
  match topic {
    :version => false
    :feature(name) => a.features.has(name) != b.features.has(name)
    :limit(name) => if a.limits.get(name) is some(ours) and b.limits.get(name) is some(theirs) {
      ours.max < theirs.min or theirs.max < ours.min
    } else {
      a.limits.has(name) != b.limits.has(name)
    }
  }
}

// Whether a topic is this feature or one of its prerequisites, however indirect, by either side's
// needs or a mix of both. Those are just what any terms have if they have it and meet all needs.
spec fn is_needed_for(a: Declaration, b: Declaration, name: Text, topic: Topic) -> Bool {
  every terms: Terms {
    if a.has_needs_met_by(terms) and b.has_needs_met_by(terms) and terms.features.has(name) {
      terms.includes(topic)
    }
  }
}
