// What it means for each limit to have the value that's nearest to the initiator's preference, and
// why it does. None of this is compiled.
import ../declaration { Declaration }
import ../offer { is_clamped }
import ../terms { Terms }

// No value that's in both sides' ranges is nearer to what the initiator prefers.
pub spec fn has_nearest_values(
  initiator: Declaration,
  responder: Declaration,
  terms: Terms,
) -> Bool {
  every name, value in terms.limits {
    if initiator.limits.get(name) is some(ours) and responder.limits.get(name) is some(theirs) {
      preferred = ours.preferred else ours.max
      every other in max(ours.min, theirs.min)..=min(ours.max, theirs.max) {
        distance(value, preferred) <= distance(other, preferred)
      }
    }
  }
}

pub proof fn has_one_nearest_value(
  initiator: Declaration,
  responder: Declaration,
  a: Terms,
  b: Terms,
) {
  require has_nearest_values(initiator, responder, a)
    and has_nearest_values(initiator, responder, b)
  require initiator.is_in_range(a.limits) and responder.is_in_range(a.limits)
  require initiator.is_in_range(b.limits) and responder.is_in_range(b.limits)
  require a.has_options_of(b) and b.has_options_of(a)
  claim a.limits == b.limits

  prove every name, value in a.limits { b.limits.get(name) == value } by {
    if initiator.limits.get(name) is some(ours)
        and responder.limits.get(name) is some(theirs)
        and b.limits.get(name) is some(other) {
      preferred = ours.preferred else ours.max
      nearest = max(max(ours.min, theirs.min), min(preferred, min(ours.max, theirs.max)))

      // That's in both ranges, so the first terms' value is at least as near.
      prove distance(value, preferred) <= distance(nearest, preferred)

      // The same goes for the other terms' value, so both are the nearest one.
      prove distance(other, preferred) <= distance(nearest, preferred)
    }
  }
}

spec fn distance(a: Int, b: Int) -> Int { max(a - b, b - a) }

pub spec fn has_preferred_values(own: Declaration, terms: Terms) -> Bool {
  every name, value in terms.limits {
    own.limits.get(name) is some(limit) and value == (limit.preferred else limit.max)
  }
}

// The second round moves each value into the responder's range, and no later one has to move it.
pub proof fn keeps_nearest_values(
  initiator: Declaration,
  responder: Declaration,
  round: Int,
  offered: Terms,
  counter: Terms,
) {
  spec own = if round % 2 == 1 { responder } else { initiator }

  require is_clamped(own, offered, counter)
  require if round == 1 {
    has_preferred_values(initiator, offered)
  } else {
    has_nearest_values(initiator, responder, offered) and own.is_in_range(offered.limits)
  }

  claim has_nearest_values(initiator, responder, counter)
}
