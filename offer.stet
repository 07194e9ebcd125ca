// Which terms a side opens with, and how it counters terms that it can't accept.
import ./declaration { Declaration, Limit }
import ./reason { LimitConflict, MissingLimit, Reason, VersionConflict }
import ./terms { Range, Terms }

// Some terms, and the other versions and values that their sender would take. Saying so lets the
// peer settle all of those in one counteroffer, or name the conflict.
pub data Offer { terms: Terms, versions: List<Int>, ranges: Map<Text, Range> = Map() }

pub fn Offer.of(own: Declaration, take terms: Terms) -> Offer {
  claim identical(result.terms, old terms) and result.versions == own.versions
  claim every name, range in result.ranges {
    own.limits.get(name) is some(limit) and range.min == limit.min and range.max == limit.max
  }

  var ranges = Map<Text, Range>()
  for name, limit in own.limits { ranges[name] = limit.range() }
  Offer { terms, versions: own.versions, ranges }
}

// Asks for everything: the highest version, every feature, and each limit's preferred value.
pub fn opening_terms(own: Declaration) -> Terms {
  claim own.is_satisfied_by(result)
  claim every version in own.versions { version <= result.version }
  claim every name, _ in own.features { result.features.has(name) }
  claim every name, limit in own.limits { result.limits.get(name) == limit.opening_value() }

  version = own.versions.max() else panic("a declaration has a version")
  var limits = Map<Text, Int>()
  for name, limit in own.limits { limits[name] = limit.opening_value() }
  Terms { version, features: Set.of(own.features.keys()), limits }
}

// Keeps the offered version if this side speaks it, and otherwise picks the highest that both do.
fn counter_version(own: Declaration, offer: Offer) -> Int fails Reason {
  claim if succeeds { own.versions.has(result) }
  claim every version in own.versions {
    if offer.versions.has(version) and version <= offer.terms.version {
      succeeds and version <= result
    }
  }

  if own.versions.has(offer.terms.version) { return offer.terms.version }
  offered = Set.of(offer.versions)
  own.versions.filter(version => offered.has(version)).max()
    else fail :no_common_version(VersionConflict {
      declared: own.versions,
      offered: offer.versions,
    })
}

// Moves each value into this side's range. It drops a limit that's unknown here, or that's optional
// and has no value that suits both sides.
fn counter_limits(own: Declaration, offer: Offer) -> Map<Text, Int> fails Reason {
  claim if succeeds { own.is_satisfied_by_limits(result) }
  claim if succeeds {
    every name, limit in own.limits { result.get(name) == counter_value(name, limit, offer) }
  }

  claim fails == any name, limit in own.limits {
    limit.is_required and counter_value(name, limit, offer) is none
  }

  var values = Map<Text, Int>()
  for name, limit in own.limits {
    if counter_value(name, limit, offer) is some(value) {
      values[name] = value
    } else if limit.is_required {
      fail limit_refusal(name, limit, offer)
    }
  }

  values
}

// The value in this side's range that's nearest to the offered one, if both sides could take one.
fn counter_value(name: Str, limit: Limit, offer: Offer) -> Int? {
  value = try offer.terms.limits.get(name)
  if conflicting_range(name, limit, offer) is not none { return none }
  max(limit.min, min(value, limit.max))
}

fn conflicting_range(name: Str, limit: Limit, offer: Offer) -> Range? {
  offered = try offer.ranges.get(name)
  if offered.overlaps(limit.range()) { none } else { offered }
}

// A peer that dropped the limit because the ranges conflict still sends its range, so that's
// looked at first.
fn limit_refusal(name: Str, limit: Limit, offer: Offer) -> Reason {
  offered = conflicting_range(name, limit, offer) else return :missing_limit(MissingLimit { name })
  :no_common_value(LimitConflict { name, declared: limit.range(), offered })
}
