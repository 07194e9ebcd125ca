// What it means for a `missing_feature` to name something that a person could go and change, and
// why it does. None of this is compiled.
import ./conflict { has_shared_limits, is_true_conflict }
import ./declaration { Declaration }
import ./message { Proposal, root_cause }
import ./offer { DroppedFeature, Offer, counter_terms, is_lacking, is_listed }
import ./reason { MissingFeature, Reason }
import ./terms { Terms, Topic }

// Whether `lacks` is at the root of why two sides can't have this feature.
pub spec fn is_root_cause(a: Declaration, b: Declaration, name: Text, lacks: Topic) -> Bool {
  is_mismatch(a, b, lacks)
    and if a.features.has(name) and b.features.has(name) {
      is_needed_for(a, b, name, lacks)
    } else {
      lacks == :feature(name)
    }
}

// The same of a reason, if it's a `missing_feature`.
pub spec fn names_root_cause(reason: Reason, own: Declaration, peer: Declaration) -> Bool {
  opaque
  if reason is :missing_feature(missing) {
    is_root_cause(own, peer, missing.name, missing.lacks)
  } else {
    true
  }
}

// Whether only one side declares this, or it's a limit whose ranges don't meet.
spec fn is_mismatch(a: Declaration, b: Declaration, topic: Topic) -> Bool {
  match topic {
    :version | :choice(_) => false
    :feature(name) => a.features.has(name) != b.features.has(name)
    :limit(name) => if a.limits.get(name) is some(ours) and b.limits.get(name) is some(theirs) {
      ours.max < theirs.min or theirs.max < ours.min
    } else {
      a.limits.has(name) != b.limits.has(name)
    }
  }
}

// Whether a topic is this feature or one of its prerequisites, however indirect, by either side's
// needs or a mix of both. Those are just what any terms have if they have it and meet all needs.
spec fn is_needed_for(a: Declaration, b: Declaration, name: Text, topic: Topic) -> Bool {
  every terms: Terms {
    if a.has_needs_met_by(terms) and b.has_needs_met_by(terms) and terms.features.has(name) {
      terms.includes(topic)
    }
  }
}

// Whether a list has each shared feature that's been left out, and each entry leads to a mismatch,
// either at once or through earlier entries.
pub spec fn explains(
  a: Declaration,
  b: Declaration,
  dropped: [DroppedFeature],
  offered: Terms,
) -> Bool {
  opaque
  is_well_founded(a, b, dropped) and every name, _ in a.features {
    if b.features.has(name) {
      offered.features.has(name) or is_listed(dropped, :feature(name))
    }
  }
}

spec fn is_well_founded(a: Declaration, b: Declaration, dropped: [DroppedFeature]) -> Bool {
  every at, feature in dropped {
    a.features.has(feature.name)
      and b.features.has(feature.name)
      and is_needed_for(a, b, feature.name, feature.lacks)
      and (is_mismatch(a, b, feature.lacks) or is_listed(dropped[..at], feature.lacks))
  }
}

// A side that counters a proposal explains what it drops, and one that gives up finds the root.
pub proof fn traces_causes(own: Declaration, peer: Declaration, proposal: Proposal) {
  spec offer = proposal.offer

  require offer.is_from(peer) and peer.is_satisfied_by(offer.terms)
  require has_shared_limits(own, peer, offer.terms)
  require explains(peer, own, proposal.dropped, offer.terms)

  claim if counter_terms(own, offer) returns counter {
    explains(own, peer, proposal.dropped + counter.dropped, counter.terms)
  }

  claim if counter_terms(own, offer) fails :missing_feature(missing) {
    reason = Reason.missing_feature(MissingFeature {
      ..missing,
      lacks: root_cause(proposal.dropped, missing.lacks),
    })

    names_root_cause(reason, own, peer)
      and if is_true_conflict(:missing_feature(missing), own, peer) {
        is_true_conflict(reason, own, peer)
      }
  }

  // What this side misses is either a mismatch, or a shared feature that the peer has listed.
  prove is_well_founded(own, peer, proposal.dropped)
  prove every name: Text {
    every lacks: Topic {
      if is_lacking(own, offer, name, lacks) {
        is_needed_for(own, peer, name, lacks)
          and (is_mismatch(own, peer, lacks) or is_listed(proposal.dropped, lacks))
      }
    }
  }

  if counter_terms(own, offer) returns counter {
    stays_well_founded(own, peer, proposal.dropped, counter.dropped)
  }

  if counter_terms(own, offer) fails :missing_feature(missing) {
    finds_root(own, peer, proposal, missing.name, missing.lacks)
  }
}

// A side's own entries only point to those that it was sent.
proof fn stays_well_founded(
  a: Declaration,
  b: Declaration,
  earlier: [DroppedFeature],
  later: [DroppedFeature],
) {
  require is_well_founded(a, b, earlier)
  require every feature in later {
    a.features.has(feature.name)
      and b.features.has(feature.name)
      and is_needed_for(a, b, feature.name, feature.lacks)
      and (is_mismatch(a, b, feature.lacks) or is_listed(earlier, feature.lacks))
  }

  claim is_well_founded(a, b, earlier + later)
}

// An entry that points to no earlier one is a mismatch, and that's where `root_cause` stops.
proof fn finds_root(a: Declaration, b: Declaration, proposal: Proposal, name: Text, lacks: Topic) {
  require is_well_founded(a, b, proposal.dropped) and is_needed_for(a, b, name, lacks)
  require is_mismatch(a, b, lacks) or is_listed(proposal.dropped, lacks)
  claim is_mismatch(a, b, root_cause(proposal.dropped, lacks))
  claim is_needed_for(a, b, name, root_cause(proposal.dropped, lacks))
}
