// What it means for a failure to say that it lacks something that a person could go and change,
// and why it does. None of this is compiled.
import ../choice { has_need, names_choice_conflict }
import ../declaration { Declaration }
import ../dropped { DroppedFeature, is_listed, root_cause }
import ../message { Proposal }
import ../offer { Counter, Offer, counter_terms, is_lacking }
import ../reason { MissingFeature, Reason, UnusableChoice }
import ../role { Role }
import ../terms { Terms, Topic }
import ./conflict { has_shared_limits, is_true_conflict }
import ./preference { lists_contenders }

// Whether what a reason says is lacking, if anything, is at the root of why the two sides failed.
pub spec fn names_root_cause(reason: Reason, own: Declaration, peer: Declaration) -> Bool {
  opaque
  match reason {
    :missing_feature(missing) => is_root_cause(own, peer, missing.name, missing.lacks)
    :unusable_choice(unusable) => is_root_cause_of_value(own, peer, unusable)
    else => true
  }
}

// Whether `lacks` is at the root of why two sides can't have this feature.
pub spec fn is_root_cause(a: Declaration, b: Declaration, name: Text, lacks: Topic) -> Bool {
  is_mismatch(a, b, lacks)
    and if a.features.has(name) and b.features.has(name) {
      leads_to(a, b, :feature(name), lacks)
    } else {
      lacks == :feature(name)
    }
}

// Whether what a value lacks is at the root of why two sides can't use it.
pub spec fn is_root_cause_of_value(
  a: Declaration,
  b: Declaration,
  unusable: UnusableChoice,
) -> Bool {
  is_mismatch(a, b, unusable.lacks) and any need: Topic {
    (value_needs(a, unusable, need) or value_needs(b, unusable, need))
      and leads_to(a, b, need, unusable.lacks)
  }
}

spec fn value_needs(own: Declaration, unusable: UnusableChoice, need: Topic) -> Bool {
  own.choices.get(unusable.name) is some(choice) and has_need(choice.values, unusable.value, need)
}

// Whether `root` is `need` or one of its prerequisites, however indirect, by either side's needs or
// a mix of both. Those are just what any terms have if they have `need` and meet all needs.
spec fn leads_to(a: Declaration, b: Declaration, need: Topic, root: Topic) -> Bool {
  every terms: Terms {
    if a.has_needs_met_by(terms) and b.has_needs_met_by(terms) and terms.includes(need) {
      terms.includes(root)
    }
  }
}

// Whether only one side declares this, or it's a limit whose ranges don't meet.
spec fn is_mismatch(a: Declaration, b: Declaration, topic: Topic) -> Bool {
  match topic {
    :version | :choice(_) => false
    :feature(name) => a.features.has(name) != b.features.has(name)
    :limit(name) => if a.limits.get(name) is some(ours) and b.limits.get(name) is some(theirs) {
      ours.max < theirs.min or theirs.max < ours.min
    } else {
      a.limits.has(name) != b.limits.has(name)
    }
  }
}

// Whether a list has each shared feature that's been left out, and each entry leads to a mismatch,
// either at once or through earlier entries.
pub spec fn explains(
  a: Declaration,
  b: Declaration,
  dropped: [DroppedFeature],
  offered: Terms,
) -> Bool {
  opaque
  is_well_founded(a, b, dropped) and every name, _ in a.features {
    if b.features.has(name) {
      offered.features.has(name) or is_listed(dropped, :feature(name))
    }
  }
}

spec fn is_well_founded(a: Declaration, b: Declaration, dropped: [DroppedFeature]) -> Bool {
  every at, feature in dropped {
    a.features.has(feature.name)
      and b.features.has(feature.name)
      and leads_to(a, b, :feature(feature.name), feature.lacks)
      and (is_mismatch(a, b, feature.lacks) or is_listed(dropped[..at], feature.lacks))
  }
}

// A side that counters a proposal explains what it drops, and one that gives up finds the root.
pub proof fn traces_causes(own: Declaration, peer: Declaration, proposal: Proposal) {
  spec offer = proposal.offer

  require offer.is_from(peer) and peer.is_satisfied_by(offer.terms)
  require has_shared_limits(own, peer, offer.terms)
  require explains(peer, own, proposal.dropped, offer.terms)

  claim if counter_terms(own, offer) returns counter {
    explains(own, peer, proposal.dropped + counter.dropped, counter.terms)
  }

  claim if counter_terms(own, offer) fails :missing_feature(missing) {
    reason = Reason.missing_feature(MissingFeature {
      ..missing,
      lacks: root_cause(proposal.dropped, missing.lacks),
    })

    names_root_cause(reason, own, peer)
      and if is_true_conflict(:missing_feature(missing), own, peer) {
        is_true_conflict(reason, own, peer)
      }
  }

  // What this side misses is either a mismatch, or a shared feature that the peer has listed.
  prove is_well_founded(own, peer, proposal.dropped)
  prove every name: Text {
    every lacks: Topic {
      if is_lacking(own, offer, name, lacks) {
        leads_to(own, peer, :feature(name), lacks)
          and (is_mismatch(own, peer, lacks) or is_listed(proposal.dropped, lacks))
      }
    }
  }

  if counter_terms(own, offer) returns counter {
    stays_well_founded(own, peer, proposal.dropped, counter.dropped)
  }

  if counter_terms(own, offer) fails :missing_feature(missing) {
    finds_root(own, peer, proposal, missing.name, missing.lacks)
  }
}

// A side's own entries only point to those that it was sent.
proof fn stays_well_founded(
  a: Declaration,
  b: Declaration,
  earlier: [DroppedFeature],
  later: [DroppedFeature],
) {
  require is_well_founded(a, b, earlier)
  require every feature in later {
    a.features.has(feature.name)
      and b.features.has(feature.name)
      and leads_to(a, b, :feature(feature.name), feature.lacks)
      and (is_mismatch(a, b, feature.lacks) or is_listed(earlier, feature.lacks))
  }

  claim is_well_founded(a, b, earlier + later)
}

// An entry that points to no earlier one is a mismatch, and that's where `root_cause` stops.
proof fn finds_root(a: Declaration, b: Declaration, proposal: Proposal, name: Text, lacks: Topic) {
  require is_well_founded(a, b, proposal.dropped) and leads_to(a, b, :feature(name), lacks)
  require is_mismatch(a, b, lacks) or is_listed(proposal.dropped, lacks)
  claim is_mismatch(a, b, root_cause(proposal.dropped, lacks))
  claim leads_to(a, b, :feature(name), root_cause(proposal.dropped, lacks))
}

// A side that gives up over a value finds the root too, through its own list and then the peer's.
pub proof fn traces_value(
  own: Declaration,
  peer: Declaration,
  peer_role: Role,
  proposal: Proposal,
  counter: Counter,
  found: UnusableChoice,
) {
  spec offer = proposal.offer
  spec nearer = root_cause(counter.dropped, found.lacks)
  spec root = root_cause(proposal.dropped, nearer)

  require offer.is_from(peer)
    and lists_contenders(offer, peer_role, peer, own)
    and peer.is_satisfied_by(offer.terms)
  require has_shared_limits(own, peer, offer.terms) and has_shared_limits(own, peer, counter.terms)
  require explains(peer, own, proposal.dropped, offer.terms)
  require counter_terms(own, offer) returns made and identical(made, counter)
  require names_choice_conflict(own, offer, counter.terms, :unusable_choice(found))

  claim names_root_cause(:unusable_choice(UnusableChoice { ..found, lacks: root }), own, peer)

  prove is_well_founded(own, peer, proposal.dropped)
  prove value_needs(own, found, found.lacks) or value_needs(peer, found, found.lacks)
  prove not counter.terms.includes(found.lacks)
  prove match found.lacks {
    :version | :choice(_) => false
    :feature(name) => own.features.has(name) or peer.features.has(name)
    :limit(name) => own.limits.has(name) or peer.limits.has(name)
  }

  prove is_mismatch(own, peer, found.lacks)
    or is_listed(counter.dropped, found.lacks)
    or is_listed(proposal.dropped, found.lacks)
  prove every feature in counter.dropped {
    leads_to(own, peer, :feature(feature.name), feature.lacks)
      and (is_mismatch(own, peer, feature.lacks) or is_listed(proposal.dropped, feature.lacks))
  }

  // This side's own list leads to a mismatch, or to where the peer's list takes over.
  prove is_mismatch(own, peer, nearer) or is_listed(proposal.dropped, nearer)
  prove is_mismatch(own, peer, root)
  follows_needs(own, peer, counter.dropped, found.lacks)
  follows_needs(own, peer, proposal.dropped, nearer)
}

proof fn follows_needs(a: Declaration, b: Declaration, dropped: [DroppedFeature], need: Topic) {
  require every feature in dropped { leads_to(a, b, :feature(feature.name), feature.lacks) }
  claim leads_to(a, b, need, root_cause(dropped, need))
}
