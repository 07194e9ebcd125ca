// How many rounds a handshake takes, and what happens when fewer are allowed.
import handshake { Declaration, Failure, Feature, Limit, Terms }
import ./helpers { failure_of, meet, optional, outcome_of, rounds_of, with_features }
import ./model { Side, shared_option_count }
import ./plans { Plan, PlanWithChoices, Small, side_of }

test "two rounds settle the highest shared version, and the value nearest to the initiator's wish" {
  a = Declaration.new([3, 1, 2], limits: [Limit { name: "size", min: 1, max: 100, preferred: 50 }])
  b = Declaration.new([2, 4, 1], limits: [Limit { name: "size", min: 60, max: 200, preferred: 80 }])
  expect meet(a, b) == (:agreed(Terms { version: 2, limits: Map.of_pairs([("size", 60)]) }), 2)
  expect meet(b, a) == (:agreed(Terms { version: 2, limits: Map.of_pairs([("size", 80)]) }), 2)
}

test "fewer rounds change nothing but a handshake that needed more" (
  first: Plan,
  second: Plan,
  ours: Small,
  theirs: Small,
) {
  (initiator, responder) = (side_of(first).relaxed(), side_of(second).relaxed())
  (full, full_rounds) = meet(initiator.declare(), responder.declare())
  (short, short_rounds) = meet(initiator.declare(ours + 1), responder.declare(theirs + 1))
  max_rounds = min(ours, theirs) + 1
  if full_rounds <= max_rounds {
    expect (short, short_rounds) == (full, full_rounds)
  } else {
    expect short_rounds == max_rounds
    expect short is :failed(Failure { reason: :out_of_rounds(ended), .. })
      and ended.max_rounds == max_rounds
      and not ended.disputed.is_empty()
  }
}

test "sides that disagree about prerequisites use a round for each disagreement" {
  // Each feature needs the one before it, but the sides take turns to know that.
  var first = Side { versions: [1], features: [Feature { name: "0" }] }
  var second = Side { versions: [1] }
  for n in 1..12 {
    plain = Feature { name: "{n}" }
    chained = Feature { ..plain, needs: ["{n - 1}"] }
    first.features.push(if n % 2 == 1 { chained } else { plain })
    second.features.push(if n % 2 == 1 { plain } else { chained })
  }

  expect meet(first.declare(), second.declare()) == (:agreed(Terms { version: 1 }), 13)

  // They share 11 features, so the proved number of rounds can't be lowered.
  expect handshake.negotiate(first.declare(13), second.declare()) == Terms { version: 1 }
  expect outcome_of(first.declare(), second.declare(12))
    is :failed(Failure { reason: :out_of_rounds(_), .. })
}

// A side with these numbered features, where every second one needs the one before it.
fn chain(first: Int, last: Int) -> Declaration {
  var features = List<Feature>()
  for n in first..=last {
    features.push(optional("f{n}", if (n - first) % 2 == 1 { ["f{n - 1}"] } else { [] }))
  }

  with_features(features)
}

test "the default rounds are enough for 14 shared features, and may not be for 15" {
  expect meet(chain(0, 14), chain(1, 14)) == (:agreed(Terms { version: 1 }), 16)
  expect failure_of(chain(0, 15), chain(1, 15))
    == ("the initiator gave up: max_rounds is 16, which didn't settle the feature f15", 16)
}

test "two rounds are enough, plus one for each option that the sides share" (
  first: Plan,
  second: Plan,
) {
  (initiator, responder) = (side_of(first).relaxed(), side_of(second).relaxed())
  common = shared_option_count(initiator, responder)
  expect rounds_of(initiator.declare(), responder.declare()) <= 2 + common
}

test "two rounds are enough if shared features have the same prerequisites" (
  first: Plan,
  second: Plan,
  keep: [Bool; 4],
) {
  whole = side_of(first).relaxed()
  var subset = Side { versions: [0], limits: side_of(second).relaxed().limits }
  for at, feature in whole.features {
    is_supported = feature.needs.all(need => subset.features.any(each => each.name == need))
      and feature.needs_limits.all(need => subset.limits.any(each => each.name == need))

    if keep[at] and is_supported { subset.features.push(feature) }
  }

  expect rounds_of(whole.declare(), subset.declare()) <= 2
  expect rounds_of(subset.declare(), whole.declare()) <= 2
}

test "choices add no round, except to counter an opening" (
  first: PlanWithChoices,
  second: PlanWithChoices,
) {
  (a, b) = (first.side().choosy(), second.side().choosy())
  plain = rounds_of(Side { ..a, choices: [] }.declare(), Side { ..b, choices: [] }.declare())
  expect rounds_of(a.declare(), b.declare()) <= max(plain, 2)
}
