// Compares whole handshakes between drawn sides with the slow model.
import handshake { Choice, ChoiceValue, Feature }
import ./helpers { outcome_of }
import ./model { Side, best_terms, is_true }
import ./plans { InsistentPlan, Plan, PlanWithChoices, pairs_of, side_of }

fn expect_best(initiator: Side, responder: Side) {
  outcome = outcome_of(initiator.declare(), responder.declare())
  if best_terms(initiator, responder) is some(best) {
    expect outcome == :agreed(best)
    expect handshake.negotiate(initiator.declare(), responder.declare()) == best
    return
  }

  :failed(failure) = outcome else panic("they agreed on terms that don't suit them both")
  expect handshake.negotiate(initiator.declare(), responder.declare()) fails failure
  if failure.rejected_by is :initiator {
    expect is_true(failure.reason, initiator, responder)
  } else {
    expect is_true(failure.reason, responder, initiator)
  }
}

test "the sides find the best terms, or a true reason that there are none" (
  first: Plan,
  second: Plan,
) {
  expect_best(side_of(first), side_of(second))
}

// Most random pairs conflict at once, so this one has them haggle for longer.
test "they do so when one of them requires nothing" (first: Plan, second: Plan) {
  easy = Side { ..side_of(first).relaxed(), versions: [0, 1, 2, 3] }
  expect_best(easy, side_of(second))
  expect_best(side_of(second), easy)
  expect_best(easy, side_of(second).relaxed())
}

// Each of a side's features in turn as the only thing that it requires, so that the handshake goes
// on until that one is dropped.
fn with_one_requirement(side: Side) -> List<Side> {
  side.features.map(chosen => Side {
    ..side.relaxed(),
    features: side.features.map(each => Feature { ..each, is_required: each.name == chosen.name }),
  })
}

test "a required feature's failure names its root cause, whichever side drops it" (
  first: Plan,
  second: Plan,
) {
  peer = side_of(second).relaxed()
  for own in with_one_requirement(side_of(first)) {
    expect_best(own, peer)
    expect_best(peer, own)
  }
}

test "the sides find the best values too, or a true reason that there are none" (
  first: PlanWithChoices,
  second: PlanWithChoices,
) {
  for (a, b) in pairs_of(first.side(), second.side()) { expect_best(a, b) }
}

test "a required choice's failure names its root cause, whichever side drops that" (
  first: Plan,
  second: Plan,
) {
  (own, peer) = (side_of(first).relaxed(), side_of(second).relaxed())
  is_required = each(true, false)
  for feature in own.features {
    needy = ChoiceValue { name: "v", needs: [feature.name] }
    a = Side { ..own, choices: [Choice { name: "a", values: [needy], is_required }] }
    plain = Choice { name: "a", values: [ChoiceValue { name: "v" }], is_required: not is_required }
    b = Side { ..peer, choices: [plain] }
    expect_best(a, b)
    expect_best(b, a)
  }
}

test "the sides find the best values when either of them insists, or both do" (
  first: InsistentPlan,
  second: InsistentPlan,
) {
  for (a, b) in pairs_of(first.side(), second.side()) { expect_best(a, b) }
}
