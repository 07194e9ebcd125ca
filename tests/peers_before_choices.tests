// Handshakes between this release and the one from before choices.
import handshake {
  Choice, ChoiceValue, Declaration, Failure, Feature, Message, Negotiation, Outcome, Reason, Role,
  Terms,
}
import ./before_choices
import ./helpers { meet_before_choices, outcome_of }
import ./model { Side }
import ./plans { InsistentPlan, Plan, PlanWithChoices, pairs_of, side_of }

fn compressing(is_required: Bool, max_rounds: Int = 16) -> Declaration {
  values: List<ChoiceValue> = [ChoiceValue { name: "zstd" }, ChoiceValue { name: "gzip" }]
  choices = [Choice { name: "compression", values, is_required }]
  Declaration.new([1], [Feature { name: "checksums" }], [], max_rounds, choices)
}

fn deployed() -> before_choices.Declaration { before_choices.declare(compressing(false)) }

test "an optional choice is left out, whichever side initiates" {
  features: Set<Text> = Set.of(["checksums"])
  expect meet_before_choices(compressing(is_required: false), each(Role.all), deployed())
    == (
      :agreed(Terms { version: 1, features }),
      :agreed(before_choices.Terms { version: 1, features }),
    )
}

test "a required choice fails both sides, and the peer is told its name" {
  role = each(Role.all)
  (ours, theirs) = meet_before_choices(compressing(is_required: true), role, deployed())
  expect ours is :failed(failure)
    and "{failure}"
      == "the {role.name} gave up: it requires the choice compression, which wasn't offered"

  name = "$choice:compression"
  expect theirs is :failed(failure)
    and failure.rejected_by.name == role.name
    and failure.reason
      == :missing_feature(before_choices.MissingFeature { name, lacks: :feature(name) })
}

test "a choice that the peer has no round left to drop is disputed as a choice" {
  (ours, theirs) =
    meet_before_choices(compressing(each(true, false), max_rounds: 1), :initiator, deployed())
  expect ours is :failed(failure)
    and "{failure.reason}" == "max_rounds is 1, which didn't settle the choice compression"
  expect theirs is :failed(before_choices.Failure { reason: :out_of_rounds(ended), .. })
    and ended.disputed == [:feature("$choice:compression")]
}

test "a reserved name that the peer opens with is dropped like any unknown feature" {
  name = each("$choice:compression", "$choice", "$choicechecksums")
  var theirs = deployed()
  theirs.features = Map.of_pairs([(name, Feature { name })])
  expect meet_before_choices(compressing(is_required: false), :responder, theirs)
    == (:agreed(Terms { version: 1 }), :agreed(before_choices.Terms { version: 1 }))
}

test "the release from before choices can read any rejection" (reason: Reason) {
  // What's lacking is never a choice, since nothing can need one.
  if reason is :missing_feature(missing) and missing.lacks is :choice(_) { return }
  expect before_choices.read_message(Message.reject(reason).to_json()) is :reject(_)
}

// Has both releases play both sides, and checks that they send the same lines.
fn expect_lines_from_before_choices(initiator: Side, responder: Side, max_rounds: Int) {
  var (speaker, opening) = Negotiation.initiate(initiator.declare(max_rounds))
  var (deployed_speaker, deployed_opening) =
    before_choices.Negotiation.initiate(before_choices.declare(initiator.declare(max_rounds)))
  var listener = Negotiation.respond(responder.declare())
  var deployed_listener =
    before_choices.Negotiation.respond(before_choices.declare(responder.declare()))
  var line = opening.to_json()
  expect line == deployed_opening.to_json()
  loop {
    reply = listener.receive_json(line)
    expect reply == deployed_listener.receive_json(line)
    line = reply else break
    swap(edit speaker, edit listener)
    swap(edit deployed_speaker, edit deployed_listener)
  }
}

test "sides without choices send just the lines that the release from before choices does" (
  first: Plan,
  second: Plan,
) {
  max_rounds = each(1, 2, 16)
  expect_lines_from_before_choices(side_of(first), side_of(second), max_rounds)
  expect_lines_from_before_choices(side_of(first).relaxed(), side_of(second).relaxed(), max_rounds)
}

// The release from before choices lists a disputed choice among its features, and not last.
fn in_order(take outcome: Outcome) -> Outcome {
  if edit outcome is :failed(Failure { reason: :out_of_rounds(ended), .. }) {
    ended.disputed.sort_by(topic => topic is :choice(_))
  }

  outcome
}

fn expect_ends_as_with_no_choices(own: Declaration, peer: Declaration) {
  role = each(Role.all)
  (ours, theirs) = meet_before_choices(own, role, before_choices.declare(peer))
  with_this_release = if role is :initiator { outcome_of(own, peer) } else { outcome_of(peer, own) }
  expect in_order(ours) == in_order(with_this_release)
  if ours is :agreed(Terms { version, features, limits, choices }) {
    expect choices.is_empty()
      and theirs == :agreed(before_choices.Terms { version, features, limits })
  } else {
    expect theirs is :failed(failure) and failure.reason is not :malformed(_)
  }
}

test "the release from before choices counts as a side with none, and both agree or both fail" (
  first: PlanWithChoices,
  second: Plan,
) {
  (ours, theirs) = each(pairs_of(first.side(), side_of(second)))
  expect_ends_as_with_no_choices(ours.declare(), theirs.declare(each(1, 2, 16)))
}

test "the release from before choices counts as a side with none for one that insists too" (
  first: InsistentPlan,
  second: Plan,
) {
  (own, peer) = (first.side(), side_of(second).relaxed())
  expect_ends_as_with_no_choices(
    each(own.choosy(), own.relaxed()).declare(),
    peer.declare(each(1, 16)),
  )
}
