// Handshakes between this release and the one from before choices.
import handshake {
  Choice, ChoiceValue, Declaration, Feature, Message, Negotiation, Outcome, Reason, Role, Terms,
}
import ./before_choices

// Runs a handshake over JSON, with this release in the given role. Returns both outcomes.
pub fn meet_before_choices(
  own: Declaration,
  role: Role,
  theirs: before_choices.Declaration,
) -> (Outcome, before_choices.Outcome) {
  var (side, opening) = Negotiation.initiate(own)
  var (peer, deployed_opening) = before_choices.Negotiation.initiate(theirs)
  var line: Text? = deployed_opening.to_json()
  if role is :initiator {
    peer = before_choices.Negotiation.respond(theirs)
    line = peer.receive_json(opening.to_json())
  } else {
    side = Negotiation.respond(own)
  }

  while line is some(sent) { line = peer.receive_json(side.receive_json(sent) else break) }
  (side.outcome, peer.outcome)
}

fn compressing(is_required: Bool, max_rounds: Int = 16) -> Declaration {
  values: List<ChoiceValue> = [ChoiceValue { name: "zstd" }, ChoiceValue { name: "gzip" }]
  choices = [Choice { name: "compression", values, is_required }]
  Declaration.new([1], [Feature { name: "checksums" }], [], max_rounds, choices)
}

fn deployed() -> before_choices.Declaration { before_choices.declare(compressing(false)) }

test "an optional choice is left out, whichever side initiates" {
  features: Set<Text> = Set.of(["checksums"])
  expect meet_before_choices(compressing(is_required: false), each(Role.all), deployed())
    == (
      :agreed(Terms { version: 1, features }),
      :agreed(before_choices.Terms { version: 1, features }),
    )
}

test "a required choice fails both sides, and the peer is told its name" {
  role = each(Role.all)
  (ours, theirs) = meet_before_choices(compressing(is_required: true), role, deployed())
  expect ours is :failed(failure)
    and "{failure}"
      == "the {role.name} gave up: it requires the choice compression, which wasn't offered"

  name = "$choice:compression"
  expect theirs is :failed(failure)
    and failure.rejected_by.name == role.name
    and failure.reason
      == :missing_feature(before_choices.MissingFeature { name, lacks: :feature(name) })
}

test "a choice that the peer has no round left to drop is disputed as a choice" {
  (ours, theirs) =
    meet_before_choices(compressing(each(true, false), max_rounds: 1), :initiator, deployed())
  expect ours is :failed(failure)
    and "{failure.reason}" == "max_rounds is 1, which didn't settle the choice compression"
  expect theirs is :failed(before_choices.Failure { reason: :out_of_rounds(ended), .. })
    and ended.disputed == [:feature("$choice:compression")]
}

test "a reserved name that the peer opens with is dropped like any unknown feature" {
  name = each("$choice:compression", "$choice", "$choicechecksums")
  var theirs = deployed()
  theirs.features = Map.of_pairs([(name, Feature { name })])
  expect meet_before_choices(compressing(is_required: false), :responder, theirs)
    == (:agreed(Terms { version: 1 }), :agreed(before_choices.Terms { version: 1 }))
}

test "the release from before choices can read any rejection" (reason: Reason) {
  // What's lacking is never a choice, since nothing can need one.
  if reason is :missing_feature(missing) and missing.lacks is :choice(_) { return }
  expect before_choices.read_message(Message.reject(reason).to_json()) is :reject(_)
}
