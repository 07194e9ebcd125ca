// Handshakes between this release and the one from before insisting.
import handshake { Choice, Declaration, Failure, Feature, Negotiation, Outcome, Role, Terms }
import ./before_insisting
import ./helpers {
  accelerated, chosen, good_list, having, insistent_server, insisting, meet, outcome_of,
  poor_client, poor_list, value,
}
import ./model { Side, shared_option_count }
import ./plans { HagglePlan, InsistentPlan, PlanWithChoices, pairs_of }

// Does what `meet` does, with the release from before insisting in the other role.
fn meet_before_insisting(own: Declaration, role: Role, theirs: Declaration) -> (Outcome, Int) {
  var (side, opening) = Negotiation.initiate(own)
  var (peer, line) = before_insisting.Negotiation.initiate(theirs)
  var rounds = 0
  if role is :initiator {
    peer = before_insisting.Negotiation.respond(theirs)
    line = peer.receive_json(opening.to_json()) else panic("there's no reply")
    rounds += 1
  } else {
    side = Negotiation.respond(own)
  }

  loop {
    line = side.receive_json(line) else break
    rounds += 1
    line = peer.receive_json(line) else break
    rounds += 1
  }

  expect side.outcome == peer.outcome
  (side.outcome, rounds)
}

test "the release from before insisting gives way, whichever side initiates" {
  agreed = Outcome.agreed(chosen("cipher", "aes256"))
  expect meet_before_insisting(insistent_server(), :responder, poor_client()) == (agreed, 2)
  expect meet_before_insisting(insistent_server(), :initiator, poor_client()) == (agreed, 1)
}

// It has to drop "resume" in the third round, if its peer has no "streams".
fn resuming_client(max_rounds: Int) -> Declaration {
  features = [
    Feature { name: "hardware" },
    Feature { name: "streams" },
    Feature { name: "resume", needs: ["streams"] },
  ]
  Declaration.new([1], features, [], max_rounds, [poor_list()])
}

test "if that release picks by its own order again in a later round, it's countered again" {
  own = having([accelerated()], ["hardware", "resume"])
  agreed = Outcome.agreed(chosen("cipher", "aes256", ["hardware"]))
  expect meet_before_insisting(own, :responder, resuming_client(4)) == (agreed, 4)
  expect meet(resuming_client(3), own) == (agreed, 3)

  // They share two features, so three rounds were never said to be enough.
  expect meet_before_insisting(own, :responder, resuming_client(3)).0 is :failed(failure)
    and "{failure}"
      == "the responder gave up: max_rounds is 3, which didn't settle the choice cipher"
}

test "that release needs no more rounds than it was told are enough" {
  // They share one feature, which allows for three rounds.
  own = having([insisting(good_list())], ["resume"])
  expect meet_before_insisting(own, :responder, resuming_client(3))
    == (:agreed(chosen("cipher", "aes256")), 3)

  // It still has a value to fall back on, when it drops what the best one needs.
  values = [value("aes256", ["resume"]), value("chacha"), value("aes128"), value("3des")]
  needy = having([insisting(Choice { name: "cipher", values })], ["resume"])
  expect meet_before_insisting(needy, :responder, resuming_client(3))
    == (:agreed(chosen("cipher", "aes128")), 3)
}

// Has this release and the one from before insisting play both sides, and checks that they send the
// same lines.
fn expect_lines_from_before_insisting(initiator: Declaration, responder: Declaration) {
  var (speaker, opening) = Negotiation.initiate(initiator)
  var (deployed_speaker, line) = before_insisting.Negotiation.initiate(initiator)
  var listener = Negotiation.respond(responder)
  var deployed_listener = before_insisting.Negotiation.respond(responder)
  expect line == opening.to_json()
  loop {
    reply = listener.receive_json(line)
    expect reply == deployed_listener.receive_json(line)
    expect listener.outcome == deployed_listener.outcome
    line = reply else break
    swap(edit speaker, edit listener)
    swap(edit deployed_speaker, edit deployed_listener)
  }
}

test "sides with ordinary lists send just the lines that the release from before insisting does" (
  first: PlanWithChoices,
  second: PlanWithChoices,
) {
  (ours, theirs) = each(pairs_of(first.side(), second.side()))
  expect_lines_from_before_insisting(ours.declare(each(1, 2, 16)), theirs.declare())
}

// The peer allows only the rounds that README.md says are enough.
fn expect_ends_as_with_ordinary_list(own: Side, peer: Side) {
  (ours, theirs) = (own.declare(), peer.declare(2 + shared_option_count(own, peer)))
  expect meet_before_insisting(ours, :initiator, theirs).0 == outcome_of(ours, theirs)
  expect meet_before_insisting(ours, :responder, theirs).0 == outcome_of(theirs, ours)
}

test "the release from before insisting ends as this one does with an ordinary list" (
  first: InsistentPlan,
  second: PlanWithChoices,
) {
  for (own, peer) in pairs_of(first.side(), second.side()) {
    expect_ends_as_with_ordinary_list(own, peer)
  }
}

test "the side that insists gets its best value after a long haggle, with either release" (
  plan: HagglePlan,
) {
  at = each(0, 1)
  (own, peer) = (plan.side(at, true), plan.side(1 - at, false))
  expect_ends_as_with_ordinary_list(own, peer)

  features: Set<Text> = if plan.keeps_feature { Set.of(["link 3"]) } else { Set() }
  kept = Terms { version: 1, features }
  best = own.values_of("cipher").first_where(
    each => own.can_use("cipher", each.name, kept) and peer.can_use("cipher", each.name, kept)
  )

  outcome = outcome_of(peer.declare(), own.declare())
  if best is some(value) {
    expect outcome == :agreed(Terms { ..kept, choices: Map.of_pairs([("cipher", value.name)]) })
  } else {
    expect outcome is :failed(Failure { reason: :unusable_choice(_), .. })
  }
}
