// Whole handshakes in which a side insists on its own order for a choice.
import handshake { Choice, Declaration, Feature, Negotiation, Outcome, Role, Terms }
import ./helpers { chosen, failure_of, having, insisting, meet, one_of, proposing, value }
import ./before_insisting

fn poor_list() -> Choice { one_of("cipher", ["3des", "aes128", "aes256"]) }

fn good_list() -> Choice { one_of("cipher", ["aes256", "chacha", "aes128", "3des"]) }

fn client() -> Declaration { having([poor_list()]) }

fn server() -> Declaration { having([insisting(good_list())]) }

test "a responder's order counts if it insists" {
  expect meet(client(), server()) == (:agreed(chosen("cipher", "aes256")), 2)
  expect meet(client(), having([good_list()])) == (:agreed(chosen("cipher", "3des")), 1)
}

test "the side that insists gets its way, whichever initiates" {
  (a, b) = (having([insisting(poor_list())]), having([good_list()]))
  expect meet(a, b) == (:agreed(chosen("cipher", "3des")), 1)
  expect meet(b, a) == (:agreed(chosen("cipher", "3des")), 2)
}

test "if both insist, it's the initiator's order that counts" {
  stubborn = having([insisting(poor_list())])
  expect meet(stubborn, server()) == (:agreed(chosen("cipher", "3des")), 1)
  expect meet(server(), stubborn) == (:agreed(chosen("cipher", "aes256")), 1)

  // That goes for a counterproposal too.
  dated = having([insisting(one_of("cipher", ["des", "3des", "aes256"]))])
  expect meet(dated, server()) == (:agreed(chosen("cipher", "3des")), 2)
  expect meet(having([insisting(one_of("cipher", ["chacha", "aes256", "3des"]))]), dated)
    == (:agreed(chosen("cipher", "aes256")), 2)
}

test "an opening that has the best value is accepted" {
  expect meet(having([one_of("cipher", ["aes256", "3des"])]), server())
    == (:agreed(chosen("cipher", "aes256")), 1)
}

test "another choice still goes by the initiator's order" {
  a = having([poor_list(), one_of("compression", ["zstd", "gzip"])])
  b = having([insisting(good_list()), one_of("compression", ["gzip", "zstd"])])
  choices: Map<Text, Text> = Map.of_pairs([("cipher", "aes256"), ("compression", "zstd")])
  expect meet(a, b) == (:agreed(Terms { version: 1, choices }), 2)
}

fn accelerated() -> Choice {
  values = [value("aes256", ["hardware"]), value("aes128"), value("3des")]
  insisting(Choice { name: "cipher", values })
}

test "a value that's insisted on still has to have what it needs" {
  b = having([accelerated()], ["hardware"])
  expect meet(client(), b) == (:agreed(chosen("cipher", "aes128")), 2)
  expect meet(having([poor_list()], ["hardware"]), b)
    == (:agreed(chosen("cipher", "aes256", ["hardware"])), 2)
}

test "with no shared value, a required choice fails as before, and an optional one is left out" {
  reason = `it needs cipher to be one of ["aes256", "chacha", "aes128", "3des"], `
    + `but was offered ["des"]`
  expect failure_of(having([one_of("cipher", ["des"])]), server())
    == ("the responder gave up: {reason}", 1)

  relaxed = having([Choice { ..insisting(good_list()), is_required: false }])
  expect meet(having([one_of("cipher", ["des"], is_required: false)]), relaxed)
    == (:agreed(Terms { version: 1 }), 2)
  expect meet(client(), relaxed) == (:agreed(chosen("cipher", "aes256")), 2)
}

test "the last value still satisfies a side that insists, and is agreed if it's the only one" {
  expect server().allows(chosen("cipher", "3des"))
  expect meet(having([one_of("cipher", ["3des"])]), server())
    == (:agreed(chosen("cipher", "3des")), 1)
}

test "a side with no round left to insist in fails, and doesn't settle for less" {
  hasty = Declaration.new([1], max_rounds: 1, choices: [poor_list()])
  expect failure_of(hasty, server())
    == ("the responder gave up: max_rounds is 1, which didn't settle the choice cipher", 1)
}

// Does what `meet` does, with the release from before insisting in the other role.
pub fn meet_before_insisting(own: Declaration, role: Role, theirs: Declaration) -> (Outcome, Int) {
  var (side, opening) = Negotiation.initiate(own)
  var (peer, line) = before_insisting.Negotiation.initiate(theirs)
  var rounds = 0
  if role is :initiator {
    peer = before_insisting.Negotiation.respond(theirs)
    line = peer.receive_json(opening.to_json()) else panic("there's no reply")
    rounds += 1
  } else {
    side = Negotiation.respond(own)
  }

  loop {
    line = side.receive_json(line) else break
    rounds += 1
    line = peer.receive_json(line) else break
    rounds += 1
  }

  expect side.outcome == peer.outcome
  (side.outcome, rounds)
}

test "the release from before insisting gives way, whichever side initiates" {
  agreed = Outcome.agreed(chosen("cipher", "aes256"))
  expect meet_before_insisting(server(), :responder, client()) == (agreed, 2)
  expect meet_before_insisting(server(), :initiator, client()) == (agreed, 1)
}

// It has to drop "resume" in the third round, if its peer has no "streams".
fn resuming_client(max_rounds: Int) -> Declaration {
  features = [
    Feature { name: "hardware" },
    Feature { name: "streams" },
    Feature { name: "resume", needs: ["streams"] },
  ]
  Declaration.new([1], features, [], max_rounds, [poor_list()])
}

test "if that release picks by its own order again in a later round, it's countered again" {
  own = having([accelerated()], ["hardware", "resume"])
  agreed = Outcome.agreed(chosen("cipher", "aes256", ["hardware"]))
  expect meet_before_insisting(own, :responder, resuming_client(4)) == (agreed, 4)
  expect meet(resuming_client(3), own) == (agreed, 3)

  // They share two features, so three rounds were never said to be enough.
  expect meet_before_insisting(own, :responder, resuming_client(3)).0 is :failed(failure)
    and "{failure}"
      == "the responder gave up: max_rounds is 3, which didn't settle the choice cipher"
}

test "that release needs no more rounds than it was told are enough" {
  // They share one feature, which allows for three rounds.
  own = having([insisting(good_list())], ["resume"])
  expect meet_before_insisting(own, :responder, resuming_client(3))
    == (:agreed(chosen("cipher", "aes256")), 3)

  // It still has a value to fall back on, when it drops what the best one needs.
  values = [value("aes256", ["resume"]), value("chacha"), value("aes128"), value("3des")]
  needy = having([insisting(Choice { name: "cipher", values })], ["resume"])
  expect meet_before_insisting(needy, :responder, resuming_client(3))
    == (:agreed(chosen("cipher", "aes128")), 3)
}

// The rest are about peers that aren't this package.

test "insisting changes nothing else in terms that would have been accepted" {
  choices = [
    one_of("compression", ["zstd", "gzip"]),
    one_of("mac", ["sha"], is_required: false),
    one_of("unlisted", ["a"]),
  ]

  features = [Feature { name: "zip" }]
  own = Declaration.new([1, 2], features, choices: [insisting(good_list())] + choices)
  peer = Declaration.new([1, 2], features, choices: [poor_list(), choices[0], choices[1]])
  var terms = Terms {
    version: 1,
    choices: Map.of_pairs([("cipher", "3des"), ("compression", "gzip"), ("unlisted", "a")]),
  }

  var side = Negotiation.respond(own)
  expect side.receive(proposing(1, peer, terms)) is some(:propose(_))
  terms.choices["cipher"] = "aes256"
  expect side.proposed == terms
}

test "an optional choice that's insisted on is put back, if a value would work" {
  var side = Negotiation.respond(having([Choice { ..insisting(good_list()), is_required: false }]))
  expect side.receive(proposing(1, client(), Terms { version: 1 })) is some(:propose(_))
  expect side.proposed == chosen("cipher", "aes256")
}

test "a value is accepted if the peer lists no better one, even if it doesn't list that" {
  peer = each(having([one_of("cipher", ["3des"])]), having([]))
  var side = Negotiation.respond(server())
  expect side.receive(proposing(1, peer, chosen("cipher", "aes128")))
    == :accept(chosen("cipher", "aes128"))
}

test "an initiator insists too, and a peer that won't give way is in a circle" {
  peer = each(client(), having([insisting(poor_list())]))
  var (side, _) = Negotiation.initiate(server())
  expect side.receive(proposing(2, peer, chosen("cipher", "3des"))) is some(:propose(_))
  expect side.proposed == chosen("cipher", "aes256")

  expect side.receive(proposing(4, peer, chosen("cipher", "3des"))) is some(:reject(reason))
    and "{reason}" == "the haggling went in a circle over the choice cipher"
}
