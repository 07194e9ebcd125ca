// Whole handshakes in which a side insists on its own order for a choice.
import handshake { Choice, Declaration, Feature, Negotiation, Terms }
import ./helpers {
  accelerated, chosen, failure_of, good_list, having, insistent_server, insisting, meet, one_of,
  poor_client, poor_list, proposing,
}
import ./plans { InsistentPlan }

test "a responder's order counts if it insists" {
  expect meet(poor_client(), insistent_server()) == (:agreed(chosen("cipher", "aes256")), 2)
  expect meet(poor_client(), having([good_list()])) == (:agreed(chosen("cipher", "3des")), 1)
}

test "the side that insists gets its way, whichever initiates" {
  (a, b) = (having([insisting(poor_list())]), having([good_list()]))
  expect meet(a, b) == (:agreed(chosen("cipher", "3des")), 1)
  expect meet(b, a) == (:agreed(chosen("cipher", "3des")), 2)
}

test "if both insist, it's the initiator's order that counts" {
  stubborn = having([insisting(poor_list())])
  expect meet(stubborn, insistent_server()) == (:agreed(chosen("cipher", "3des")), 1)
  expect meet(insistent_server(), stubborn) == (:agreed(chosen("cipher", "aes256")), 1)

  // That goes for a counterproposal too.
  dated = having([insisting(one_of("cipher", ["des", "3des", "aes256"]))])
  expect meet(dated, insistent_server()) == (:agreed(chosen("cipher", "3des")), 2)
  expect meet(having([insisting(one_of("cipher", ["chacha", "aes256", "3des"]))]), dated)
    == (:agreed(chosen("cipher", "aes256")), 2)
}

test "an opening that has the best value is accepted" {
  expect meet(having([one_of("cipher", ["aes256", "3des"])]), insistent_server())
    == (:agreed(chosen("cipher", "aes256")), 1)
}

test "another choice still goes by the initiator's order" {
  a = having([poor_list(), one_of("compression", ["zstd", "gzip"])])
  b = having([insisting(good_list()), one_of("compression", ["gzip", "zstd"])])
  choices: Map<Text, Text> = Map.of_pairs([("cipher", "aes256"), ("compression", "zstd")])
  expect meet(a, b) == (:agreed(Terms { version: 1, choices }), 2)
}

test "a value that's insisted on still has to have what it needs" {
  b = having([accelerated()], ["hardware"])
  expect meet(poor_client(), b) == (:agreed(chosen("cipher", "aes128")), 2)
  expect meet(having([poor_list()], ["hardware"]), b)
    == (:agreed(chosen("cipher", "aes256", ["hardware"])), 2)
}

test "with no shared value, a required choice fails as before, and an optional one is left out" {
  reason = `it needs cipher to be one of ["aes256", "chacha", "aes128", "3des"], `
    + `but was offered ["des"]`
  expect failure_of(having([one_of("cipher", ["des"])]), insistent_server())
    == ("the responder gave up: {reason}", 1)

  relaxed = having([Choice { ..insisting(good_list()), is_required: false }])
  expect meet(having([one_of("cipher", ["des"], is_required: false)]), relaxed)
    == (:agreed(Terms { version: 1 }), 2)
  expect meet(poor_client(), relaxed) == (:agreed(chosen("cipher", "aes256")), 2)
}

test "the last value still satisfies a side that insists, and is agreed if it's the only one" {
  expect insistent_server().allows(chosen("cipher", "3des"))
  expect meet(having([one_of("cipher", ["3des"])]), insistent_server())
    == (:agreed(chosen("cipher", "3des")), 1)
}

test "a side with no round left to insist in fails, and doesn't settle for less" {
  hasty = Declaration.new([1], max_rounds: 1, choices: [poor_list()])
  expect failure_of(hasty, insistent_server())
    == ("the responder gave up: max_rounds is 1, which didn't settle the choice cipher", 1)
}

test "insisting changes no other term and no reason, and adds no round after the second" (
  first: InsistentPlan,
  second: InsistentPlan,
) {
  (a, b) = (first.side().choosy(), second.side().choosy())
  (insisted, insisted_rounds) = meet(a.declare(), b.declare())
  (plain, plain_rounds) =
    meet(first.plan.side().choosy().declare(), second.plan.side().choosy().declare())
  expect insisted_rounds <= max(plain_rounds, 2)

  var expected = copy plain
  if edit expected is :agreed(terms) and insisted is :agreed(actual) {
    for choice in b.choices {
      if choice.insists_on_order and terms.choices.has(choice.name) {
        terms.choices[choice.name] = actual.choices[choice.name]
      }
    }
  }

  expect insisted == expected
}

// The rest are about peers that aren't this package.

test "insisting changes nothing else in terms that would have been accepted" {
  choices = [
    one_of("compression", ["zstd", "gzip"]),
    one_of("mac", ["sha"], is_required: false),
    one_of("unlisted", ["a"]),
  ]

  features = [Feature { name: "zip" }]
  own = Declaration.new([1, 2], features, choices: [insisting(good_list())] + choices)
  peer = Declaration.new([1, 2], features, choices: [poor_list(), choices[0], choices[1]])
  var terms = Terms {
    version: 1,
    choices: Map.of_pairs([("cipher", "3des"), ("compression", "gzip"), ("unlisted", "a")]),
  }

  var side = Negotiation.respond(own)
  expect side.receive(proposing(1, peer, terms)) is some(:propose(_))
  terms.choices["cipher"] = "aes256"
  expect side.proposed == terms
}

test "an optional choice that's insisted on is put back, if a value would work" {
  var side = Negotiation.respond(having([Choice { ..insisting(good_list()), is_required: false }]))
  expect side.receive(proposing(1, poor_client(), Terms { version: 1 })) is some(:propose(_))
  expect side.proposed == chosen("cipher", "aes256")
}

test "a value is accepted if the peer lists no better one, even if it doesn't list that" {
  peer = each(having([one_of("cipher", ["3des"])]), having([]))
  var side = Negotiation.respond(insistent_server())
  expect side.receive(proposing(1, peer, chosen("cipher", "aes128")))
    == :accept(chosen("cipher", "aes128"))
}

test "an initiator insists too, and a peer that won't give way is in a circle" {
  peer = each(poor_client(), having([insisting(poor_list())]))
  var (side, _) = Negotiation.initiate(insistent_server())
  expect side.receive(proposing(2, peer, chosen("cipher", "3des"))) is some(:propose(_))
  expect side.proposed == chosen("cipher", "aes256")

  expect side.receive(proposing(4, peer, chosen("cipher", "3des"))) is some(:reject(reason))
    and "{reason}" == "the haggling went in a circle over the choice cipher"
}
