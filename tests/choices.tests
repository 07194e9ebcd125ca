// Whole handshakes between sides that have choices.
import handshake {
  Choice, ChoiceValue, Declaration, Failure, Feature, Limit, Negotiation, Offer, Proposal, Terms,
}
import ./helpers { chosen, failure_of, having, meet, one_of, proposing, value }

test "the initiator's order decides among the shared values" {
  a = having([one_of("compression", ["zstd", "gzip", "none"])])
  b = having([one_of("compression", ["none", "gzip", "brotli"])])
  expect meet(a, b) == (:agreed(chosen("compression", "gzip")), 2)
  expect meet(b, a) == (:agreed(chosen("compression", "none")), 1)
}

fn windowed(min: Int, max: Int) -> Declaration {
  zstd = ChoiceValue { name: "zstd", needs_limits: ["window"] }
  Declaration.new([1], limits: [Limit { name: "window", min, max, is_required: false }], choices: [
    Choice { name: "compression", values: [zstd, value("gzip")] },
  ])
}

test "a value is passed over if a limit that it needs can't be agreed" {
  expect meet(windowed(1, 4), windowed(8, 15)) == (:agreed(chosen("compression", "gzip")), 2)

  zstd = Terms { ..chosen("compression", "zstd"), limits: Map.of_pairs([("window", 4)]) }
  expect meet(windowed(1, 4), windowed(2, 15)) == (:agreed(zstd), 1)
}

test "a value has to have what both sides say it needs, and a feature outlasts a value that loses" {
  ours = [Choice { name: "codec", values: [value("x", ["f"]), value("y"), value("z")] }]
  theirs = [Choice { name: "codec", values: [value("z"), value("y", ["g"]), value("x")] }]
  expect meet(having(ours, ["f"]), having(theirs, ["g"])) == (:agreed(chosen("codec", "z")), 2)
  expect meet(having(ours, ["f", "g"]), having(theirs, ["g"]))
    == (:agreed(chosen("codec", "y", ["g"])), 2)
  expect meet(having(ours, ["f", "g"]), having(theirs, ["f", "g"]))
    == (:agreed(chosen("codec", "x", ["f", "g"])), 1)
}

test "a value is chosen again when a later round drops what it needs" {
  values: List<ChoiceValue> = [value("x", ["f"]), value("y"), value("z")]
  features = [Feature { name: "f", needs: ["g"] }, Feature { name: "g" }]
  a = Declaration.new([1], features, choices: [Choice { name: "codec", values }])
  b = having([one_of("codec", ["z", "y", "x"])], ["f"])
  expect meet(a, b) == (:agreed(chosen("codec", "y")), 3)
}

test "a required choice with no shared value fails, and an optional one is left out" {
  a = having([one_of("cipher", ["aes", "chacha"])])
  b = having([one_of("cipher", ["des"], is_required: false)])
  reason = `it needs cipher to be one of ["aes", "chacha"], but was offered ["des"]`
  expect failure_of(a, b) == ("the initiator gave up: {reason}", 2)
  expect failure_of(b, a) == ("the responder gave up: {reason}", 1)
  expect failure_of(a, having([]))
    == ("the initiator gave up: it requires the choice cipher, which wasn't offered", 2)

  relaxed = having([one_of("cipher", ["aes", "chacha"], is_required: false)])
  expect meet(relaxed, each(b, having([]))) == (:agreed(Terms { version: 1 }), 2)
}

test "what a shared value lacks is followed to its root" {
  a = having([Choice { name: "compression", values: [value("zstd", ["dict"])] }], ["dict"])
  b = Declaration.new(
    [1],
    [Feature { name: "streams" }, Feature { name: "dict", needs: ["streams"] }],
    choices: [one_of("compression", ["zstd"], is_required: false)],
  )

  reason =
    "it requires the choice compression, whose value zstd can't work without the feature streams"
  expect failure_of(a, b) == ("the initiator gave up: {reason}", 2)
  expect failure_of(b, a) == ("the responder gave up: {reason}", 3)
}

test "that goes for a need of the peer's, which this side has only just dropped" {
  a = having([Choice { name: "codec", values: [value("y", ["f"]), value("x", ["f"])] }], ["f"])
  b = Declaration.new(
    [1],
    [Feature { name: "f", needs_limits: ["size"] }],
    [Limit { name: "size", min: 1, max: 2, is_required: false }],
    choices: [one_of("codec", ["w", "x", "y"])],
  )

  reason = "it requires the choice codec, whose value x can't work without the limit size"
  expect failure_of(a, b) == ("the responder gave up: {reason}", 1)
}

test "of several conflicts, a feature is named before a choice, and then the first choice" {
  choices = [one_of("mac", ["a"]), one_of("cipher", ["a"])]
  strict = Declaration.new([1], [Feature { name: "tls", is_required: true }], choices: choices)
  expect handshake.negotiate(having([]), strict) fails Failure { reason: :missing_feature(_), .. }

  // Both come before running out of rounds.
  expect failure_of(Declaration.new([1], max_rounds: 1), having(choices))
    == ("the responder gave up: it requires the choice mac, which wasn't offered", 1)
}

test "a choice is disputed when the rounds run out" {
  a = Declaration.new([1], max_rounds: 1, choices: [one_of("cipher", ["aes", "des"], false)])
  expect failure_of(a, each(having([one_of("cipher", ["des"])]), having([])))
    == ("the responder gave up: max_rounds is 1, which didn't settle the choice cipher", 1)
}

test "terms have to have each required choice, with a declared value that has what it needs" {
  a = windowed(1, 4)
  expect a.allows(chosen("compression", "gzip"))

  terms = each(
    chosen("compression", "zstd"),
    chosen("compression", "lzma"),
    Terms { version: 1 },
    Terms { version: 1, choices: Map.of_pairs([("compression", "gzip"), ("cipher", "aes")]) },
  )

  expect not a.allows(terms)
  var side = Negotiation.respond(a)
  expect side.receive(proposing(1, a, terms)) == proposing(2, a, chosen("compression", "gzip"))
  expect side.receive(proposing(3, a, terms)) is some(:reject(:circular(_)))
}

test "a choice that has no list of values in the offer wasn't offered" {
  var side = Negotiation.respond(windowed(1, 4))
  offer = Offer { terms: chosen("compression", "lzma"), versions: [1] }
  expect side.receive(:propose(Proposal { round: 1, max_rounds: 16, offer }))
    is some(:reject(:missing_choice(_)))
}

test "a peer can't accept another value in place of the one that was proposed" {
  var (side, opening) = Negotiation.initiate(windowed(1, 4))
  var peer = Negotiation.respond(windowed(1, 4))
  acceptance = peer.receive_json(opening.to_json()) else panic("there's no reply")
  _ = side.receive_json(acceptance.replace("zstd", "gzip"))
  expect side.outcome is :failed(failure)
    and "{failure.reason}"
      == "the peer accepted terms that differ from the proposal in the choice compression"
}

test "a feature, a limit and a choice may share a name" {
  side = Declaration.new(
    [1],
    [Feature { name: "cipher" }],
    [Limit { name: "cipher", min: 1, max: 2 }],
    choices: [one_of("cipher", ["aes"])],
  )

  terms = Terms { ..chosen("cipher", "aes", ["cipher"]), limits: Map.of_pairs([("cipher", 2)]) }
  expect meet(side, side) == (:agreed(terms), 1)
}
