import ./declaration { ChoiceValue }
import ./framed { FramedOffer }
import ./offer { Offer }
import ./terms { Terms }

// The law about networks would also hold if the sides never agreed, so these show that they do.
fn outcomes(deliveries: [(Role, Size)]) -> (Outcome, Outcome) {
  cross_any_network(
    Declaration.new([1, 2]),
    Declaration.new([1]),
    each(Encoding.all),
    deliveries.map(((to, index)) => Delivery { to, index }),
  )
}

test "both sides agree when each message arrives" {
  agreed = Outcome.agreed(Terms { version: 1 })
  expect outcomes([(:responder, 0), (:initiator, 0), (:responder, 1)]) == (agreed, agreed)
}

test "a lost acceptance leaves one side waiting" {
  expect outcomes([(:responder, 0), (:initiator, 0)]) is (:agreed(_), :pending)
}

test "a repeated proposal fails the handshake" {
  expect outcomes([(:responder, 0), (:responder, 0), (:initiator, 1)]) is (:failed(_), :failed(_))
}

test "a peer that raises its max_rounds gets only the rounds that it first stated" {
  // Only round 5 is acceptable. If round 3 is the last, it's rejected, and so isn't listed.
  (first_stated, played) = each((2, 2), (3, 2), (4, 4), (5, 5))
  messages = [(1, first_stated, 3), (3, 16, 2), (5, 16, 1)].map(((round, max_rounds, version)) => {
    offer = Offer { terms: Terms { version }, versions: [1, 2, 3] }
    Message.propose(Proposal { round, max_rounds, offer })
  })

  expect rounds_played(Declaration.new([1]), :responder, messages).size == played
}

test "if a repeat makes two rejections cross, each side keeps its own" {
  strict = Declaration.new([1], [Feature { name: "tls", is_required: true }])
  deliveries: List<(Role, Size)> = [
    (:responder, 0),
    (:responder, 0),
    (:initiator, 0),
    (:initiator, 1),
    (:responder, 1),
  ]
  (ours, theirs) = cross_any_network(
    strict,
    Declaration.new([1]),
    each(Encoding.all),
    deliveries.map(((to, index)) => Delivery { to, index }),
  )

  expect ours is :failed(Failure { rejected_by: :initiator, reason: :missing_feature(_) })
  expect theirs == :failed(Failure { rejected_by: :responder, reason: :out_of_turn })
}

fn picky(order: [Text], insists_on_order: Bool) -> Declaration {
  values = order.map(name => ChoiceValue { name })
  Declaration.new([1], choices: [
    Choice { name: "cipher", values, insists_on_order },
    Choice { name: "codec", values },
  ])
}

// The law about insisting would also hold if the sides never agreed.
test "two handshakes that differ in what's insisted on both agree, and differ in just that" {
  client = picky(["a", "b"], false)
  (:agreed(plain), :agreed(insisted)) = insist_differently(
    client,
    picky(["b", "a"], false),
    client,
    picky(["b", "a"], true),
    each(Encoding.all),
  ) else panic("they didn't agree")
  expect plain.choices.values() == ["a", "a"] and insisted.choices.values() == ["b", "a"]
}

// The law about peers from before choices would also hold if they were never answered.
test "a peer from before choices is told of a missing choice" {
  offer = FramedOffer { terms: Terms { version: 1 }, versions: [1] }
  side = Negotiation.respond(picky(["a"], false))
  expect answer_peer_before_choices(side, FramedProposal { round: 1, max_rounds: 16, offer })
      is some(:reject(:missing_feature(missing)))
    and missing.name == "$choice:cipher"
}
