import ./terms { Terms }

// The law about networks would also hold if the sides never agreed, so these show that they do.
fn outcomes(deliveries: [(Role, Size)]) -> (Outcome, Outcome) {
  cross_any_network(
    Declaration.new([1, 2]),
    Declaration.new([1]),
    deliveries.map(((to, index)) => Delivery { to, index }),
  )
}

test "both sides agree when each message arrives" {
  agreed = Outcome.agreed(Terms { version: 1 })
  expect outcomes([(:responder, 0), (:initiator, 0), (:responder, 1)]) == (agreed, agreed)
}

test "a lost acceptance leaves one side waiting" {
  expect outcomes([(:responder, 0), (:initiator, 0)]) is (:agreed(_), :pending)
}

test "a repeated proposal fails the handshake" {
  expect outcomes([(:responder, 0), (:responder, 0), (:initiator, 1)]) is (:failed(_), :failed(_))
}
