test "the fallback reads all of any message but what's been dropped" (message: Message) {
  expect json.decode<FallbackMessage>(message.to_json()) == match LineMessage.of(message) {
    :propose(LineProposal { round, max_rounds, offer, .. }) =>
      FallbackMessage.propose(FallbackProposal { round, max_rounds, offer })
    :accept(terms) => :accept(terms)
    :reject(reason) => :reject(reason)
  }
}
