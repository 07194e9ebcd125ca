import ./reason { Dispute }
import ./terms { Range }

// Other releases have to read these, so a change here breaks the handshake with them.
test "the wire format stays as it is" {
  terms = Terms { version: 2, features: Set.of(["zip"]), limits: Map.of_pairs([("size", 20)]) }
  offer = Offer {
    terms,
    versions: [1, 2],
    ranges: Map.of_pairs([("size", Range { min: 10, max: 20 })]),
  }

  expect Message.propose(Proposal { round: 1, max_rounds: 16, offer }).to_json()
    == `{"type":"propose","round":1,"max_rounds":16,"offer":{`
      + `"terms":{"version":2,"features":["zip"],"limits":{"size":20}},`
      + `"versions":[1,2],"ranges":{"size":{"min":10,"max":20}}}}`

  expect Message.accept(terms).to_json()
    == `{"type":"accept","version":2,"features":["zip"],"limits":{"size":20}}`

  expect Message.reject(:circular(Dispute { disputed: [:version, :limit("size")] })).to_json()
    == `{"type":"reject","reason":"circular","disputed":["version",{"limit":"size"}]}`
}

test "a message is one line, whatever its names hold" (message: Message) {
  expect not message.to_json().has('\n')
}
