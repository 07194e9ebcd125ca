// Messages inside a caller's own JSON.
import handshake { Declaration, Feature, Message, Negotiation, Offer, Proposal, Terms }
import json { Json }

data Envelope is Json { m: Message }

fn enveloped(line: Str) -> Text { `{"m":` + line + `}` }

// The members of a proposal of version 1 alone, with this JSON as what was dropped.
fn members(round: Int, dropped: Str) -> Text {
  `"round":`
    + "{round}"
    + `,"max_rounds":16,"offer":{"terms":{"version":1},"versions":[1]},`
    + `"dropped":`
    + dropped
}

fn proposing(round: Int, dropped: Str) -> Text {
  `{"type":"propose",` + members(round, dropped) + `}`
}

test "a list of what was dropped that can't be read counts as empty, in a record or alone" {
  dropped = each(`[{"name":"zip","lacks":{"codec":"a"}}]`, `7`, `{}`, `[{"name":"zip"}]`)
  line = proposing(1, dropped)
  message = json.decode<Envelope>(enveloped(line)).m
  offer = Offer { terms: Terms { version: 1 }, versions: [1] }
  expect message == :propose(Proposal { round: 1, max_rounds: 16, offer })
  expect json.decode<Message>(line) == message

  var side = Negotiation.respond(Declaration.new([1]))
  expect side.receive(message) == :accept(Terms { version: 1 })
}

test "anything else that's wrong with the message still fails the read, and is named" {
  line = proposing(1, each(`[]`, `7`)).replace(`"version":1`, `"version":"x"`)
  expect json.decode<Envelope>(enveloped(line)) fails json.Error {
    path: "m.offer.terms.version",
    ..,
  }

  expect json.decode<Message>(line) fails json.Error { path: "offer.terms.version", .. }
}

test "a list is used if it can be read, and one bad entry empties it" {
  (more, lacking) = each(("", "can't work without the feature streams"), (",3", "wasn't offered"))

  line = proposing(2, `[{"name":"resume","lacks":{"feature":"streams"}}` + more + `]`)
  own = Declaration.new([1], [Feature { name: "resume", is_required: true }])
  var (side, _) = Negotiation.initiate(own)
  _ = side.receive(json.decode<Envelope>(enveloped(line)).m)
  expect side.outcome is :failed(failure)
    and "{failure}" == "the initiator gave up: it requires the feature resume, which {lacking}"
}
