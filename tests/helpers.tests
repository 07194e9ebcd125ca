// What several test files share: short ways to declare a side, and to run a handshake.
import handshake {
  Choice, ChoiceValue, Declaration, Feature, Message, Negotiation, Offer, Outcome, Proposal, Role,
  Terms,
}
import ./before_choices

pub fn required(name: Str, needs: List<Text> = []) -> Feature {
  Feature { name, needs, is_required: true }
}

pub fn optional(name: Str, needs: List<Text> = []) -> Feature { Feature { name, needs } }

pub fn value(name: Str, needs: List<Text> = []) -> ChoiceValue { ChoiceValue { name, needs } }

pub fn one_of(name: Str, values: List<Text>, is_required: Bool = true) -> Choice {
  Choice { name, values: values.map(each => value(each)), is_required }
}

pub fn insisting(choice: Choice) -> Choice { Choice { ..choice, insists_on_order: true } }

// A side that speaks version 1, and has these features.
pub fn with_features(features: [Feature]) -> Declaration { Declaration.new([1], features) }

// A side that speaks version 1, and has these choices and optional features.
pub fn having(choices: [Choice], features: List<Text> = []) -> Declaration {
  Declaration.new([1], features.map(name => Feature { name }), choices: choices)
}

// The ciphers of a client with a poor order, and of servers that insist on a better one.
pub fn poor_list() -> Choice { one_of("cipher", ["3des", "aes128", "aes256"]) }

pub fn good_list() -> Choice { one_of("cipher", ["aes256", "chacha", "aes128", "3des"]) }

pub fn poor_client() -> Declaration { having([poor_list()]) }

pub fn insistent_server() -> Declaration { having([insisting(good_list())]) }

pub fn accelerated() -> Choice {
  values = [value("aes256", ["hardware"]), value("aes128"), value("3des")]
  insisting(Choice { name: "cipher", values })
}

// Terms of version 1, with one choice.
pub fn chosen(name: Str, value: Str, features: List<Text> = []) -> Terms {
  Terms { version: 1, features: Set.of(features), choices: Map.of_pairs([(name, value)]) }
}

// A proposal of any terms at all, with the sender's true versions, ranges and values.
pub fn proposing(round: Int, sender: Declaration, terms: Terms) -> Message {
  :propose(Proposal { round, max_rounds: 16, offer: Offer.of(sender, terms) })
}

// Runs a handshake with lines. Returns the outcome that both sides hold, and the number of rounds.
pub fn meet(initiator: Declaration, responder: Declaration) -> (Outcome, Int) {
  var (speaker, opening) = Negotiation.initiate(initiator)
  var listener = Negotiation.respond(responder), line = opening.to_json(), rounds = 0
  while listener.receive_json(line) is some(reply) {
    line = reply
    rounds += 1  // Each proposal gets one reply.
    swap(edit speaker, edit listener)
  }

  expect speaker.outcome == listener.outcome and speaker.outcome is not :pending
  (speaker.outcome, rounds)
}

pub fn outcome_of(initiator: Declaration, responder: Declaration) -> Outcome {
  meet(initiator, responder).0
}

pub fn rounds_of(initiator: Declaration, responder: Declaration) -> Int {
  meet(initiator, responder).1
}

// Returns the words of the failure that both sides hold, and the number of rounds.
pub fn failure_of(initiator: Declaration, responder: Declaration) -> (Text, Int) {
  (:failed(failure), rounds) = meet(initiator, responder) else panic("it didn't fail")
  expect handshake.negotiate(initiator, responder) fails failure
  ("{failure}", rounds)
}

// Runs a handshake with lines, between this release in the given role and the one from before
// choices. Returns both outcomes.
pub fn meet_before_choices(
  own: Declaration,
  role: Role,
  theirs: before_choices.Declaration,
) -> (Outcome, before_choices.Outcome) {
  var (side, opening) = Negotiation.initiate(own)
  var (peer, deployed_opening) = before_choices.Negotiation.initiate(theirs)
  var line: Text? = deployed_opening.to_json()
  if role is :initiator {
    peer = before_choices.Negotiation.respond(theirs)
    line = peer.receive_json(opening.to_json())
  } else {
    side = Negotiation.respond(own)
  }

  while line is some(sent) { line = peer.receive_json(side.receive_json(sent) else break) }
  (side.outcome, peer.outcome)
}
