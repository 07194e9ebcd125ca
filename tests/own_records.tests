// Messages inside a caller's own JSON, as a field of a record or flattened into one.
import format
import handshake {
  Declaration, DroppedFeature, Feature, FlatMessage, Message, MissingChoice, Negotiation, Offer,
  Proposal, Terms,
}
import json { Json }
import ./before_choices

data Envelope is Json { m: Message }

fn enveloped(line: Str) -> Text { `{"m":` + line + `}` }

// A proposal of version 1 alone, with this JSON as what was dropped.
fn proposal_line(round: Int, dropped: Str) -> Text {
  `{"type":"propose","round":`
    + "{round}"
    + `,"max_rounds":16,"offer":{"terms":{"version":1},"versions":[1]},"dropped":`
    + dropped
    + `}`
}

test "a list of what was dropped that can't be read counts as empty, in a record or alone" {
  dropped = each(`[{"name":"zip","lacks":{"codec":"a"}}]`, `7`, `{}`, `[{"name":"zip"}]`)
  line = proposal_line(1, dropped)
  message = json.decode<Envelope>(enveloped(line)).m
  offer = Offer { terms: Terms { version: 1 }, versions: [1] }
  expect message == :propose(Proposal { round: 1, max_rounds: 16, offer })
  expect json.decode<Message>(line) == message

  var side = Negotiation.respond(Declaration.new([1]))
  expect side.receive(message) == :accept(Terms { version: 1 })
}

test "anything else that's wrong with the message still fails the read, and is named" {
  line = proposal_line(1, each(`[]`, `7`)).replace(`"version":1`, `"version":"x"`)
  expect json.decode<Envelope>(enveloped(line)) fails json.Error {
    path: "m.offer.terms.version",
    ..,
  }

  expect json.decode<Message>(line) fails json.Error { path: "offer.terms.version", .. }
}

test "the read also fails if the list isn't JSON, or its name is given twice" {
  dropped = each(`[],"dropped":[]`, "", `[`, `[{"name":"zip"},]`, `"\x"`, "[".repeat(100_000))
  expect json.decode<Envelope>(enveloped(proposal_line(1, dropped))) fails json.Error { .. }
}

test "a line that has the name twice is accepted, though it can't be read in a record" {
  line = proposal_line(1, `[],"dropped":[]`)
  var side = Negotiation.respond(Declaration.new([1]))
  expect side.receive_json(line) == Message.accept(Terms { version: 1 }).to_json()

  var problem = ""
  _ = json.decode<Envelope>(enveloped(line)) catch e { problem = "{e}" }
  expect problem == `"m.dropped": appears twice`
}

test "a list is used if it can be read, and one bad entry empties it" {
  (more, lacking) = each(("", "can't work without the feature streams"), (",3", "wasn't offered"))

  line = proposal_line(2, `[{"name":"resume","lacks":{"feature":"streams"}}` + more + `]`)
  own = Declaration.new([1], [Feature { name: "resume", is_required: true }])
  var (side, _) = Negotiation.initiate(own)
  _ = side.receive(json.decode<Envelope>(enveloped(line)).m)
  expect side.outcome is :failed(failure)
    and "{failure}" == "the initiator gave up: it requires the feature resume, which {lacking}"
}

type Untagged = message(Message) | ping(Int)
Untagged is Json { tag = :untagged }

// Reads a proposal with these members from each kind of place that a caller's JSON can have one.
fn read_everywhere(fields: Str) -> List<Message> {
  line = `{"type":"propose",` + fields + `}`
  :message(untagged) = json.decode<Untagged>(line) else panic("it's an object")
  [
    json.decode<Message>(line),
    json.decode_strict<Message>(line),
    json.decode<Envelope>(enveloped(line)).m,
    json.parse(enveloped(line)).at("m").decode<Message>(),
    json.decode<List<Message>>("[{line},{line}]")[1],
    untagged,
    read_flat(`{` + fields + `,"id":1,"type":"propose"}`).1,
  ]
}

// Any JSON at all, or a real list, which may go wrong after some good entries.
type Said =
  | anything(json.Sample)
  | list(List<DroppedFeature>)
  | bad_entry(List<DroppedFeature>, json.Sample)
  | bad_topic(List<DroppedFeature>, json.Sample)

fn Said.text(self) -> Text {
  match self {
    :anything(value) => json.encode(value.tree())
    :list(entries) => list_of(entries, [])
    :bad_entry(entries, entry) => list_of(entries, [json.encode(entry.tree())])
    :bad_topic(entries, topic) =>
      list_of(entries, [`{"name":"resume","lacks":` + json.encode(topic.tree()) + `}`])
  }
}

fn list_of(entries: [DroppedFeature], more: [Text]) -> Text {
  written = entries.map(entry => json.encode(entry))
  "[{(written + more).join(",")}]"
}

test "wherever a proposal is read, it does just what its line does, whatever it says was dropped" (
  said: Said,
) {
  // These sides accept, counter with the peer's list, and reject.
  own = each(
    Declaration.new([2]),
    Declaration.new([1]),
    Declaration.new([2], [Feature { name: "resume", is_required: true }]),
  )

  fields = `"round":1,"max_rounds":16,"dropped":`
    + said.text()
    + `,"offer":{"terms":{"version":2},"versions":[1,2]}`

  var by_line = Negotiation.respond(own)
  reply = by_line.receive_json(`{"type":"propose",` + fields + `}`)
  for message in read_everywhere(fields) {
    var side = Negotiation.respond(own)
    expect side.receive(message).map(answer => answer.to_json()) == reply
    expect side.outcome == by_line.outcome
  }
}

// The rest are about a message that's flattened into a record.

data Numbered is Json { id: Int, m: format.Flat<FlatMessage> }

fn write_flat(id: Int, message: Message) -> Text {
  json.encode(Numbered { id, m: format.Flat(FlatMessage.of(message)) })
}

fn read_flat(line: Str) -> (Int, Message) {
  record = json.decode<Numbered>(line)
  (record.id, record.m.value.into_message())
}

test "a flattened opening is written as it was before choices, and reads back" {
  (_, opening) = Negotiation.initiate(Declaration.new([1]))
  line = `{"type":"propose","id":1,"round":1,"max_rounds":16,"offer":{`
    + `"terms":{"version":1,"features":[],"limits":{}},"versions":[1],"ranges":{}}}`

  expect write_flat(1, opening) == line
  expect read_flat(line) == (1, opening)
}

test "a flattened acceptance lists its choice as a feature, and reads back without that" {
  acceptance = Message.accept(Terms { version: 1, choices: Map.of_pairs([("cipher", "aes256")]) })
  line = `{"type":"accept","id":1,"version":1,"features":["$choice:cipher"],"limits":{},`
    + `"choices":{"cipher":"aes256"}}`

  expect write_flat(1, acceptance) == line
  expect read_flat(line) == (1, acceptance)
}

test "a flattened rejection gives a missing choice as a feature too, and reads back as a choice" {
  rejection = Message.reject(:missing_choice(MissingChoice { name: "cipher" }))
  line = `{"type":"reject","reason":"missing_feature","id":1,"name":"$choice:cipher",`
    + `"lacks":{"feature":"$choice:cipher"},"choice":{"reason":"missing_choice","name":"cipher"}}`

  expect write_flat(1, rejection) == line
  expect read_flat(line) == (1, rejection)
}

test "any message is flattened as its line with the record's own fields, and reads back" (
  id: Int,
  message: Message,
) {
  line = write_flat(id, message)
  var members = json.parse(line).tree()
  _ = members.remove("id")
  expect members == json.parse(message.to_json()).tree()
  expect read_flat(line) == (id, message)
}

data NumberedBeforeChoices is Json { id: Int, m: format.Flat<before_choices.Message> }

test "whatever the release from before choices could flatten is read, and written the same" (
  id: Int,
  message: before_choices.Message,
) {
  line = json.encode(NumberedBeforeChoices { id, m: format.Flat(message) })

  // That release has to rename such a feature.
  if line.contains("$choice") { return }
  (read_id, same) = read_flat(line)
  expect read_id == id and same.to_json() == message.to_json()
  expect write_flat(id, same) == line
}
