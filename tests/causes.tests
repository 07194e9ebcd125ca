// What a `missing_feature` says is lacking, when the peer is the side that dropped the feature.
import handshake { Declaration, Failure, Feature, Limit, Negotiation, Terms }
import json
import ./helpers { failure_of, meet, optional, required, with_features }

fn streaming_server() -> Declaration {
  with_features([optional("streams"), optional("resume", ["streams"])])
}

test "a prerequisite that only the peer knows of is named" {
  client = with_features([required("resume")])
  reason = "it requires the feature resume, which can't work without the feature streams"
  expect failure_of(client, streaming_server()) == ("the initiator gave up: {reason}", 2)
  expect failure_of(streaming_server(), client) == ("the responder gave up: {reason}", 3)
}

test "a limit whose ranges don't meet is named, whichever side initiates" {
  zip = Feature { name: "zip", needs_limits: ["window"] }
  window = Limit { name: "window", min: 1, max: 4, is_required: false }
  a = Declaration.new([1], [Feature { ..zip, is_required: true }], [window])
  b = Declaration.new([1], [zip], [Limit { ..window, min: 8, max: 15 }])
  reason = "it requires the feature zip, which can't work without the limit window"
  expect failure_of(a, b) == ("the initiator gave up: {reason}", 2)
  expect failure_of(b, a) == ("the responder gave up: {reason}", 1)
}

test "a cause is followed through both sides' prerequisites, over several rounds" {
  a = with_features([required("a"), optional("b", ["c"]), optional("c")])
  b = with_features([optional("a", ["b"]), optional("b"), optional("c", ["d"]), optional("d")])
  reason = "it requires the feature a, which can't work without the feature d"
  expect failure_of(a, b) == ("the initiator gave up: {reason}", 4)
  expect failure_of(b, a) == ("the responder gave up: {reason}", 5)
}

test "a prerequisite that both sides have isn't blamed for what it lacks" {
  a = with_features([required("sync", ["resume"]), optional("resume")])
  b = with_features([optional("sync"), optional("streams"), optional("resume", ["streams"])])
  reason = "it requires the feature sync, which can't work without the feature streams"
  expect failure_of(a, b) == ("the initiator gave up: {reason}", 2)
}

test "features that need each other aren't blamed on each other" {
  a = with_features([required("p"), optional("q")])
  b = with_features([optional("p", ["q"]), optional("q", ["p", "tls"]), optional("tls")])
  reason = "it requires the feature p, which can't work without the feature tls"
  expect failure_of(a, b) == ("the initiator gave up: {reason}", 2)
}

test "a feature that the peer doesn't declare is itself what's lacking" {
  expect failure_of(with_features([required("resume")]), with_features([optional("streams")]))
    == ("the initiator gave up: it requires the feature resume, which wasn't offered", 2)
}

test "if the peer doesn't say why it left a feature out, that feature is what's lacking" {
  var (client, _) = Negotiation.initiate(with_features([required("resume")]))
  line = `{"type":"propose","round":2,"max_rounds":16,"offer":{`
    + `"terms":{"version":1,"features":[],"limits":{}},"versions":[1],"ranges":{}}}`

  expect client.receive_json(line)
    == `{"type":"reject","reason":"missing_feature","name":"resume","lacks":{"feature":"resume"}}`
}

test "an optional feature that lacks a prerequisite is just dropped" {
  expect meet(with_features([optional("resume")]), streaming_server())
    == (:agreed(Terms { version: 1 }), 2)
}

// Returns a client's reply to a counterproposal of "zip" alone, with this JSON as what was dropped.
fn reply_to(features: [Feature], dropped: Str) -> Text {
  var (client, _) = Negotiation.initiate(with_features(features))
  line = `{"type":"propose","round":2,"max_rounds":16,"dropped":`
    + dropped
    + `,"offer":{"terms":{"version":1,"features":["zip"]},"versions":[1]}}`

  client.receive_json(line) else panic("there's no reply")
}

fn resume_lacks(topic: Str) -> Text {
  `{"type":"reject","reason":"missing_feature","name":"resume","lacks":` + topic + `}`
}

test "what a peer says that a feature lacked is taken on trust" {
  topic = each(`{"feature":"unheard_of"}`, `{"feature":"zip"}`, `{"limit":"resume"}`, `"version"`)
  dropped = `[{"name":"resume","lacks":` + topic + `}]`
  expect reply_to([required("resume"), optional("zip")], dropped) == resume_lacks(topic)
}

test "a peer can't send a side round in a circle of causes" {
  dropped = `[{"name":"a","lacks":{"feature":"resume"}},{"name":"resume","lacks":{"feature":"a"}}]`
  expect reply_to([required("resume")], dropped) == resume_lacks(`{"feature":"resume"}`)
}

test "a feature that's offered is kept, even if the peer says that it was dropped" {
  expect reply_to([required("zip")], `[{"name":"zip","lacks":{"feature":"a"}}]`)
    == `{"type":"accept","version":1,"features":["zip"],"limits":{}}`
}

test "a cause that the peer names is passed back once, however many features it strands" {
  features = [optional("resume"), optional("zip", ["resume"]), optional("sync", ["resume"])]
  reply = reply_to(features, `[{"name":"resume","lacks":{"feature":"unheard_of"}}]`)
  expect reply.ends_with(
    `"dropped":[{"name":"resume","lacks":{"feature":"unheard_of"}},`
      + `{"name":"zip","lacks":{"feature":"resume"}}]}`
  )
}

test "a list of what was dropped that can't be read is as good as none" {
  dropped = each(
    `7`,
    `null`,
    `{"resume":"streams"}`,
    `[{"name":"resume"}]`,
    `[{"name":"resume","lacks":{"codec":"a"}}]`,
    `[{"name":"resume","lacks":{"feature":"a","hint":1}}]`,
    `[{"name":"resume","lacks":{"feature":"a"}},7]`,
    `[],"dropped":[{"name":"resume","lacks":{"feature":"a"}}]`,
  )

  // These sides accept, counter and reject.
  for features in [[required("zip")], [optional("resume")], [required("resume")]] {
    expect reply_to(features, dropped) == reply_to(features, `[]`)
  }
}

test "no JSON in its place stops an agreement" (dropped: json.Sample) {
  expect reply_to([required("zip")], json.encode(dropped.tree()))
    == `{"type":"accept","version":1,"features":["zip"],"limits":{}}`
}

test "it doesn't hide what else is wrong with a line" {
  var side = Negotiation.respond(with_features([]))
  _ = side.receive_json(`{"type":"propose","dropped":7,"round":0}`)
  expect side.outcome is :failed(Failure { reason: :malformed(malformed), .. })
    and malformed.problem.starts_with(`"round"`)
}
