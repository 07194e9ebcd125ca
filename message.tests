import ./declaration { Choice, ChoiceValue, Declaration }
import ./reason {
  ChoiceConflict, Dispute, LimitConflict, Malformed, MissingChoice, MissingFeature, MissingLimit,
  OutOfRounds, UnusableChoice, VersionConflict,
}
import ./terms { Range, Topic }

// Other releases write and read these lines, so a change to one breaks the handshake with them.
fn expect_pinned(message: Message, line: Str) {
  expect message.to_json() == line
  expect json.decode<Message>(line) == message

  // A later release may add a field, before or after the others.
  fields = line[1..line.size - 1]
  expect json.decode<Message>(`{"hint":{"retry":[1]},` + fields + `}`) == message
  expect json.decode<Message>(`{` + fields + `,"hint":{"retry":[1]}}`) == message
}

test "the wire format of proposals and acceptances stays as it is" {
  terms = Terms { version: 2, features: Set.of(["zip"]), limits: Map.of_pairs([("size", 20)]) }
  offer = Offer {
    terms,
    versions: [1, 2],
    ranges: Map.of_pairs([("size", Range { min: 10, max: 20 })]),
  }

  expect_pinned(
    :propose(Proposal { round: 1, max_rounds: 16, offer }),
    `{"type":"propose","round":1,"max_rounds":16,"offer":{`
      + `"terms":{"version":2,"features":["zip"],"limits":{"size":20}},`
      + `"versions":[1,2],"ranges":{"size":{"min":10,"max":20}}}}`,
  )

  expect_pinned(
    :accept(terms),
    `{"type":"accept","version":2,"features":["zip"],"limits":{"size":20}}`,
  )

  expect_pinned(
    :accept(Terms { version: 2 }),
    `{"type":"accept","version":2,"features":[],"limits":{}}`,
  )
}

test "the wire format of what's been dropped stays as it is" {
  dropped: List<DroppedFeature> = [
    DroppedFeature { name: "zip", lacks: :limit("window") },
    DroppedFeature { name: "sync", lacks: :feature("zip") },
  ]

  offer = Offer { terms: Terms { version: 1 }, versions: [1] }
  expect_pinned(
    :propose(Proposal { round: 3, max_rounds: 16, offer, dropped }),
    `{"type":"propose","round":3,"max_rounds":16,"offer":{`
      + `"terms":{"version":1,"features":[],"limits":{}},"versions":[1],"ranges":{}},"dropped":[`
      + `{"name":"zip","lacks":{"limit":"window"}},{"name":"sync","lacks":{"feature":"zip"}}]}`,
  )
}

test "the wire format of chosen values stays as it is" {
  terms = Terms {
    version: 1,
    features: Set.of(["zip"]),
    choices: Map.of_pairs([("cipher", "aes")]),
  }

  expect_pinned(
    :accept(terms),
    `{"type":"accept","version":1,"features":["zip","$choice:cipher"],"limits":{},`
      + `"choices":{"cipher":"aes"}}`,
  )

  expect_pinned(
    :reject(:circular(Dispute { disputed: [:feature("cipher"), :choice("cipher")] })),
    `{"type":"reject","reason":"circular",`
      + `"disputed":[{"feature":"cipher"},{"feature":"$choice:cipher"}]}`,
  )
}

test "the wire format of offered values stays as it is" {
  values: List<ChoiceValue> = [
    ChoiceValue { name: "zstd", needs: ["dict"], needs_limits: ["window"] },
    ChoiceValue { name: "gzip" },
  ]

  terms = Terms { version: 1, choices: Map.of_pairs([("codec", "gzip")]) }
  offer = Offer { terms, versions: [1], choices: Map.of_pairs([("codec", values)]) }
  expect_pinned(
    :propose(Proposal { round: 2, max_rounds: 16, offer }),
    `{"type":"propose","round":2,"max_rounds":16,"offer":{"terms":{"version":1,`
      + `"features":["$choice:codec"],"limits":{},"choices":{"codec":"gzip"}},`
      + `"versions":[1],"ranges":{},"choices":{"codec":[`
      + `{"name":"zstd","needs":["dict"],"needs_limits":["window"]},{"name":"gzip"}]}}}`,
  )
}

test "the wire format of insisting stays as it is" {
  values: List<ChoiceValue> = [ChoiceValue { name: "a" }]
  own = Declaration.new([1], choices: [
    Choice { name: "codec", values },
    Choice { name: "cipher", values, insists_on_order: true },
  ])

  expect_pinned(
    :propose(Proposal { round: 2, max_rounds: 16, offer: Offer.of(own, Terms { version: 1 }) }),
    `{"type":"propose","round":2,"max_rounds":16,"offer":{`
      + `"terms":{"version":1,"features":[],"limits":{}},"versions":[1],"ranges":{},`
      + `"choices":{"codec":[{"name":"a"}],"cipher":[{"name":"a"}]},"insists_on":["cipher"]}}`,
  )
}

const sample_reasons: List<Reason> = [
  :no_common_version(VersionConflict { declared: [1, 2], offered: [3] }),
  :no_common_value(LimitConflict {
    name: "size",
    declared: Range { min: 1, max: 9 },
    offered: Range { min: 10, max: 20 },
  }),
  :missing_limit(MissingLimit { name: "size" }),
  :missing_feature(MissingFeature { name: "resume", lacks: :feature("streams") }),
  :missing_choice(MissingChoice { name: "cipher" }),
  :no_common_choice(ChoiceConflict { name: "cipher", declared: ["b", "a"], offered: ["c"] }),
  :unusable_choice(UnusableChoice { name: "cipher", value: "aes", lacks: :feature("aead") }),
  :circular(Dispute { disputed: [:version, :limit("size")] }),
  :out_of_rounds(OutOfRounds { max_rounds: 2, disputed: [:feature("zip")] }),
  :out_of_turn,
  :wrong_terms_accepted(Dispute { disputed: [:version] }),
  :malformed(Malformed { problem: "not JSON" }),
]

const missing_cipher =
  `"reason":"missing_feature","name":"$choice:cipher","lacks":{"feature":"$choice:cipher"},`

// The JSON of each sample. This has no `else`, so that a new kind of reason stops the tests here:
// no deployed release could read it.
fn pinned_fields(sample: Reason) -> Text {
  match sample {
    :no_common_version(_) => `"reason":"no_common_version","declared":[1,2],"offered":[3]`
    :no_common_value(_) => `"reason":"no_common_value","name":"size",`
      + `"declared":{"min":1,"max":9},"offered":{"min":10,"max":20}`
    :missing_limit(_) => `"reason":"missing_limit","name":"size"`
    :missing_feature(_) =>
      `"reason":"missing_feature","name":"resume","lacks":{"feature":"streams"}`
    :missing_choice(_) => missing_cipher + `"choice":{"reason":"missing_choice","name":"cipher"}`
    :no_common_choice(_) => missing_cipher
      + `"choice":{"reason":"no_common_choice","name":"cipher",`
      + `"declared":["b","a"],"offered":["c"]}`
    :unusable_choice(_) => missing_cipher
      + `"choice":{"reason":"unusable_choice","name":"cipher",`
      + `"value":"aes","lacks":{"feature":"aead"}}`
    :circular(_) => `"reason":"circular","disputed":["version",{"limit":"size"}]`
    :out_of_rounds(_) => `"reason":"out_of_rounds","max_rounds":2,"disputed":[{"feature":"zip"}]`
    :out_of_turn => `"reason":"out_of_turn"`
    :wrong_terms_accepted(_) => `"reason":"wrong_terms_accepted","disputed":["version"]`
    :malformed(_) => `"reason":"malformed","problem":"not JSON"`
  }
}

test "the wire format of each rejection stays as it is" {
  for reason in sample_reasons {
    expect_pinned(:reject(reason), `{"type":"reject",` + pinned_fields(reason) + `}`)
  }
}

test "a topic is the one object that a later release can't add a field to" {
  start = `{"type":"reject","reason":"missing_feature","name":"zip","lacks":{"limit":"window"`
  expect json.decode<Message>(start + `}}`) is :reject(:missing_feature(_))
  expect json.decode<Message>(start + `,"hint":1}}`) fails json.Error { path: "lacks.limit", .. }
}

test "a message is one line, whatever its names hold" (message: Message) {
  expect not message.to_json().has('\n')
}

test "a caller's own JSON has a message just as `to_json` writes it" (message: Message) {
  expect json.encode([message]) == "[{message.to_json()}]"
  expect json.decode<Message>(message.to_json()) == message
}
