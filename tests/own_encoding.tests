// What README.md says that a caller's encoding must carry, and what goes wrong without each.
import handshake {
  Choice, ChoiceValue, Declaration, DroppedFeature, Failure, Feature, FramedMessage, FramedOffer,
  FramedProposal, Limit, Negotiation, Outcome, Range, Round, Terms,
}
import ./helpers { chosen, having, insisting, one_of, value }

// Builds a message from just the fields that README.md lists.
fn carried(message: FramedMessage) -> FramedMessage {
  match message {
    :propose(proposal) => :propose(FramedProposal {
      round: proposal.round,
      max_rounds: proposal.max_rounds,
      offer: carried_offer(proposal.offer),
      dropped: proposal.dropped.map(each => DroppedFeature { name: each.name, lacks: each.lacks }),
    })
    :accept(terms) => :accept(carried_terms(terms))
    :reject(reason) => :reject(reason)
  }
}

fn carried_offer(offer: FramedOffer) -> FramedOffer {
  FramedOffer {
    terms: carried_terms(offer.terms),
    versions: offer.versions,
    ranges: Map.of_pairs(offer.ranges.map((name, r) => (name, Range { min: r.min, max: r.max }))),
    choices: offer.choices.map(
      lists => Map.of_pairs(lists.map((name, values) => (name, carried_values(values))))
    ),
    insists_on: offer.insists_on,
  }
}

fn carried_values(values: [ChoiceValue]) -> List<ChoiceValue> {
  values.map(v => ChoiceValue { name: v.name, needs: v.needs, needs_limits: v.needs_limits })
}

fn carried_terms(terms: Terms) -> Terms {
  Terms {
    version: terms.version,
    features: terms.features,
    limits: terms.limits,
    choices: terms.choices,
  }
}

// A field that's added to a message fails this, until it's listed here and in README.md.
test "the list leaves nothing out" (message: FramedMessage) { expect carried(message) == message }

// Runs a handshake in which each proposal is carried, and then loses something.
fn meet_losing(
  first: Declaration,
  second: Declaration,
  lose: fn(edit FramedProposal),
) -> (Outcome, Outcome) {
  var (initiator, message) = Negotiation.initiate_framed(first)
  var responder = Negotiation.respond(second)
  loop {
    message = responder.receive_framed(losing(message, lose)) else break
    message = initiator.receive_framed(losing(message, lose)) else break
  }

  (initiator.outcome, responder.outcome)
}

fn losing(sent: FramedMessage, lose: fn(edit FramedProposal)) -> FramedMessage {
  var message = carried(sent)
  if edit message is :propose(proposal) { lose(edit proposal) }
  message
}

fn meet_losing_nothing(first: Declaration, second: Declaration) -> (Outcome, Outcome) {
  meet_losing(first, second, _ => {})
}

fn both_agree(terms: Terms) -> (Outcome, Outcome) { (:agreed(terms), :agreed(terms)) }

fn insistent_side(values: List<ChoiceValue>, features: List<Text> = []) -> Declaration {
  having([insisting(Choice { name: "cipher", values })], features)
}

test "if both insist, the initiator's order counts only if `insists_on` is carried" {
  a = insistent_side([value("3des"), value("aes256")])
  b = insistent_side([value("aes256"), value("3des")])
  expect meet_losing_nothing(a, b) == both_agree(chosen("cipher", "3des"))
  expect meet_losing(a, b, p => p.offer.insists_on = Set())
    == both_agree(chosen("cipher", "aes256"))
}

test "without it, they may go in a circle instead" {
  a = insistent_side([value("3des", ["x"]), value("aes256", ["x"])], ["x"])
  b = insistent_side([value("aes256", ["x"]), value("3des", ["x"])], ["x"])
  expect meet_losing(a, b, p => p.offer.insists_on = Set()).0
    is :failed(Failure { reason: :circular(_), .. })
}

test "without the round, a message is out of turn" {
  expect meet_losing(Declaration.new([1, 2]), having([]), p => p.round = 1).0
    is :failed(Failure { reason: :out_of_turn, .. })
}

test "without `max_rounds`, the peer goes past it, and the failure doesn't say what's disputed" {
  expect meet_losing(Declaration.new([1, 2], max_rounds: 1), having([]), p => p.max_rounds = 16).0
      is :failed(Failure { reason: :out_of_rounds(ended), .. })
    and ended.disputed.is_empty()
}

test "without a part of the terms, one side may agree while the other fails" {
  own = Declaration.new(
    [1, 2],
    [Feature { name: "zip" }],
    [Limit { name: "size", min: 1, max: 9, is_required: false }],
    choices: [one_of("cipher", ["aes256"], is_required: false)],
  )

  part = each(0..4)
  outcomes = meet_losing(own, own, p => match part {
    0 => p.offer.terms.version = 1
    1 => p.offer.terms.features = Set()
    2 => p.offer.terms.limits = Map()
    else => p.offer.terms.choices = Map()
  })

  (:agreed(_), :failed(failure)) | (:failed(failure), :agreed(_)) =
    outcomes else panic("they ended alike")
  expect failure.reason is :wrong_terms_accepted(_)
}

test "without `versions`, a lower version that they share isn't found" {
  expect meet_losing(Declaration.new([1, 2]), having([]), p => p.offer.versions = []).0
    is :failed(Failure { reason: :no_common_version(_), .. })
}

test "without `ranges`, a limit whose ranges don't meet goes in a circle" {
  size = Limit { name: "size", min: 1, max: 2, is_required: each(true, false) }
  a = Declaration.new([1], limits: [size])
  b = Declaration.new([1], limits: [Limit { ..size, min: 3, max: 4 }])
  expect meet_losing(a, b, p => p.offer.ranges = Map()).0
    is :failed(Failure { reason: :circular(_), .. })
}

test "without the lists of values, a choice is lost, or an order that's insisted on is ignored" {
  optional = one_of("cipher", ["3des", "aes256"], is_required: false)
  expect meet_losing(having([optional], ["zip"]), having([optional]), p => p.offer.choices = Map())
    == both_agree(Terms { version: 1 })

  required = one_of("cipher", ["3des"])
  expect meet_losing(
    having([required], ["zip"]),
    having([required]),
    p => p.offer.choices = Map(),
  ).1 is :failed(Failure { reason: :missing_choice(_), .. })

  server = insistent_side([value("aes256"), value("3des")])
  expect meet_losing(having([optional]), server, p => p.offer.choices = Map())
    == both_agree(chosen("cipher", "3des"))
}

fn change_values(edit proposal: FramedProposal, change: fn(edit List<ChoiceValue>)) {
  if edit proposal.offer.choices is some(lists) { change(edit lists["cipher"]) }
}

test "without their order, the wrong value is chosen" {
  cipher = one_of("cipher", ["aes256", "3des"])
  (a, b) = (having([cipher], ["zip"]), having([cipher]))
  expect meet_losing(a, b, p => change_values(edit p, values => values.sort_by(v => v.name[..])))
    == both_agree(chosen("cipher", "3des"))
}

test "without what values need, sides that could agree may go in a circle" {
  a = having(
    [Choice { name: "cipher", values: [value("x", ["f"]), value("y"), value("z")] }],
    ["f"],
  )
  b = having(
    [Choice { name: "cipher", values: [value("x"), value("y", ["g"]), value("z")] }],
    ["g"],
  )
  expect meet_losing_nothing(a, b) == both_agree(chosen("cipher", "z"))
  expect meet_losing(a, b, p => change_values(edit p, values => {
    for edit each in values { each.needs = [] }
  })).0 is :failed(Failure { reason: :circular(_), .. })
}

test "if empty lists of values are read as none, a missing choice is given as a feature" {
  expect meet_losing(
    having([]),
    having([one_of("cipher", ["aes256"])]),
    p => p.offer.choices = none,
  ).0 is :failed(Failure { reason: :missing_feature(missing), .. })
    and missing.name == "$choice:cipher"
}

test "without `dropped`, a failure blames a feature that both sides have" {
  a = Declaration.new([1], [Feature { name: "resume", is_required: true }])
  b = Declaration.new([1], [Feature { name: "resume", needs: ["tls"] }, Feature { name: "tls" }])
  expect meet_losing(a, b, p => p.dropped = []).0
      is :failed(Failure { reason: :missing_feature(missing), .. })
    and missing.lacks == :feature("resume")
}
