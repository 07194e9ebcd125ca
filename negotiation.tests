import ./declaration { Feature, Limit }
import ./reason { MissingFeature }
import ./terms { Range }

// It speaks the versions 1 and 2, knows "zip", and takes a size from 10 to 20.
fn own(max_rounds: Int = 16) -> Declaration {
  Declaration.new(
    [1, 2],
    [Feature { name: "zip" }],
    [Limit { name: "size", min: 10, max: 20 }],
    max_rounds,
  )
}

fn sized(size: Int, version: Int = 2, features: List<Text> = ["zip"]) -> Terms {
  Terms { version, features: Set.of(features), limits: Map.of_pairs([("size", size)]) }
}

// A proposal from a peer that speaks the versions 1 to 3, and gives no ranges.
fn peer_proposal(round: Int, terms: Terms, max_rounds: Int = 16) -> Message {
  :propose(Proposal { round, max_rounds, offer: Offer { terms, versions: [1, 2, 3] } })
}

fn expect_rejection(edit side: Negotiation, message: Message, reason: Reason) {
  expect side.receive(message) == :reject(reason)
  expect side.outcome == :failed(Failure { rejected_by: side.role, reason })
}

test "an acceptable proposal is accepted, and both sides then agree" {
  var (initiator, opening) = Negotiation.initiate(own())
  var responder = Negotiation.respond(own())
  expect responder.receive(opening) == :accept(sized(20))
  expect initiator.outcome is :pending and initiator.receive(:accept(sized(20))) is none
  expect initiator.outcome == :agreed(sized(20)) and responder.outcome == initiator.outcome
}

test "one counterproposal mends the version, the features and the limits" {
  var side = Negotiation.respond(own())
  reply = side.receive(peer_proposal(1, sized(99, 3, ["new", "zip"]), max_rounds: 5))
  expect reply == :propose(Proposal { round: 2, max_rounds: 5, offer: Offer.of(own(), sized(20)) })
  expect side.outcome is :pending
}

test "a rejection gives both sides the same failure" {
  var (initiator, opening) = Negotiation.initiate(own())
  var responder =
    Negotiation.respond(Declaration.new([1], [Feature { name: "tls", is_required: true }]))
  reason = Reason.missing_feature(MissingFeature { name: "tls", lacks: :feature("tls") })
  expect_rejection(edit responder, opening, reason)
  expect initiator.receive(:reject(reason)) is none and initiator.outcome == responder.outcome
}

test "the last round can be accepted but not countered, whichever side set the limit" {
  (ours, theirs) = each((1, 16), (16, 1))
  var side = Negotiation.respond(own(ours))
  expect side.receive(peer_proposal(1, sized(15), theirs)) == :accept(sized(15))

  side = Negotiation.respond(own(ours))
  ended = OutOfRounds { max_rounds: 1, disputed: [:version, :feature("new"), :limit("size")] }
  expect_rejection(
    edit side,
    peer_proposal(1, sized(9, 3, ["zip", "new"]), theirs),
    :out_of_rounds(ended),
  )
}

test "a peer can't add rounds" {
  var (side, _) = Negotiation.initiate(own(1))
  ended = OutOfRounds { max_rounds: 1, disputed: [] }
  expect_rejection(edit side, peer_proposal(2, sized(15), 99), :out_of_rounds(ended))
}

test "a peer can't take back the smaller max_rounds that it stated" {
  var side = Negotiation.respond(own(16))
  expect side.receive(peer_proposal(1, sized(30), max_rounds: 2)) is some(:propose(counter))
    and counter.max_rounds == 2

  // It makes no difference whether the late terms are acceptable.
  late = peer_proposal(3, sized(each(15, 31)), max_rounds: 16)
  expect_rejection(edit side, late, :out_of_rounds(OutOfRounds { max_rounds: 2, disputed: [] }))
}

test "a max_rounds that's lowered partway holds from then on" {
  var (side, _) = Negotiation.initiate(own(16))
  expect side.receive(peer_proposal(2, sized(30), max_rounds: 6)) is some(:propose(_))
  expect side.receive(peer_proposal(4, sized(31), max_rounds: 16)) is some(:propose(counter))
    and counter.max_rounds == 6

  ended = OutOfRounds { max_rounds: 6, disputed: [:limit("size")] }
  expect_rejection(edit side, peer_proposal(6, sized(32), max_rounds: 16), :out_of_rounds(ended))
}

test "a message out of turn is rejected, as when both sides initiate" {
  var (initiator, opening) = Negotiation.initiate(own())
  expect_rejection(
    edit initiator,
    each(opening, peer_proposal(Int.max_value(), sized(15))),
    :out_of_turn,
  )

  var responder = Negotiation.respond(own())
  expect_rejection(
    edit responder,
    each(:accept(sized(15)), peer_proposal(2, sized(15))),
    :out_of_turn,
  )
}

test "a peer can't accept terms that weren't proposed, even acceptable ones" {
  var (side, _) = Negotiation.initiate(own())
  dispute = Dispute { disputed: [:feature("zip")] }
  expect_rejection(edit side, :accept(sized(20, features: [])), :wrong_terms_accepted(dispute))
}

test "nothing changes an outcome" (late: Message) {
  var side = Negotiation.respond(own())
  _ = side.receive(peer_proposal(1, sized(15)))
  expect side.receive(late) is none and side.outcome == :agreed(sized(15))
}

test "a peer that repeats itself is haggling in a circle, however it orders its terms" {
  var side = Negotiation.respond(own())
  expect side.receive(peer_proposal(1, sized(15, features: ["zip", "new"]))) is some(:propose(_))
  again = peer_proposal(3, sized(15, features: ["new", "zip"]))
  expect_rejection(edit side, again, :circular(Dispute { disputed: [:feature("new")] }))
}

test "a longer circle is found as soon as it closes" {
  var (side, _) = Negotiation.initiate(own())
  for turn, size in [30, 5, 40] {
    expect side.receive(peer_proposal(2 + 2 * turn, sized(size))) is some(:propose(_))
  }

  expect_rejection(
    edit side,
    peer_proposal(8, sized(30)),
    :circular(Dispute { disputed: [:limit("size")] }),
  )
}

test "a peer that gives way slowly isn't in a circle, though it gets the same counterproposal" {
  var side = Negotiation.respond(own())
  for turn, size in [80, 40, 21] {
    expect side.receive(peer_proposal(1 + 2 * turn, sized(size))) is some(:propose(counter))
      and counter.offer.terms == sized(20)
  }

  expect side.receive(peer_proposal(7, sized(20))) == :accept(sized(20))
}

test "a peer that never repeats itself runs out of rounds" {
  var side = Negotiation.respond(own(5))
  for round in [1, 3] {
    expect side.receive(peer_proposal(round, sized(30 + round))) is some(:propose(_))
  }

  ended = OutOfRounds { max_rounds: 5, disputed: [:limit("size")] }
  expect_rejection(edit side, peer_proposal(5, sized(35)), :out_of_rounds(ended))
}

test "a conflict is named before a circle, and a circle before running out of rounds" {
  terms = sized(15, version: 3)
  var side = Negotiation.respond(own(3))
  expect side.receive(peer_proposal(1, terms)) is some(:propose(_))

  var other = copy side
  expect_rejection(edit other, peer_proposal(3, terms), :circular(Dispute { disputed: [:version] }))

  hardened = Proposal { round: 3, max_rounds: 3, offer: Offer { terms, versions: [3] } }
  expect side.receive(:propose(hardened)) is some(:reject(:no_common_version(_)))
}

test "messages in JSON are answered as they would be otherwise" (messages: List<Message>) {
  var (plain, _) = Negotiation.initiate(own())
  var wired = copy plain
  for message in [peer_proposal(2, sized(30))] + messages {
    expect wired.receive_json(message.to_json())
      == plain.receive(message).map(reply => reply.to_json())
    expect wired.outcome == plain.outcome
  }
}

test "fields from a later release are skipped" {
  var side = Negotiation.respond(own())
  line = `{"type":"propose","round":1,"max_rounds":4,"greeting":"hi","offer":{`
    + `"terms":{"version":2,"features":["zip"],"limits":{"size":15},"codec":[1]},`
    + `"versions":[2],"ranges":{"size":{"min":1,"max":15,"step":5}}}}`

  expect side.receive_json(line) == Message.accept(sized(15)).to_json()
}

fn expect_malformed(line: [u8]) {
  var (initiator, _) = Negotiation.initiate(own())
  var responder = Negotiation.respond(own())
  reply = responder.receive_json(line) else panic("there's no reply")
  expect responder.outcome is :failed(Failure { rejected_by: :responder, reason: :malformed(_) })
  expect initiator.receive_json(reply) is none and initiator.outcome == responder.outcome
  expect responder.receive_json(line) is none
}

test "a message that can't be read ends the handshake, and the peer is told" {
  line = each(
    "",
    "GET / HTTP/1.1",
    `{"type":"hello"}`,
    `{"type":"reject","reason":"too_busy"}`,
    `{"type":"accept","version":2,"limits":{"size":20,"size":10}}`,
    `{"type":"propose","round":0,"max_rounds":4,"offer":{"terms":{"version":2},"versions":[2]}}`,
  )

  expect_malformed(line)
}

// The proof that there's no panic takes std's JSON reader as given, so these try that too.
test "a line that's cut short anywhere, or isn't UTF-8, is malformed" {
  line = Negotiation.initiate(own()).1.to_json().into_bytes()
  for at in 0..line.size {
    expect_malformed(line[..at])
    var damaged = copy line
    damaged[at] = 0xff
    expect_malformed(damaged)
  }
}

test "a line that nests without end is malformed, even in a field that would be skipped" {
  expect_malformed(`{"type":"accept","extra":` + each("[", `{"a":`).repeat(100_000))
}

test "a number that doesn't fit is malformed" {
  number = each("9223372036854775808", "-9223372036854775809", "1e400", "1.5")
  expect_malformed(`{"type":"accept","version":` + number + `}`)
}

test "the most extreme values and ranges are countered in range, or rejected" {
  extremes = [Int.min_value(), Int.max_value()]
  (size, range) = (each(extremes), Range { min: each(extremes), max: each(extremes) })
  offer = Offer { terms: sized(size), versions: [2], ranges: Map.of_pairs([("size", range)]) }
  opening = Message.propose(Proposal { round: 1, max_rounds: Int.max_value(), offer })
  var side = Negotiation.respond(own(Int.max_value()))
  expect side.receive_json(opening.to_json()) is not none
  if range.min < range.max {
    expect side.proposed == sized(if size < 0 { 10 } else { 20 })
  } else {
    expect side.outcome is :failed(Failure { reason: :no_common_value(_), .. })
  }
}

test "a peer's words can't add a line to a printed failure, or clear the screen" {
  var (initiator, _) = Negotiation.initiate(own())
  _ = initiator.receive_json(
    `{"type":"reject","reason":"malformed","problem":"x\nagreed\u001b[2J"}`
  )
  :failed(theirs) = initiator.outcome else panic("the rejection was ignored")
  expect "{theirs}"
    == "the responder gave up: a message couldn't be read: x\u{fffd}agreed\u{fffd}[2J"

  // The reason itself still has just what the peer sent.
  expect theirs.reason == :malformed(Malformed { problem: "x\nagreed\u{1b}[2J" })

  // A side's own reason can repeat a name that the peer chose.
  var responder = Negotiation.respond(own(1))
  _ = responder.receive(peer_proposal(1, sized(15, features: ["x\nagreed"])))
  :failed(ours) = responder.outcome else panic("the last round wasn't rejected")
  expect "{ours}"
    == "the responder gave up: max_rounds is 1, which didn't settle the feature x\u{fffd}agreed"
}
