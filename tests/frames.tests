// Handshakes in a caller's own frames, with programs that are deployed and can't be changed.
import handshake {
  Choice, Declaration, Failure, FramedMessage, FramedProposal, Message, MissingChoice, Negotiation,
  Outcome, Proposal, Reason, Role, Terms,
}
import json { Json }
import ./before_choices
import ./helpers {
  chosen, having, insisting, meet_before_choices, one_of, outcome_of, poor_client, value,
}
import ./plans { InsistentPlan, Plan, pairs_of, side_of }

// A program that uses the framed calls, as README.md shows.
type Frame = hello(FramedProposal) | ok(Terms) | no(Reason)
Frame is Json

fn write(message: FramedMessage) -> Text {
  json.encode<Frame>(match message {
    :propose(proposal) => :hello(proposal)
    :accept(terms) => :ok(terms)
    :reject(reason) => :no(reason)
  })
}

fn read(line: Str) -> FramedMessage {
  match json.decode<Frame>(line) {
    :hello(proposal) => :propose(proposal)
    :ok(terms) => :accept(terms)
    :no(reason) => :reject(reason)
  }
}

// The deployed program that has choices, and passes plain values to `receive`.
type PlainFrame = hello(Proposal) | ok(Terms) | no(Reason)
PlainFrame is Json

fn write_plain(message: Message) -> Text {
  json.encode<PlainFrame>(match message {
    :propose(proposal) => :hello(proposal)
    :accept(terms) => :ok(terms)
    :reject(reason) => :no(reason)
  })
}

fn read_plain(line: Str) -> Message {
  match json.decode<PlainFrame>(line) {
    :hello(proposal) => :propose(proposal)
    :ok(terms) => :accept(terms)
    :no(reason) => :reject(reason)
  }
}

// The same program, deployed with the release from before choices.
type FrameBeforeChoices =
  | hello(before_choices.Proposal)
  | ok(before_choices.Terms)
  | no(before_choices.Reason)

FrameBeforeChoices is Json

fn write_before_choices(message: before_choices.Message) -> Text {
  json.encode<FrameBeforeChoices>(match message {
    :propose(proposal) => :hello(proposal)
    :accept(terms) => :ok(terms)
    :reject(reason) => :no(reason)
  })
}

fn read_before_choices(line: Str) -> before_choices.Message {
  match json.decode<FrameBeforeChoices>(line) {
    :hello(proposal) => :propose(proposal)
    :ok(terms) => :accept(terms)
    :no(reason) => :reject(reason)
  }
}

// Which calls a program uses, if its release has choices: `initiate_framed` and `receive_framed`,
// or `initiate` and `receive`.
type Calls = framed | plain

// Returns a side, and its opening if it initiates.
fn Calls.start(self, own: Declaration, role: Role) -> (Negotiation, Text?) {
  if role is :responder { return (Negotiation.respond(own), none) }
  match self {
    :framed => {
      (side, opening) = Negotiation.initiate_framed(own)
      (side, write(opening))
    }
    :plain => {
      (side, opening) = Negotiation.initiate(own)
      (side, write_plain(opening))
    }
  }
}

fn Calls.answer(self, edit side: Negotiation, line: Str) -> Text? {
  match self {
    :framed => write(try side.receive_framed(read(line)))
    :plain => write_plain(try side.receive(read_plain(line)))
  }
}

// Runs a handshake with the framed calls in the given role, and returns both outcomes. It fails if
// either side can't read a frame.
fn meet_in_frames(
  own: Declaration,
  role: Role,
  peer_calls: Calls,
  theirs: Declaration,
) -> (Outcome, Outcome) {
  var (side, opening) = Calls.framed.start(own, role)
  var (peer, line) = peer_calls.start(theirs, role.peer())
  if opening is some(sent) { line = peer_calls.answer(edit peer, sent) }
  while line is some(sent) {
    line = peer_calls.answer(edit peer, Calls.framed.answer(edit side, sent) else break)
  }

  (side.outcome, peer.outcome)
}

fn meet_before_choices_in_frames(
  own: Declaration,
  role: Role,
  theirs: before_choices.Declaration,
) -> (Outcome, before_choices.Outcome) {
  var (side, opening) = Calls.framed.start(own, role)
  var (peer, deployed_opening) = before_choices.Negotiation.initiate(theirs)
  var message: before_choices.Message? = deployed_opening
  if opening is some(sent) {
    peer = before_choices.Negotiation.respond(theirs)
    message = peer.receive(read_before_choices(sent))
  }

  while message is some(sent) {
    reply = Calls.framed.answer(edit side, write_before_choices(sent)) else break
    message = peer.receive(read_before_choices(reply))
  }

  (side.outcome, peer.outcome)
}

fn with_cipher(is_required: Bool, max_rounds: Int = 16) -> Declaration {
  Declaration.new([1], max_rounds: max_rounds, choices: [one_of("cipher", ["aes256"], is_required)])
}

test "an optional choice is left out with a peer from before choices" {
  expect meet_before_choices_in_frames(
    with_cipher(is_required: false),
    each(Role.all),
    before_choices.declare(having([])),
  ) == (:agreed(Terms { version: 1 }), :agreed(before_choices.Terms { version: 1 }))
}

test "a required choice fails both sides, and the peer can read its name" {
  role = each(Role.all)
  (ours, theirs) = meet_before_choices_in_frames(
    with_cipher(is_required: true),
    role,
    before_choices.declare(having([])),
  )
  reason = Reason.missing_choice(MissingChoice { name: "cipher" })
  expect ours == :failed(Failure { rejected_by: role, reason })

  name = "$choice:cipher"
  expect theirs is :failed(failure)
    and failure.rejected_by.name == role.name
    and failure.reason
      == :missing_feature(before_choices.MissingFeature { name, lacks: :feature(name) })
}

test "a peer that has the choice agrees on it, whichever calls it uses" {
  own = with_cipher(is_required: true)
  agreed = Outcome.agreed(chosen("cipher", "aes256"))
  expect meet_in_frames(own, each(Role.all), each(Calls.all), own) == (agreed, agreed)
}

test "a peer that has choices, but declares none, holds the same reason" {
  role = each(Role.all)
  reason = Reason.missing_choice(MissingChoice { name: "cipher" })
  failed = Outcome.failed(Failure { rejected_by: role, reason })
  expect meet_in_frames(with_cipher(is_required: true), role, each(Calls.all), having([]))
    == (failed, failed)
}

const out_of_rounds = "the responder gave up: max_rounds is 1, which didn't settle"

test "a peer that uses the plain calls needs a second round for an opening that has a choice" {
  (hasty, peer) = (with_cipher(is_required: true, max_rounds: 1), with_cipher(is_required: true))
  agreed = Outcome.agreed(chosen("cipher", "aes256"))
  expect meet_in_frames(hasty, :initiator, :framed, peer) == (agreed, agreed)

  (ours, theirs) = meet_in_frames(hasty, :initiator, :plain, peer)
  expect ours == theirs
  expect ours is :failed(failure) and "{failure}" == "{out_of_rounds} the feature $choice:cipher"

  patient = with_cipher(is_required: true, max_rounds: 2)
  expect meet_in_frames(patient, :initiator, :plain, peer) == (agreed, agreed)
}

test "a choice that a peer from before choices disputes is a feature in frames, but not in lines" {
  own = with_cipher(is_required: false, max_rounds: 1)
  peer = before_choices.declare(having([]))
  expect meet_before_choices_in_frames(own, :initiator, peer).0 is :failed(failure)
    and "{failure}" == "{out_of_rounds} the feature $choice:cipher"
  expect meet_before_choices(own, :initiator, peer).0 is :failed(failure)
    and "{failure}" == "{out_of_rounds} the choice cipher"
}

test "a missing choice is worded as a feature only if the peer's offer has no `choices`" {
  (choices, reason) = each(
    ("", `"missing_feature","name":"$choice:cipher","lacks":{"feature":"$choice:cipher"}`),
    (`,"choices":{}`, `"missing_choice","name":"cipher"`),
  )

  line = `{"hello":{"round":1,"max_rounds":16,"offer":{"terms":{"version":1},"versions":[1]`
    + choices
    + `}}}`

  var side = Negotiation.respond(with_cipher(is_required: true))
  expect Calls.framed.answer(edit side, line) == `{"no":{"reason":` + reason + `}}`
  expect side.outcome is :failed(failure)
    and "{failure}" == "the responder gave up: it requires the choice cipher, which wasn't offered"
}

test "the frame of a side that insists lists its values as far as the first sure one" {
  values = [value("aes256", ["hardware"]), value("chacha"), value("aes128"), value("3des")]
  server = having([insisting(Choice { name: "cipher", values })], ["hardware"])
  opening = Calls.framed.start(poor_client(), :initiator).1 else panic("there's no opening")
  var side = Negotiation.respond(server)
  expect Calls.framed.answer(edit side, opening)
    == `{"hello":{"round":2,"max_rounds":16,"offer":{`
      + `"terms":{"version":1,"features":[],"limits":{},"choices":{"cipher":"aes128"}},`
      + `"versions":[1],"ranges":{},"choices":{"cipher":[`
      + `{"name":"aes256","needs":["hardware"]},{"name":"chacha"},{"name":"aes128"}]},`
      + `"insists_on":["cipher"]},"dropped":[]}}`

  agreed = Outcome.agreed(chosen("cipher", "aes128"))
  expect meet_in_frames(poor_client(), :initiator, :framed, server) == (agreed, agreed)
}

// The deployed programs write and read these, so a change to one breaks the handshake with them.
test "the frames stay as they are, except that an opening lists its choices as features" {
  own = with_cipher(is_required: true)
  opening = `{"hello":{"round":1,"max_rounds":16,"offer":{`
    + `"terms":{"version":1,"features":[],"limits":{},"choices":{"cipher":"aes256"}},"versions":[1],`
    + `"ranges":{},"choices":{"cipher":[{"name":"aes256"}]},"insists_on":[]},"dropped":[]}}`

  marked = opening.replace(`"features":[]`, `"features":["$choice:cipher"]`)
  expect Calls.plain.start(own, :initiator).1 == opening
  expect Calls.framed.start(own, :initiator).1 == marked

  var side = Negotiation.respond(own)
  expect Calls.framed.answer(edit side, each(opening, marked))
    == `{"ok":{"version":1,"features":[],"limits":{},"choices":{"cipher":"aes256"}}}`
}

test "no JSON in place of what was dropped stops an agreement" (dropped: json.Sample) {
  var side = Negotiation.respond(having([]))
  line = `{"hello":{"round":1,"max_rounds":16,"dropped":`
    + json.encode(dropped.tree())
    + `,"offer":{"terms":{"version":1},"versions":[1]}}}`

  expect side.receive_framed(read(line)) == :accept(Terms { version: 1 })
}

test "a `dropped` that can't be read fails the read of a plain proposal, but not of a framed one" {
  line = `{"hello":{"round":1,"max_rounds":16,"offer":{"terms":{"version":1},"versions":[1]},`
    + `"dropped":7}}`

  var side = Negotiation.respond(having([]))
  expect side.receive_framed(read(line)) == :accept(Terms { version: 1 })
  expect read_plain(line) fails json.Error { path: "hello.dropped", .. }
}

test "in frames, a side and the release from before choices end just as they do with lines" (
  first: InsistentPlan,
  second: Plan,
) {
  (role, max_rounds) = (each(Role.all), each(1, 2, 16))
  for (a, b) in pairs_of(first.side(), side_of(second)) {
    (own, peer) = (a.declare(), before_choices.declare(b.declare(max_rounds)))
    (ours, theirs) = meet_before_choices_in_frames(own, role, peer)
    with_lines = meet_before_choices(own, role, peer)
    expect theirs == with_lines.1

    // A reason that comes in a frame is held as it was sent, even if it names a `$choice` feature.
    if theirs is :failed(failure) and failure.rejected_by.name != role.name {
      reason = json.decode<Reason>(json.encode(failure.reason))
      expect ours == :failed(Failure { rejected_by: role.peer(), reason })
    } else {
      expect ours == with_lines.0
    }
  }
}

test "in frames, sides with choices end alike, even if one uses the plain calls" (
  first: InsistentPlan,
  second: InsistentPlan,
) {
  (role, calls, max_rounds) = (each(Role.all), each(Calls.all), each(1, 2, 16))
  for (a, b) in pairs_of(first.side(), second.side()) {
    (own, peer) = (a.declare(), b.declare(max_rounds))
    (ours, theirs) = meet_in_frames(own, role, calls, peer)
    expect ours == theirs

    // A peer that uses the plain calls needs a second round to answer an opening that has a choice.
    with_lines = if role is :initiator { outcome_of(own, peer) } else { outcome_of(peer, own) }
    is_short =
      max_rounds == 1 and role is :initiator and calls is :plain and not a.choices.is_empty()

    if is_short and ours is :failed(Failure { reason: :out_of_rounds(_), .. }) {
      expect with_lines is :agreed(_) | :failed(Failure { reason: :out_of_rounds(_), .. })
    } else {
      expect ours == with_lines
    }
  }
}
