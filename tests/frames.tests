// Handshakes in a caller's own frames, with programs that are deployed and can't be changed.
import handshake {
  Declaration, Failure, FramedMessage, FramedProposal, Message, MissingChoice, Negotiation, Outcome,
  Proposal, Reason, Role, Terms,
}
import json { Json }
import ./helpers { chosen, having, one_of }
import ./older_peers { to_older }
import ./older_release as older

// The program of a caller that does as README.md says.
type Frame = hello(FramedProposal) | ok(Terms) | no(Reason)
Frame is Json

fn write(message: FramedMessage) -> Text {
  json.encode<Frame>(match message {
    :propose(proposal) => :hello(proposal)
    :accept(terms) => :ok(terms)
    :reject(reason) => :no(reason)
  })
}

fn read(line: Str) -> FramedMessage {
  match json.decode<Frame>(line) {
    :hello(proposal) => :propose(proposal)
    :ok(terms) => :accept(terms)
    :no(reason) => :reject(reason)
  }
}

// The deployed program that has choices, and passes plain values to `receive`.
type PlainFrame = hello(Proposal) | ok(Terms) | no(Reason)
PlainFrame is Json

fn write_plain(message: Message) -> Text {
  json.encode<PlainFrame>(match message {
    :propose(proposal) => :hello(proposal)
    :accept(terms) => :ok(terms)
    :reject(reason) => :no(reason)
  })
}

fn read_plain(line: Str) -> Message {
  match json.decode<PlainFrame>(line) {
    :hello(proposal) => :propose(proposal)
    :ok(terms) => :accept(terms)
    :no(reason) => :reject(reason)
  }
}

// The same program, deployed with the release from before choices.
type OlderFrame = hello(older.Proposal) | ok(older.Terms) | no(older.Reason)
OlderFrame is Json

fn write_older(message: older.Message) -> Text {
  json.encode<OlderFrame>(match message {
    :propose(proposal) => :hello(proposal)
    :accept(terms) => :ok(terms)
    :reject(reason) => :no(reason)
  })
}

fn read_older(line: Str) -> older.Message {
  match json.decode<OlderFrame>(line) {
    :hello(proposal) => :propose(proposal)
    :ok(terms) => :accept(terms)
    :no(reason) => :reject(reason)
  }
}

// The programs that have choices.
pub type Program = changed | unchanged

// Returns a side, and its opening if it initiates.
fn Program.start(self, own: Declaration, role: Role) -> (Negotiation, Text?) {
  if role is :responder { return (Negotiation.respond(own), none) }
  match self {
    :changed => {
      (side, opening) = Negotiation.initiate_framed(own)
      (side, write(opening))
    }
    :unchanged => {
      (side, opening) = Negotiation.initiate(own)
      (side, write_plain(opening))
    }
  }
}

fn Program.answer(self, edit side: Negotiation, line: Str) -> Text? {
  match self {
    :changed => write(try side.receive_framed(read(line)))
    :unchanged => write_plain(try side.receive(read_plain(line)))
  }
}

// Runs a handshake with the changed program in the given role, and returns both outcomes. It fails
// if either side can't read a frame.
pub fn meet_in_frames(
  own: Declaration,
  role: Role,
  program: Program,
  theirs: Declaration,
) -> (Outcome, Outcome) {
  var (side, opening) = Program.changed.start(own, role)
  var (peer, line) = program.start(theirs, role.peer())
  if opening is some(sent) { line = program.answer(edit peer, sent) }
  while line is some(sent) {
    line = program.answer(edit peer, Program.changed.answer(edit side, sent) else break)
  }

  (side.outcome, peer.outcome)
}

pub fn meet_older_in_frames(
  own: Declaration,
  role: Role,
  theirs: older.Declaration,
) -> (Outcome, older.Outcome) {
  var (side, opening) = Program.changed.start(own, role)
  var (peer, older_opening) = older.Negotiation.initiate(theirs)
  var message: older.Message? = older_opening
  if opening is some(sent) {
    peer = older.Negotiation.respond(theirs)
    message = peer.receive(read_older(sent))
  }

  while message is some(sent) {
    reply = Program.changed.answer(edit side, write_older(sent)) else break
    message = peer.receive(read_older(reply))
  }

  (side.outcome, peer.outcome)
}

fn with_cipher(is_required: Bool) -> Declaration {
  having([one_of("cipher", ["aes256"], is_required)])
}

test "an optional choice is left out with a peer from before choices" {
  expect meet_older_in_frames(with_cipher(is_required: false), each(Role.all), to_older(having([])))
    == (:agreed(Terms { version: 1 }), :agreed(older.Terms { version: 1 }))
}

test "a required choice fails both sides, and the older one can read its name" {
  role = each(Role.all)
  (ours, theirs) = meet_older_in_frames(with_cipher(is_required: true), role, to_older(having([])))
  reason = Reason.missing_choice(MissingChoice { name: "cipher" })
  expect ours == :failed(Failure { rejected_by: role, reason })

  name = "$choice:cipher"
  expect theirs is :failed(failure)
    and failure.rejected_by.name == role.name
    and failure.reason == :missing_feature(older.MissingFeature { name, lacks: :feature(name) })
}

test "a peer that has the choice agrees on it, whether or not its program has changed" {
  own = with_cipher(is_required: true)
  agreed = Outcome.agreed(chosen("cipher", "aes256"))
  expect meet_in_frames(own, each(Role.all), each(Program.all), own) == (agreed, agreed)
}

test "a peer that has choices, but declares none, holds the same reason" {
  role = each(Role.all)
  reason = Reason.missing_choice(MissingChoice { name: "cipher" })
  failed = Outcome.failed(Failure { rejected_by: role, reason })
  expect meet_in_frames(with_cipher(is_required: true), role, each(Program.all), having([]))
    == (failed, failed)
}

// The deployed programs write and read these, so a change to one breaks the handshake with them.
test "the frames stay as they are, except that an opening lists its choices as features" {
  own = with_cipher(is_required: true)
  opening = `{"hello":{"round":1,"max_rounds":16,"offer":{`
    + `"terms":{"version":1,"features":[],"limits":{},"choices":{"cipher":"aes256"}},"versions":[1],`
    + `"ranges":{},"choices":{"cipher":[{"name":"aes256"}]},"insists_on":[]},"dropped":[]}}`

  marked = opening.replace(`"features":[]`, `"features":["$choice:cipher"]`)
  expect Program.unchanged.start(own, :initiator).1 == opening
  expect Program.changed.start(own, :initiator).1 == marked

  var side = Negotiation.respond(own)
  expect Program.changed.answer(edit side, each(opening, marked))
    == `{"ok":{"version":1,"features":[],"limits":{},"choices":{"cipher":"aes256"}}}`
}

test "no JSON in place of what was dropped stops an agreement" (dropped: json.Sample) {
  var side = Negotiation.respond(having([]))
  line = `{"hello":{"round":1,"max_rounds":16,"dropped":`
    + json.encode(dropped.tree())
    + `,"offer":{"terms":{"version":1},"versions":[1]}}}`

  expect side.receive_framed(read(line)) == :accept(Terms { version: 1 })
}
