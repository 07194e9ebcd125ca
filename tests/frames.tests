// Handshakes in a caller's own frames, with programs that are deployed and can't be changed.
import handshake {
  Choice, Declaration, Failure, Message, MissingChoice, Negotiation, Outcome, Proposal, Reason,
  Role, Terms,
}
import json { Json }
import ./choices { chosen, having, one_of }
import ./older_peers { to_older }
import ./older_release as older

// The program of a caller that does as README.md says.
type Frame = hello(Proposal) | ok(Terms) | no(Reason)
Frame is Json

fn write(message: Message) -> Text {
  json.encode<Frame>(match message {
    :propose(proposal) => :hello(proposal)
    :accept(terms) => :ok(terms)
    :reject(reason) => :no(reason)
  })
}

fn read(line: Str) -> Message {
  match json.decode<Frame>(line) {
    :hello(proposal) => :propose(proposal)
    :ok(terms) => :accept(terms)
    :no(reason) => :reject(reason)
  }
}

// The deployed program that has choices, and passes plain values to `receive`.
type PlainFrame = hello(Proposal) | ok(Terms) | no(Reason)
PlainFrame is Json

fn write_plain(message: Message) -> Text {
  json.encode<PlainFrame>(match message {
    :propose(proposal) => :hello(proposal)
    :accept(terms) => :ok(terms)
    :reject(reason) => :no(reason)
  })
}

fn read_plain(line: Str) -> Message {
  match json.decode<PlainFrame>(line) {
    :hello(proposal) => :propose(proposal)
    :ok(terms) => :accept(terms)
    :no(reason) => :reject(reason)
  }
}

// The same program, deployed with the release from before choices.
type OlderFrame = hello(older.Proposal) | ok(older.Terms) | no(older.Reason)
OlderFrame is Json

fn write_older(message: older.Message) -> Text {
  json.encode<OlderFrame>(match message {
    :propose(proposal) => :hello(proposal)
    :accept(terms) => :ok(terms)
    :reject(reason) => :no(reason)
  })
}

fn read_older(line: Str) -> older.Message {
  match json.decode<OlderFrame>(line) {
    :hello(proposal) => :propose(proposal)
    :ok(terms) => :accept(terms)
    :no(reason) => :reject(reason)
  }
}

// The programs that have choices.
pub type Program = changed | unchanged

// Returns a side, and its opening if it initiates.
fn Program.start(self, own: Declaration, role: Role) -> (Negotiation, Text?) {
  if role is :responder { return (Negotiation.respond(own), none) }
  (side, opening) = Negotiation.initiate(own)
  (side, if self is :changed { write(opening) } else { write_plain(opening) })
}

fn Program.answer(self, edit side: Negotiation, line: Str) -> Text? {
  match self {
    :changed => write(try side.receive(read(line)))
    :unchanged => write_plain(try side.receive(read_plain(line)))
  }
}

// Runs a handshake with the changed program in the given role, and returns both outcomes. It fails
// if either side can't read a frame.
pub fn meet_in_frames(
  own: Declaration,
  role: Role,
  program: Program,
  theirs: Declaration,
) -> (Outcome, Outcome) {
  var (side, opening) = Program.changed.start(own, role)
  var (peer, line) = program.start(theirs, role.peer())
  if opening is some(sent) { line = program.answer(edit peer, sent) }
  while line is some(sent) {
    line = program.answer(edit peer, Program.changed.answer(edit side, sent) else break)
  }

  (side.outcome, peer.outcome)
}

pub fn meet_older_in_frames(
  own: Declaration,
  role: Role,
  theirs: older.Declaration,
) -> (Outcome, older.Outcome) {
  var (side, opening) = Program.changed.start(own, role)
  var (peer, older_opening) = older.Negotiation.initiate(theirs)
  var message: older.Message? = older_opening
  if opening is some(sent) {
    peer = older.Negotiation.respond(theirs)
    message = peer.receive(read_older(sent))
  }

  while message is some(sent) {
    reply = Program.changed.answer(edit side, write_older(sent)) else break
    message = peer.receive(read_older(reply))
  }

  (side.outcome, peer.outcome)
}

fn with_cipher(is_required: Bool) -> Declaration {
  having([Choice { ..one_of("cipher", ["aes256"]), is_required }])
}

test "an optional choice is left out with a peer from before choices" {
  expect meet_older_in_frames(with_cipher(is_required: false), each(Role.all), to_older(having([])))
    == (:agreed(Terms { version: 1 }), :agreed(older.Terms { version: 1 }))
}

test "a required choice fails both sides, and the older one can read its name" {
  role = each(Role.all)
  (ours, theirs) = meet_older_in_frames(with_cipher(is_required: true), role, to_older(having([])))
  reason = Reason.missing_choice(MissingChoice { name: "cipher" })
  expect ours == :failed(Failure { rejected_by: role, reason })

  name = "$choice:cipher"
  expect theirs is :failed(failure)
    and failure.rejected_by.name == role.name
    and failure.reason == :missing_feature(older.MissingFeature { name, lacks: :feature(name) })
}

test "a peer that has the choice agrees on it, whether or not its program has changed" {
  own = with_cipher(is_required: true)
  agreed = Outcome.agreed(chosen("cipher", "aes256"))
  expect meet_in_frames(own, each(Role.all), each(Program.all), own) == (agreed, agreed)
}
