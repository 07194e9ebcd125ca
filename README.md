# handshake

When an old program meets a new one, they must settle how to talk before they begin. This Stet package brings two such peers to the same terms, or tells them both what they can't agree on. The terms are a version, a set of features, limits such as a message's size, and choices such as a cipher.

The package does no input or output. It gives you lines of JSON, and you carry them over your own connection.

If that's all you need, read as far as "What's only tested". The sections after it are for those who have peers on earlier releases of this package, or who carry messages in a form of their own. To change the package itself, start with AGENTS.md.

## Running a handshake
Add the package with `stet add PATH/TO/THIS/FOLDER local/handshake`. This program plays both sides.

```stet
import local/handshake { Choice, ChoiceValue, Declaration, Feature, Limit, Negotiation }

fn main() {
  client_declaration = Declaration.new(
    versions: [2, 3],
    features: [
      Feature { name: "checksums", is_required: true },
      Feature { name: "streams" },
      Feature { name: "resume", needs: ["streams"] },
    ],
    limits: [Limit { name: "message_size", min: 1024, max: 65536 }],
    choices: [Choice {
      name: "compression",
      values: [ChoiceValue { name: "zstd", needs: ["streams"] }, ChoiceValue { name: "gzip" }],
    }],
  )

  server_declaration = Declaration.new(
    versions: [1, 2],
    features: [Feature { name: "checksums" }],
    limits: [Limit { name: "message_size", min: 256, max: 4096 }],
    choices: [Choice { name: "compression", values: [ChoiceValue { name: "gzip" }] }],
  )

  // In real use, these are in two programs, and each line crosses a connection.
  var (client, opening) = Negotiation.initiate(client_declaration)
  var server = Negotiation.respond(server_declaration)
  var line = opening.to_json()
  loop {
    line = server.receive_json(line) else break
    line = client.receive_json(line) else break
  }

  match client.outcome {
    // This prints: version 2, ["checksums"], 4096 bytes, gzip
    :agreed(terms) => {
      (size, compression) = (terms.limits["message_size"], terms.choices["compression"])
      Console.print("version {terms.version}, {terms.features.keys()}, {size} bytes, {compression}")
    }
    :failed(failure) => Console.print("{failure}")
    :pending => Console.print("the server didn't answer")
  }
}
```

1. **Each side declares what it can do,** with `Declaration.new(versions, features, limits, max_rounds, choices)`. That fails if the declaration contradicts itself, or if a feature's name begins with `$choice`, which is reserved.
2. **One side speaks first.** It calls `Negotiation.initiate`, and sends the opening message. The other calls `Negotiation.respond`, and waits.
3. **Each side passes the lines that it reads to `receive_json`,** for as long as its `outcome` is `:pending`. **Send every reply, even when the outcome has just been settled,** since that's how the peer learns it.
4. **The `outcome` ends as `:agreed(terms)` or `:failed(failure)`.**

The connection is your job. It should deliver messages once and in order, or the handshake may fail or stay pending. Put a time limit and a size limit on your reads, and keep `max_rounds` small, since nothing else limits a side's time or memory. The package doesn't authenticate messages, so use a secure connection if someone could tamper with them.

In a test, `handshake.negotiate(initiator, responder)` runs a whole handshake in memory, and `declaration.allows(terms)` says whether some terms satisfy a declaration. demo/main.stet is a longer program, which prints each message.

## How terms are chosen
The initiator proposes everything that it can do. The sides then take turns to accept, counter or reject.

- **The version** is the highest that both sides speak.
- **A `Feature`** is optional unless it `is_required`. It's enabled if both sides know it, and it has the prerequisites that either side gives it, which are other features (`needs`) and limits (`needs_limits`). If not, it's dropped with its dependents.
- **A `Limit`** gets the value in both ranges that's nearest to the initiator's `preferred` value, or else to its `max`. It's required unless you say `is_required: false`, and then it's dropped if the peer doesn't know it or the ranges don't meet.
- **A `Choice`** gets the first value in the initiator's list that both sides declare, and whose `needs` and `needs_limits`, by both sides, are in the terms. It's required unless you say `is_required: false`, and then it's left out if there's no such value. Choices have no say in the rest of the terms, so a feature stays enabled even if the value that needs it loses. Nothing can need a choice.

So when you add a limit or a choice to a protocol that's in use, make it optional.

A round is one proposal or counterproposal, and the acceptance or rejection at the end isn't one. Each side's `max_rounds` is 16 unless you give it, and the smaller applies. Two rounds are enough if the sides give their shared features the same prerequisites. If they don't, it takes at most one more for each feature or limit that they share. So the default is always enough for 14 of those, though with more the sides may run out. Choices don't add to that number.

### Insisting on your own order
If a choice `insists_on_order`, its order counts in place of the peer's ordinary list, whichever side initiates. So a server that keeps `3des` for a few old devices needn't give it to every client that lists it first.

```stet
import local/handshake { Choice, ChoiceValue, Declaration }

fn main() {
  (aes256, triple_des) = (ChoiceValue { name: "aes256" }, ChoiceValue { name: "3des" })
  server = Declaration.new([1], choices: [
    Choice { name: "cipher", values: [aes256, triple_des], insists_on_order: true },
  ])

  client = Declaration.new([1], choices: [Choice { name: "cipher", values: [triple_des, aes256] }])
  device = Declaration.new([1], choices: [Choice { name: "cipher", values: [triple_des] }])
  Console.print(handshake.negotiate(client, server).choices["cipher"])  // This prints: aes256
  Console.print(handshake.negotiate(device, server).choices["cipher"])  // This prints: 3des
}
```

Insisting changes only which value that choice gets, whether it's required or optional, and `allows` takes no notice of it.

- **If both sides insist,** the initiator's order counts. So insisting corrects a poor list, but doesn't stop a client that insists too, or that lists only `3des`. To rule a value out, don't declare it.
- **It can take a round.** A side counters terms that it would otherwise accept, if a value that it prefers would work. It doesn't settle for less, so it fails as `out_of_rounds` if no round is left, and as `circular` if the peer comes back with the same terms.

## When a handshake fails
A `Failure` says which side gave up, and has one of these reasons.

| Reason | What it names |
|-|-|
| `no_common_version` | Both sides' versions. |
| `no_common_value` | A required limit, and both sides' ranges. |
| `missing_limit` | A required limit that wasn't offered. |
| `missing_feature` | A required feature, and what it `lacks`. |
| `missing_choice` | A required choice that wasn't offered. |
| `no_common_choice` | A required choice, and both sides' values. |
| `unusable_choice` | A required choice, one of its shared values, and what that `lacks`. |
| `circular` | What's in dispute, when the peer comes back with terms that were already countered. |
| `out_of_rounds` | `max_rounds`, and what was still in dispute. |
| `out_of_turn`, `wrong_terms_accepted`, `malformed` | How the peer broke the protocol. |

What a `missing_feature` `lacks` is something that you can go and change. If the peer doesn't declare the feature, it's the feature itself. Otherwise it's a prerequisite, however indirect and by either side's needs, that only one side declares or that's a limit whose ranges don't meet: "it requires the feature resume, which can't work without the feature streams". An `unusable_choice` `lacks` such a prerequisite of its value.

A side learns that from a proposal's `dropped`, which says what each dropped feature lacked. That list is taken on trust, and never affects the terms. If it can't be read, it counts as empty.

## What's proved
**These hold whatever the peer sends.**
- The terms that a side agrees to satisfy its declaration. They have its required features, limits and choices, each enabled feature and chosen value has its prerequisites, each limit is in range, and nothing is undeclared.
- A side agrees in only two ways: it accepts the peer's proposal and tells the peer so, or the peer accepts its latest one.
- A side never makes, counters or accepts a proposal past the smallest `max_rounds` that either side has stated so far, even if the peer goes on to state a larger one. Each message either ends its handshake or uses up two rounds, and it never counters the same terms twice.
- A side accepts any proposal that satisfies it, and that comes in turn and within the rounds, unless it insists on a better value. If it counters terms that satisfy it, it changes only the values of choices that it insists on.
- When a side insists on a choice, the terms that it accepts or counters with have its best value that would work for both sides, if there is one. It judges that by the peer's list in the proposal that it's answering. The exception is a responder whose peer says that it insists too.
- When a side rejects a proposal, its reason is true: the proposal is out of turn, the rounds have run out, the terms were already countered, or they conflict with the side's declaration. A conflict is judged by the versions, ranges and lists of values that the peer sent. What it says that a feature or a value `lacks` really can't be had, unless that came from the peer's `dropped`.
- Once a proposal has been read, its `dropped` can change only what a reason says is lacking, and the list that's passed back.
- A side that gives up replies with its reason, and a waiting side that's sent a rejection fails with that reason. An outcome never changes once it's settled.
- `receive_json` reads what `to_json` wrote as the same message, and rejects a line that it can't read as `malformed`. It returns for any bytes at all, and nothing in the package panics.
- A printed failure, reason or topic has no line breaks or terminal escapes.

**These hold when both sides use this release, even if messages are lost, repeated or reordered.**
- If both finish successfully, they hold the same terms, including the value of each choice.
- If one says that its peer gave up, the peer holds that same failure.

**These hold when both sides use this release, and every message arrives once and in order.**
- Neither side is left waiting. They end with the same terms, or with the same failure.
- If any terms would satisfy both sides, they agree or run out of rounds. They don't run out if both allow the rounds that "How terms are chosen" says are enough, and they never use more than that.
- What they agree on has the highest version, and every feature and limit, that they could have had without choices. Each limit has the value in both ranges that's nearest to the initiator's preference.
- With those features and limits, no value that comes before the chosen one would work for both sides, and no choice is left out that has a value that would. That's in the responder's order if it alone insists, and otherwise in the initiator's.
- If two handshakes differ only in what the sides insist on, and both end in agreement, they have the same version, features and limits. A choice's value can differ only if a side insists on that choice in one of them and not in the other.
- A failure that isn't `out_of_rounds` has one of the first seven reasons in the table, and it's true. The versions, ranges or values that it gives are the declared ones, and don't meet. The limit, feature or choice that it names is required by the side that gave up, and the two couldn't have had it. What it `lacks` is as "When a handshake fails" says, and an `unusable_choice` names a value that both sides declare.

**The proofs stop here.**
- On a faulty network the sides may end differently. One may have agreed while the other is still waiting or has failed, and if two rejections cross, each side keeps its own.
- The laws about two sides assume that each message is unchanged, and from this one handshake. With any other peer than this release, only the first list is proved.
- A side takes on trust its peer's reasons, its lists of values and their needs, and what it says a dropped feature lacked. So insisting doesn't stop a peer that leaves a better value out of its list, or sends no list, even if it listed that value in an earlier round.
- The proofs take the claims of Stet's libraries as given, including those of the JSON reader.

## What's only tested
- Tests check which declarations are refused, and how reasons are worded.
- They check which reason is given when several apply, that insisting doesn't change the reason for a conflict, and that the same two declarations name the same cause each time.
- They check the reason that's given for a wrong acceptance, and which two sets of terms a `disputed` list compares. It's proved that such a handshake fails, and that the comparison is right.
- They check which lines can't be read, that unknown fields are skipped except inside a topic, and that an unreadable `dropped` counts as empty.
- They check that the JSON stays the same from one release to the next, by writing and reading a fixed line for each kind of message and reason.
- They check that `handshake.negotiate` gives the same answer as two real sides.

## Peers on earlier releases
This release talks to three earlier ones, in either role. Each is named for what the next one added.

**The release from before insisting** has only ordinary lists, and gives way to a side that insists. It goes back to the initiator's order each time that it counters, so it may take one more round than this release would. The number that "How terms are chosen" says is enough still is. To keep it so, the list in a counterproposal from the side that insists stops at the first shared value that needs nothing. Two sides that don't insist send just that release's lines.

**The release from before choices** counts as a peer that declares none. An optional choice is left out, and a required one fails the handshake on both sides. Two sides without choices send just that release's lines.

That release skips fields that it doesn't know. To keep it from accepting terms whose choices it hasn't seen, a message's JSON also lists each choice as a feature, such as `$choice:compression`. It sees each reason about a choice as a `missing_feature` of that name. It doesn't refuse a feature whose name begins with `$choice`, so **rename any such feature there.**

**The release from before `dropped`** has no choices either. It skips that list and doesn't send it, so with such a peer a reason may name a feature that both sides have.

## A message in your own JSON
A `Message` can be a field of your own record. It's written just as `to_json` writes it, and you pass what you've read to `side.receive(message)`, which returns its reply as a `Message`. A `dropped` that can't be read counts as empty. Anything else that's wrong fails the read, including a field that's given twice, even if that's `dropped`.

To flatten a message into your record, make the field a `format.Flat<FlatMessage>`, since a `format.Flat<Message>` doesn't compile. The lines are those of a flattened `Message` in the release from before choices.

```stet
import format
import json { Json }
import local/handshake { Declaration, FlatMessage, Negotiation }

data Numbered is Json { id: Int, m: format.Flat<FlatMessage> }

fn main() {
  (_, opening) = Negotiation.initiate(Declaration.new([1]))
  line = json.encode(Numbered { id: 1, m: format.Flat(FlatMessage.of(opening)) })

  // This prints: {"type":"propose","id":1,"round":1,"max_rounds":16,"offer":{"terms":{"version":1,"features":[],"limits":{}},"versions":[1],"ranges":{}}}
  Console.print(line)

  message = json.decode<Numbered>(line).m.value.into_message()
  Console.print("{message == opening}")  // This prints: true
}
```

## Frames of your own
If you take a message apart, to send its proposal, terms or reason in your own way, use the framed calls. A bare `Proposal`, `Terms` or `Reason` has no `$choice` features, so the plain calls aren't safe with a peer from before choices. The framed calls work with that peer, and with a later one that uses the plain calls, and you needn't know which you have. To move from the plain calls to the framed ones, make four changes.

| In place of | Write |
|-|-|
| `Message` | `FramedMessage` |
| `Proposal`, and `Offer` if you build one | `FramedProposal` and `FramedOffer`, which have the same fields and JSON. If you build the offer yourself, make its `choices` none when the peer sent no such field, since that's how a peer from before choices is known |
| `Negotiation.initiate` | `Negotiation.initiate_framed` |
| `side.receive` | `side.receive_framed`, in either role |

```stet
import json { Json }
import local/handshake {
  Choice, ChoiceValue, Declaration, FramedMessage, FramedProposal, Negotiation, Reason, Terms,
}

type Frame = hello(FramedProposal) | ok(Terms) | no(Reason)
Frame is Json

fn write(message: FramedMessage) -> Text {
  json.encode<Frame>(match message {
    :propose(proposal) => :hello(proposal)
    :accept(terms) => :ok(terms)
    :reject(reason) => :no(reason)
  })
}

fn read(line: Str) -> FramedMessage {
  match json.decode<Frame>(line) {
    :hello(proposal) => :propose(proposal)
    :ok(terms) => :accept(terms)
    :no(reason) => :reject(reason)
  }
}

fn main() {
  cipher = Choice { name: "cipher", values: [ChoiceValue { name: "aes256" }], is_required: false }
  own = Declaration.new([1], choices: [cipher])

  // With a server that runs this program:
  var (client, opening) = Negotiation.initiate_framed(own)
  var server = Negotiation.respond(own)
  var line = write(opening)
  loop {
    line = write(server.receive_framed(read(line)) else break)
    line = write(client.receive_framed(read(line)) else break)
  }

  if client.outcome is :agreed(terms) {
    Console.print(terms.choices["cipher"])  // This prints: aes256
  }

  // A server from before choices answers the same opening with this.
  line = `{"hello":{"round":2,"max_rounds":16,"offer":{`
    + `"terms":{"version":1,"features":[],"limits":{}},"versions":[1],"ranges":{}}}}`

  var (second_client, _) = Negotiation.initiate_framed(own)
  if second_client.receive_framed(read(line)) is some(reply) {
    // This prints: {"ok":{"version":1,"features":[],"limits":{},"choices":{}}}
    Console.print(write(reply))
  }
}
```

The frames are those of the plain calls, but for two things. An opening lists each choice as a `$choice` feature, which never reaches the terms that you're handed. And a peer from before choices is told of a `missing_choice` as a `missing_feature` of that name.

A peer that uses the plain calls counters such an opening, even if it has the choice, so **allow at least two rounds.** You get the same terms or reason as you otherwise would. If either side's `max_rounds` is 1, you both fail, and an `out_of_rounds` names the `$choice` feature.

**If you keep the plain calls in your frames,** they work with peers that have choices, but three things can go wrong.
- If you initiate with a choice, a peer from before choices may accept without seeing it. It has then agreed, while you fail as `wrong_terms_accepted`.
- That peer can't read a rejection that names a choice, so it doesn't learn why you failed.
- A `dropped` that can't be read fails the read of a plain `Proposal`, so you never agree. In a `FramedProposal` it counts as empty.

## What an encoding must carry
The JSON in the examples above has all of this. If you write the fields yourself, carry every one, with the framed calls or the plain ones. Most have defaults, so code that forgets one still compiles, and the package can't tell. **Some of these mistakes give the wrong terms with no failure.**

| Carry | Without it |
|-|-|
| Whether it's a proposal, an acceptance or a rejection | The handshake can't go on. |
| A proposal's `round` | The handshake fails as `out_of_turn`. |
| Its `max_rounds` | The peer may counter past your number. You then fail as `out_of_rounds`, and aren't told what was in dispute. |
| The `version`, `features`, `limits` and `choices` of its `offer.terms`, and of an acceptance | **One side may agree while the other fails** as `wrong_terms_accepted`. Or both fail, though terms exist. |
| Among those `features`, an opening's `$choice` ones | **A peer from before choices may agree while you fail.** |
| `offer.versions` | Unless the peer speaks the proposed version, it fails as `no_common_version`, though you share another. |
| `offer.ranges`, with each `min` and `max` | A limit whose ranges don't meet fails the handshake as `circular`, even if it's optional. |
| `offer.choices`, with each value's `name` | A side that counters takes each choice as not offered, so **an optional one is silently left out,** and a required one fails as `missing_choice`. **A side that insists silently takes the peer's value.** |
| The order of those values | **The wrong value may be silently chosen.** |
| Each value's `needs` and `needs_limits` | Each side may pick a value that the other can't use, and they fail as `circular`, though another would work. |
| In a `FramedOffer`, whether `choices` is none or empty. Make it none just when the peer's encoding has no such field | If none is read as empty, a peer from before choices can't read your `missing_choice`. If empty is read as none, a later peer holds a `missing_feature` in its place. |
| `offer.insists_on` | If both sides insist, **they may silently agree by the responder's order,** or fail as `circular`. |
| A proposal's `dropped`, in order, with each `name` and `lacks` | A failure may blame a feature that both sides have. The terms are the same. So if you can't read the list, pass an empty one, or you'd lose an agreement over it. |
| A rejection's reason: all twelve kinds, with all their fields, and each of the four kinds of `Topic` | The peer holds a different reason from yours, or is left waiting if you send none. |

Make a peer's `round` and `max_rounds` with `Round.of(n)`, since building a proposal from a number below 1 panics.

## What's proved and tested for earlier releases and your own encodings
**These are proved.**
- The laws about two sides hold for `Message` values passed to `receive`, and for `FramedMessage` values when both sides use the framed calls, just as they do for lines. That takes it that your encoding delivers each value unchanged.
- `receive_json` does just what `receive` does with a line that it can read.
- `receive_framed` has just the effect of `receive`, and the same reply, but for a `missing_choice` to a peer from before choices. A framed opening has a `$choice` feature for each choice, and is read as the plain opening.
- When `receive_framed` answers a proposal from before choices, it sends no terms that have a choice, and no reason that names one as a choice.
- A `Message` converts to its stand-in and back unchanged. The stand-in is the type that's written in your own JSON, which has the `$choice` features.

**These are only tested.**
- This release and the one from before choices both agree on the same terms or both fail, and that release can read why. The tests talk to a copy of it.
- A handshake with the release from before insisting ends as it would with this one and an ordinary list, if both allow enough rounds, so you get the value that you insist on. The tests talk to a copy of its rules.
- Sides that don't insist, or that have no choices, send those releases' lines. No test talks to the release from before `dropped`, but they do send proposals without that list.
- A whole handshake in frames ends as "Frames of your own" says, with the release from before choices, and with a peer that uses the plain calls.
- "What an encoding must carry" lists every field of a proposal and of terms, and says truly what goes wrong when a proposal loses one.
- An unreadable `dropped` counts as empty in a `Message`, a `FlatMessage` or a `FramedProposal` in your own JSON.
- `json.encode` writes a `Message` as `to_json` does, and `json.decode` reads it back unchanged. The same goes for a flattened `FlatMessage`. That can't be proved, since the JSON library's claims leave out a stand-in that holds a `Map`, and a reader that's written by hand. This one needs both, since `limits`, `ranges` and `choices` are objects with any names, and an unreadable `dropped` is skipped.
