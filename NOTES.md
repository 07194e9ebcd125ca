# Notes

## Open questions about the spec
- Should rule 9 also cover a caller's read of a plain `Proposal`, or of a proposal that has the name `dropped` twice? For now both fail on it. Reading either would stop some programs that compile today: those that use `Proposal.dropped` as exactly a List, and those that have a `Message` in an untagged variant.

## Rules that must always hold
1. If we both finish successfully, we hold the same terms.
2. The terms that I finish with satisfy my declaration, whatever the peer sends.
3. A feature that I require is never dropped to reach agreement.
4. No feature is enabled without its prerequisites.
5. The handshake ends within the number of rounds that I stated, and within any smaller number that my peer has stated.
6. We never give up anything that we could both have had, unless we run out of rounds. We don't run out if we both allow the number that README.md says is enough.
7. When it fails and the rejection arrives, we both hold the same reason, and it names what we couldn't agree on. The exceptions are a rejection that comes late, and a release from before choices, both below.
8. When we both use this package and every message arrives once and in order, what a failure says is lacking is the required feature or one of its prerequisites, or a prerequisite of the value that it names. It's something that one of us doesn't declare, or a limit with no common value.
9. Nothing that a peer says about why it left a feature out changes whether we agree, or on what, also when its message is inside a record of mine. The open question has two reads that still fail.
10. Whatever the peer sends, I finish with each choice that I require, and only with values that I declared and that have their prerequisites.
11. When we both use this release and agree, we hold the same value for each choice, and no value that's earlier in the order that counts would have worked for us both. That's the responder's if it alone insists on that choice, and otherwise the initiator's. The version, features and limits are what they'd be without choices.
12. When every message arrives once and in order, the release from before choices and this one both agree on the same terms, or both fail. That takes it that the older side has no feature with a reserved name, below. It holds in a caller's own frames too, if the caller does as README.md shows, and there also with a later peer whose program is unchanged.
13. When I insist, and agree with a peer that uses this package with an ordinary list, no value that I prefer would have worked for us both. That includes the release from before insisting.
14. Insisting on one choice never changes the value of another.
15. When we both insist on the same choice, the initiator's order counts.

## Other rules that a user would notice
- A round is one proposal or counterproposal, by either side. The acceptance or rejection that ends the handshake isn't one.
- Each side states its `max_rounds`, 16 by default, and the smaller applies. A peer may lower its number in a later proposal, but raising it has no effect. Sides that disagree about the prerequisites of 15 or more shared features can run out at the default, although terms exist.
- A limit is required unless it's declared optional, so one that only one side knows fails the handshake. An optional one is dropped, along with the features that need it.
- An outcome never changes. A rejection that reaches a side that has finished is ignored, and the two outcomes then differ. That takes a faulty peer, or a connection that repeats, reorders or damages messages.
- A side accepts any proposal that satisfies it, unless it insists on a better value. So a peer that isn't this package can open with the lowest version and no optional features, and get them.
- A side that insists judges what would work by the lists in the peer's latest offer. If a proposal satisfies it but a better value would work, it counters with just that value changed, or with an optional choice put back. If no round is left, the handshake fails as `out_of_rounds`, and if the peer comes back with the same terms, as `circular`.
- For now, features belong to every version. The version is settled apart from the features and limits.
- A topic takes no added field. A rejection that has one there is `malformed`, and its reason is lost. A later release can add a field beside the topic.
- Names are compared byte for byte. A feature, a limit and a choice may have the same name, and are unrelated.
- Features may need each other. They're then enabled or dropped together.
- An optional limit is still agreed when the features that need it have been dropped.
- If a side finds several conflicts in a proposal, its reason names one: the version, then a limit, then a feature, then a choice, and of those the first that it declared. A conflict comes before a circle, and a circle before running out of rounds.
- If a required feature lacks several things, its reason names one. The same two declarations in the same roles always give the same one.
- If no shared value of a required choice can be used, the reason names the first of them in the list of the side that gives up.
- A side that can't accept a proposal settles its choices from the offer's lists of values. A choice that has no list there wasn't offered, whatever the offer's terms say.
- An opening has each of the initiator's choices, so it takes a second round to leave one out, as it does a feature. With a `max_rounds` of 1, even an optional choice fails the handshake with a peer that doesn't declare it.
- A feature's name can't begin with `$choice`. A limit's, a choice's or a value's can. An older release doesn't refuse such a name. If it responds with a feature `$choice:NAME` to a side that has the choice NAME, it may agree while that side fails.
- A release from before choices sees the choice NAME as the feature `$choice:NAME`, and each reason about a choice as a `missing_feature` of that name. A list of what's disputed has choices last, but that release lists them among its features.
- In frames, a peer counts as from before choices if its offer has no `choices` field. A reason that comes in a frame is held just as it was sent, even if it names a `$choice` feature.
- A proposal's `dropped` is left out of its JSON when it's empty. One that can't be read counts as empty, and doesn't make the line `malformed`, or fail a caller's read of a `Message`, a `FlatMessage` or a `FramedProposal`. If a proposal has the name `dropped` twice, `receive_json` takes that as empty too.
- A counterproposal passes the peer's `dropped` back unchanged, and adds an entry for each shared feature that it drops. So it can be larger than the opening: about four times, if every feature is dropped and the names are short.
- Each proposal lists all of its sender's values, with what they need, even if the peer has no such choice. But where the sender insists and its order counts, a counterproposal's list stops at the first shared value that needs nothing by either side. That keeps rule 6 with the release from before insisting.
- Each proposal names the choices on which its sender insists. That's left out of its JSON when there are none.
- When a failure, a reason or a topic is printed, each control character or mark of direction in it is shown as U+FFFD. Its fields keep just what the peer sent.
- A repeated proposal, or an opening when both sides initiate, ends a pending handshake as `out_of_turn`.
- A message or a reason of a kind that this release doesn't know is `malformed`. So a later release may add fields to the JSON, except inside a topic, but not kinds.
- Dropping a chain of dependents can take time in proportion to the square of its length: about 10 ms for 1,000 features, and 3 s for 16,000. It's quick if each feature is declared after those that it needs.
- A side keeps each proposal that it has countered, and compares the next with them all. With no real limit on rounds, a peer can make it spend 10 s on 80,000 rounds.
- A rejection that lists what's disputed can be several times the size of the line that it answers.
