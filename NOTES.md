# Notes

## Rules that must always hold
1. If we both finish successfully, we hold the same terms.
2. Whatever the peer sends, the terms that I finish with satisfy my declaration. They have each feature, limit and choice that I require, nothing that I didn't declare, and the prerequisites of each feature and chosen value.
3. The handshake ends within the number of rounds that I stated, and within any smaller number that my peer has stated.
4. We never give up anything that we could both have had, unless we run out of rounds. We don't run out if we both allow the number that README.md says is enough.
5. When we both use this package and agree, no value that's earlier in the order that counts would have worked for us both. That's the responder's order if it alone insists on that choice, and otherwise the initiator's, even if we both insist. It holds with the release from before insisting too, whose lists are all ordinary.
6. Choices have no say in the version, features or limits, and insisting on one choice never changes the value of another.
7. When it fails and the rejection arrives, we both hold the same reason, and it names what we couldn't agree on. There are two exceptions. A side that has already finished ignores the rejection, and the release from before choices holds a reason about a choice as one about a feature.
8. When we both use this package and every message arrives once and in order, what a failure says is lacking is the required feature or one of its prerequisites, or a prerequisite of the value that it names. It's something that one of us doesn't declare, or a limit with no common value.
9. Nothing that a peer says about why it left a feature out changes whether we agree, or on what, also when its message is inside a record of mine. This has two limits: a plain `Proposal` with an unreadable `dropped` fails to read, and so does my own JSON if it has `dropped` twice.
10. When every message arrives once and in order, the release from before choices and this one both agree on the same terms, or both fail, unless that release declares a feature with a reserved name. This holds in my own frames too, if I use the framed calls, and there also with a later peer that uses the plain calls.

## Other rules that a user would notice
### Terms
- For now, features belong to every version. The version is settled apart from the features and limits.
- Names are compared byte for byte. A feature, a limit and a choice may have the same name, and are unrelated. Only a feature's name can't begin with `$choice`.
- If the release from before choices responds with a feature `$choice:NAME` to a side that has the choice NAME, it may agree while that side fails.
- Features may need each other. They're then enabled or dropped together.
- An optional limit is still agreed when the features that need it have been dropped.
- A peer that isn't this package can open with the lowest version and no optional features, and get them.
- A side that can't accept a proposal settles its choices from the offer's lists of values. A choice that has no list there wasn't offered, whatever the offer's terms say.
- A side that insists puts back an optional choice that the peer left out, if a value would work.
- An opening has each of the initiator's choices, so it takes a second round to leave one out, as it does a feature. With a `max_rounds` of 1, even an optional choice fails the handshake with a peer that doesn't declare it.

### Reasons
- If a side finds several conflicts in a proposal, its reason names one: the version, then a limit, then a feature, then a choice, and of those the first that it declared. A conflict comes before a circle, and a circle before running out of rounds.
- If a required feature lacks several things, its reason names one. The same two declarations in the same roles always give the same one.
- If no shared value of a required choice can be used, the reason names the first of them in the list of the side that gives up.
- A list of what's disputed has choices last, but the release from before choices lists them among its features.
- A reason that comes in a frame is held just as it was sent, even if it names a `$choice` feature.
- A repeated proposal, or an opening when both sides initiate, ends a pending handshake as `out_of_turn`.
- When a failure, a reason or a topic is printed, each control character or mark of direction in it is shown as U+FFFD. Its fields keep just what the peer sent.

### Messages
- A later release may add a field to the JSON, except inside a topic, but not a kind of message or reason. A rejection with such a topic, or a line of such a kind, is `malformed`.
- A line leaves out a proposal's `dropped` and `insists_on` when they're empty. If it has `dropped` twice, `receive_json` takes that as empty.
- A counterproposal passes the peer's `dropped` back unchanged, and adds an entry for each shared feature that it drops. So it can be larger than the opening: about four times, if every feature is dropped and the names are short.
- Each proposal says which choices its sender insists on. It lists the sender's values, with what they need, even if the peer has no such choice. A counterproposal's list is cut short only where its sender insists and its order counts, and then at a value that needs nothing by either side.

### Costs
- Dropping a chain of dependents can take time in proportion to the square of its length: about 10 ms for 1,000 features, and 3 s for 16,000. It's quick if each feature is declared after those that it needs.
- A side compares each proposal with all that it has countered. With no real limit on rounds, a peer can make it spend 10 s on 80,000 rounds.
- A rejection that lists what's disputed can be several times the size of the line that it answers.
