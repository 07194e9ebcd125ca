# Notes

## Open questions about the spec
- **What is a round?** Here it's one proposal or counterproposal, by either side. The acceptance or rejection that ends the handshake isn't a round.
- **Who states the number of rounds?** Each side does, in its declaration, and the smaller number applies. A peer may lower its number in a later proposal, but raising it has no effect.
- **What about a limit that only one side knows?** A limit is required unless it's declared optional, so the handshake fails. An optional one is dropped like any unknown option, along with the features that need it.
- **Can a feature belong to some versions only?** The spec doesn't say so, and here it can't. The version is settled apart from the features and limits.
- **What if a rejection reaches a side that has already finished?** An outcome never changes, so it's ignored, and the two sides' outcomes differ. That takes a faulty peer, or a connection that repeats, reorders or damages messages. It's the one case that rule 7 can't cover.
- **Should a side be told why its peer dropped a feature that it requires?** Here it's only told that the feature wasn't offered, even if both declare it and the cause is a limit whose ranges don't meet. With the roles swapped, the reason names that limit. Saying why would take a new field in a proposal.
- **Is 16 the right default for `max_rounds`?** Sides that disagree about the prerequisites of 15 or more shared features can run out, although terms exist. A larger default would let a stranger haggle for longer.
- **Should a side hold out for better terms?** Here it accepts any proposal that satisfies it. So a peer that isn't this package can open with the lowest version and no optional features, and get them.
- **Should a later release be able to add a field to a topic, such as `{"feature":"zip"}`?** Here it can't: the rejection is read as `malformed`, and its reason is lost. It can add one beside the topic. Reading topics through a stand-in type would allow it, but would change the encodings that callers derive from `Message`.

## Rules that must always hold
1. If we both finish successfully, we hold the same terms.
2. The terms that I finish with satisfy my declaration, whatever the peer sends.
3. A feature that I require is never dropped to reach agreement.
4. No feature is enabled without its prerequisites.
5. The handshake ends within the number of rounds that I stated, and within any smaller number that my peer has stated.
6. We never give up anything that we could both have had, unless we run out of rounds. We don't run out if we both allow the number that README.md says is enough.
7. When it fails and the rejection arrives, we both hold the same reason, and it names what we couldn't agree on.

## Other rules that a user would notice
- Names are compared byte for byte. A feature and a limit may have the same name, and are unrelated.
- Features may need each other. They're then enabled or dropped together.
- An optional limit is still agreed when the features that need it have been dropped.
- If a side finds several conflicts in a proposal, its reason names one: the version, then a limit, then a feature, and of those the first that it declared. A conflict comes before a circle, and a circle before running out of rounds.
- When a failure, a reason or a topic is printed, each control character or mark of direction in it is shown as U+FFFD. Its fields keep just what the peer sent.
- A repeated proposal, or an opening when both sides initiate, ends a pending handshake as `out_of_turn`.
- A message or a reason of a kind that this release doesn't know is `malformed`. So a later release may add fields to the JSON, except inside a topic, but not kinds.
- Dropping a chain of dependents can take time in proportion to the square of its length: about 10 ms for 1,000 features, and 3 s for 16,000. It's quick if each feature is declared after those that it needs.
- A side keeps each proposal that it has countered, and compares the next with them all. With no real limit on rounds, a peer can make it spend 10 s on 80,000 rounds.
- A rejection that lists what's disputed can be several times the size of the line that it answers.
