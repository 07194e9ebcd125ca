# Notes

## Open questions about the spec
- **What is a round?** Here it's one proposal or counterproposal, by either side. The acceptance or rejection that ends the handshake isn't a round.
- **Who states the number of rounds?** Each side does, in its declaration, and the smaller number applies.
- **What about a limit that only one side knows?** A limit is required unless it's declared optional, so the handshake fails. An optional one is dropped like any unknown option, along with the features that need it.
- **Can a feature belong to some versions only?** The spec doesn't say so, and here it can't. The version is settled apart from the features and limits.

## Rules that must always hold
1. If we both finish successfully, we hold the same terms.
2. The terms that I finish with satisfy my declaration, whatever the peer sends.
3. A feature that I require is never dropped to reach agreement.
4. No feature is enabled without its prerequisites.
5. The handshake ends within the number of rounds that I stated.
6. We never give up anything that we could both have had, unless we run out of rounds.
7. When it fails, we're both told the same reason, and it names what we couldn't agree on.
