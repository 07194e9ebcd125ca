# Reviews

## 2027-01-06, of 985ba84
There's one small bug. No wrong terms, false reason or panic was found.

### What I tried
All of it went through a caller outside the project, which added the package as README.md says.
- 300,000 random handshakes in JSON, against a model written separately. The peer was this release, or the real code of an earlier one (f899003, 01d69d8 or 7fe8482), in either role. They had insisting by either side or both, haggles of up to 8 rounds, `max_rounds` just at README.md's bound and below it, the extreme Ints, and names that are empty, hold control characters or look like `$choice`. All matched. Between two sides of this release, so did `negotiate`, and each line read back unchanged inside a caller's own type.
- 35,000 handshakes without insisting, whose lines are byte for byte those of the deployed release.
- About 40 exchanges written by hand, with repeated keys, nulls, deep nesting, unknown fields, bad UTF-8, repeated and late messages, and peers that change their lists partway.
- 50,000 and 200,000 values, choices, versions, features, limits and unknown fields. The time grows in proportion, to 1.5 s at most. The costs that NOTES.md gives, which the owner has accepted, are still about right.
- README.md's two examples print what they say. Its reason why the direct `json.decode` round trip can't be proved holds too: a tiny stand-in with a List is proved, and the same with a Map or a Set isn't.

### Bugs
1. **A `dropped` that can't be read loses the whole proposal, if the `Message` is inside a caller's own type.** It's small, since no release so far writes such a list. It takes a later release or another program.
   - Input: with `data Frame is Json { m: Message }`, call `json.decode<Frame>` on this, to pass `m` to a responder with `Declaration.new([1])`.
     ```json
     {"m":{"type":"propose","round":1,"max_rounds":16,"offer":{"terms":{"version":1},"versions":[1]},"dropped":[{"name":"zip","lacks":{"codec":"a"}}]}}
     ```
   - Right answer: the proposal with an empty `dropped`, which is accepted. NOTES.md says that one that can't be read counts as empty, and its rule 9 says that nothing there changes whether the sides agree. README.md offers a `Message` as part of a caller's type. `receive_json` accepts the same proposal.
   - What it did: the read fails with `"m.dropped[0].lacks.*": its name must be version, feature, limit or choice`, so the sides never agree. `json.decode<Message>` of the proposal alone fails too.

### Gaps for the owner to decide
README.md or NOTES.md names each of these, and I saw each happen. In the first three, the server insists on `cipher`: `aes256`, `3des`, and the client has `3des`, `aes256`.
1. **Should insisting lock out a deployed client that allows few rounds?** One with a `max_rounds` of 1 used to get `3des`, and now fails as `out_of_rounds`. It can happen at 3 too. Give the client the features `x`, `y` needing `x`, and `h`, and give the server `y`, `h`, and `aes256` needing `h`. The deployed client then fails, while one of this release gets `aes256`.
2. **Should a client that insists too beat the server?** They agree on `3des`. This is NOTES.md's open question.
3. **Should a peer be able to take back a value that it has listed?** A client that isn't this package opens with both values, and is countered with `aes256`. In round 3 it proposes `3des` again, either with no list or newly insisting. The server accepts, though it has seen that `aes256` would work. An opening with `3des` and no list is accepted too. Listing only `3des` from the start would get a client the same.
4. **Is it enough to tell older peers to rename a `$choice` feature?** A responder from before choices that has the feature `$choice:cipher` agrees, while an initiator with the choice `cipher` fails as `wrong_terms_accepted`.
5. **Should an optional choice fail a handshake whose `max_rounds` is 1?** If the responder doesn't declare it, both fail as `out_of_rounds`, although README.md's advice for such peers is to make the choice optional.

## 2027-01-07, of a33887c
No new bug was found. The code is that of the review above, so its bug and its gaps still stand.

### What I tried
This looked where that review didn't, again through a caller outside the project.
- 60,000 random handshakes on a connection that loses, repeats and reorders lines. The peer was this release, or the real code of f899003 or 01d69d8, in either role, with insisting and with few rounds. Every side that agreed held just the terms of a model written separately, so no fault got a worse value past a side that insists. I also fed a side its own replies, which ends as `out_of_turn`.
- A `Message` in a caller's type that renames its fields, is untagged or is read by `decode_strict`, and in a list, an optional and a `json.AsText`. Each reads back. Gap 2 is the one shape that got worse.
- Building or changing a `Declaration` or a `Negotiation` from outside, by braces or from JSON, to get round its checks. None of that compiles.
- About 35 lines written by hand, with CR LF, a byte-order mark, the tag last, null lists, a value that's listed twice, `$choice` as a need, and 15 odd forms of `dropped`. I also printed failures that hold every Unicode character, and no control character or mark of direction got through.
- The time for other shapes of large input: 200,000 versions that share their low bits, 20 MB of names that are nearly alike, 200,000 entries that go wrong only at the end, a `dropped` chain of that length, and 20,000 choices that are insisted on. None took over 0.15 s. An honest haggle of 2,000 rounds took 1.6 s. The slow chain of dependents in NOTES.md also grows with their other needs: 4,000 features take 0.2 s, or 2 s if each has 20 more.
- The demo, which prints what it should.

### Gaps for the owner to decide
I saw each of these happen.
1. **Is it enough to tell a caller with its own encoding to "see to older peers yourself"?** README.md doesn't say how, or what goes wrong. Take a caller that writes `type Line = hello(Proposal) | ok(Terms) | no(Reason)` as JSON, and passes each to `receive`. It still compiles after an upgrade. If it then initiates with an optional choice, as README.md advises for such peers, a responder from before choices **agrees**, while the initiator fails as `wrong_terms_accepted`. The responder can't read that rejection either. With `receive_json`, both agree without the choice.
2. **Should a `Message` still be able to be flattened into a caller's record?** `data Frame is Json { id: Int, m: format.Flat<Message> }` wrote `{"type":"propose","id":1,…}` with the release from before choices (01d69d8). Now `json.encode` of it doesn't compile: "This can't be flattened". Nothing is wrong at run time, but such a caller can't upgrade and keep its lines without writing new code. Neither README.md nor NOTES.md mentions it.
3. **Should a caller's own encoding be able to lose `offer.insists_on` unnoticed?** The field has a default, so code that builds an `Offer` without it still compiles. Take an initiator that insists on `3des`, `aes256`, and a responder that insists on `aes256`, `3des`. They should get `3des`, but agree on `aes256`. If both values need a feature that the sides share, they fail as `circular`. README.md warns only of the failure.
