// Compares whole handshakes with a search of all the terms that there are. The search is written
// from the spec, and calls nothing of the package's.
import handshake {
  Choice, ChoiceValue, Declaration, Failure, Feature, Limit, Negotiation, Outcome, Terms,
  UnusableChoice,
}
import json
import ./frames { Calls, meet_in_frames, meet_before_choices_in_frames }
import ./helpers { meet, outcome_of, rounds_of }
import ./insisting { meet_before_insisting }
import ./peers_before_choices { meet_before_choices }
import ./before_choices
import ./before_insisting

// These are few, so that the two sides often name the same ones.
type FeatureName = a | b | c | d
type LimitName = x | y
type Small = Int where 0 <= it <= 3
type Stance = optional | required | unknown

data FeaturePlan { stance: Stance, needs: List<FeatureName>, needs_limit: LimitName? }
data LimitPlan { stance: Stance, values: [Small; 3] }

data Plan {
  version: Small,
  more_versions: List<Small>,
  features: [FeaturePlan; 4],
  limits: [LimitPlan; 2],
}

data ValuePlan { rank: Small?, needs: FeatureName?, needs_limit: LimitName? }
data ChoicePlan { stance: Stance, values: [ValuePlan; 3] }

data Side {
  versions: List<Int>,
  features: List<Feature> = [],
  limits: List<Limit> = [],
  choices: List<Choice> = [],
}

// Every plan makes a valid declaration.
fn side_of(plan: Plan) -> Side {
  var side = Side { versions: plan.more_versions.map(version => Int(version)) }
  side.versions.push(plan.version)
  for at, limit in plan.limits {
    if limit.stance is :unknown { continue }
    values = limit.values.sorted()
    side.limits.push(Limit {
      name: LimitName.all[at].name,
      min: values[0],
      preferred: values[1],
      max: values[2],
      is_required: limit.stance is :required,
    })
  }

  for at, feature in plan.features {
    if feature.stance is :unknown { continue }
    var declared = Feature {
      name: FeatureName.all[at].name,
      is_required: feature.stance is :required,
    }

    for need in feature.needs.first_items(2) {
      if plan.features[Int(need)].stance is not :unknown { declared.needs.push(need.name) }
    }

    if feature.needs_limit is some(need) and plan.limits[Int(need)].stance is not :unknown {
      declared.needs_limits.push(need.name)
    }

    side.features.push(declared)
  }

  side
}

// The choices and their values are named as features are, since they should be unrelated.
fn Side.with_choices(self, plans: [ChoicePlan; 2]) -> Side {
  var side = copy self
  for at, plan in plans {
    var ranked = List<(Int, ChoiceValue)>()
    for index, planned in plan.values {
      rank = planned.rank else continue
      var value = ChoiceValue { name: FeatureName.all[index].name }
      if planned.needs is some(need) and @features.any(each => each.name == need.name) {
        value.needs.push(need.name)
      }

      if planned.needs_limit is some(need) and @limits.any(each => each.name == need.name) {
        value.needs_limits.push(need.name)
      }

      ranked.push((rank, value))
    }

    if plan.stance is :unknown or ranked.is_empty() { continue }
    side.choices.push(Choice {
      name: FeatureName.all[at].name,
      values: ranked.sorted_by(pair => pair.0).map(pair => pair.1),
      is_required: plan.stance is :required,
    })
  }

  side
}

fn Side.values_of(self, choice: Str) -> List<ChoiceValue> {
  @choices.filter(each => each.name == choice).flat_map(each => each.values)
}

fn Side.can_use(self, choice: Str, name: Str, terms: Terms) -> Bool {
  @values_of(choice).any(
    value => value.name == name
      and value.needs.all(need => terms.features.has(need))
      and value.needs_limits.all(need => terms.limits.has(need))
  )
}

fn Side.declare(self, max_rounds: Int = 16) -> Declaration {
  Declaration.new(@versions, @features, @limits, max_rounds, @choices)
}

// This leaves choices aside.
fn Side.is_happy_with(self, terms: Terms) -> Bool {
  if not @versions.has(terms.version) { return false }
  for name in terms.features {
    feature = @features.first_where(each => each.name == name) else return false
    if feature.needs.any(need => not terms.features.has(need)) { return false }
    if feature.needs_limits.any(need => not terms.limits.has(need)) { return false }
  }

  for name, value in terms.limits {
    if not @limits.any(limit => limit.name == name and limit.min <= value <= limit.max) {
      return false
    }
  }

  @features.all(feature => terms.features.has(feature.name) or not feature.is_required)
    and @limits.all(limit => terms.limits.has(limit.name) or not limit.is_required)
}

// Every set of terms that has these names and values. A value of -1 leaves its limit out.
fn all_terms() -> List<Terms> {
  var all = List<Terms>()
  for version in 0..4 {
    for chosen in 0..16 {
      names = FeatureName.all
        .filter(name => ((chosen >> Int(name)) & 1) == 1)
        .map(name => Text(name.name))
      for x in -1..4 {
        for y in -1..4 {
          var limits = Map<Text, Int>.of_pairs([("x", x), ("y", y)])
          limits.retain((_, value) => value >= 0)
          all.push(Terms { version, features: Set.of(names), limits })
        }
      }
    }
  }

  all
}

const candidates = all_terms()

// The best has the highest version, the most options, and the values nearest the initiator's wish.
fn best_terms(initiator: Side, responder: Side) -> Terms? {
  possible =
    candidates.filter(terms => initiator.is_happy_with(terms) and responder.is_happy_with(terms))
  var best = try possible.max_by(terms => {
    distance = initiator.limits.sum(limit => {
      value = terms.limits.get(limit.name) else return 0
      (value - (limit.preferred else limit.max)).abs()
    })

    (terms.version, terms.features.size + terms.limits.size, -distance)
  })

  // Each choice then gets the first value that both can use. An order that's insisted on counts in
  // place of an ordinary list, and otherwise the initiator's does.
  for choice in initiator.choices {
    insisted = responder.choices.first_where(
      each => each.name == choice.name and each.insists_on_order and not choice.insists_on_order
    )

    value = (insisted else choice).values.first_where(
      each => initiator.can_use(choice.name, each.name, best)
        and responder.can_use(choice.name, each.name, best)
    ) else continue
    best.choices[choice.name] = value.name
  }

  required = (initiator.choices + responder.choices).filter(choice => choice.is_required)
  if required.all(choice => best.choices.has(choice.name)) { best } else { none }
}

fn expect_best(initiator: Side, responder: Side) {
  outcome = outcome_of(initiator.declare(), responder.declare())
  if best_terms(initiator, responder) is some(best) {
    expect outcome == :agreed(best)
    expect handshake.negotiate(initiator.declare(), responder.declare()) == best
    return
  }

  :failed(failure) = outcome else panic("they agreed on terms that don't suit them both")
  expect handshake.negotiate(initiator.declare(), responder.declare()) fails failure
  if failure.rejected_by is :initiator {
    expect is_true(failure.reason, initiator, responder)
  } else {
    expect is_true(failure.reason, responder, initiator)
  }
}

// Whether what a reason names is enough, by itself, to rule out an agreement.
fn is_true(reason: handshake.Reason, own: Side, peer: Side) -> Bool {
  match reason {
    :no_common_version(conflict) => conflict.declared == own.versions
      and conflict.offered == peer.versions
      and not own.versions.any(version => peer.versions.has(version))
    :no_common_value(conflict) => {
      ours = own.limits.first_where(limit => limit.name == conflict.name) else return false
      theirs = peer.limits.first_where(limit => limit.name == conflict.name) else return false
      ours.is_required
        and (ours.max < theirs.min or theirs.max < ours.min)
        and (conflict.declared.min, conflict.declared.max) == (ours.min, ours.max)
        and (conflict.offered.min, conflict.offered.max) == (theirs.min, theirs.max)
    }
    :missing_limit(missing) => own.limits.any(
      limit => limit.name == missing.name and limit.is_required
    ) and not peer.limits.any(limit => limit.name == missing.name)
    :missing_feature(missing) => {
      workable = workable_terms(own, peer)
      own.features.any(feature => feature.name == missing.name and feature.is_required)
        and not workable.any(terms => terms.features.has(missing.name))
        and not workable.any(terms => has_topic(terms, missing.lacks))
        and could_be_changed(missing, own, peer)
    }
    :missing_choice(missing) =>
      own.requires_choice(missing.name) and peer.values_of(missing.name).is_empty()
    :no_common_choice(conflict) => own.requires_choice(conflict.name)
      and conflict.declared == own.values_of(conflict.name).map(value => value.name)
      and conflict.offered == peer.values_of(conflict.name).map(value => value.name)
      and not conflict.offered.is_empty()
      and not conflict.declared.any(name => conflict.offered.has(name))
    :unusable_choice(UnusableChoice { name, value, lacks }) => {
      values = own.values_of(name) + peer.values_of(name)
      named = values.filter(each => each.name == value)
      features = own.features + peer.features
      own.requires_choice(name)
        and named.size == 2
        and not workable_terms(own, peer).any(
          terms => values.any(
            each => own.can_use(name, each.name, terms) and peer.can_use(name, each.name, terms)
          )
        )
        and is_mismatch(lacks, own, peer)
        and named.any(
          each => each.needs.any(need => all_needed_for(need, features).has(lacks))
            or each.needs_limits.any(need => lacks == :limit(need))
        )
    }
    // Two sides that both use this package have no cause for any other.
    else => false
  }
}

fn workable_terms(own: Side, peer: Side) -> List<Terms> {
  (ours, theirs) = (own.relaxed(), peer.relaxed())
  candidates.filter(terms => ours.is_happy_with(terms) and theirs.is_happy_with(terms))
}

fn Side.requires_choice(self, name: Str) -> Bool {
  @choices.any(choice => choice.name == name and choice.is_required)
}

// Whether what a required feature lacks is something that a person could go and change.
fn could_be_changed(missing: handshake.MissingFeature, own: Side, peer: Side) -> Bool {
  if not peer.features.any(feature => feature.name == missing.name) {
    return missing.lacks == :feature(missing.name)
  }

  all_needed_for(missing.name, own.features + peer.features).has(missing.lacks)
    and is_mismatch(missing.lacks, own, peer)
}

fn is_mismatch(topic: handshake.Topic, own: Side, peer: Side) -> Bool {
  match topic {
    :version | :choice(_) => false
    :feature(name) => (own.features + peer.features).count(feature => feature.name == name) == 1
    :limit(name) => match (own.limits + peer.limits).filter(limit => limit.name == name) {
      [_] => true
      [ours, theirs] => ours.max < theirs.min or theirs.max < ours.min
      else => false
    }
  }
}

// A feature itself, and its prerequisites, however indirect.
fn all_needed_for(name: Str, features: [Feature]) -> List<handshake.Topic> {
  var needed: List<handshake.Topic> = [:feature(name)]
  for _ in features {
    for feature in features {
      if not needed.has(:feature(feature.name)) { continue }
      for need in feature.needs { needed.push_unique(:feature(need)) }
      for need in feature.needs_limits { needed.push_unique(:limit(need)) }
    }
  }

  needed
}

fn has_topic(terms: Terms, topic: handshake.Topic) -> Bool {
  match topic {
    :version => true
    :feature(name) => terms.features.has(name)
    :limit(name) => terms.limits.has(name)
    :choice(name) => terms.choices.has(name)
  }
}

// The same side, with nothing required and a version that any other relaxed side has.
fn Side.relaxed(self) -> Side {
  Side {
    versions: [0],
    features: @features.map(feature => Feature { ..feature, is_required: false }),
    limits: @limits.map(limit => Limit { ..limit, is_required: false }),
    choices: @choices.map(choice => Choice { ..choice, is_required: false }),
  }
}

test "the sides find the best terms, or a true reason that there are none" (
  first: Plan,
  second: Plan,
) {
  expect_best(side_of(first), side_of(second))
}

// Most random pairs conflict at once, so this one has them haggle for longer.
test "they do so when one of them requires nothing" (first: Plan, second: Plan) {
  easy = Side { ..side_of(first).relaxed(), versions: [0, 1, 2, 3] }
  expect_best(easy, side_of(second))
  expect_best(side_of(second), easy)
  expect_best(easy, side_of(second).relaxed())
}

// Each of a side's features in turn as the only thing that it requires, so that the handshake goes
// on until that one is dropped.
fn Side.with_one_requirement(self) -> List<Side> {
  @features.map(chosen => Side {
    ..@relaxed(),
    features: @features.map(each => Feature { ..each, is_required: each.name == chosen.name }),
  })
}

test "a required feature's failure names its root cause, whichever side drops it" (
  first: Plan,
  second: Plan,
) {
  peer = side_of(second).relaxed()
  for own in side_of(first).with_one_requirement() {
    expect_best(own, peer)
    expect_best(peer, own)
  }
}

test "fewer rounds change nothing but a handshake that needed more" (
  first: Plan,
  second: Plan,
  ours: Small,
  theirs: Small,
) {
  (initiator, responder) = (side_of(first).relaxed(), side_of(second).relaxed())
  (full, full_rounds) = meet(initiator.declare(), responder.declare())
  (short, short_rounds) = meet(initiator.declare(ours + 1), responder.declare(theirs + 1))
  max_rounds = min(ours, theirs) + 1
  if full_rounds <= max_rounds {
    expect (short, short_rounds) == (full, full_rounds)
  } else {
    expect short_rounds == max_rounds
    expect short is :failed(Failure { reason: :out_of_rounds(ended), .. })
      and ended.max_rounds == max_rounds
      and not ended.disputed.is_empty()
  }
}

test "sides that disagree about prerequisites use a round for each disagreement" {
  // Each feature needs the one before it, but the sides take turns to know that.
  var first = Side { versions: [1], features: [Feature { name: "0" }] }
  var second = Side { versions: [1] }
  for n in 1..12 {
    plain = Feature { name: "{n}" }
    chained = Feature { ..plain, needs: ["{n - 1}"] }
    first.features.push(if n % 2 == 1 { chained } else { plain })
    second.features.push(if n % 2 == 1 { plain } else { chained })
  }

  expect meet(first.declare(), second.declare()) == (:agreed(Terms { version: 1 }), 13)

  // They share 11 features, so the proved number of rounds can't be lowered.
  expect handshake.negotiate(first.declare(13), second.declare()) == Terms { version: 1 }
  expect outcome_of(first.declare(), second.declare(12))
    is :failed(Failure { reason: :out_of_rounds(_), .. })
}

test "two rounds are enough, plus one for each option that the sides share" (
  first: Plan,
  second: Plan,
) {
  (initiator, responder) = (side_of(first).relaxed(), side_of(second).relaxed())
  common = shared_option_count(initiator, responder)
  expect rounds_of(initiator.declare(), responder.declare()) <= 2 + common
}

test "two rounds are enough if shared features have the same prerequisites" (
  first: Plan,
  second: Plan,
  keep: [Bool; 4],
) {
  whole = side_of(first).relaxed()
  var subset = Side { versions: [0], limits: side_of(second).relaxed().limits }
  for at, feature in whole.features {
    is_supported = feature.needs.all(need => subset.features.any(each => each.name == need))
      and feature.needs_limits.all(need => subset.limits.any(each => each.name == need))

    if keep[at] and is_supported { subset.features.push(feature) }
  }

  expect rounds_of(whole.declare(), subset.declare()) <= 2
  expect rounds_of(subset.declare(), whole.declare()) <= 2
}

data PlanWithChoices { plan: Plan, choices: [ChoicePlan; 2] }

fn PlanWithChoices.side(self) -> Side { side_of(@plan).with_choices(@choices) }

// The same side, requiring nothing but its choices.
fn Side.choosy(self) -> Side { Side { ..@relaxed(), choices: @choices } }

test "the sides find the best values too, or a true reason that there are none" (
  first: PlanWithChoices,
  second: PlanWithChoices,
) {
  (a, b) = (first.side(), second.side())
  expect_best(a, b)
  expect_best(a.choosy(), b.choosy())
  expect_best(a.relaxed(), b.relaxed())
}

test "a required choice's failure names its root cause, whichever side drops that" (
  first: Plan,
  second: Plan,
) {
  (own, peer) = (side_of(first).relaxed(), side_of(second).relaxed())
  is_required = each(true, false)
  for feature in own.features {
    needy = ChoiceValue { name: "v", needs: [feature.name] }
    a = Side { ..own, choices: [Choice { name: "a", values: [needy], is_required }] }
    plain = Choice { name: "a", values: [ChoiceValue { name: "v" }], is_required: not is_required }
    b = Side { ..peer, choices: [plain] }
    expect_best(a, b)
    expect_best(b, a)
  }
}

test "choices add no round, except to counter an opening" (
  first: PlanWithChoices,
  second: PlanWithChoices,
) {
  (a, b) = (first.side().choosy(), second.side().choosy())
  plain = rounds_of(Side { ..a, choices: [] }.declare(), Side { ..b, choices: [] }.declare())
  expect rounds_of(a.declare(), b.declare()) <= max(plain, 2)
}

// Has both releases play both sides, and checks that they send the same lines.
fn expect_lines_from_before_choices(initiator: Side, responder: Side, max_rounds: Int) {
  var (speaker, opening) = Negotiation.initiate(initiator.declare(max_rounds))
  var (deployed_speaker, deployed_opening) =
    before_choices.Negotiation.initiate(before_choices.declare(initiator.declare(max_rounds)))
  var listener = Negotiation.respond(responder.declare())
  var deployed_listener =
    before_choices.Negotiation.respond(before_choices.declare(responder.declare()))
  var line = opening.to_json()
  expect line == deployed_opening.to_json()
  loop {
    reply = listener.receive_json(line)
    expect reply == deployed_listener.receive_json(line)
    line = reply else break
    swap(edit speaker, edit listener)
    swap(edit deployed_speaker, edit deployed_listener)
  }
}

test "sides without choices send just the lines that the release from before choices does" (
  first: Plan,
  second: Plan,
) {
  max_rounds = each(1, 2, 16)
  expect_lines_from_before_choices(side_of(first), side_of(second), max_rounds)
  expect_lines_from_before_choices(side_of(first).relaxed(), side_of(second).relaxed(), max_rounds)
}

// The release from before choices lists a disputed choice among its features, and not last.
fn in_order(take outcome: Outcome) -> Outcome {
  if edit outcome is :failed(Failure { reason: :out_of_rounds(ended), .. }) {
    ended.disputed.sort_by(topic => topic is :choice(_))
  }

  outcome
}

fn expect_ends_as_with_no_choices(own: Declaration, peer: Declaration) {
  role = each(handshake.Role.all)
  (ours, theirs) = meet_before_choices(own, role, before_choices.declare(peer))
  with_this_release = if role is :initiator { outcome_of(own, peer) } else { outcome_of(peer, own) }
  expect in_order(ours) == in_order(with_this_release)
  if ours is :agreed(Terms { version, features, limits, choices }) {
    expect choices.is_empty()
      and theirs == :agreed(before_choices.Terms { version, features, limits })
  } else {
    expect theirs is :failed(failure) and failure.reason is not :malformed(_)
  }
}

test "the release from before choices counts as a side with none, and both agree or both fail" (
  first: PlanWithChoices,
  second: Plan,
) {
  (own, peer) = (first.side(), side_of(second))
  (ours, theirs) =
    each((own, peer), (own.choosy(), peer.relaxed()), (own.relaxed(), peer.relaxed()))
  expect_ends_as_with_no_choices(ours.declare(), theirs.declare(each(1, 2, 16)))
}

// Has this release and the one from before insisting play both sides, and checks that they send the
// same lines.
fn expect_lines_from_before_insisting(initiator: Declaration, responder: Declaration) {
  var (speaker, opening) = Negotiation.initiate(initiator)
  var (deployed_speaker, line) = before_insisting.Negotiation.initiate(initiator)
  var listener = Negotiation.respond(responder)
  var deployed_listener = before_insisting.Negotiation.respond(responder)
  expect line == opening.to_json()
  loop {
    reply = listener.receive_json(line)
    expect reply == deployed_listener.receive_json(line)
    expect listener.outcome == deployed_listener.outcome
    line = reply else break
    swap(edit speaker, edit listener)
    swap(edit deployed_speaker, edit deployed_listener)
  }
}

test "sides with ordinary lists send just the lines that the release from before insisting does" (
  first: PlanWithChoices,
  second: PlanWithChoices,
) {
  (a, b) = (first.side(), second.side())
  (ours, theirs) = each((a, b), (a.choosy(), b.choosy()), (a.relaxed(), b.relaxed()))
  expect_lines_from_before_insisting(ours.declare(each(1, 2, 16)), theirs.declare())
}

data InsistentPlan { plan: PlanWithChoices, insists: [Bool; 2] }

fn InsistentPlan.side(self) -> Side {
  var side = @plan.side()
  for at, edit choice in side.choices { choice.insists_on_order = @insists[at] }
  side
}

test "the sides find the best values when either of them insists, or both do" (
  first: InsistentPlan,
  second: InsistentPlan,
) {
  (a, b) = (first.side(), second.side())
  expect_best(a, b)
  expect_best(a.choosy(), b.choosy())
  expect_best(a.relaxed(), b.relaxed())
}

test "insisting changes no other term and no reason, and adds no round after the second" (
  first: InsistentPlan,
  second: InsistentPlan,
) {
  (a, b) = (first.side().choosy(), second.side().choosy())
  (insisted, insisted_rounds) = meet(a.declare(), b.declare())
  (plain, plain_rounds) =
    meet(first.plan.side().choosy().declare(), second.plan.side().choosy().declare())
  expect insisted_rounds <= max(plain_rounds, 2)

  var expected = copy plain
  if edit expected is :agreed(terms) and insisted is :agreed(actual) {
    for choice in b.choices {
      if choice.insists_on_order and terms.choices.has(choice.name) {
        terms.choices[choice.name] = actual.choices[choice.name]
      }
    }
  }

  expect insisted == expected
}

test "the release from before choices counts as a side with none for one that insists too" (
  first: InsistentPlan,
  second: Plan,
) {
  (own, peer) = (first.side(), side_of(second).relaxed())
  expect_ends_as_with_no_choices(
    each(own.choosy(), own.relaxed()).declare(),
    peer.declare(each(1, 16)),
  )
}

fn shared_option_count(a: Side, b: Side) -> Int {
  a.features.count(ours => b.features.any(theirs => theirs.name == ours.name))
    + a.limits.count(ours => b.limits.any(theirs => theirs.name == ours.name))
}

// The peer allows only the rounds that README.md says are enough.
fn expect_ends_as_with_ordinary_list(own: Side, peer: Side) {
  (ours, theirs) = (own.declare(), peer.declare(2 + shared_option_count(own, peer)))
  expect meet_before_insisting(ours, :initiator, theirs).0 == outcome_of(ours, theirs)
  expect meet_before_insisting(ours, :responder, theirs).0 == outcome_of(theirs, ours)
}

test "the release from before insisting ends as this one does with an ordinary list" (
  first: InsistentPlan,
  second: PlanWithChoices,
) {
  (own, peer) = (first.side(), second.side())
  expect_ends_as_with_ordinary_list(own, peer)
  expect_ends_as_with_ordinary_list(own.choosy(), peer.choosy())
  expect_ends_as_with_ordinary_list(own.relaxed(), peer.relaxed())
}

// Random sides seldom share several values and also haggle for long, so these always do. Their
// features are a chain that's dropped a link in each round, and their lists are in opposite orders.
data HagglePlan { links: Small, keeps_feature: Bool, needs: [[Small?; 3]; 2] }

fn HagglePlan.side(self, at: Int, insists_on_order: Bool) -> Side {
  var side = Side { versions: [1] }
  if at == 0 { side.features.push(Feature { name: "link -1" }) }
  if @keeps_feature { side.features.push(Feature { name: "link 3" }) }
  for link in 0..@links {
    needs: List<Text> = if link % 2 == at { ["link {link - 1}"] } else { [] }
    side.features.push(Feature { name: "link {link}", needs })
  }

  var values = List<ChoiceValue>()
  for index, need in @needs[at] {
    needs = side.features.map(each => each.name).filter(name => name == "link {need else 9}")
    values.push(ChoiceValue { name: "{index}", needs })
  }

  if at == 1 { values.reverse() }
  side.choices.push(Choice { name: "cipher", values, insists_on_order })
  side
}

test "the side that insists gets its best value after a long haggle, with either release" (
  plan: HagglePlan,
) {
  at = each(0, 1)
  (own, peer) = (plan.side(at, true), plan.side(1 - at, false))
  expect_ends_as_with_ordinary_list(own, peer)

  features: Set<Text> = if plan.keeps_feature { Set.of(["link 3"]) } else { Set() }
  kept = Terms { version: 1, features }
  best = own.values_of("cipher").first_where(
    each => own.can_use("cipher", each.name, kept) and peer.can_use("cipher", each.name, kept)
  )

  outcome = outcome_of(peer.declare(), own.declare())
  if best is some(value) {
    expect outcome == :agreed(Terms { ..kept, choices: Map.of_pairs([("cipher", value.name)]) })
  } else {
    expect outcome is :failed(Failure { reason: :unusable_choice(_), .. })
  }
}

// Three forms of a pair, since most random pairs conflict at once.
fn pairs_of(a: Side, b: Side) -> List<(Side, Side)> {
  [(a, b), (a.choosy(), b.choosy()), (a.relaxed(), b.relaxed())]
}

test "in frames, a side and the release from before choices end just as they do with lines" (
  first: InsistentPlan,
  second: Plan,
) {
  (role, max_rounds) = (each(handshake.Role.all), each(1, 2, 16))
  for (a, b) in pairs_of(first.side(), side_of(second)) {
    (own, peer) = (a.declare(), before_choices.declare(b.declare(max_rounds)))
    (ours, theirs) = meet_before_choices_in_frames(own, role, peer)
    with_lines = meet_before_choices(own, role, peer)
    expect theirs == with_lines.1

    // A reason that comes in a frame is held as it was sent, even if it names a `$choice` feature.
    if theirs is :failed(failure) and failure.rejected_by.name != role.name {
      reason = json.decode<handshake.Reason>(json.encode(failure.reason))
      expect ours == :failed(Failure { rejected_by: role.peer(), reason })
    } else {
      expect ours == with_lines.0
    }
  }
}

test "in a caller's frames, sides with choices end alike, even if one uses the plain calls" (
  first: InsistentPlan,
  second: InsistentPlan,
) {
  (role, calls, max_rounds) = (each(handshake.Role.all), each(Calls.all), each(1, 2, 16))
  for (a, b) in pairs_of(first.side(), second.side()) {
    (own, peer) = (a.declare(), b.declare(max_rounds))
    (ours, theirs) = meet_in_frames(own, role, calls, peer)
    expect ours == theirs

    // A peer that uses the plain calls needs a second round to answer an opening that has a choice.
    with_lines = if role is :initiator { outcome_of(own, peer) } else { outcome_of(peer, own) }
    is_short =
      max_rounds == 1 and role is :initiator and calls is :plain and not a.choices.is_empty()

    if is_short and ours is :failed(Failure { reason: :out_of_rounds(_), .. }) {
      expect with_lines is :agreed(_) | :failed(Failure { reason: :out_of_rounds(_), .. })
    } else {
      expect ours == with_lines
    }
  }
}
