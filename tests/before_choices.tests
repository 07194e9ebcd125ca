// The release from before choices, which is deployed, for other tests to talk to. It's that
// release's code without its claims, comments, wording or checks on a declaration. Don't bring it
// up to date.
import handshake { Feature, Limit }
import json { Json }

pub data Terms { version: Int, features: Set<Text> = Set(), limits: Map<Text, Int> = Map() }

pub fn Terms.differences(self, other: Terms) -> List<Topic> {
  var topics = List<Topic>()
  if @version != other.version { topics.push(:version) }
  for name in @features.union(other.features) {
    if @features.has(name) != other.features.has(name) { topics.push(:feature(name)) }
  }

  for name in Set.of(@limits.keys() + other.limits.keys()) {
    if @limits.get(name) != other.limits.get(name) { topics.push(:limit(name)) }
  }

  topics
}

pub data Range { min: Int, max: Int }

pub fn Range.has(self, value: Int) -> Bool { @min <= value <= @max }

pub fn Range.overlaps(self, other: Range) -> Bool { max(@min, other.min) <= min(@max, other.max) }

pub Range is Json

pub type Topic = version | feature(Text) | limit(Text)

pub Topic is Json

pub type Reason =
  | no_common_version(VersionConflict)
  | no_common_value(LimitConflict)
  | missing_limit(MissingLimit)
  | missing_feature(MissingFeature)
  | circular(Dispute)
  | out_of_rounds(OutOfRounds)
  | out_of_turn
  | wrong_terms_accepted(Dispute)
  | malformed(Malformed)

pub Reason is Json { tag = :member("reason") }

pub data VersionConflict { declared: List<Int>, offered: List<Int> }

pub data LimitConflict { name: Text, declared: Range, offered: Range }

pub data MissingLimit { name: Text }

pub data MissingFeature { name: Text, lacks: Topic }

pub data OutOfRounds { max_rounds: Int, disputed: List<Topic> }

pub data Dispute { disputed: List<Topic> }

pub data Malformed { problem: Text }

pub type Round = Int where it >= 1

pub data Declaration {
  versions: List<Int>,
  features: Map<Text, Feature>,
  limits: Map<Text, Limit>,
  max_rounds: Round,
}

fn range_of(limit: Limit) -> Range { Range { min: limit.min, max: limit.max } }

fn feature_allows(feature: Feature, name: Str, terms: Terms) -> Bool {
  if not terms.features.has(name) { return not feature.is_required }
  feature.needs.all(need => terms.features.has(need))
    and feature.needs_limits.all(need => terms.limits.has(need))
}

fn limit_allows(limit: Limit, agreed: Int?) -> Bool {
  if agreed is some(value) { range_of(limit).has(value) } else { not limit.is_required }
}

pub fn Declaration.allows(self, terms: Terms) -> Bool {
  @versions.has(terms.version)
    and terms.features.all(name => @features.has(name))
    and terms.limits.all((name, _) => @limits.has(name))
    and @features.all((name, feature) => feature_allows(feature, name, terms))
    and @limits.all((name, limit) => limit_allows(limit, terms.limits.get(name)))
}

pub data Offer { terms: Terms, versions: List<Int>, ranges: Map<Text, Range> = Map() }

pub fn Offer.of(own: Declaration, take terms: Terms) -> Offer {
  var ranges = Map<Text, Range>()
  for name, limit in own.limits { ranges[name] = range_of(limit) }
  Offer { terms, versions: own.versions, ranges }
}

pub fn opening_terms(own: Declaration) -> Terms {
  version = own.versions.max() else panic("a declaration has a version")
  var limits = Map<Text, Int>()
  for name, limit in own.limits { limits[name] = limit.preferred else limit.max }
  Terms { version, features: Set.of(own.features.keys()), limits }
}

pub data DroppedFeature { name: Text, lacks: Topic }

pub data Counter { terms: Terms, dropped: List<DroppedFeature> }

pub fn counter_terms(own: Declaration, offer: Offer) -> Counter fails Reason {
  version = counter_version(own, offer)
  limits = counter_limits(own, offer)
  (features, dropped) = counter_features(own, offer.terms.features, limits)
  Counter { terms: Terms { version, features, limits }, dropped }
}

fn counter_version(own: Declaration, offer: Offer) -> Int fails Reason {
  if own.versions.has(offer.terms.version) { return offer.terms.version }
  offered = Set.of(offer.versions)
  own.versions.filter(version => offered.has(version)).max()
    else fail :no_common_version(VersionConflict {
      declared: own.versions,
      offered: offer.versions,
    })
}

fn counter_limits(own: Declaration, offer: Offer) -> Map<Text, Int> fails Reason {
  var values = Map<Text, Int>()
  for name, limit in own.limits {
    if counter_value(name, limit, offer) is some(value) {
      values[name] = value
    } else if limit.is_required {
      fail limit_refusal(name, limit, offer)
    }
  }

  values
}

fn counter_value(name: Str, limit: Limit, offer: Offer) -> Int? {
  value = try offer.terms.limits.get(name)
  if conflicting_range(name, limit, offer) is not none { return none }
  max(limit.min, min(value, limit.max))
}

fn conflicting_range(name: Str, limit: Limit, offer: Offer) -> Range? {
  offered = try offer.ranges.get(name)
  if offered.overlaps(range_of(limit)) { none } else { offered }
}

fn limit_refusal(name: Str, limit: Limit, offer: Offer) -> Reason {
  offered = conflicting_range(name, limit, offer) else return :missing_limit(MissingLimit { name })
  :no_common_value(LimitConflict { name, declared: range_of(limit), offered })
}

fn counter_features(
  own: Declaration,
  offered: Set<Text>,
  limits: Map<Text, Int>,
) -> (Set<Text>, List<DroppedFeature>) fails Reason {
  dropped = dropped_features(own, offered, limits)
  var kept = Set<Text>(), newly_dropped = List<DroppedFeature>()
  for name, feature in own.features {
    if dropped.get(name) is some(lacks) {
      if feature.is_required { fail :missing_feature(MissingFeature { name, lacks }) }
      if offered.has(name) { newly_dropped.push(DroppedFeature { name, lacks }) }
    } else {
      kept.add(name)
    }
  }

  (kept, newly_dropped)
}

fn dropped_features(
  own: Declaration,
  offered: Set<Text>,
  limits: Map<Text, Int>,
) -> Map<Text, Topic> {
  var dropped = Map<Text, Topic>()
  for name, _ in own.features {
    if not offered.has(name) { dropped[name] = :feature(name) }
  }

  loop {
    decreases own.features.size - dropped.size

    dropped_before = dropped.size
    for name, feature in own.features {
      if not dropped.has(name) and missing_prerequisite(feature, dropped, limits) is some(cause) {
        dropped[name] = cause
      }
    }

    if dropped.size == dropped_before { return dropped }
  }
}

fn missing_prerequisite(
  feature: Feature,
  dropped: Map<Text, Topic>,
  limits: Map<Text, Int>,
) -> Topic? {
  for need in feature.needs {
    if dropped.get(need) is some(cause) { return cause }
  }

  :limit(try feature.needs_limits.first_where(need => not limits.has(need)))
}

pub type Message = propose(Proposal) | accept(Terms) | reject(Reason)

pub data Proposal {
  round: Round,
  max_rounds: Round,
  offer: Offer,
  dropped: List<DroppedFeature> = [],
}

Proposal is Json { omits_defaults = true }

pub fn Proposal.root_cause(self, missing: Topic) -> Topic {
  var cause = missing
  for feature in reverse @dropped {
    if cause is :feature(name) and name == feature.name { cause = feature.lacks }
  }

  cause
}

pub Message is Json { tag = :member("type") }

pub fn Message.to_json(self) -> Text { json.encode(self) }

pub fn read_message(line: [u8]) -> Message fails json.Error {
  json.decode<Message>(line) catch e {
    :propose(bare) = json.decode<BareMessage>(line) else fail e
    :propose(Proposal { round: bare.round, max_rounds: bare.max_rounds, offer: bare.offer })
  }
}

type BareMessage = propose(BareProposal) | accept(Terms) | reject(Reason)

data BareProposal { round: Round, max_rounds: Round, offer: Offer }

BareMessage is Json { tag = :member("type") }

pub type Role = initiator | responder

pub fn Role.peer(self) -> Role {
  if self is :initiator { :responder } else { :initiator }
}

pub type Outcome = pending | agreed(Terms) | failed(Failure)

pub data Failure { rejected_by: Role, reason: Reason }

pub type Negotiation {
  pub readonly declaration: Declaration,
  pub readonly role: Role,
  pub readonly outcome: Outcome = :pending,
  pub readonly max_rounds: Round,
  pub readonly round: Int = 0,
  pub readonly proposed: Terms? = none,
  pub readonly refused: List<Terms> = [],
}

pub fn Negotiation.initiate(take declaration: Declaration) -> (Negotiation, Message) {
  terms = opening_terms(declaration)
  offer = Offer.of(declaration, terms)
  max_rounds = declaration.max_rounds
  side = Negotiation { declaration, role: :initiator, max_rounds, round: 1, proposed: terms }
  (side, :propose(Proposal { round: 1, max_rounds, offer }))
}

pub fn Negotiation.respond(take declaration: Declaration) -> Negotiation {
  max_rounds = declaration.max_rounds
  Negotiation { declaration, role: :responder, max_rounds }
}

pub fn Negotiation.receive(edit self, message: Message) -> Message? {
  if @outcome is not :pending { return none }
  match message {
    :propose(proposal) => {
      reply = @answer(proposal) catch reason { :reject(reason) }
      if reply is :propose(_) { @refused.push(proposal.offer.terms) }
      @send(reply)
    }
    :accept(terms) => {
      proposed = @proposed else return @send(:reject(:out_of_turn))
      if terms != proposed {
        dispute = Dispute { disputed: proposed.differences(terms) }
        return @send(:reject(:wrong_terms_accepted(dispute)))
      }

      @outcome = :agreed(proposed)
      none
    }
    :reject(reason) => {
      @outcome = :failed(Failure { rejected_by: @role.peer(), reason })
      none
    }
  }
}

pub fn Negotiation.receive_json(edit self, line: [u8]) -> Text? {
  if @outcome is not :pending { return none }
  message = read_message(line) catch e {
    return @send(:reject(:malformed(Malformed { problem: "{e}" }))).to_json()
  }

  (try @receive(message)).to_json()
}

fn Negotiation.answer(self, proposal: Proposal) -> Message fails Reason {
  if proposal.round - 1 != @round { fail :out_of_turn }
  max_rounds = min(@max_rounds, proposal.max_rounds)
  if proposal.round > max_rounds {
    fail :out_of_rounds(OutOfRounds { max_rounds, disputed: [] })
  }

  offered = proposal.offer.terms
  if @declaration.allows(offered) { return :accept(offered) }

  counter = counter_terms(@declaration, proposal.offer) catch :missing_feature(missing) {
    fail :missing_feature(MissingFeature { ..missing, lacks: proposal.root_cause(missing.lacks) })
  }

  if @refused.has(offered) {
    fail :circular(Dispute { disputed: offered.differences(counter.terms) })
  }

  if proposal.round == max_rounds {
    fail :out_of_rounds(OutOfRounds { max_rounds, disputed: offered.differences(counter.terms) })
  }

  dropped = proposal.dropped + counter.dropped
  offer = Offer.of(@declaration, counter.terms)
  :propose(Proposal { round: proposal.round + 1, max_rounds, offer, dropped })
}

fn Negotiation.send(edit self, take reply: Message) -> Message {
  match reply {
    :propose(proposal) => {
      @max_rounds = proposal.max_rounds
      @round = proposal.round
      @proposed = proposal.offer.terms
    }
    :accept(terms) => @outcome = :agreed(terms)
    :reject(reason) => @outcome = :failed(Failure { rejected_by: @role, reason })
  }

  reply
}

// This isn't that release's code. It lets a test declare the same side in both, less its choices.
pub fn declare(declared: handshake.Declaration) -> Declaration {
  Declaration {
    versions: declared.versions,
    features: declared.features,
    limits: declared.limits,
    max_rounds: declared.max_rounds,
  }
}
