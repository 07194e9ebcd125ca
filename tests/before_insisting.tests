// The release from before insisting, which has choices and is deployed, for other tests to talk to.
// It's that release's rules for a proposal, and its fields for one in JSON. Don't bring it up to
// date. It borrows the rest of its JSON from the package, where message.tests pins it.
import handshake {
  ChoiceConflict, ChoiceValue, Declaration, Dispute, DroppedFeature, Failure, Message,
  MissingChoice, MissingFeature, Offer, OutOfRounds, Outcome, Proposal, Range, Reason, Role, Round,
  Terms, Topic, UnusableChoice,
}
import json { Json }
import ./before_choices

type Line = propose(ProposalFields) | accept | reject

Line is Json { tag = :member("type") }

data ProposalFields {
  round: Round,
  max_rounds: Round,
  offer: OfferFields,
  dropped: List<DroppedFeature> = [],
}

ProposalFields is Json { omits_defaults = true }

data OfferFields {
  terms: TermsFields,
  versions: List<Int>,
  ranges: Map<Text, Range> = Map(),
  choices: Map<Text, List<ChoiceValue>>? = none,
}

data TermsFields {
  version: Int,
  features: Set<Text> = Set(),
  limits: Map<Text, Int> = Map(),
  choices: Map<Text, Text>? = none,
}

// Leaves a proposal with only the fields that this release knows.
fn known_fields(line: Str) -> Text {
  known = json.decode<Line>(line)
  if known is :propose(_) { json.encode(known) } else { line }
}

pub type Negotiation {
  declaration: Declaration,
  role: Role,
  pub readonly outcome: Outcome = :pending,
  max_rounds: Round,
  round: Int = 0,
  proposed: Terms? = none,
  refused: List<Terms> = [],
}

// Returns the side that speaks first, and its opening line.
pub fn Negotiation.initiate(declaration: Declaration) -> (Negotiation, Text) {
  opening = before_choices.opening_terms(before_choices.declare(declaration))
  var terms = Terms { version: opening.version, features: opening.features, limits: opening.limits }
  for name, choice in declaration.choices { terms.choices[name] = choice.values[0].name }
  max_rounds = declaration.max_rounds
  var side = Negotiation { declaration, role: :initiator, max_rounds }
  line = side.send(:propose(Proposal { round: 1, max_rounds, offer: offer_of(declaration, terms) }))
  (side, line)
}

pub fn Negotiation.respond(declaration: Declaration) -> Negotiation {
  Negotiation { declaration, role: :responder, max_rounds: declaration.max_rounds }
}

// The tests send it nothing that's unreadable, out of turn or past the last round.
pub fn Negotiation.receive_json(edit self, line: Str) -> Text? {
  match json.decode<Message>(known_fields(line)) {
    :propose(proposal) => {
      expect proposal.round == @round + 1 and proposal.round <= @max_rounds
      reply = @answer(proposal) catch Reason(reason) { :reject(reason) }
      if reply is :propose(_) { @refused.push(proposal.offer.terms) }
      return @send(reply)
    }
    :accept(terms) => {
      expect @proposed == terms
      @outcome = :agreed(terms)
    }
    :reject(reason) => @outcome = :failed(Failure { rejected_by: @role.peer(), reason })
  }

  none
}

fn Negotiation.answer(self, proposal: Proposal) -> Message {
  max_rounds = min(@max_rounds, proposal.max_rounds)
  offered = proposal.offer.terms
  if @declaration.allows(offered) { return :accept(offered) }

  var (terms, dropped) = counter_terms(@declaration, proposal)
  terms.choices = @choose(proposal.offer, terms, proposal.dropped + dropped)
  disputed = offered.differences(terms)
  if @refused.has(offered) { fail Reason.circular(Dispute { disputed }) }
  if proposal.round == max_rounds {
    fail Reason.out_of_rounds(OutOfRounds { max_rounds, disputed })
  }

  :propose(Proposal {
    round: proposal.round + 1,
    max_rounds,
    offer: offer_of(@declaration, terms),
    dropped: proposal.dropped + dropped,
  })
}

fn Negotiation.send(edit self, reply: Message) -> Text {
  match reply {
    :propose(proposal) => {
      @max_rounds = proposal.max_rounds
      @round = proposal.round
      @proposed = proposal.offer.terms
    }
    :accept(terms) => @outcome = :agreed(terms)
    :reject(reason) => @outcome = :failed(Failure { rejected_by: @role, reason })
  }

  known_fields(reply.to_json())
}

fn offer_of(own: Declaration, terms: Terms) -> Offer {
  var offer = Offer { terms, versions: own.versions }
  for name, limit in own.limits { offer.ranges[name] = limit.range() }
  for name, choice in own.choices { offer.choices[name] = choice.values }
  offer
}

fn Negotiation.choose(
  self,
  offer: Offer,
  terms: Terms,
  dropped: [DroppedFeature],
) -> Map<Text, Text> {
  var chosen = Map<Text, Text>()
  for name, choice in @declaration.choices {
    theirs = offer.choices.get(name) else {
      if choice.is_required { fail Reason.missing_choice(MissingChoice { name }) }
      continue
    }

    (preferred, others) = if @role is :initiator {
      (choice.values, theirs)
    } else {
      (theirs, choice.values)
    }

    usable = others.filter(value => value.lacks(terms) is none).map(value => value.name)
    if preferred.first_where(each => usable.has(each.name) and each.lacks(terms) is none)
        is some(best) {
      chosen[name] = best.name
    } else if choice.is_required {
      fail choice_refusal(name, choice.values, theirs, terms, dropped)
    }
  }

  chosen
}

fn choice_refusal(
  name: Str,
  ours: [ChoiceValue],
  theirs: [ChoiceValue],
  terms: Terms,
  dropped: [DroppedFeature],
) -> Reason {
  offered = theirs.map(value => value.name)
  value = ours.first_where(value => offered.has(value.name))
    else return :no_common_choice(ChoiceConflict {
      name,
      declared: ours.map(each => each.name),
      offered,
    })

  same = theirs.first_where(other => other.name == value.name) else panic("the value is shared")
  lacks = value.lacks(terms) else same.lacks(terms) else panic("it would have been chosen")
  :unusable_choice(UnusableChoice { name, value: value.name, lacks: root_cause(dropped, lacks) })
}

fn root_cause(dropped: [DroppedFeature], missing: Topic) -> Topic {
  var cause = missing
  for feature in reverse dropped {
    if cause is :feature(name) and name == feature.name { cause = feature.lacks }
  }

  cause
}

// The version, features and limits are countered as they were before choices.
fn counter_terms(own: Declaration, proposal: Proposal) -> (Terms, List<DroppedFeature>) {
  line = Message.propose(proposal).to_json()
  :propose(read) = before_choices.read_message(line) else panic("it's a proposal")
  counter = before_choices.counter_terms(
    before_choices.declare(own),
    read.offer,
  ) catch before_choices.Reason(found) {
    reason = json.decode<Reason>(json.encode(found))
    :missing_feature(missing) = reason else fail reason
    lacks = root_cause(proposal.dropped, missing.lacks)
    fail Reason.missing_feature(MissingFeature { ..missing, lacks })
  }

  before_choices.Terms { version, features, limits } = counter.terms
  dropped = counter.dropped.map(each => DroppedFeature {
    name: each.name,
    lacks: json.decode<Topic>(json.encode(each.lacks)),
  })

  (Terms { version, features, limits }, dropped)
}
