// One side of a handshake. It does no input or output, so its user carries the messages.
import ./choice {
  changes_only_insisted, choose, counter_offer, has_insisted_values, insisted_terms,
  names_choice_conflict,
}
import ./choice_features { choice_feature }
import ./declaration { Declaration, Round }
import ./dropped { root_cause }
import ./framed { FramedMessage, for_peer_before_choices }
import ./line { is_line_of, read_message }
import ./message { Message, Proposal }
import ./offer { Counter, Offer, counter_terms, names_conflict, opening_terms }
import ./reason { Dispute, Malformed, MissingFeature, OutOfRounds, Reason, UnusableChoice }
import ./role { Role }
import ./terms { Terms, Topic, is_safe_to_print }

pub type Outcome = pending | agreed(Terms) | failed(Failure)

// Both sides hold the same Failure once the rejection has been delivered.
pub data Failure { rejected_by: Role, reason: Reason }

pub Failure is Shown {
  fn text(self) -> Text {
    claim is_safe_to_print(result)

    "the {@rejected_by.name} gave up: {@reason}"
  }
}

pub type Negotiation {
  pub readonly declaration: Declaration,
  pub readonly role: Role,
  pub readonly outcome: Outcome = :pending,
  // The smallest max_rounds that either side had stated, as of this side's latest proposal.
  pub readonly max_rounds: Round,
  // The round and the terms of this side's latest proposal, or 0 and none if it has made none.
  pub readonly round: Int = 0,
  pub readonly proposed: Terms? = none,
  // The peer's terms that this side has turned down.
  pub readonly refused: List<Terms> = [],
}
  // Whatever the peer sends, this side only proposes or agrees to terms that satisfy it.
  claim if @outcome is :agreed(terms) { @declaration.is_satisfied_by(terms) }
  claim if @proposed is some(terms) { @declaration.is_satisfied_by(terms) }
  claim (@proposed is none) == (@round == 0)
  claim 0 <= @round <= @max_rounds <= @declaration.max_rounds

// Starts the side that speaks first, and returns it with the message to send.
pub fn Negotiation.initiate(take declaration: Declaration) -> (Negotiation, Message) {
  claim result.1 is :propose(first)
    and first.round == 1
    and first.max_rounds == old declaration.max_rounds
    and result.0.proposed == first.offer.terms

  terms = opening_terms(declaration)
  offer = Offer.of(declaration, terms)
  max_rounds = declaration.max_rounds
  side = Negotiation { declaration, role: :initiator, max_rounds, round: 1, proposed: terms }
  (side, :propose(Proposal { round: 1, max_rounds, offer }))
}

// Starts the side that waits for the first message.
pub fn Negotiation.respond(take declaration: Declaration) -> Negotiation {
  max_rounds = declaration.max_rounds
  Negotiation { declaration, role: :responder, max_rounds }
}

// Takes the peer's next message, and returns the reply to send, if there is one. Send it even if
// the outcome is no longer pending, since that's how the peer learns it. Once the outcome is
// settled, messages are ignored.
pub fn Negotiation.receive(edit self, message: Message) -> Message? {
  claim identical(@declaration, old @declaration) and @role == old @role
  claim if old @outcome is not :pending { result is none and identical(self, old self) }

  // It never stalls: either it finishes, or it answers the next round with the one after that.
  claim if @outcome is :pending {
    @round == old @round + 2 and result is some(:propose(counter)) and counter.round == @round
  }

  // It keeps to the smallest max_rounds so far, and doesn't blame the rounds before they run out.
  claim if result is some(:reject(:out_of_rounds(ended))) {
    message is :propose(proposal)
      and ended.max_rounds == min(old @max_rounds, proposal.max_rounds)
      and proposal.round >= ended.max_rounds
  }

  claim if result is some(:accept(_)) {
    message is :propose(proposal)
      and proposal.round == old @round + 1
      and proposal.round <= min(old @max_rounds, proposal.max_rounds)
  }

  claim if result is some(:propose(counter)) {
    message is :propose(proposal)
      and counter.max_rounds == min(old @max_rounds, proposal.max_rounds)
      and counter.max_rounds == @max_rounds
      and counter.round <= counter.max_rounds
  }

  // It accepts any proposal that satisfies it, has the values that it insists on and comes in turn,
  // and an acceptance of its own.
  claim if old @outcome is :pending
      and message is :propose(proposal)
      and proposal.round == old @round + 1
      and proposal.round <= min(old @max_rounds, proposal.max_rounds)
      and @declaration.is_satisfied_by(proposal.offer.terms)
      and has_insisted_values(@declaration, @role, proposal.offer, proposal.offer.terms) {
    result == :accept(proposal.offer.terms) and @outcome == :agreed(proposal.offer.terms)
  }

  claim if old @outcome is :pending and message is :accept(terms) {
    if old @proposed == terms { @outcome == :agreed(terms) } else { @outcome is :failed(_) }
  }

  // Where it insists, it neither takes nor asks for a value if the peer lists one that it prefers.
  claim if message is :propose(proposal) and result is some(:accept(terms)) {
    has_insisted_values(@declaration, @role, proposal.offer, terms)
  }

  claim if message is :propose(proposal) and result is some(:propose(counter)) {
    has_insisted_values(@declaration, @role, proposal.offer, counter.offer.terms)
  }

  // If it counters terms that satisfy it, it changes only the values that it insists on.
  claim if message is :propose(proposal)
      and @declaration.is_satisfied_by(proposal.offer.terms)
      and result is some(:propose(counter)) {
    changes_only_insisted(@declaration, @role, proposal.offer, counter.offer.terms)
  }

  // It agrees in no other way: only to the peer's terms, saying so, or to those that it last sent.
  claim if old @outcome is :pending and @outcome is :agreed(terms) {
    match message {
      :propose(proposal) => terms == proposal.offer.terms and result == :accept(terms)
      :accept(accepted) => terms == accepted and old @proposed == terms
      :reject(_) => false
    }
  }

  claim if @outcome is :pending {
    result is some(:propose(counter)) and @proposed == counter.offer.terms
  }

  // A failure is just what the rejection says, whichever side sent that.
  claim if old @outcome is :pending and message is :reject(reason) {
    @outcome is :failed(failure) and failure.reason == reason and failure.rejected_by != @role
  }

  claim if old @outcome is :pending and message is not :reject(_) and @outcome is :failed(failure) {
    result == :reject(failure.reason) and failure.rejected_by == @role
  }

  // It doesn't blame a peer falsely. A circle and the count of rounds have claims of their own.
  claim if message is :propose(proposal) and result is some(:reject(reason)) {
    match reason {
      :out_of_turn => proposal.round != old @round + 1
      :circular(_) | :out_of_rounds(_) => true
      else => is_conflict_with(@declaration, proposal, reason)
    }
  }

  // It never haggles over the same terms twice, and doesn't call anything else a circle.
  claim if result is some(:reject(:circular(_))) {
    message is :propose(proposal) and (old @refused).has(proposal.offer.terms)
  }

  claim if @outcome is :pending {
    message is :propose(proposal)
      and not (old @refused).has(proposal.offer.terms)
      and identical(@refused, old @refused + [proposal.offer.terms])
  }

  if @outcome is not :pending { return none }
  match message {
    :propose(proposal) => {
      reply = @answer(proposal) catch reason { :reject(reason) }
      if reply is :propose(_) { @refused.push(proposal.offer.terms) }
      @send(reply)
    }
    :accept(terms) => {
      proposed = @proposed else return @send(:reject(:out_of_turn))
      if terms != proposed {
        dispute = Dispute { disputed: proposed.differences(terms) }
        return @send(:reject(:wrong_terms_accepted(dispute)))
      }

      @outcome = :agreed(proposed)
      none
    }
    :reject(reason) => {
      @outcome = :failed(Failure { rejected_by: @role.peer(), reason })
      none
    }
  }
}

// Does what `receive` does, with messages in JSON. One that can't be read ends the handshake.
pub fn Negotiation.receive_json(edit self, line: [u8]) -> Text? {
  // No line can crash this side, or keep it busy for ever.
  claim never panics
  claim terminates

  claim identical(@declaration, old @declaration) and @role == old @role
  claim if old @outcome is not :pending { result is none and identical(self, old self) }
  claim if @outcome is :pending { @round == old @round + 2 and result is not none }

  // A line that can be read has just the effect of its message, and gets the same reply.
  claim if read_message(line) returns message {
    (side, reply) = after_receiving(old self, message)
    identical(self, side)
      and if reply is some(sent) {
        result is some(text) and is_line_of(text, sent)
      } else {
        result is none
      }
  }

  // Any other line fails the handshake, and the peer is sent the same reason.
  claim if old @outcome is :pending and read_message(line) fails _ {
    @outcome is :failed(failure)
      and failure.rejected_by == @role
      and failure.reason is :malformed(_)
      and result is some(text)
      and is_line_of(text, Message.reject(failure.reason))
  }

  if @outcome is not :pending { return none }
  message = read_message(line) catch e {
    return @send(:reject(:malformed(Malformed { problem: "{e}" }))).to_json()
  }

  (try @receive(message)).to_json()
}

// Does what `initiate` does, for a caller that puts a message's parts in frames of its own.
pub fn Negotiation.initiate_framed(take declaration: Declaration) -> (Negotiation, FramedMessage) {
  spec plain = Negotiation.initiate(old declaration)

  claim identical(result.0, plain.0) and result.1.holds(plain.1)

  // A peer that skips choices can't accept without them, since it finds a feature that it lacks.
  claim every name, _ in old declaration.choices {
    result.1 is :propose(first) and first.offer.terms.features.has(choice_feature(name))
  }

  (side, opening) = Negotiation.initiate(declaration)
  (side, FramedMessage.of(opening))
}

// Does what `receive` does for such a caller, with a reply that the peer's release can read.
pub fn Negotiation.receive_framed(edit self, take message: FramedMessage) -> FramedMessage? {
  // It has just the effect of its message. Only a peer from before choices gets another reply.
  claim {
    (side, reply) = after_receiving(old self, (old message).into_message())
    identical(self, side)
      and if reply is some(plain) {
        sent = if (old message).is_from_before_choices() {
          for_peer_before_choices(plain)
        } else {
          plain
        }

        result is some(framed) and framed.holds(sent)
      } else {
        result is none
      }
  }

  is_before_choices = message.is_from_before_choices()
  reply = try @receive(message.into_message())
  FramedMessage.of(if is_before_choices { for_peer_before_choices(reply) } else { reply })
}

// A claim can't make a call that edits, so this is how one speaks of `receive`.
pub fn after_receiving(take side: Negotiation, message: Message) -> (Negotiation, Message?) {
  reply = side.receive(message)
  (side, reply)
}

// Accepts a proposal or counters it, or fails with the reason to reject it.
fn Negotiation.answer(self, proposal: Proposal) -> Message fails Reason {
  if proposal.round - 1 != @round { fail :out_of_turn }
  max_rounds = min(@max_rounds, proposal.max_rounds)
  if proposal.round > max_rounds {
    fail :out_of_rounds(OutOfRounds { max_rounds, disputed: [] })
  }

  offered = proposal.offer.terms
  counter = if @declaration.allows(offered) {
    terms = insisted_terms(@declaration, @role, proposal.offer) else return :accept(offered)
    Counter { terms, dropped: [] }
  } else {
    counter_proposal(@declaration, @role, proposal)
  }

  // The most specific reason comes first: a conflict, then a circle, then the count of rounds.
  if @refused.has(offered) {
    fail :circular(Dispute { disputed: offered.differences(counter.terms) })
  }

  if proposal.round == max_rounds {
    fail :out_of_rounds(OutOfRounds { max_rounds, disputed: offered.differences(counter.terms) })
  }

  // The peer's list is passed back as it is. Putting its root causes in this side's entries would
  // copy a name that the peer chose once for each dependent.
  dropped = proposal.dropped + counter.dropped
  offer = counter_offer(@declaration, @role, proposal.offer, counter.terms)
  :propose(Proposal { round: proposal.round + 1, max_rounds, offer, dropped })
}

// Returns the most of a proposal that this side can take, or fails with a conflict and its cause.
pub fn counter_proposal(own: Declaration, role: Role, proposal: Proposal) -> Counter fails Reason {
  claim if succeeds { own.is_satisfied_by(result.terms) }
  claim if succeeds { has_insisted_values(own, role, proposal.offer, result.terms) }
  claim if succeeds {
    every name, _ in result.terms.choices { proposal.offer.choices.has(name) }
  }

  claim if fails reason and proposal.offer.choices.is_empty() {
    reason is not :no_common_choice(_) | :unusable_choice(_)
  }

  claim if fails reason { is_conflict_with(own, proposal, reason) }
  claim if fails reason {
    reason is not :circular(_) | :out_of_rounds(_) | :out_of_turn
  }

  var counter = counter_terms(own, proposal.offer) catch :missing_feature(missing) {
    lacks = root_cause(proposal.dropped, missing.lacks)
    fail :missing_feature(MissingFeature { ..missing, lacks })
  }

  // What a value needs may have been dropped just now, for want of something dropped earlier.
  choices = choose(own, role, proposal.offer, counter.terms) catch :unusable_choice(unusable) {
    lacks = root_cause(proposal.dropped, root_cause(counter.dropped, unusable.lacks))
    fail :unusable_choice(UnusableChoice { ..unusable, lacks })
  }

  counter.terms.choices = choices
  counter
}

// Whether a reason is true of this side and this proposal. What's lacking is true too, until it's
// followed through what the peer says was dropped.
spec fn is_conflict_with(own: Declaration, proposal: Proposal, reason: Reason) -> Bool {
  opaque
  match reason {
    :missing_feature(missing) => any lacks: Topic {
      found = Reason.missing_feature(MissingFeature { ..missing, lacks })
      names_conflict(own, proposal.offer, found)
        and missing.lacks == root_cause(proposal.dropped, lacks)
    }
    :missing_choice(_) | :no_common_choice(_) => counter_terms(own, proposal.offer) returns counter
      and names_choice_conflict(own, proposal.offer, counter.terms, reason)
    :unusable_choice(unusable) => counter_terms(own, proposal.offer) returns counter
      and any lacks: Topic {
        found = Reason.unusable_choice(UnusableChoice { ..unusable, lacks })
        names_choice_conflict(own, proposal.offer, counter.terms, found)
          and unusable.lacks == root_cause(proposal.dropped, root_cause(counter.dropped, lacks))
      }
    else => names_conflict(own, proposal.offer, reason)
  }
}

// Holds this side to what a reply says, and returns the reply.
fn Negotiation.send(edit self, take reply: Message) -> Message {
  proved require if reply is :accept(terms) { @declaration.is_satisfied_by(terms) }
  proved require if reply is :propose(proposal) {
    @declaration.is_satisfied_by(proposal.offer.terms)
      and proposal.round <= proposal.max_rounds <= @max_rounds
  }

  match reply {
    :propose(proposal) => {
      @max_rounds = proposal.max_rounds
      @round = proposal.round
      @proposed = proposal.offer.terms
    }
    :accept(terms) => @outcome = :agreed(terms)
    :reject(reason) => @outcome = :failed(Failure { rejected_by: @role, reason })
  }

  reply
}
