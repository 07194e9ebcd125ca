// Brings two peers to the same version, features, limits and choices, or names what they can't
// agree on.

pub module

// This code reads what a stranger sends, before anything else has.
must not panic

import ./declaration
import ./dropped
import ./dry_run
import ./embedded
import ./framed
import ./message
import ./negotiation
import ./offer
import ./reason
import ./role
import ./terms

// What each side declares.
pub type Declaration = declaration.Declaration
pub type Feature = declaration.Feature
pub type Limit = declaration.Limit
pub type Choice = declaration.Choice
pub type ChoiceValue = declaration.ChoiceValue
pub type Round = declaration.Round
pub type InvalidDeclaration = declaration.InvalidDeclaration

// One side of a handshake, and how it ends.
pub type Negotiation = negotiation.Negotiation
pub type Role = role.Role
pub type Outcome = negotiation.Outcome
pub type Terms = terms.Terms
pub type Failure = negotiation.Failure

// Why it failed.
pub type Reason = reason.Reason
pub type VersionConflict = reason.VersionConflict
pub type LimitConflict = reason.LimitConflict
pub type MissingLimit = reason.MissingLimit
pub type MissingFeature = reason.MissingFeature
pub type MissingChoice = reason.MissingChoice
pub type ChoiceConflict = reason.ChoiceConflict
pub type UnusableChoice = reason.UnusableChoice
pub type OutOfRounds = reason.OutOfRounds
pub type Dispute = reason.Dispute
pub type Malformed = reason.Malformed
pub type Topic = terms.Topic

// What the sides send each other.
pub type Message = message.Message
pub type Proposal = message.Proposal
pub type Offer = offer.Offer
pub type DroppedFeature = dropped.DroppedFeature
pub type Range = terms.Range

// The same, for a caller that puts a message's parts in frames of its own.
pub type FramedMessage = framed.FramedMessage
pub type FramedProposal = framed.FramedProposal
pub type FramedOffer = framed.FramedOffer
pub type DroppedList = dropped.DroppedList

// A message in a form that can be flattened into a caller's record.
pub type FlatMessage = embedded.FlatMessage

// Returns what peers with these declarations would agree on, or fails as they would. It suits a
// test that a new release can still talk to an old one.
pub fn negotiate(initiator: Declaration, responder: Declaration) -> Terms fails Failure {
  dry_run.negotiate(initiator, responder)
}
