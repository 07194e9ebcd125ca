// Brings two peers to the same version, features and limits, or names what they can't agree on.

pub module

import ./declaration
import ./terms

pub type Round = declaration.Round

pub type Declaration = declaration.Declaration
pub type Feature = declaration.Feature
pub type Limit = declaration.Limit
pub type InvalidDeclaration = declaration.InvalidDeclaration
pub type Terms = terms.Terms
pub type Range = terms.Range
pub type Topic = terms.Topic
