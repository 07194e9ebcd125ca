// Brings two peers to the same version, features and limits, or names what they can't agree on.

pub module
