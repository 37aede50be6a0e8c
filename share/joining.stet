// Whether people can create their own accounts. An unreleased script is a secret, so they can't,
// and a producer invites each of them.
pub const anyone_may_join = false
