// Whether people can create their own accounts. Commissioners are appointed, so the ward office
// invites each of them.
pub const anyone_may_join = false
