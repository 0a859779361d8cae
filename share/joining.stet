// Whether people can create their own accounts. If not, staff have to invite each of them.
pub const anyone_may_join = true

// The code of the refusal that tells a phone to erase its copy of a relay.
pub const not_on_team = "not_on_team"
