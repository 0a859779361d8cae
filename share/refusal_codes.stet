// The codes by which the page tells one of the server's refusals from another.

// This tells a phone to erase its copy of a relay.
pub const not_on_team = "not_on_team"
