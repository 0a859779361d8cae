// The tz database's zone for a machine that hasn't been set up. No race is in it.
pub const placeholder = "Factory"
