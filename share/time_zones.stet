// The tz database's zone for a machine that hasn't been set up. No race is in it, and a browser
// either doesn't know it or takes it for UTC.
pub const placeholder = "Factory"
