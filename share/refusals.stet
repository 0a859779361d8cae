// The refusal that the page has to tell from the server's others.
import calls { CallError }

// This code tells a phone to erase its copy of a relay.
pub const not_on_team = "not_on_team"

pub fn off_the_team() -> CallError {
  calls.not_found("That relay has been deleted, or you aren't on its team.").with_code(not_on_team)
}
