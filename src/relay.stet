// A relay, as it's saved. A form shows the message that follows each `where`.
import ../share/units { Unit }

pub type Name = Text
  where not it.is_blank() and it.char_count() <= 100, "Enter a name of up to 100 characters."

pub type LeadMinutes = Int where 0 <= it <= 120, "Choose from 0 to 120 minutes."

pub data Plan {
  name: Name,
  starts_at: Moment,
  zone: Text,  // Everyone is shown the time at the roadside, wherever they are.
  unit: Unit,
  lead_minutes: LeadMinutes,  // How long before a handoff the next runner has to be ready.
}

// The captain lists people before they have accounts, so `account_id` is none until they join.
pub data Teammate { id: Text, name: Name, account_id: Text? = none }

pub data Relay { plan: Plan, captain_account_id: Text, team: List<Teammate> }

pub fn Relay.has_member(self, account_id: Str) -> Bool {
  claim result == any teammate in @team { teammate.account_id == account_id }

  @team.any(teammate => teammate.account_id == account_id)
}
