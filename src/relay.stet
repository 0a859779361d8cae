// A relay, as it's saved.
import tzdata
import unicode
import zone { Zone }
import ../share/handoffs { Handoffs }
import ../share/race { Leg, Name, Plan, Race, Runner }
import ../share/units { Pace }

// Names are the same if they differ only in case, in spacing, or in characters that aren't drawn.
pub fn name_key(name: Str) -> Text {
  visible = unicode.split_where(name, unicode.is_default_ignorable).join("")
  unicode.name_key(unicode.words(visible).join(" "))
}

pub fn clocks_of(plan: Plan) -> Zone {
  tzdata.load(plan.zone) else panic("a zone is checked before it's saved")
}

pub const max_teammates = 100

pub data Teammate {
  id: Text,
  name: Name,
  pace: Pace? = none,
  account_id: Text? = none,  // The captain can list people who haven't joined, or never will.
}

pub const max_legs = 200

// Each change saves the whole relay, so everything in it has a limit.
pub const max_later_reports = 1000

pub const max_relays_per_account = 100

pub data Relay {
  plan: Plan,
  captain_account_id: Text,
  invitation_code: Text,
  family_code: Text,
  team: List<Teammate>,
  legs: List<Leg> = [],
  handoffs: Handoffs = Handoffs(),
} where is_valid_team(team, captain_account_id)

// The captain is on the team, and nobody is on it twice.
fn is_valid_team(team: [Teammate], captain_account_id: Str) -> Bool {
  accounts = team.filter_map(teammate => teammate.account_id)
  accounts.has(captain_account_id) and Set.of(accounts).size == accounts.size
}

pub fn Relay.has_member(self, account_id: Str) -> Bool {
  claim result == any teammate in @team { teammate.account_id == account_id }

  @team.any(teammate => teammate.account_id == account_id)
}

pub fn Relay.teammate(self, id: Str) -> Teammate? { @team.first_where(it => it.id == id) }

// All that its board is worked out from. It has no link's code, and nobody's account.
pub fn Relay.race(self) -> Race {
  claim identical(result.plan, @plan) and identical(result.legs, @legs)
  claim identical(result.handoffs, @handoffs)
  claim identical(result.team, @team.map(it => Runner { id: it.id, name: it.name, pace: it.pace }))

  Race {
    plan: @plan,
    team: @team.map(it => Runner { id: it.id, name: it.name, pace: it.pace }),
    legs: @legs,
    handoffs: @handoffs,
  }
}
