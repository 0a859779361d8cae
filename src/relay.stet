// A relay, as it's saved. A form shows the message that follows each `where`.
import tzdata
import unicode
import zone { Zone }
import ../share/units { Distance, Pace, Unit }
import ./handoffs { Handoffs }

pub type Name = Text
  where not it.is_blank() and it.char_count() <= 100, "Enter a name of up to 100 characters."

// Names are the same if they differ only in case, in spacing, or in characters that aren't drawn.
pub fn name_key(name: Str) -> Text {
  visible = unicode.split_where(name, unicode.is_default_ignorable).join("")
  unicode.name_key(unicode.words(visible).join(" "))
}

pub type LeadMinutes = Int where 0 <= it <= 120, "Choose from 0 to 120 minutes."

pub data Plan {
  name: Name,
  starts_at: Moment,
  zone: Text,  // Everyone is shown the time at the roadside, wherever they are.
  unit: Unit,
  lead_minutes: LeadMinutes,  // How long before a handoff the next runner has to be ready.
}

pub fn Plan.clocks(self) -> Zone {
  tzdata.load(@zone) else panic("a zone is checked before it's saved")
}

pub const max_teammates = 100

pub data Teammate {
  id: Text,
  name: Name,
  pace: Pace? = none,
  account_id: Text? = none,  // The captain can list people who haven't joined, or never will.
}

pub const max_legs = 200

pub type Place = Text where it.char_count() <= 100, "Keep the place to 100 characters."

// `place` is where the leg ends, and may be blank.
pub data Leg { id: Text, place: Place, distance: Distance, runner_id: Text? }

// Each change saves the whole relay, so everything in it has a limit.
pub const max_later_reports = 1000

pub const max_relays_per_account = 100

pub data Relay {
  plan: Plan,
  captain_account_id: Text,
  invitation_code: Text,
  family_code: Text,
  team: List<Teammate>,
  legs: List<Leg> = [],
  handoffs: Handoffs = Handoffs(),
} where is_valid_team(team, captain_account_id)

// The captain is on the team, and nobody is on it twice.
fn is_valid_team(team: [Teammate], captain_account_id: Str) -> Bool {
  accounts = team.filter_map(teammate => teammate.account_id)
  accounts.has(captain_account_id) and Set.of(accounts).size == accounts.size
}

pub fn Relay.has_member(self, account_id: Str) -> Bool {
  claim result == any teammate in @team { teammate.account_id == account_id }

  @team.any(teammate => teammate.account_id == account_id)
}

pub fn Relay.teammate(self, id: Str) -> Teammate? { @team.first_where(it => it.id == id) }

// These lead up to a recorded handoff, whether or not each of their own was reported.
pub fn Relay.finished_leg_count(self) -> Size { @handoffs.furthest() else 0 }

pub spec fn Relay.differs_only_in_witnesses(self, other: Relay) -> Bool {
  identical(other, Relay { ..self, handoffs: other.handoffs })
    and @handoffs.has_times_of(other.handoffs)
}
