// The part of a relay that its board is worked out from, on the server or on a teammate's phone. A
// form shows the message that follows each `where`.
import ./handoffs { Handoffs }
import ./units { Distance, Pace, Unit }

pub type Name = Text
  where not it.is_blank() and it.char_count() <= 100, "Enter a name of up to 100 characters."

pub type LeadMinutes = Int where 0 <= it <= 120, "Choose from 0 to 120 minutes."

pub data Plan {
  name: Name,
  starts_at: Moment,
  zone: Text,  // Everyone is shown the time at the roadside, wherever they are.
  unit: Unit,
  lead_minutes: LeadMinutes,  // How long before a handoff the next runner has to be ready.
}

pub type Place = Text where it.char_count() <= 100, "Keep the place to 100 characters."

// `place` is where the leg ends, and may be blank.
pub data Leg { id: Text, place: Place, distance: Distance, runner_id: Text? }

// An exchange goes by its leg and not its number, since the captain may just have moved the legs.
pub type Spot = start | end_of(Text)

pub data Runner { id: Text, name: Name, pace: Pace? }

pub data Race { plan: Plan, team: List<Runner>, legs: List<Leg>, handoffs: Handoffs }

pub fn Race.teammate(self, id: Str) -> Runner? { @team.first_where(it => it.id == id) }

pub fn Race.exchange_at(self, spot: Spot) -> Size? {
  if @legs.is_empty() { return none }
  match spot {
    :start => 0
    :end_of(leg_id) => (try @legs.find_where(leg => leg.id == leg_id)) + 1
  }
}

pub spec fn Race.differs_only_in_witnesses(self, other: Race) -> Bool {
  identical(other, Race { ..self, handoffs: other.handoffs })
    and @handoffs.has_times_of(other.handoffs)
}
