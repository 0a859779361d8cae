// Setting up a relay, changing or deleting it, and listing the ones that someone is in.
import calls { Edit }
import time
import tzdata
import zone { LocalTime }
import server/backend { Tx, User }
import ../share/units { Unit }
import ../share/time_zones
import ./access
import ../share/race { LeadMinutes, Name, Plan }
import ./relay { clocks_of, Relay, Teammate }
import ./state { State }

// A relay's plan, as its captain types it. The start is on the clocks of `zone`.
pub data Details {
  name: Name,
  start_date: time.Date,
  start_time: time.TimeOfDay,
  zone: Text?,
  unit: Unit = :miles,
  lead_minutes: LeadMinutes = 10,
}

fn Details.new(plan: Plan) -> Details {
  start = clocks_of(plan).to_local(plan.starts_at)
  Details {
    name: plan.name,
    start_date: start.date,
    start_time: start.time,
    zone: plan.zone,
    unit: plan.unit,
    lead_minutes: plan.lead_minutes,
  }
}

fn Details.plan(self) -> Plan {
  if @start_date.year is not 2000..=2999 {
    fail calls.invalid("Choose a start in the years 2000 to 2999.", field: "start_date")
  }

  zone_name = @zone else ""
  no_zone = calls.invalid("Choose the time zone that the race is in.", field: "zone")
  if zone_name == time_zones.placeholder { fail no_zone }
  clocks = tzdata.load(zone_name) else fail no_zone
  starts_at = match clocks.to_moment(LocalTime { date: @start_date, time: @start_time }) {
    :unique(moment) | :ambiguous(moment, _) => moment
    :skipped(_, _) => fail calls.invalid("The clocks skip that time.", field: "start_time")
  }

  Plan { name: @name, starts_at, zone: zone_name, unit: @unit, lead_minutes: @lead_minutes }
}

pub data ListedRelay { key id: Text, name: Text, starts_at: Moment, zone: Text, is_captain: Bool }

// Lists the latest start first.
export query mine(user: User, db: State) -> List<ListedRelay> {
  listed = access.relay_ids(db, user).map(id => {
    relay = access.relay_for(db, user, id, :teammate)
    Plan { name, starts_at, zone, .. } = relay.plan
    ListedRelay { id, name, starts_at, zone, is_captain: access.is_captain(user, relay) }
  })

  listed.sorted_by(relay => relay.starts_at).reversed()
}

export query zones(_user: User) -> List<Text> {
  tzdata.names().filter(name => name != time_zones.placeholder)
}

export mutation create(user: User, edit db: State, edit tx: Tx, details: Details) -> Text {
  access.check_may_join_another(db, user)
  name = db.names.get(user.id) else panic("every account has a name")
  captain = Teammate { id: tx.new_id(), name, account_id: user.id }
  id = tx.new_id()
  relay = Relay {
    plan: details.plan(),
    captain_account_id: user.id,
    invitation_code: tx.new_id(),
    family_code: tx.new_id(),
    team: [captain],
  }

  db.add(id, relay)
  id
}

export query details_of(user: User, db: State, id: Text) -> Details {
  claim if succeeds { db.saved(id)?.captain_account_id == user.id }

  Details(access.relay_for(db, user, id, :captain).plan)
}

export mutation update(user: User, edit db: State, id: Text, change: Edit<Details>) -> Details {
  var relay = access.relay_for(db, user, id, :captain)
  relay.plan = change.over(Details(relay.plan)).plan()
  db.save(id, relay)
  Details(relay.plan)
}

export mutation delete(user: User, edit db: State, id: Text) {
  _ = access.relay_for(db, user, id, :captain)
  db.delete(id)
}
