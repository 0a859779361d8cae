// The captain lists the legs, their lengths and who runs each.
import calls { Edit, Seen }
import server/backend { Tx, User }
import ../share/units { Distance, Hundredths }
import ./access
import ../share/paces
import ./pasted_legs
import ../share/race { Leg, Name, Place }
import ./relay { max_legs, name_key, Relay, Teammate }
import ./split_claims { fits, is_split, position_as_seen }
import ./state { State }
import ./team

pub data LegDetails { place: Place, distance: Distance, runner_id: Text? }
pub data CourseLeg { key id: Text, number: Int, details: LegDetails, is_finished: Bool }

fn CourseLeg.new(relay: Relay, at: Size) -> CourseLeg {
  Leg { id, place, distance, runner_id } = relay.legs[at]
  details = LegDetails { place, distance, runner_id }
  CourseLeg { id, number: at + 1, details, is_finished: at < relay.handoffs.finished_leg_count() }
}

export query legs(user: User, db: State, id: Text) -> List<CourseLeg> {
  claim if succeeds { db.saved(id)?.captain_account_id == user.id }

  relay = access.relay_for(db, user, id, :captain)
  List.filled_by(relay.legs.size, at => CourseLeg(relay, at))
}

export mutation add_leg(user: User, edit db: State, edit tx: Tx, id: Text, details: LegDetails) {
  var relay = access.relay_for(db, user, id, :captain)
  append(edit relay, tx.new_id(), details)
  db.save(id, relay)
}

// Adds a leg for each line, and lists any runner who isn't on the team yet.
export mutation paste_legs(user: User, edit db: State, edit tx: Tx, id: Text, lines: Text) {
  var relay = access.relay_for(db, user, id, :captain)

  // A name's key is slow to work out, and every other relay waits for this change.
  var ids = Map.of(relay.team, it => (name_key(it.name), it.id))
  for pasted in pasted_legs.read(lines) {
    var runner_id: Text? = none
    if pasted.runner is some(name) {
      key = name_key(name)
      if not ids.has(key) {
        team.check_has_room(relay)
        ids[key] = tx.new_id()
        relay.team.push(Teammate { id: ids[key], name })
      }

      runner_id = ids[key]
    }

    append(edit relay, tx.new_id(), LegDetails {
      place: pasted.place,
      distance: pasted.distance,
      runner_id,
    })
  }

  db.save(id, relay)
}

export mutation update_leg(
  user: User,
  edit db: State,
  id: Text,
  leg_id: Text,
  change: Edit<LegDetails>,
) -> LegDetails {
  var relay = access.relay_for(db, user, id, :captain)
  at = position_of(relay, leg_id)
  details = change.over(CourseLeg(relay, at).details)
  relay.legs[at] = new_leg(relay, leg_id, details)
  db.save(id, relay)
  details
}

export mutation remove_leg(user: User, edit db: State, id: Text, seen: Seen<CourseLeg>) {
  var relay = access.relay_for(db, user, id, :captain)
  at = position_of(relay, seen.value.id)
  seen.check_unchanged(CourseLeg(relay, at))
  check_is_unfinished(relay, at)
  _ = relay.legs.remove(at)
  db.save(id, relay)
}

// Puts a leg before another, or else last.
export mutation move_leg(user: User, edit db: State, id: Text, leg_id: Text, before_id: Text?) {
  var relay = access.relay_for(db, user, id, :captain)
  from = position_of(relay, leg_id)
  leg = relay.legs.remove(from)
  to = if before_id is some(next_id) { position_of(relay, next_id) } else { relay.legs.size }
  check_is_unfinished(relay, min(from, to))
  relay.legs.insert(to, leg)
  db.save(id, relay)
}

// The first part's length and place, and who runs the rest. The length isn't a Distance, so that
// one that's too short gets the same reason as one that's too long.
pub data Split { distance: Hundredths, place: Place, next_runner_id: Text? }

export mutation split_leg(
  user: User,
  edit db: State,
  edit tx: Tx,
  id: Text,
  seen: Seen<CourseLeg>,
  split: Split,
) {
  claim succeeds
    == ((old db).saved(id) is some(was)
      and was.captain_account_id == user.id
      and position_as_seen(was, seen.value) is some(position)
      and position >= was.handoffs.finished_leg_count()
      and fits(was, position, split))

  claim if fails { identical(db, old db) }
  claim if succeeds {
    (old db).saved(id) is some(was)
      and db.saved(id) is some(now)
      and position_as_seen(was, seen.value) is some(position)
      and is_split(was, position, split, now)
  }

  var relay = access.relay_for(db, user, id, :captain)
  at = position_of(relay, seen.value.id)
  if at < relay.handoffs.finished_leg_count() {
    fail calls.invalid("Leg {at + 1} has been run, so it can't be split.")
  }

  seen.check_unchanged(
    CourseLeg(relay, at),
    message: "This leg has changed since you opened the form. Close it, and check the course.",
  )
  divide(edit relay, at, tx.new_id(), split)
  db.save(id, relay)
}

// A report names an exchange by the id of the leg that ends there, and may be waiting on a phone.
// So it's the second part that keeps the id.
fn divide(edit relay: Relay, at: Size, first_id: Str, split: Split) {
  require at < relay.legs.size

  claim succeeds == fits(old relay, at, split)
  claim if succeeds { is_split(old relay, at, split, relay) }

  check_has_room(relay)
  whole = copy relay.legs[at]
  unit = relay.plan.unit.symbol
  (first, rest) = units.parts_of(whole.distance, split.distance)
    else fail calls.invalid("Each part has to be at least 0.1 {unit} long.", field: "distance")

  relay.legs[at] = new_leg(relay, whole.id, LegDetails {
    place: whole.place,
    distance: rest,
    runner_id: split.next_runner_id,
  })

  relay.legs.insert(at, Leg { ..whole, id: first_id, place: split.place, distance: first })
}

// Has these people take turns at the legs that have no runner, and haven't been run.
export mutation rotate(user: User, edit db: State, id: Text, runner_ids: List<Text>) {
  // Nobody's pace changes.
  claim if succeeds {
    (old db).saved(id) is some(was) and db.saved(id) is some(now) and every runner: Text {
      paces.pace_of(now.race(), runner) == paces.pace_of(was.race(), runner)
    }
  }

  var relay = access.relay_for(db, user, id, :captain)
  if runner_ids.is_empty() { fail calls.invalid("Choose at least one runner.") }
  for runner_id in runner_ids { _ = team.position_of(relay, runner_id) }

  spec found = relay
  var turn = 0
  for at in relay.handoffs.finished_leg_count()..relay.legs.size {
    if relay.legs[at].runner_id is not none { continue }
    relay.legs[at].runner_id = runner_ids[turn]
    turn = (turn + 1) % runner_ids.size
  }

  proof paces.legs_to_come_change_no_pace(found.race(), relay.race())
  prove (old db).saved(id) is some(was) and identical(was.race(), found.race())
  spec shared_out = relay
  db.save(id, relay)
  prove db.saved(id) is some(now) and identical(now.race(), shared_out.race())
}

fn append(edit relay: Relay, leg_id: Str, details: LegDetails) {
  check_has_room(relay)
  relay.legs.push(new_leg(relay, leg_id, details))
}

fn check_has_room(relay: Relay) {
  if relay.legs.size >= max_legs {
    fail calls.invalid("A relay can have up to {max_legs} legs.")
  }
}

fn new_leg(relay: Relay, id: Str, details: LegDetails) -> Leg {
  LegDetails { place, distance, runner_id } = details
  if runner_id is some(teammate_id) { _ = team.position_of(relay, teammate_id) }
  Leg { id, place, distance, runner_id }
}

// Handoffs are saved by number, so moving an earlier leg would put one at the wrong exchange.
fn check_is_unfinished(relay: Relay, at: Size) {
  if at < relay.handoffs.finished_leg_count() {
    fail calls.invalid("Leg {at + 1} has been run, so it has to stay where it is.")
  }
}

pub fn position_of(relay: Relay, leg_id: Str) -> Size {
  relay.legs.find_where(leg => leg.id == leg_id)
    else fail calls.invalid("That leg is no longer on the course.")
}
