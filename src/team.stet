// The roster: who is on a relay's team, and how fast they expect to run.
import calls { Edit, Seen }
import codec
import sha256
import server/backend { Tx, User }
import ../share/units { Pace, Unit }
import ./access
import ../share/race { Name }
import ./relay { max_teammates, name_key, Relay, Teammate }
import ./rules
import ./state { State }

// A name on the roster and whoever has joined under it, which is what a decision about a teammate
// depends on. `holder` tells accounts apart, and says nothing else about them.
pub data Seat { teammate_id: Text, name: Text, holder: Text? }

fn Seat.new(teammate: Teammate) -> Seat {
  holder = teammate.account_id.map(it => codec.hex(sha256.sha256("{teammate.id} {it}")))
  Seat { teammate_id: teammate.id, name: teammate.name, holder }
}

pub data Entry {
  key id: Text,
  name: Name,
  pace: Pace?,
  has_joined: Bool,
  is_captain: Bool,
  is_me: Bool,
  seat: Seat,
}

// `is_captain` is about the user.
pub data Roster { entries: List<Entry>, unit: Unit, is_captain: Bool }

export query roster(user: User, db: State, id: Text) -> Roster {
  relay = access.relay_for(db, user, id, :teammate)
  entries = relay.team.map(teammate => Entry {
    id: teammate.id,
    name: teammate.name,
    pace: teammate.pace,
    has_joined: teammate.account_id is not none,
    is_captain: teammate.account_id == relay.captain_account_id,
    is_me: teammate.account_id == user.id,
    seat: Seat(teammate),
  })

  Roster { entries, unit: relay.plan.unit, is_captain: access.is_captain(user, relay) }
}

export mutation add(user: User, edit db: State, edit tx: Tx, id: Text, name: Name) {
  var relay = access.relay_for(db, user, id, :captain)
  enlist(edit relay, Teammate { id: tx.new_id(), name })
  db.save(id, relay)
}

export mutation rename(
  user: User,
  edit db: State,
  id: Text,
  teammate_id: Text,
  change: Edit<Name>,
) -> Name {
  var relay = access.relay_for(db, user, id, :captain)
  at = position_of(relay, teammate_id)
  name = change.over(relay.team[at].name)
  check_name_is_free(relay, teammate_id, name)
  relay.team[at].name = name
  db.save(id, relay)
  name
}

export mutation set_pace(
  user: User,
  edit db: State,
  id: Text,
  teammate_id: Text,
  change: Edit<Pace?>,
) -> Pace? {
  var relay = access.relay_for_entry(db, user, id, teammate_id)
  at = position_of(relay, teammate_id)
  pace = change.over(relay.team[at].pace)
  spec was = relay
  relay.team[at].pace = pace
  prove was.captain_account_id == user.id or rules.teammate_may_change(user.id, was, relay)
  db.save(id, relay)
  pace
}

// Takes an account off the team. Their name, their legs and their reports stay.
export mutation unlink(
  user: User,
  edit db: State,
  edit tx: Tx,
  id: Text,
  seen: Seen<Seat>,
  replace_family_link: Bool = false,
) {
  var relay = access.relay_for_entry(db, user, id, seen.value.teammate_id)
  if replace_family_link { access.check_is_captain(user, relay) }
  at = position_as_seen(relay, seen)
  check_is_not_captain(relay, relay.team[at])
  if relay.team[at].account_id is none {
    fail calls.invalid("Nobody is signed in as {relay.team[at].name} any more. Check the roster.")
  }

  spec was = relay
  relay.team[at].account_id = none
  prove was.captain_account_id == user.id or rules.teammate_may_change(user.id, was, relay)

  if access.is_captain(user, relay) {
    // Otherwise someone whom the captain has put out could come straight back in.
    relay.invitation_code = tx.new_id()
    if replace_family_link { relay.family_code = tx.new_id() }
  }

  prove rules.new_reports_are_own(user.id, was, relay.handoffs)
  db.save(id, relay)
  prove (old db).saved(id) is some(before)
    and db.saved(id) is some(after)
    and rules.settles_nothing(user.id, before, after.handoffs)
    and (before.captain_account_id == user.id or rules.teammate_may_change(user.id, before, after))
}

export mutation remove(
  user: User,
  edit db: State,
  edit tx: Tx,
  id: Text,
  seen: Seen<Seat>,
  replace_family_link: Bool = false,
) {
  var relay = access.relay_for(db, user, id, :captain)
  at = position_as_seen(relay, seen)
  check_is_not_captain(relay, relay.team[at])
  if relay.legs.any(leg => leg.runner_id == relay.team[at].id) {
    fail calls.invalid("Give {relay.team[at].name}'s legs to someone else first.")
  }

  removed = relay.team.remove(at)
  if removed.account_id is not none { relay.invitation_code = tx.new_id() }
  if replace_family_link { relay.family_code = tx.new_id() }
  db.save(id, relay)
}

export mutation make_captain(user: User, edit db: State, id: Text, seen: Seen<Seat>) {
  var relay = access.relay_for(db, user, id, :captain)
  relay.captain_account_id = relay.team[position_as_seen(relay, seen)].account_id
    else fail calls.invalid("They have to join before they can be the captain.")
  db.save(id, relay)
}

pub fn enlist(edit relay: Relay, take teammate: Teammate) {
  claim if succeeds {
    identical(relay, Relay { ..old relay, team: (old relay).team + [teammate] })
  }

  check_has_room(relay)
  check_name_is_free(relay, teammate.id, teammate.name)
  relay.team.push(teammate)
}

pub fn check_has_room(relay: Relay) {
  if relay.team.size >= max_teammates {
    fail calls.invalid("A team can have up to {max_teammates} people.")
  }
}

pub fn position_of(relay: Relay, teammate_id: Str) -> Size {
  relay.team.find_where(it => it.id == teammate_id)
    else fail calls.invalid("That person is no longer on the team.")
}

fn position_as_seen(relay: Relay, seen: Seen<Seat>) -> Size {
  at = position_of(relay, seen.value.teammate_id)
  seen.check_unchanged(Seat(relay.team[at]))
  at
}

// The board tells people apart only by their names.
fn check_name_is_free(relay: Relay, teammate_id: Str, name: Str) {
  if relay.teammate(teammate_id)?.name == name { return }  // One of an old pair can keep theirs.

  key = name_key(name)
  if relay.team.first_where(it => it.id != teammate_id and name_key(it.name) == key)
      is some(other) {
    fail calls.invalid("The team already has someone called {other.name}.")
  }
}

fn check_is_not_captain(relay: Relay, teammate: Teammate) {
  if teammate.account_id == relay.captain_account_id {
    fail calls.invalid("Make someone else the captain first.")
  }
}
