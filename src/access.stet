// Who may see and do what. Queries and mutations get their relays from these functions, and don't
// test the user themselves.
import calls
import codec
import sha256
import server/backend { User }
import server/private_rows
import ../share/board { Board }
import ../share/race_board
import ../share/refusals
import ./relay { max_relays_per_account, Relay, Teammate }
import ./state { State }

pub type Role = teammate | captain

pub fn is_captain(user: User, relay: Relay) -> Bool { relay.captain_account_id == user.id }

pub fn check_is_captain(user: User, relay: Relay) {
  if not is_captain(user, relay) { fail calls.forbidden("Only the captain can do that.") }
}

// This tells accounts apart, and says nothing else about them, so it can be left on a phone.
pub fn account_key(user: User) -> Text { codec.hex(sha256.sha256(user.id)) }

// A tab that was left open may still have one account's reports after another has signed in.
pub fn check_is_witness(user: User, witness_key: Str) {
  if witness_key != account_key(user) { fail calls.refusal(:signed_out) }
}

pub fn own_entry(user: User, relay: Relay) -> Teammate {
  relay.team.first_where(it => it.account_id == user.id) else fail calls.not_found()
}

// Returns the relay if the user has at least that role in it. A stranger can't tell that it exists.
pub fn relay_for(db: State, user: User, id: Str, needed: Role) -> Relay {
  claim if succeeds { result.has_member(user.id) }
  claim if succeeds and needed is :captain { result.captain_account_id == user.id }
  claim if succeeds { db.saved(id) is some(saved) and identical(result, saved) }

  // Nobody who has the role is refused.
  claim succeeds
    == (db.saved(id) is some(saved)
      and saved.has_member(user.id)
      and (needed is :teammate or saved.captain_account_id == user.id))

  missing = refusals.off_the_team()
  stored = db.relays.get(id) else fail missing
  relay = stored.read(private_rows.read_as(id)) else fail missing
  if not relay.has_member(user.id) { fail missing }
  if needed is :captain { check_is_captain(user, relay) }
  relay
}

pub fn relay_ids(db: State, user: User) -> List<Text> {
  db.relays.all_with_key(it => it.member, user.id).keys()
}

pub fn check_may_join_another(db: State, user: User) {
  if db.relay_count(user.id) >= max_relays_per_account {
    fail calls.invalid(
      "You can be in up to {max_relays_per_account} relays. Leave or delete an old one first."
    )
  }
}

// Returns the relay if the user is its captain, or is that teammate.
pub fn relay_for_entry(db: State, user: User, id: Str, teammate_id: Str) -> Relay {
  claim if succeeds { db.saved(id) is some(saved) and identical(result, saved) }
  claim if succeeds {
    result.captain_account_id == user.id
      or (result.team.find_where(it => it.id == teammate_id) is some(at)
        and result.team[at].account_id == user.id)
  }

  relay = relay_for(db, user, id, :teammate)
  if not is_captain(user, relay) and relay.teammate(teammate_id)?.account_id != user.id {
    fail calls.forbidden("Only the captain can do that for someone else.")
  }

  relay
}

// Returns the relay that an invitation link is for, with its id.
pub fn relay_to_join(db: State, code: Str) -> (Text, Relay) {
  claim if succeeds { result.1.invitation_code == code }

  if db.relays.find(it => it.link, state.link_key(code)) is some((id, stored))
      and stored.read(private_rows.read_as(id)) is some(relay)
      and relay.invitation_code == code {
    return (id, relay)
  }

  fail calls.not_found("That invitation no longer works. Ask your captain for a new link.")
}

// A visitor is given only the board, and never the relay that it's made from.
pub fn board_to_follow(db: State, code: Str) -> Board {
  claim before Relay.race(shown) { shown.family_code == code }

  if db.relays.find(it => it.link, state.link_key(code)) is some((id, stored))
      and stored.read(private_rows.read_as(id)) is some(relay)
      and relay.family_code == code {
    return race_board.board_of(relay.race())
  }

  fail calls.not_found("That link no longer works. Ask someone on the team for a new one.")
}
