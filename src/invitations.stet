// Joining a team by the captain's link.
import calls
import server/backend { Tx, User }
import ./access
import ../share/race { Name }
import ./relay { Teammate }
import ./rules
import ./state { State }
import ./team

pub data OpenPlace { key id: Text, name: Text }

// `joined_id` is the relay's id, for someone who is already on its team.
pub data Invitation { relay_name: Text, open_places: List<OpenPlace>, joined_id: Text? }

// A newcomer says which of the listed people they are, or adds a name of their own.
pub type Newcomer = listed(Text) | unlisted(Name)

export query show(user: User, db: State, code: Text) -> Invitation {
  // This is all that they're shown. A new field won't compile until it's listed here.
  claim if succeeds {
    Invitation { relay_name, open_places, joined_id } = result
    db.linked(code) is some(saved)
      and saved.invitation_code == code
      and relay_name == saved.plan.name
      and open_places == saved.team
        .filter(it => it.account_id is none)
        .map(it => OpenPlace { id: it.id, name: it.name })
      and (joined_id is none or saved.has_member(user.id))
  }

  (id, relay) = access.relay_to_join(db, code)
  Invitation {
    relay_name: relay.plan.name,
    open_places: relay.team
      .filter(it => it.account_id is none)
      .map(it => OpenPlace { id: it.id, name: it.name }),
    joined_id: if relay.has_member(user.id) { id } else { none },
  }
}

// Returns the relay's id.
export mutation accept(
  user: User,
  edit db: State,
  edit tx: Tx,
  code: Text,
  newcomer: Newcomer,
) -> Text {
  (id, found) = access.relay_to_join(db, code)
  var relay = found
  if relay.has_member(user.id) { fail calls.invalid("You're already on this team.") }
  access.check_may_join_another(db, user)

  spec was = relay
  match newcomer {
    :listed(teammate_id) => {
      // The refusal doesn't say what became of the name, since they aren't on the team yet.
      at = relay.team.find_where(it => it.id == teammate_id and it.account_id is none)
        else fail calls.invalid("That name is no longer free.")
      relay.team[at].account_id = user.id
    }
    :unlisted(name) =>
      team.enlist(edit relay, Teammate { id: tx.new_id(), name, account_id: user.id })
  }

  prove rules.teammate_may_change(user.id, was, relay)
  prove rules.new_times_have_happened(was.handoffs, relay.handoffs, tx.now)
  db.save(id, relay)
  id
}

export query link_code(user: User, db: State, id: Text) -> Text {
  claim if succeeds { db.saved(id)?.captain_account_id == user.id }

  access.relay_for(db, user, id, :captain).invitation_code
}

export mutation replace_link(user: User, edit db: State, edit tx: Tx, id: Text) {
  var relay = access.relay_for(db, user, id, :captain)
  relay.invitation_code = tx.new_id()
  db.save(id, relay)
}
