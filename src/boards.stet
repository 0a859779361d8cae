// Serves a relay's board, for its team and for its visitors.
import server/backend { Tx, User }
import ../share/board { Board }
import ../share/board_claims
import ../share/race_board { board_of }
import ../share/team_board { TeamBoard, TeamCopy }
import ./access
import ./relay { Relay }
import ./state { State }

// A teammate's phone keeps this, and works out their board from it.
export query copy_of(user: User, db: State, id: Text) -> TeamCopy {
  claim if succeeds {
    db.saved(id) is some(saved) and identical(result.race, saved.race())
  }

  team_copy(user, access.relay_for(db, user, id, :teammate))
}

export query for_family(db: State, code: Text) -> Board by anyone {
  claim if succeeds {
    db.linked(code) is some(saved)
      and saved.family_code == code
      and result == board_of(saved.race())
      and board_claims.is_board_of(saved.race(), result)
  }

  access.board_to_follow(db, code)
}

export query family_code(user: User, db: State, id: Text) -> Text {
  access.relay_for(db, user, id, :teammate).family_code
}

export mutation replace_family_link(user: User, edit db: State, edit tx: Tx, id: Text) {
  var relay = access.relay_for(db, user, id, :captain)
  relay.family_code = tx.new_id()
  db.save(id, relay)
}

// Today's page doesn't call this. It stays for one that was loaded before phones kept their boards.
export query for_team(user: User, db: State, id: Text) -> TeamBoard {
  claim if succeeds {
    db.saved(id) is some(saved) and board_claims.is_board_of(saved.race(), result.board)
  }

  TeamBoard(team_copy(user, access.relay_for(db, user, id, :teammate)))
}

fn team_copy(user: User, relay: Relay) -> TeamCopy {
  me = access.own_entry(user, relay)
  TeamCopy {
    race: relay.race(),
    account_key: access.account_key(user),
    my_id: me.id,
    my_name: me.name,
    is_captain: access.is_captain(user, relay),
  }
}

// A visitor is sent only the board, and that's the same whoever reported what.
pub proof fn the_board_hides_its_witnesses(relay: Relay, altered: Relay) {
  require identical(altered, Relay { ..relay, handoffs: altered.handoffs })
  require relay.handoffs.has_times_of(altered.handoffs)
  require board_of(relay.race()) returns _ and board_of(altered.race()) returns _

  claim board_of(relay.race()) == board_of(altered.race())

  race_board.witnesses_change_no_board(relay.race(), altered.race())
}
