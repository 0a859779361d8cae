// Serves a relay's board, for its team and for its visitors.
import server/backend { Tx, User }
import ../share/board { Board }
import ../share/board_claims
import ../share/race_board { board_of }
import ./access
import ./relay { Relay }
import ./reports { Record, Spot }
import ./state { State }

// What a teammate needs in order to report at an exchange, and what has been reported there.
pub data ExchangeLog { spot: Spot, record: Record? }

// `logs` has an item for each exchange, in order.
pub data TeamBoard { board: Board, logs: List<ExchangeLog>, my_name: Text, is_captain: Bool }

export query for_team(user: User, db: State, id: Text) -> TeamBoard {
  claim if succeeds {
    db.saved(id) is some(saved) and board_claims.is_board_of(saved.race(), result.board)
  }

  relay = access.relay_for(db, user, id, :teammate)
  TeamBoard {
    board: board_of(relay.race()),
    logs: List.filled_by(relay.legs.size + 1, exchange => log_at(relay, exchange)),
    my_name: access.own_entry(user, relay).name,
    is_captain: access.is_captain(user, relay),
  }
}

export query for_family(db: State, code: Text) -> Board by anyone {
  claim if succeeds {
    db.linked(code) is some(saved)
      and saved.family_code == code
      and result == board_of(saved.race())
      and board_claims.is_board_of(saved.race(), result)
  }

  access.board_to_follow(db, code)
}

export query family_code(user: User, db: State, id: Text) -> Text {
  access.relay_for(db, user, id, :teammate).family_code
}

export mutation replace_family_link(user: User, edit db: State, edit tx: Tx, id: Text) {
  var relay = access.relay_for(db, user, id, :captain)
  relay.family_code = tx.new_id()
  db.save(id, relay)
}

fn log_at(relay: Relay, exchange: Size) -> ExchangeLog {
  ExchangeLog {
    spot: if exchange == 0 { :start } else { :end_of(relay.legs[exchange - 1].id) },
    record: relay.handoffs.recorded.get(exchange).map(handoff => Record(handoff)),
  }
}

// A visitor is sent only the board, and that's the same whoever reported what.
pub proof fn the_board_hides_its_witnesses(relay: Relay, altered: Relay) {
  require identical(altered, Relay { ..relay, handoffs: altered.handoffs })
  require relay.handoffs.has_times_of(altered.handoffs)
  require board_of(relay.race()) returns _ and board_of(altered.race()) returns _

  claim board_of(relay.race()) == board_of(altered.race())

  race_board.witnesses_change_no_board(relay.race(), altered.race())
}
