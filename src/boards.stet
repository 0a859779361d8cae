// Makes a relay's board, for its team and for its visitors.
import server/backend { Tx, User }
import ../share/board { Board, BoardLeg, Exchange, TimeSource }
import ../share/units
import ./access
import ./board_claims
import ./paces
import ./projection
import ./relay { LeadMinutes, Relay }
import ./reports { Record, Spot }
import ./state { State }

// What a teammate needs in order to report at an exchange, and what has been reported there.
pub data ExchangeLog { spot: Spot, record: Record? }

// `logs` has an item for each exchange, in order.
pub data TeamBoard { board: Board, logs: List<ExchangeLog>, my_name: Text, is_captain: Bool }

export query for_team(user: User, db: State, id: Text) -> TeamBoard {
  claim if succeeds {
    db.saved(id) is some(saved) and board_claims.is_board_of(saved, result.board)
  }

  relay = access.relay_for(db, user, id, :teammate)
  TeamBoard {
    board: board_of(relay),
    logs: List.filled_by(relay.legs.size + 1, exchange => log_at(relay, exchange)),
    my_name: access.own_entry(user, relay).name,
    is_captain: access.is_captain(user, relay),
  }
}

export query for_family(db: State, code: Text) -> Board by anyone {
  claim if succeeds {
    db.linked(code) is some(saved)
      and saved.family_code == code
      and result == board_of(saved)
      and board_claims.is_board_of(saved, result)
  }

  access.board_to_follow(db, code)
}

export query family_code(user: User, db: State, id: Text) -> Text {
  access.relay_for(db, user, id, :teammate).family_code
}

export mutation replace_family_link(user: User, edit db: State, edit tx: Tx, id: Text) {
  var relay = access.relay_for(db, user, id, :captain)
  relay.family_code = tx.new_id()
  db.save(id, relay)
}

pub fn board_of(relay: Relay) -> Board {
  claim board_claims.shows_course(relay, result)
  claim board_claims.shows_sources(relay, result.legs)
  claim board_claims.shows_times(relay, result.legs)
  claim board_claims.shows_paces(relay, result.legs)
  claim board_claims.shows_ready_times(relay, result.legs)
  claim board_claims.shows_rests(relay, result.legs)

  // Nobody is told to be ready after their handoff is expected.
  claim every leg in result.legs { leg.ready_at <= leg.from.time }

  exchanges = exchanges_of(relay)
  Board {
    name: relay.plan.name,
    zone: relay.plan.zone,
    unit: relay.plan.unit,
    planned_start: relay.plan.starts_at,
    legs: List.filled_by(relay.legs.size, at => board_leg(relay, exchanges, at)),
  }
}

fn exchanges_of(relay: Relay) -> List<Exchange> {
  times = projection.exchange_times(relay)
  List.filled_by(times.size, number => Exchange {
    number,
    place: if number == 0 { "" } else { relay.legs[number - 1].place },
    time: times[number],
    source: time_source(relay, number),
  })
}

fn time_source(relay: Relay, exchange: Size) -> TimeSource {
  if relay.handoffs.recorded.has(exchange) { return :recorded }
  if exchange < relay.finished_leg_count() { :missed } else { :projected }
}

fn board_leg(relay: Relay, exchanges: [Exchange], at: Size) -> BoardLeg {
  leg = relay.legs[at]
  ready_at = ready_time(exchanges[at].time, relay.plan.lead_minutes)
  previous = relay.legs[..at].find_last_where(
    it => it.runner_id is not none and it.runner_id == leg.runner_id
  )
  BoardLeg {
    number: at + 1,
    distance: leg.distance,
    runner: if leg.runner_id is some(id) { relay.teammate(id)?.name } else { none },
    from: exchanges[at],
    to: exchanges[at + 1],
    ready_at,
    rest: previous.map(earlier => rest_between(exchanges[earlier + 1].time, ready_at)),
    pace: paces.estimate(relay, leg.runner_id),
    measured_pace: paces.measured_time(relay.handoffs, at)
      .map(time => units.pace_over(leg.distance, time)),
  }
}

// This is a whole minute, so that a countdown ends just as the clock shows it.
fn ready_time(handoff: Moment, lead_minutes: LeadMinutes) -> Moment {
  claim result <= handoff

  (handoff - 1m * lead_minutes).round_down(1m)
}

fn rest_between(finished: Moment, ready_at: Moment) -> Duration {
  // Nobody who takes all of their rest is late.
  claim result == 0s or (result > 0s and finished + result == ready_at)

  max(ready_at - finished, 0s)
}

fn log_at(relay: Relay, exchange: Size) -> ExchangeLog {
  ExchangeLog {
    spot: if exchange == 0 { :start } else { :end_of(relay.legs[exchange - 1].id) },
    record: relay.handoffs.recorded.get(exchange).map(handoff => Record(handoff)),
  }
}

// A visitor is sent only the board, and that's the same whoever reported what.
pub proof fn the_board_hides_its_witnesses(relay: Relay, altered: Relay) {
  require relay.differs_only_in_witnesses(altered)
  require board_of(relay) returns _ and board_of(altered) returns _

  claim board_of(relay) == board_of(altered)

  projection.witnesses_change_no_time(relay, altered)
  prove every at: Size {
    relay.handoffs.recorded.has(at) == altered.handoffs.recorded.has(at)
  } by {
    prove relay.handoffs.time_at(at) == altered.handoffs.time_at(at)
  }

  prove relay.finished_leg_count() == altered.finished_leg_count()
  prove exchanges_of(relay) == exchanges_of(altered)
  prove every at, leg in relay.legs { board_of(relay).legs[at] == board_of(altered).legs[at] } by {
    paces.witnesses_change_no_pace(relay, altered, leg.runner_id)
  }
}
