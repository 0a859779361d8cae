// Makes a race's board.
import ./board { Board, BoardLeg, Exchange, TimeSource }
import ./board_claims
import ./paces
import ./projection
import ./race { LeadMinutes, Race }
import ./units

pub fn board_of(race: Race) -> Board {
  claim board_claims.shows_course(race, result)
  claim board_claims.shows_sources(race, result.legs)
  claim board_claims.shows_times(race, result.legs)
  claim board_claims.shows_paces(race, result.legs)
  claim board_claims.shows_ready_times(race, result.legs)
  claim board_claims.shows_rests(race, result.legs)

  // Nobody is told to be ready after their handoff is expected.
  claim every leg in result.legs { leg.ready_at <= leg.from.time }

  exchanges = exchanges_of(race)
  Board {
    name: race.plan.name,
    zone: race.plan.zone,
    unit: race.plan.unit,
    planned_start: race.plan.starts_at,
    legs: List.filled_by(race.legs.size, at => board_leg(race, exchanges, at)),
  }
}

fn exchanges_of(race: Race) -> List<Exchange> {
  times = projection.exchange_times(race)
  List.filled_by(times.size, number => Exchange {
    number,
    place: if number == 0 { "" } else { race.legs[number - 1].place },
    time: times[number],
    source: time_source(race, number),
  })
}

fn time_source(race: Race, exchange: Size) -> TimeSource {
  if race.handoffs.recorded.has(exchange) { return :recorded }
  if exchange < race.handoffs.finished_leg_count() { :missed } else { :projected }
}

fn board_leg(race: Race, exchanges: [Exchange], at: Size) -> BoardLeg {
  leg = race.legs[at]
  ready_at = ready_time(exchanges[at].time, race.plan.lead_minutes)
  previous = race.legs[..at].find_last_where(
    it => it.runner_id is not none and it.runner_id == leg.runner_id
  )
  BoardLeg {
    number: at + 1,
    distance: leg.distance,
    runner: if leg.runner_id is some(id) { race.teammate(id)?.name } else { none },
    from: exchanges[at],
    to: exchanges[at + 1],
    ready_at,
    rest: previous.map(earlier => rest_between(exchanges[earlier + 1].time, ready_at)),
    pace: paces.estimate(race, leg.runner_id),
    measured_pace: paces.measured_time(race.handoffs, at)
      .map(time => units.pace_over(leg.distance, time)),
  }
}

// This is a whole minute, so that a countdown ends just as the clock shows it.
fn ready_time(handoff: Moment, lead_minutes: LeadMinutes) -> Moment {
  claim result <= handoff

  (handoff - 1m * lead_minutes).round_down(1m)
}

fn rest_between(finished: Moment, ready_at: Moment) -> Duration {
  // Nobody who takes all of their rest is late.
  claim result == 0s or (result > 0s and finished + result == ready_at)

  max(ready_at - finished, 0s)
}

// A board goes by the handoffs' times, and is the same whoever reported what.
pub proof fn witnesses_change_no_board(race: Race, altered: Race) {
  require race.differs_only_in_witnesses(altered)
  require board_of(race) returns _ and board_of(altered) returns _

  claim board_of(race) == board_of(altered)

  projection.witnesses_change_no_time(race, altered)
  prove every at: Size {
    race.handoffs.recorded.has(at) == altered.handoffs.recorded.has(at)
  } by {
    prove race.handoffs.time_at(at) == altered.handoffs.time_at(at)
  }

  prove race.handoffs.finished_leg_count() == altered.handoffs.finished_leg_count()
  prove exchanges_of(race) == exchanges_of(altered)
  prove every at, leg in race.legs { board_of(race).legs[at] == board_of(altered).legs[at] } by {
    paces.witnesses_change_no_pace(race, altered, leg.runner_id)
  }
}
