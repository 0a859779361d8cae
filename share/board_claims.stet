// What a race's board has to say. `race_board.board_of` is proved to agree with this, which never
// runs and calls none of the code that makes a board.
import ./board { Board, BoardLeg, TimeSource }
import ./paces
import ./race { Race }

pub spec fn is_board_of(race: Race, shown: Board) -> Bool {
  shows_course(race, shown)
    and shows_sources(race, shown.legs)
    and shows_times(race, shown.legs)
    and shows_paces(race, shown.legs)
    and shows_ready_times(race, shown.legs)
    and shows_rests(race, shown.legs)
}

// Each leg is in its place, with its own length and runner, and begins where the last one ended.
pub spec fn shows_course(race: Race, shown: Board) -> Bool {
  shown.name == race.plan.name
    and shown.zone == race.plan.zone
    and shown.unit == race.plan.unit
    and shown.planned_start == race.plan.starts_at
    and shown.legs.size == race.legs.size
    and (every at in 1..shown.legs.size { shown.legs[at].from == shown.legs[at - 1].to })
    and every at, leg in shown.legs {
      leg.number == at + 1
        and leg.from.number == at
        and leg.to.number == at + 1
        and leg.to.place == race.legs[at].place
        and leg.distance == race.legs[at].distance
        and leg.runner == runner_name(race, race.legs[at].runner_id)
    }
}

spec fn runner_name(race: Race, runner_id: Text?) -> Text? {
  id = try runner_id
  race.team.first_where(it => it.id == id)?.name
}

pub spec fn shows_sources(race: Race, legs: [BoardLeg]) -> Bool {
  every at, leg in legs {
    leg.from.source == source_at(race, at) and leg.to.source == source_at(race, at + 1)
  }
}

pub spec fn source_at(race: Race, exchange: Int) -> TimeSource {
  if race.handoffs.recorded.has(exchange) { return :recorded }
  if any further, _ in race.handoffs.recorded { further > exchange } { :missed } else { :projected }
}

// A recorded handoff has the time of its standing report. Past the furthest of them, or else from
// the planned start, each leg takes its own length at its own runner's pace.
pub spec fn shows_times(race: Race, legs: [BoardLeg]) -> Bool {
  recorded = race.handoffs.recorded
  legs.size == race.legs.size and every at, leg in legs {
    leg.from.time <= leg.to.time
      and (if recorded.size == 0 and at == 0 { leg.from.time == race.plan.starts_at })
      and (if recorded.get(at) is some(began) { leg.from.time == began.standing.time })
      and (if recorded.get(at + 1) is some(ended) { leg.to.time == ended.standing.time })
      and ((any exchange, _ in recorded { exchange > at })
        or leg.to.time == leg.from.time + paces.expected_time(race, race.legs[at]))
  }
}

// Each leg has its runner's pace. It has a pace of its own only if both its handoffs were recorded.
pub spec fn shows_paces(race: Race, legs: [BoardLeg]) -> Bool {
  recorded = race.handoffs.recorded
  legs.size == race.legs.size and every at, leg in legs {
    leg.pace == paces.pace_of(race, race.legs[at].runner_id)
      and if recorded.get(at) is some(began) and recorded.get(at + 1) is some(ended) {
        leg.measured_pace
          == (ended.standing.time - began.standing.time) * 100 / race.legs[at].distance.units
      } else {
        leg.measured_pace is none
      }
  }
}

// A runner has to be ready the captain's lead time before their leg begins, rounded down to the
// minute.
pub spec fn shows_ready_times(race: Race, legs: [BoardLeg]) -> Bool {
  every leg in legs {
    leg.ready_at == (leg.from.time - 1m * race.plan.lead_minutes).round_down(1m)
  }
}

pub spec fn shows_rests(race: Race, legs: [BoardLeg]) -> Bool {
  legs.size == race.legs.size and every at, leg in legs {
    (leg.rest is none) == (not any earlier in 0..at { same_runner(race, earlier, at) })
      and every earlier in 0..at {
        if is_previous_leg(race, earlier, at) {
          leg.rest == max(leg.ready_at - legs[earlier].to.time, 0s)
        }
      }
  }
}

// Whether one person runs both of these legs, and none between them.
pub spec fn is_previous_leg(race: Race, earlier: Int, at: Int) -> Bool {
  same_runner(race, earlier, at)
    and every between in earlier + 1..at { not same_runner(race, between, at) }
}

pub spec fn same_runner(race: Race, first: Int, second: Int) -> Bool {
  race.legs.get(first)?.runner_id is some(id) and race.legs.get(second)?.runner_id == id
}

// If a handoff is missing, the legs on either side show no pace of their own. They could have any
// lengths and any runners, and the board would show everyone the same pace.
pub proof fn a_missing_handoff_changes_no_pace(
  race: Race,
  shown: Board,
  altered: Race,
  altered_shown: Board,
  missing: Size,
) {
  require is_board_of(race, shown) and is_board_of(altered, altered_shown)
  require not race.handoffs.recorded.has(missing)
  require identical(altered, Race { ..race, legs: altered.legs })
  require altered.legs.size == race.legs.size
  require every at, leg in race.legs {
    at == missing - 1 or at == missing or altered.legs[at] == leg
  }

  claim every leg in shown.legs {
    if leg.from.number == missing or leg.to.number == missing { leg.measured_pace is none }
  }

  claim every at, leg in race.legs {
    if altered.legs[at].runner_id == leg.runner_id {
      altered_shown.legs[at].pace == shown.legs[at].pace
    }
  }

  prove every leg in race.legs {
    paces.pace_of(altered, leg.runner_id) == paces.pace_of(race, leg.runner_id)
  } by {
    if leg.runner_id is some(id) {
      paces.legs_beside_a_gap_measure_nobody(
        race.legs, altered.legs, race.handoffs, missing, id, race.legs.size,
      )
    }
  }
}

// An exchange is overdue from a minute after it was due, until it or a later one is reported.
pub proof fn which_exchanges_are_overdue(race: Race, shown: Board, now: Moment) {
  require is_board_of(race, shown) and not race.legs.is_empty()

  claim shown.exchanges().size == race.legs.size + 1
  claim every at, exchange in shown.exchanges() {
    exchange.number == at and exchange.source == source_at(race, at)
  }

  claim every at, exchange in shown.exchanges() {
    exchange.is_overdue(now)
      == (now - exchange.time >= 1m
        and every reported, _ in race.handoffs.recorded { reported < at })
  }
}

// Family aren't worried about a runner who has been seen at the end of their leg or beyond it, and
// the board never has two people running at once.
pub proof fn no_false_alarm(race: Race, shown: Board, now: Moment) {
  require is_board_of(race, shown)

  claim every leg in shown.legs {
    if any seen, _ in race.handoffs.recorded { seen >= leg.number } {
      leg.stage() is :finished and not leg.from.is_overdue(now) and not leg.to.is_overdue(now)
    }
  }

  claim every first in shown.legs {
    every second in shown.legs {
      if first.stage() is :under_way and second.stage() is :under_way {
        first.number == second.number
      }
    }
  }
}
