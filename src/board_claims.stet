// What a relay's board has to say. `boards.board_of` is proved to agree with this, which never runs
// and calls none of the code that makes a board.
import ../share/board { Board, BoardLeg, Exchange }
import ./paces
import ./relay { Relay }

pub spec fn is_board_of(relay: Relay, shown: Board) -> Bool {
  shows_course(relay, shown)
    and shows_times(relay, shown.legs)
    and shows_paces(relay, shown.legs)
    and shows_ready_times(relay, shown.legs)
    and shows_rests(relay, shown.legs)
}

// Each leg is in its place, with its own length and runner, and begins where the last one ended.
pub spec fn shows_course(relay: Relay, shown: Board) -> Bool {
  shown.name == relay.plan.name
    and shown.zone == relay.plan.zone
    and shown.unit == relay.plan.unit
    and shown.planned_start == relay.plan.starts_at
    and shown.legs.size == relay.legs.size
    and (every at in 1..shown.legs.size { shown.legs[at].from == shown.legs[at - 1].to })
    and every at, leg in shown.legs {
      leg.number == at + 1
        and leg.from.number == at
        and leg.to.number == at + 1
        and leg.to.place == relay.legs[at].place
        and leg.distance == relay.legs[at].distance
        and leg.runner == runner_name(relay, relay.legs[at].runner_id)
    }
}

spec fn runner_name(relay: Relay, runner_id: Text?) -> Text? {
  id = try runner_id
  relay.team.first_where(it => it.id == id)?.name
}

// A recorded handoff has the time of its standing report. Past the furthest of them, or else from
// the planned start, each leg takes its own length at its own runner's pace.
pub spec fn shows_times(relay: Relay, legs: [BoardLeg]) -> Bool {
  recorded = relay.handoffs.recorded
  legs.size == relay.legs.size and every at, leg in legs {
    leg.from.time <= leg.to.time
      and (if recorded.size == 0 and at == 0 { leg.from.time == relay.plan.starts_at })
      and (if recorded.get(at) is some(began) { leg.from.time == began.standing.time })
      and (if recorded.get(at + 1) is some(ended) { leg.to.time == ended.standing.time })
      and ((any exchange, _ in recorded { exchange > at })
        or leg.to.time == leg.from.time + paces.expected_time(relay, relay.legs[at]))
  }
}

// Each leg has its runner's pace. It has a pace of its own only if both its handoffs were recorded.
pub spec fn shows_paces(relay: Relay, legs: [BoardLeg]) -> Bool {
  recorded = relay.handoffs.recorded
  legs.size == relay.legs.size and every at, leg in legs {
    leg.pace == paces.pace_of(relay, relay.legs[at].runner_id)
      and if recorded.get(at) is some(began) and recorded.get(at + 1) is some(ended) {
        leg.measured_pace
          == (ended.standing.time - began.standing.time) * 100 / relay.legs[at].distance.units
      } else {
        leg.measured_pace is none
      }
  }
}

// A runner has to be ready the captain's lead time before their leg begins, rounded down to the
// minute.
pub spec fn shows_ready_times(relay: Relay, legs: [BoardLeg]) -> Bool {
  every leg in legs {
    leg.ready_at == (leg.from.time - 1m * relay.plan.lead_minutes).round_down(1m)
  }
}

pub spec fn shows_rests(relay: Relay, legs: [BoardLeg]) -> Bool {
  legs.size == relay.legs.size and every at, leg in legs {
    (leg.rest is none) == (not any earlier in 0..at { same_runner(relay, earlier, at) })
      and every earlier in 0..at {
        if is_previous_leg(relay, earlier, at) {
          leg.rest == max(leg.ready_at - legs[earlier].to.time, 0s)
        }
      }
  }
}

// Whether one person runs both of these legs, and none between them.
pub spec fn is_previous_leg(relay: Relay, earlier: Int, at: Int) -> Bool {
  same_runner(relay, earlier, at)
    and every between in earlier + 1..at { not same_runner(relay, between, at) }
}

pub spec fn same_runner(relay: Relay, first: Int, second: Int) -> Bool {
  relay.legs.get(first)?.runner_id is some(id) and relay.legs.get(second)?.runner_id == id
}

// If a handoff is missing, the legs on either side show no pace of their own. They could have any
// lengths and any runners, and the board would show everyone the same pace.
pub proof fn a_missing_handoff_changes_no_pace(
  relay: Relay,
  shown: Board,
  altered: Relay,
  altered_shown: Board,
  missing: Size,
) {
  require is_board_of(relay, shown) and is_board_of(altered, altered_shown)
  require not relay.handoffs.recorded.has(missing)
  require identical(altered, Relay { ..relay, legs: altered.legs })
  require altered.legs.size == relay.legs.size
  require every at, leg in relay.legs {
    at == missing - 1 or at == missing or altered.legs[at] == leg
  }

  claim every leg in shown.legs {
    if leg.from.number == missing or leg.to.number == missing { leg.measured_pace is none }
  }

  claim every at, leg in relay.legs {
    if altered.legs[at].runner_id == leg.runner_id {
      altered_shown.legs[at].pace == shown.legs[at].pace
    }
  }

  prove every leg in relay.legs {
    paces.pace_of(altered, leg.runner_id) == paces.pace_of(relay, leg.runner_id)
  } by {
    if leg.runner_id is some(id) {
      paces.legs_beside_a_gap_measure_nobody(
        relay.legs, altered.legs, relay.handoffs, missing, id, relay.legs.size,
      )
    }
  }
}
