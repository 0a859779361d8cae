// Works out a time for every exchange, from the handoffs that have been recorded.
import ./handoffs { Handoffs }
import ./paces
import ./relay { Relay }

type LegTime = Duration where it >= 1s

// Returns one time for the start, and one for the end of each leg.
pub fn exchange_times(relay: Relay) -> List<Moment> {
  spec recorded = relay.handoffs.recorded
  claim result.size == relay.legs.size + 1
  claim if recorded.size == 0 { result[0] == relay.plan.starts_at }
  claim every at in 0..result.size {
    if recorded.get(at) is some(handoff) { result[at] == handoff.standing.time }
  }

  // Past the furthest recorded handoff, each leg takes its own length at its own runner's pace.
  claim every at, leg in relay.legs {
    (any exchange, _ in recorded { exchange > at })
      or result[at + 1] == result[at] + paces.expected_time(relay, leg)
  }

  claim every at in 0..relay.legs.size { result[at] <= result[at + 1] }

  leg_times: List<LegTime> = relay.legs.map(leg => {
    paces.time_to_run(leg.distance, paces.estimate(relay, leg.runner_id).per_unit)
  })

  project(relay.plan.starts_at, leg_times, relay.handoffs)
}

fn project(planned_start: Moment, leg_times: [LegTime], handoffs: Handoffs) -> List<Moment> {
  claim result.size == leg_times.size + 1
  claim if handoffs.recorded.size == 0 { result[0] == planned_start }
  claim follows_handoffs(result, leg_times, handoffs)

  // Nobody is shown finishing a leg before they began it.
  claim every at in 1..result.size { result[at - 1] <= result[at] }

  var times: List<Moment> = [start_time(planned_start, leg_times, handoffs)]
  for at, leg_time in leg_times {
    invariant times.size == at + 1 and follows_handoffs(times, leg_times, handoffs)
    invariant every i in 1..times.size { times[i - 1] <= times[i] }
    invariant every later in at..=leg_times.size {
      if handoffs.time_at(later) is some(time) { times[at] <= time }
    }

    began = times[at]
    times.push(match next_recorded(handoffs, at + 1, leg_times.size) {
      none => began + leg_time
      some((exchange, time)) if exchange == at + 1 => time
      some((exchange, time)) => began + first_share(time - began, leg_times[at..exchange])
    })
  }

  times
}

// A recorded handoff keeps its time, and each exchange beyond the last of them comes one leg's time
// after the one before.
spec fn follows_handoffs(times: [Moment], leg_times: [LegTime], handoffs: Handoffs) -> Bool {
  (every at in 0..times.size {
    if handoffs.time_at(at) is some(time) { times[at] == time }
  })
    and every at in 1..times.size {
      (any exchange, _ in handoffs.recorded { exchange >= at })
        or times[at] == times[at - 1] + leg_times[at - 1]
    }
}

// If the start was missed, this counts back from the first handoff that wasn't.
fn start_time(planned_start: Moment, leg_times: [LegTime], handoffs: Handoffs) -> Moment {
  (exchange, time) = next_recorded(handoffs, 0, leg_times.size) else return planned_start
  time - 1s * total_seconds(leg_times[..exchange])
}

fn next_recorded(handoffs: Handoffs, from: Size, last: Size) -> (Size, Moment)? {
  for exchange in from..=last {
    if handoffs.time_at(exchange) is some(time) { return (exchange, time) }
  }

  none
}

// The time across missed handoffs is shared among their legs, by how long each should have taken.
fn first_share(gap: Duration, leg_times: [LegTime]) -> Duration {
  claim if gap >= 0s { 0s <= result <= gap }

  // For legs that take over a week or so, the product is too large for a Duration.
  first = leg_times[0].seconds()
  1us * Int(i128(gap.micros()) * first / (first + total_seconds(leg_times[1..])))
}

fn total_seconds(leg_times: [LegTime]) -> Size { leg_times.sum(it => it.seconds()) }
