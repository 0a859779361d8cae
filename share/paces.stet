// How fast each runner is taken to be.
import ./units { nearest_second, PaceEstimate }
import ./handoffs { Handoffs }
import ./race { Leg, Race }

// How long the leg at this position took, if the handoffs at both of its ends were recorded.
pub fn measured_time(handoffs: Handoffs, at: Size) -> Duration? {
  claim (result is none) == not (handoffs.recorded.has(at) and handoffs.recorded.has(at + 1))
  claim if handoffs.recorded.get(at) is some(from) and handoffs.recorded.get(at + 1) is some(to) {
    result is some(took) and took == to.standing.time - from.standing.time and took > 0s
  }

  began = try handoffs.time_at(at)
  ended = try handoffs.time_at(at + 1)
  ended - began
}

// A runner's measured legs, added up. The distance is in hundredths of a unit.
data Effort { time: Duration = 0s, hundredths: Int = 0 }

fn measured_effort(legs: [Leg], handoffs: Handoffs, runner_id: Str) -> Effort {
  claim (result.time, result.hundredths) == effort_in_first(legs.size, legs, handoffs, runner_id)

  var effort = Effort {}
  for at, leg in legs {
    invariant (effort.time, effort.hundredths) == effort_in_first(at, legs, handoffs, runner_id)

    if leg.runner_id == runner_id and measured_time(handoffs, at) is some(time) {
      effort.time += time
      effort.hundredths += leg.distance.units
    }
  }

  effort
}

pub fn estimate(race: Race, runner_id: Text?) -> PaceEstimate {
  claim result == pace_of(race, runner_id)

  // The actual pace is used as soon as one of the runner's legs has both handoffs, and no sooner.
  claim (result.source is :actual)
    == (runner_id is some(runner)
      and any at in 0..race.legs.size { counts_for(runner, race.legs, race.handoffs, at) })

  assumed = PaceEstimate { per_unit: race.plan.unit.usual_pace, source: :assumed }
  id = runner_id else return assumed
  effort = measured_effort(race.legs, race.handoffs, id)
  if effort.hundredths > 0 {
    return PaceEstimate { per_unit: effort.time * 100 / effort.hundredths, source: :actual }
  }

  expected = race.teammate(id)?.pace else return assumed
  PaceEstimate { per_unit: 1s * expected.seconds, source: :expected }
}

// ## What's proved

// A runner's measured time over their measured distance, or else the pace that they expect, or else
// the usual one.
pub spec fn pace_of(race: Race, runner_id: Text?) -> PaceEstimate {
  if runner_id is some(id) {
    (time, hundredths) = effort_in_first(race.legs.size, race.legs, race.handoffs, id)

    // A proof's sums have no limit, but a Duration can only be divided by an Int.
    if 0 < hundredths <= Int.max_value() {
      return PaceEstimate { per_unit: time * 100 / hundredths, source: :actual }
    }

    if race.team.first_where(it => it.id == id)?.pace is some(expected) {
      return PaceEstimate { per_unit: 1s * expected.seconds, source: :expected }
    }
  }

  PaceEstimate { per_unit: if race.plan.unit is :miles { 10m } else { 6m }, source: :assumed }
}

// How long a leg should take its own runner.
pub spec fn expected_time(race: Race, leg: Leg) -> Duration {
  nearest_second(pace_of(race, leg.runner_id).per_unit * leg.distance.units / 100)
}

spec fn counts_for(runner_id: Str, legs: [Leg], handoffs: Handoffs, at: Int) -> Bool {
  legs.get(at)?.runner_id == runner_id
    and handoffs.recorded.has(at)
    and handoffs.recorded.has(at + 1)
}

spec fn effort_in_first(
  count: Int,
  legs: [Leg],
  handoffs: Handoffs,
  runner_id: Str,
) -> (Duration, Int) {
  claim result.1 >= 0
  claim (result.1 > 0) == any at in 0..count { counts_for(runner_id, legs, handoffs, at) }

  if count <= 0 { return (0s, 0) }
  last = count - 1
  (time, hundredths) = effort_in_first(last, legs, handoffs, runner_id)
  if not counts_for(runner_id, legs, handoffs, last) { return (time, hundredths) }
  took = handoffs.recorded[count].standing.time - handoffs.recorded[last].standing.time
  (time + took, hundredths + legs[last].distance.units)
}

// If a handoff is missing, the legs on either side could have any lengths and any runners, and
// nobody's measured time or distance would change.
pub proof fn legs_beside_a_gap_measure_nobody(
  legs: [Leg],
  altered: [Leg],
  handoffs: Handoffs,
  missing: Size,
  runner_id: Str,
  count: Size,
) {
  require not handoffs.recorded.has(missing) and altered.size == legs.size
  require every at in 0..legs.size {
    at == missing - 1 or at == missing or altered[at] == legs[at]
  }

  claim effort_in_first(count, legs, handoffs, runner_id)
    == effort_in_first(count, altered, handoffs, runner_id)

  if count > 0 {
    legs_beside_a_gap_measure_nobody(legs, altered, handoffs, missing, runner_id, count - 1)
  }
}

// The legs past the furthest recorded handoff could have any lengths and any runners.
pub proof fn legs_to_come_change_no_pace(race: Race, altered: Race) {
  require identical(altered, Race { ..race, legs: altered.legs })
  require altered.legs.size == race.legs.size
  require every at, leg in race.legs {
    at >= race.handoffs.finished_leg_count() or altered.legs[at] == leg
  }

  claim every runner: Text { pace_of(altered, runner) == pace_of(race, runner) }

  prove every runner: Text { pace_of(altered, runner) == pace_of(race, runner) } by {
    unended_legs_measure_nobody(race.legs.size, race.legs, altered.legs, race.handoffs, runner)
  }
}

proof fn unended_legs_measure_nobody(
  count: Size,
  legs: [Leg],
  altered: [Leg],
  handoffs: Handoffs,
  runner_id: Str,
) {
  require altered.size == legs.size
  require every at in 0..legs.size { not handoffs.recorded.has(at + 1) or altered[at] == legs[at] }

  claim effort_in_first(count, legs, handoffs, runner_id)
    == effort_in_first(count, altered, handoffs, runner_id)

  if count > 0 {
    unended_legs_measure_nobody(count - 1, legs, altered, handoffs, runner_id)
  }
}

pub proof fn witnesses_change_no_pace(race: Race, altered: Race, runner_id: Text?) {
  require race.differs_only_in_witnesses(altered)

  claim pace_of(race, runner_id) == pace_of(altered, runner_id)

  if runner_id is some(id) {
    witnesses_change_no_effort(race.legs.size, race.legs, race.handoffs, altered.handoffs, id)
  }
}

proof fn witnesses_change_no_effort(
  count: Size,
  legs: [Leg],
  handoffs: Handoffs,
  altered: Handoffs,
  runner_id: Str,
) {
  require handoffs.has_times_of(altered)

  claim effort_in_first(count, legs, handoffs, runner_id)
    == effort_in_first(count, legs, altered, runner_id)

  if count > 0 {
    prove handoffs.time_at(count) == altered.time_at(count)
    prove handoffs.time_at(count - 1) == altered.time_at(count - 1)
    witnesses_change_no_effort(count - 1, legs, handoffs, altered, runner_id)
  }
}
