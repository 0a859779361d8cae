// Works out a time for every exchange, from the handoffs that have been recorded.
import ./units
import ./paces
import ./race { Race }

type LegTime = Duration where it >= 1s

// Returns one time for the start, and one for the end of each leg.
pub fn exchange_times(race: Race) -> List<Moment> {
  spec recorded = race.handoffs.recorded
  claim result.size == race.legs.size + 1
  claim if recorded.size == 0 { result[0] == race.plan.starts_at }
  claim every at in 0..result.size {
    if recorded.get(at) is some(handoff) { result[at] == handoff.standing.time }
  }

  // Past the furthest recorded handoff, each leg takes its own length at its own runner's pace.
  claim every at, leg in race.legs {
    (any exchange, _ in recorded { exchange > at })
      or result[at + 1] == result[at] + paces.expected_time(race, leg)
  }

  claim every at in 0..race.legs.size { result[at] <= result[at + 1] }

  project(race.plan.starts_at, leg_times_of(race), recorded_times_of(race))
}

fn leg_times_of(race: Race) -> List<LegTime> {
  claim result.size == race.legs.size
  claim every at, leg in race.legs { result[at] == paces.expected_time(race, leg) }

  race.legs.map(leg => {
    units.time_to_run(leg.distance, paces.estimate(race, leg.runner_id).per_unit)
  })
}

// There's one for each exchange. The projection gets only these, so it can't depend on a witness.
fn recorded_times_of(race: Race) -> List<Moment?> {
  claim result.size == race.legs.size + 1
  claim every at, time in result { time == race.handoffs.time_at(at) }

  List.filled_by(race.legs.size + 1, at => race.handoffs.time_at(at))
}

fn project(planned_start: Moment, leg_times: [LegTime], recorded: [Moment?]) -> List<Moment> {
  proved require recorded.size == leg_times.size + 1
  proved require every j in 0..recorded.size {
    every i in 0..j {
      if recorded[i] is some(first) and recorded[j] is some(second) { first < second }
    }
  }

  claim result.size == leg_times.size + 1
  claim if recorded.all(it => it is none) { result[0] == planned_start }
  claim follows_handoffs(result, leg_times, recorded)

  // Nobody is shown finishing a leg before they began it.
  claim every at in 1..result.size { result[at - 1] <= result[at] }

  var times: List<Moment> = [start_time(planned_start, leg_times, recorded)]
  for at, leg_time in leg_times {
    invariant times.size == at + 1 and follows_handoffs(times, leg_times, recorded)
    invariant every i in 1..times.size { times[i - 1] <= times[i] }
    invariant every later in at..=leg_times.size {
      if recorded[later] is some(time) { times[at] <= time }
    }

    began = times[at]
    times.push(match next_recorded(recorded, at + 1) {
      none => began + leg_time
      some((exchange, time)) if exchange == at + 1 => time
      some((exchange, time)) => began + first_share(time - began, leg_times[at..exchange])
    })
  }

  times
}

// A recorded handoff keeps its time, and each exchange beyond the last of them comes one leg's time
// after the one before.
spec fn follows_handoffs(times: [Moment], leg_times: [LegTime], recorded: [Moment?]) -> Bool {
  require times.size <= recorded.size and recorded.size == leg_times.size + 1

  (every at in 0..times.size {
    if recorded[at] is some(time) { times[at] == time }
  })
    and every at in 1..times.size {
      (any later in at..recorded.size { recorded[later] is not none })
        or times[at] == times[at - 1] + leg_times[at - 1]
    }
}

// If the start was missed, this counts back from the first handoff that wasn't.
fn start_time(planned_start: Moment, leg_times: [LegTime], recorded: [Moment?]) -> Moment {
  (exchange, time) = next_recorded(recorded, 0) else return planned_start
  time - 1s * total_seconds(leg_times[..exchange])
}

fn next_recorded(recorded: [Moment?], from: Size) -> (Size, Moment)? {
  for exchange in from..recorded.size {
    if recorded[exchange] is some(time) { return (exchange, time) }
  }

  none
}

// The time across missed handoffs is shared among their legs, by how long each should have taken.
fn first_share(gap: Duration, leg_times: [LegTime]) -> Duration {
  claim if gap >= 0s { 0s <= result <= gap }

  // For legs that take over a week or so, the product is too large for a Duration.
  first = leg_times[0].seconds()
  1us * Int(i128(gap.micros()) * first / (first + total_seconds(leg_times[1..])))
}

fn total_seconds(leg_times: [LegTime]) -> Size { leg_times.sum(it => it.seconds()) }

// ## What's proved

pub proof fn witnesses_change_no_time(race: Race, altered: Race) {
  require race.differs_only_in_witnesses(altered)
  require exchange_times(race) returns _ and exchange_times(altered) returns _

  claim exchange_times(race) == exchange_times(altered)

  prove every leg in race.legs {
    paces.expected_time(race, leg) == paces.expected_time(altered, leg)
  } by {
    paces.witnesses_change_no_pace(race, altered, leg.runner_id)
  }

  prove leg_times_of(race) == leg_times_of(altered)
  prove recorded_times_of(race) == recorded_times_of(altered)
}
