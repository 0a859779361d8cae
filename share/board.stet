// The board, which the team and its visitors all see. The server works out its times, and the page
// compares them with the clock.
import fields
import time
import ./units { Distance, Hundredths, PaceEstimate, Unit }

// A missed handoff wasn't reported, though one further along was.
pub type TimeSource = recorded | missed | projected

pub data Exchange { key number: Int, place: Text, time: Moment, source: TimeSource }

pub Exchange is fields.Fields

pub data BoardLeg {
  key number: Int,
  distance: Distance,
  runner: Text?,  // No two teammates have the same name.
  from: Exchange,
  to: Exchange,
  ready_at: Moment,
  // From the end of the runner's previous leg, if they have one, until `ready_at`.
  rest: time.Milliseconds?,
  pace: PaceEstimate,
  measured_pace: time.Milliseconds?,
}

pub data Board { name: Text, zone: Text, unit: Unit, planned_start: Moment, legs: List<BoardLeg> }

pub type Stage = finished | under_way | to_come

pub fn BoardLeg.stage(self) -> Stage {
  if @to.source is not :projected { return :finished }
  if @from.source is :recorded { :under_way } else { :to_come }
}

// A runner who is still out on their previous leg doesn't begin to rest until it's due to end.
pub fn BoardLeg.rest_left(self, now: Moment) -> Duration {
  // Nobody who rests for this long is late.
  claim result <= 0s or now + result <= @ready_at

  // It's their whole rest until that begins, and then counts down to the time that they're needed.
  claim if now >= @ready_at { result <= 0s }
  claim if now < @ready_at {
    result == if @rest is some(whole) and whole < @ready_at - now { whole } else { @ready_at - now }
  }

  until_ready = max(@ready_at - now, 0s)
  min(until_ready, @rest else until_ready)
}

// How far along its runner should be by now.
pub fn BoardLeg.percent_run(self, now: Moment) -> Int {
  match @stage() {
    :finished => 100
    :under_way => ((now - @from.time) * 100 / max(@to.time - @from.time, 1s)).clamp(0, 100)
    :to_come => 0
  }
}

// A witness gets a minute to report a handoff.
pub fn Exchange.is_overdue(self, now: Moment) -> Bool {
  @source is :projected and now - @time >= 1m
}

pub fn Board.exchanges(self) -> List<Exchange> {
  first = @legs.first() else return []
  [first.from] + @legs.map(leg => leg.to)
}

// The first exchange past the furthest recorded one. It's none once the team has finished.
pub fn Board.next_exchange(self) -> Exchange? {
  @exchanges().first_where(it => it.source is :projected)
}

// Of the exchanges still to come, the one that's due nearest to the minute that a clock shows.
pub fn Board.nearest_exchange(self, now: Moment) -> Exchange? {
  minute = now.round_down(1m)
  @exchanges().filter(it => it.source is :projected).min_by(it => (it.time - minute).abs())
}

pub fn Board.legs_of(self, runner: Str) -> List<BoardLeg> {
  @legs.filter(leg => leg.runner == runner)
}

pub fn Board.next_leg_of(self, runner: Str) -> BoardLeg? {
  // Nobody is told about someone else's leg, or sleeps through an earlier one of their own.
  claim if result is some(next) {
    @legs.has(next)
      and next.runner == runner
      and next.from.source is not :recorded
      and next.to.source is :projected
  }

  claim every at, leg in @legs {
    if leg.runner == runner and leg.from.source is :projected and leg.to.source is :projected {
      any first in 0..=at { result == @legs[first] }
    }
  }

  @legs.first_where(leg => leg.runner == runner and leg.stage() is :to_come)
}

pub fn total_distance(legs: [BoardLeg]) -> Hundredths {
  Hundredths.units(legs.sum(leg => leg.distance.units))
}
