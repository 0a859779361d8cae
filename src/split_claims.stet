// What's proved about splitting a leg. `course.split_leg` claims the first three of these.
import ../share/race { Leg }
import ./course { CourseLeg, LegDetails, Split }
import ./relay { Relay }

// Where the leg is, if its number, length, place and runner are as the captain saw them.
pub spec fn position_as_seen(relay: Relay, seen: CourseLeg) -> Size? {
  at = try relay.legs.find_where(leg => leg.id == seen.id)
  Leg { place, distance, runner_id, .. } = relay.legs[at]
  is_same = seen.number == at + 1
    and seen.details == LegDetails { place, distance, runner_id }
    and seen.is_finished == (at < relay.handoffs.finished_leg_count())
  if is_same { at } else { none }
}

// There's room for another leg, each part is at least 0.1 long, and any runner is on the team.
pub spec fn fits(relay: Relay, at: Size, split: Split) -> Bool {
  relay.legs.size < 200
    and relay.legs.get(at) is some(whole)
    and 10 <= split.distance.units <= whole.distance.units - 10
    and (split.next_runner_id is none or any it in relay.team { it.id == split.next_runner_id })
}

// One leg has become two, and nothing else about the relay has changed.
pub spec fn is_split(was: Relay, at: Size, split: Split, now: Relay) -> Bool {
  identical(now, Relay { ..was, legs: now.legs })
    and at < was.legs.size
    and now.legs.size == was.legs.size + 1
    and now.legs[..at] == was.legs[..at]
    and are_parts(was.legs[at], split, now.legs[at], now.legs[at + 1])
    and now.legs[at + 2..] == was.legs[at + 1..]
}

spec fn are_parts(whole: Leg, split: Split, first: Leg, second: Leg) -> Bool {
  first.distance == split.distance
    and first.place == split.place
    and first.runner_id == whole.runner_id
    and second.distance.units == whole.distance.units - split.distance.units
    and second.place == whole.place
    and second.runner_id == split.next_runner_id
    and second.id == whole.id
}

// ## What a split must never do

spec fn length_of(legs: [Leg]) -> Int { legs.sum(leg => leg.distance.units) }

pub proof fn the_course_keeps_its_length(was: Relay, at: Size, split: Split, now: Relay) {
  require is_split(was, at, split, now)

  claim length_of(now.legs) == length_of(was.legs)
}

// A form that has split a leg no longer matches it, so sending that again is refused.
pub proof fn no_leg_is_split_twice(
  was: Relay,
  seen: CourseLeg,
  at: Size,
  split: Split,
  now: Relay,
) {
  require position_as_seen(was, seen) == at and is_split(was, at, split, now)

  claim position_as_seen(now, seen) is none
}

// A report that was made before a split, and arrives after it, counts at the same place and as far
// along the course. That takes the first part's id to be new.
pub proof fn a_report_keeps_its_place(
  was: Relay,
  at: Size,
  split: Split,
  now: Relay,
  leg_id: Text,
) {
  require is_split(was, at, split, now) and now.legs[at].id != leg_id

  claim if was.race().exchange_at(:end_of(leg_id)) is some(meant) {
    now.race().exchange_at(:end_of(leg_id)) is some(counted)
      and now.legs[counted - 1].place == was.legs[meant - 1].place
      and length_of(now.legs[..counted]) == length_of(was.legs[..meant])
  }
}
