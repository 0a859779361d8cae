// A relay as a plain value, for the tests that need no server.
import ../../share/handoffs { Report }
import ../../share/race { Leg, Name, Plan }
import ../../share/units { Distance, Pace }
import ../relay { Relay, Teammate }
import ./times { race_zone, today }

// Ann expects 8:00 a mile and Bo 9:00. Cy hasn't said, and so is taken to run 10:00.
pub fn sample_relay(recorded: [(Size, Str)] = []) -> Relay {
  var relay = Relay {
    plan: Plan {
      name: "Coast Relay",
      starts_at: today("06:00"),
      zone: race_zone,
      unit: :miles,
      lead_minutes: 10,
    },
    captain_account_id: "ann",
    invitation_code: "invitation",
    family_code: "family",
    team: [
      Teammate { id: "a", name: "Ann", pace: Pace { seconds: 480 }, account_id: "ann" },
      Teammate { id: "b", name: "Bo", pace: Pace { seconds: 540 }, account_id: "bo" },
      Teammate { id: "c", name: "Cy" },
    ],
    legs: [
      leg_to("Mill", 6.0, "a"), leg_to("Bridge", 4.0, "b"), leg_to("School", 5.0, "c"),
      leg_to("Quarry", 3.0, "a"), leg_to("Pier", 7.5, "b"),
    ],
  }

  for (exchange, clock) in recorded { relay.handoffs.report(exchange, report_at(clock)) }
  relay
}

// Bo and Cy have these names instead.
pub fn relay_with_names(second: Name, third: Name) -> Relay {
  var race = sample_relay()
  race.team[1].name = second
  race.team[2].name = third
  race
}

pub fn report_at(clock: Str) -> Report {
  Report { time: today(clock), teammate_id: "b", name: "Bo" }
}

pub fn leg_to(place: Str, distance: Distance, runner_id: Text?) -> Leg {
  Leg { id: place, place, distance, runner_id }
}
