// A team with a relay on the server.
import calls { Edit, ExportCall, Seen }
import time
import server/scenarios { TestClient }
import ../../share/team_board { Record, Sighting }
import ../../share/units { Pace }
import ../boards
import ../course
import ../invitations
import ../relays
import ../reports
import ../team { Seat }
import ./accounts { joined }
import ./times { details_at, today, wait_until }

// Ann is the captain, Bo has joined, and Cy is listed but hasn't.
pub data Crew { id: Text, code: Text, ann: TestClient, bo: TestClient, bo_id: Text, cy_id: Text }

// Returns just after `now`. There are no legs yet.
pub fn new_crew(start_hour: time.Hour = 6, now: Str = "09:00") -> Crew {
  wait_until(now)
  (ann, bo) = (joined("Ann"), joined("Bo"))
  id = ann.send(Server.relays.create(details_at(start_hour)))
  for name in ["Bo", "Cy"] { ann.send(Server.team.add(id, name)) }
  code = ann.send(Server.invitations.link_code(id))
  places = bo.send(Server.invitations.show(code)).open_places
  _ = bo.send(Server.invitations.accept(code, :listed(places[0].id)))
  Crew { id, code, ann, bo, bo_id: places[0].id, cy_id: places[1].id }
}

// Returns the crew, with the ids of its five legs.
pub fn crew_with_course() -> (Crew, List<Text>) {
  crew = new_crew()
  lines = "Mill, 6, Ann\nBridge, 4, Bo\nSchool, 5, Cy\nQuarry, 3, Ann\nPier, 7.5, Bo"
  crew.ann.send(Server.course.paste_legs(crew.id, lines))
  leg_ids = crew.ann.send(Server.course.legs(crew.id)).map(leg => leg.id)
  (crew, leg_ids)
}

// The legs are Ann's 6 miles, Bo's 4, Cy's 5, Ann's 3 and Bo's 7.5. Bo expects 9:00 a mile, and
// the others are taken to run 10:00.
pub fn race_with(recorded: [(Size, Str)]) -> Crew {
  crew = crew_with_course().0
  _ = crew.bo.send(Server.team.set_pace(crew.id, crew.bo_id, Edit<Pace?>.of(none, Pace {
    seconds: 540,
  })))

  for (exchange, clock) in recorded { bo_reports(crew, exchange, clock) }
  crew
}

// It's noon, the start was planned for 08:00, and nobody has entered a pace.
pub fn race_at_noon(
  recorded: [(Size, Str)],
  legs: Str = "Mill, 6, Ann\nFarm, 5, Bo\nInn, 4, Cy",
) -> Crew {
  crew = new_crew(start_hour: 8, now: "12:00")
  crew.ann.send(Server.course.paste_legs(crew.id, legs))
  for (exchange, clock) in recorded { bo_reports(crew, exchange, clock) }
  crew
}

pub fn bo_reports(crew: Crew, exchange: Size, clock: Str) {
  logs = crew.bo.send(Server.boards.for_team(crew.id)).logs
  _ = crew.bo.send(Server.reports.report(crew.id, logs[exchange].spot, today(clock)))
}

// That teammate, as this person sees them now.
pub fn seat(person: TestClient, id: Str, teammate_id: Str) -> Seen<Seat> {
  entry = person.send(Server.team.roster(id)).entries.first_where(it => it.id == teammate_id)
  Seen.of(entry?.seat else panic("they aren't on the roster"))
}

pub fn seen_once(clock: Str, name: Str, is_corrected: Bool = false) -> Seen<Record> {
  Seen.of(Record { standing: Sighting { time: today(clock), name }, is_corrected, later: [] })
}

// Returns what the person is told, or "" if the call works.
pub fn refusal<T: Owned>(person: TestClient, call: ExportCall<T>) -> Text {
  _ = person.send(call) catch e { return e.message }
  ""
}

pub const only_captain = "Only the captain can do that."

pub const not_on_team = "That relay has been deleted, or you aren't on its team."
