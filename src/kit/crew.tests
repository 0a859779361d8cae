// Start here to write a test. A Crew is a team with a relay on the server. Get one from `new_crew`
// or from one of the races below it, inside `play` from main.tests.
//
// `Server.FILE.NAME(…)` makes the call that the page would. A client's `send` sends it and returns
// the result, or fails as it would on the page. `post_call` returns the whole reply.
import calls { Edit, ExportCall, Seen }
import test_tabs { BrowserTab, open_tab }
import time
import server/scenarios { TestClient, anonymous, wait }
import ../../share/team_board { ExchangeLog, Record, Sighting, TeamBoard }
import ../../share/units { Pace }
import ../boards
import ../course
import ../invitations
import ../relays
import ../reports
import ../team { Seat }
import ./accounts { joined }
import ./screens { report }
import ./times { clock_at, details_at, today, wait_until }

// `code` is the invitation link's. `cy` has no account until `with_cy`.
pub data Crew {
  id: Text,
  code: Text,
  ann: TestClient,
  bo: TestClient,
  cy: TestClient,
  bo_id: Text,
  cy_id: Text,
}

// Ann is the captain, Bo has joined, and Cy is listed but hasn't. There are no legs, and nobody has
// entered a pace. This doesn't wait, since `simulate` tries fewer orders in a scene that's longer.
pub fn new_crew(start_hour: time.Hour = 6) -> Crew {
  (ann, bo) = (joined("Ann"), joined("Bo"))
  id = ann.send(Server.relays.create(details_at(start_hour)))
  for name in ["Bo", "Cy"] { ann.send(Server.team.add(id, name)) }
  code = ann.send(Server.invitations.link_code(id))
  places = bo.send(Server.invitations.show(code)).open_places
  _ = bo.send(Server.invitations.accept(code, :listed(places[0].id)))
  Crew { id, code, ann, bo, cy: anonymous(), bo_id: places[0].id, cy_id: places[1].id }
}

// Cy makes an account, and joins under his name.
pub fn Crew.with_cy(self) -> Crew {
  cy = joined("Cy")
  _ = cy.send(Server.invitations.accept(@code, :listed(@cy_id)))
  Crew { ..self, cy }
}

// ## Races

// The start was planned for 6:00. Returns the crew, with the ids of its five legs.
pub fn crew_with_course() -> (Crew, List<Text>) {
  crew = new_crew()
  lines = "Mill, 6, Ann\nBridge, 4, Bo\nSchool, 5, Cy\nQuarry, 3, Ann\nPier, 7.5, Bo"
  crew.ann.send(Server.course.paste_legs(crew.id, lines))
  leg_ids = crew.ann.send(Server.course.legs(crew.id)).map(leg => leg.id)
  (crew, leg_ids)
}

// It's 9:00 on that course, and Bo has reported these exchanges. He expects 9:00 a mile, and the
// others are taken to run 10:00.
pub fn race_with(recorded: [(Size, Str)]) -> Crew {
  wait_until("09:00")
  crew = crew_with_course().0
  pace = Edit<Pace?>.of(none, Pace { seconds: 540 })
  _ = crew.bo.send(Server.team.set_pace(crew.id, crew.bo_id, pace))
  for (exchange, clock) in recorded { crew.send_report(crew.bo, exchange, clock) }
  crew
}

// The start was planned for 8:00, and Bo has reported these exchanges.
pub fn race_at_noon(
  recorded: [(Size, Str)],
  legs: Str = "Mill, 6, Ann\nFarm, 5, Bo\nInn, 4, Cy",
) -> Crew {
  wait_until("12:00")
  crew = new_crew(start_hour: 8)
  crew.ann.send(Server.course.paste_legs(crew.id, legs))
  for (exchange, clock) in recorded { crew.send_report(crew.bo, exchange, clock) }
  crew
}

// It's 8:20, and Cy has joined too. Ann has reported the start at 8:00, as planned, so the
// exchanges are due at 9:00, 9:50 and 10:30, and the finish at 11:00.
pub fn race_under_way() -> Crew {
  crew = new_crew(start_hour: 8).with_cy()
  lines = "Mill, 6, Ann\nFarm, 5, Bo\nInn, 4, Cy\nEnd, 3, Ann"
  crew.ann.send(Server.course.paste_legs(crew.id, lines))
  crew.send_report(crew.ann, 0, "08:00")
  wait_until("08:20")
  crew
}

// ## Calls

// The board that this person's page would work out from what the server sends it.
pub fn team_board_for(person: TestClient, id: Str) -> TeamBoard {
  TeamBoard(person.send(Server.boards.copy_of(id)))
}

// What the server has at each exchange.
pub fn Crew.logs(self) -> List<ExchangeLog> { team_board_for(@ann, @id).logs }

pub fn Crew.record_at(self, exchange: Size) -> Record? { @logs()[exchange].record }

pub fn Crew.standing_time(self, exchange: Size) -> Moment? { @record_at(exchange)?.standing.time }

pub fn Crew.send_report(self, person: TestClient, exchange: Size, clock: Str) {
  _ = person.send(Server.reports.report(@id, @logs()[exchange].spot, today(clock)))
}

pub fn Crew.remove_handoff(self, exchange: Size) {
  log = copy @logs()[exchange]
  @ann.send(Server.reports.remove(@id, log.spot, Seen.of(log.record else panic("it's recorded"))))
}

pub fn Crew.family_code(self) -> Text { @ann.send(Server.boards.family_code(@id)) }

// What the server has after the start, as in "1: Cy 08:54:00, Bo 08:48:00".
pub fn Crew.recorded(self) -> List<Text> {
  var lines = List<Text>()
  for number, log in @logs() {
    if number > 0 and log.record is some(record) {
      seen = ([record.standing] + record.later).map(it => "{it.name} {clock_at(it.time)}")
      lines.push("{number}: {seen.join(", ")}")
    }
  }

  lines
}

// That teammate, as this person sees them now.
pub fn seat(person: TestClient, id: Str, teammate_id: Str) -> Seen<Seat> {
  entry = person.send(Server.team.roster(id)).entries.first_where(it => it.id == teammate_id)
  Seen.of(entry?.seat else panic("they aren't on the roster"))
}

pub fn seen_once(clock: Str, name: Str, is_corrected: Bool = false) -> Seen<Record> {
  Seen.of(Record { standing: Sighting { time: today(clock), name }, is_corrected, later: [] })
}

// Returns what the person is told, or "" if the call works.
pub fn refusal<T: Owned>(person: TestClient, call: ExportCall<T>) -> Text {
  _ = person.send(call) catch e { return e.message }
  ""
}

pub const only_captain = "Only the captain can do that."

pub const not_on_team = "That relay has been deleted, or you aren't on its team."

// ## Phones

// Opens the relay's board, or another of its screens, such as "/team".
pub fn Crew.open(self, person: TestClient, screen: Str = "") -> BrowserTab {
  person.open_tab("/relays/{@id}{screen}")
}

pub fn Crew.family_link(self) -> Text { "/follow/{@family_code()}" }

// Opens the family's board, with no account.
pub fn Crew.open_as_visitor(self) -> BrowserTab { open_tab(@family_link()) }

// Bo opens the board, and then loses his signal.
pub fn Crew.bo_with_no_signal(self) -> BrowserTab {
  tab = @open(@bo)
  wait(1s)
  tab.set_network(:offline)
  tab
}

// He then records exchange 1 at this time. If that's still to come, the scene waits for it.
pub fn Crew.bo_with_one_waiting(self, clock: Str = "08:48") -> BrowserTab {
  tab = @bo_with_no_signal()
  if Clock.now() < today(clock) { wait_until("{clock}:05") }
  report(tab, "exchange 1", clock)
  tab
}

pub const waiting_at_mill = "Your 8:48:00 AM for exchange 1 (Mill) Waiting for a signal"
