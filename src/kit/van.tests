// The race that the tests with no signal share. Its legs are Ann's 6 miles, Bo's 5, Cy's 4 and
// Ann's 3. It began at 8:00, so the exchanges are due at 9:00, 9:50 and 10:30, and the finish
// at 11.
import calls { Seen }
import test_tabs { BrowserTab, css }
import server/scenarios { TestClient, wait }
import ../course
import ../invitations
import ../relays
import ../reports
import ../boards
import ./accounts { joined }
import ./screens { report }
import ./times { clock_at, details_at, today, wait_until }

pub data Van { id: Text, ann: TestClient, bo: TestClient, cy: TestClient }

// Returns at 8:20.
pub fn new_van() -> Van {
  (ann, bo, cy) = (joined("Ann"), joined("Bo"), joined("Cy"))
  id = ann.send(Server.relays.create(details_at(8)))
  code = ann.send(Server.invitations.link_code(id))
  _ = bo.send(Server.invitations.accept(code, :unlisted("Bo")))
  _ = cy.send(Server.invitations.accept(code, :unlisted("Cy")))
  ann.send(Server.course.paste_legs(id, "Mill, 6, Ann\nFarm, 5, Bo\nInn, 4, Cy\nEnd, 3, Ann"))
  _ = ann.send(Server.reports.report(id, :start, today("08:00")))
  wait_until("08:20")
  Van { id, ann, bo, cy }
}

pub fn Van.board(self, person: TestClient) -> BrowserTab { person.open_tab("/relays/{@id}") }

// Bo opens the board, and then loses his signal.
pub fn Van.bo_with_no_signal(self) -> BrowserTab {
  tab = @board(@bo)
  wait(1s)
  tab.set_network(:offline)
  tab
}

pub fn Van.send_report(self, person: TestClient, exchange: Size, clock: Str) {
  spot = copy person.send(Server.boards.for_team(@id)).logs[exchange].spot
  _ = person.send(Server.reports.report(@id, spot, today(clock)))
}

pub fn Van.remove_handoff(self, exchange: Size) {
  log = copy @ann.send(Server.boards.for_team(@id)).logs[exchange]
  @ann.send(Server.reports.remove(@id, log.spot, Seen.of(log.record else panic("it's recorded"))))
}

// What the server has after the start, as in "1: Cy 08:54:00, Bo 08:48:00".
pub fn Van.recorded(self) -> List<Text> {
  var lines = List<Text>()
  for number, log in @ann.send(Server.boards.for_team(@id)).logs {
    if number > 0 and log.record is some(record) {
      seen = ([record.standing] + record.later).map(it => "{it.name} {clock_at(it.time)}")
      lines.push("{number}: {seen.join(", ")}")
    }
  }

  lines
}

// Bo has lost his signal, and recorded exchange 1 at 8:48.
pub fn with_one_waiting(van: Van) -> BrowserTab {
  tab = van.bo_with_no_signal()
  wait_until("08:48:05")
  report(tab, "exchange 1", "08:48")
  tab
}

pub const waiting_at_mill = "Your 8:48:00 AM for exchange 1 (Mill) Waiting for a signal"
