// Times go by the server's rules for a zone. It has Havana four hours behind UTC in January 2027,
// and the Chromium that these were written for has it five.
import calls { Edit }
import test_tabs { css }
import time
import server/scenarios { wait }
import ./kit/crew { Crew, crew_with_course, race_under_way, team_board_for }
import ./kit/screens { cells, finish, says, unsent }
import ./kit/times { details_at, wait_until }
import ./main { play }
import ./relays { Details }

with scenarios
with test_tabs

const race_day = time.Date { year: 2027, month: 1, day: 20 }

// Nothing is recorded, and the start is planned for 8:00 on race day.
fn race_in(zone: Str) -> Crew {
  crew = race_under_way()
  crew.remove_handoff(0)
  planned = Details { ..details_at(8, zone), start_date: race_day }
  was = crew.ann.send(Server.relays.details_of(crew.id))
  _ = crew.ann.send(Server.relays.update(crew.id, Edit.of(was, planned)))
  crew
}

test "every screen gives the start as it was planned, with or without a signal" {
  set_time_limit(2m)
  play(() => {
    city = each("Havana", "Denver")
    crew = race_in("America/{city}")
    tab = crew.open(crew.ann)
    family = crew.open_as_visitor()
    for has_signal in [true, false] {
      if not has_signal {
        tab.set_network(:offline)
        tab.visit("/relays/{crew.id}")
      }

      for reader in [tab, family] {
        expect reader.is_visible("Jan 20, 2027 · 4 legs · 18 mi · {city} time")
        expect reader.texts(css(".headline dd"))[2..]
          == ["Jan 20, 7:50 AM", "Be ready now · off at Jan 20, 8:00 AM"]
        expect reader.texts(css(".clock-time"))[0] == "Jan 20, 7:50 AM off at 8:00 AM"
      }

      tab.click("My legs")
      expect tab.texts(css(".my-leg dd"))[..3]
        == ["Jan 20, 7:50 AM", "Jan 20, 8:00 AM", "Jan 20, 9:00 AM"]
      tab.visit("/")
      expect tab.texts(css(".relay-card time")) == ["Wednesday, January 20, 2027 at 8:00 AM"]
    }
  })
}

test "a time that's typed with no signal is read, listed and corrected on the same clocks" {
  set_time_limit(2m)
  play(() => {
    (zone, eight_in_utc) = each(("America/Havana", 12h), ("America/Denver", 15h))
    crew = race_in(zone)
    tab = crew.open(crew.ann)
    wait(1s)
    tab.set_network(:offline)
    tab.click("Report the start")
    tab.type("Time", "08:00:00")
    tab.type("Date", "2027-01-20")
    tab.click("Send time")
    expect unsent(tab) == ["Your 8:00:00 AM on Jan 20 for the start Waiting for a signal"]

    tab.set_network(:ok)
    wait(10s)
    expect crew.standing_time(0) == race_day.start_of_day() + eight_in_utc
    tab.click("So far")
    tab.click("Correct the start")
    expect tab.value("Time") == "08:00" and says(tab, "Ann's 8:00:00 AM")
  })
}

test "an open form keeps its zone when the race's is changed, and says so" {
  set_time_limit(2m)
  play(() => {
    crew = race_under_way()
    wait_until("08:48")
    tab = crew.open(crew.bo)
    tab.click("Report exchange 1")
    tab.type("Time", "08:48:00")
    to_oslo = Edit.of(details_at(8), details_at(8, "Europe/Oslo"))
    _ = crew.ann.send(Server.relays.update(crew.id, to_oslo))
    wait(2s)
    expect tab.is_visible("The race's time zone has changed. This is still in Cape Verde time.")
    tab.click("Send time")
    tab.click("So far")
    expect cells(tab) == ["Exchange 1 Mill", "Ann 6 mi at 8:00/mi", "10:48 AM", "Start", "10:00 AM"]
    expect finish(tab) == "12:42 PM"
  })
}

fn in_denver_at_one(day: time.Date) -> Crew {
  crew = crew_with_course().0
  planned = Details { ..details_at(1, "America/Denver"), start_date: day }
  _ = crew.ann.send(Server.relays.update(crew.id, Edit.of(details_at(6), planned)))
  crew
}

test "a reported time that the clocks skipped is moved forward" {
  play(() => {
    day = time.Date { year: 2026, month: 3, day: 8 }
    crew = in_denver_at_one(day)
    tab = crew.open(crew.ann)
    tab.click("Report the start")
    tab.type("Time", "02:30:00")
    tab.type("Date", "2026-03-08")
    tab.click("Send time")
    tab.click("So far")
    expect crew.standing_time(0) == day.start_of_day() + 9h + 30m
    expect cells(tab) == ["Start", "Mar 8, 3:30 AM"]
  })
}

test "a planned start that comes twice is the first" {
  play(() => {
    day = time.Date { year: 2027, month: 11, day: 7 }
    crew = in_denver_at_one(day)
    expect team_board_for(crew.ann, crew.id).board.planned_start == day.start_of_day() + 7h
  })
}
