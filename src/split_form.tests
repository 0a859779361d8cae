// Splitting a leg, through the page. Each expected figure was worked out by hand.
import calls { Edit, Seen }
import test_tabs { BrowserTab, css }
import server/scenarios { becomes_true, wait }
import ../share/units { Pace }
import ./course { Split }
import ./invitations
import ./kit/accounts { joined }
import ./kit/crew { Crew, only_captain, race_under_way, refusal }
import ./kit/screens { cells, course_rows, finish, report, says, unsent, weaken_signal }
import ./kit/times { wait_until }
import ./main { play }
import ./team

with scenarios
with test_tabs

// Di has joined too. Ann, Bo, Cy and Di expect 8:00, 9:00, 10:00 and 7:00 a mile.
fn race_with_paces() -> Crew {
  crew = race_under_way()
  _ = joined("Di").send(Server.invitations.accept(crew.code, :unlisted("Di")))
  minutes = [8, 9, 10, 7]
  for at, entry in crew.ann.send(Server.team.roster(crew.id)).entries {
    change = Edit<Pace?>.of(none, Pace { seconds: minutes[at] * 60 })
    _ = crew.ann.send(Server.team.set_pace(crew.id, entry.id, change))
  }

  crew
}

fn course_tab(crew: Crew) -> BrowserTab { crew.open(crew.ann, "/course") }

fn saved_leg_count(crew: Crew) -> Size { crew.ann.send(Server.course.legs(crew.id)).size }

fn fill_in(tab: BrowserTab, leg: Int, miles: Str, place: Str = "", runner: Str = "Decide later") {
  tab.click("Split leg {leg}")
  tab.type("Miles in the first part", miles)
  tab.type("First part ends at", place)
  tab.type("Who runs the rest", runner)
}

fn split_at_bridge(tab: BrowserTab) {
  fill_in(tab, 2, "2", place: "Bridge", runner: "Di")
  expect tab.is_visible("5 mi to Farm · Bo") and tab.is_visible("3 mi remain.")
  tab.click("Split leg")
}

test "a split shows on every open board, and its exchange is reported like any other" {
  set_time_limit(3m)
  play(() => {
    crew = race_with_paces()
    cy = crew.open(crew.cy)
    family = crew.open_as_visitor()
    expect finish(family) == "10:37 AM"

    tab = course_tab(crew)
    split_at_bridge(tab)
    expect tab.count(css("dialog")) == 0 and tab.is_visible("5 legs · 18 mi")
    expect course_rows(tab) == [
      "6 mi to Mill Ann", "2 mi to Bridge Bo", "3 mi to Farm Di", "4 mi to Inn Cy",
      "3 mi to End Ann",
    ]
    for reader in [cy, family] {
      expect becomes_true(5s, () => finish(reader) == "10:31 AM")
      expect cells(reader) == [
        "Exchange 1 Mill", "Bo Leg 2, 2 mi", "8:38 AM off at 8:48 AM",
        "Exchange 2 Bridge", "Di Leg 3, 3 mi", "8:56 AM off at 9:06 AM",
        "Exchange 3 Farm", "Cy Leg 4, 4 mi", "9:17 AM off at 9:27 AM",
        "Exchange 4 Inn", "Ann Leg 5, 3 mi", "9:57 AM off at 10:07 AM", "1 h 9 min",
        "Finish End", "10:31 AM expected in",
      ]
    }

    for other in [tab, family] { other.close() }
    wait_until("09:36:05")
    for (exchange, clock) in [(1, "08:48"), (2, "09:12"), (3, "09:36")] {
      report(cy, "exchange {exchange}", clock)
    }

    expect finish(cy) == "10:40 AM"
    cy.click("So far")
    expect cells(cy)[..6] == [
      "Exchange 3 Farm", "Di 3 mi at 8:00/mi", "9:36 AM",
      "Exchange 2 Bridge", "Bo 2 mi at 12:00/mi", "9:12 AM",
    ]
  })
}

test "the captain takes the rest of the leg that's under way, from a place with no name" {
  set_time_limit(3m)
  play(() => {
    crew = race_with_paces()
    wait_until("08:43")
    crew.send_report(crew.cy, 1, "08:42")
    tab = course_tab(crew)
    expect not tab.is_visible("Split leg 1")
    fill_in(tab, 2, "1.5", runner: "Ann")
    tab.click("Split leg")
    expect course_rows(tab)[1..3] == ["1.5 mi Bo", "3.5 mi to Farm Ann"]
    tab.click("Board")
    expect cells(tab) == [
      "Exchange 2", "Ann Leg 3, 3.5 mi", "8:45 AM off at 8:55 AM", "3 min",
      "Exchange 3 Farm", "Cy Leg 4, 4 mi", "9:10 AM off at 9:20 AM",
      "Exchange 4 Inn", "Ann Leg 5, 3 mi", "9:50 AM off at 10:00 AM", "30 min",
      "Finish End", "10:21 AM expected in",
    ]
  })
}

test "each part has to be 0.1 long, and the runner can be left for later" {
  set_time_limit(2m)
  play(() => {
    crew = race_with_paces()
    tab = course_tab(crew)
    tab.click("Split leg 4")
    for miles in ["0", "0.05", "2.95", "3", "4"] {
      tab.type("Miles in the first part", miles)
      expect not says(tab, "remain")
      tab.click("Split leg")
      expect tab.texts(css(".field-error")) == ["Each part has to be at least 0.1 mi long."]
      expect saved_leg_count(crew) == 4
    }

    for (miles, left) in [("2", "1 mi remains."), ("2.9", "0.1 mi remain.")] {
      tab.type("Miles in the first part", miles)
      expect tab.is_visible(left)
    }

    tab.click("Split leg")
    expect course_rows(tab)[3..] == ["2.9 mi Ann", "0.1 mi to End No runner yet"]
    expect tab.is_visible("1 leg needs a runner")
  })
}

test "a leg that has changed is split only from a new form, and once though the reply is lost" {
  set_time_limit(2m)
  play(() => {
    crew = race_with_paces()
    (tab, other) = (course_tab(crew), course_tab(crew))
    fill_in(tab, 2, "2")
    other.click("Edit leg 2")
    other.type(css("dialog [inputmode=decimal]"), "4.5")
    other.click("Save leg")
    wait(2s)
    for _ in ["a first press", "a second"] {
      tab.click("Split leg")
      expect says(tab, "This leg has changed since you opened the form.")
      expect saved_leg_count(crew) == 4
    }

    tab.click("Cancel")
    fill_in(tab, 2, "2")
    tab.set_network(:lost_reply(1), only: "/_calls/course/split_leg")
    tab.click("Split leg")
    wait(1m)
    expect saved_leg_count(crew) == 5
      and course_rows(tab)[1..3] == ["2 mi Bo", "2.5 mi to Farm No runner yet"]
    expect tab.count(css("dialog")) == 0 and not says(tab, "has changed")
  })
}

test "the form stays, and says why, if its leg has been run or removed meanwhile" {
  set_time_limit(2m)
  play(() => {
    crew = race_under_way()
    tab = course_tab(crew)
    fill_in(tab, 2, "2")
    reason = if each(true, false) {
      crew.send_report(crew.cy, 2, "08:20")
      "Leg 2 has been run, so it can't be split."
    } else {
      farm = copy crew.ann.send(Server.course.legs(crew.id))[1]
      crew.ann.send(Server.course.remove_leg(crew.id, Seen.of(farm)))
      "That leg is no longer on the course."
    }

    was = crew.ann.send(Server.course.legs(crew.id))
    wait(2s)
    tab.click("Split leg")
    expect tab.has_text(css("dialog"), reason) and crew.ann.send(Server.course.legs(crew.id)) == was
  })
}

test "a teammate isn't offered a split, and is refused one" {
  play(() => {
    crew = race_with_paces()
    tab = crew.open(crew.bo, "/course")
    expect tab.is_visible(only_captain) and not tab.is_visible("Split leg 2")
    farm = copy crew.ann.send(Server.course.legs(crew.id))[1]
    split = Split { distance: 2.0, place: "Bridge", next_runner_id: none }
    expect refusal(crew.bo, Server.course.split_leg(crew.id, Seen.of(farm), split)) == only_captain
    expect saved_leg_count(crew) == 4
  })
}

test "a split needs a signal, and isn't sent when that returns" {
  set_time_limit(2m)
  play(() => {
    crew = race_with_paces()
    tab = course_tab(crew)
    if each(true, false) { tab.set_network(:offline) } else { weaken_signal(tab) }
    split_at_bridge(tab)
    expect becomes_true(5s, () => says(tab, "This needs a signal, so nothing was changed."))
    tab.set_network(:ok)
    wait(1m)
    expect saved_leg_count(crew) == 4
  })
}

test "a split can make the 200th leg, and no more" {
  set_time_limit(3m)
  play(() => {
    crew = race_with_paces()
    crew.ann.send(Server.course.paste_legs(crew.id, "Lap, 1\n".repeat(195)))
    tab = course_tab(crew)
    split_at_bridge(tab)
    expect saved_leg_count(crew) == 200
    fill_in(tab, 4, "2")
    tab.click("Split leg")
    expect tab.is_visible("A relay can have up to 200 legs.") and saved_leg_count(crew) == 200
  })
}

test "a report of Farm that waited through a split counts at Farm, and not at Bridge" {
  set_time_limit(3m)
  play(() => {
    crew = race_with_paces()
    wait_until("09:36:05")
    crew.send_report(crew.cy, 1, "08:48")
    bo = crew.bo_with_no_signal()
    report(bo, "exchange 2", "09:36")
    split_at_bridge(course_tab(crew))
    bo.set_network(:ok)
    wait(1m)
    expect crew.recorded() == ["1: Cy 08:48:00", "3: Bo 09:36:00"] and unsent(bo) == []
    expect finish(bo) == "10:40 AM"
  })
}

test "a refused report is listed under the number that its exchange has after a split" {
  set_time_limit(3m)
  play(() => {
    crew = race_under_way()
    wait_until("08:48:05")
    bo = crew.bo_with_no_signal()
    report(bo, "exchange 3", "08:40")
    crew.send_report(crew.cy, 1, "08:48")
    bo.set_network(:ok)
    expect becomes_true(1m, () => says(bo, "Refused: This has to be after exchange 1"))

    tab = course_tab(crew)
    fill_in(tab, 2, "2", place: "Bridge")
    tab.click("Split leg")
    wait(5s)
    expect unsent(bo)[0].starts_with("Your 8:40:00 AM for exchange 4 (Inn) Refused")
    expect cells(bo)[..3]
      == ["Exchange 2 Bridge", "Unassigned Leg 3, 3 mi", "8:58 AM off at 9:08 AM"]
    expect finish(bo) == "10:42 AM"
  })
}
