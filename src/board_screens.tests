// Reads the board back from the page. Each expected figure was worked out by hand.
import calls { Edit }
import test_tabs { BrowserTab, css, open_blank_tab, open_tab }
import server/scenarios { becomes_true, wait }
import ./kit/crew { Crew, new_crew, race_under_way, race_with }
import ./kit/old_data { copy_with_plan }
import ./kit/screens { cells, headline, says }
import ./kit/times { details_at, today, wait_until }
import ./main { play }
import ./relays

with scenarios
with test_tabs

test "the board says who is up next, when, and how far the team has got" {
  play(() => {
    crew = race_with([(0, "08:00"), (1, "08:42")])
    tab = if each(true, false) { crew.open_as_visitor() } else { crew.open(crew.bo) }
    expect tab.is_visible("Mar 1, 2027 · 5 legs · 25.5 mi · Cape Verde time")
    expect headline(tab)
      == ["Cy", "Leg 3, 5 mi from exchange 2 (Bridge)", "9:08 AM", "in 7 min · off at 9:18 AM"]
    expect tab.texts(css(".captions p"))
      == ["Bo set off on leg 2 at 8:42 AM", "6 mi done", "Projected finish 11:36 AM"]

    for (leg, length, percent) in [(1, 600, 100), (2, 400, 50), (5, 750, 0)] {
      segment = ".strip > :nth-child({leg})"
      expect tab.attribute(css(segment), "style") == "flex-grow: {length};"
      expect tab.attribute(css("{segment} > span"), "style") == "width: {percent}%;"
    }
  })
}

test "a visitor sees which handoff should have been reported, until one is" {
  play(() => {
    crew = race_with([(0, "08:01")])
    tab = crew.open_as_visitor()
    expect tab.count(css(".alert")) == 0
    wait(3m + 5s)
    expect tab.texts(css(".alert"))
      == ["No word from exchange 1 (Mill). It was due at 9:01 AM, 2 min ago."]
    crew.send_report(crew.bo, 1, "09:02")
    expect becomes_true(5s, () => tab.count(css(".alert")) == 0 and headline(tab)[0] == "Cy")
  })
}

test "missed handoffs are told apart from overdue ones" {
  play(() => {
    expect race_with([(2, "07:30")]).open_as_visitor().texts(css(".alert")) == [
      "No word from exchange 3 (School). It was due at 8:20 AM, 40 min ago. By now the team should have reached exchange 4 (Quarry).",
      "Nobody reported the start or exchange 1. The legs on either side don't count toward anyone's pace.",
    ]
  })
}

test "the last leg and the finish have headlines of their own" {
  play(() => {
    crew = race_with([(0, "05:10"), (4, "08:00")])
    tab = crew.open_as_visitor()
    expect headline(tab) == ["Bo", "Running to the finish (Pier)", "9:07 AM", "Be there to cheer"]
    crew.send_report(crew.bo, 5, "08:59")
    expect becomes_true(
      5s,
      () => headline(tab) == ["8:59 AM", "Pier", "3 h 49 min", "Well run, everyone"],
    )
  })
}

test "with only the finish recorded, the total time is from an estimated start" {
  play(() => {
    crew = race_under_way()
    crew.remove_handoff(0)
    wait_until("10:51")
    crew.send_report(crew.bo, 4, "10:50")
    tab = crew.open(crew.bo)
    expect headline(tab) == ["10:50 AM", "End", "3 h 0 min", "From an estimated start"]
    expect cells(tab)[12..] == ["Start", "Not reported about 7:50 AM"]
    expect cells(tab).count(it => it.ends_with(", not measured")) == 4
  })
}

test "a relay with no legs says so" {
  play(() => {
    expect new_crew().open_as_visitor().is_visible("No legs yet")
  })
}

test "the tables give each ready time, rest and pace" {
  play(() => {
    crew = race_with([(0, "08:00"), (1, "08:42")])
    tab = crew.open(crew.bo)
    expect cells(tab) == [
      "Exchange 2 Bridge",
      "Cy Leg 3, 5 mi",
      "9:08 AM off at 9:18 AM",
      "Exchange 3 School",
      "Ann Leg 4, 3 mi",
      "9:58 AM off at 10:08 AM", "1 h 16 min",
      "Exchange 4 Quarry",
      "Bo Leg 5, 7.5 mi",
      "10:19 AM off at 10:29 AM", "1 h 1 min",
      "Finish Pier",
      "11:36 AM expected in",
    ]
    tab.click("Runners")
    expect cells(tab) == [
      "Bo Running leg 2", "9:00/mi expected", "10:19 AM Leg 5 · in 1 h 18 min",
      "Cy 0 of 1 done", "10:00/mi assumed", "9:08 AM Leg 3 · in 7 min",
      "Ann 1 of 2 done", "7:00/mi actual", "9:58 AM Leg 4 · in 57 min",
    ]
  })
}

test "the legs beside a missed handoff are shown as not measured" {
  play(() => {
    tab = race_with([(0, "06:00"), (2, "07:20"), (3, "08:02:30")]).open_as_visitor()
    expect tab.texts(css("tbody .row:has(.badge) .two-lines")) == ["Exchange 4 Quarry"]
    tab.click("So far")
    expect cells(tab) == [
      "Exchange 3 School", "Cy 5 mi at 8:30/mi", "8:02 AM",
      "Exchange 2 Bridge", "Bo 4 mi, not measured", "7:20 AM",
      "Exchange 1 Mill", "Ann 6 mi, not measured", "Not reported about 6:50 AM",
      "Start", "6:00 AM",
    ]
  })
}

test "a visitor abroad sees the time at the roadside, with its day if that isn't today" {
  play(() => {
    address = race_with([(0, "08:00")]).family_link()
    tab = open_blank_tab()
    tab.set_time_zone("Asia/Tokyo")
    tab.visit(address)
    expect headline(tab)[2] == "8:50 AM"
    tab.close()
    wait(16h)
    expect headline(open_tab(address))[2] == "Mon 8:50 AM"
  })
}

test "where the page has no rules for the zone, both boards and the report's form say UTC" {
  play(() => {
    var crew = race_with([])
    crew.id = copy_with_plan(crew.id, today("09:00"), "America/Newly_Named")
    tab = crew.open(crew.bo)
    for reader in [tab, crew.open_as_visitor()] {
      expect reader.texts(css("hgroup p")) == ["Mar 1, 2027 · 5 legs · 25.5 mi · UTC time"]
      expect headline(reader)[2] == "9:50 AM UTC"
    }

    tab.click("Record: Ann starts")
    expect tab.is_visible("This time is in UTC, since your browser doesn't know the race's zone.")
    tab.click("Send time")
    expect crew.standing_time(0)?.round_down(1m) == today("09:00")
  })
}

test "a zone that the page has rules for is named, and its times and form say nothing of UTC" {
  play(() => {
    (zone, name) = each(("America/New_York", "New York"), ("UTC", "UTC"))
    Crew { id, ann, .. } = race_with([])
    _ = ann.send(Server.relays.update(id, Edit.of(details_at(6), details_at(6, zone))))
    tab = ann.open_tab("/relays/{id}")
    expect tab.texts(css("hgroup p")) == ["Mar 1, 2027 · 5 legs · 25.5 mi · {name} time"]
    expect headline(tab)[2] == "5:50 AM"
    tab.click("Record: Ann starts")
    expect not says(tab, if zone == "UTC" { "is in UTC" } else { "UTC" })
  })
}

test "every screen fits a phone" {
  set_time_limit(2m)
  play(() => {
    crew = race_with([(0, "06:00"), (2, "07:20")])
    tab = crew.open(crew.ann)
    tab.resize(360, 740)
    for screen in ["My legs", "Team", "Course", "Settings", "Board"] {
      tab.click(screen)
      expect not tab.overflows_horizontally(css("html"))
    }

    expect tab.texts(css("th")) == ["Where", "Who goes", "Ready by", "Report"]
  })
}
