// Reporting and correcting handoffs, through the page.
import calls { Edit, Seen }
import test_tabs { BrowserTab, css }
import time
import tzdata
import server/scenarios { TestClient, becomes_true, wait }
import ../share/race { Spot }
import ./course
import ./kit/accounts { joined }
import ./kit/crew { Crew, race_under_way, race_with, seen_once, team_board_for }
import ./kit/screens { record_buttons, says }
import ./kit/times { details_at, today, wait_until }
import ./main { play }
import ./relays { Details }
import ./reports
import ./team

with scenarios
with test_tabs

test "a handoff keeps the time of the tap through an outage, and isn't followed by the next" {
  play(() => {
    crew = race_with([(0, "08:06")])
    tab = crew.open(crew.bo)
    tab.set_network(:offline)
    tab.click("Record: Ann to Bo")
    expect tab.is_visible("That's 9:00/mi for leg 1.")
    tab.click("Send time")
    wait(2m)
    expect says(tab, "Waiting for a signal") and crew.standing_time(1) is none

    tab.set_network(:ok)
    wait(10s)
    expect crew.standing_time(1)?.round_down(1m) == today("09:00")
    expect tab.is_visible("Recorded: Ann to Bo") and not tab.is_visible("Record: Bo to Cy")
    wait(8m)
    expect tab.is_visible("Record: Bo to Cy")
  })
}

test "a second Record button is for the nearest exchange, and a tie goes to the earlier" {
  set_time_limit(3m)
  play(() => {
    crew = race_under_way()
    tab = crew.open(crew.cy)
    for (clock, second) in [
      ("09:25:55", ""),
      ("09:26:05", "Bo to Cy"),
      ("10:10:55", "Bo to Cy"),
      ("10:11:05", "Cy to Ann"),
      ("14:00:00", "Ann finishes"),
    ] {
      wait_until(clock)
      expect record_buttons(tab)
        == ["Ann to Bo", second].filter(it => it != "").map(it => "Record: {it}")
    }

    expect tab.is_visible("Or, if you're at the finish (End):")
    tab.click("Record: Ann finishes")
    tab.click("Send time")
    logs = crew.logs()
    expect logs[4].record?.standing.time.round_down(1m) == today("14:00") and logs[1].record is none
    expect record_buttons(tab) == []
  })
}

test "an open report keeps the time of the tap when the captain drops an earlier leg" {
  play(() => {
    crew = race_with([(0, "07:00")])
    Crew { id, ann, bo, .. } = crew
    tab = bo.open_tab("/relays/{id}")
    tab.click("Report exchange 3")
    wait(10m)
    ann.send(Server.course.remove_leg(id, Seen.of(ann.send(Server.course.legs(id))[1])))
    wait(5s)
    tab.click("Send time")
    expect crew.standing_time(2)?.round_down(1m) == today("09:00")
  })
}

// What others can do while Bo has a report open for the school, which is at first exchange 3.
type Meanwhile =
  | move_first_leg_last
  | move_last_leg_first
  | add_leg
  | rename_runner
  | change_zone
  | report_start
  | report_school
  | remove_reports

type Changes = List<Meanwhile> where 1 <= it.size <= 4

test "an open report sends the time of the tap, whatever changes meanwhile" (changes: Changes) {
  set_time_limit(5m)
  play(() => {
    crew = race_with([])
    school = copy crew.logs()[3].spot
    tab = crew.open(crew.bo)
    tab.click("Report exchange 3")
    for change in changes {
      wait(1m)
      make_change(crew, school, change)
    }

    wait(5s)
    tab.click("Send time")
    logs = crew.logs()
    record = logs.first_where(log => log.spot == school)?.record else panic("it was just reported")
    sent = record.later.last() else record.standing
    expect (sent.name, sent.time.round_down(1m)) == ("Bo", today("09:00"))
  })
}

fn make_change(crew: Crew, school: Spot, change: Meanwhile) {
  Crew { id, ann, cy_id, .. } = crew
  to_run = ann.send(Server.course.legs(id)).filter(leg => not leg.is_finished).map(leg => leg.id)
  match change {
    :move_first_leg_last => if to_run.size > 1 {
      ann.send(Server.course.move_leg(id, to_run[0], none))
    }
    :move_last_leg_first => if to_run.size > 1 {
      ann.send(Server.course.move_leg(id, to_run[to_run.size - 1], to_run[0]))
    }
    :add_leg => ann.send(Server.course.paste_legs(id, "Pub, 1"))
    :rename_runner => {
      name = copy ann.send(Server.team.roster(id)).entries[2].name
      _ = ann.send(Server.team.rename(id, cy_id, Edit.of(name, "{name}y")))
    }
    :change_zone => {
      details = ann.send(Server.relays.details_of(id))
      _ = ann.send(Server.relays.update(id, Edit.of(details, details_at(6, "Europe/Oslo"))))
    }
    :report_start => _ = ann.send(Server.reports.report(id, :start, today("06:00")))
    :report_school => _ = ann.send(Server.reports.report(id, school, today("08:30")))
    :remove_reports => for log in team_board_for(ann, id).logs {
      if log.record is some(record) {
        ann.send(Server.reports.remove(id, log.spot, Seen.of(record)))
      }
    }
  }
}

test "a correction doesn't turn into a report when its handoff is removed elsewhere" {
  play(() => {
    crew = race_with([(0, "06:00")])
    tab = crew.open(crew.ann)
    tab.click("So far")
    tab.click("Correct the start")
    crew.ann.send(Server.reports.remove(crew.id, :start, seen_once("06:00", "Bo")))
    wait(5s)
    expect not tab.is_visible("Send time") and tab.is_visible("That handoff has been removed.")
    tab.click("Close")
    expect tab.count(css("dialog")) == 0
  })
}

test "a report whose reply is lost isn't taken for a second one" {
  play(() => {
    crew = race_with([])
    tab = crew.open(crew.bo)
    tab.click("Record: Ann starts")
    tab.set_network(each(:lost_reply(1), :lost_request(1), :repeat(2s)))
    tab.click("Send time")
    expect becomes_true(10s, () => tab.is_visible("Start recorded"))
    wait(5s)
    expect crew.record_at(0)?.later.size == 0
  })
}

test "even the captain's report comes second, until they choose it" {
  play(() => {
    crew = race_with([(0, "08:00")])
    (ann, bo) = (crew.open(crew.ann), crew.open(crew.bo))
    ann.click("Record: Ann to Bo")
    ann.type("Time", "08:55:00")
    crew.send_report(crew.bo, 1, "08:50")
    wait(2s)
    ann.click("Send time")
    expect ann.is_visible("Bo's 8:50:00 AM stands. The captain can see your time too.")
    expect says(ann, "Bo's 8:50:00 AM stands over Ann's 8:55:00 AM.")
    expect crew.standing_time(1) == today("08:50") and not bo.is_visible("Settle exchange 1")

    wait(1s)
    ann.click("Settle exchange 1")
    ann.click("Use Ann's")
    expect crew.standing_time(1) == today("08:55") and not ann.is_visible("Settle exchange 1")
  })
}

test "a missed handoff is typed in afterward, and a time that's out of order is explained" {
  play(() => {
    crew = race_with([(0, "06:00"), (2, "08:00")])
    tab = crew.open(crew.bo)
    tab.click("So far")
    expect not tab.is_visible("Correct the start")
    tab.click("Report exchange 1")
    expect tab.value("Time") == ""
    tab.type("Time", "08:30:00")
    expect tab.is_visible(
      "That's 25:00/mi for leg 1. Is this the right time, and the right exchange?"
    )
    tab.click("Send time")
    expect says(tab, "This has to be before exchange 2, which was recorded at 8:00:00 AM on Mar 1.")
    tab.type("Time", "07:00:00")
    tab.click("Send time")
    expect crew.standing_time(1) == today("07:00") and not says(tab, "may not have been saved")
  })
}

test "the captain corrects a handoff to the night before, and then removes it" {
  play(() => {
    crew = race_with([(0, "06:00")])
    tab = crew.open(crew.ann)
    tab.click("So far")
    tab.click("Correct the start")
    tab.type("Time", "23:50:00")
    tab.type("Date", "2027-02-28")
    tab.click("Save time")
    expect crew.standing_time(0) == today("00:00") - 10m
    tab.click("Correct the start")
    tab.click("Remove")
    tab.click("Remove it")
    expect tab.is_visible("Nothing has been reported yet.") and tab.count(css("dialog")) == 0
  })
}

test "what's typed in either form stays as it is, and is saved with no warning" {
  set_time_limit(2m)
  play(() => {
    crew = race_with([(1, "08:30")])
    (opener, sender, exchange) =
      each(("Report the start", "Send time", 0), ("Correct exchange 1", "Save time", 1))
    typed = each("07:00:00", "07:10:00", "07:10:30")
    tab = crew.open(crew.ann)
    tab.click("So far")
    tab.click(opener)
    tab.type("Time", typed)
    tab.type("Date", "2027-02-28")
    tab.focus(sender)
    expect tab.value("Time") == typed and tab.value("Date") == "2027-02-28"
    tab.click(sender)
    expect crew.standing_time(exchange) == today(typed) - 24h and not says(tab, "You had typed")
  })
}

test "a time in the hour that the clocks repeat stays in the same one" {
  play(() => {
    ann = joined("Ann")

    // At 01:00 UTC on this day, the clocks in Berlin went back from 03:00 to 02:00.
    day = time.Date { year: 2026, month: 10, day: 25 }
    id = ann.send(Server.relays.create(Details {
      ..details_at(1, "Europe/Berlin"),
      start_date: day,
    }))

    ann.send(Server.course.paste_legs(id, "Mill, 6, Ann"))
    half_past_two = day.start_of_day() + each(30m, 90m)
    _ = ann.send(Server.reports.report(id, :start, half_past_two))
    tab = ann.open_tab("/relays/{id}")
    tab.click("So far")
    tab.click("Correct the start")
    tab.type("Time", "02:31:00")
    tab.click("Save time")
    expect team_board_for(ann, id).logs[0].record?.standing.time == half_past_two + 1m
  })
}

// Returns the relay's id, and the captain's tab at the exchanges so far.
fn race_started_at(ann: TestClient, start: Moment, zone: Str) -> (Text, BrowserTab) {
  details = Details { ..details_at(0, zone), start_date: time.date(start) }
  id = ann.send(Server.relays.create(details))
  ann.send(Server.course.paste_legs(id, "Mill, 6, Ann"))
  _ = ann.send(Server.reports.report(id, :start, start))
  tab = ann.open_tab("/relays/{id}")
  tab.click("So far")
  (id, tab)
}

test "a correction of a few minutes can cross the moment that the clocks go back" {
  play(() => {
    ann = joined("Ann")
    clocks_change = time.Date { year: 2026, month: 10, day: 25 }.start_of_day() + 1h
    (id, tab) = race_started_at(ann, clocks_change - 2m, "Europe/Berlin")
    tab.click("Correct the start")
    tab.type("Time", "02:02:00")
    tab.click("Save time")
    expect team_board_for(ann, id).logs[0].record?.standing.time == clocks_change + 2m
  })
}

test "around a change of the clocks, any time can be corrected to any other" {
  set_time_limit(5m)
  (zone, changes_at) = each(
    ("Europe/Berlin", "2026-10-25T01:00:00Z"),
    ("America/Denver", "2026-11-01T08:00:00Z"),
    ("Australia/Lord_Howe", "2026-04-04T15:00:00Z"),  // back by only half an hour
    ("America/Denver", "2026-03-08T09:00:00Z"),       // forward
  )
  play(() => {
    ann = joined("Ann")
    clocks = tzdata.load(zone) else panic("that's a zone")
    change = time.parse(changes_at) else panic("that's a time")
    moments = [-61, -60, -2, 0, 29, 60].map(minutes => change + 1m * minutes)
    (id, tab) = race_started_at(ann, change, zone)
    for from in moments {
      for to in moments {
        if from >= to { continue }
        for wanted in [from, to, from] {
          tab.click("Correct the start")
          tab.type("Time", clocks.format("%H:%M:%S", wanted))
          side = if wanted < change {
            "Before the clocks went back"
          } else {
            "After they went back"
          }

          if tab.is_visible(side) { tab.click(side) }
          tab.click("Save time")
          expect team_board_for(ann, id).logs[0].record?.standing.time == wanted
        }
      }
    }
  })
}

test "the captain is asked only about a report that's over a minute out, and can keep the first" {
  play(() => {
    crew = race_with([(0, "08:00"), (0, "08:01"), (1, "08:50"), (1, "08:48")])
    tab = crew.open(crew.ann)
    expect tab.count(css(".dispute")) == 1
    tab.click("Settle exchange 1")
    tab.click("Save time")
    expect tab.count(css(".dispute")) == 0 and crew.standing_time(1) == today("08:50")
  })
}
