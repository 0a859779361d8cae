import test_tabs { css }
import server/scenarios { becomes_true, kill, start }
import ./course
import ./invitations
import ./kit/accounts { joined }
import ./kit/crew {
  Crew, new_crew, not_on_team, race_under_way, race_with, refusal, team_board_for,
}
import ./kit/old_data { copy_with_plan }
import ./kit/screens { cells, finish, says }
import ./kit/times { details_at, today, wait_until }
import ./main { play }
import ./reports

with scenarios

test "a relay starts by its own clocks, is listed only for its team, and outlasts a restart" {
  play(() => {
    (ann, bo) = (joined("Ann"), joined("Bo"))
    _ = ann.send(Server.relays.create(details_at(6, "America/Denver")))
    kill()
    start([])
    expect ann.send(Server.relays.mine()).map(it => time.format(it.starts_at))
      == ["2027-03-01T13:00:00.000Z"]
    expect bo.send(Server.relays.mine()).is_empty()
  })
}

test "a start has to be a real time in a real zone" {
  play(() => {
    ann = joined("Ann")
    expect ann.send(Server.relays.create(details_at(6, "Mars"))) fails e
      and e.message == "Choose the time zone that the race is in."
    clocks_change = time.Date { year: 2027, month: 3, day: 14 }
    skipped = Details { ..details_at(2, "America/Denver"), start_date: clocks_change }
    expect ann.send(Server.relays.create(skipped)) fails e
      and e.message == "The clocks skip that time."
  })
}

const choose_a_zone = "Choose the time zone that the race is in."

test "the zone Factory isn't offered, and is refused" {
  play(() => {
    Crew { id, ann, .. } = new_crew()
    expect not ann.send(Server.relays.zones()).has("Factory")
    factory = details_at(6, "Factory")
    expect refusal(ann, Server.relays.create(factory)) == choose_a_zone
    expect refusal(ann, Server.relays.update(id, Edit.of(details_at(6), factory))) == choose_a_zone
  })
}

test "a relay that was saved with Factory opens, says UTC, and can be given a zone" with test_tabs {
  play(() => {
    crew = race_with([])
    seven_in_utc = today("06:00")
    (ann, id) = (crew.ann, copy_with_plan(crew.id, seven_in_utc, "Factory"))
    tab = ann.open_tab("/relays/{id}")
    expect tab.texts(css("hgroup p")) == ["Mar 1, 2027 · 5 legs · 25.5 mi · UTC time"]
    tab.click("Settings")
    tab.type("Time zone", "oslo")
    tab.click("Europe/Oslo")
    tab.click("Save settings")
    expect ann.send(Server.relays.details_of(id)) == details_at(7, "Europe/Oslo")
  })
}

const choose_a_year = "Choose a start in the years 2000 to 2999."

fn details_on(day: Str, hour: time.Hour, zone_name: Str) -> Details {
  start_date = time.Date.parse(day) else panic("that isn't a date")
  Details { ..details_at(hour, zone_name), start_date }
}

test "a start is refused outside the years 2000 to 2999, by the race's own clocks" {
  play(() => {
    Crew { id, ann, .. } = new_crew()
    for outside in [
      details_on("9999-12-31", 23, "America/Denver"),
      details_on("1999-12-31", 23, "America/Denver"),
      details_on("3000-01-01", 0, "Asia/Tokyo"),
    ] {
      expect refusal(ann, Server.relays.create(outside)) == choose_a_year
      expect refusal(ann, Server.relays.update(id, Edit.of(details_at(6), outside)))
        == choose_a_year
    }

    inside = each(
      details_on("2000-01-01", 0, "Asia/Tokyo"),
      details_on("2999-12-31", 23, "America/Denver"),
    )
    expect ann.send(Server.relays.details_of(ann.send(Server.relays.create(inside)))) == inside
    expect ann.send(Server.relays.update(id, Edit.of(details_at(6), inside))) == inside
  })
}

test "a start in any zone reads back as it was typed, or else is refused" (
  zone_number: u16,
  hour: time.Hour,
  drawn_date: time.Date,
) {
  offered = tzdata.names().filter(name => name != "Factory")
  year = each(0, 1999, 2000, 2999, 3000, 9999)
  start_date = each(
    time.Date { year, month: 1, day: 1 },
    time.Date { year, month: 12, day: 31 },
    time.Date.of(2000 + drawn_date.year % 1000, drawn_date.month, drawn_date.day) else drawn_date,
  )
  typed = Details { ..details_at(hour, offered[Int(zone_number) % offered.size]), start_date }
  plan = typed.plan() catch e {
    is_in_range = 2000 <= start_date.year < 3000
    expect e.message == if is_in_range { "The clocks skip that time." } else { choose_a_year }
    return
  }

  expect Details(plan) == typed
}

test "an account can be in 100 relays, and has to leave or delete one to be in another" {
  set_time_limit(2m)
  play(() => {
    (crew, di) = (race_with([]), joined("Di"))
    creating = Server.relays.create(details_at(6))
    joining = Server.invitations.accept(crew.code, :unlisted("Di"))
    for _ in 0..100 { _ = di.send(creating) }
    too_many = "You can be in up to 100 relays. Leave or delete an old one first."
    expect refusal(di, creating) == too_many and refusal(di, joining) == too_many

    di.send(Server.relays.delete(di.send(Server.relays.mine())[0].id))
    expect refusal(di, joining) == "" and refusal(di, creating) == too_many
    expect refusal(di, Server.reports.report(crew.id, :start, today("06:00"))) == ""
  })
}

test "a captain sets up a relay" with test_tabs {
  play(() => {
    tab = joined("Ann").open_tab("/")
    expect tab.is_visible("No relays yet")
    tab.click("Set up a relay")
    tab.type("Relay or team name", "Coast Relay")
    tab.type("Start date", "2027-03-06")
    tab.type("Start time", "06:30")
    tab.type("Time zone", "los ang")
    tab.click("America/Los Angeles")
    tab.click("Create relay")
    tab.visit("/")
    expect tab.texts(css(".relay-card h2")) == ["Coast Relay"]
    expect tab.texts(css(".relay-card time")) == ["Saturday, March 6, 2027 at 6:30 AM"]
  })
}

test "a new start and lead time move the board, and deleting the relay ends it" with test_tabs {
  play(() => {
    crew = race_with([])
    (ann, bo) = (crew.open(crew.ann, "/settings"), crew.open(crew.bo))
    expect bo.is_visible("Record: Ann starts")
    ann.type("Start date", "2027-03-06")
    ann.type("Be ready early (min)", "25")
    ann.click("Save settings")
    expect becomes_true(5s, () => bo.texts(css(".headline .value")) == ["Ann", "Sat 5:35 AM"])
    expect not bo.is_visible("Record: Ann starts")

    ann.click("Delete this relay")
    ann.click("Delete it")
    expect ann.is_visible("No relays yet") and becomes_true(5s, () => bo.is_visible(not_on_team))
  })
}

test "choosing kilometers converts nothing, and the captain is told so" with test_tabs {
  set_time_limit(2m)
  play(() => {
    crew = race_under_way()
    crew.remove_handoff(0)
    tab = crew.open(crew.ann, "/settings")
    tab.type("Distances are in", "Kilometers")
    expect tab.is_visible("The distances and paces that have been entered won't be converted.")
    tab.click("Save settings")
    tab.click("Board")
    expect says(tab, "4 legs · 18 km") and finish(tab) == "9:48 AM"

    wait_until("08:30")
    for (exchange, clock) in [(0, "08:00"), (1, "08:30")] {
      crew.send_report(crew.bo, exchange, clock)
    }

    expect becomes_true(5s, () => finish(tab) == "9:39 AM")
    tab.click("Runners")
    expect cells(tab)[..3] == ["Bo Running leg 2", "6:00/km assumed", "No more legs"]
    expect cells(tab)[6..] == ["Ann 1 of 2 done", "5:00/km actual", "9:14 AM Leg 4 · in 43 min"]
  })
}

test "a board that runs off the calendar still opens, so that the captain can mend it"
    with test_tabs {
  set_time_limit(3m)
  play(() => {
    ann = joined("Ann")
    start_date = each(
      time.Date { year: 0, month: 1, day: 1 },
      time.Date { year: 2000, month: 1, day: 1 },
      time.Date { year: 9999, month: 12, day: 31 },
    )
    original = ann.send(Server.relays.create(details_at(0)))
    ann.send(Server.course.paste_legs(original, "Gate, 0.1, Ann\n" + "Far, 500, Ann\n".repeat(199)))
    id = copy_with_plan(original, start_date.start_of_day(), "UTC")
    if start_date.year == 2000 {
      wait_until("09:00")
      logs = team_board_for(ann, id).logs
      _ = ann.send(Server.reports.report(id, :start, start_date.start_of_day()))
      _ = ann.send(Server.reports.report(id, logs[1].spot, today("09:00")))
    }

    expect ann.open_tab("/relays/{id}").is_visible("Next runner up")
  })
}

test "a relay that was saved with a start in 9999 opens, and its captain can mend that"
    with test_tabs {
  play(() => {
    crew = race_with([])
    last_day = time.Date { year: 9999, month: 12, day: 31 }
    id = copy_with_plan(crew.id, last_day.start_of_day() + 23h + 7h, "America/Denver")
    tab = crew.ann.open_tab("/")
    expect tab.count(css(".relay-card")) == 2
    tab.visit("/relays/{id}")
    expect tab.is_visible("Next runner up")
    tab.click("Settings")
    tab.type("Start time", "06:00")
    tab.click("Save settings")
    expect tab.is_visible(choose_a_year)
    tab.type("Start date", "2027-03-01")
    tab.click("Save settings")
    expect crew.ann.send(Server.relays.details_of(id)) == details_at(6, "America/Denver")
  })
}
