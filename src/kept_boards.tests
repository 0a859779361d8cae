// The board stays on a phone that has no signal.
import test_server
import test_tabs { css }
import server/scenarios { becomes_true, wait }
import ../share/team_board { TeamCopy }
import ./boards
import ./kit/crew { Crew, race_under_way, team_board_for }
import ./kit/screens { finish, record_buttons, says, weaken_signal }
import ./kit/times { details_at, wait_until }
import ./main { play }
import ./relays

with scenarios
with test_tabs

test "the board and My legs open with no signal, and the front page leads to them" {
  play(() => {
    crew = race_under_way()
    _ = crew.bo.send(Server.relays.create(details_at(7)))
    tab = crew.open(crew.bo)
    wait(1s)
    if each(true, false) { tab.set_network(:offline) } else { weaken_signal(tab) }
    tab.reload()
    expect finish(tab) == "11:00 AM"
    tab.click("My legs")
    tab.reload()
    expect tab.texts(css(".headline .value")) == ["8:50 AM", "29 min"]
    wait(5s)
    expect tab.is_visible("Changing it needs a signal.")

    // Bo never opened the relay that he set up.
    tab.visit("/")
    expect tab.count(css(".relay-card")) == 1
    tab.click(css(".relay-card"))
    expect finish(tab) == "11:00 AM"
    tab.click("Team")
    wait(5s)
    expect tab.is_visible("This screen needs a signal.")
  })
}

test "the phone keeps the last board that it heard of, and catches up with the signal" {
  play(() => {
    crew = race_under_way()
    tab = crew.open(crew.bo)
    crew.send_report(crew.cy, 1, "08:18")
    wait(2s)
    tab.set_network(:offline)
    crew.send_report(crew.cy, 2, "08:20")
    tab.reload()
    expect finish(tab) == "9:57 AM"
    tab.set_network(:ok)
    wait(10s)
    expect finish(tab) == "9:09 AM"
  })
}

test "a board that the phone never had says that it needs a signal" {
  play(() => {
    crew = race_under_way()
    tab = crew.bo.open_tab("/")
    tab.set_network(:offline)
    tab.visit("/relays/{crew.id}")
    wait(5s)
    expect tab.is_visible("This screen needs a signal.")
    tab.click("Go to the front page")
    wait(5s)
    expect says(tab, "The server can't be reached, so") and not says(tab, "No relays yet")
  })
}

test "a phone that can't store the board still shows it, and says so" {
  play(() => {
    crew = race_under_way()
    tab = crew.bo.open_tab("/")
    tab.set_storage_full(true)
    tab.click(css(".relay-card"))
    wait(2s)
    expect finish(tab) == "11:00 AM" and says(tab, "This phone can't store the board")
  })
}

test "a board with no signal says when it last heard, and not that there's no word" {
  set_time_limit(3m)
  play(() => {
    crew = race_under_way()
    bo = crew.open(crew.bo)
    family = crew.open_as_visitor()
    is_offline = each(true, false)
    wait(1s)
    for tab in [bo, family] {
      expect tab.count(css(".alert")) == 0
      if is_offline { tab.set_network(:offline) } else { weaken_signal(tab) }
    }

    wait_until("09:25:05")
    last_heard = "This phone last heard from the server at 8:20 AM."
    for tab in [bo, family] {
      expect tab.texts(css("main .alert")) == [
        last_heard,
        "This phone is out of touch. The team was due at exchange 1 (Mill) at 9:00 AM, 25 min ago.",
      ]
    }

    cy = crew.open(crew.cy)
    no_word = "No word from exchange 1 (Mill). It was due at 9:00 AM"
    expect cy.texts(css("main .alert")) == ["{no_word}, 25 min ago."]
    for tab in [bo, cy] { expect record_buttons(tab) == ["Record: Ann to Bo"] }
    wait_until("09:26:05")
    for tab in [bo, cy] {
      expect record_buttons(tab) == ["Record: Ann to Bo", "Record: Bo to Cy"]
    }

    bo.click("My legs")
    bo.reload()
    expect bo.is_visible(last_heard)
    bo.click("Board")
    for tab in [bo, family] { tab.set_network(:ok) }
    wait(15s)
    for tab in [bo, family] {
      expect tab.texts(css("main .alert")) == ["{no_word}, 26 min ago."]
    }
  })
}

test "a quiet board has still heard from the server, even if it can't follow changes" {
  set_time_limit(2m)
  play(() => {
    crew = race_under_way()
    tab = crew.open(crew.bo)
    tab.set_network(:lost_request(test_server.every_time), only: "/_calls/live")
    wait_until("08:27:30")
    crew.send_report(crew.cy, 1, "08:18")
    wait(25s)
    expect finish(tab) == "9:57 AM" and tab.count(css(".no-signal")) == 0
    tab.set_network(:offline)
    wait(5m)
    expect tab.is_visible("This phone last heard from the server at 8:27 AM.")
  })
}

fn saved(crew: Crew) -> (TeamCopy, Text) {
  (crew.ann.send(Server.boards.copy_of(crew.id)), crew.family_code())
}

test "a change that isn't a report says that it needs a signal, and isn't sent later" {
  set_time_limit(2m)
  play(() => {
    crew = race_under_way()
    (screen, before, after): (Text, List<Text>, List<Text>) = each(
      ("", ["So far", "Correct the start"], ["Save time"]),
      ("", ["So far", "Correct the start"], ["Remove", "Remove it"]),
      ("/team", ["Change Bo"], ["Make captain", "Hand over"]),
      ("/team", ["Replace the family link"], ["Replace it"]),
      ("/settings", [], ["Delete this relay", "Delete it"]),
      ("/course", ["Remove leg 4"], ["Remove"]),
    )
    was = saved(crew)
    tab = crew.open(crew.ann, screen)
    for button in before { tab.click(button) }
    if each(true, false) { tab.set_network(:offline) } else { weaken_signal(tab) }
    for button in after { tab.click(button) }
    expect becomes_true(5s, () => says(tab, "This needs a signal, so nothing was changed."))
    tab.set_network(:ok)
    wait(1m)
    expect saved(crew) == was
  })
}

test "a pace that needed a signal stays in its form, and can be saved once there is one" {
  play(() => {
    crew = race_under_way()
    tab = crew.open(crew.bo, "/me")
    tab.type("Expected pace (min:sec per mi)", "8:00")
    tab.set_network(:offline)
    wait(1m)
    tab.click("Save pace")
    expect says(tab, "This needs a signal")
    tab.set_network(:ok)
    wait(10s)
    expect team_board_for(crew.bo, crew.id).board.legs[1].pace.source is :assumed
    tab.click("Save pace")
    expect team_board_for(crew.bo, crew.id).board.legs[1].pace.per_unit == 8m
  })
}
