// The board stays on a phone that has no signal.
import test_tabs { css }
import server/scenarios { wait }
import ./main { play }
import ./relays { details_at }
import ./reports
import ./van { at, finish, new_van, says, weaken_signal }
import ./boards

with scenarios
with test_tabs

test "the board and My legs open with no signal, and the front page leads to them" {
  play(() => {
    van = new_van()
    _ = van.bo.send(Server.relays.create(details_at(7)))
    tab = van.board(van.bo)
    wait(1s)
    if each(true, false) { tab.set_network(:offline) } else { weaken_signal(tab) }
    tab.reload()
    expect finish(tab) == "11:00 AM"
    tab.click("My legs")
    tab.reload()
    expect tab.texts(css(".headline .value")) == ["8:50 AM", "29 min"]
    wait(5s)
    expect tab.is_visible("Changing it needs a signal.")

    // Bo never opened the relay that he set up.
    tab.visit("/")
    expect tab.count(css(".relay-card")) == 1
    tab.click(css(".relay-card"))
    expect finish(tab) == "11:00 AM"
    tab.click("Team")
    wait(5s)
    expect tab.is_visible("This screen needs a signal.")
  })
}

test "the phone keeps the last board that it heard of, and catches up with the signal" {
  play(() => {
    van = new_van()
    tab = van.board(van.bo)
    spots = van.cy.send(Server.boards.for_team(van.id)).logs.map(log => log.spot)
    _ = van.cy.send(Server.reports.report(van.id, spots[1], at("08:18")))
    wait(2s)
    tab.set_network(:offline)
    _ = van.cy.send(Server.reports.report(van.id, spots[2], at("08:20")))
    tab.reload()
    expect finish(tab) == "9:57 AM"
    tab.set_network(:ok)
    wait(10s)
    expect finish(tab) == "9:09 AM"
  })
}

test "a board that the phone never had says that it needs a signal" {
  play(() => {
    van = new_van()
    tab = van.bo.open_tab("/")
    tab.set_network(:offline)
    tab.visit("/relays/{van.id}")
    wait(5s)
    expect tab.is_visible("This screen needs a signal.")
    tab.click("Go to the front page")
    wait(5s)
    expect says(tab, "The server can't be reached.") and not says(tab, "No relays yet")
  })
}

test "a phone that can't store the board still shows it, and says so" {
  play(() => {
    van = new_van()
    tab = van.bo.open_tab("/")
    tab.set_storage_full(true)
    tab.click(css(".relay-card"))
    wait(2s)
    expect finish(tab) == "11:00 AM" and says(tab, "This phone can't store the board")
  })
}
