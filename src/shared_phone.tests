// Kept boards and reports belong to one account, for as long as it's on the team.
import test_tabs { BrowserTab, css }
import server/scenarios { wait }
import ./kit/accounts { sign_in_by_form }
import ./kit/crew { Crew, race_under_way, seat }
import ./kit/screens { finish, report, says, unsent }
import ./main { play }
import ./relays
import ./team

with scenarios
with test_tabs

fn sign_out(tab: BrowserTab) {
  tab.click("Account menu")
  tab.click("Sign out")
}

fn put_out_bo(crew: Crew) {
  crew.ann.send(Server.team.unlink(crew.id, seat(crew.ann, crew.id, crew.bo_id)))
}

test "signing out erases the board, and a report waits for its own witness" {
  set_time_limit(3m)
  play(() => {
    crew = race_under_way()
    tab = crew.bo_with_one_waiting("08:18")
    sign_out(tab)
    expect tab.is_visible("Sign out with 1 report not yet sent?")
    tab.click("Cancel")
    expect unsent(tab).size == 1
    sign_out(tab)
    tab.click("Sign out anyway")
    for address in ["/", "/relays/{crew.id}", "/relays/{crew.id}/me"] {
      tab.visit(address)
      wait(5s)
      expect not says(tab, "Coast Relay") and not says(tab, "Mill")
    }

    tab.set_network(:ok)
    wait(10s)
    sign_in_by_form(tab, "Cy", "a-password")
    tab.click("Board")
    wait(1m)
    expect finish(tab) == "11:00 AM" and unsent(tab) == [] and crew.recorded() == []
    sign_out(tab)
    sign_in_by_form(tab, "Bo", "a-password")
    wait(5s)
    expect crew.recorded() == ["1: Bo 08:18:00"]
  })
}

test "a board that was erased at a sign-out isn't back at the next sign-in" {
  play(() => {
    crew = race_under_way()
    tab = crew.open(crew.bo)
    sign_out(tab)
    sign_in_by_form(tab, "Bo", "a-password")
    expect tab.count(css(".relay-card")) == 1
    tab.set_network(:offline)
    tab.visit("/relays/{crew.id}")
    wait(5s)
    expect tab.is_visible("This screen needs a signal.")
  })
}

test "a report waits through the end of a session, and only its witness's sign-in sends it" {
  set_time_limit(3m)
  play(() => {
    crew = race_under_way()
    other_tab = crew.open(crew.bo)
    tab = crew.bo_with_one_waiting("08:18")
    expect crew.bo.post("/_calls/sign_out", "").status() == 204
    tab.set_network(:ok)
    wait(10s)
    expect tab.is_visible("Your session has ended.") and crew.recorded() == []

    name = each("Bo", "Cy")
    sign_in_by_form(tab, name, "a-password")
    wait(1m)
    if name == "Bo" {
      expect crew.recorded() == ["1: Bo 08:18:00"]
    } else {
      expect crew.recorded() == [] and not says(other_tab, "8:18")
    }
  })
}

test "a phone that hears its user is off the team erases the board, and gives their times" {
  set_time_limit(5m)
  play(() => {
    crew = race_under_way()
    tab = crew.bo_with_one_waiting("08:18")
    report(tab, "exchange 2", "08:19")
    is_deleted = each(false, true)
    if is_deleted { crew.ann.send(Server.relays.delete(crew.id)) } else { put_out_bo(crew) }
    tab.visit(each("/relays/{crew.id}", "/"))
    tab.set_network(:ok)
    wait(1m)
    why = "Coast Relay has been deleted, or you aren't on its team. Dismiss"
    told: List<Text> = [
      "Your 8:18:00 AM for exchange 1 (Mill) wasn't taken. {why}",
      "Your 8:19:00 AM for exchange 2 (Farm) wasn't taken. {why}",
    ]
    expect tab.texts(css(".news")) == told and (is_deleted or crew.recorded() == [])

    for has_signal in [true, false] {
      if not has_signal { tab.set_network(:offline) }
      for address in ["/relays/{crew.id}", "/"] {
        tab.visit(address)
        wait(5s)
        expect tab.count(css(".scoreboard, .relay-card")) == 0 and tab.texts(css(".news")) == told
      }
    }
  })
}

test "the front page erases a board that has gone, though no report is waiting" {
  play(() => {
    crew = race_under_way()
    tab = crew.open(crew.bo)
    tab.visit("/")
    put_out_bo(crew)
    tab.reload()
    wait(1s)
    tab.set_network(:offline)
    tab.visit("/relays/{crew.id}")
    wait(5s)
    expect tab.is_visible("This screen needs a signal.")
  })
}

test "someone who was put out isn't told that a report failed, if it may have arrived" {
  set_time_limit(2m)
  play(() => {
    crew = race_under_way()
    tab = crew.open(crew.bo)
    tab.set_network(:lost_reply(1))
    report(tab, "exchange 1", "08:18")
    tab.set_network(:offline)
    wait(5s)
    put_out_bo(crew)
    tab.set_network(:ok)
    wait(10s)
    expect crew.recorded() == ["1: Bo 08:18:00"] and says(tab, "may have arrived before then")
  })
}
