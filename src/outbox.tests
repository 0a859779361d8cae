// Reports wait on a phone that has no signal, and then send themselves.
import calls { Seen }
import test_server
import test_tabs { BrowserTab, css, open_blank_tab }
import server/scenarios { becomes_true, kill, start, wait }
import ./course
import ./kit/crew { Crew, not_on_team, race_under_way, seat, team_board_for, waiting_at_mill }
import ./kit/screens { finish, report, says, unsent, weaken_signal }
import ./kit/times { wait_until }
import ./main { play }
import ./team

with scenarios
with test_tabs

test "the form closes, the report outlasts a reload, and a time that's still to come isn't kept" {
  set_time_limit(3m)
  play(() => {
    crew = race_under_way()
    tab = crew.bo_with_one_waiting()
    expect tab.count(css("dialog")) == 0 and unsent(tab) == [waiting_at_mill]

    // The page's own notices would cover the form and the links on a phone.
    wait(10s)
    expect not says(tab, "You had typed") and not says(tab, "couldn't be brought up to date")
    tab.reload()
    expect unsent(tab) == [waiting_at_mill] and crew.recorded() == []

    wait_until("08:50:05")
    tab.click("Report exchange 2")
    for clock in ["09:48:00", "08:52:10"] {
      tab.type("Time", clock)
      tab.click("Send time")
      expect says(tab, "That time is still to come by this phone's clock, so it wasn't kept.")
      expect unsent(tab) == [waiting_at_mill]
    }

    tab.type("Time", "08:52:00")
    tab.click("Send time")
    expect unsent(tab).size == 2 and tab.browser_messages() == []
  })
}

test "the form waits five seconds for a server that's slow, and the report then counts once" {
  set_time_limit(3m)
  play(() => {
    crew = race_under_way()
    tab = crew.open(crew.bo)
    tab.set_network(each(:late_request(8s), :late_reply(8s)))
    report(tab, "exchange 1", "08:20")
    wait(4s)
    expect tab.is_visible("Send time") and unsent(tab) == []
    wait(1100ms)
    expect not tab.is_visible("Send time")
    wait(30s)
    expect crew.recorded() == ["1: Bo 08:20:00"] and unsent(tab) == []
    expect not says(tab, "may not have been saved")
  })
}

test "a report that's still in its form isn't lost with the tab" {
  set_time_limit(3m)
  play(() => {
    crew = race_under_way()
    tab = crew.open(crew.bo)
    weaken_signal(tab)
    report(tab, "exchange 1", "08:20")
    expect tab.is_visible("Send time")
    tab.reload()
    expect unsent(tab).size == 1
  })
}

type Return = one_tab | two_tabs | lost_reply_and_restart

test "waiting reports are sent from any screen, once each" {
  set_time_limit(3m)
  play(() => {
    crew = race_under_way()
    closed = crew.bo_with_one_waiting()
    wait_until("09:33:05")
    report(closed, "exchange 2", "09:33")
    closed.close()
    wait_until("10:00")
    (tab, way) = (open_blank_tab(browser: "Bo"), each(Return.all))
    tab.set_network(if way is :lost_reply_and_restart { :lost_reply(1) } else { :ok })
    tab.visit("/")
    match way {
      :one_tab => {}
      :two_tabs => _ = crew.bo.open_tab("/account")
      :lost_reply_and_restart => {
        kill()
        start([])
      }
    }

    wait(1m)
    expect crew.recorded() == ["1: Bo 08:48:00", "2: Bo 09:33:00"]
    expect tab.stored_keys(:unsent) == [] and finish(crew.open(crew.cy)) == "10:37 AM"

    // His own board has them too, though it wasn't open.
    tab.set_network(:offline)
    tab.click(css(".relay-card"))
    expect finish(tab) == "10:37 AM" and unsent(tab) == []
  })
}

test "two tabs that find a signal at once send each report once, in the order they were made" {
  set_time_limit(3m)
  play(() => {
    crew = race_under_way()
    other = crew.open(crew.bo)
    tab = crew.bo_with_no_signal()
    for (exchange, clock) in [("2", "08:15"), ("1", "08:18"), ("3", "08:20"), ("3", "08:19")] {
      if tab.count(css("button[aria-label='Report exchange {exchange}']")) == 0 {
        tab.click("So far")
      }

      report(tab, "exchange {exchange}", clock)
      tab.click("To come")
    }

    expect unsent(other).size == 4
    tab.set_network(:ok)
    wait(1m)
    expect crew.recorded() == ["2: Bo 08:15:00", "3: Bo 08:20:00, Bo 08:19:00"]
    for reader in [tab, other] { expect unsent(reader).size == 1 }
  })
}

test "a new report goes behind those that are waiting" {
  set_time_limit(3m)
  play(() => {
    crew = race_under_way()
    tab = crew.open(crew.bo)
    weaken_signal(tab)
    report(tab, "exchange 2", "08:15")
    wait(6s)
    tab.click("Report exchange 3")
    tab.type("Time", "08:10:00")
    tab.set_network(:ok)
    tab.click("Send time")
    expect says(tab, "This has to be after exchange 2") and crew.recorded() == ["2: Bo 08:15:00"]
    expect unsent(tab) == []
  })
}

test "the first to arrive stands, and the witness of the other is told whose does" {
  set_time_limit(3m)
  play(() => {
    crew = race_under_way()
    tab = crew.bo_with_one_waiting()
    wait_until("08:55")
    crew.send_report(crew.cy, 1, "08:54")
    tab.set_network(:ok)
    wait(1m)
    tab.reload()
    expect crew.recorded() == ["1: Cy 08:54:00, Bo 08:48:00"] and unsent(tab) == []
    expect tab.texts(css(".news")) == [
      "Your 8:48:00 AM for exchange 1 (Mill) came second. Cy's 8:54:00 AM stands. The captain can see your time too. Dismiss",
    ]

    ann = crew.open(crew.ann)
    expect ann.is_visible("Settle exchange 1")
    for reader in [tab, ann] { expect finish(reader) == "10:51 AM" }
    tab.click("Dismiss")
    expect tab.count(css(".news")) == 0 and tab.stored_keys(:unsent) == []
  })
}

test "a refused report holds up no others, and stays until it's sent again" {
  set_time_limit(3m)
  play(() => {
    crew = race_under_way()
    tab = crew.bo_with_one_waiting()
    crew.send_report(crew.cy, 2, "08:40")
    wait_until("10:15:05")
    report(tab, "exchange 3", "10:15")
    tab.set_network(:ok)
    wait(1m)
    expect crew.recorded() == ["2: Cy 08:40:00", "3: Bo 10:15:00"] and finish(tab) == "10:45 AM"

    crew.remove_handoff(2)
    tab.reload()
    wait(1m)
    expect finish(tab) == "10:45 AM"
      and unsent(tab) == [
        "Your 8:48:00 AM for exchange 1 (Mill) Refused: This has to be before exchange 2, which was recorded at 8:40:00 AM on Mar 1.",
      ]

    tab.click("Send again")
    expect crew.recorded() == ["1: Bo 08:48:00", "3: Bo 10:15:00"]
    expect finish(tab) == "10:39 AM" and unsent(tab) == []
  })
}

test "a waiting report is refused if its leg has been removed" {
  set_time_limit(3m)
  play(() => {
    crew = race_under_way()
    wait_until("10:30:05")
    tab = crew.bo_with_no_signal()
    report(tab, "exchange 3", "10:30")
    inn = copy crew.ann.send(Server.course.legs(crew.id))[2]
    crew.ann.send(Server.course.remove_leg(crew.id, Seen.of(inn)))
    tab.set_network(:ok)
    wait(1m)
    expect unsent(tab)
      == ["Your 10:30:00 AM for exchange 3 (Inn) Refused: That leg is no longer on the course."]
    expect crew.recorded() == [] and finish(tab) == "10:20 AM"
  })
}

test "a report whose reply was lost doesn't bring back a handoff that was removed" {
  set_time_limit(3m)
  play(() => {
    crew = race_under_way()
    wait_until("08:48:05")
    tab = crew.open(crew.bo)
    tab.set_network(:lost_reply(1))
    report(tab, "exchange 1", "08:48")
    tab.set_network(:offline)
    wait(5s)
    expect unsent(tab) == [waiting_at_mill]
    crew.remove_handoff(1)
    wait(1h)
    tab.set_network(:ok)
    wait(1m)
    expect crew.recorded() == [] and unsent(tab) == [] and finish(tab) == "11:00 AM"
  })
}

// Phones have reports that are stored just like this, so don't change it to suit the code.
fn as_stored(crew: Crew) -> Text {
  mill = copy crew.ann.send(Server.course.legs(crew.id))[0].id
  """
    \{"id":"one","number":1,"relay_id":"RELAY","account_key":"ACCOUNT","spot":\{"end_of":"MILL"},
    "time":"2027-03-01T09:48:00.000Z","label":\{"relay_name":"Coast Relay",
    "zone":"Atlantic/Cape_Verde","place":"exchange 1 (Mill)"},"status":"waiting",
    "may_have_arrived":false}
    """
    .replace("RELAY", crew.id)
    .replace("ACCOUNT", team_board_for(crew.bo, crew.id).account_key)
    .replace("MILL", mill)
}

test "a report that an earlier release stored is listed, counted and sent once" {
  set_time_limit(3m)
  play(() => {
    crew = race_under_way()
    wait_until("08:50")
    tab = crew.bo_with_no_signal()
    tab.store(:unsent, "report/one", as_stored(crew))
    tab.reload()
    expect unsent(tab) == [waiting_at_mill] and finish(tab) == "10:42 AM"
    tab.set_network(:ok)
    wait(1m)
    expect crew.recorded() == ["1: Bo 08:48:00"] and tab.stored_keys(:unsent) == []
  })
}

type Mishap = out_of_order | put_out | session_ended

test "a report that's turned down while its form is open stays there, and isn't kept" {
  set_time_limit(3m)
  play(() => {
    crew = race_under_way()
    tab = crew.open(crew.bo)
    tab.click("Report exchange 2")
    tab.type("Time", "08:15:00")

    // The report is the first call to bring the news.
    for path in ["/_calls/live", "/_calls/boards"] {
      tab.set_network(:lost_request(test_server.every_time), only: path, optional: true)
    }

    told = match each(Mishap.all) {
      :out_of_order => {
        crew.send_report(crew.cy, 1, "08:18")
        "This has to be after exchange 1"
      }
      :put_out => {
        crew.ann.send(Server.team.unlink(crew.id, seat(crew.ann, crew.id, crew.bo_id)))
        not_on_team
      }
      :session_ended => {
        expect crew.bo.post("/_calls/sign_out", "").status() == 204
        "Your session has ended."
      }
    }

    tab.click("Send time")
    wait(6s)
    expect says(tab, told) and not says(tab, "Kept on this phone")
    expect tab.stored_keys(:unsent) == [] and crew.record_at(2) is none
  })
}

test "a phone that can't store a report says so, and its form can still send it" {
  set_time_limit(3m)
  play(() => {
    crew = race_under_way()
    tab = crew.bo_with_no_signal()
    tab.set_storage_full(true)
    report(tab, "exchange 1", "08:20")
    expect says(tab, "this phone can't store the report") and unsent(tab) == []

    tab.set_network(:lost_reply(test_server.every_time))
    tab.click("Send time")
    wait(6s)
    tab.set_network(:ok)
    tab.click("Send time")
    expect tab.is_visible("Exchange 1 recorded") and crew.recorded() == ["1: Bo 08:20:00"]
  })
}

test "a refusal is still shown if the phone has no room left to store it" {
  set_time_limit(3m)
  play(() => {
    crew = race_under_way()
    tab = crew.bo_with_one_waiting()
    crew.send_report(crew.cy, 2, "08:40")
    tab.set_storage_full(true)
    tab.set_network(:ok)
    expect becomes_true(1m, () => says(tab, "Refused: This has to be before exchange 2"))
  })
}

test "on a phone, the note that a handoff is recorded keeps clear of its box's edges" {
  set_time_limit(3m)
  play(() => {
    tab = race_under_way().bo_with_one_waiting()
    for width in [320, 390, 430] {
      tab.resize(width, 800)
      frame = tab.bounding_box(css(".just-recorded"))
      for part in tab.bounding_boxes(css(".just-recorded > *")) {
        expect part.x >= frame.x + 12.0 and part.x + part.width <= frame.x + frame.width - 12.0
        expect part.y >= frame.y + 6.0 and part.y + part.height <= frame.y + frame.height - 6.0
      }
    }
  })
}

test "on a phone, a refusal is an alert, and its two buttons share a line" {
  set_time_limit(3m)
  play(() => {
    crew = race_under_way()
    tab = crew.bo_with_one_waiting()
    crew.send_report(crew.cy, 2, "08:40")
    tab.set_network(:ok)
    wait(1m)
    expect tab.has_text(css(".unsent .alert.danger"), "Refused: This has to be before exchange 2")
    for width in [320, 390, 430] {
      tab.resize(width, 1600)
      (again, discard) = (tab.bounding_box("Send again"), tab.bounding_box("Discard"))
      expect again.y == discard.y and not tab.overflows_horizontally(css(".unsent"))
    }
  })
}
