// Waiting reports count on their own phone. Each expected figure was worked out by hand.
import test_tabs { css }
import server/scenarios { wait }
import ./kit/crew { race_under_way }
import ./kit/screens { cells, finish, record_buttons, report, says, unsent }
import ./kit/times { wait_until }
import ./main { play }

with scenarios
with test_tabs

const rests_on_mill = "Not yet sent: exchange 1 (Mill). These times rest on what you recorded, which only this phone has."

test "a waiting report changes the times on its own phone, and on no other" {
  set_time_limit(5m)
  play(() => {
    crew = race_under_way()
    tab = crew.bo_with_one_waiting()
    for _ in ["before a reload", "after"] {
      expect tab.texts(css(".rests-on-unsent")) == [rests_on_mill] and finish(tab) == "10:42 AM"
      expect tab.is_visible("Recorded: Ann to Bo (not yet sent)") and record_buttons(tab) == []
      expect cells(tab) == [
        "Exchange 2 Farm", "Cy Leg 3, 4 mi", "9:28 AM off at 9:38 AM",
        "Exchange 3 Inn", "Ann Leg 4, 3 mi", "10:08 AM off at 10:18 AM", "1 h 20 min",
        "Finish End", "10:42 AM expected in",
      ]
      tab.click("So far")
      expect cells(tab)[..3] == ["Exchange 1 Mill", "Ann 6 mi at 8:00/mi", "8:48 AM Not yet sent"]
      tab.reload()
    }

    tab.click("My legs")
    expect tab.texts(css(".my-leg dd")) == ["8:48 AM Not yet sent", "9:38 AM"]
    expect tab.texts(css(".rests-on-unsent")) == [rests_on_mill]
    family = crew.open_as_visitor()
    for other in [crew.open(crew.ann), family] {
      expect finish(other) == "11:00 AM"
      other.close()
    }

    tab.click("Board")
    wait_until("09:33:05")
    tab.click("Record: Bo to Cy")
    tab.type("Time", "09:33:00")
    expect tab.is_visible("That's 9:00/mi for leg 2.")
    tab.click("Send time")
    expect finish(tab) == "10:37 AM"

    times = cells(tab)
    tab.set_network(:ok)
    wait(10s)
    expect cells(tab) == times and cells(crew.open(crew.cy)) == times
    expect not says(tab, "ot yet sent")
  })
}

test "a waiting report past a gap measures nobody, and discarding it puts the times back" {
  set_time_limit(3m)
  play(() => {
    crew = race_under_way()
    tab = crew.bo_with_no_signal()
    wait_until("09:39:05")
    report(tab, "exchange 2", "09:39")
    tab.click("So far")
    expect cells(tab)[3..6]
      == ["Exchange 1 Mill", "Ann 6 mi, not measured", "Not reported about 8:54 AM"]
    tab.click("Runners")
    expect cells(tab).count(it => it == "10:00/mi assumed") == 3 and finish(tab) == "10:49 AM"

    tab.click("Discard")
    tab.click("Discard it")
    expect finish(tab) == "11:00 AM" and unsent(tab) == []
    tab.set_network(:ok)
    wait(1m)
    expect crew.recorded() == []
  })
}

test "a report that wouldn't stand changes no time, and the captain can't correct one that waits" {
  set_time_limit(3m)
  play(() => {
    crew = race_under_way()
    tab = crew.open(crew.ann)
    tab.set_network(:offline)
    report(tab, "exchange 2", "08:15")
    report(tab, "exchange 3", "08:10")
    tab.click("So far")
    expect tab.is_visible("Correct the start") and not tab.is_visible("Correct exchange 2")
    tab.click("Report exchange 2")
    expect says(tab, "You've recorded this already") and not says(tab, "stands")
    tab.click("Send time")

    no_effect = "Waiting for a signal. It wouldn't stand on this board, so it changes no time."
    expect tab.texts(css(".unsent small")) == ["Waiting for a signal", no_effect, no_effect]
    expect finish(tab) == "9:25 AM"
  })
}
