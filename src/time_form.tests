// What the form says about a time before it's sent. Each figure was worked out by hand.
import test_tabs { BrowserTab, css }
import server/scenarios
import ./board_screens { race_at_noon }
import ./boards
import ./main { play }
import ./reports { today }

with scenarios
with test_tabs

const question = "Is this the right time, and the right exchange?"

fn said_at(tab: BrowserTab, clock: Str) -> List<Text> {
  tab.type("Time", clock)
  tab.texts(css("dialog form .alert"))
}

test "a finish that's far too early or late for the start gets a warning, and can still be sent" {
  play(() => {
    crew = race_at_noon([(0, "08:00")])
    tab = crew.bo.open_tab("/relays/{crew.id}")
    tab.click("Report the finish")
    for clock in ["09:30:00", "10:30:00", "11:45:00"] { expect said_at(tab, clock) == [] }
    for clock in ["11:46:00", "09:29:00", "09:00:00"] {
      expect said_at(tab, clock)
        == ["The 3 legs since the start should take 2 h 30 min. {question}"]
    }

    tab.click("Send time")
    shown = crew.bo.send(Server.boards.for_team(crew.id))
    expect shown.logs[3].record?.standing.time == today("09:00")
    expect shown.board.legs.all(leg => leg.pace.source is :assumed)
  })
}

test "with nothing recorded, the warning counts from the planned start" {
  play(() => {
    crew = race_at_noon([])
    tab = crew.bo.open_tab("/relays/{crew.id}")
    tab.click("Report exchange 2")
    for clock in ["07:30:00", "09:05:00"] {
      expect said_at(tab, clock)
        == ["The 2 legs since the planned start should take 1 h 50 min. {question}"]
    }

    expect said_at(tab, "09:06:00") == []
  })
}

test "the warning counts from the nearest recorded handoff, and a measured leg shows its pace" {
  play(() => {
    crew = race_at_noon([(0, "08:00"), (1, "08:48")])
    tab = crew.bo.open_tab("/relays/{crew.id}")
    tab.click("Report the finish")
    expect said_at(tab, "09:41:00")
      == ["The 2 legs since exchange 1 (Mill) should take 1 h 30 min. {question}"]
    expect said_at(tab, "09:42:00") == []
    tab.click("Cancel")
    tab.click("Report exchange 2")
    expect said_at(tab, "09:38:00") == ["That's 10:00/mi for leg 2."]
  })
}
