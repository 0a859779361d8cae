// What the form says about a time before it's sent. Each figure was worked out by hand.
import test_tabs { BrowserTab, css }
import server/scenarios { wait }
import ./kit/crew { Crew, race_at_noon, race_under_way, team_board_for }
import ./kit/screens { finish, says }
import ./kit/times { clock_at, today, wait_until }
import ./main { play }

with scenarios
with test_tabs

const question = "Is this the right time, and the right exchange?"

fn said_at(tab: BrowserTab, clock: Str) -> List<Text> {
  tab.type("Time", clock)
  tab.texts(css("dialog form .alert"))
}

test "a finish that's far too early or late for the start gets a warning, and can still be sent" {
  play(() => {
    crew = race_at_noon([(0, "08:00")])
    tab = crew.open(crew.bo)
    tab.click("Report the finish")
    for clock in ["09:30:00", "10:30:00", "11:45:00"] { expect said_at(tab, clock) == [] }
    for clock in ["11:46:00", "09:29:00", "09:00:00"] {
      expect said_at(tab, clock)
        == ["The 3 legs since the start should take 2 h 30 min. {question}"]
    }

    tab.click("Send time")
    shown = team_board_for(crew.bo, crew.id)
    expect shown.logs[3].record?.standing.time == today("09:00")
    expect shown.board.legs.all(leg => leg.pace.source is :assumed)
  })
}

test "with nothing recorded, the warning counts from the planned start" {
  play(() => {
    crew = race_at_noon([])
    tab = crew.open(crew.bo)
    tab.click("Report exchange 2")
    for clock in ["07:30:00", "09:05:00"] {
      expect said_at(tab, clock)
        == ["The 2 legs since the planned start should take 1 h 50 min. {question}"]
    }

    expect said_at(tab, "09:06:00") == []
  })
}

test "the warning counts from the nearest recorded handoff, and a measured leg shows its pace" {
  play(() => {
    crew = race_at_noon([(0, "08:00"), (1, "08:48")])
    tab = crew.open(crew.bo)
    tab.click("Report the finish")
    expect said_at(tab, "09:41:00")
      == ["The 2 legs since exchange 1 (Mill) should take 1 h 30 min. {question}"]
    expect said_at(tab, "09:42:00") == []
    tab.click("Cancel")
    tab.click("Report exchange 2")
    expect said_at(tab, "09:38:00") == ["That's 10:00/mi for leg 2."]
  })
}

test "a correction is judged by its legs, and not by the time that it replaces" {
  play(() => {
    crew = race_at_noon([(1, "08:10")])
    tab = crew.open(crew.ann)
    tab.click("So far")
    tab.click("Correct exchange 1")
    expect said_at(tab, "08:10:00")
      == ["The leg since the planned start should take 1 h 0 min. {question}"]

    // No legs lead up to the start.
    tab.click("Cancel")
    tab.click("Report the start")
    expect said_at(tab, "05:00:00") == []
  })
}

// Bo's 8:48 stands for exchange 1, and Ann chooses Cy's time instead.
fn use_cys_time(crew: Crew, clock: Str) -> BrowserTab {
  wait_until("10:00")
  crew.send_report(crew.bo, 1, "08:48")
  crew.send_report(crew.cy, 1, clock)
  tab = crew.open(crew.ann)
  tab.click("Settle exchange 1")
  tab.click("Use Cy's")
  tab
}

test "choosing another's unlikely time warns first, and the captain can cancel or go ahead" {
  play(() => {
    crew = race_under_way()
    tab = use_cys_time(crew, "09:50")
    expect crew.recorded() == ["1: Bo 08:48:00, Cy 09:50:00"]
    expect tab.is_visible("That's 18:20/mi for leg 1. {question}")
    tab.click("Cancel")
    expect crew.recorded() == ["1: Bo 08:48:00, Cy 09:50:00"] and finish(tab) == "10:42 AM"

    tab.click("Use Cy's")
    tab.click("Use it anyway")
    expect crew.recorded() == ["1: Ann 09:50:00"] and finish(tab) == "12:15 PM"
    expect tab.count(css("dialog")) == 0
  })
}

test "going ahead with another's time says why, if that isn't saved" {
  set_time_limit(2m)
  play(() => {
    crew = race_under_way()
    tab = use_cys_time(crew, "09:50")
    reason = if each(true, false) {
      tab.set_network(:offline)
      "This needs a signal, so nothing was changed."
    } else {
      crew.send_report(crew.cy, 2, "09:40")
      "This has to be before exchange 2"
    }

    tab.click("Use it anyway")
    wait(1s)
    expect says(tab, reason) and crew.standing_time(1) == today("08:48")
    expect tab.is_visible("Save time") and not tab.is_visible("Use it anyway")
  })
}

test "choosing another's likely time saves it at once" {
  play(() => {
    crew = race_under_way()
    tab = use_cys_time(crew, "08:50")
    expect crew.recorded() == ["1: Ann 08:50:00"] and finish(tab) == "10:45 AM"
    expect tab.count(css("dialog")) == 0
  })
}

test "whatever is recorded, every report and correction warns just outside 60% to 150%" {
  set_time_limit(5m)

  // The start is late, and Ann's actual pace on either of her legs carries over to the other.
  clocks: [(Size, Str)] = [(0, "08:10"), (1, "08:58"), (2, "09:43"), (3, "10:11")]
  chosen = each(0..16)
  recorded = clocks.filter(it => (chosen >> it.0) % 2 == 1)
  play(() => {
    crew = race_at_noon(recorded, "Mill, 6, Ann\nFarm, 5\nInn, 4, Ann")
    legs = team_board_for(crew.ann, crew.id).board.legs
    tab = crew.open(crew.ann)
    for at, name in ["exchange 1", "exchange 2", "the finish"] {
      tab.click(if legs[at].to.source is :projected { "To come" } else { "So far" })
      tab.click("{if legs[at].to.source is :recorded { "Correct" } else { "Report" }} {name}")

      (from, clock) = recorded.last_where(it => it.0 <= at) else (0, "08:00")
      seconds = legs[from..=at].sum(leg => leg.pace.per_unit.seconds() * leg.distance.units / 100)
      (least, most) = ((seconds * 60).ceil_div(100), seconds * 150 / 100)
      for took in [-600, 0, least - 1, least, most, most + 1] {
        said = said_at(tab, clock_at(today(clock) + 1s * took)).join("")
        is_unlikely = took < least or took > most
        expect said.ends_with(question) == is_unlikely
        expect tab.is_visible(css("dialog .alert.warning")) == is_unlikely
        expect said.contains("/mi") == (legs[at].from.source is :recorded and took > 0)
      }

      tab.click("Cancel")
    }
  })
}

test "another's time is saved at one press just if it's likely, and else warns as typing it does" {
  set_time_limit(5m)

  // Exchange 2 stands at 9:50. It's 50 minutes on from exchange 1, or 110 from 8:00.
  (recorded, clock, is_unlikely): (List<(Size, Str)>, Str, Bool) = each(
    ([(1, "09:00")], "08:50:00", true),
    ([(1, "09:00")], "09:00:00", true),
    ([(1, "09:00")], "09:29:59", true),
    ([(1, "09:00")], "09:30:00", false),
    ([(1, "09:00")], "10:15:00", false),
    ([(1, "09:00")], "10:15:01", true),
    ([(0, "08:00")], "09:05:59", true),
    ([(0, "08:00")], "09:06:00", false),
    ([], "10:45:00", false),
    ([], "10:45:01", true),
  )
  play(() => {
    crew = race_at_noon(recorded + [(2, "09:50"), (2, clock)])
    tab = crew.open(crew.ann)
    tab.click("Settle exchange 2")
    warning = said_at(tab, clock).filter(it => it.ends_with(question))
    expect warning.size == if is_unlikely { 1 } else { 0 }

    expect said_at(tab, "09:50:00").all(it => not it.ends_with(question))
    tab.click("Use Bo's")
    expect tab.texts(css("dialog .alert.warning")) == warning
    expect crew.standing_time(2) == today(if is_unlikely { "09:50" } else { clock })
  })
}

test "on a phone of any width, the warning keeps a figure with its unit" {
  set_time_limit(2m)
  play(() => {
    crew = race_at_noon([(0, "08:00")])
    tab = crew.open(crew.bo)
    tab.click("Report the finish")
    figure = css("dialog .figure", text: "2 h 30 min.")
    one_line = tab.bounding_box(figure).height
    for width in 320..=440 by 10 {
      tab.resize(width, 740)
      expect tab.bounding_box(figure).height == one_line
    }
  })
}
