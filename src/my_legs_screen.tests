// A runner's own screen. Each expected figure was worked out by hand.
import calls { Edit }
import test_tabs { css }
import time
import server/scenarios { becomes_true, wait }
import ./kit/crew { new_crew, race_with }
import ./kit/times { details_at }
import ./main { play }
import ./relays { Details }

with scenarios
with test_tabs

test "a runner's rest counts down, and follows each handoff" {
  play(() => {
    crew = race_with([(0, "08:00"), (1, "08:42")])
    tab = crew.open(crew.ann)
    tab.click("Be ready by 9:58 AM for your leg 4. That leaves 57 min of rest.")
    expect tab.texts(css(".my-leg dd"))
      == ["8:00 AM", "8:42 AM", "7:00/mi", "9:58 AM", "10:08 AM", "10:29 AM"]
    expect tab.texts(css(".rest")) == ["1 h 16 min of rest"]
    expect tab.is_visible("You've been running 7:00/mi, so the board now goes by that.")

    wait(12m + 5s)
    expect tab.texts(css(".headline .value")) == ["9:58 AM", "45 min"]
    crew.send_report(crew.bo, 2, "09:12")
    expect becomes_true(5s, () => tab.texts(css(".headline .value")) == ["9:52 AM", "39 min"])
  })
}

test "someone who is out running isn't told that they're resting" {
  play(() => {
    crew = race_with([(0, "08:00"), (1, "08:42")])
    tab = crew.open(crew.bo, "/me")
    expect tab.texts(css(".headline .value")) == ["10:19 AM", "1 h 1 min"]
  })
}

test "a runner enters their pace, after being told how to write it" {
  play(() => {
    crew = race_with([(0, "08:50")])
    tab = crew.open(crew.ann, "/me")
    expect tab.texts(css(".headline .value"))[0] == "11:06 AM"
    tab.type("Expected pace (min:sec per mi)", "7.5")
    tab.click("Save pace")
    expect tab.has_text(css(".field-error"), "minutes and seconds, such as 8:30")
    tab.type("Expected pace (min:sec per mi)", "7:30")
    tab.click("Save pace")
    expect tab.texts(css(".headline .value"))[0] == "10:51 AM"
  })
}

test "a runner is given the date of a race that's weeks away" {
  play(() => {
    crew = race_with([])
    later = Details { ..details_at(6), start_date: time.Date { year: 2027, month: 3, day: 16 } }
    _ = crew.ann.send(Server.relays.update(crew.id, Edit.of(details_at(6), later)))
    tab = crew.open(crew.bo, "/me")
    expect tab.texts(css(".headline .value")) == ["Mar 16, 6:50 AM", "14 d 21 h"]
    tab.resize(360, 740)
    for screen in ["Board", "My legs"] {
      tab.click(screen)
      expect not tab.overflows_horizontally(css("html"))
    }
  })
}

test "a teammate with no legs is told so" {
  play(() => {
    crew = new_crew()
    expect crew.open(crew.bo, "/me").has_text(css(".empty"), "You have no legs to run.")
  })
}
