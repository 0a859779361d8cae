// Follows the example in README.md, so change the two together.
import test_tabs { css, open_tab }
import server/scenarios { wait }
import ./kit/accounts { join_by_form }
import ./kit/screens { cells, finish, headline, says }
import ./main { play }

with scenarios
with test_tabs

test "the README's example gives the same times on any day, and at any hour" {
  set_time_limit(3m)
  play(() => {
    // The last of these is on the race's own date, a year later.
    wait(each(1s, 21h + 55m, 24h * 97 + 6h), jumps: 1)
    tab = open_tab("/")
    join_by_form(tab, "Ann")
    tab.click("Set up a relay")
    tab.type("Relay or team name", "Coast Relay")
    tab.type("Start date", "2026-06-06")
    tab.type("Start time", "08:00")
    tab.type("Time zone", "Denver")
    tab.click("America/Denver")
    tab.click("Create relay")
    lines = "Mill, 6, Ann\nFarm, 5, Bo\nInn, 4, Cy\nEnd, 3, Ann"
    tab.type("One to a line: place, distance, runner", lines)
    tab.click("Add these legs")

    tab.click("Board")
    expect cells(tab)[7..9] == ["Cy Leg 3, 4 mi", "Jun 6, 9:40 AM off at 9:50 AM"]
    expect says(tab, "No word from the start.") and finish(tab) == "Jun 6, 11:00 AM"
    for (exchange, clock) in [("the start", "08:00:00"), ("exchange 1", "08:48:00")] {
      tab.click("Report {exchange}")
      tab.type("Time", clock)
      tab.type("Date", "2026-06-06")
      tab.click("Send time")
    }

    expect headline(tab)[0] == "Cy" and headline(tab)[2] == "Jun 6, 9:28 AM"
    expect finish(tab) == "Jun 6, 10:42 AM"
    tab.click("My legs")
    expect headline(tab)[0] == "Jun 6, 10:08 AM"
      and tab.texts(css(".rest")) == ["1 h 20 min of rest"]
  })
}
