// Laying out a course, through the page.
import test_tabs { BrowserTab, css }
import server/scenarios
import ./kit/crew { new_crew, only_captain, race_at_noon, race_with }
import ./kit/screens { course_rows }
import ./main { play }

with scenarios
with test_tabs

fn share_out(tab: BrowserTab, names: [Str]) {
  for name in names {
    tab.type("Running order", name)
    tab.click(css("[role=option]", text: name))
  }

  tab.click("Share them out")
}

test "the captain adds legs, pastes more and shares them out" {
  play(() => {
    crew = new_crew()
    tab = crew.open(crew.ann)
    tab.click("List the legs")
    tab.type("Ends at", "Mill")
    tab.type("Miles", "0")
    tab.click("Add leg")
    expect tab.is_visible("Enter a distance from 0.1 to 500.")
    tab.type("Miles", "6.25")
    tab.click("Add leg")
    tab.type("One to a line: place, distance, runner", "Bridge, 4, Di\n, 5\nPier, 3")
    tab.click("Add these legs")
    expect tab.is_visible("4 legs · 18.25 mi") and tab.is_visible("3 legs need a runner")

    share_out(tab, ["Cy", "Ann"])
    expect course_rows(tab)
      == ["6.25 mi to Mill Cy", "4 mi to Bridge Di", "5 mi Ann", "3 mi to Pier Cy"]
  })
}

test "sharing out skips a leg that has been run, which can still be given a runner by hand" {
  play(() => {
    crew = race_at_noon([(0, "08:00"), (1, "09:30")], "Mill, 6\nFarm, 5, Bo\nInn, 4\nEnd, 5")
    tab = crew.open(crew.ann, "/me")
    tab.type("Expected pace (min:sec per mi)", "8:00")
    tab.click("Save pace")
    tab.click("Course")
    needing = tab.texts(css("h2"))[0]
    share_out(tab, ["Ann", "Bo"])
    expect course_rows(tab)
      == ["6 mi to Mill No runner yet", "5 mi to Farm Bo", "4 mi to Inn Ann", "5 mi to End Bo"]
    expect needing == "2 legs need a runner" and not tab.is_visible("Share them out")
    tab.click("Board")
    expect tab.is_visible("Projected finish 11:42 AM")

    tab.click("Course")
    tab.click("Edit leg 1")
    tab.type(css("dialog select"), "Cy")
    tab.click("Save leg")
    expect course_rows(tab)[0] == "6 mi to Mill Cy"
  })
}

test "during the race, the captain swaps a runner, moves a leg and drops another" {
  play(() => {
    crew = race_with([(2, "08:30")])
    tab = crew.open(crew.ann, "/course")
    expect not tab.is_visible("Remove leg 2")
    tab.click("Edit leg 3")
    tab.type(css("dialog select"), "Bo")
    tab.click("Save leg")
    tab.click("Remove leg 4")
    tab.click("Remove")
    tab.press_in("Move leg 4", "space")
    for key in ["up", "space"] { tab.press(key) }
    tab.reload()
    expect course_rows(tab)[2..] == ["7.5 mi to Pier Bo", "5 mi to School Bo"]
  })
}

test "a teammate has no way to the course" {
  play(() => {
    crew = new_crew()
    tab = crew.open(crew.bo, "/course")
    expect tab.is_visible(only_captain) and tab.texts(css("nav a")) == ["Board", "My legs", "Team"]
  })
}
