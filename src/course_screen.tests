// Laying out a course, through the page.
import test_tabs { BrowserTab, css }
import server/scenarios
import ./board_screens { race_with }
import ./main { play }
import ./team { new_crew, only_captain }

with scenarios
with test_tabs

fn legs(tab: BrowserTab) -> List<Text> { tab.texts(css(".leg .two-lines")) }

test "the captain adds legs, pastes more and shares them out" {
  play(() => {
    crew = new_crew()
    tab = crew.ann.open_tab("/relays/{crew.id}")
    tab.click("List the legs")
    tab.type("Ends at", "Mill")
    tab.type("Miles", "0")
    tab.click("Add leg")
    expect tab.is_visible("Enter a distance from 0.1 to 500.")
    tab.type("Miles", "6.25")
    tab.click("Add leg")
    tab.type("One to a line: place, distance, runner", "Bridge, 4, Di\n, 5\nPier, 3")
    tab.click("Add these legs")
    expect tab.is_visible("4 legs · 18.25 mi") and tab.is_visible("3 legs need a runner")

    for name in ["Cy", "Ann"] {
      tab.type("Running order", name)
      tab.click(css("[role=option]", text: name))
    }

    tab.click("Share them out")
    expect legs(tab) == ["6.25 mi to Mill Cy", "4 mi to Bridge Di", "5 mi Ann", "3 mi to Pier Cy"]
  })
}

test "during the race, the captain swaps a runner, moves a leg and drops another" {
  play(() => {
    crew = race_with([(2, "08:30")])
    tab = crew.ann.open_tab("/relays/{crew.id}/course")
    expect not tab.is_visible("Remove leg 2")
    tab.click("Edit leg 3")
    tab.type(css("dialog select"), "Bo")
    tab.click("Save leg")
    tab.click("Remove leg 4")
    tab.click("Remove")
    tab.press_in("Move leg 4", "space")
    for key in ["up", "space"] { tab.press(key) }
    tab.reload()
    expect legs(tab)[2..] == ["7.5 mi to Pier Bo", "5 mi to School Bo"]
  })
}

test "a teammate has no way to the course" {
  play(() => {
    crew = new_crew()
    tab = crew.bo.open_tab("/relays/{crew.id}/course")
    expect tab.is_visible(only_captain) and tab.texts(css("nav a")) == ["Board", "My legs", "Team"]
  })
}
