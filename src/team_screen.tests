// The roster and its links, through the page.
import test_tabs { BrowserTab, css, open_tab }
import server/scenarios { TestClient, anonymous, becomes_true }
import ./boards
import ./course
import ./invitations
import ./kit/accounts { join_by_form, joined }
import ./kit/crew { Crew, new_crew, not_on_team }
import ./main { play }
import ./team

with scenarios
with test_tabs

fn roster(tab: BrowserTab) -> List<Text> { tab.texts(css(".roster li > div:has(small)")) }

test "a runner follows the invitation, makes an account and says who they are" {
  play(() => {
    crew = new_crew()
    ann = crew.open(crew.ann, "/team")
    ann.type("Runner's name", "Di")
    ann.click("Add runner")
    ann.click("Copy the invitation link")
    expect (ann.copied() else "").ends_with("/join/{crew.code}")
    expect ann.count(css(".badge", text: "Not joined")) == 2

    di = open_tab("/join/{crew.code}")
    join_by_form(di, "Diana")
    di.click("I'm Di")
    expect di.address().starts_with("/relays/{crew.id}")
    joined("Ed").open_tab("/join/{crew.code}").click("Join the team")
    expect becomes_true(5s, () => roster(ann).size == 5)
    expect ann.count(css(".badge", text: "Not joined")) == 1
  })
}

test "the invitation's card says what the link allows, and when to replace it" {
  play(() => {
    crew = new_crew()
    tab = crew.open(crew.ann, "/team")
    expect tab.texts(css(".card:has([aria-label='Invitation link']) p")) == [
      "For runners and crew. Anyone who has it can join the team, take any free name and report handoffs. Replace it once everyone has joined.",
    ]
  })
}

test "the captain renames someone, sets their pace, and removes them" {
  play(() => {
    crew = new_crew()
    tab = crew.open(crew.ann, "/team")
    tab.click("Change Cy")
    tab.click("Rename")
    tab.type("Name", "Cyrus")
    tab.click("Save name")
    tab.click("Change Cyrus")
    tab.click("Set pace")
    tab.type("Expected pace (min:sec per mi)", "7:45")
    tab.click("Save pace")
    expect roster(tab) == ["Ann No pace yet", "Bo No pace yet", "Cyrus Expects 7:45/mi"]
    tab.click("Change Cyrus")
    tab.click("Remove from team")
    tab.click("Remove")
    expect roster(tab).size == 2
  })
}

test "a teammate can share only the family link, and can leave" {
  play(() => {
    crew = new_crew()
    tab = crew.open(crew.bo, "/team")
    expect tab.value("Family link").contains("/follow/")
    expect not tab.is_visible("Copy the invitation link") and not tab.is_visible("Change Cy")
    tab.click("Change Bo")
    tab.click("Leave the team")
    tab.click("Leave")
    expect tab.is_visible("No relays yet")
  })
}

test "an open screen follows what the captain does to its reader" {
  play(() => {
    crew = new_crew()
    (ann, bo) = (crew.open(crew.ann, "/team"), crew.open(crew.bo, "/team"))
    ann.click("Change Bo")
    ann.click("Make captain")
    ann.click("Hand over")
    scenarios.wait(2s)
    expect not ann.is_visible("Copy the invitation link")
    bo.click("Change Ann")
    bo.click("Take away access")
    bo.click("Take it away")
    expect becomes_true(5s, () => ann.is_visible(not_on_team))
  })
}

test "the captain doesn't hand over to someone who has just taken the name" {
  play(() => {
    Crew { id, code, ann, bo, bo_id, .. } = new_crew()
    tab = ann.open_tab("/relays/{id}/team")
    tab.click("Change Bo")
    tab.click("Make captain")
    leave_by_page(bo, id, "Bo")
    _ = joined("Mal").send(Server.invitations.accept(code, :listed(bo_id)))
    scenarios.wait(2s)
    tab.click("Hand over")
    expect ann.send(Server.team.roster(id)).is_captain
  })
}

test "no decision about a teammate is carried out once their name has changed hands" {
  set_time_limit(2m)
  (choice, confirmation) = each(
    ("Remove from team", "Remove"),
    ("Take away access", "Take it away"),
    ("Make captain", "Hand over"),
  )
  (bo_moves_to_cy, mal_takes_bo) = (each(true, false), each(false, true))
  play(() => {
    Crew { id, code, ann, bo, bo_id, cy_id, .. } = new_crew()
    (tab, mal) = (ann.open_tab("/relays/{id}/team"), joined("Mal"))
    tab.click("Change Bo")
    tab.click(choice)

    // The change comes either as the captain reads the question, or while the answer is on its way.
    is_on_its_way = each(false, true)
    if is_on_its_way {
      tab.set_network(:late_request(5s))
      tab.click(confirmation)
    }

    leave_by_page(bo, id, "Bo")
    if bo_moves_to_cy { _ = bo.send(Server.invitations.accept(code, :listed(cy_id))) }
    if mal_takes_bo {
      _ = mal.send(Server.invitations.accept(code, :listed(bo_id)))
    }

    changed = ann.send(Server.team.roster(id))
    scenarios.wait(2s)
    if not is_on_its_way { tab.click(confirmation) }
    scenarios.wait(20s)
    expect ann.send(Server.team.roster(id)) == changed
    expect tab.has_text(css("#notices"), "changed")
  })
}

const offer = "Replace the family link too"

// The codes of a relay's two links.
data Links { invitation: Text, family: Text }

fn Links.new(crew: Crew) -> Links {
  Links {
    invitation: crew.ann.send(Server.invitations.link_code(crew.id)),
    family: crew.family_code(),
  }
}

fn Links.working(self, person: TestClient) -> List<Text> {
  var names = List<Text>()
  if person.post_call(Server.invitations.show(@invitation)).status() == 200 {
    names.push("invitation")
  }

  if anonymous().post_call(Server.boards.for_family(@family)).status() == 200 {
    names.push("family")
  }

  names
}

test "the captain is told that someone who's put out can still follow, and can stop that" {
  play(() => {
    (crew, di) = (new_crew(), joined("Di"))
    _ = di.send(Server.invitations.accept(crew.code, :unlisted("Di")))
    (tab, first) = (crew.open(crew.ann, "/team"), Links(crew))
    tab.click("Change Bo")
    tab.click("Take away access")
    expect tab.has_text(css("dialog"), "They can still see where each runner will be")
    tab.click("Take it away")
    expect first.working(crew.bo) == ["family"]

    (second, following) = (Links(crew), di.open_tab(crew.family_link()))
    tab.click("Change Di")
    tab.click("Remove from team")
    tab.click(offer)
    tab.click("Remove")
    expect second.working(di) == [] and Links(crew).working(di) == ["invitation", "family"]
    expect tab.value("Family link").ends_with(crew.family_link())
    expect becomes_true(5s, () => following.has_text(css("body"), "That link no longer works."))
  })
}

test "however someone is put out, they and the chosen links go together or not at all" {
  set_time_limit(2m)
  (choice, confirmation) =
    each(("Remove from team", "Remove"), ("Take away access", "Take it away"))
  (takes_offer, changes_hands, has_a_leg) =
    (each(false, true), each(false, true), each(false, true))
  play(() => {
    crew = new_crew()
    Crew { id, code, ann, bo, bo_id, .. } = crew
    if has_a_leg { ann.send(Server.course.paste_legs(id, "Mill, 6, Bo")) }
    (tab, links) = (ann.open_tab("/relays/{id}/team"), Links(crew))
    tab.click("Change Bo")
    tab.click(choice)
    expect tab.has_text(css("dialog"), "by the family link") and not tab.is_checked(offer)
    if takes_offer { tab.click(offer) }

    tab.set_network(:late_request(5s))
    tab.click(confirmation)
    if changes_hands {
      leave_by_page(bo, id, "Bo")
      _ = joined("Mal").send(Server.invitations.accept(code, :listed(bo_id)))
    }

    scenarios.wait(20s)
    is_out = ann.send(Server.team.roster(id)).entries.count(it => it.has_joined) == 1
    if changes_hands or (has_a_leg and choice == "Remove from team") {
      expect not is_out and Links(crew) == links
    } else {
      expect is_out and links.working(bo).join(" ") == if takes_offer { "" } else { "family" }
    }
  })
}

test "the offer is off each time, and isn't made to a leaver or for someone who never joined" {
  play(() => {
    crew = new_crew()
    (ann, bo) = (crew.open(crew.ann, "/team"), crew.open(crew.bo, "/team"))
    links = Links(crew)
    for choice in ["Take away access", "Take away access", "Remove from team"] {
      ann.click("Change Bo")
      ann.click(choice)
      expect not ann.is_checked(offer)
      ann.click(offer)
      ann.click("Cancel")
    }

    ann.click("Change Cy")
    ann.click("Remove from team")
    bo.click("Change Bo")
    bo.click("Leave the team")
    expect not ann.is_visible(offer) and not bo.is_visible(offer)
    ann.click("Remove")
    bo.click("Leave")
    expect bo.is_visible("No relays yet") and roster(ann).size == 2 and Links(crew) == links
  })
}

fn leave_by_page(person: TestClient, id: Str, name: Str) {
  tab = person.open_tab("/relays/{id}/team")
  tab.click("Change {name}")
  tab.click("Leave the team")
  tab.click("Leave")
}
