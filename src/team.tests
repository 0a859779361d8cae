import calls { ExportCall }
import tasks
import server/scenarios { TestClient }
import ../share/team_board { Record, Sighting }
import ./course
import ./invitations
import ./kit/accounts { joined }
import ./kit/crew {
  Crew, new_crew, only_captain, race_at_noon, refusal, seat, seen_once, team_board_for,
}
import ./kit/sample { relay_with_names }
import ./kit/times { today }
import ./main { play }
import ./relays
import ./reports

with scenarios

const dead_link = "That invitation no longer works. Ask your captain for a new link."

test "of three people who join as Cy at once, one gets in" {
  play(() => {
    Crew { code, cy_id, .. } = new_crew()
    people = ["Di", "Ed", "Flo"].map(name => joined(name))
    joining = Server.invitations.accept(code, :listed(cy_id))
    told = tasks.map_index(people.size, i => refusal(people[i], joining))
    taken = "That name is no longer free."
    expect told.sorted() == ["", taken, taken]
  })
}

test "nobody is on a team twice, and no two people share a name" {
  play(() => {
    Crew { id, code, ann, bo, cy_id, .. } = new_crew()
    expect refusal(bo, Server.invitations.accept(code, :listed(cy_id)))
      == "You're already on this team."
    taken = "The team already has someone called Bo."
    expect refusal(ann, Server.team.add(id, " bo")) == taken
    expect refusal(ann, Server.team.rename(id, cy_id, Edit.of("Cy", "BO"))) == taken
    expect refusal(joined("Di"), Server.invitations.accept(code, :unlisted("Bo"))) == taken
  })
}

test "neither of an old pair of names that look alike can be given the other's" {
  race = relay_with_names("Jo Lee", "Jo  Lee")
  (teammate_id, own, others) = each(("b", "Jo Lee", "Jo  Lee"), ("c", "Jo  Lee", "Jo Lee"))
  expect check_name_is_free(race, teammate_id, others) fails e
    and e.message == "The team already has someone called {others}."
  check_name_is_free(race, teammate_id, each(own, "Jo Leigh"))
}

// What a page draws as one space between words, and as nothing at either end.
table Gap         | text: Str {
  space           | " "
  spaces          | "  "
  no_break        | "\u{a0}"
  split_by_a_mark | " \u{200b} "
}

table Unseen       | text: Str {
  nothing          | ""
  zero_width_space | "\u{200b}"
  direction_mark   | "\u{200e}"
  soft_hyphen      | "\u{ad}"
  byte_order_mark  | "\u{feff}"
}

test "a name is the same person however it's spaced, and whatever is hidden in it" (
  gap: Gap,
  edge: Gap?,
  unseen: Unseen,
) {
  play(() => {
    Crew { id, code, ann, cy_id, .. } = new_crew()
    ann.send(Server.team.add(id, "Jo Lee"))
    alike: Text =
      "{edge?.text else ""}J{unseen.text}o{gap.text}Lee{edge?.text else ""}{unseen.text}"
    taken = "The team already has someone called Jo Lee."
    expect refusal(ann, Server.team.add(id, alike)) == taken
    expect refusal(ann, Server.team.rename(id, cy_id, Edit<Name>.of("Cy", alike))) == taken
    expect refusal(joined("Di"), Server.invitations.accept(code, :unlisted(alike))) == taken

    ann.send(Server.course.paste_legs(id, "Mill\t1\t{alike}\nPier\t1\tJolee"))
    entries = ann.send(Server.team.roster(id)).entries
    expect entries[3..].map(it => it.name) == ["Jo Lee", "Jolee"]
    expect ann.send(Server.course.legs(id))[0].details.runner_id == entries[3].id
  })
}

test "a pace is set by its runner or the captain, and not from a screen that's behind" {
  play(() => {
    Crew { id, ann, bo, bo_id, cy_id, .. } = new_crew()
    first_pace = Edit<Pace?>.of(none, Pace { seconds: 480 })
    expect refusal(bo, Server.team.set_pace(id, cy_id, first_pace))
      == "Only the captain can do that for someone else."
    _ = ann.send(Server.team.set_pace(id, cy_id, first_pace))
    _ = bo.send(Server.team.set_pace(id, bo_id, first_pace))
    late_pace = Edit<Pace?>.of(none, Pace { seconds: 600 })
    expect ann.send(Server.team.set_pace(id, bo_id, late_pace)) fails e
      and e.code == "changed_elsewhere"
  })
}

test "someone whom the captain puts out can't come back by the old link" {
  play(() => {
    Crew { id, code, ann, bo, bo_id, .. } = new_crew()
    ann.send(
      each(
        Server.team.unlink(id, seat(ann, id, bo_id)),
        Server.team.remove(id, seat(ann, id, bo_id)),
      )
    )
    expect bo.send(Server.relays.mine()).is_empty()
    expect refusal(bo, Server.invitations.accept(code, :unlisted("Bob"))) == dead_link
  })
}

test "a captain can leave only after handing over to someone who has joined" {
  play(() => {
    Crew { id, ann, bo, bo_id, cy_id, .. } = new_crew()
    expect refusal(ann, Server.team.make_captain(id, seat(ann, id, cy_id)))
      == "They have to join before they can be the captain."
    ann.send(Server.team.make_captain(id, seat(ann, id, bo_id)))
    expect refusal(ann, Server.team.add(id, "Di")) == only_captain
    expect refusal(bo, Server.team.unlink(id, seat(ann, id, bo_id)))
      == "Make someone else the captain first."
    expect refusal(bo, Server.team.remove(id, seat(ann, id, bo_id)))
      == "Make someone else the captain first."
  })
}

test "handing over leaves every handoff, and every later report, as it was" {
  play(() => {
    Crew { id, ann, bo, cy, bo_id, .. } = race_at_noon([(0, "08:00"), (1, "08:48")]).with_cy()
    mill = copy team_board_for(cy, id).logs[1].spot
    _ = cy.send(Server.reports.report(id, mill, today("08:51")))

    ann.send(Server.team.make_captain(id, seat(ann, id, bo_id)))
    shown = team_board_for(bo, id)
    cys = Sighting { time: today("08:51"), name: "Cy" }
    expect shown.is_captain and shown.logs[0].record == seen_once("08:00", "Bo").value
    expect shown.logs[1].record == Record { ..seen_once("08:48", "Bo").value, later: [cys] }
  })
}

test "the captain is told if the person they're putting out has moved to another name" {
  play(() => {
    Crew { id, code, ann, bo, bo_id, cy_id, .. } = new_crew()
    as_joined = seat(ann, id, bo_id)
    bo.send(Server.team.unlink(id, as_joined))
    _ = bo.send(Server.invitations.accept(code, :listed(cy_id)))
    expect ann.send(Server.team.unlink(id, as_joined)) fails e and e.code == "changed_elsewhere"
    expect refusal(ann, Server.team.unlink(id, seat(ann, id, bo_id)))
      == "Nobody is signed in as Bo any more. Check the roster."
  })
}

test "replacing the invitation link ends the old one" {
  play(() => {
    Crew { id, code, ann, bo, .. } = new_crew()
    ann.send(Server.invitations.replace_link(id))
    expect refusal(bo, Server.invitations.show(code)) == dead_link
    new_code = ann.send(Server.invitations.link_code(id))
    expect bo.send(Server.invitations.show(new_code)).joined_id == id
  })
}
