import server/scenarios
import ./account { joined }
import ./boards
import ./invitations
import ./main { play }
import ./team { Crew, new_crew, refusal, seat }

with scenarios

// Returns the crew, with the ids of its five legs.
pub fn crew_with_course() -> (Crew, List<Text>) {
  crew = new_crew()
  lines = "Mill, 6, Ann\nBridge, 4, Bo\nSchool, 5, Cy\nQuarry, 3, Ann\nPier, 7.5, Bo"
  crew.ann.send(Server.course.paste_legs(crew.id, lines))
  leg_ids = crew.ann.send(Server.course.legs(crew.id)).map(leg => leg.id)
  (crew, leg_ids)
}

fn places(crew: Crew) -> Text {
  crew.ann.send(Server.course.legs(crew.id)).map(leg => leg.details.place).join(" ")
}

test "legs are moved in either direction, and removed only as they were seen" {
  play(() => {
    (crew, leg_ids) = crew_with_course()
    Crew { id, ann, .. } = crew
    mill_as_first = copy ann.send(Server.course.legs(id))[0]
    ann.send(Server.course.move_leg(id, leg_ids[0], none))
    ann.send(Server.course.move_leg(id, leg_ids[3], leg_ids[2]))
    expect places(crew) == "Bridge Quarry School Pier Mill"

    expect ann.send(Server.course.remove_leg(id, Seen.of(mill_as_first))) fails e
      and e.code == "changed_elsewhere"
    ann.send(Server.course.remove_leg(id, Seen.of(ann.send(Server.course.legs(id))[1])))
    expect places(crew) == "Bridge School Pier Mill"
    expect refusal(ann, Server.course.move_leg(id, leg_ids[3], none))
      == "That leg is no longer on the course."
  })
}

test "pasting lists new runners once, and adds all of the legs or none" {
  play(() => {
    crew = new_crew()
    Crew { id, code, ann, .. } = crew
    ann.send(Server.course.paste_legs(id, "A, 1, Di\nB, 1, cy\nC, 1, DI"))
    expect refusal(ann, Server.course.paste_legs(id, "D, 1, Ed\n".repeat(198)))
      == "A relay can have up to 200 legs."
    expect places(crew) == "A B C"
    expect ann.send(Server.invitations.show(code)).open_places.map(it => it.name) == ["Cy", "Di"]
  })
}

test "a leg is Jo Lee's even if the spreadsheet has a no-break space in her name" {
  play(() => {
    (crew, jo) = (new_crew(), joined("Jo"))
    _ = jo.send(Server.invitations.accept(crew.code, :unlisted("Jo Lee")))
    crew.ann.send(Server.course.paste_legs(crew.id, "A\t1\tJo Lee\nB\t1\tJo\u{a0}Lee"))
    hers = jo.send(Server.boards.for_team(crew.id))
    expect hers.board.legs_of(hers.my_name).map(leg => leg.number) == [1, 2]
  })
}

test "a team is full at 100, however people are added" {
  play(() => {
    Crew { id, code, ann, .. } = new_crew()
    ann.send(Server.course.paste_legs(id, List.filled_by(97, n => "A, 1, Runner {n}\n").join("")))
    full = "A team can have up to 100 people."
    expect refusal(ann, Server.course.paste_legs(id, "B, 1, Di")) == full
    expect refusal(ann, Server.team.add(id, "Di")) == full
    expect refusal(joined("Di"), Server.invitations.accept(code, :unlisted("Di"))) == full
    expect refusal(ann, Server.course.paste_legs(id, "B, 1, Cy")) == ""
  })
}

test "a rotation fills only the legs that have no runner" {
  play(() => {
    Crew { id, ann, bo_id, cy_id, .. } = new_crew()
    ann.send(Server.course.paste_legs(id, "A, 1\nB, 1, Cy\nC, 1\nD, 1"))
    ann.send(Server.course.rotate(id, [cy_id, bo_id]))
    runners = ann.send(Server.course.legs(id)).filter_map(leg => leg.details.runner_id)
    expect runners == [cy_id, cy_id, bo_id, cy_id]
  })
}

test "a leg's runner has to be on the team, and stay on it" {
  play(() => {
    Crew { id, ann, cy_id, .. } = crew_with_course().0
    expect refusal(ann, Server.team.remove(id, seat(ann, id, cy_id)))
      == "Give Cy's legs to someone else first."
    details = LegDetails { place: "", distance: 1.0, runner_id: "nobody" }
    expect refusal(
      ann,
      each(Server.course.add_leg(id, details), Server.course.rotate(id, ["nobody"])),
    ) == "That person is no longer on the team."
  })
}
