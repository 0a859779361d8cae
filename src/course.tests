import tasks
import server/scenarios { kill, start }
import ./invitations
import ./kit/accounts { joined }
import ./kit/crew { Crew, crew_with_course, new_crew, refusal, seat, team_board_for }
import ./kit/times { today }
import ./main { play }
import ./reports
import ./team

with scenarios

fn places(crew: Crew) -> Text {
  crew.ann.send(Server.course.legs(crew.id)).map(leg => leg.details.place).join(" ")
}

test "legs are moved in either direction, and removed only as they were seen" {
  play(() => {
    (crew, leg_ids) = crew_with_course()
    Crew { id, ann, .. } = crew
    mill_as_first = copy ann.send(Server.course.legs(id))[0]
    ann.send(Server.course.move_leg(id, leg_ids[0], none))
    ann.send(Server.course.move_leg(id, leg_ids[3], leg_ids[2]))
    expect places(crew) == "Bridge Quarry School Pier Mill"

    expect ann.send(Server.course.remove_leg(id, Seen.of(mill_as_first))) fails e
      and e.code == "changed_elsewhere"
    ann.send(Server.course.remove_leg(id, Seen.of(ann.send(Server.course.legs(id))[1])))
    expect places(crew) == "Bridge School Pier Mill"
    expect refusal(ann, Server.course.move_leg(id, leg_ids[3], none))
      == "That leg is no longer on the course."
  })
}

test "pasting lists new runners once, and adds all of the legs or none" {
  play(() => {
    crew = new_crew()
    Crew { id, code, ann, .. } = crew
    ann.send(Server.course.paste_legs(id, "A, 1, Di\nB, 1, cy\nC, 1, DI"))
    expect refusal(ann, Server.course.paste_legs(id, "D, 1, Ed\n".repeat(198)))
      == "A relay can have up to 200 legs."
    expect places(crew) == "A B C"
    expect ann.send(Server.invitations.show(code)).open_places.map(it => it.name) == ["Cy", "Di"]
  })
}

test "a leg is Jo Lee's even if the spreadsheet has a no-break space in her name" {
  play(() => {
    (crew, jo) = (new_crew(), joined("Jo"))
    _ = jo.send(Server.invitations.accept(crew.code, :unlisted("Jo Lee")))
    crew.ann.send(Server.course.paste_legs(crew.id, "A\t1\tJo Lee\nB\t1\tJo\u{a0}Lee"))
    hers = team_board_for(jo, crew.id)
    expect hers.board.legs_of(hers.my_name).map(leg => leg.number) == [1, 2]
  })
}

test "a team is full at 100, however people are added" {
  play(() => {
    Crew { id, code, ann, .. } = new_crew()
    ann.send(Server.course.paste_legs(id, List.filled_by(97, n => "A, 1, Runner {n}\n").join("")))
    full = "A team can have up to 100 people."
    expect refusal(ann, Server.course.paste_legs(id, "B, 1, Di")) == full
    expect refusal(ann, Server.team.add(id, "Di")) == full
    expect refusal(joined("Di"), Server.invitations.accept(code, :unlisted("Di"))) == full
    expect refusal(ann, Server.course.paste_legs(id, "B, 1, Cy")) == ""
  })
}

test "a rotation fills only the legs that have no runner" {
  play(() => {
    Crew { id, ann, bo_id, cy_id, .. } = new_crew()
    ann.send(Server.course.paste_legs(id, "A, 1\nB, 1, Cy\nC, 1\nD, 1"))
    ann.send(Server.course.rotate(id, [cy_id, bo_id]))
    runners = ann.send(Server.course.legs(id)).filter_map(leg => leg.details.runner_id)
    expect runners == [cy_id, cy_id, bo_id, cy_id]
  })
}

test "a leg's runner has to be on the team, and stay on it" {
  play(() => {
    Crew { id, ann, cy_id, .. } = crew_with_course().0
    expect refusal(ann, Server.team.remove(id, seat(ann, id, cy_id)))
      == "Give Cy's legs to someone else first."
    details = LegDetails { place: "", distance: 1.0, runner_id: "nobody" }
    expect refusal(
      ann,
      each(Server.course.add_leg(id, details), Server.course.rotate(id, ["nobody"])),
    ) == "That person is no longer on the team."
  })
}

fn course_of(crew: Crew) -> List<CourseLeg> { crew.ann.send(Server.course.legs(crew.id)) }

// Bo stops at Gate, a mile into the four to Bridge, and Cy runs the rest.
fn at_gate(crew: Crew) -> Split {
  Split { distance: 1.0, place: "Gate", next_runner_id: crew.cy_id }
}

const has_changed =
  "This leg has changed since you opened the form. Close it, and check the course."

test "a split makes two legs of one, and leaves the others as they were" {
  play(() => {
    crew = crew_with_course().0
    was = course_of(crew)
    crew.ann.send(Server.course.split_leg(crew.id, Seen.of(was[1]), at_gate(crew)))
    parts = [
      LegDetails { place: "Gate", distance: 1.0, runner_id: crew.bo_id },
      LegDetails { place: "Bridge", distance: 3.0, runner_id: crew.cy_id },
    ]
    details = was.map(leg => leg.details)
    expect course_of(crew).map(leg => leg.details) == details[..1] + parts + details[2..]
  })
}

test "a split is refused if a part would be too short, or its runner isn't on the team" {
  play(() => {
    crew = crew_with_course().0
    was = course_of(crew)
    for hundredths in [Int.min_value(), -100, 0, 9, 391, 400, 50_001, Int.max_value()] {
      split = Split { ..at_gate(crew), distance: Hundredths.units(hundredths) }
      expect refusal(crew.ann, Server.course.split_leg(crew.id, Seen.of(was[1]), split))
        == "Each part has to be at least 0.1 mi long."
    }

    to_stranger = Split { ..at_gate(crew), next_runner_id: "nobody" }
    expect refusal(crew.ann, Server.course.split_leg(crew.id, Seen.of(was[1]), to_stranger))
      == "That person is no longer on the team."
    expect course_of(crew) == was
  })
}

test "a split is refused if the leg's length, place, runner or number has changed" {
  play(() => {
    (crew, leg_ids) = crew_with_course()
    Crew { id, ann, .. } = crew
    seen = copy course_of(crew)[1]
    changed: LegDetails? = each(
      some(LegDetails { ..seen.details, distance: 4.5 }),
      some(LegDetails { ..seen.details, place: "Ford" }),
      some(LegDetails { ..seen.details, runner_id: none }),
      none,
    )
    if changed is some(details) {
      _ = ann.send(Server.course.update_leg(id, seen.id, Edit.of(seen.details, details)))
    } else {
      ann.send(Server.course.move_leg(id, leg_ids[0], none))
    }

    was = course_of(crew)
    expect refusal(ann, Server.course.split_leg(id, Seen.of(seen), at_gate(crew))) == has_changed
    expect course_of(crew) == was
  })
}

test "a leg that leads up to a recorded handoff can't be split, but the one under way can" {
  play(() => {
    (crew, leg_ids) = crew_with_course()
    Crew { id, ann, .. } = crew
    _ = ann.send(Server.reports.report(id, :end_of(leg_ids[1]), today("07:30")))
    was = course_of(crew)
    for leg in was[..2] {
      expect refusal(ann, Server.course.split_leg(id, Seen.of(leg), at_gate(crew)))
        == "Leg {leg.number} has been run, so it can't be split."
    }

    ann.send(Server.course.split_leg(id, Seen.of(was[2]), at_gate(crew)))
    expect places(crew) == "Mill Bridge Gate School Quarry Pier"
  })
}

test "of two splits of a leg at once, one is made, and a report of its end stays at that place" {
  play(() => {
    (crew, leg_ids) = crew_with_course()
    Crew { id, ann, bo, .. } = crew
    splitting = Server.course.split_leg(id, Seen.of(course_of(crew)[1]), at_gate(crew))
    reporting = Server.reports.report(id, :end_of(leg_ids[1]), today("07:30"))
    simulate(only: [], () => {
      told = tasks.map_index(3, i => if i == 1 {
        refusal(bo, reporting)
      } else {
        refusal(ann, splitting)
      })

      expect told[1] == ""
      if told.count(it => it == "") == 2 {
        expect places(crew) == "Mill Gate Bridge School Quarry Pier"
      } else {
        too_late = "Leg 2 has been run, so it can't be split."
        expect told == [too_late, "", too_late] and places(crew) == "Mill Bridge School Quarry Pier"
      }

      exchanges = team_board_for(ann, id).board.exchanges()
      expect exchanges.filter(it => it.source is :recorded).map(it => it.place) == ["Bridge"]
    })
  })
}

test "a split is saved whole and once, even if the server crashes or its disk fails" {
  set_time_limit(5m)
  play(() => {
    crew = crew_with_course().0
    same_call = crew.ann.with_header("idempotency-key", "first-split")
    splitting = Server.course.split_leg(crew.id, Seen.of(course_of(crew)[1]), at_gate(crew))
    _ = simulate(() => same_call.post_call(splitting))
    expect course_of(crew).sum(leg => leg.details.distance.units) == 2550

    same_call.send(splitting)
    kill()
    start([])
    expect refusal(crew.ann, splitting) == has_changed
    expect places(crew) == "Mill Gate Bridge School Quarry Pier"
  })
}
