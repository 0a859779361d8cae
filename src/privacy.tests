// These change a secret, and fail if someone who has only a link is sent anything different.
import calls { Edit }
import server/scenarios { TestClient, anonymous }
import server/two_worlds
import ../share/units { Pace }
import ./boards
import ./course
import ./invitations
import ./kit/accounts { invited }
import ./kit/crew { Crew, new_crew, race_with, refusal, seat, seen_once, team_board_for }
import ./kit/exports { try_as_captain, try_as_teammate }
import ./kit/times { details_at, today }
import ./main { play }
import ./relays
import ./reports
import ./team

with scenarios

test "a visitor can't tell who reported a handoff, who disagreed, or whether it was corrected" {
  set_time_limit(10m)
  two_worlds.run(play, worlds => {
    Crew { id, ann, bo, .. } = race_with([(1, "07:00"), (2, "07:40")])
    (gran, code) = (invited("gran").0, ann.send(Server.boards.family_code(id)))
    spots = team_board_for(ann, id).logs.map(log => log.spot)
    reporting_start = Server.reports.report(id, :start, today("06:05"))
    _ = worlds.secretly_either(
      owner: ann,
      outsiders: [gran, anonymous()],
      () => {
        _ = ann.send(Server.reports.report(id, spots[1], today("07:09")))
        ann.send(Server.reports.correct(id, spots[2], seen_once("07:40", "Bo"), today("07:40")))
        ann.post_call(reporting_start)
      },
      () => bo.post_call(reporting_start),
    )
    for visitor in [gran, anonymous()] {
      expect visitor.send(Server.boards.for_family(code)).legs[0].from.time == today("06:05")
    }
  })
}

test "someone who is only invited can't tell a teammate's name or pace, or who is captain" {
  set_time_limit(10m)

  // Whoever joins is meant to see it all, so the scene tries only a way of joining that fails.
  meant_to_tell: [Str] = ["POST /_calls/invitations/accept"]
  two_worlds.run(play, except: meant_to_tell, worlds => {
    Crew { id, code, ann, bo_id, cy_id, .. } = new_crew()
    di = invited("di").0
    _ = worlds.secretly(owner: ann, outsiders: [di], () => {
      _ = ann.send(Server.team.set_pace(id, cy_id, Edit<Pace?>.of(none, Pace { seconds: 400 })))
      _ = ann.send(Server.team.rename(id, bo_id, Edit.of("Bo", "Robert")))
      ann.post_call(Server.team.make_captain(id, seat(ann, id, bo_id)))
    })

    expect di.send(Server.invitations.show(code)).open_places.map(it => it.name) == ["Cy"]
    expect di.send(Server.invitations.accept(code, :listed(bo_id))) fails _
  })
}

// `two_worlds` can't test this. It lets an outsider try the family link, which shows the race.
test "someone who is only invited can't tell the plan, the course or how the race is going" {
  play(() => {
    (crew, di) = (race_with([]), invited("di").0)
    Crew { id, ann, bo, .. } = crew
    told_before = told_to_invited(crew, di)
    _ = ann.send(Server.relays.update(id, Edit.of(details_at(6), details_at(5, "Europe/Oslo"))))
    ann.send(Server.course.paste_legs(id, "Pub, 2, Cy"))
    _ = bo.send(Server.reports.report(id, :start, today("06:00")))
    ann.send(Server.boards.replace_family_link(id))
    expect told_to_invited(crew, di) == told_before

    ann.send(Server.team.add(id, "Ed"))
    expect told_to_invited(crew, di) != told_before
  })
}

fn told_to_invited(crew: Crew, person: TestClient) -> List<Text> {
  by_link: List<Text> = [
    person.post_call(Server.invitations.show(crew.code)).body,
    person.post_call(Server.invitations.accept(crew.code, :listed(crew.bo_id))).body,
    person.post_call(Server.boards.for_family(crew.code)).body,
    person.post_call(Server.relays.mine()).body,
  ]

  by_link + try_as_captain(crew, person) + try_as_teammate(crew, person)
}

test "someone who is only invited isn't told whether a name was taken or removed" {
  play(() => {
    Crew { id, code, ann, bo_id, cy_id, .. } = new_crew()
    ann.send(Server.team.remove(id, seat(ann, id, cy_id)))
    joining = Server.invitations.accept(code, :listed(each(bo_id, cy_id)))
    expect refusal(invited("di").0, joining) == "That name is no longer free."
  })
}
