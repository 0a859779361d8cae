// Tries each export that takes a relay's id, and returns what the person is told by each.
import calls { Edit, Seen }
import server/scenarios { TestClient }
import ../../share/units { Pace }
import ../boards
import ../course { Split }
import ../invitations
import ../relays
import ../reports
import ../team
import ./crew { Crew, refusal, seat, seen_once }
import ./times { details_at, today }

pub fn try_as_captain(crew: Crew, person: TestClient) -> List<Text> {
  id = crew.id
  leg = copy crew.ann.send(Server.course.legs(id))[0]
  split = Split { distance: 2.0, place: "Gate", next_runner_id: crew.bo_id }
  [
    refusal(person, Server.relays.details_of(id)),
    refusal(person, Server.relays.update(id, Edit.of(details_at(6), details_at(7)))),
    refusal(person, Server.relays.delete(id)),
    refusal(person, Server.team.add(id, "Di")),
    refusal(person, Server.team.rename(id, crew.bo_id, Edit.of("Bo", "Bob"))),
    refusal(person, Server.team.remove(id, seat(crew.ann, id, crew.cy_id))),
    refusal(
      person,
      Server.team.unlink(id, seat(crew.ann, id, crew.bo_id), replace_family_link: true),
    ),
    refusal(person, Server.team.make_captain(id, seat(crew.ann, id, crew.bo_id))),
    refusal(person, Server.invitations.link_code(id)),
    refusal(person, Server.invitations.replace_link(id)),
    refusal(person, Server.boards.replace_family_link(id)),
    refusal(person, Server.course.legs(id)),
    refusal(person, Server.course.add_leg(id, leg.details)),
    refusal(person, Server.course.paste_legs(id, "Pub, 1")),
    refusal(person, Server.course.update_leg(id, leg.id, Edit.of(leg.details, leg.details))),
    refusal(person, Server.course.remove_leg(id, Seen.of(leg))),
    refusal(person, Server.course.move_leg(id, leg.id, none)),
    refusal(person, Server.course.split_leg(id, Seen.of(leg), split)),
    refusal(person, Server.course.rotate(id, [crew.bo_id])),
    refusal(person, Server.reports.correct(id, :start, seen_once("06:00", "Bo"), today("06:05"))),
    refusal(person, Server.reports.remove(id, :start, seen_once("06:00", "Bo"))),
  ]
}

pub fn try_as_teammate(crew: Crew, person: TestClient) -> List<Text> {
  id = crew.id
  [
    refusal(person, Server.boards.for_team(id)),
    refusal(person, Server.boards.copy_of(id)),
    refusal(person, Server.boards.family_code(id)),
    refusal(person, Server.team.roster(id)),
    refusal(
      person,
      Server.team.set_pace(id, crew.bo_id, Edit<Pace?>.of(Pace { seconds: 540 }, none)),
    ),
    refusal(person, Server.reports.report(id, :start, today("06:01"))),
    refusal(person, Server.team.unlink(id, seat(crew.ann, id, crew.bo_id))),
  ]
}
