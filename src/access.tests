import calls { Edit, Seen }
import server/access_test { Customer }
import server/scenarios { TestClient, anonymous }
import server/two_worlds
import ../share/units { Pace }
import ../share/race { Spot }
import ./course { Split }
import ./invitations
import ./kit/accounts { invited, joined, signed_in }
import ./kit/crew {
  Crew, not_on_team, only_captain, race_with, refusal, seat, seen_once, team_board_for,
}
import ./kit/exports { try_as_captain, try_as_teammate }
import ./kit/times { details_at, today }
import ./main { play }
import ./people
import ./relays { Details }
import ./reports
import ./team

with scenarios

// This fails if a user can see or change another team's relay, or use what's only for staff. It
// finds each export by itself.
test "each route keeps teams apart" {
  set_time_limit(10m)
  access_test.run(play, set_up_users, [
    :shared("/_calls/account/join"),
    :shared("/_calls/account/ping"),
    :shared("/_calls/reset/*"),
    :shared("/_calls/relays/zones"),
    :shared_input("/_calls/invitations/*", "code"),
    :shared_input("/_calls/boards/for_family", "code"),
    :grants_access("/_calls/invitations/accept"),
    :outlives_removal("/_calls/boards/for_family"),
  ])
}

test "only staff can tell what a member's email address is" {
  set_time_limit(5m)
  two_worlds.run(play, worlds => {
    (admin, (bo, _)) = (signed_in("admin"), invited("bo"))
    _ = worlds.secretly_either(
      owner: admin,
      outsiders: [bo, anonymous()],
      () => admin.post_call(Server.people.invite("Ann", "ann@example.com", :member)),
      () => admin.post_call(Server.people.invite("Ann", "amy@example.com", :member)),
    )
    id = bo.send(Server.relays.create(details_at(6)))
    run_relay(bo, id, "bo")
    code = bo.send(Server.invitations.link_code(id))
    _ = joined("cy").send(Server.invitations.accept(code, :unlisted("cy")))
    cy = bo.send(Server.team.roster(id)).entries.last() else panic("they have just joined")
    bo.send(Server.team.unlink(id, Seen.of(cy.seat)))
  })
}

test "a teammate is refused all that's the captain's, and an outsider isn't told that it exists" {
  play(() => {
    crew = race_with([(0, "06:00")])
    for told in try_as_captain(crew, crew.bo) { expect told == only_captain }
    for outsider in [joined("Mal"), signed_in("admin")] {
      for told in try_as_captain(crew, outsider) + try_as_teammate(crew, outsider) {
        expect told == not_on_team
      }
    }

    expect refusal(crew.bo, Server.team.unlink(crew.id, seat(crew.ann, crew.id, crew.cy_id)))
      == "Only the captain can do that for someone else."
    for told in try_as_teammate(crew, crew.bo) { expect told == "" }
  })
}

// The generated test notes that it can't turn a removal at one kind of spot into one at the other,
// since the record has to change too. This sends everyone a call that's known to work.
test "only the captain removes a handoff, at the start, an exchange or the finish" {
  play(() => {
    crew = race_with([(0, "06:00"), (2, "07:30"), (5, "08:50")])
    Crew { id, ann, .. } = crew
    var logs = team_board_for(ann, id).logs
    at = each(0, 2, 5)
    record = logs[at].record else panic("it was just reported")
    removing = Server.reports.remove(id, logs[at].spot, Seen.of(record))
    expect refusal(crew.bo, removing) == only_captain
    expect anonymous().post_call(removing).status() == 401
    for outsider in [joined("Mal"), signed_in("admin")] {
      expect refusal(outsider, removing) == not_on_team
    }

    expect team_board_for(ann, id).logs == logs
    ann.send(removing)
    logs[at].record = none
    expect team_board_for(ann, id).logs == logs
  })
}

// This lists what staff may use, so that a route that's added later is refused to them too.
const only_for_admins = """
  /_calls/people/* except /_calls/people/list /_calls/people/invite /_calls/people/withdraw
  /_calls/people/set_disabled
  """

// This is called for each of two users, on one server.
fn set_up_users(name: Str) -> Customer {
  (user, signed_out, admin) = (joined(name), joined("old-{name}"), signed_in("admin"))
  expect signed_out.post("/_calls/sign_out", "").status() == 204
  ((clerk, _), (leaver, leaver_id)) =
    (invited("clerk-{name}", :staff), invited("left-{name}", :staff))

  id = user.send(Server.relays.create(details_at(6)))
  code = user.send(Server.invitations.link_code(id))
  dropped = joined("dropped-{name}")
  _ = dropped.send(Server.invitations.accept(code, :unlisted("dropped-{name}")))
  _ = leaver.send(Server.invitations.accept(code, :unlisted("left-{name}")))
  dropped_id = copy user.send(Server.team.roster(id)).entries[1].id

  // The tests copy this call, which works only while the same person holds that name.
  user.send(Server.team.unlink(id, seat(user, id, dropped_id)))
  new_code = user.send(Server.invitations.link_code(id))
  _ = dropped.send(Server.invitations.accept(new_code, :listed(dropped_id)))
  run_relay(user, id, name)
  Customer {
    people: [copy user],
    staff: [copy admin, copy clerk],  // They may see every user's account.
    staff_only: ["/_calls/people/*"],
    refused: [(signed_out, "/_calls/account/my_name"), (clerk, only_for_admins)],
    leavers: [
      (leaver, admin.new_call(Server.people.set_disabled(leaver_id, true))),
      (dropped, user.new_call(Server.team.unlink(id, seat(user, id, dropped_id)))),
    ],
  }
}

// Makes the calls whose arguments the tests above can't guess.
fn run_relay(captain: TestClient, id: Text, name: Str) {
  renamed = Details { ..details_at(6), name: "relay-{name}" }
  _ = captain.send(Server.relays.update(id, Edit.of(details_at(6), renamed)))

  captain.send(Server.course.paste_legs(id, "mill-{name}, 5, runner\npier-{name}, 3"))
  first = copy captain.send(Server.course.legs(id))[0].details
  captain.send(Server.course.add_leg(id, first))
  legs = captain.send(Server.course.legs(id))
  _ = captain.send(Server.course.update_leg(id, legs[1].id, Edit.of(legs[1].details, first)))
  captain.send(Server.course.move_leg(id, legs[2].id, legs[1].id))
  split = Split { distance: 2.0, place: "bridge-{name}", next_runner_id: first.runner_id }
  captain.send(Server.course.split_leg(id, Seen.of(captain.send(Server.course.legs(id))[2]), split))

  runner_id = first.runner_id else panic("it was pasted with a runner")
  _ = captain.send(Server.team.rename(id, runner_id, Edit.of("runner", "runner-{name}")))
  _ = captain.send(Server.team.set_pace(id, runner_id, Edit<Pace?>.of(none, Pace { seconds: 500 })))
  captain.send(Server.team.add(id, "spare"))
  spare = captain.send(Server.team.roster(id)).entries.last() else panic("they were just added")
  captain.send(Server.team.remove(id, Seen.of(spare.seat)))

  _ = captain.send(Server.reports.report(id, :start, today("06:00")))
  captain.send(Server.reports.correct(id, :start, seen_once("06:00", name), today("06:01")))
  _ = captain.send(Server.reports.report(id, :end_of(legs[0].id), today("07:00")))
  remove_handoffs(captain, name)
}

// The tests copy these removals, which work only while each record is just as it was seen. So the
// handoffs are put back, and are in a relay of their own, away from the reports that get copied.
fn remove_handoffs(captain: TestClient, name: Str) {
  id = captain.send(Server.relays.create(details_at(6)))
  captain.send(Server.course.paste_legs(id, "gate-{name}, 5"))
  finish = Spot.end_of(captain.send(Server.course.legs(id))[0].id)
  for (spot, clock) in [(Spot.start, "06:00"), (finish, "07:00")] {
    reporting = Server.reports.report(id, spot, today(clock))
    _ = captain.send(reporting)
    captain.send(Server.reports.remove(id, spot, seen_once(clock, name)))
    _ = captain.send(reporting)
  }
}
