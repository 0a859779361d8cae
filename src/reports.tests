import tasks
import server/scenarios { TestClient, kill, start, wait }
import ./boards
import ./course
import ./invitations
import ./kit/accounts { signed_in }
import ./kit/crew {
  Crew, crew_with_course, new_crew, only_captain, refusal, seen_once, team_board_for,
}
import ./kit/times { today, wait_until }
import ./main { play }
import ./team

with scenarios

test "a handoff has to fall between its recorded neighbors, even across a gap" {
  play(() => {
    wait_until("09:00")
    (crew, legs) = crew_with_course()
    _ = crew.bo.send(Server.reports.report(crew.id, :start, today("06:00")))
    _ = crew.bo.send(Server.reports.report(crew.id, :end_of(legs[4]), today("08:50")))
    _ = crew.bo.send(Server.reports.report(crew.id, :end_of(legs[0]), today("06:45")))
    third = Spot.end_of(legs[2])
    expect refusal(crew.bo, Server.reports.report(crew.id, third, today(each("05:00", "06:45"))))
      == "This has to be after exchange 1, which was recorded at 6:45:00 AM on Mar 1."
    expect refusal(crew.bo, Server.reports.report(crew.id, third, today("08:50")))
      == "This has to be before the finish, which was recorded at 8:50:00 AM on Mar 1."
    expect crew.bo.send(Server.reports.report(crew.id, third, today("08:00"))) is none
    expect refusal(
      crew.ann,
      Server.reports.correct(crew.id, third, seen_once("08:00", "Bo"), today("08:55")),
    ) == "This has to be before the finish, which was recorded at 8:50:00 AM on Mar 1."
  })
}

test "a time can't be in the future, or long before the race" {
  play(() => {
    wait_until("09:00")
    crew = crew_with_course().0
    expect refusal(crew.bo, Server.reports.report(crew.id, :start, today("09:03")))
      == "That time is still to come. Check the date and the time."
    expect refusal(crew.bo, Server.reports.report(crew.id, :start, today("05:59") - 24h))
      == "That's more than a day before the planned start. Check the date."
    expect refusal(crew.bo, Server.reports.report(crew.id, :start, today("09:02"))) == ""
  })
}

test "of two reports at once, one stands, and still does after a restart" {
  play(() => {
    crew = crew_with_course().0
    simulate(only: [], () => {
      witnesses = [(crew.ann, today("06:01")), (crew.bo, today("06:02"))]
      replies = tasks.map_index(
        2,
        i => witnesses[i].0.send(Server.reports.report(crew.id, :start, witnesses[i].1)),
      )
      winner = replies.find(none) else panic("neither was first")
      expect replies[1 - winner]?.time == witnesses[winner].1

      kill()
      start([])
      expect crew.bo.send(Server.reports.report(crew.id, :start, today("06:03")))?.time
        == witnesses[winner].1
    })
  })
}

test "a correction doesn't dismiss a report that arrives at the same time" {
  play(() => {
    Crew { id, ann, bo, .. } = crew_with_course().0
    _ = bo.send(Server.reports.report(id, :start, today("06:10")))
    correcting = Server.reports.correct(id, :start, seen_once("06:10", "Bo"), today("06:01"))
    reporting = Server.reports.report(id, :start, today("06:20"))
    simulate(only: [], () => {
      told = tasks.map_index(2, i => if i == 0 {
        refusal(ann, correcting)
      } else {
        refusal(bo, reporting)
      })

      is_corrected = told[0] == ""
      first = if is_corrected { seen_once("06:01", "Ann", true) } else { seen_once("06:10", "Bo") }
      expect told[1] == ""
      expect team_board_for(ann, id).logs[0].record
        == Record { ..first.value, later: [Sighting { time: today("06:20"), name: "Bo" }] }
    })
  })
}

test "only the captain corrects or removes a handoff, and only as they saw it" {
  play(() => {
    crew = crew_with_course().0
    _ = crew.bo.send(Server.reports.report(crew.id, :start, today("06:10")))
    correcting = Server.reports.correct(crew.id, :start, seen_once("06:10", "Bo"), today("06:01"))
    removing = Server.reports.remove(crew.id, :start, seen_once("06:10", "Bo"))
    expect refusal(crew.bo, correcting) == only_captain
      and refusal(crew.bo, removing) == only_captain

    crew.ann.send(correcting)
    expect crew.ann.send(removing) fails e and e.code == "changed_elsewhere"
    crew.ann.send(Server.reports.remove(crew.id, :start, seen_once("06:01", "Ann", true)))
    expect refusal(crew.ann, correcting) == "That handoff has been removed."
    expect crew.bo.send(Server.reports.report(crew.id, :start, today("06:02"))) is none
  })
}

test "the legs before a recorded handoff stay where they are" {
  play(() => {
    (crew, legs) = crew_with_course()
    (id, ann) = (crew.id, crew.ann)
    _ = ann.send(Server.reports.report(id, :end_of(legs[1]), today("07:30")))
    stays = "Leg 2 has been run, so it has to stay where it is."
    expect refusal(ann, Server.course.move_leg(id, legs[1], none)) == stays
    expect refusal(ann, Server.course.move_leg(id, legs[4], legs[1])) == stays
    expect refusal(ann, Server.course.remove_leg(id, Seen.of(ann.send(Server.course.legs(id))[1])))
      == stays
    ann.send(Server.course.move_leg(id, legs[4], legs[2]))
  })
}

test "a relay keeps 1,000 later reports, and after that still takes a first one" {
  set_time_limit(5m)
  play(() => {
    Crew { id, code, ann, bo, .. } = new_crew()
    ann.send(Server.course.paste_legs(id, "Gate, 1\n".repeat(20)))
    spots = team_board_for(ann, id).logs.map(log => log.spot)
    reporting =
      List.filled_by(21, at => Server.reports.report(id, spots[at], today("06:00") + 1m * at))
    for call in reporting[..20] { _ = ann.send(call) }

    // Bo leaves and joins again, to report under 50 names.
    for round in 0..50 {
      for call in reporting[..20] { _ = bo.send(call) }
      me = bo.send(Server.team.roster(id)).entries.first_where(it => it.is_me) else panic("he's in")
      bo.send(Server.team.unlink(id, Seen.of(me.seat)))
      _ = bo.send(Server.invitations.accept(code, :unlisted("Bo {round}")))
    }

    expect refusal(bo, reporting[0])
      == "This has already been reported, and the captain has too many other times to check."
    expect refusal(bo, reporting[20]) == ""
  })
}

test "a report is saved once, even if the server crashes or its disk fails" {
  set_time_limit(5m)
  play(() => {
    crew = crew_with_course().0
    same_call = crew.bo.with_header("idempotency-key", "first-report")
    reporting = Server.reports.report(crew.id, :start, today("06:00"))
    _ = simulate(() => same_call.post_call(reporting))
    expect same_call.send(reporting) is none
    expect crew.record_at(0) == seen_once("06:00", "Bo").value
  })
}

fn stamp_of(person: TestClient, id: Str, report_id: ReportId) -> Stamp {
  Stamp { report_id, account_key: person.send(Server.boards.copy_of(id)).account_key }
}

test "a stamped report counts once, however late it's sent again, and whatever became of it" {
  play(() => {
    crew = crew_with_course().0
    Crew { id, ann, bo, .. } = crew
    reporting = Server.reports.report(id, :start, today("06:00"), stamp_of(bo, id, "one"))
    expect bo.send(reporting) is none and bo.send(reporting) is none
    expect crew.record_at(0) == seen_once("06:00", "Bo").value

    ann.send(Server.reports.remove(id, :start, seen_once("06:00", "Bo")))
    kill()
    start([])
    wait(72h)
    expect signed_in("Bo").send(reporting) is none
    expect team_board_for(signed_in("Ann"), id).logs[0].record is none
  })
}

test "a later report that's sent again is told whose stands, and isn't asked about twice" {
  play(() => {
    crew = crew_with_course().0
    Crew { id, ann, bo, .. } = crew

    // Ann's id is the same as Bo's, which doesn't make them the same report.
    _ = ann.send(Server.reports.report(id, :start, today("06:00"), stamp_of(ann, id, "one")))
    reporting = Server.reports.report(id, :start, today("06:10"), stamp_of(bo, id, "one"))
    for _ in 0..2 {
      expect bo.send(reporting) == Sighting { time: today("06:00"), name: "Ann" }
    }

    record = crew.record_at(0) else panic("it was just reported")
    expect record.later == [Sighting { time: today("06:10"), name: "Bo" }]
    ann.send(Server.reports.correct(id, :start, Seen.of(record), today("06:01")))
    expect bo.send(reporting) == Sighting { time: today("06:01"), name: "Ann" }
    expect crew.record_at(0)?.later.size == 0
  })
}

test "a stamped report that two tabs send at once counts once" {
  play(() => {
    crew = crew_with_course().0
    stamp = stamp_of(crew.bo, crew.id, "one")
    reporting = Server.reports.report(crew.id, :start, today("06:00"), stamp)
    simulate(only: [], () => {
      expect tasks.map_index(2, _ => crew.bo.send(reporting)) == [none, none]
      expect crew.record_at(0) == seen_once("06:00", "Bo").value
    })
  })
}

test "a stamped report isn't taken from another account, and a refusal doesn't use it up" {
  play(() => {
    (crew, legs) = crew_with_course()
    Crew { id, ann, bo, .. } = crew
    reporting = Server.reports.report(id, :start, today("07:00"), stamp_of(bo, id, "one"))
    expect ann.send(reporting) fails e and e.kind is :signed_out

    _ = ann.send(Server.reports.report(id, :end_of(legs[0]), today("06:30")))
    expect refusal(bo, reporting).starts_with("This has to be before exchange 1")
    ann.send(Server.reports.remove(id, :end_of(legs[0]), seen_once("06:30", "Ann")))
    expect bo.send(reporting) is none and crew.record_at(0) == seen_once("07:00", "Bo").value
  })
}
