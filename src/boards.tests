import calls
import server/scenarios { anonymous }
import ./invitations
import ./kit/accounts { signed_in }
import ./kit/crew { crew_with_course, race_with, refusal, team_board_for }
import ./kit/sample { leg_to, sample_relay }
import ./kit/times { today }
import ./main { play }
import ./people

test "rest runs from the end of a runner's last leg until they have to be ready" {
  legs = board_of(sample_relay([(0, "06:00"), (1, "06:42")]).race()).legs
  expect legs[2..].map(leg => leg.ready_at) == [today("07:08"), today("07:58"), today("08:19")]
  expect legs.map(leg => leg.rest) == [none, none, none, some(76m), some(61m)]
}

test "two legs in a row leave no rest, and legs with no runner have none to show" {
  var relay = sample_relay()
  runners: List<Text?> = ["a", none, none, "a", "a"]
  relay.legs = runners.map(runner_id => leg_to("", 1.0, runner_id))
  expect board_of(relay.race()).legs.map(leg => leg.rest) == [none, none, none, some(10m), some(0s)]
}

test "a missed handoff isn't overdue, and a projected one is after a minute" {
  shown = board_of(sample_relay([(0, "06:00"), (2, "07:10")]).race())
  expect shown.exchanges()[..4].map(it => it.source) == [:recorded, :missed, :recorded, :projected]
  expect shown.legs.all(leg => leg.measured_pace is none)
  expect overdue(shown, "08:00:59") == [] and overdue(shown, "08:01") == [3]
  expect overdue(shown, "09:00") == [3, 4]
}

fn overdue(shown: Board, clock: Str) -> List<Int> {
  shown.exchanges().filter(it => it.is_overdue(today(clock))).map(it => it.number)
}

test "the family link shows the team's board until it's replaced, and does nothing else"
    with scenarios {
  play(() => {
    crew = crew_with_course().0
    code = crew.bo.send(Server.boards.family_code(crew.id))
    expect anonymous().send(Server.boards.for_family(code))
      == team_board_for(crew.bo, crew.id).board
    expect crew.bo.send(Server.invitations.show(code)) fails e and e.kind is :not_found

    crew.ann.send(Server.boards.replace_family_link(crew.id))
    for wrong_code in [code, crew.code, crew.id, ""] {
      expect refusal(anonymous(), Server.boards.for_family(wrong_code))
        == "That link no longer works. Ask someone on the team for a new one."
    }
  })
}

test "an old page is still sent the board that today's page works out" with scenarios {
  play(() => {
    crew = race_with([(0, "06:00"), (1, "06:43"), (1, "06:50"), (3, "08:11")])
    (person, name) = each((crew.ann, "Ann"), (crew.bo, "Bo"))
    sent = person.send(Server.boards.for_team(crew.id))
    expect calls.result_as_json(sent) == calls.result_as_json(team_board_for(person, crew.id))
    expect (sent.my_name, sent.is_captain) == (name, name == "Ann")
    expect sent.board.legs[3].ready_at == today("08:01") and sent.logs[1].record?.later.size == 1
  })
}

test "a teammate's copy has no link's code, and nobody's account" with scenarios {
  play(() => {
    crew = crew_with_course().0
    sent = crew.bo.post_call(Server.boards.copy_of(crew.id)).body
    accounts = signed_in("admin").send(Server.people.list()).map(it => it.id)
    expect sent.contains("Quarry") and accounts.size == 3
    for secret in accounts + [crew.code, crew.family_code()] { expect not sent.contains(secret) }
  })
}
