// These tests break each rule in `State.rules` on purpose. The mutations never do, so nothing else
// would notice if a rule were weakened or removed.
import ./projection { report_at, sample_relay }
import ./relay { Teammate }
import ./reports { today }

// Returns whether the rules let `user_id` make this edit at 09:00. Ann is the captain of the one
// relay, Bo is her teammate, and its first exchange has been recorded.
fn is_allowed(user_id: Str, role: Int = 0, make_edit: fn(edit State)) -> Bool {
  var before = State {}
  before.add("race", sample_relay([(1, "07:00")]))
  var after = copy before, tx = saved_state.fake_tx(user_id, today("09:00"), role)
  make_edit(edit after)
  saved_state.run_rules(before, after, edit tx)
  tx.broken_rule is none
}

fn may<E>(user_id: Str, make_edit: fn(edit Relay) fails E) -> Bool {
  var edited = sample_relay([(1, "07:00")])
  make_edit(edit edited) catch _ { panic("the edit itself failed") }
  is_allowed(user_id, current => current.save("race", edited))
}

test "only staff can set someone else's name" {
  expect is_allowed("ann", current => current.names.put("ann", "Ann"))
  expect not is_allowed("bo", current => current.names.put("ann", "Ann"))
  expect is_allowed("bo", Role.staff.rank(), current => current.names.put("ann", "Ann"))
}

test "a report stands until the captain corrects it" {
  user = each("ann", "bo")
  expect may(user, race => race.handoffs.report(1, report_at("07:05")))
  expect may(user, race => race.handoffs.correct(1, report_at("07:05"))) == (user == "ann")
  expect may(user, race => race.handoffs.remove(1)) == (user == "ann")
  expect is_allowed(user, current => current.relays.remove("race")) == (user == "ann")
}

test "only the captain changes the relay" {
  user = each("ann", "bo", "mal")
  expect may(user, race => race.plan.lead_minutes = 0) == (user == "ann")
  expect may(user, race => race.legs[4].runner_id = "c") == (user == "ann")
  expect may(user, race => race.captain_account_id = "bo") == (user == "ann")
  expect may(user, race => race.invitation_code = "new") == (user == "ann")
  expect may(user, race => race.family_code = "new") == (user == "ann")
}

test "others change only their own entry, and report only once they're on the team" {
  expect may("bo", race => race.team[1].pace = none)
  expect may("bo", race => race.team[1].account_id = none)
  expect may("cy", race => race.team[2].account_id = "cy")
  expect not may("bo", race => race.team[0].pace = none)
  expect not may("bo", race => race.team[2].pace = race.team[1].pace)
  expect not may("bo", race => race.team.push(Teammate { id: "d", name: "Di" }))
  expect not may("mal", race => race.team[1].account_id = "mal")
  expect not may("mal", race => race.handoffs.report(2, report_at("08:00")))
}

test "no handoff is recorded before it has happened" {
  expect may("ann", race => race.handoffs.correct(each(1, 2), report_at("09:02")))
  expect not may("ann", race => race.handoffs.correct(each(1, 2), report_at("09:02:01")))
}

test "a recorded handoff stays at its exchange" {
  expect may("ann", race => race.legs.swap(1, 2))
  expect not may("ann", race => race.legs.swap(0, 1))
  expect not may("ann", race => race.handoffs.report(6, report_at("08:00")))
}

test "every leg's runner is on the team" { expect not may("ann", race => _ = race.team.pop()) }

test "a relay's row is owned by that relay" {
  stored = Private("another", sample_relay())
  expect not is_allowed("ann", current => current.relays.put("race", stored))
}
