// These tests break each rule in `State.rules` on purpose. The mutations never do, so nothing else
// would notice if a rule were weakened or removed.
import ../share/units { Pace }
import ../share/handoffs { Handoffs, Report }
import ./kit/sample { relay_with_names, report_at, sample_relay }
import ./kit/times { today }
import ./relay { Teammate }

// Ann is the captain of the one relay, Bo is her teammate, and he has reported its first exchange.
fn is_allowed(user_id: Str, role: Int = 0, make_edit: fn(edit State)) -> Bool {
  is_allowed_on(sample_relay([(1, "07:00")]), user_id, role, make_edit)
}

// Returns whether the rules let `user_id` make this edit at 09:00.
fn is_allowed_on(race: Relay, user_id: Str, role: Int, make_edit: fn(edit State)) -> Bool {
  var before = State {}
  before.add("race", race)
  var after = copy before, tx = saved_state.fake_tx(user_id, today("09:00"), role)
  make_edit(edit after)
  saved_state.run_rules(before, after, edit tx)
  tx.broken_rule is none
}

fn may<E>(user_id: Str, make_edit: fn(edit Relay) fails E) -> Bool {
  var edited = sample_relay([(1, "07:00")])
  make_edit(edit edited) catch _ { panic("the edit itself failed") }
  is_allowed(user_id, current => current.save("race", edited))
}

// Returns whether `user_id` may put the second of these in place of the first.
fn may_swap(user_id: Str, was: Handoffs, now: Handoffs) -> Bool {
  race = Relay { ..sample_relay(), handoffs: was }
  is_allowed_on(race, user_id, 0, current => current.save("race", Relay { ..race, handoffs: now }))
}

fn report_by(who: Str, clock: Str) -> Report {
  entry = sample_relay().team.first_where(it => it.name.lower_ascii() == who)
    else panic("they aren't in the sample")
  Report { time: today(clock), teammate_id: entry.id, name: entry.name }
}

// These reports of the first exchange, in turn.
fn reported(reports: [Report], is_corrected: Bool = false) -> Handoffs {
  var made = Handoffs()
  for at, report in reports {
    if at == 0 and is_corrected { made.correct(1, report) } else { made.report(1, report) }
  }

  made
}

test "only staff can set someone else's name" {
  expect is_allowed("ann", current => current.names.put("ann", "Ann"))
  expect not is_allowed("bo", current => current.names.put("ann", "Ann"))
  expect is_allowed("bo", Role.staff.rank(), current => current.names.put("ann", "Ann"))
}

test "a report stands until the captain corrects it" {
  user = each("ann", "bo")
  expect may(user, race => race.handoffs.report(1, report_by(user, "07:05")))
  expect may(user, race => race.handoffs.correct(1, report_by(user, "07:05"))) == (user == "ann")
  expect may_swap(user, reported([report_by(user, "07:00")]), reported([report_by(user, "07:05")]))
    == (user == "ann")
  expect may(user, race => race.handoffs.remove(1)) == (user == "ann")
  expect is_allowed(user, current => current.relays.remove("race")) == (user == "ann")
}

test "a teammate replaces a later report of their own, and nobody else's" {
  (first, cys, bos) =
    (report_by("ann", "07:00"), report_by("cy", "07:05"), report_by("bo", "07:06"))
  was = reported([first, cys, bos])
  expect may_swap("bo", was, reported([first, cys, report_by("bo", "07:07")]))
  expect not may_swap("bo", was, reported([first, bos]))
  expect not may_swap("bo", was, reported([first, report_by("cy", "07:07"), bos]))
  expect may_swap("ann", was, reported([first], is_corrected: true))
}

test "only the captain marks a handoff as corrected, or takes that mark off" {
  user = each("ann", "bo")
  own = [report_by(user, "07:00")]
  (plain, corrected) = (reported(own), reported(own, is_corrected: true))
  expect may_swap(user, Handoffs(), plain)
  expect may_swap(user, Handoffs(), corrected) == (user == "ann")
  expect may_swap(user, plain, corrected) == (user == "ann")
  expect may_swap(user, corrected, plain) == (user == "ann")
}

test "nobody reports under another name or id, not even the captain" {
  (user, exchange) = (each("ann", "bo"), each(1, 2))
  own = report_by(user, "08:00")
  forged = each(Report { ..own, name: "Cy" }, Report { ..own, teammate_id: "c" })
  expect may(user, race => race.handoffs.report(exchange, own))
  expect not may(user, race => race.handoffs.report(exchange, forged))
  expect not may(user, race => race.handoffs.correct(exchange, forged))
}

test "only the captain changes the relay" {
  user = each("ann", "bo", "mal")
  expect may(user, race => race.plan.lead_minutes = 0) == (user == "ann")
  expect may(user, race => race.legs[4].runner_id = "c") == (user == "ann")
  expect may(user, race => race.captain_account_id = "bo") == (user == "ann")
  expect may(user, race => race.invitation_code = "new") == (user == "ann")
  expect may(user, race => race.family_code = "new") == (user == "ann")
}

test "others change only their own entry, and report only once they're on the team" {
  expect may("bo", race => race.team[1].pace = none)
  expect may("bo", race => race.team[1].account_id = none)
  expect may("cy", race => race.team[2].account_id = "cy")
  expect not may("bo", race => race.team[0].pace = none)
  expect not may("bo", race => race.team[1].name = "Bob")
  expect not may("bo", race => race.team[1].account_id = "mal")
  expect not may("bo", race => race.team[2].account_id = "mal")
  expect not may("bo", race => race.team[2].pace = race.team[1].pace)
  expect not may("bo", race => race.team.push(Teammate { id: "d", name: "Di" }))
  expect not may("mal", race => race.team[1].account_id = "mal")
  expect not may("mal", race => race.handoffs.report(2, report_at("08:00")))
}

test "no handoff is recorded before it has happened" {
  expect may("ann", race => race.handoffs.correct(each(1, 2), report_by("ann", "09:02")))
  expect not may("ann", race => race.handoffs.correct(each(1, 2), report_by("ann", "09:02:01")))
}

test "a recorded handoff stays at its exchange" {
  expect may("ann", race => race.legs.swap(1, 2))
  expect not may("ann", race => race.legs.swap(0, 1))
  expect may("ann", race => race.handoffs.report(5, report_by("ann", "08:00")))
  expect not may("ann", race => race.handoffs.report(6, report_by("ann", "08:00")))
}

test "every leg's runner is on the team" { expect not may("ann", race => _ = race.team.pop()) }

test "no two teammates share an id or a name" {
  expect may("ann", race => race.team.push(Teammate { id: "d", name: "Di" }))
  expect not may("ann", race => race.team.push(Teammate { id: "b", name: "Di" }))
  expect not may("ann", race => race.team[2].name = each("Bo", " BO"))
  expect not may("di", race => race.team.push(Teammate { id: "b", name: "Di", account_id: "di" }))
}

test "a team that was saved with two names alike can still be changed" {
  var race = sample_relay()
  race.team[2].name = "Bo\u{200b}"
  var edited = copy race
  name = each("Di", "Ann")
  edited.team.push(Teammate { id: "d", name })
  expect is_allowed_on(race, "ann", 0, current => current.save("race", edited)) == (name == "Di")
}

test "an old pair of names that look alike can stay, but can't become the same" {
  race = relay_with_names("Jo Lee", "Jo  Lee")
  (user, at) = each(("ann", 0), ("bo", 1), ("ann", 2))
  var paced = copy race
  paced.team[at].pace = Pace { seconds: 400 }
  expect is_allowed_on(race, user, 0, current => current.save("race", paced))

  renamed = relay_with_names("Jo Lee", each("jo lee", "Jo Lee"))
  expect not is_allowed_on(race, "ann", 0, current => current.save("race", renamed))
}

// Two spellings look alike if they have the same `person`. If their `form` is the same too, they
// differ only in case or at their ends, and no release has let a team have both.
table Spelling    | text: Str     | person: Str | form: Int {
  jo              | "Jo Lee"      | "jo"        | 0
  jo_lower        | "jo lee "     | "jo"        | 0
  jo_spaced       | "Jo  Lee"     | "jo"        | 1
  jo_spaced_upper | "JO  LEE"     | "jo"        | 1
  jo_no_break     | "Jo\u{a0}Lee" | "jo"        | 2
  di              | "Di"          | "di"        | 0
  di_marked       | "Di\u{200b}"  | "di"        | 1
  ed              | "Ed"          | "ed"        | 0
}

// Ann's team has three more places, and any of them may be empty.
fn relay_spelled(places: [Spelling?]) -> Relay {
  var race = Relay { ..sample_relay(), legs: [] }
  race.team.truncate(1)
  for at, place in places {
    if place is some(spelling) { race.team.push(Teammate { id: "{at}", name: spelling.text }) }
  }

  race
}

test "whatever a change does to a team, only an old pair may look alike, and none be the same" {
  was: [Spelling?] = [
    Spelling.jo,
    each(Spelling.jo_spaced, Spelling.di),
    each(none, some(Spelling.ed)),
  ]
  choices = Spelling.all.map(it => some(it)) + [none]
  for first in choices {
    for second in choices {
      for third in choices {
        now = [first, second, third]
        is_fair = [(0, 1), (0, 2), (1, 2)].all(((i, j)) => {
          (some(one), some(other)) = (now[i], now[j]) else return true
          is_old_pair = was[i]?.person == one.person and was[j]?.person == one.person
          one.person != other.person or (is_old_pair and one.form != other.form)
        })

        edited = relay_spelled(now)
        is_saved =
          is_allowed_on(relay_spelled(was), "ann", 0, current => current.save("race", edited))
        expect is_saved == is_fair
      }
    }
  }
}

test "a relay stays within its limits" {
  over = each(0, 1)
  expect (over == 0) == may("ann", race => {
    for n in 3..100 + over { race.team.push(Teammate { id: "{n}", name: "Runner {n}" }) }
  })

  expect (over == 0) == may("ann", race => race.legs.grow_by(195 + over, copy race.legs[4]))
  expect (over == 0) == is_allowed_with_later_reports(999 + over)
}

// Returns whether Bo may add a later report to that many of other people's.
fn is_allowed_with_later_reports(count: Size) -> Bool {
  own = report_by("bo", "07:00")
  was = reported(List.filled_by(count + 1, n => Report { ..own, teammate_id: "{n}" }))
  var now = copy was
  now.report(1, own)
  may_swap("bo", was, now)
}

test "nobody joins too many relays" {
  added = each(99, 100)
  expect (added == 99) == is_allowed("ann", current => {
    for n in 0..added {
      current.add("{n}", Relay { ..sample_relay(), invitation_code: "i{n}", family_code: "f{n}" })
    }
  })
}

test "a new relay has no handoffs, and follows the rules about its team and its limits" {
  var race = Relay { ..sample_relay(), invitation_code: "new", family_code: "newer" }
  flaw = each("", "handoff", "runner", "name", "legs")
  match flaw {
    "handoff" => race.handoffs.report(1, report_by("ann", "07:00"))
    "runner" => _ = race.team.pop()
    "name" => race.team[2].name = "Bo"
    "legs" => race.legs.grow_by(196, copy race.legs[4])
    else => {}
  }

  expect is_allowed("ann", current => current.add("new", race)) == (flaw == "")
}

test "a relay's row is owned by that relay" {
  stored = Private("another", sample_relay())
  expect not is_allowed("ann", current => current.relays.put("race", stored))
}

test "a receipt is its witness's, and lasts as long as its relay" {
  receipt = Receipt { was_first: true }
  user = each("ann", "bo")
  expect is_allowed(user, current => current.add_receipt("race", "bo", "one", receipt))
    == (user == "bo")

  var before = State {}
  before.add("race", sample_relay())
  for id in ["race", "race2"] { before.add_receipt(id, "bo", "one", receipt) }
  is_deleted = each(true, false)
  var after = copy before, tx = saved_state.fake_tx("ann", today("09:00"), 0)
  if is_deleted { after.delete("race") } else { after.receipts.remove(("race", "bo", "one")) }
  saved_state.run_rules(before, after, edit tx)
  expect (tx.broken_rule is none) == is_deleted
  expect after.receipts.all().keys() == [("race2", "bo", "one")]
}
