// How a relay may change. `State.rules` holds every mutation to these.
import unicode
import ../share/exchanges { has_happened }
import ../share/handoffs { Handoff, Handoffs, Report }
import ./relay { max_later_reports, max_legs, max_teammates, name_key, Relay, Teammate }

// Someone who isn't the captain may join, leave and set their own pace. Handoffs have their own
// rules.
pub fn teammate_may_change(account_id: Str, was: Relay, now: Relay) -> Bool {
  // A new field won't compile until it's listed here.
  Relay { plan, captain_account_id, invitation_code, family_code, team, legs, handoffs: _ } = now
  (was.has_member(account_id) or now.has_member(account_id))
    and plan == was.plan
    and captain_account_id == was.captain_account_id
    and invitation_code == was.invitation_code
    and family_code == was.family_code
    and legs == was.legs
    and changes_only_own_entry(account_id, was.team, team)
}

fn changes_only_own_entry(account_id: Str, was: [Teammate], now: [Teammate]) -> Bool {
  claim result
    == (now.size >= was.size
      and (every i in 0..was.size { was[i] == now[i] or is_own_edit(account_id, was[i], now[i]) })
      and every i in was.size..now.size { now[i].account_id == account_id })

  for i, entry in now {
    is_allowed = match was.get(i) {
      some(previous) => previous == entry or is_own_edit(account_id, previous, entry)
      none => entry.account_id == account_id
    }

    if not is_allowed { return false }
  }

  now.size >= was.size
}

fn is_own_edit(account_id: Str, was: Teammate, now: Teammate) -> Bool {
  is_own = match (was.account_id, now.account_id) {
    (none, none) => false
    (none, some(owner)) | (some(owner), none) => owner == account_id
    (some(old_owner), some(new_owner)) => old_owner == account_id and new_owner == account_id
  }

  is_own and was.id == now.id and was.name == now.name
}

// A relay that was saved with too many later reports can't gain any.
pub fn stays_within_limits(was: Relay, now: Relay) -> Bool {
  // A new field won't compile until it's listed here. If it can grow, give it a limit.
  Relay {
    plan: _,
    captain_account_id: _,
    invitation_code: _,
    family_code: _,
    team,
    legs,
    handoffs,
  } = now

  team.size <= max_teammates
    and legs.size <= max_legs
    and handoffs.later_count() <= max(max_later_reports, was.handoffs.later_count())
}

pub fn runners_are_on_team(relay: Relay) -> Bool {
  relay.legs.all(leg => leg.runner_id is none or relay.team.any(it => it.id == leg.runner_id))
}

// Legs and reports go by a teammate's id, and the page finds a runner's legs by their name. Two who
// were saved with names that differ in spacing or in invisible characters may stay so.
pub fn teammates_stay_distinct(was: [Teammate], now: [Teammate]) -> Bool {
  Set.of(now.map(it => it.id)).size == now.size
    and Set.of(now.map(it => unicode.name_key(it.name))).size == now.size
    and only_old_names_look_alike(was, now)
}

fn only_old_names_look_alike(was: [Teammate], now: [Teammate]) -> Bool {
  keyed = now.map(it => (it.id, name_key(it.name)))
  keyed.all(((id, key)) => {
    keyed.count(it => it.1 == key) == 1 or was.any(it => it.id == id and name_key(it.name) == key)
  })
}

pub fn reports_stand(was: Handoffs, now: Handoffs) -> Bool {
  claim if identical(was, now) { result }

  was.recorded.all((exchange, handoff) => now.recorded.get(exchange)?.standing == handoff.standing)
}

// Someone who isn't the captain may replace a later report of their own, but nobody else's. They
// can't mark a handoff as corrected, or take that mark off.
pub fn settles_nothing(account_id: Str, was: Relay, now: Handoffs) -> Bool {
  claim if identical(was.handoffs, now) { result }

  own_id = entry_of(account_id, was)?.id
  now.recorded.all((exchange, handoff) => {
    previous = was.handoffs.recorded.get(exchange) else return not handoff.is_corrected
    previous == handoff
      or (handoff.is_corrected == previous.is_corrected
        and handoff.later.filter(it => it.teammate_id != own_id)
          == previous.later.filter(it => it.teammate_id != own_id))
  })
}

// This holds for the captain too, so a correction is never put in a witness's name.
pub fn new_reports_are_own(account_id: Str, was: Relay, now: Handoffs) -> Bool {
  claim if identical(was.handoffs, now) { result }

  sender = entry_of(account_id, was)
  now.recorded.all((exchange, handoff) => {
    previous = was.handoffs.recorded.get(exchange)
      else return is_by(sender, handoff.standing) and handoff.later.all(it => is_by(sender, it))
    previous == handoff
      or ((handoff.standing == previous.standing or is_by(sender, handoff.standing))
        and handoff.later.all(it => previous.later.has(it) or is_by(sender, it)))
  })
}

fn entry_of(account_id: Str, relay: Relay) -> Teammate? {
  relay.team.first_where(it => it.account_id == account_id)
}

fn is_by(sender: Teammate?, report: Report) -> Bool {
  sender is some(entry) and report.teammate_id == entry.id and report.name == entry.name
}

pub fn new_times_have_happened(was: Handoffs, now: Handoffs, clock: Moment) -> Bool {
  claim if identical(was, now) { result }

  now.recorded.all((exchange, handoff) => {
    was.time_at(exchange) == handoff.standing.time or has_happened(handoff.standing.time, clock)
  })
}

pub fn finished_legs_stay(was: Relay, now: Relay) -> Bool {
  count = now.handoffs.finished_leg_count()
  count <= min(was.legs.size, now.legs.size)
    and was.legs[..count].map(leg => leg.id) == now.legs[..count].map(leg => leg.id)
}

// All that the stored rules ask of a report, whoever sends it.
pub spec fn allow_report(account_id: Str, was: Relay, now: Relay, clock: Moment) -> Bool {
  reports_stand(was.handoffs, now.handoffs)
    and new_times_have_happened(was.handoffs, now.handoffs, clock)
    and settles_nothing(account_id, was, now.handoffs)
    and new_reports_are_own(account_id, was, now.handoffs)
    and teammate_may_change(account_id, was, now)
}
