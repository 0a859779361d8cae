// Teammates report handoffs, and the captain corrects them.
import calls { CallError, Seen }
import server/backend { Tx, User }
import ../share/exchanges
import ./access
import ./course
import ../share/handoffs { OutOfOrder, Report }
import ../share/own_reports
import ../share/race { Spot }
import ../share/team_board { Record, Sighting }
import ./relay { clocks_of, max_later_reports, Relay }
import ./rules
import ./state { Receipt, State }

pub type ReportId = Text where 1 <= it.size <= 64

// A phone sends this with every try at one report, which then counts only once, and only as theirs.
pub data Stamp { report_id: ReportId, account_key: Text }

// Returns the report that stands instead, if someone got there first.
export mutation report(
  user: User,
  edit db: State,
  edit tx: Tx,
  id: Text,
  spot: Spot,
  time: Moment,
  stamp: Stamp? = none,
) -> Sighting? {
  // A report that's taken gets a receipt, and one that has a receipt changes no relay.
  claim if stamp is some(sent) and succeeds {
    db.receipts.row((id, user.id, sent.report_id)) is not none
  }

  claim if stamp is some(sent)
      and (old db).receipts.row((id, user.id, sent.report_id)) is not none {
    identical(db, old db)
  }

  // The proofs of the stored rules know only what's claimed here.
  claim identical(tx, old tx) and db.relays.differs_only_at((old db).relays, id)
  claim identical(db.relays, (old db).relays)
    or ((old db).saved(id) is some(was)
      and db.saved(id) is some(now)
      and rules.allow_report(user.id, was, now, tx.now))

  if stamp is some(sent) { access.check_is_witness(user, sent.account_key) }
  var relay = access.relay_for(db, user, id, :teammate)
  first = standing_at(relay, spot)
  if stamp is some(sent) and db.receipts.get((id, user.id, sent.report_id)) is some(receipt) {
    return if receipt.was_first { none } else { first }
  }

  exchange = take_report(edit relay, user, spot, time, tx.now)
  db.save_handoff(id, relay, exchange)
  if stamp is some(sent) {
    db.add_receipt(id, user.id, sent.report_id, Receipt { was_first: first is none })
  }

  first
}

// Returns the exchange. This is all that a report does to a relay.
fn take_report(edit relay: Relay, user: User, spot: Spot, time: Moment, now: Moment) -> Size {
  spec was = old relay

  // Whether it's taken or refused, the times are those that its witness's phone has been showing.
  claim if was.has_member(user.id) and time <= now + 2m {
    own_reports.is_counted(was.race(), spot, time, relay.race())
  }

  // These are for the stored rules.
  claim identical(relay, Relay { ..was, handoffs: relay.handoffs })
  claim if succeeds {
    relay.handoffs.differs_only_at(was.handoffs, result)
      and rules.allow_report(user.id, was, relay, now)
  }

  exchange = exchange_at(relay, spot)
  if relay.handoffs.recorded.has(exchange) and relay.handoffs.later_count() >= max_later_reports {
    fail calls.invalid(
      "This has already been reported, and the captain has too many other times to check."
    )
  }

  new = new_report(relay, user, time, now)
  relay.handoffs.report(exchange, new) catch other { fail explain(relay, exchange, other) }
  exchange
}

export mutation correct(
  user: User,
  edit db: State,
  edit tx: Tx,
  id: Text,
  spot: Spot,
  seen: Seen<Record>,
  time: Moment,
) {
  var relay = access.relay_for(db, user, id, :captain)
  exchange = exchange_as_seen(relay, spot, seen)
  correction = new_report(relay, user, time, tx.now)
  spec was = relay
  relay.handoffs.correct(exchange, correction) catch other { fail explain(relay, exchange, other) }
  prove rules.new_times_have_happened(was.handoffs, relay.handoffs, tx.now)
  prove rules.new_reports_are_own(user.id, was, relay.handoffs)
  db.save_handoff(id, relay, exchange)
  prove (old db).saved(id) is some(before)
    and db.saved(id) is some(after)
    and rules.new_times_have_happened(before.handoffs, after.handoffs, tx.now)
    and rules.new_reports_are_own(user.id, before, after.handoffs)
}

export mutation remove(user: User, edit db: State, id: Text, spot: Spot, seen: Seen<Record>) {
  var relay = access.relay_for(db, user, id, :captain)
  exchange = exchange_as_seen(relay, spot, seen)
  spec was = relay
  relay.handoffs.remove(exchange)
  prove rules.new_reports_are_own(user.id, was, relay.handoffs)
  prove every clock: Moment {
    rules.new_times_have_happened(was.handoffs, relay.handoffs, clock)
  }

  db.save_handoff(id, relay, exchange)
}

fn exchange_at(relay: Relay, spot: Spot) -> Size {
  if relay.legs.is_empty() { fail calls.invalid("This relay has no legs yet.") }
  match spot {
    :start => 0
    :end_of(leg_id) => course.position_of(relay, leg_id) + 1
  }
}

fn standing_at(relay: Relay, spot: Spot) -> Sighting? {
  exchange = exchange_at(relay, spot) catch _ { return none }
  relay.handoffs.recorded.get(exchange).map(it => Sighting(it.standing))
}

fn exchange_as_seen(relay: Relay, spot: Spot, seen: Seen<Record>) -> Size {
  exchange = exchange_at(relay, spot)
  handoff =
    relay.handoffs.recorded.get(exchange) else fail calls.invalid("That handoff has been removed.")
  seen.check_unchanged(Record(handoff))
  exchange
}

fn new_report(relay: Relay, user: User, time: Moment, now: Moment) -> Report {
  claim if succeeds {
    result.time <= time and time - result.time < 1s and time <= now + 2m
  }

  claim if succeeds {
    relay.team.first_where(it => it.account_id == user.id) is some(sender)
      and result.teammate_id == sender.id
      and result.name == sender.name
  }

  if not exchanges.has_happened(time, now) {
    fail calls.invalid("That time is still to come. Check the date and the time.")
  }

  if time < exchanges.earliest_time(relay.plan.starts_at) {
    fail calls.invalid("That's more than a day before the planned start. Check the date.")
  }

  witness = access.own_entry(user, relay)
  Report { time: time.round_down(1s), teammate_id: witness.id, name: witness.name }
}

fn explain(relay: Relay, exchange: Size, other: OutOfOrder) -> CallError {
  side = if other.exchange < exchange { "after" } else { "before" }
  name = exchanges.name_of(other.exchange, relay.legs.size)
  shown_time = clocks_of(relay.plan).format("%-I:%M:%S %p on %b %-d", other.time)
  calls.invalid("This has to be {side} {name}, which was recorded at {shown_time}.")
}
