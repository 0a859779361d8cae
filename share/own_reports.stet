// How a phone counts its own reports on its copy of a relay, until the server's copy has them.
import ./exchanges
import ./handoffs { Report }
import ./race { Race, Spot }
import ./race_board { board_of }

pub data OwnReport { id: Text, spot: Spot, time: Moment, has_arrived: Bool }

// Returns the exchange if the report stands there. Otherwise it changes nothing.
pub fn count(edit race: Race, spot: Spot, report: Report) -> Size? {
  claim result == stands_at(old race, spot, report.time)
  claim is_counted(old race, spot, report.time, race)

  exchange = try race.exchange_at(spot)
  if race.handoffs.recorded.has(exchange) { return none }
  if report.time < exchanges.earliest_time(race.plan.starts_at) { return none }
  race.handoffs.report(exchange, Report { ..report, time: report.time.round_down(1s) }) catch _ {
    return none
  }

  exchange
}

// ## What's proved

// A report stands if it's the first at its exchange, is in order, and isn't over a day early.
pub spec fn stands_at(race: Race, spot: Spot, time: Moment) -> Size? {
  exchange = try race.exchange_at(spot)
  is_standing = not race.handoffs.recorded.has(exchange)
    and race.handoffs.is_in_order(exchange, time.round_down(1s))
    and time >= race.plan.starts_at - 24h
  if is_standing { exchange } else { none }
}

// A report that stands gives its exchange its own time, and nothing else on the board changes. The
// phone and the server are each proved to do this.
pub spec fn is_counted(was: Race, spot: Spot, time: Moment, now: Race) -> Bool {
  identical(now, Race { ..was, handoffs: now.handoffs }) and every exchange: Size {
    if stands_at(was, spot, time) == exchange {
      now.handoffs.time_at(exchange) == time.round_down(1s)
    } else {
      now.handoffs.time_at(exchange) == was.handoffs.time_at(exchange)
    }
  }
}

// If a phone and the server have the same times, they still do once each has counted a report. So
// they do after any number of reports, and show the same board.
pub proof fn a_phone_shows_what_everyone_gets(
  phone: Race,
  server: Race,
  spot: Spot,
  time: Moment,
  phone_after: Race,
  server_after: Race,
) {
  require phone.differs_only_in_witnesses(server)
  require is_counted(phone, spot, time, phone_after)
    and is_counted(server, spot, time, server_after)
  require board_of(phone_after) returns _ and board_of(server_after) returns _

  claim phone_after.differs_only_in_witnesses(server_after)
  claim board_of(phone_after) == board_of(server_after)

  prove every at: Size {
    phone.handoffs.recorded.get(at)?.standing.time
      == server.handoffs.recorded.get(at)?.standing.time
  } by {
    prove phone.handoffs.time_at(at) == server.handoffs.time_at(at)
  }

  prove stands_at(phone, spot, time) == stands_at(server, spot, time)

  race_board.witnesses_change_no_board(phone_after, server_after)
}
