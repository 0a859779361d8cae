// How a phone counts its own reports on its copy of a relay, until the server's copy has them.
import ./exchanges
import ./handoffs { Report }
import ./race { Race, Spot }

pub data OwnReport { id: Text, spot: Spot, time: Moment, has_arrived: Bool }

// Returns the exchange if the report stands there. Otherwise it changes nothing.
pub fn count(edit race: Race, spot: Spot, report: Report) -> Size? {
  exchange = try race.exchange_at(spot)
  if race.handoffs.recorded.has(exchange) { return none }
  if report.time < exchanges.earliest_time(race.plan.starts_at) { return none }
  race.handoffs.report(exchange, Report { ..report, time: report.time.round_down(1s) }) catch _ {
    return none
  }

  exchange
}
