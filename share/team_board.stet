// The board as a teammate sees it, and the copy of a relay that it's made from.
import ./board { Board, Exchange }
import ./board_claims
import ./handoffs { Handoff, Report }
import ./own_reports { OwnReport }
import ./race { Race, Spot }
import ./race_board { board_of }

// What a teammate is sent. The other fields are about them.
pub data TeamCopy { race: Race, account_key: Text, my_id: Text, my_name: Text, is_captain: Bool }

pub data Sighting { time: Moment, name: Text }

// All that has been reported at one exchange.
pub data Record { standing: Sighting, is_corrected: Bool, later: List<Sighting> }

pub fn Sighting.new(report: Report) -> Sighting {
  Sighting { time: report.time, name: report.name }
}

pub fn Record.new(handoff: Handoff) -> Record {
  Record {
    standing: Sighting(handoff.standing),
    is_corrected: handoff.is_corrected,
    later: handoff.later.map(it => Sighting(it)),
  }
}

// What a teammate needs in order to report at an exchange, and what the server has there.
// `unsent_id` is the phone's own report, if the board's time there is from one that's waiting.
pub data ExchangeLog { spot: Spot, record: Record?, unsent_id: Text? = none }

// `logs` has an item for each exchange, in order.
pub data TeamBoard {
  board: Board,
  logs: List<ExchangeLog>,
  account_key: Text,
  my_name: Text,
  is_captain: Bool,
}

pub fn TeamBoard.new(kept: TeamCopy) -> TeamBoard {
  claim board_claims.is_board_of(kept.race, result.board)

  TeamBoard {
    board: board_of(kept.race),
    logs: List.filled_by(kept.race.legs.size + 1, exchange => log_at(kept.race, exchange)),
    account_key: kept.account_key,
    my_name: kept.my_name,
    is_captain: kept.is_captain,
  }
}

// The board as it would be had the server taken these reports, in this order.
pub fn TeamBoard.counting(kept: TeamCopy, reports: [OwnReport]) -> TeamBoard {
  claim if reports.is_empty() { board_claims.is_board_of(kept.race, result.board) }

  var race = copy kept.race
  var logs = List.filled_by(race.legs.size + 1, exchange => log_at(kept.race, exchange))
  for own in reports {
    report = Report { time: own.time, teammate_id: kept.my_id, name: kept.my_name }
    exchange = own_reports.count(edit race, own.spot, report) else continue
    if not own.has_arrived { logs[exchange].unsent_id = own.id }
  }

  TeamBoard { ..TeamBoard(TeamCopy { ..kept, race }), logs }
}

// This is none if the spot is no longer on the course.
pub fn TeamBoard.exchange_at(self, spot: Spot) -> Exchange? {
  @board.exchanges().get(try @logs.find_where(log => log.spot == spot))
}

pub fn TeamBoard.is_unsent(self, exchange: Int) -> Bool {
  @logs.get(exchange)?.unsent_id is not none
}

fn log_at(race: Race, exchange: Size) -> ExchangeLog {
  handoff: read Handoff? = race.handoffs.recorded.get(exchange)
  ExchangeLog {
    spot: if exchange == 0 { :start } else { :end_of(race.legs[exchange - 1].id) },
    record: handoff.map(it => Record(it)),
  }
}
