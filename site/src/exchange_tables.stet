// The exchanges that are still to come, and the ones that have been passed.
import extra/data_table
import ../../share/board { Board, BoardLeg, Exchange }
import ../../share/team_board { TeamBoard }
import ./cells { column, Runner, TwoLines, whole_table }
import ./clock
import ./handoff_dialog { Opened }
import ./race_clocks { RaceClocks }
import ./reporting { ExchangeButton }
import ./wording

pub view UpcomingTable(board: Board, team: TeamBoard?, on.open: Opened) {
  live clocks = RaceClocks(board.zone)
  live rows = board.exchanges().filter(it => it.source is :projected)
  live columns = [
    column("exchange", "Where"),
    column("runner", "Who goes"),
    column("time", "Ready by"),
    column("rest", "Rest before it"),
  ] + button_column(team)
  live table = data_table.table(@rows, it => "{it.number}", @columns, whole_table)

  <data_table.Table
    table={@table}
    label="Exchanges to come"
    class="upcoming"
    empty="The race is run."
    cards={false}
  >
    view cell(exchange, field) {
      if field == "actions" and team is some(team_board) {
        <ExchangeButton team_board={team_board} exchange={exchange} on.open={on.open(value)}/>
      } else {
        <UpcomingCell
          board={board}
          clocks={@clocks}
          me={team?.my_name}
          exchange={exchange}
          field={field}
        />
      }
    }
  </data_table.Table>
}

view UpcomingCell(board: Board, clocks: RaceClocks, me: Text?, exchange: Exchange, field: Str) {
  match (field, board.legs.get(exchange.number)) {
    ("exchange", _) => <Where board={board} exchange={exchange}/>
    ("runner", some(leg)) => <Runner
      name={wording.runner(leg)}
      note={outgoing_note(board, leg)}
      me={me}
    />
    ("time", some(leg)) => <TwoLines
      main={wording.time(clocks, leg.ready_at, clock.now)}
      note="off at {clocks.show(exchange.time)}"
      class="clock-time"
    />
    ("time", none) => <TwoLines
      main={wording.time(clocks, exchange.time, clock.now)}
      class="clock-time"
      note="expected in"
    />
    ("rest", some(leg)) => if leg.rest is some(rest) { <TwoLines main={wording.span(rest)}/> }
    else => {}
  }
}

fn outgoing_note(board: Board, leg: BoardLeg) -> Text {
  "Leg {leg.number}, {wording.distance(leg.distance, board.unit)}"
}

// The latest comes first.
pub view PassedTable(board: Board, team: TeamBoard?, on.open: Opened) {
  live clocks = RaceClocks(board.zone)
  live rows = board.exchanges().filter(it => it.source is not :projected).reversed()
  live columns = [
    column("exchange", "Where"), column("runner", "Who came in"), column("time", "When"),
  ] + button_column(team)
  live table = data_table.table(@rows, it => "{it.number}", @columns, whole_table)

  <data_table.Table
    table={@table}
    label="Exchanges so far"
    empty="Nothing has been reported yet."
    cards={false}
  >
    view cell(exchange, field) {
      if field == "actions" and team is some(team_board) {
        <ExchangeButton team_board={team_board} exchange={exchange} on.open={on.open(value)}/>
      } else {
        <PassedCell board={board} clocks={@clocks} team={team} exchange={exchange} field={field}/>
      }
    }
  </data_table.Table>
}

view PassedCell(
  board: Board,
  clocks: RaceClocks,
  team: TeamBoard?,
  exchange: Exchange,
  field: Str,
) {
  time = wording.time(clocks, exchange.time, clock.now)

  match (field, board.legs.get(exchange.number - 1)) {
    ("exchange", _) => <Where board={board} exchange={exchange}/>
    ("runner", some(leg)) => <Runner
      name={wording.runner(leg)}
      note={incoming_note(board, leg)}
      me={team?.my_name}
    />
    ("time", _) if exchange.source is :missed => <TwoLines
      main="Not reported"
      note="about {time}"
      class="clock-time"
    />
    ("time", _) if team?.is_unsent(exchange.number) == true => <TwoLines
      main={time}
      note="Not yet sent"
      class="clock-time"
    />
    ("time", _) => <TwoLines main={time}/>
    else => {}
  }
}

fn incoming_note(board: Board, leg: BoardLeg) -> Text {
  pace = leg.measured_pace.map(it => " at {wording.pace(it, board.unit)}") else ", not measured"
  "{wording.distance(leg.distance, board.unit)}{pace}"
}

view Where(board: Board, exchange: Exchange) {
  <div class="row">
    <TwoLines
      main={wording.exchange(board, exchange.number)}
      note={exchange.place}
      class="exchange-name"
    />
    if exchange.is_overdue(clock.now) { <span class="badge warning">"Overdue"</span> }
  </div>
}

fn button_column(team: TeamBoard?) -> List<data_table.Column> {
  if team is none {
    []
  } else {
    [data_table.Column { ..data_table.actions_column("Report"), width: none }]
  }
}
