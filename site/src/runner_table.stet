// Each runner's pace, and how long they can rest, with whoever is needed soonest first.
import fields
import extra/data_table
import ../../share/board { Board, BoardLeg }
import ./cells { column, Runner, TwoLines, whole_table }
import ./clock
import ./race_clocks { RaceClocks }
import ./wording

data RunnerRow { name: Text }

RunnerRow is fields.Fields

fn runner_rows(board: Board) -> List<RunnerRow> {
  soonest_first = board.legs.sorted_by(leg => leg.stage() is :finished)
  var rows = List<RunnerRow>()
  for name in Set.of(soonest_first.filter_map(leg => leg.runner)) { rows.push(RunnerRow { name }) }
  rows
}

pub view RunnerTable(board: Board, me: Text?) {
  live clocks = RaceClocks(board.zone)
  live rows = runner_rows(board)
  live columns = [column("runner", "Runner"), column("pace", "Pace"), column("next", "Ready by")]
  live table = data_table.table(@rows, row => row.name, @columns, whole_table)

  <data_table.Table table={@table} label="Runners" empty="No leg has a runner yet." cards={false}>
    view cell(row, field) {
      legs = board.legs_of(row.name)
      match field {
        "runner" => <Runner name={row.name} note={progress(legs)} me={me}/>
        "pace" => if legs.first() is some(leg) {
          <TwoLines main={wording.pace(leg.pace.per_unit, board.unit)} note={leg.pace.source.name}/>
        }
        else => if board.next_leg_of(row.name) is some(leg) {
          <TwoLines
            main={wording.time(@clocks, leg.ready_at, clock.now)}
            note="Leg {leg.number} · {wording.countdown(leg.ready_at, clock.now)}"
          />
        } else {
          <TwoLines main="No more legs"/>
        }
      }
    }
  </data_table.Table>
}

fn progress(legs: [BoardLeg]) -> Text {
  if legs.first_where(leg => leg.stage() is :under_way) is some(current) {
    return "Running leg {current.number}"
  }

  "{legs.count(leg => leg.stage() is :finished)} of {legs.size} done"
}
