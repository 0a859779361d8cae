// The buttons on the team's board that open the handoff dialog.
import icons { Icon }
import ../../share/board { Exchange }
import ../../share/exchanges
import ../../share/team_board { TeamBoard }
import ./clock
import ./handoff_dialog { Opened }
import ./wording

pub view NextHandoffButton(team_board: TeamBoard, on.open: Opened) {
  board = team_board.board
  next = board.next_exchange() else return

  if clock.now < exchanges.earliest_time(board.planned_start) { return }

  // Otherwise a second witness, reaching for this button, would record the following exchange.
  if board.legs.get(next.number - 1) is some(leg) and leg.percent_run(clock.now) < 25 {
    <p class="just-recorded">
      <Icon name={icons.check}/>
      <span>
        "Recorded: {wording.handoff(board, leg.from.number)}"
        if team_board.is_unsent(leg.from.number) { " " <span class="aside">"(not yet sent)"</span> }
      </span>
    </p>
  } else {
    <RecordButton
      team_board={team_board}
      number={next.number}
      class="primary"
      on.open={on.open(value)}
    />
  }

  // An old board leaves the first button on an exchange that the team has long passed.
  if board.nearest_exchange(clock.now) is some(nearest) and nearest.number > next.number {
    <div class="nearest">
      <p class="muted">"Or, if you're at {wording.place(board, nearest)}:"</p>
      <RecordButton team_board={team_board} number={nearest.number} on.open={on.open(value)}/>
    </div>
  }
}

view RecordButton(team_board: TeamBoard, number: Int, on.open: Opened, ...button) {
  log = team_board.logs.get(number) else return

  <button class="record" on.click={on.open(Opened { spot: log.spot, purpose: :report })} ...>
    <Icon name={icons.timer}/>"Record: {wording.handoff(team_board.board, number)}"
  </button>
}

pub view ExchangeButton(team_board: TeamBoard, exchange: Exchange, on.open: Opened) {
  log = team_board.logs.get(exchange.number) else return
  name = exchanges.name_of(exchange.number, team_board.board.legs.size)

  if team_board.is_captain and log.record is not none {
    <button
      class="ghost small"
      aria-label="Correct {name}"
      on.click={on.open(Opened { spot: log.spot, purpose: :correct })}
    >
      <Icon name={icons.pencil}/><span class="wide-only">"Correct"</span>
    </button>
  } else if clock.now >= exchanges.earliest_time(team_board.board.planned_start) {
    <button
      class="ghost small"
      aria-label="Report {name}"
      on.click={on.open(Opened { spot: log.spot, purpose: :report })}
    >
      <Icon name={icons.timer}/><span class="wide-only">"Report"</span>
    </button>
  }
}

// Asks the captain about reports that differ by more than two watches would.
pub view Disputes(team_board: TeamBoard, on.open: Opened) {
  board = team_board.board

  for number, log in team_board.logs key number {
    record = log.record else continue
    other =
      record.later.first_where(it => (it.time - record.standing.time).abs() > 1m) else continue
    name = exchanges.name_of(number, board.legs.size)
    <div class="alert primary dispute">
      <Icon name={icons.scale}/>
      <p>
        <strong>"Reports of {name} differ. "</strong>
        "{wording.sighting(board.zone, record.standing)} stands over {wording.sighting(board.zone, other)}. "
        <button
          class="link"
          aria-label="Settle {name}"
          on.click={on.open(Opened { spot: log.spot, purpose: :correct })}
        >
          "Settle"
        </button>
      </p>
    </div>
  }
}
