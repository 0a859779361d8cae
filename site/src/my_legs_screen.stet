// One runner's own race: when to be ready, the rest that leaves, and their pace.
import icons { Icon }
import widgets/toasts
import ../../share/board { Board, BoardLeg }
import ../../share/team_board { TeamBoard }
import ../../src/team
import ./clock
import ./kept_boards { kept_board }
import ./race_clocks { RaceClocks }
import ./relay_layout { RelayLayout }
import ./report_lists { RestsOnUnsent }
import ./scoreboard { Figure, Panel }
import ./team_forms { PaceForm }
import ./warnings { LastHeard }
import ./wording

view MyLegsScreen(id: Text) at "/relays/{id}/me" in RelayLayout {
  live own = kept_board(id)
  live roster = Server.team.roster(id)

  team_board = @own.shown else return
  board = team_board.board
  clocks = RaceClocks(board.zone)
  legs = board.legs_of(team_board.my_name)

  <title>"My legs"</title>
  <h1>"My legs"</h1>
  if board.next_leg_of(team_board.my_name) is some(leg) {
    <Panel>
      view headline() {
        <Figure
          label="Be ready by"
          value={wording.time(clocks, leg.ready_at, clock.now)}
          note="At {wording.place(board, leg.from)}"
        />
        <Figure
          label="Rest left"
          value={wording.span(leg.rest_left(clock.now))}
          note="Before leg {leg.number}"
        />
      }
    </Panel>
  }
  if @own.kept is some(kept) { <LastHeard board={board} heard_at={kept.heard_at}/> }
  <RestsOnUnsent team_board={team_board}/>
  <div class="with-side">
    <div class="stack">
      if legs.is_empty() {
        <p class="empty">
          "You have no legs to run. You can still report handoffs from the board."
        </p>
      }
      for leg in legs {
        if leg.rest is some(rest) {
          <p class="rest"><Icon name={icons.moon}/>"{wording.span(rest)} of rest"</p>
        }
        <LegCard team_board={team_board} clocks={clocks} leg={leg}/>
      }
    </div>
    <div class.urgent={legs.first()?.pace.source == :assumed}>
      <div class="card stack">
        <h2>"Your pace"</h2>
        if legs.first() is some(leg) { <p class="muted">{pace_note(board, leg)}</p> }
        if @roster?.entries.first_where(entry => entry.is_me) is some(entry) {
          <PaceForm
            key={entry.id}
            id={id}
            entry={entry}
            unit={board.unit}
            on.save={toasts.show("Pace saved", kind: :success)}
          />
        } else if @roster.failure is not none {
          <p>"Changing it needs a signal."</p>
        }
      </div>
    </div>
  </div>
}

fn pace_note(board: Board, leg: BoardLeg) -> Text {
  pace = wording.pace(leg.pace.per_unit, board.unit)
  match leg.pace.source {
    :actual => "You've been running {pace}, so the board now goes by that."
    :expected => "The board goes by {pace} until one of your legs has been measured."
    :assumed => "The board is guessing {pace}. Everyone after you depends on a better number."
  }
}

view LegCard(team_board: TeamBoard, clocks: RaceClocks, leg: BoardLeg) {
  board = team_board.board

  <div class="card stack my-leg">
    <div class="row">
      <hgroup>
        <h2>"Leg {leg.number} · {wording.distance(leg.distance, board.unit)}"</h2>
        <p>"From {wording.place(board, leg.from)} to {wording.place(board, leg.to)}"</p>
      </hgroup>
      match leg.stage() {
        :finished => <span class="badge success end">"Done"</span>
        :under_way => <span class="badge primary end">"Running"</span>
        :to_come => {}
      }
    </div>
    <dl>
      if leg.stage() is :to_come {
        <Fact label="Ready by" value={wording.time(clocks, leg.ready_at, clock.now)}/>
      }
      for (label, end) in [("Off", leg.from), ("In", leg.to)] key label {
        word = if end.source is :recorded { "at" } else { "about" }
        <Fact
          label="{label} {word}"
          value={wording.time(clocks, end.time, clock.now)}
          is_unsent={team_board.is_unsent(end.number)}
        />
      }
      if leg.stage() is :finished {
        <Fact
          label="Pace"
          value={leg.measured_pace.map(it => wording.pace(it, board.unit)) else "Not measured"}
        />
      }
    </dl>
  </div>
}

view Fact(label: Str, value: Str, is_unsent: Bool = false) {
  <div>
    <dt>{label}</dt>
    <dd>
      {value}
      if is_unsent { " " <span class="badge">"Not yet sent"</span> }
    </dd>
  </div>
}

// The line on the team's board that's about its reader.
pub view MyNextLeg(id: Str, board: Board, my_name: Str) {
  live clocks = RaceClocks(board.zone)

  leg = board.next_leg_of(my_name) else return

  <a class="card my-next-leg" href="/relays/{id}/me">
    <Icon name={icons.alarm_clock}/>
    <span>
      <strong>
        "Be ready by {wording.time(@clocks, leg.ready_at, clock.now)} for your leg {leg.number}. "
      </strong>
      "That leaves {wording.span(leg.rest_left(clock.now))} of rest."
      if leg.pace.source is :assumed { " " <u>"Enter your pace"</u> }
    </span>
    <Icon name={icons.chevron_right}/>
  </a>
}
