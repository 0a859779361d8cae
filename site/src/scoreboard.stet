// The top of the board, which says who is up next and how far the team has got.
import ../../share/board { Board, BoardLeg, Exchange, total_distance }
import ./clock
import ./race_clocks { RaceClocks }
import ./wording

pub view Scoreboard(board: Board, children: view()) {
  live clocks = RaceClocks(board.zone)

  first = board.legs.first() else return
  last = board.legs.last() else return

  <Panel>
    view headline() {
      if board.legs.first_where(leg => leg.stage() is :to_come) is some(leg) {
        <NextUp board={board} clocks={@clocks} leg={leg}/>
      } else if last.stage() is :under_way {
        <LastLeg board={board} clocks={@clocks} leg={last}/>
      } else {
        <Finished clocks={@clocks} start={first.from} finish={last.to}/>
      }
    }
    children()
    <Progress board={board} clocks={@clocks} finish={last.to}/>
  </Panel>
}

pub view Panel(headline: view(), children: view()) {
  <div class="dark scoreboard">
    <div class="headline">headline()</div>
    children()
  </div>
}

view NextUp(board: Board, clocks: RaceClocks, leg: BoardLeg) {
  distance = wording.distance(leg.distance, board.unit)
  leaves = wording.time(clocks, leg.from.time, clock.now)

  <Figure
    label="Next runner up"
    value={wording.runner(leg)}
    note="Leg {leg.number}, {distance} from {wording.place(board, leg.from)}"
  />
  <Figure
    label="Ready by"
    value={wording.time(clocks, leg.ready_at, clock.now)}
    note="{wording.countdown(leg.ready_at, clock.now)} · off at {leaves}"
  />
}

view LastLeg(board: Board, clocks: RaceClocks, leg: BoardLeg) {
  <Figure
    label="Last leg"
    value={wording.runner(leg)}
    note="Running to {wording.place(board, leg.to)}"
  />
  <Figure
    label="Expected at"
    value={wording.time(clocks, leg.to.time, clock.now)}
    note="Be there to cheer"
  />
}

view Finished(clocks: RaceClocks, start: Exchange, finish: Exchange) {
  <Figure
    label="Finished"
    value={wording.time(clocks, finish.time, clock.now)}
    note={finish.place}
  />
  <Figure
    label="Total time"
    value={wording.span(finish.time - start.time)}
    note={if start.source is :recorded { "Well run, everyone" } else { "From an estimated start" }}
  />
}

pub view Figure(label: Str, value: Str, note: Str) {
  <dl><dt>{label}</dt><dd class="value">{value}</dd><dd class="muted">{note}</dd></dl>
}

view Progress(board: Board, clocks: RaceClocks, finish: Exchange) {
  live finished = board.legs.filter(leg => leg.stage() is :finished)

  <div class="progress">
    <div class="strip" role="img" aria-label="{@finished.size} of {board.legs.size} legs run">
      for leg in board.legs {
        <span
          class={leg.stage().name}
          class.missed={leg.to.source is :missed}
          style.flex-grow={leg.distance.units}
        >
          <span style.width="{leg.percent_run(clock.now)}%"></span>
        </span>
      }
    </div>
    <div class="captions">
      if board.legs.first_where(leg => leg.stage() is :under_way) is some(leg) {
        <p>
          <b>{wording.runner(leg)}</b>
          " set off on leg {leg.number} at {wording.time(clocks, leg.from.time, clock.now)}"
        </p>
      }
      <p><b>{wording.distance(total_distance(@finished), board.unit)}</b>" done"</p>
      if finish.source is :projected {
        <p>"Projected finish "<b>{wording.time(clocks, finish.time, clock.now)}</b></p>
      }
    </div>
  </div>
}
