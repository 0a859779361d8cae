// The board, as the team sees it and as their visitors do.
import icons { Icon }
import locale
import tab
import ../../share/board { Board, total_distance }
import ../../src/boards
import ./handoff_dialog { HandoffDialog, Opened }
import ./kept_boards { kept_board }
import ./kept_reports
import ./layout { Brand, Layout }
import ./my_legs_screen { MyNextLeg }
import ./race_clocks { RaceClocks }
import ./relay_layout { RelayLayout }
import ./report_lists { RestsOnUnsent, UnsentReports }
import ./reporting { Disputes, ExchangeButton, NextHandoffButton }
import ./schedule { Schedule }
import ./scoreboard { Scoreboard }
import ./signal
import ./warnings { LastHeard, Warnings }
import ./wording

view TeamBoardScreen(id: Text) at "/relays/{id}" in RelayLayout {
  live own = kept_board(id)
  live reports = kept_reports.listed.filter(it => it.relay_id == id)
  var opened: Opened? = none

  team_board = @own.shown else return
  board = team_board.board
  heard_at = @own.kept?.heard_at else return

  <Heading board={board}/>
  if board.legs.is_empty() {
    <LastHeard board={board} heard_at={heard_at}/>
    <UnsentReports reports={@reports} team_board={team_board}/>
    <NoLegs>
      if team_board.is_captain {
        <a class="button primary" href="/relays/{id}/course">"List the legs"</a>
      }
    </NoLegs>
  } else {
    <Scoreboard board={board}>
      <NextHandoffButton team_board={team_board} on.open={@opened = value}/>
    </Scoreboard>
    <MyNextLeg id={id} board={board} my_name={team_board.my_name}/>
    <LastHeard board={board} heard_at={heard_at}/>
    <RestsOnUnsent team_board={team_board}/>
    <UnsentReports reports={@reports} team_board={team_board}/>
    <Warnings board={board} heard_at={heard_at}/>
    if kept_boards.cant_store {
      <p class="alert warning">
        "This phone can't store the board, so it won't open with no signal."
      </p>
    }
    if team_board.is_captain {
      <Disputes team_board={team_board} on.open={@opened = value}/>
    }
    <Schedule board={board} team={team_board} on.open={@opened = value}/>
  }
  if @opened is some(opened) {
    <HandoffDialog id={id} team_board={team_board} opened={opened} on.close={@opened = none}/>
  }
}

// This outlasts the screen, since Back shows its last board without asking the server first.
var family_heard_at = Clock.now()

view FamilyScreen(code: Text) at "/follow/{code}" in Layout {
  live board = await Server.boards.for_family(code)

  task live { await Server.follow_changes() }

  fn ask() {
    if await Server.boards.for_family(code) != @board { Server.refresh() }
    @family_heard_at = Clock.now()
  }

  task stay_in_touch {
    run while tab.visible
    restart on tab.online

    await signal.keep_asking(() => await ask())
  }

  <div class="shell">
    <header><Brand/></header>
    <main class="flow">
      <Heading board={@board}/>
      if @board.legs.is_empty() {
        <NoLegs/>
      } else {
        <Scoreboard board={@board}/>
        <LastHeard board={@board} heard_at={@family_heard_at}/>
        <Warnings board={@board} heard_at={@family_heard_at}/>
        <Schedule board={@board}/>
      }
    </main>
  </div>
}

view Heading(board: Board) {
  live facts: List<Text> = [
    locale.date(RaceClocks(board.zone).day(board.planned_start)),
    board.legs.size.with_noun("leg", "legs"),
    wording.distance(total_distance(board.legs), board.unit),
    wording.zone(board.zone),
  ]

  <title>{board.name}</title>
  <hgroup><h1>{board.name}</h1><p>{@facts.join(" · ")}</p></hgroup>
}

view NoLegs(children: view()) {
  <div class="empty">
    <Icon name={icons.route}/>
    <h2>"No legs yet"</h2>
    <p>"The times will appear here once the captain has listed the course."</p>
    children()
  </div>
}
