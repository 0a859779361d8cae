// The board, as the team sees it and as their visitors do.
import icons { Icon }
import locale
import ../../share/board { Board, total_distance }
import ../../share/team_board { TeamBoard }
import ../../src/boards
import ./handoff_dialog { HandoffDialog, Opened }
import ./kept_boards { kept_board }
import ./layout { Brand, Layout }
import ./my_legs_screen { MyNextLeg }
import ./relay_layout { RelayLayout }
import ./reporting { Disputes, ExchangeButton, NextHandoffButton }
import ./schedule { Schedule }
import ./scoreboard { Scoreboard }
import ./warnings { Warnings }
import ./wording

view TeamBoardScreen(id: Text) at "/relays/{id}" in RelayLayout {
  live own = kept_board(id)
  live shown = @own.kept.map(kept => TeamBoard(kept.team_copy))
  var opened: Opened? = none

  team_board = @shown else return
  board = team_board.board

  <Heading board={board}/>
  if board.legs.is_empty() {
    <NoLegs>
      if team_board.is_captain {
        <a class="button primary" href="/relays/{id}/course">"List the legs"</a>
      }
    </NoLegs>
  } else {
    <Scoreboard board={board}>
      <NextHandoffButton team_board={team_board} on.open={@opened = value}/>
    </Scoreboard>
    <MyNextLeg id={id} board={board} my_name={team_board.my_name}/>
    <Warnings board={board}/>
    if kept_boards.cant_store {
      <p class="alert warning">
        "This phone can't store the board, so it won't open with no signal."
      </p>
    }
    if team_board.is_captain {
      <Disputes team_board={team_board} on.open={@opened = value}/>
    }
    <Schedule board={board} team={team_board} on.open={@opened = value}/>
  }
  if @opened is some(opened) {
    <HandoffDialog id={id} team_board={team_board} opened={opened} on.close={@opened = none}/>
  }
}

view FamilyScreen(code: Text) at "/follow/{code}" in Layout {
  live board = await Server.boards.for_family(code)

  task live { await Server.follow_changes() }

  <div class="shell">
    <header><Brand/></header>
    <main class="flow">
      <Heading board={@board}/>
      if @board.legs.is_empty() {
        <NoLegs/>
      } else {
        <Scoreboard board={@board}/>
        <Warnings board={@board}/>
        <Schedule board={@board}/>
      }
    </main>
  </div>
}

view Heading(board: Board) {
  live facts: List<Text> = [
    locale.moment_date(board.planned_start, zone: wording.shown_zone(board.zone)),
    board.legs.size.with_noun("leg", "legs"),
    wording.distance(total_distance(board.legs), board.unit),
    wording.zone(board.zone),
  ]

  <title>{board.name}</title>
  <hgroup><h1>{board.name}</h1><p>{@facts.join(" · ")}</p></hgroup>
}

view NoLegs(children: view()) {
  <div class="empty">
    <Icon name={icons.route}/>
    <h2>"No legs yet"</h2>
    <p>"The times will appear here once the captain has listed the course."</p>
    children()
  </div>
}
