// The frame around one relay's screens.
import icons { Icon }
import router
import tab
import ../../share/refusals
import ./kept_boards { kept_board }
import ./layout { AccountMenu, Brand, Layout, Loading }
import ./refusal { is_turned_away, Refusal }
import ./report_lists { ReportNews }
import ./signal

pub view RelayLayout(id: Text, children: view()) at "/relays/{id}" in Layout {
  // This isn't awaited, or a weak signal would hold up a board that the phone already has.
  live own = kept_board(id)

  task live { await Server.follow_changes() }

  task keep_latest {
    restart on @own.latest

    if @own.latest is some(team_copy) { kept_boards.keep(id, team_copy) }
  }

  task erase_if_put_out {
    run while @own.failure?.code == refusals.not_on_team

    kept_boards.erase(id)
  }

  task stay_in_touch {
    run while tab.visible
    restart on tab.online

    await signal.keep_asking(() => await kept_boards.refresh(id))
  }

  if @own.failure is some(error) and (is_turned_away(error) or @own.kept is none) {
    <Refusal error={error}><ReportNews/></Refusal>
    return
  }
  if @own.kept is none { <Loading/> }

  team_copy = @own.kept?.team_copy else return

  <div class="shell">
    <header>
      <Brand/>
      <nav>
        <a href="/relays/{id}" aria-current={if is_open("") { "page" }}>
          <Icon name={icons.timer}/>"Board"
        </a>
        <a href="/relays/{id}/me" aria-current={if is_open("me") { "page" }}>
          <Icon name={icons.alarm_clock}/>"My legs"
        </a>
        <a href="/relays/{id}/team" aria-current={if is_open("team") { "page" }}>
          <Icon name={icons.users}/>"Team"
        </a>
        if team_copy.is_captain {
          <a href="/relays/{id}/course" aria-current={if is_open("course") { "page" }}>
            <Icon name={icons.route}/>"Course"
          </a>
          <a href="/relays/{id}/settings" aria-current={if is_open("settings") { "page" }}>
            <Icon name={icons.settings}/>"Settings"
          </a>
        }
      </nav>
      <AccountMenu name={team_copy.my_name}/>
    </header>
    <main class="flow"><ReportNews/>children()</main>
  </div>
}

fn is_open(screen: Str) -> Bool { (router.segments().get(2) else "") == screen }
