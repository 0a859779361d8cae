// The frame around one relay's screens.
import icons { Icon }
import router
import ../../src/boards
import ./layout { AccountMenu, Brand, Layout }

pub view RelayLayout(id: Text, children: view()) at "/relays/{id}" in Layout {
  live team_board = await Server.boards.for_team(id)

  task live { await Server.follow_changes() }

  <div class="shell">
    <header>
      <Brand/>
      <nav>
        <a href="/relays/{id}" aria-current={if is_open("") { "page" }}>
          <Icon name={icons.timer}/>"Board"
        </a>
        <a href="/relays/{id}/me" aria-current={if is_open("me") { "page" }}>
          <Icon name={icons.alarm_clock}/>"My legs"
        </a>
        <a href="/relays/{id}/team" aria-current={if is_open("team") { "page" }}>
          <Icon name={icons.users}/>"Team"
        </a>
        if @team_board.is_captain {
          <a href="/relays/{id}/course" aria-current={if is_open("course") { "page" }}>
            <Icon name={icons.route}/>"Course"
          </a>
          <a href="/relays/{id}/settings" aria-current={if is_open("settings") { "page" }}>
            <Icon name={icons.settings}/>"Settings"
          </a>
        }
      </nav>
      <AccountMenu name={@team_board.my_name}/>
    </header>
    <main class="flow">children()</main>
  </div>
}

fn is_open(screen: Str) -> Bool { (router.segments().get(2) else "") == screen }
