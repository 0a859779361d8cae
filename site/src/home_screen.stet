// The relays that someone is in, and the screen where they set up another.
import editing { Draft }
import icons { Icon }
import locale
import router
import ../../share/race { Plan }
import ../../share/team_board { TeamCopy }
import ../../src/account
import ../../src/relays { Details, ListedRelay }
import ./details_fields { DetailsFields }
import ./kept_boards
import ./kept_reports
import ./layout { AccountFrame, AccountLayout, Layout, Loading }
import ./refusal { is_turned_away, Refusal }
import ./report_lists { UnsentReports }
import ./signal
import ./warnings { NoSignal }
import ./wording

// Nothing is awaited, so that with no signal this still leads to the boards that the phone has.
view Home() at "/" in Layout {
  live mine = Server.relays.mine()
  live name = Server.account.my_name()
  live kept = kept_boards.all.map((id, board) => listed(id, board.team_copy))
  live relays = @mine else @kept.sorted_by(relay => relay.starts_at).reversed()
  live has_nothing = @mine is none and @kept.is_empty()

  // The list may be older than a board that another tab has just kept, so this asks about each.
  task erase_those_that_have_gone {
    run while @mine is some(mine) and not kept_boards.is_loading

    on_phone = kept_boards.all.keys()
      + kept_reports.listed.filter(it => it.is_unsent()).map(it => it.relay_id)
    for id in Set.of(on_phone) {
      if not mine.any(relay => relay.id == id) {
        await kept_boards.refresh(id) catch _ {}
      }
    }
  }

  if @mine.failure is some(error) and is_turned_away(error) {
    <Refusal error={error}/>
    return
  }
  if @has_nothing and @mine.failure is none {
    <Loading/>
    return
  }

  <AccountFrame name={@name else kept_boards.all.values().first()?.team_copy.my_name else ""}>
    <title>"Your relays"</title>
    <header>
      <h1>"Your relays"</h1>
      <a class="button primary" href="/new"><Icon name={icons.plus}/>"Set up a relay"</a>
    </header>
    if @mine is none and @mine.failure is not none {
      <NoSignal>
        "The server can't be reached, so this lists only the boards kept on this phone."
      </NoSignal>
    } else if @relays.is_empty() {
      <div class="empty">
        <Icon name={icons.route}/>
        <h2>"No relays yet"</h2>
        <p>
          "If you're the captain, set one up. If you're running, ask your captain for the invitation link."
        </p>
      </div>
    }
    <div class="stack">
      for relay in @relays { <RelayCard relay={relay}/> }
    </div>
    <UnsentReports reports={kept_reports.listed}/>
  </AccountFrame>
}

fn listed(id: Str, team_copy: TeamCopy) -> ListedRelay {
  Plan { name, starts_at, zone, .. } = team_copy.race.plan
  ListedRelay { id, name, starts_at, zone, is_captain: team_copy.is_captain }
}

view RelayCard(relay: ListedRelay) {
  <a class="card row relay-card" href="/relays/{relay.id}">
    <div>
      <h2>{relay.name}</h2>
      <time class="muted">{wording.full_time(relay.zone, relay.starts_at)}</time>
    </div>
    if relay.is_captain { <span class="badge primary end">"Captain"</span> }
  </a>
}

view NewRelay() at "/new" in AccountLayout {
  var draft = Draft<Details>.blank().preset((edit new) => new.zone.set(locale.zone_name()))

  <title>"Set up a relay"</title>
  <hgroup>
    <h1>"Set up a relay"</h1>
    <p>"You'll be its captain. The legs and the runners come next."</p>
  </hgroup>
  <form
    class="card"
    edits={edit @draft}
    key={1}
    on.submit={
      await signal.check()
      id = await Server.relays.create(form)
      router.push("/relays/{id}/course")
    }
  >
    <DetailsFields details={edit @draft}/>
    <footer><button class="primary">"Create relay"</button></footer>
  </form>
}
