// The relays that someone is in, and the screen where they set up another.
import editing { Draft }
import icons { Icon }
import locale
import router
import ../../src/relays { Details, ListedRelay }
import ./details_fields { DetailsFields }
import ./layout { AccountLayout }

view Home() at "/" in AccountLayout {
  live mine = await Server.relays.mine()

  <title>"Your relays"</title>
  <header>
    <h1>"Your relays"</h1>
    <a class="button primary" href="/new"><Icon name={icons.plus}/>"Set up a relay"</a>
  </header>
  if @mine.is_empty() {
    <div class="empty">
      <Icon name={icons.route}/>
      <h2>"No relays yet"</h2>
      <p>
        "If you're the captain, set one up. If you're running, ask your captain for the invitation link."
      </p>
    </div>
  }
  <div class="stack">
    for relay in @mine { <RelayCard relay={relay}/> }
  </div>
}

view RelayCard(relay: ListedRelay) {
  <a class="card row relay-card" href="/relays/{relay.id}">
    <div>
      <h2>{relay.name}</h2>
      <time class="muted">{locale.date_time(relay.starts_at, :full, zone: relay.zone)}</time>
    </div>
    if relay.is_captain { <span class="badge primary end">"Captain"</span> }
  </a>
}

view NewRelay() at "/new" in AccountLayout {
  var draft = Draft<Details>.blank().preset((edit new) => new.zone.set(locale.zone_name()))

  <title>"Set up a relay"</title>
  <hgroup>
    <h1>"Set up a relay"</h1>
    <p>"You'll be its captain. The legs and the runners come next."</p>
  </hgroup>
  <form
    class="card"
    edits={edit @draft}
    key={1}
    on.submit={
      id = await Server.relays.create(form)
      router.push("/relays/{id}/course")
    }
  >
    <DetailsFields details={edit @draft}/>
    <footer><button class="primary">"Create relay"</button></footer>
  </form>
}
