// What the captain's invitation link opens.
import avatar { Avatar }
import router
import ../../src/account
import ../../src/invitations { Newcomer }
import ./layout { AccountLayout, Field }
import ./signal

view JoinScreen(code: Text) at "/join/{code}" in AccountLayout {
  live invitation = await Server.invitations.show(code)
  live my_name = await Server.account.my_name()

  fn join(newcomer: Newcomer) {
    await signal.check()
    id = await Server.invitations.accept(code, newcomer)
    router.replace("/relays/{id}/me")
  }

  fn join_unlisted(name: account.UserName) { await join(:unlisted(name)) }

  <title>"Join {@invitation.relay_name}"</title>
  <h1>"Join {@invitation.relay_name}"</h1>
  if @invitation.joined_id is some(id) {
    <p>"You're on this team. " <a href="/relays/{id}">"Go to the board"</a></p>
    return
  }
  if not @invitation.open_places.is_empty() {
    <p class="muted">"Your captain has listed these people. Which one are you?"</p>
    <div class="open-places">
      for place in @invitation.open_places {
        <button aria-label="I'm {place.name}" on.click={await join(:listed(place.id))}>
          <Avatar name={place.name}/>{place.name}
        </button>
      }
    </div>
  }

  // allow(unchecked-edit): the name is only a suggestion for a new entry.
  <form class="card" on.submit={await join_unlisted(form)}>
    <h2>"Not listed? Add yourself"</h2>
    <Field label="Your name on the board" name="name" value={@my_name} required/>
    <footer><button>"Join the team"</button></footer>
  </form>
}
