// Where the captain changes a relay's details, or deletes it.
import editing { Draft }
import router
import widgets/dialog
import widgets/toasts
import ../../src/relays
import ./details_fields { DetailsFields }
import ./relay_layout { RelayLayout }
import ./signal

view SettingsScreen(id: Text) at "/relays/{id}/settings" in RelayLayout {
  live details = await Server.relays.details_of(id)
  var draft = Draft.of(@details)

  fn delete() {
    detail = "Its legs and all of its times will be gone for everyone. This can't be undone."
    if await dialog.confirm(
      "Delete {@details.name}?",
      detail,
      accept: "Delete it",
      is_destructive: true,
    ) {
      await signal.check()
      await Server.relays.delete(id)
      router.push("/")
    }
  }

  <title>"Settings"</title>
  <h1>"Settings"</h1>
  <div class="with-side">
    <form
      class="card"
      edits={edit @draft}
      key={id}
      on.submit={
        await signal.check()
        await Server.relays.update(id, form)
        toasts.show("Settings saved", kind: :success)
      }
    >
      <DetailsFields details={edit @draft}/>
      if @draft.unit.value() != @details.unit {
        <p class="alert warning">
          "The distances and paces that have been entered won't be converted."
        </p>
      }
      <footer><button class="primary">"Save settings"</button></footer>
    </form>
    <div class="card stack">
      <h2>"Finished with it?"</h2>
      <p class="muted">"Deleting a relay also ends its invitation link and its family link."</p>
      <div><button class="danger" on.click={await delete()}>"Delete this relay"</button></div>
    </div>
  </div>
}
