// The roster, and the links that bring in teammates and family.
import avatar { Avatar }
import calls
import icons { Icon }
import router
import widgets/dialog
import widgets/menus
import ../../src/team { Entry, Roster }
import ./relay_layout { RelayLayout }
import ./share_links { FamilyLink, InvitationLink }
import ./team_forms { NameForm, PaceForm }

view TeamScreen(id: Text) at "/relays/{id}/team" in RelayLayout {
  live roster = await Server.team.roster(id)

  <title>"Team"</title>
  <h1>"Team"</h1>
  <div class="with-side">
    <div class="stack">
      <ul class="list roster">
        for entry in @roster.entries { <EntryRow id={id} roster={@roster} entry={entry}/> }
      </ul>
      if @roster.is_captain {
        <form
          class="row"
          on.submit={
            await Server.team.add(id, form)
            form.reset()
          }
        >
          <div>
            <input name="name" aria-label="Runner's name" placeholder="Runner's name" required/>
          </div>
          <button class="primary">"Add runner"</button>
        </form>
      }
    </div>
    <div class="stack">
      if @roster.is_captain { <InvitationLink id={id}/> }
      <FamilyLink id={id} may_replace={@roster.is_captain}/>
    </div>
  </div>
}

type Editing = name | pace

view EntryRow(id: Str, roster: Roster, entry: Entry) {
  var editing: Editing? = none

  <li>
    <Avatar name={entry.name}/>
    <div>
      "{entry.name} "
      <small>
        if entry.pace is some(pace) { "Expects {pace}/{roster.unit.symbol}" } else { "No pace yet" }
      </small>
    </div>
    if entry.is_captain { <span class="badge primary">"Captain"</span> }
    if not entry.has_joined { <span class="badge">"Not joined"</span> }
    if roster.is_captain or entry.is_me {
      <EntryMenu id={id} entry={entry} by_captain={roster.is_captain} on.edit={@editing = value}/>
    }
    if @editing is some(editing) {
      <dialog.Dialog aria-label={entry.name} on.close={@editing = none}>
        <h2>{entry.name}</h2>
        match editing {
          :name => <NameForm id={id} entry={entry} on.save={@editing = none}/>
          :pace => <PaceForm id={id} entry={entry} unit={roster.unit} on.save={@editing = none}/>
        }
      </dialog.Dialog>
    }
  </li>
}

view EntryMenu(id: Str, entry: Entry, by_captain: Bool, on.edit: Editing) {
  live decision = calls.deciding_on(entry.seat)

  fn hand_over() {
    detail = "You'll stay on the team, but only they can change the course or correct a handoff."
    if await dialog.confirm("Make {entry.name} the captain?", detail, accept: "Hand over") {
      await Server.team.make_captain(id, @decision.seen)
    }
  }

  fn leave() {
    detail =
      "Your name and your legs stay on the board. You'll need the invitation link to come back."
    if await dialog.confirm("Leave this team?", detail, accept: "Leave", is_destructive: true) {
      await Server.team.unlink(id, @decision.seen)
      router.push("/")
    }
  }

  fn unlink() {
    detail = "Their name and their legs stay on the board. The invitation link will be replaced."
    if await dialog.confirm(
      "Take away {entry.name}'s access?",
      detail,
      accept: "Take it away",
      is_destructive: true,
    ) {
      await Server.team.unlink(id, @decision.seen)
    }
  }

  fn remove() {
    detail = if entry.has_joined { "The invitation link will be replaced too." } else { "" }
    if await dialog.confirm(
      "Remove {entry.name}?",
      detail,
      accept: "Remove",
      is_destructive: true,
    ) {
      await Server.team.remove(id, @decision.seen)
    }
  }

  <menus.Menu class="ghost icon" aria-label="Change {entry.name}">
    view label() { <Icon name={icons.ellipsis}/> }
    <menus.MenuItem on.click={on.edit(:pace)}>"Set pace"</menus.MenuItem>
    if by_captain {
      <menus.MenuItem on.click={on.edit(:name)}>"Rename"</menus.MenuItem>
    } else {
      <menus.MenuItem on.click={await leave()}>"Leave the team"</menus.MenuItem>
    }
    if by_captain and not entry.is_me {
      if entry.has_joined {
        <menus.MenuItem on.click={await hand_over()}>"Make captain"</menus.MenuItem>
        <menus.MenuItem on.click={await unlink()}>"Take away access"</menus.MenuItem>
      }
      <menus.MenuItem on.click={await remove()}>"Remove from team"</menus.MenuItem>
    }
  </menus.Menu>
}
