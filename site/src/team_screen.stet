// The roster, and the links that bring in teammates and family.
import avatar { Avatar }
import calls
import icons { Icon }
import router
import widgets/dialog
import widgets/menus
import ../../src/team { Entry, Roster }
import ./relay_layout { RelayLayout }
import ./share_links { FamilyLink, InvitationLink }
import ./signal
import ./team_forms { NameForm, PaceForm }

view TeamScreen(id: Text) at "/relays/{id}/team" in RelayLayout {
  live roster = await Server.team.roster(id)

  <title>"Team"</title>
  <h1>"Team"</h1>
  <div class="with-side">
    <div class="stack">
      <ul class="list roster">
        for entry in @roster.entries { <EntryRow id={id} roster={@roster} entry={entry}/> }
      </ul>
      if @roster.is_captain {
        <form
          class="row"
          on.submit={
            await signal.check()
            await Server.team.add(id, form)
            form.reset()
          }
        >
          <div>
            <input name="name" aria-label="Runner's name" placeholder="Runner's name" required/>
          </div>
          <button class="primary">"Add runner"</button>
        </form>
      }
    </div>
    <div class="stack">
      if @roster.is_captain { <InvitationLink id={id}/> }
      <FamilyLink id={id} may_replace={@roster.is_captain}/>
    </div>
  </div>
}

type Editing = name | pace

view EntryRow(id: Str, roster: Roster, entry: Entry) {
  var editing: Editing? = none

  <li>
    <Avatar name={entry.name}/>
    <div>
      "{entry.name} "
      <small>
        if entry.pace is some(pace) { "Expects {pace}/{roster.unit.symbol}" } else { "No pace yet" }
      </small>
    </div>
    if entry.is_captain { <span class="badge primary">"Captain"</span> }
    if not entry.has_joined { <span class="badge">"Not joined"</span> }
    if roster.is_captain or entry.is_me {
      <EntryMenu id={id} entry={entry} by_captain={roster.is_captain} on.edit={@editing = value}/>
    }
    if @editing is some(editing) {
      <dialog.Dialog aria-label={entry.name} on.close={@editing = none}>
        <h2>{entry.name}</h2>
        match editing {
          :name => <NameForm id={id} entry={entry} on.save={@editing = none}/>
          :pace => <PaceForm id={id} entry={entry} unit={roster.unit} on.save={@editing = none}/>
        }
      </dialog.Dialog>
    }
  </li>
}

view EntryMenu(id: Str, entry: Entry, by_captain: Bool, on.edit: Editing) {
  live decision = calls.deciding_on(entry.seat)
  var confirming: WayOut? = none

  fn hand_over() {
    detail = "You'll stay on the team, but only they can change the course or correct a handoff."
    if await dialog.confirm("Make {entry.name} the captain?", detail, accept: "Hand over") {
      await signal.check()
      await Server.team.make_captain(id, @decision.seen)
    }
  }

  fn leave() {
    detail =
      "Your name and your legs stay on the board. You'll need the invitation link to come back."
    if await dialog.confirm("Leave this team?", detail, accept: "Leave", is_destructive: true) {
      await signal.check()
      await Server.team.unlink(id, @decision.seen)
      router.push("/")
    }
  }

  fn put_out(way: WayOut, replace_family_link: Bool) {
    @confirming = none
    await signal.check()
    match way {
      :unlink => await Server.team.unlink(id, @decision.seen, replace_family_link)
      :remove => await Server.team.remove(id, @decision.seen, replace_family_link)
    }
  }

  fn remove() {
    if entry.has_joined {
      @confirming = :remove
    } else if await dialog.confirm("Remove {entry.name}?", accept: "Remove", is_destructive: true) {
      await signal.check()
      await Server.team.remove(id, @decision.seen)
    }
  }

  <menus.Menu class="ghost icon" aria-label="Change {entry.name}">
    view label() { <Icon name={icons.ellipsis}/> }
    <menus.MenuItem on.click={on.edit(:pace)}>"Set pace"</menus.MenuItem>
    if by_captain {
      <menus.MenuItem on.click={on.edit(:name)}>"Rename"</menus.MenuItem>
    } else {
      <menus.MenuItem on.click={await leave()}>"Leave the team"</menus.MenuItem>
    }
    if by_captain and not entry.is_me {
      if entry.has_joined {
        <menus.MenuItem on.click={await hand_over()}>"Make captain"</menus.MenuItem>
        <menus.MenuItem on.click={@confirming = :unlink}>"Take away access"</menus.MenuItem>
      }
      <menus.MenuItem on.click={await remove()}>"Remove from team"</menus.MenuItem>
    }
  </menus.Menu>
  if @confirming is some(way) {
    <PutOutDialog
      name={entry.name}
      way={way}
      on.accept={await put_out(way, value)}
      on.close={@confirming = none}
    />
  }
}

// How the captain puts out someone who has joined.
type WayOut = unlink | remove

// `on.accept` is told whether to replace the family link.
view PutOutDialog(name: Str, way: WayOut, on.accept: Bool, on.close) {
  var replace_family_link = false
  live question: Text = if way is :unlink { "Take away {name}'s access?" } else { "Remove {name}?" }

  <dialog.AlertDialog aria-label={@question} on.close={on.close()}>
    <h2>{@question}</h2>
    <div class="stack">
      <p class="muted">
        if way is :unlink { "Their name and their legs stay on the board. " }
        "The invitation link will be replaced."
      </p>
      <p class="alert warning">
        "They can still see where each runner will be, by the family link. If you replace it, everyone who follows will need the new one."
      </p>
      <label>
        <input type="checkbox" data-never-store="" checked={edit @replace_family_link}/>
        "Replace the family link too"
      </label>
    </div>
    <footer>
      <button autofocus on.click={on.close()}>"Cancel"</button>
      <button class="danger" on.click={await on.accept(@replace_family_link)}>
        if way is :unlink { "Take it away" } else { "Remove" }
      </button>
    </footer>
  </dialog.AlertDialog>
}
