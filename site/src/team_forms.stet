// The forms that change one person's entry on the roster.
import editing { Draft }
import ../../share/units { Unit }
import ../../src/team { Entry }
import ./layout { Field }
import ./signal

pub view PaceForm(id: Str, entry: Entry, unit: Unit, on.save) {
  var draft = Draft.of(entry.pace)

  <form
    edits={edit @draft}
    key={entry.id}
    on.submit={
      await signal.check()
      await Server.team.set_pace(id, entry.id, form)
      on.save()
    }
  >
    <Field
      label="Expected pace (min:sec per {unit.symbol})"
      value={edit @draft}
      placeholder="Such as 8:30"
    />
    <footer><button class="primary">"Save pace"</button></footer>
  </form>
}

pub view NameForm(id: Str, entry: Entry, on.save) {
  var draft = Draft.of(entry.name)

  <form
    edits={edit @draft}
    key={entry.id}
    on.submit={
      await signal.check()
      await Server.team.rename(id, entry.id, form)
      on.save()
    }
  >
    <Field label="Name" value={edit @draft} required/>
    <footer><button class="primary">"Save name"</button></footer>
  </form>
}
