// The forms that add legs, change one and share them out.
import editing { Draft }
import text_search
import widgets/combobox { Option }
import ../../src/course { CourseLeg, LegDetails }
import ../../src/team { Roster }
import ./layout { Field }
import ./signal

pub view NewLegForm(id: Str, roster: Roster, number: Int) {
  var draft = Draft<LegDetails>.blank()

  <form
    class="card"
    edits={edit @draft}
    key={id}
    on.submit={
      await signal.check()
      await Server.course.add_leg(id, form)
      form.reset()
    }
  >
    <h2>"Add leg {number}"</h2>
    <LegFields details={edit @draft} roster={roster}/>
    <footer><button class="primary">"Add leg"</button></footer>
  </form>
}

pub view EditLegForm(id: Str, leg: CourseLeg, roster: Roster, on.close) {
  var draft = Draft.of(leg.details)

  <form
    edits={edit @draft}
    key={leg.id}
    on.submit={
      await signal.check()
      await Server.course.update_leg(id, leg.id, form)
      on.close()
    }
  >
    <h2>"Leg {leg.number}"</h2>
    <LegFields details={edit @draft} roster={roster}/>
    <footer>
      <button type="button" on.click={on.close()}>"Cancel"</button>
      <button class="primary">"Save leg"</button>
    </footer>
  </form>
}

view LegFields(edit details: Draft<LegDetails>, roster: Roster) {
  <Field label="Ends at" value={edit @details.place}/>
  <div class="field-pair">
    <Field label={roster.unit.label} inputmode="decimal" value={edit @details.distance} required/>
    <label>
      "Runner"
      <select value={edit @details.runner_id}>
        <option value="">"Decide later"</option>
        for entry in roster.entries { <option value={entry.id}>{entry.name}</option> }
      </select>
    </label>
  </div>
}

pub view PasteForm(id: Str) {
  <form
    class="card"
    on.submit={
      await signal.check()
      await Server.course.paste_legs(id, form)
      form.reset()
    }
  >
    <h2>"Paste many legs"</h2>
    <label>
      "One to a line: place, distance, runner"
      <textarea name="lines" rows="4" placeholder="Mill Creek, 5.2, Ann" required></textarea>
    </label>
    <p class="muted">"The runner is optional. A new name is added to the team."</p>
    <footer><button>"Add these legs"</button></footer>
  </form>
}

pub view RotationForm(id: Str, roster: Roster, unassigned: Int) {
  var chosen = List<Option>()
  var search = ""
  live options = roster.entries
    .filter(entry => text_search.contains(entry.name, @search))
    .map(entry => Option { value: entry.id, label: entry.name })

  <form
    class="card"
    on.submit={
      await signal.check()
      await Server.course.rotate(id, @chosen.map(option => option.value))
    }
  >
    <h2>"{unassigned.with_noun("leg needs", "legs need")} a runner"</h2>
    <p class="muted">"Pick people in running order, and they'll take turns."</p>
    <combobox.MultiSelect
      aria-label="Running order"
      placeholder="Type a name"
      chosen={@chosen}
      options={@options}
      on.search={@search = value}
      on.change={@chosen = value}
    />
    <footer><button>"Share them out"</button></footer>
  </form>
}
