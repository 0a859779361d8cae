// The forms that add legs, change or split one, and share them out.
import calls { Seen }
import editing { Draft }
import text_search
import widgets/combobox { Option }
import ../../share/units
import ../../src/course { CourseLeg, LegDetails, Split }
import ../../src/team { Roster }
import ./layout { Field }
import ./signal
import ./wording

pub view NewLegForm(id: Str, roster: Roster, number: Int) {
  var draft = Draft<LegDetails>.blank()

  <form
    class="card"
    edits={edit @draft}
    key={id}
    on.submit={
      await signal.check()
      await Server.course.add_leg(id, form)
      form.reset()
    }
  >
    <h2>"Add leg {number}"</h2>
    <LegFields details={edit @draft} roster={roster}/>
    <footer><button class="primary">"Add leg"</button></footer>
  </form>
}

pub view EditLegForm(id: Str, leg: CourseLeg, roster: Roster, on.close) {
  var draft = Draft.of(leg.details)

  <form
    edits={edit @draft}
    key={leg.id}
    on.submit={
      await signal.check()
      await Server.course.update_leg(id, leg.id, form)
      on.close()
    }
  >
    <h2>"Leg {leg.number}"</h2>
    <LegFields details={edit @draft} roster={roster}/>
    <footer>
      <button type="button" on.click={on.close()}>"Cancel"</button>
      <button class="primary">"Save leg"</button>
    </footer>
  </form>
}

view LegFields(edit details: Draft<LegDetails>, roster: Roster) {
  <Field label="Ends at" value={edit @details.place}/>
  <div class="field-pair">
    <Field label={roster.unit.label} inputmode="decimal" value={edit @details.distance} required/>
    <RunnerField label="Runner" runner_id={edit @details.runner_id} roster={roster}/>
  </div>
}

view RunnerField(label: Str, edit runner_id: Draft<Text?>, roster: Roster) {
  <label>
    {label}
    <select value={edit @runner_id}>
      <option value="">"Decide later"</option>
      for entry in roster.entries { <option value={entry.id}>{entry.name}</option> }
    </select>
  </label>
}

// `leg` is as it was when the form opened, and the server refuses the split if it has changed.
pub view SplitLegForm(id: Str, leg: CourseLeg, roster: Roster, on.close) {
  var draft = Draft<Split>.blank()
  live parts = units.parts_of(leg.details.distance, try @draft.distance.value())

  <form
    edits={edit @draft}
    key={leg.id}
    on.submit={
      await signal.check()
      // allow(unchecked-edit): no refresh changes `leg`, and a second press has to be refused too.
      await Server.course.split_leg(id, Seen.of(leg), form)
      on.close()
    }
  >
    <hgroup>
      <h2>"Split leg {leg.number}"</h2>
      <p>"{length_and_place(leg, roster)} · {runner_name(leg, roster)}"</p>
    </hgroup>
    <Field
      label="{roster.unit.label} in the first part"
      inputmode="decimal"
      value={edit @draft.distance}
      required
    />
    <p class="alert" role="status">
      if @parts is some((_, rest)) {
        "{wording.distance(rest, roster.unit)} {if rest == 1.0 { "remains" } else { "remain" }}."
      } else {
        "Leave at least 0.1 {roster.unit.symbol} for each part."
      }
    </p>
    <Field label="First part ends at" value={edit @draft.place}/>
    <RunnerField label="Who runs the rest" runner_id={edit @draft.next_runner_id} roster={roster}/>
    <footer>
      <button type="button" on.click={on.close()}>"Cancel"</button>
      <button class="primary">"Split leg"</button>
    </footer>
  </form>
}

pub fn length_and_place(leg: CourseLeg, roster: Roster) -> Text {
  length = wording.distance(leg.details.distance, roster.unit)
  if leg.details.place.is_blank() { length } else { "{length} to {leg.details.place}" }
}

pub fn runner_name(leg: CourseLeg, roster: Roster) -> Text {
  roster.entries.first_where(it => it.id == leg.details.runner_id)?.name else "No runner yet"
}

pub view PasteForm(id: Str) {
  <form
    class="card"
    on.submit={
      await signal.check()
      await Server.course.paste_legs(id, form)
      form.reset()
    }
  >
    <h2>"Paste many legs"</h2>
    <label>
      "One to a line: place, distance, runner"
      <textarea name="lines" rows="4" placeholder="Mill Creek, 5.2, Ann" required></textarea>
    </label>
    <p class="muted">"The runner is optional. A new name is added to the team."</p>
    <footer><button>"Add these legs"</button></footer>
  </form>
}

pub view RotationForm(id: Str, roster: Roster, unassigned: Int) {
  var chosen = List<Option>()
  var search = ""
  live options = roster.entries
    .filter(entry => text_search.contains(entry.name, @search))
    .map(entry => Option { value: entry.id, label: entry.name })

  <form
    class="card"
    on.submit={
      await signal.check()
      await Server.course.rotate(id, @chosen.map(option => option.value))
    }
  >
    <h2>"{unassigned.with_noun("leg needs", "legs need")} a runner"</h2>
    <p class="muted">"Pick people in running order, and they'll take turns."</p>
    <combobox.MultiSelect
      aria-label="Running order"
      placeholder="Type a name"
      chosen={@chosen}
      options={@options}
      on.search={@search = value}
      on.change={@chosen = value}
    />
    <footer><button>"Share them out"</button></footer>
  </form>
}
