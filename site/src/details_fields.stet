// The fields for a relay's details, whether it's being set up or changed.
import editing { Draft }
import text_search
import widgets/combobox { Option }
import ../../share/units { Unit }
import ../../src/relays { Details }
import ./layout { Field }

pub view DetailsFields(edit details: Draft<Details>) {
  <Field label="Relay or team name" value={edit @details.name} required/>
  <div class="field-pair">
    <Field label="Start date" type="date" value={edit @details.start_date} required/>
    <Field label="Start time" type="time" value={edit @details.start_time} required/>
  </div>
  <ZoneField zone={edit @details.zone}/>
  <div class="field-pair">
    <label>
      "Distances are in"
      <select value={edit @details.unit}>
        for unit in Unit.all { <option value={unit.name}>{unit.label}</option> }
      </select>
    </label>
    <Field
      label="Be ready early (min)"
      inputmode="numeric"
      value={edit @details.lead_minutes}
      required
    />
  </div>
}

view ZoneField(edit zone: Draft<Text?>) {
  var search = ""
  live names = Server.relays.zones()
  live options = @names.map(all => {
    all.map(zone_option).filter(option => text_search.contains(option.label, @search))
  })

  <div class="zone-field">
    <label>
      "Time zone"
      <combobox.SelectField
        value={edit @zone}
        options={@options}
        saved={zone_option(@zone.text())}
        on.search={@search = value}
        required
      />
    </label>
  </div>
}

fn zone_option(name: Str) -> Option { Option { value: name, label: name.replace("_", " ") } }
