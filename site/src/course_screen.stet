// The captain's list of legs.
import calls
import icons { Icon }
import extra/sortable { Sortable }
import widgets/dialog
import ../../share/units { Hundredths }
import ../../src/course { CourseLeg }
import ../../src/team { Roster }
import ./course_forms { EditLegForm, NewLegForm, PasteForm, RotationForm, SplitLegForm }
import ./relay_layout { RelayLayout }
import ./signal
import ./wording

view CourseScreen(id: Text) at "/relays/{id}/course" in RelayLayout {
  live legs = await Server.course.legs(id)
  live roster = await Server.team.roster(id)
  live length = Hundredths.units(@legs.sum(leg => leg.details.distance.units))
  live unassigned = @legs.count(leg => leg.details.runner_id is none and not leg.is_finished)

  // This isn't kept by the leg's row, which goes if the leg is removed or its end is reported.
  var splitting: CourseLeg? = none

  <title>"Course"</title>
  <hgroup>
    <h1>"Course"</h1>
    <p>"{@legs.size.with_noun("leg", "legs")} · {wording.distance(@length, @roster.unit)}"</p>
  </hgroup>
  <div class="with-side">
    <div>
      if @legs.is_empty() {
        <p class="empty">
          "List the legs in order, one at a time or straight from your spreadsheet."
        </p>
      } else {
        <LegList id={id} legs={@legs} roster={@roster} on.split={@splitting = value}/>
      }
    </div>
    <div class="stack">
      if @unassigned > 0 {
        <RotationForm id={id} roster={@roster} unassigned={@unassigned}/>
      }
      <NewLegForm id={id} roster={@roster} number={@legs.size + 1}/>
      <PasteForm id={id}/>
    </div>
  </div>
  if @splitting is some(leg) {
    <dialog.Dialog aria-label="Splitting leg {leg.number}" on.close={@splitting = none}>
      <SplitLegForm id={id} leg={leg} roster={@roster} on.close={@splitting = none}/>
    </dialog.Dialog>
  }
}

view LegList(id: Str, legs: [CourseLeg], roster: Roster, on.split: CourseLeg) {
  // A leg that has just been dropped is drawn in its new place before the server answers.
  live movable = {
    var rest = legs.filter(leg => not leg.is_finished)
    for call in Server.course.move_leg.pending {
      move(edit rest, call.args.leg_id, call.args.before_id)
    }

    rest
  }

  <ul class="finished">
    for leg in legs if leg.is_finished {
      <li><Icon name={icons.check}/><LegRow id={id} leg={leg} roster={roster}/></li>
    }
  </ul>
  <Sortable
    items={@movable}
    id={leg => leg.id}
    name={leg => "leg {leg.number}"}
    label="Legs still to run"
    by_handle_only={true}
    on.move={
      // There's no time to ask the server, since the leg has to stay where it's dropped.
      if signal.is_out { fail signal.needed() }
      Server.course.move_leg(id, value.id, value.before)
    }
  >
    view row(leg) {
      <LegRow key={leg.id} id={id} leg={leg} roster={roster} on.split={on.split(leg)}/>
    }
  </Sortable>
}

fn move(edit legs: List<CourseLeg>, leg_id: Str, before_id: Text?) {
  leg = legs.remove(legs.find_where(it => it.id == leg_id) else return)
  legs.insert(legs.find_where(it => it.id == before_id) else legs.size, leg)
}

view LegRow(id: Str, leg: CourseLeg, roster: Roster, on.split) {
  live decision = calls.deciding_on(leg)
  var is_editing = false

  fn remove() {
    if await dialog.confirm("Remove leg {leg.number}?", accept: "Remove", is_destructive: true) {
      await signal.check()
      await Server.course.remove_leg(id, @decision.seen)
    }
  }

  <div class="leg">
    <span class="bib">{leg.number}</span>
    <div class="two-lines">
      <span>{course_forms.length_and_place(leg, roster)}</span>
      " "
      <small>{course_forms.runner_name(leg, roster)}</small>
    </div>
    <button class="ghost icon" aria-label="Edit leg {leg.number}" on.click={@is_editing = true}>
      <Icon name={icons.pencil}/>
    </button>
    if not leg.is_finished {
      <button class="ghost icon" aria-label="Split leg {leg.number}" on.click={on.split()}>
        <Icon name={icons.scissors}/>
      </button>
      <button class="ghost icon" aria-label="Remove leg {leg.number}" on.click={await remove()}>
        <Icon name={icons.x}/>
      </button>
    }
  </div>
  if @is_editing {
    <dialog.Dialog aria-label="Leg {leg.number}" on.close={@is_editing = false}>
      <EditLegForm id={id} leg={leg} roster={roster} on.close={@is_editing = false}/>
    </dialog.Dialog>
  }
}
