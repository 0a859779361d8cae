// The form in which a handoff's time is entered, on the race's clocks.
import locale
import time
import ../../share/board { Board, Exchange }
import ../../share/units
import ./layout { Field }
import ./wording

// With no `initial` time, the person has to type one. `children` are the buttons.
pub view TimeForm(
  board: Board,
  exchange: Exchange,
  initial: Moment?,
  on.save: Moment,
  children: view(),
) {
  // The fields would mean another moment if they followed a change of the relay's zone.
  var zone = Text(board.zone)
  var day = locale.local_date(initial else exchange.time, zone: board.zone)
  var of_day = initial.map(moment => time.time_of_day(moment + offset_at(moment, board.zone)))
  live chosen = moment_near(initial else exchange.time, @day, @of_day, @zone)

  <form data-never-store="" on.submit={await on.save(@chosen else return)}>
    <div class="field-pair">
      <Field label="Time" type="time" step="1" value={edit @of_day} required/>
      <Field label="Date" type="date" value={edit @day} required/>
    </div>
    if @zone != board.zone {
      <p class="alert">"The race's time zone has changed. This is still in {wording.zone(@zone)}."</p>
    }
    if @chosen is some(chosen) {
      <PaceCheck board={board} exchange={exchange} chosen={chosen}/>
    }
    <footer>children()</footer>
  </form>
}

// A time for the wrong exchange would stand, and spoil a runner's pace, so this is shown first.
view PaceCheck(board: Board, exchange: Exchange, chosen: Moment) {
  leg = board.legs.get(exchange.number - 1) else return

  if leg.from.source is not :recorded or chosen <= leg.from.time { return }

  pace = units.pace_over(leg.distance, chosen - leg.from.time)
  is_likely = leg.pace.per_unit * 6 / 10 <= pace <= leg.pace.per_unit * 3 / 2

  <p class="alert" class.warning={not is_likely}>
    "That's {wording.pace(pace, board.unit)} for leg {leg.number}."
    if not is_likely { " Is this the right time, and the right exchange?" }
  </p>
}

// On the night that the clocks go back, an hour comes twice. This picks the one that `near` is in.
fn moment_near(near: Moment, day: time.Date?, of_day: time.TimeOfDay?, zone: Str) -> Moment? {
  offset = offset_at(near, zone)
  at_same_offset = (try day).at(try of_day) - offset
  if offset_at(at_same_offset, zone) == offset { return at_same_offset }
  locale.moment_at(try day, try of_day, zone: zone)
}

fn offset_at(moment: Moment, zone: Str) -> Duration {
  locale.utc_offset(moment, zone: zone) else 0s
}
