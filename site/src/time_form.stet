// The form in which a handoff's time is entered, on the race's clocks.
import time
import ../../share/board { Board, Exchange }
import ./layout { Field }
import ./race_clocks { RaceClocks }
import ./time_check { TimeCheck }
import ./wording

// With no `initial` time, the person has to type one. `children` are the buttons.
pub view TimeForm(
  board: Board,
  exchange: Exchange,
  initial: Moment?,
  on.save: Moment,
  children: view(),
) {
  // The fields would mean another moment if they followed a change of the relay's zone.
  var zone = Text(board.zone)
  var clocks = RaceClocks(board.zone)
  var near = initial else exchange.time
  var day: time.Date? = @clocks.day(@near)

  // The time's field is read by its name. One that's tied to a var rewrites 07:00:00 as 07:00, and
  // the page then warns that typing was lost.
  var first_clock: Text = initial.map(it => "{@clocks.time_of_day(it)}") else ""
  var typed_clock = copy @first_clock
  live meanings = match (@day, time.TimeOfDay.parse(@typed_clock)) {
    (some(date), some(of_day)) => @clocks.moments_showing(date, of_day)
    else => List<Moment>()
  }

  // Until they pick one of two meanings, it's the one that's nearer to where the form began.
  var picked: Int? = none
  live nearest = @meanings.min_by(it => (it - @near).abs())
  live chosen = if @picked is some(at) and @meanings.size == 2 {
    @meanings.get(at)
  } else {
    @nearest
  }

  fn read_clock(clock: Text?) { @typed_clock = clock else "" }

  // allow(form-timing): a half-typed form can't be sent, and sending reads the time afresh.
  // allow(unchecked-edit): a correction is sent with a Seen of the handoff that it changes.
  <form
    data-never-store=""
    on.input={read_clock(form)}
    on.submit={
      read_clock(form)
      await on.save(@chosen else return)
    }
  >
    <div class="field-pair">
      <Field label="Time" type="time" step="1" name="clock" value={@first_clock} required/>
      <Field label="Date" type="date" value={edit @day} required/>
    </div>
    if @meanings.size == 2 {
      <fieldset>
        <legend>"That time came twice"</legend>
        for at, label in ["Before the clocks went back", "After they went back"] key at {
          <label>
            <input
              type="radio"
              name="meaning"
              checked={@chosen == @meanings.get(at)}
              on.change={@picked = at}
            />
            {label}
          </label>
        }
      </fieldset>
    }
    if @clocks.is_stand_in() {
      <p class="alert">"This time is in UTC, since your browser doesn't know the race's zone."</p>
    }
    if @zone != board.zone {
      <p class="alert">
        "The race's time zone has changed. This is still in {wording.zone(@zone)}."
      </p>
    }
    if @chosen is some(chosen) {
      <TimeCheck board={board} exchange={exchange} chosen={chosen}/>
    }
    <footer>children()</footer>
  </form>
}
