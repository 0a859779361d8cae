// The form in which a handoff's time is entered, on the race's clocks.
import time
import ../../share/board { Board, BoardLeg, Exchange }
import ../../share/units
import ./layout { Field }
import ./race_clocks { RaceClocks }
import ./wording

// With no `initial` time, the person has to type one. `children` are the buttons.
pub view TimeForm(
  board: Board,
  exchange: Exchange,
  initial: Moment?,
  on.save: Moment,
  children: view(),
) {
  // The fields would mean another moment if they followed a change of the relay's zone.
  var zone = Text(board.zone)
  var near = initial else exchange.time
  var day: time.Date? = RaceClocks(board.zone).day(@near)

  // The time's field is read by its name. One that's tied to a var rewrites 07:00:00 as 07:00, and
  // the page then warns that typing was lost.
  var first_clock: Text = initial.map(it => "{RaceClocks(board.zone).time_of_day(it)}") else ""
  var typed_clock = copy @first_clock
  live meanings = moments_showing(@day, time.TimeOfDay.parse(@typed_clock), @zone)

  // Until they pick one of two meanings, it's the one that's nearer to where the form began.
  var picked: Int? = none
  live nearest = @meanings.min_by(it => (it - @near).abs())
  live chosen = if @picked is some(at) and @meanings.size == 2 {
    @meanings.get(at)
  } else {
    @nearest
  }

  fn read_clock(clock: Text?) { @typed_clock = clock else "" }

  // allow(form-timing): a half-typed form can't be sent, and sending reads the time afresh.
  // allow(unchecked-edit): a correction is sent with a Seen of the handoff that it changes.
  <form
    data-never-store=""
    on.input={read_clock(form)}
    on.submit={
      read_clock(form)
      await on.save(@chosen else return)
    }
  >
    <div class="field-pair">
      <Field label="Time" type="time" step="1" name="clock" value={@first_clock} required/>
      <Field label="Date" type="date" value={edit @day} required/>
    </div>
    if @meanings.size == 2 {
      <fieldset>
        <legend>"That time came twice"</legend>
        for at, label in ["Before the clocks went back", "After they went back"] key at {
          <label>
            <input
              type="radio"
              name="meaning"
              checked={@chosen == @meanings.get(at)}
              on.change={@picked = at}
            />
            {label}
          </label>
        }
      </fieldset>
    }
    if RaceClocks(@zone).is_stand_in() {
      <p class="alert">"This time is in UTC, since your browser doesn't know the race's zone."</p>
    }
    if @zone != board.zone {
      <p class="alert">
        "The race's time zone has changed. This is still in {wording.zone(@zone)}."
      </p>
    }
    if @chosen is some(chosen) {
      <TimeCheck board={board} exchange={exchange} chosen={chosen}/>
    }
    <footer>children()</footer>
  </form>
}

// A time for the wrong exchange would stand, and mislead everyone, so this is shown first.
pub view TimeCheck(board: Board, exchange: Exchange, chosen: Moment) {
  remark = remark_on(board, exchange, chosen) else return

  <p class="alert" class.warning={remark.is_warning}>
    <span>
      {remark.opening}
      <span class="figure">{remark.figure}</span>
      {remark.ending}
      if remark.is_warning { " Is this the right time, and the right exchange?" }
    </span>
  </p>
}

// Whether TimeCheck warns of this time.
pub fn is_unlikely(board: Board, exchange: Exchange, chosen: Moment) -> Bool {
  remark_on(board, exchange, chosen)?.is_warning else false
}

data Remark { opening: Text, figure: Text, ending: Text = "", is_warning: Bool }

fn remark_on(board: Board, exchange: Exchange, chosen: Moment) -> Remark? {
  leg = try board.legs.get(exchange.number - 1)
  has_pace = leg.from.source is :recorded and chosen > leg.from.time
  if has_pace { pace_remark(board, leg, chosen) } else { gap_remark(board, exchange, chosen) }
}

fn pace_remark(board: Board, leg: BoardLeg, chosen: Moment) -> Remark {
  pace = units.pace_over(leg.distance, chosen - leg.from.time)
  Remark {
    opening: "That's ",
    figure: wording.pace(pace, board.unit),
    ending: " for leg {leg.number}.",
    is_warning: not is_close(pace, leg.pace.per_unit),
  }
}

// With no pace to show, an unlikely time is told how long the legs should take.
fn gap_remark(board: Board, exchange: Exchange, chosen: Moment) -> Remark? {
  last_seen = board.exchanges()[..exchange.number].last_where(it => it.source is :recorded)
  legs = board.legs[(last_seen?.number else 0)..exchange.number]

  // The exchanges' own times won't do, since a missed one's is fitted to the handoff after it.
  expected = 1s * legs.sum(leg => units.time_to_run(leg.distance, leg.pace.per_unit).seconds())

  if is_close(chosen - (last_seen?.time else board.planned_start), expected) { return none }

  subject: Text = if legs.size == 1 { "The leg" } else { "The {legs.size} legs" }
  since = last_seen.map(it => wording.place(board, it)) else "the planned start"
  Remark {
    opening: "{subject} since {since} should take ",
    figure: "{wording.span(expected)}.",
    is_warning: true,
  }
}

fn is_close(actual: Duration, expected: Duration) -> Bool {
  expected * 6 / 10 <= actual <= expected * 3 / 2
}

// When the zone's clocks show this time, earliest first. They show it twice if they go back over
// it, and a time that they skip is moved forward.
fn moments_showing(day: time.Date?, of_day: time.TimeOfDay?, zone: Str) -> List<Moment> {
  (some(date), some(clock)) = (day, of_day) else return []
  (shown, clocks) = (date.at(clock), RaceClocks(zone))
  by_old_clocks = shown - clocks.offset_at(shown - 24h)
  by_new_clocks = shown - clocks.offset_at(shown + 24h)
  fitting = [by_old_clocks, by_new_clocks].filter(it => it + clocks.offset_at(it) == shown)
  if by_old_clocks == by_new_clocks or fitting.is_empty() { [by_old_clocks] } else { fitting }
}
