// The rule for an unlikely time, and what's said about a time before it's sent.
import ../../share/board { Board, BoardLeg, Exchange }
import ../../share/units
import ./wording

// A time for the wrong exchange would stand, and mislead everyone, so this is shown first.
pub view TimeCheck(board: Board, exchange: Exchange, chosen: Moment) {
  remark = remark_on(board, exchange, chosen) else return

  <p class="alert" class.warning={remark.is_warning}>
    <span>
      {remark.opening}
      <span class="figure">{remark.figure}</span>
      {remark.ending}
      if remark.is_warning { " Is this the right time, and the right exchange?" }
    </span>
  </p>
}

// Whether TimeCheck warns of this time.
pub fn is_unlikely(board: Board, exchange: Exchange, chosen: Moment) -> Bool {
  remark_on(board, exchange, chosen)?.is_warning else false
}

data Remark { opening: Text, figure: Text, ending: Text = "", is_warning: Bool }

fn remark_on(board: Board, exchange: Exchange, chosen: Moment) -> Remark? {
  leg = try board.legs.get(exchange.number - 1)
  has_pace = leg.from.source is :recorded and chosen > leg.from.time
  if has_pace { pace_remark(board, leg, chosen) } else { gap_remark(board, exchange, chosen) }
}

fn pace_remark(board: Board, leg: BoardLeg, chosen: Moment) -> Remark {
  pace = units.pace_over(leg.distance, chosen - leg.from.time)
  Remark {
    opening: "That's ",
    figure: wording.pace(pace, board.unit),
    ending: " for leg {leg.number}.",
    is_warning: not is_close(pace, leg.pace.per_unit),
  }
}

// With no pace to show, an unlikely time is told how long the legs should take.
fn gap_remark(board: Board, exchange: Exchange, chosen: Moment) -> Remark? {
  last_seen = board.exchanges()[..exchange.number].last_where(it => it.source is :recorded)
  legs = board.legs[(last_seen?.number else 0)..exchange.number]

  // The exchanges' own times won't do, since a missed one's is fitted to the handoff after it.
  expected = 1s * legs.sum(leg => units.time_to_run(leg.distance, leg.pace.per_unit).seconds())

  if is_close(chosen - (last_seen?.time else board.planned_start), expected) { return none }

  subject: Text = if legs.size == 1 { "The leg" } else { "The {legs.size} legs" }
  since = last_seen.map(it => wording.place(board, it)) else "the planned start"
  Remark {
    opening: "{subject} since {since} should take ",
    figure: "{wording.span(expected)}.",
    is_warning: true,
  }
}

fn is_close(actual: Duration, expected: Duration) -> Bool {
  expected * 6 / 10 <= actual <= expected * 3 / 2
}
