// The handoffs that should have been reported by now, and whether this phone would have heard.
import icons { Icon }
import locale
import notices
import ../../share/board { Board }
import ../../share/exchanges
import ./clock
import ./race_clocks { RaceClocks }
import ./signal
import ./wording

pub view LastHeard(board: Board, heard_at: Moment) {
  live clocks = RaceClocks(board.zone)

  if not signal.is_out_of_touch(heard_at) { return }

  <NoSignal>
    "This phone last heard from the server at {wording.time(@clocks, heard_at, clock.now)}."
  </NoSignal>
}

pub view NoSignal(children: view()) {
  live repeats = notices.all.filter(notice => notice.kind is :out_of_date)

  // The page's own notice says the same, and on a phone it covers the links to the other screens.
  task dismiss_repeats {
    restart on @repeats

    for notice in @repeats { notice.choose(:dismiss) }
  }

  <div class="alert warning no-signal" role="status">
    <Icon name={icons.wifi_off}/><p>children()</p>
  </div>
}

pub view Warnings(board: Board, heard_at: Moment) {
  live clocks = RaceClocks(board.zone)
  live overdue = board.exchanges().filter(it => it.is_overdue(clock.now))
  live missed = board.exchanges().filter(it => it.source is :missed)

  if @overdue.first() is some(first) {
    <div class="alert warning">
      <Icon name={icons.clock_alert}/>
      <p>
        if signal.is_out_of_touch(heard_at) {
          <strong>"This phone is out of touch. "</strong>
          "The team was due at {wording.place(board, first)} at "
        } else {
          <strong>"No word from {wording.place(board, first)}. "</strong>
          "It was due at "
        }
        "{wording.time(@clocks, first.time, clock.now)}, {wording.span(clock.now - first.time)} ago."
        if @overdue[1..].last() is some(furthest) {
          " By now the team should have reached {wording.place(board, furthest)}."
        }
      </p>
    </div>
  }
  if not @missed.is_empty() {
    names =
      locale.list(@missed.map(it => exchanges.name_of(it.number, board.legs.size)), :disjunction)
    <div class="alert">
      <Icon name={icons.info}/>
      <p>
        <strong>"Nobody reported {names}. "</strong>
        "The legs on either side don't count toward anyone's pace."
      </p>
    </div>
  }
}
