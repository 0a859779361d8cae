// The handoffs that should have been reported by now.
import icons { Icon }
import locale
import ../../share/board { Board }
import ../../share/exchanges
import ./clock
import ./wording

pub view Warnings(board: Board) {
  live overdue = board.exchanges().filter(it => it.is_overdue(clock.now))
  live missed = board.exchanges().filter(it => it.source is :missed)

  if @overdue.first() is some(first) {
    <div class="alert warning">
      <Icon name={icons.clock_alert}/>
      <p>
        <strong>"No word from {wording.place(board, first)}. "</strong>
        "It was due at {wording.time(board, first.time, clock.now)}, {wording.span(clock.now - first.time)} ago."
        if @overdue[1..].last() is some(furthest) {
          " By now the team should have reached {wording.place(board, furthest)}."
        }
      </p>
    </div>
  }
  if not @missed.is_empty() {
    names =
      locale.list(@missed.map(it => exchanges.name_of(it.number, board.legs.size)), :disjunction)
    <div class="alert">
      <Icon name={icons.info}/>
      <p>
        <strong>"Nobody reported {names}. "</strong>
        "The legs on either side don't count toward anyone's pace."
      </p>
    </div>
  }
}
