// Where a teammate reports a handoff, or the captain corrects one.
import calls
import locale
import widgets/dialog
import widgets/toasts
import ../../share/board { Board, Exchange }
import ../../share/team_board { TeamBoard }
import ../../share/race { Spot }
import ../../share/team_board { Record, Sighting }
import ./signal
import ./time_form { TimeForm }
import ./wording
import ../../src/reports

// This is settled as the dialog opens, so a report never turns into a correction because someone
// else's has just arrived, or a correction into a report.
pub type Purpose = report | correct
pub data Opened { spot: Spot, purpose: Purpose }

pub view HandoffDialog(id: Str, team_board: TeamBoard, opened: Opened, on.close) {
  board = team_board.board
  number = team_board.logs.find_where(log => log.spot == opened.spot) else return
  exchanges = board.exchanges()
  exchange = exchanges.get(number) else return
  record = team_board.logs[number].record

  <dialog.AlertDialog aria-label={wording.exchange(board, number)} on.close={on.close()}>
    <div class="stack">
      <hgroup>
        <h2>{wording.handoff(board, number)}</h2><p>"At {wording.place(board, exchange)}"</p>
      </hgroup>
      if opened.purpose is :correct and record is some(saved) {
        <Correction
          key={opened.spot}
          id={id}
          board={board}
          exchange={exchange}
          spot={opened.spot}
          record={saved}
          on.close={on.close()}
        />
      } else if opened.purpose is :correct {
        <p class="alert">"That handoff has been removed."</p>
        <div><button on.click={on.close()}>"Close"</button></div>
      } else {
        <Report
          key={opened.spot}
          id={id}
          board={board}
          exchange={exchange}
          spot={opened.spot}
          record={record}
          on.close={on.close()}
        />
      }
    </div>
  </dialog.AlertDialog>
}

view Report(id: Str, board: Board, exchange: Exchange, spot: Spot, record: Record?, on.close) {
  // The time is that of the tap, however long it then takes to find a signal. A missed handoff
  // gets none, since an estimate that was saved would count as a measurement.
  var tapped_at = if exchange.source is :missed { none } else { some(Clock.now().round_down(1s)) }

  fn send(time: Moment) {
    if await Server.reports.report(id, spot, time) is some(first) {
      toasts.show("{sighting(board, first)} stands. The captain can see your time too.")
    } else {
      toasts.show("{wording.exchange(board, exchange.number)} recorded", kind: :success)
    }

    await on.close()
  }

  if record is some(saved) {
    <p class="alert">
      "{sighting(board, saved.standing)} stands. If you saw another time, send it for the captain to check."
    </p>
  }
  <TimeForm board={board} exchange={exchange} initial={@tapped_at} on.save={await send(value)}>
    <button type="button" on.click={on.close()}>"Cancel"</button>
    <button class="primary" autofocus>"Send time"</button>
  </TimeForm>
}

view Correction(id: Str, board: Board, exchange: Exchange, spot: Spot, record: Record, on.close) {
  live decision = calls.deciding_on(record)

  fn settle(time: Moment) {
    await signal.check()
    await Server.reports.correct(id, spot, @decision.seen, time)
    await on.close()
  }

  fn remove() {
    detail = "The legs on either side won't count toward anyone's pace until it's reported again."
    if await dialog.confirm(
      "Remove this handoff?",
      detail,
      accept: "Remove it",
      is_destructive: true,
    ) {
      await signal.check()
      await Server.reports.remove(id, spot, @decision.seen)
      await on.close()
    }
  }

  <ul class="list">
    <li>
      <div>{sighting(board, record.standing)}</div>
      <span class="badge success">
        if record.is_corrected { "Corrected" } else { "Reported first" }
      </span>
    </li>
    for i, other in record.later key i {
      <li>
        <div>{sighting(board, other)}</div>
        <button class="small" on.click={await settle(other.time)}>"Use {other.name}'s"</button>
      </li>
    }
  </ul>
  if not record.later.is_empty() {
    <p class="muted">"Saving a time settles this, even if you leave it as it is."</p>
  }
  <TimeForm
    board={board}
    exchange={exchange}
    initial={record.standing.time}
    on.save={await settle(value)}
  >
    <button type="button" class="ghost danger" on.click={await remove()}>"Remove"</button>
    <button type="button" on.click={on.close()}>"Cancel"</button>
    <button class="primary" autofocus>"Save time"</button>
  </TimeForm>
}

pub fn sighting(board: Board, seen: Sighting) -> Text {
  "{seen.name}'s {locale.moment_time(seen.time, :medium, zone: board.zone)}"
}
