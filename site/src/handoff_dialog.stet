// Where a teammate reports a handoff, or the captain corrects one.
import calls
import page
import widgets/dialog
import widgets/toasts
import ../../share/board { Board, Exchange }
import ../../share/team_board { TeamBoard }
import ../../share/race { Spot }
import ../../share/refusals
import ../../share/team_board { Record, Sighting }
import ./kept_reports { KeptReport, Label }
import ./new_reports
import ./signal
import ./time_check { is_unlikely, TimeCheck }
import ./time_form { TimeForm }
import ./wording
import ../../src/reports

// This is settled as the dialog opens, so a report never turns into a correction because someone
// else's has just arrived, or a correction into a report.
pub type Purpose = report | correct
pub data Opened { spot: Spot, purpose: Purpose }

pub view HandoffDialog(id: Str, team_board: TeamBoard, opened: Opened, on.close) {
  board = team_board.board
  number = team_board.logs.find_where(log => log.spot == opened.spot) else return
  exchanges = board.exchanges()
  exchange = exchanges.get(number) else return
  record = team_board.logs[number].record

  <dialog.AlertDialog aria-label={wording.exchange(board, number)} on.close={on.close()}>
    <div class="stack">
      <hgroup>
        <h2>{wording.handoff(board, number)}</h2><p>"At {wording.place(board, exchange)}"</p>
      </hgroup>
      if opened.purpose is :correct and record is some(saved) {
        <Correction
          key={opened.spot}
          id={id}
          board={board}
          exchange={exchange}
          spot={opened.spot}
          record={saved}
          on.close={on.close()}
        />
      } else if opened.purpose is :correct {
        <p class="alert">"That handoff has been removed."</p>
        <div><button on.click={on.close()}>"Close"</button></div>
      } else {
        if team_board.is_unsent(number) {
          <p class="alert">
            "You've recorded this already, and it's not yet sent. To change its time, discard that report first."
          </p>
        }
        <Report
          key={opened.spot}
          id={id}
          account_key={team_board.account_key}
          board={board}
          exchange={exchange}
          spot={opened.spot}
          record={record}
          on.close={on.close()}
        />
      }
    </div>
  </dialog.AlertDialog>
}

view Report(
  id: Str,
  account_key: Str,
  board: Board,
  exchange: Exchange,
  spot: Spot,
  record: Record?,
  on.close,
) {
  // The time is that of the tap, however long it then takes to find a signal. A missed handoff
  // gets none, since an estimate that was saved would count as a measurement.
  var tapped_at = if exchange.source is :missed { none } else { some(Clock.now().round_down(1s)) }

  // Sending one time again is another try at the same report.
  var report_ids = Map<Moment, Text>()

  fn send(time: Moment) {
    if not @report_ids.has(time) { @report_ids[time] = page.uuid() }
    report = KeptReport {
      id: @report_ids[time],
      number: kept_reports.next_number(),
      relay_id: id,
      account_key,
      spot,
      time,
      label: Label(board, exchange),
    }

    match await new_reports.submit(report) {
      :arrived => toasts.show("{wording.exchange(board, exchange.number)} recorded", kind: :success)
      :second(first) => toasts.show(wording.came_second(board.zone, first))
      :waiting => toasts.show("Kept on this phone, to be sent when there's a signal.")
      :refused(reason) => fail calls.invalid(reason)
      :not_taken => fail refusals.off_the_team()
    }

    await on.close()
  }

  if record is some(saved) {
    <p class="alert">
      "{wording.sighting(board.zone, saved.standing)} stands. If you saw another time, send it for the captain to check."
    </p>
  }
  <TimeForm board={board} exchange={exchange} initial={@tapped_at} on.save={await send(value)}>
    <button type="button" on.click={on.close()}>"Cancel"</button>
    <button class="primary" autofocus>"Send time"</button>
  </TimeForm>
}

view Correction(id: Str, board: Board, exchange: Exchange, spot: Spot, record: Record, on.close) {
  live decision = calls.deciding_on(record)

  // Another's time that the captain has chosen, and is being warned about.
  var doubted: Sighting? = none

  fn settle(time: Moment) {
    await signal.check()
    await Server.reports.correct(id, spot, @decision.seen, time)
    await on.close()
  }

  fn choose(other: Sighting) {
    if is_unlikely(board, exchange, other.time) {
      @doubted = other
    } else {
      await settle(other.time)
    }
  }

  fn remove() {
    detail = "The legs on either side won't count toward anyone's pace until it's reported again."
    if await dialog.confirm(
      "Remove this handoff?",
      detail,
      accept: "Remove it",
      is_destructive: true,
    ) {
      await signal.check()
      await Server.reports.remove(id, spot, @decision.seen)
      await on.close()
    }
  }

  <ul class="list">
    <li>
      <div>{wording.sighting(board.zone, record.standing)}</div>
      <span class="badge success">
        if record.is_corrected { "Corrected" } else { "Reported first" }
      </span>
    </li>
    for i, other in record.later key i {
      <li>
        <div>{wording.sighting(board.zone, other)}</div>
        <button class="small" on.click={await choose(other)}>"Use {other.name}'s"</button>
      </li>
    }
  </ul>
  if not record.later.is_empty() {
    <p class="muted">"Saving a time settles this, even if you leave it as it is."</p>
  }
  <TimeForm
    board={board}
    exchange={exchange}
    initial={record.standing.time}
    on.save={await settle(value)}
  >
    <button type="button" class="ghost danger" on.click={await remove()}>"Remove"</button>
    <button type="button" on.click={on.close()}>"Cancel"</button>
    <button class="primary" autofocus>"Save time"</button>
  </TimeForm>
  if @doubted is some(other) {
    question = "Use {wording.sighting(board.zone, other)}?"
    <dialog.AlertDialog aria-label={question} on.close={@doubted = none}>
      <div class="stack">
        <h2>{question}</h2>
        <TimeCheck board={board} exchange={exchange} chosen={other.time}/>
        <div class="row end">
          <button autofocus on.click={@doubted = none}>"Cancel"</button>
          <button
            class="primary"
            on.click={
              @doubted = none
              await settle(other.time)
            }
          >
            "Use it anyway"
          </button>
        </div>
      </div>
    </dialog.AlertDialog>
  }
}
