// The form in which any teammate reports a handoff, with or without a signal.
import calls
import page
import widgets/toasts
import ../../share/board { Board, Exchange }
import ../../share/race { Spot }
import ../../share/refusals
import ../../share/team_board { Record }
import ./kept_reports { KeptReport, Label }
import ./new_reports
import ./time_form { TimeForm }
import ./wording

pub view ReportForm(
  id: Str,
  account_key: Str,
  board: Board,
  exchange: Exchange,
  spot: Spot,
  record: Record?,
  on.close,
) {
  // The time is that of the tap, however long it then takes to find a signal. A missed handoff
  // gets none, since an estimate that was saved would count as a measurement.
  var tapped_at = if exchange.source is :missed { none } else { some(Clock.now().round_down(1s)) }

  // Sending one time again is another try at the same report.
  var report_ids = Map<Moment, Text>()

  fn send(time: Moment) {
    if not @report_ids.has(time) { @report_ids[time] = page.uuid() }
    report = KeptReport {
      id: @report_ids[time],
      number: kept_reports.next_number(),
      relay_id: id,
      account_key,
      spot,
      time,
      label: Label(board, exchange),
    }

    match await new_reports.submit(report) {
      :arrived => toasts.show("{wording.exchange(board, exchange.number)} recorded", kind: :success)
      :second(first) => toasts.show(wording.came_second(board.zone, first))
      :waiting => toasts.show("Kept on this phone, to be sent when there's a signal.")
      :refused(reason) => fail calls.invalid(reason)
      :not_taken => fail refusals.off_the_team()
    }

    await on.close()
  }

  if record is some(saved) {
    <p class="alert">
      "{wording.sighting(board.zone, saved.standing)} stands. If you saw another time, send it for the captain to check."
    </p>
  }
  <TimeForm board={board} exchange={exchange} initial={@tapped_at} on.save={await send(value)}>
    <button type="button" on.click={on.close()}>"Cancel"</button>
    <button class="primary" autofocus>"Send time"</button>
  </TimeForm>
}
