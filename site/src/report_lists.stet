// What a witness is shown of the reports that their phone has kept.
import icons { Icon }
import locale
import widgets/dialog
import ../../share/team_board { TeamBoard }
import ./clock
import ./kept_reports { KeptReport, Label }
import ./wording

pub view RestsOnUnsent(team_board: TeamBoard) {
  board = team_board.board
  places = board.exchanges()
    .filter(it => team_board.is_unsent(it.number))
    .map(it => wording.place(board, it))

  if places.is_empty() { return }

  <div class="alert primary rests-on-unsent">
    <Icon name={icons.cloud_off}/>
    <p>
      <strong>"Not yet sent: {locale.list(places)}. "</strong>
      "These times rest on what you recorded, which only this phone has."
    </p>
  </div>
}

// `team_board` is none on the front page, which lists every relay's.
pub view UnsentReports(reports: [KeptReport], team_board: TeamBoard? = none) {
  live unsent = reports.filter(it => it.is_unsent())

  if @unsent.is_empty() { return }

  <section class="card stack unsent" aria-label="Reports on this phone">
    <h2>"Reports on this phone"</h2>
    <ul class="list">
      for report in @unsent { <UnsentRow report={report} team_board={team_board}/> }
    </ul>
  </section>
}

view UnsentRow(report: KeptReport, team_board: TeamBoard?) {
  live title = wording.kept_report(relabeled(report, team_board), clock.now)

  fn discard() {
    detail = "It won't be sent. If it has already reached the server, this doesn't undo it."
    if await dialog.confirm(
      "Discard this report?",
      detail,
      accept: "Discard it",
      is_destructive: true,
    ) {
      kept_reports.remove(report.id)
    }
  }

  <li>
    <div>
      "{@title} "
      if team_board is none { <small>"{report.label.relay_name} "</small> }
      if report.status is :refused(reason) {
        <p class="alert danger"><span><strong>"Refused: "</strong>{reason}</span></p>
      } else if team_board is some(shown) and not shown.logs.any(it => it.unsent_id == report.id) {
        <small>
          "Waiting for a signal. It wouldn't stand on this board, so it changes no time."
        </small>
      } else {
        <small>"Waiting for a signal"</small>
      }
    </div>
    <span class="buttons">
      if report.status is :refused(_) {
        <button class="small" on.click={_ = kept_reports.settle(report.id, :waiting)}>
          "Send again"
        </button>
      }
      <button class="small ghost" on.click={await discard()}>"Discard"</button>
    </span>
  </li>
}

// The captain may have moved the legs since the report was made.
fn relabeled(report: KeptReport, team_board: TeamBoard?) -> KeptReport {
  shown = team_board else return report
  exchange = shown.exchange_at(report.spot) else return report
  KeptReport { ..report, label: Label(shown.board, exchange) }
}

// A report is often sent while the phone is in a pocket, so this stays until it's dismissed.
pub view ReportNews() {
  for report in kept_reports.listed {
    title = wording.kept_report(report, clock.now)
    match report.status {
      :second(first) => <News report={report} headline="{title} came second.">
        {wording.came_second(report.label.zone, first)}
      </News>
      :not_taken => <News report={report} headline="{title} wasn't taken.">
        "{report.label.relay_name} has been deleted, or you aren't on its team."
        if report.may_have_arrived {
          " An earlier try got no answer, and may have arrived before then."
        }
      </News>
      :waiting | :arrived | :refused(_) => {}
    }
  }
}

view News(report: KeptReport, headline: Str, children: view()) {
  <div class="alert primary news" role="status">
    <Icon name={icons.info}/>
    <p>
      <strong>"{headline} "</strong>
      children()
      " " <button class="link" on.click={kept_reports.remove(report.id)}>"Dismiss"</button>
    </p>
  </div>
}
