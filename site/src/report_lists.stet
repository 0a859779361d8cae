// What a witness is shown of the reports that their phone has kept.
import icons { Icon }
import widgets/dialog
import ./clock
import ./kept_reports { KeptReport }
import ./outbox
import ./wording

pub view UnsentReports(reports: [KeptReport], names_relay: Bool = false) {
  live unsent = reports.filter(it => it.is_unsent())

  if @unsent.is_empty() { return }

  <section class="card stack unsent" aria-label="Reports on this phone">
    <h2>"Reports on this phone"</h2>
    <ul class="list">
      for report in @unsent { <UnsentRow report={report} names_relay={names_relay}/> }
    </ul>
  </section>
}

view UnsentRow(report: KeptReport, names_relay: Bool) {
  live title = wording.kept_report(report, clock.now)

  fn discard() {
    detail = "It won't be sent. If it has already reached the server, this doesn't undo it."
    if await dialog.confirm(
      "Discard this report?",
      detail,
      accept: "Discard it",
      is_destructive: true,
    ) {
      kept_reports.remove(report.id)
    }
  }

  <li>
    <div>
      "{@title} "
      if names_relay { <small>"{report.label.relay_name} "</small> }
      if report.status is :refused(reason) {
        <small class="danger">"Refused: {reason}"</small>
      } else {
        <small>"Waiting for a signal"</small>
      }
    </div>
    if report.status is :refused(_) {
      <button class="small" on.click={_ = kept_reports.settle(report.id, :waiting)}>
        "Send again"
      </button>
    }
    <button class="small ghost" on.click={await discard()}>"Discard"</button>
  </li>
}

// A report is often sent while the phone is in a pocket, so this stays until it's dismissed.
pub view ReportNews() {
  for report in outbox.listed {
    :second(first) = report.status else continue
    <div class="alert primary news" role="status">
      <Icon name={icons.info}/>
      <p>
        <strong>"{wording.kept_report(report, clock.now)} came second. "</strong>
        "{wording.came_second(report.label.zone, first)} "
        <button class="link" on.click={kept_reports.remove(report.id)}>"Dismiss"</button>
      </p>
    </div>
  }
}
