// Sends the reports that are waiting, from any screen, until the server has judged each.
import tab
import widgets/toasts
import ../../share/refusals
import ./kept_boards
import ./kept_reports
import ./report_request { Answer, try_once }
import ./wording

task keep_sending {
  run while not Server.session_ended
  restart on tab.online

  loop {
    await until kept_reports.listed.any(it => it.status is :waiting | :arrived)
    relay_ids = Set.of(kept_reports.listed.map(it => it.relay_id))
    is_sent = await send_waiting() is none
    is_caught_up = is_sent and await catch_up(relay_ids)
    if not is_caught_up { await sleep(5s) }
  }
}

// Sends the oldest first. Returns the answer that stopped it, if any are left.
pub fn send_waiting() -> Answer? {
  loop {
    report = kept_reports.listed.first_where(it => it.status is :waiting) else return none
    answer = await try_once(report)
    title = wording.kept_report(report, Clock.now())

    // Each of these leaves the report on the phone, for report_lists.stet to show.
    match answer.status {
      :waiting => return answer
      :arrived => if kept_reports.settle(report.id, answer.status) {
        toasts.show("{title} has been sent.", kind: :success)
      }
      :second(_) => _ = kept_reports.settle(report.id, answer.status)
      :refused(_) => if kept_reports.settle(report.id, answer.status) {
        toasts.show("{title} was refused.", kind: :error)
      }
      :not_taken => kept_boards.erase(report.relay_id)  // which settles all of that relay's
    }
  }
}

// A report that has arrived is dropped only once the phone has a copy that's newer. Otherwise the
// board would go back in time if the signal went again.
fn catch_up(relay_ids: Set<Text>) -> Bool {
  for relay_id in relay_ids {
    arrived = kept_reports.all.filter(it => it.relay_id == relay_id and it.status is :arrived)
    await kept_boards.refresh(relay_id) catch error {
      if error.code != refusals.not_on_team { return false }
    }

    for report in arrived { kept_reports.remove(report.id) }
  }

  true
}
