// One try at sending a report. The server counts each only once, so any tab may send one that it
// has no answer for.
import calls { CallError, RefusalBody }
import json
import page
import ../../share/race { Spot }
import ../../share/refusals
import ../../share/team_board { Sighting }
import ../../src/reports { Stamp }
import ./kept_reports { KeptReport, Status }

// This is the export `reports.report`, as one plain request. If it were called as a mutation, the
// page would cancel a try that got no answer, and warn that a kept report may have been lost.
port Reports at "/_calls/reports" {
  report(header idempotency_key: Str, id: Str, spot: Spot, time: Moment, stamp: Stamp) within 20s
    -> Sighting? at "POST /report"
}

// `status` is `:waiting` unless the server has judged the report, which it doesn't do for someone
// who is signed out.
pub data Answer { status: Status, is_signed_out: Bool = false }

pub const silence = Answer { status: :waiting }

pub fn try_once(report: KeptReport) -> Answer {
  stamp = Stamp { report_id: report.id, account_key: report.account_key }
  standing = await Reports.report(
    page.uuid(),
    report.relay_id,
    report.spot,
    report.time,
    stamp,
  ) catch error {
    if error.kind is :uncertain { kept_reports.note_unanswered(report.id) }
    return answer_in(error)
  }

  Answer { status: if standing is some(first) { :second(first) } else { :arrived } }
}

fn answer_in(error: CallError) -> Answer {
  if error.kind is :signed_out {
    Server.refresh()  // so that the page finds out too, and offers a sign-in
    return Answer { status: :waiting, is_signed_out: true }
  }

  // A server that's busy or failing hasn't judged the report.
  body = json.try_decode<RefusalBody>(error.reply else "") else return silence
  if body.kind != "invalid" and body.kind != "not_found" { return silence }
  Answer {
    status: if body.code == refusals.not_on_team { :not_taken } else { :refused(body.message) },
  }
}
