// Sends reports, from the form and then for as long as they wait. The server counts each only once,
// so any tab may send one that it has no answer for.
import calls { CallError, RefusalBody }
import json
import page
import tab
import widgets/toasts
import ../../share/exchanges
import ../../share/race { Spot }
import ../../share/refusal_codes
import ../../share/team_board { Sighting }
import ../../src/reports { Stamp }
import ./kept_boards
import ./kept_reports { KeptReport }
import ./signal
import ./wording

// This is the export `reports.report`, as one plain request. If it were called as a mutation, the
// page would cancel a try that got no answer, and warn that a kept report may have been lost.
port Reports at "/_calls/reports" {
  report(header idempotency_key: Str, id: Str, spot: Spot, time: Moment, stamp: Stamp) within 20s
    -> Sighting? at "POST /report"
}

// `taken` has the report that stands instead, if there is one.
type Answer = taken(Sighting?) | refused(CallError) | signed_out | silence

fn try_once(report: KeptReport) -> Answer {
  stamp = Stamp { report_id: report.id, account_key: report.account_key }
  first = await Reports.report(
    page.uuid(),
    report.relay_id,
    report.spot,
    report.time,
    stamp,
  ) catch error {
    if error.kind is :uncertain { kept_reports.note_unanswered(report.id) }
    return answer_in(error)
  }

  :taken(first)
}

fn answer_in(error: CallError) -> Answer {
  if error.kind is :signed_out {
    Server.refresh()  // so that the page finds out too, and offers a sign-in
    return :signed_out
  }

  // A server that's busy or failing hasn't judged the report.
  body = json.try_decode<RefusalBody>(error.reply else "") else return :silence
  if body.kind == "invalid" or body.kind == "not_found" {
    :refused(CallError { kind: error.kind, message: body.message, code: body.code })
  } else {
    :silence
  }
}

// ## From the form

var in_forms = Map<Text, InForm>()

data InForm { report: KeptReport, answer: Answer? = none }

pub type Outcome = recorded | second(Sighting) | kept

// If this fails, the phone hasn't kept the report.
pub fn submit(report: KeptReport) -> Outcome {
  @in_forms[report.id] = InForm { report }
  kept_reports.hold(report.id)
  on_exit(() => {
    _ = @in_forms.swap_remove(report.id)
    kept_reports.release(report.id)
  })

  has_happened = exchanges.has_happened(report.time, Clock.now())
  is_stored = has_happened and kept_reports.add(report)

  await until @in_forms.get(report.id)?.answer is not none
  answer = @in_forms[report.id].answer else panic("it has just come")
  match answer {
    :taken(none) => _ = kept_reports.settle(report.id, :arrived)
    :taken(some(_)) | :refused(_) | :signed_out => kept_reports.remove(report.id)
    :silence => if tab.online { kept_reports.note_unanswered(report.id) }
  }

  if answer is :taken(_) { Server.refresh() }
  match answer {
    :taken(none) => :recorded
    :taken(some(first)) => :second(first)
    :refused(error) => fail error
    :signed_out => fail calls.refusal(:signed_out)
    :silence if is_stored => :kept
    :silence if has_happened => fail calls.unreachable(
      "There's no signal, and this phone can't store the report. Write the time down, or leave this open and send it when you have a signal."
    )
    :silence => fail calls.invalid(
      "That time is still to come by this phone's clock, so it wasn't kept. Check the date and the time."
    )
  }
}

// If a form's own handler made a try that failed, the page would warn that its time had been lost.
task answer_forms {
  loop {
    await until @in_forms.any((_, it) => it.answer is none)
    for asked in @in_forms.values().filter(it => it.answer is none) {
      answer = await signal.within_five_seconds(() => await try_in_turn(asked.report))
      if edit @in_forms.get(asked.report.id) is some(form) { form.answer = answer else :silence }
    }
  }
}

// Sends a report after those that were made before it.
fn try_in_turn(report: KeptReport) -> Answer {
  loop {
    halt = await send_waiting()
    answer = if halt is some(last) { last } else { await try_once(report) }
    if answer is not :silence or signal.is_out { return answer }
    await sleep(2s)
  }
}

// ## In the background

task keep_sending {
  run while not Server.session_ended
  restart on tab.online

  loop {
    await until kept_reports.listed.any(it => it.status is :waiting | :arrived)
    relay_ids = Set.of(kept_reports.listed.map(it => it.relay_id))
    is_sent = await send_waiting() is none
    is_caught_up = is_sent and await catch_up(relay_ids)
    if not is_caught_up { await sleep(5s) }
  }
}

// Sends the oldest first. Returns the answer that stopped it, if any are left.
fn send_waiting() -> Answer? {
  loop {
    report = kept_reports.listed.first_where(it => it.status is :waiting) else return none
    answer = await try_once(report)
    title = wording.kept_report(report, Clock.now())
    match answer {
      :taken(none) => if kept_reports.settle(report.id, :arrived) {
        toasts.show("{title} has been sent.", kind: :success)
      }
      :taken(some(first)) => _ = kept_reports.settle(report.id, :second(first))
      :refused(error) if error.code == refusal_codes.not_on_team =>
        kept_boards.erase(report.relay_id)
      :refused(error) => if kept_reports.settle(report.id, :refused(error.message)) {
        toasts.show("{title} was refused.", kind: :error)
      }
      :signed_out | :silence => return answer
    }
  }
}

// A report that has arrived is dropped only once the phone has a copy that's newer. Otherwise the
// board would go back in time if the signal went again.
fn catch_up(relay_ids: Set<Text>) -> Bool {
  for relay_id in relay_ids {
    arrived = kept_reports.all.filter(it => it.relay_id == relay_id and it.status is :arrived)
    await kept_boards.refresh(relay_id) catch error {
      if error.code != refusal_codes.not_on_team { return false }
    }

    for report in arrived { kept_reports.remove(report.id) }
  }

  true
}
