// Looks after a report while its form is open. After that it's the outbox's.
import calls { CallError }
import tab
import ../../share/exchanges
import ./kept_reports { KeptReport, Status }
import ./outbox
import ./report_request { Answer, silence, try_once }
import ./signal

// Returns what became of the report, which the form has to tell its witness, since the phone keeps
// only one that's waiting or has arrived. If this fails, the phone hasn't kept it.
pub fn submit(report: KeptReport) -> Status {
  kept_reports.hold(report.id)
  on_exit(() => kept_reports.release(report.id))
  has_happened = exchanges.has_happened(report.time, Clock.now())
  is_stored = has_happened and kept_reports.add(report)

  Answer { status, is_signed_out } = await answer_to(report)
  if is_signed_out {
    kept_reports.remove(report.id)
    fail calls.refusal(:signed_out)
  }

  match status {
    :waiting => {
      if tab.online { kept_reports.note_unanswered(report.id) }
      if not is_stored { fail why_not_kept(has_happened) }
    }
    :arrived => {
      _ = kept_reports.settle(report.id, status)
      Server.refresh()
    }
    :second(_) => {
      kept_reports.remove(report.id)
      Server.refresh()
    }
    :refused(_) | :not_taken => kept_reports.remove(report.id)
  }

  status
}

fn why_not_kept(has_happened: Bool) -> CallError {
  if has_happened {
    calls.unreachable(
      "There's no signal, and this phone can't store the report. Write the time down, or leave this open and send it when you have a signal."
    )
  } else {
    calls.invalid(
      "That time is still to come by this phone's clock, so it wasn't kept. Check the date and the time."
    )
  }
}

// If a form's own handler made a try that failed, the page would warn that its time had been lost.
// So it leaves its report here, by id, for a task to send.
var in_forms = Map<Text, InForm>()

data InForm { report: KeptReport, answer: Answer? = none }

fn answer_to(report: KeptReport) -> Answer {
  @in_forms[report.id] = InForm { report }
  on_exit(() => { _ = @in_forms.swap_remove(report.id) })
  await until @in_forms.get(report.id)?.answer is not none
  @in_forms[report.id].answer else panic("it has just come")
}

task answer_forms {
  loop {
    await until @in_forms.any((_, it) => it.answer is none)
    for asked in @in_forms.values().filter(it => it.answer is none) {
      answer = await signal.within_five_seconds(() => await try_in_turn(asked.report))
      if edit @in_forms.get(asked.report.id) is some(form) { form.answer = answer else silence }
    }
  }
}

// Sends a report after those that were made before it.
fn try_in_turn(report: KeptReport) -> Answer {
  loop {
    halt = await outbox.send_waiting()
    answer = if halt is some(last) { last } else { await try_once(report) }
    if answer != silence or signal.is_out { return answer }
    await sleep(2s)
  }
}
