// The form in which the captain corrects or removes a handoff, or settles its later reports.
import calls
import widgets/dialog
import ../../share/board { Board, Exchange }
import ../../share/race { Spot }
import ../../share/team_board { Record, Sighting }
import ../../src/reports
import ./signal
import ./time_check { is_unlikely, TimeCheck }
import ./time_form { TimeForm }
import ./wording

pub view CorrectionForm(
  id: Str,
  board: Board,
  exchange: Exchange,
  spot: Spot,
  record: Record,
  on.close,
) {
  live decision = calls.deciding_on(record)

  // Another's time that the captain has chosen, and is being warned about.
  var doubted: Sighting? = none

  fn settle(time: Moment) {
    await signal.check()
    await Server.reports.correct(id, spot, @decision.seen, time)
    await on.close()
  }

  fn choose(other: Sighting) {
    if is_unlikely(board, exchange, other.time) {
      @doubted = other
    } else {
      await settle(other.time)
    }
  }

  fn remove() {
    detail = "The legs on either side won't count toward anyone's pace until it's reported again."
    if await dialog.confirm(
      "Remove this handoff?",
      detail,
      accept: "Remove it",
      is_destructive: true,
    ) {
      await signal.check()
      await Server.reports.remove(id, spot, @decision.seen)
      await on.close()
    }
  }

  <ul class="list">
    <li>
      <div>{wording.sighting(board.zone, record.standing)}</div>
      <span class="badge success">
        if record.is_corrected { "Corrected" } else { "Reported first" }
      </span>
    </li>
    for i, other in record.later key i {
      <li>
        <div>{wording.sighting(board.zone, other)}</div>
        <button class="small" on.click={await choose(other)}>"Use {other.name}'s"</button>
      </li>
    }
  </ul>
  if not record.later.is_empty() {
    <p class="muted">"Saving a time settles this, even if you leave it as it is."</p>
  }
  <TimeForm
    board={board}
    exchange={exchange}
    initial={record.standing.time}
    on.save={await settle(value)}
  >
    <button type="button" class="ghost danger" on.click={await remove()}>"Remove"</button>
    <button type="button" on.click={on.close()}>"Cancel"</button>
    <button class="primary" autofocus>"Save time"</button>
  </TimeForm>
  if @doubted is some(other) {
    <UnlikelyTimeDialog
      board={board}
      exchange={exchange}
      other={other}
      on.close={@doubted = none}
      on.accept={await settle(other.time)}
    />
  }
}

// Warns of another's time, as the form would if it had been typed.
view UnlikelyTimeDialog(board: Board, exchange: Exchange, other: Sighting, on.close, on.accept) {
  question = "Use {wording.sighting(board.zone, other)}?"

  <dialog.AlertDialog aria-label={question} on.close={on.close()}>
    <div class="stack">
      <h2>{question}</h2>
      <TimeCheck board={board} exchange={exchange} chosen={other.time}/>
      <div class="row end">
        <button autofocus on.click={on.close()}>"Cancel"</button>
        <button
          class="primary"
          on.click={
            on.close()
            await on.accept()
          }
        >
          "Use it anyway"
        </button>
      </div>
    </div>
  </dialog.AlertDialog>
}
