// Where a teammate reports a handoff, or the captain corrects one.
import widgets/dialog
import ../../share/race { Spot }
import ../../share/team_board { TeamBoard }
import ./correction_form { CorrectionForm }
import ./report_form { ReportForm }
import ./wording

// This is settled as the dialog opens, so a report never turns into a correction because someone
// else's has just arrived, or a correction into a report.
pub type Purpose = report | correct
pub data Opened { spot: Spot, purpose: Purpose }

pub view HandoffDialog(id: Str, team_board: TeamBoard, opened: Opened, on.close) {
  board = team_board.board
  exchange = team_board.exchange_at(opened.spot) else return
  number = exchange.number
  record = team_board.logs[number].record

  <dialog.AlertDialog aria-label={wording.exchange(board, number)} on.close={on.close()}>
    <div class="stack">
      <hgroup>
        <h2>{wording.handoff(board, number)}</h2><p>"At {wording.place(board, exchange)}"</p>
      </hgroup>
      if opened.purpose is :correct and record is some(saved) {
        <CorrectionForm
          key={opened.spot}
          id={id}
          board={board}
          exchange={exchange}
          spot={opened.spot}
          record={saved}
          on.close={on.close()}
        />
      } else if opened.purpose is :correct {
        <p class="alert">"That handoff has been removed."</p>
        <div><button on.click={on.close()}>"Close"</button></div>
      } else {
        if team_board.is_unsent(number) {
          <p class="alert">
            "You've recorded this already, and it's not yet sent. To change its time, discard that report first."
          </p>
        }
        <ReportForm
          key={opened.spot}
          id={id}
          account_key={team_board.account_key}
          board={board}
          exchange={exchange}
          spot={opened.spot}
          record={record}
          on.close={on.close()}
        />
      }
    </div>
  </dialog.AlertDialog>
}
