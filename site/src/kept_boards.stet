// The copies of relays that this phone keeps. They're the account's own, and signing out erases
// them. A teammate's screens are always drawn from these, so they're the same with no signal.
import calls { CallError }
import json { Json }
import storage
import ../../share/own_reports { OwnReport }
import ../../share/refusals
import ../../share/team_board { TeamBoard, TeamCopy }
import ../../src/boards
import ./clock
import ./kept_reports

// `heard_at` is by the phone's clock.
pub data KeptBoard { team_copy: TeamCopy, heard_at: Moment }

pub KeptBoard is Json

live stored = storage.records<KeptBoard>("boards", shows_notice: false)

pub live all = @stored.all
pub live is_loading = @stored.is_loading
pub live cant_store = @stored.has_failed or @stored.is_unavailable

pub fn keep(id: Str, team_copy: TeamCopy) {
  @stored.set(id, KeptBoard { team_copy, heard_at: Clock.now() })
}

// For when the server says that the user is off the team, or that the relay has been deleted.
pub fn erase(id: Str) {
  if @is_loading or @all.has(id) { @stored.remove(id) }
  kept_reports.give_up_on(id)
  Server.refresh()
}

// Asks the server for a relay's copy, and keeps it.
pub fn refresh(id: Str) {
  loop {
    before = copy @all.get(id)?.team_copy
    fresh = await Server.boards.copy_of(id) catch error {
      if error.code == refusals.not_on_team { erase(id) }
      fail error
    }

    // A copy that has come meanwhile, by following changes or from another tab, may be the newer.
    meanwhile = copy @all.get(id)?.team_copy
    if meanwhile == before or meanwhile == fresh { return keep(id, fresh) }
  }
}

// One relay's copy, and the query that brings it up to date.
pub helper kept_board(id: Text) {
  pub live latest = Server.boards.copy_of(id)
  pub live failure: CallError? = @latest.failure

  // The server has no storage to draw a first screen from, and a phone takes a moment to read it.
  pub live kept: KeptBoard? = if @is_loading or (@cant_store and not @all.has(id)) {
    @latest.map(team_copy => KeptBoard { team_copy, heard_at: clock.now })
  } else {
    @all.get(id)
  }

  live reports = counted(id)
  pub live shown: TeamBoard? = @kept.map(it => TeamBoard.counting(it.team_copy, @reports))
}

// The reports that a relay's board goes by, in the order that the server gets them.
fn counted(relay_id: Str) -> List<OwnReport> {
  kept_reports.listed
    .filter(it => it.relay_id == relay_id and it.status is :waiting | :arrived)
    .map(it => OwnReport {
      id: it.id,
      spot: it.spot,
      time: it.time,
      has_arrived: it.status is :arrived,
    })
    .sorted_by(it => not it.has_arrived)
}
