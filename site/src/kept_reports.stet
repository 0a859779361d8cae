// The reports that this phone has kept. Each has a key of its own, so that two tabs can't overwrite
// each other's. They're the account's own, and outlast a sign-out.
import json { Json }
import storage
import ../../share/board { Board, Exchange }
import ../../share/race { Spot }
import ../../share/team_board { Sighting }
import ./wording

pub type Status =
  | waiting
  | arrived  // It stands, but the phone's copy of the relay may not have it yet.
  | second(first: Sighting)
  | refused(reason: Text)

// Where a report was made, in words that don't need the board.
pub data Label { relay_name: Text, zone: Text, place: Text }

pub fn Label.new(board: Board, exchange: Exchange) -> Label {
  Label { relay_name: board.name, zone: board.zone, place: wording.place(board, exchange) }
}

// `number` gives the order that they were made in, which a clock that's set back wouldn't.
pub data KeptReport {
  key id: Text,
  number: Int,
  relay_id: Text,
  account_key: Text,
  spot: Spot,
  time: Moment,
  label: Label,
  status: Status = :waiting,
}

pub KeptReport is Json { is_saved = true }

pub fn KeptReport.is_unsent(self) -> Bool { @status is :waiting | :refused(_) }

const prefix = "report/"

var stored = read_all()

// Changes that the phone had no room for. After a reload, the server gives the same news again.
var unstored = Map<Text, KeptReport>()

live other_tabs = storage.watch(prefix, on.outside_change: @stored = read_all())

// The oldest comes first.
pub live all = @stored.map(report => @unstored.get(report.id) else report)

fn read_all() -> List<KeptReport> {
  Storage.keys(:unsent)
    .filter(key => key.starts_with(prefix))
    .filter_map(key => json.try_decode<KeptReport>(try Storage.get(:unsent, key)))
    .sorted_by(report => report.number)
}

pub fn next_number() -> Int { (read_all().last()?.number else 0) + 1 }

// Returns false if the phone can't store it.
pub fn add(report: KeptReport) -> Bool {
  is_stored = Storage.set(:unsent, "{prefix}{report.id}", json.encode(report))
  @stored = read_all()
  is_stored
}

// Returns whether that's news. It doesn't bring back a report that another tab has removed. Two
// tries at a report can be answered in either order, so nothing takes the place of hearing that the
// server has taken it.
pub fn settle(id: Str, status: Status) -> Bool {
  @stored = read_all()
  var report = @all.first_where(it => it.id == id) else return false
  if report.status == status or not report.is_unsent() { return false }
  report.status = status
  if add(report) { _ = @unstored.swap_remove(id) } else { @unstored[id] = report }
  true
}

pub fn remove(id: Str) {
  _ = Storage.set(:unsent, "{prefix}{id}", none)
  _ = @unstored.swap_remove(id)
  @stored = read_all()
}
