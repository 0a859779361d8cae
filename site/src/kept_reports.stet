// The reports that this phone has kept. Each has a key of its own, so that two tabs can't overwrite
// each other's. They're the account's own, and outlast a sign-out.
import json { Json }
import storage
import ../../share/board { Board, Exchange }
import ../../share/race { Spot }
import ../../share/team_board { Sighting }
import ./wording

// What has become of a report.
pub type Status =
  | waiting
  | arrived  // It stands, but the phone's copy of the relay may not have it yet.
  | second(first: Sighting)
  | refused(reason: Text)
  | not_taken  // Its witness is off the team, or the relay has been deleted.

// Where a report was made, in words that don't need the board.
pub data Label { relay_name: Text, zone: Text, place: Text }

pub fn Label.new(board: Board, exchange: Exchange) -> Label {
  Label { relay_name: board.name, zone: board.zone, place: wording.place(board, exchange) }
}

// `number` gives the order that they were made in, which a clock that's set back wouldn't.
pub data KeptReport {
  key id: Text,
  number: Int,
  relay_id: Text,
  account_key: Text,
  spot: Spot,
  time: Moment,
  label: Label,
  status: Status = :waiting,
  may_have_arrived: Bool = false,  // A try at it went out, and got no answer.
}

pub KeptReport is Json { is_saved = true }

pub fn KeptReport.is_unsent(self) -> Bool { @status is :waiting | :refused(_) }

const prefix = "report/"

var stored = read_all()

// Changes that the phone had no room for. After a reload, the server gives the same news again.
var unstored = Map<Text, KeptReport>()

live other_tabs = storage.watch(prefix, on.outside_change: @stored = read_all())

// The oldest comes first.
pub live all = @stored.map(report => @unstored.get(report.id) else report)

// A report is stored before it's sent, in case the tab goes. While its form holds it, nothing else
// lists, counts or sends it.
var held = Set<Text>()

pub live listed = @all.filter(report => not @held.has(report.id))

pub fn hold(id: Str) { _ = @held.add(id) }

pub fn release(id: Str) { _ = @held.swap_remove(id) }

fn read_all() -> List<KeptReport> {
  Storage.keys(:unsent)
    .filter(key => key.starts_with(prefix))
    .filter_map(key => json.try_decode<KeptReport>(try Storage.get(:unsent, key)))
    .sorted_by(report => report.number)
}

pub fn next_number() -> Int { (read_all().last()?.number else 0) + 1 }

// Returns false if the phone can't store it.
pub fn add(report: KeptReport) -> Bool {
  is_stored = Storage.set(:unsent, "{prefix}{report.id}", json.encode(report))
  @stored = read_all()
  is_stored
}

// Returns whether that's news. It doesn't bring back a report that another tab has removed. Two
// tries at a report can be answered in either order, so nothing takes the place of hearing that the
// server has taken it.
pub fn settle(id: Str, status: Status) -> Bool {
  report = latest(id) else return false
  if report.status == status or report.status is :arrived | :second(_) { return false }
  save(KeptReport { ..report, status })
  true
}

pub fn note_unanswered(id: Str) {
  if latest(id) is some(report) and not report.may_have_arrived {
    save(KeptReport { ..report, may_have_arrived: true })
  }
}

pub fn give_up_on(relay_id: Str) {
  for report in @all.filter(it => it.relay_id == relay_id) {
    if report.status is :arrived { remove(report.id) } else { _ = settle(report.id, :not_taken) }
  }
}

fn latest(id: Str) -> KeptReport? {
  @stored = read_all()
  @all.first_where(it => it.id == id)
}

fn save(report: KeptReport) {
  if add(report) { _ = @unstored.swap_remove(report.id) } else { @unstored[report.id] = report }
}

pub fn remove(id: Str) {
  _ = Storage.set(:unsent, "{prefix}{id}", none)
  _ = @unstored.swap_remove(id)
  @stored = read_all()
}
