// What the server saves, and the rules that it follows. Rows are held in memory, and each change is
// synced to a log on disk before the reply is sent.
import codec
import sha256
import server/members
import server/private_rows { Private, read_as }
import server/saved_state
import server/store
import ./relay { max_relays_per_account, Relay }
import ./roles { Role }
import ./rules

// A form shows the message that follows each `where`.
pub type UserName = Text
  where not it.is_blank() and it.char_count() <= 100, "Enter a name of up to 100 characters."

pub data RelayIndexes { member: store.Index<Text>, link: store.Index<Text> }

// An index isn't private, so a link is found by the hash of its code.
pub fn link_key(code: Str) -> Text { codec.hex(sha256.sha256(code)) }

pub RelayIndexes is store.Indexes<Text, Private<Relay>> {
  fn add_keys(edit self, _id: Text, stored: Private<Relay>) {
    relay = stored.read_for_index(@member)
    @link.add_unique(link_key(relay.invitation_code))
    @link.add_unique(link_key(relay.family_code))
    for teammate in relay.team {
      if teammate.account_id is some(account_id) { @member.add(account_id) }
    }
  }
}

// This says that a report has arrived, even if its handoff has since been removed.
pub data Receipt { was_first: Bool }

pub type State {
  // By user id. Other people are shown these, and not email addresses.
  pub names: store.Table<Text, UserName> = store.Table(),

  // By id, which is also each row's owner. Only access.stet and the rules can look inside one.
  // Only `add`, `save`, `save_handoff` and `delete` can change the table.
  pub readonly relays: store.Table<Text, Private<Relay>, store.InMemory, RelayIndexes> =
    store.Table(),

  // By the ids of the relay, the witness's account and the report. A phone may send a report again
  // at any time, so these last as long as their relay.
  pub readonly receipts: store.Table<(Text, Text, Text), Receipt> = store.Table(),
}

pub fn State.add(edit self, id: Str, take relay: Relay) { @relays.insert(id, Private(id, relay)) }

// Every caller has to prove that the relay's handoffs are as they were, even for the captain.
pub fn State.save(edit self, id: Str, take relay: Relay) {
  proved require @saved(id) is some(was) and identical(relay.handoffs, was.handoffs)

  @relays.put(id, Private(id, relay))
}

// main.stet says which calls may use these two.
pub fn State.save_handoff(edit self, id: Str, take relay: Relay, exchange: Size) {
  proved require @saved(id) is some(was) and relay.handoffs.differs_only_at(was.handoffs, exchange)

  @relays.put(id, Private(id, relay))
}

pub fn State.delete(edit self, id: Str) {
  @relays.remove(id)
  _ = @receipts.remove_range(:under(id))
}

// This panics if the report has one already, and so nothing is saved.
pub fn State.add_receipt(edit self, id: Str, account_id: Str, report_id: Str, receipt: Receipt) {
  @receipts.insert((id, account_id, report_id), receipt)
}

pub fn State.relay_count(self, account_id: Str) -> Int {
  @relays.count_by(it => it.member, account_id)
}

// These are how a claim names a saved relay, by its id or by the code of one of its links.
pub spec fn State.saved(self, id: Str) -> Relay? { @relays.row(id)?.read(read_as(id)) }

pub spec fn State.linked(self, code: Str) -> Relay? {
  (id, stored) = try @relays.find(it => it.link, link_key(code))
  stored.read(read_as(id))
}

pub State is store.Tables

pub const database = saved_state.Database<State>.new()

// Users sign in with an email address that they've shown is theirs. Their session is in a cookie.
pub const store_options: saved_state.Options = saved_state.Options {
  members: members.Options {
    token_transport: :cookie,
    // Teams join about a month ahead, and a sign-in that's in use mustn't run out mid-race.
    lifetime: 24h * 365,
    idle_timeout: 24h * 30,
    names: :confirmed_emails,
    // Any admin can demote or disable the rest, so that one who leaves can be removed.
    top_role: Role.admin.rank(),
  },
}

pub State is saved_state.Stored {
  keeps_members = true
  keeps_jobs = true
  staff_role = Role.staff.rank()  // The lowest rank for an export that takes `Staff`.

  // This runs after every change, whichever mutation, job or sign-up made it. If a rule is broken,
  // nothing is saved. That handoffs rise in time is a rule of their type, in handoffs.stet.
  fn rules(before: State, after: State, edit tx: saved_state.Tx) {
    // A new table won't compile until it's listed here, and needs a rule too.
    State { names: _, relays: _, receipts: _ } = after
    change = Change { before, after, user_id: tx.user_id, role: tx.role, clock: tx.now }

    // These are proved of every change, as well as checked on saving.
    kept_first_stands =
      tx.keeps_rule("a report stands until the captain corrects it", change.first_stands())
    proved require kept_first_stands

    kept_only_captain_settles =
      tx.keeps_rule("only the captain settles a handoff", change.only_captain_settles())
    proved require kept_only_captain_settles

    kept_in_own_name = tx.keeps_rule("nobody reports under another name", change.in_own_name())
    proved require kept_in_own_name

    kept_only_own_entry = tx.keeps_rule(
      "only the captain changes the relay, or anyone else's entry",
      change.only_own_entry(),
    )
    proved require kept_only_own_entry

    kept_have_happened =
      tx.keeps_rule("no handoff is recorded before it has happened", change.have_happened())
    proved require kept_have_happened

    kept_is_readable = tx.keeps_rule("a relay's row is owned by that relay", change.is_readable())
    proved require kept_is_readable

    // These are only checked on saving.
    tx.guard_rule("only staff can set someone else's name", change.only_own_name())
    tx.guard_rule("a recorded handoff stays at its exchange", change.legs_stay())
    tx.guard_rule("every leg's runner is on the team", change.runners_are_known())
    tx.guard_rule("no two teammates share an id or a name", change.are_distinct())
    tx.guard_rule("a relay stays within its limits", change.within_limits())
    tx.guard_rule("nobody joins too many relays", change.few_enough_relays())
    tx.guard_rule(
      "a receipt is its witness's, and lasts as long as its relay",
      change.receipts_stay(),
    )
  }
}

// ## The rules' conditions, in the same order

// One change to what's saved, with who made it and when.
data Change { before: read State, after: read State, user_id: Text, role: Int, clock: Moment }

// Whether each relay that the change touched passes the test for what was done to it.
inline fn Change.all_relays(
  self,
  created: fn(Relay) -> Bool,
  edited: fn(Relay, Relay) -> Bool,
  deleted: fn(Relay) -> Bool,
) -> Bool {
  @after.relays.all_changes(@before.relays, (id, old_row, new_row) => {
    match (old_row?.read(read_as(id)), new_row?.read(read_as(id))) {
      (none, some(now)) => created(now)
      (some(was), some(now)) => edited(was, now)
      (some(was), none) => deleted(was)
      (none, none) => true
    }
  })
}

fn Change.is_by_captain(self, was: Relay) -> Bool { was.captain_account_id == @user_id }

inline fn Change.first_stands(self) -> Bool {
  @all_relays(
    created: _ => true,
    edited: (was, now) => @is_by_captain(was) or rules.reports_stand(was.handoffs, now.handoffs),
    deleted: was => @is_by_captain(was),
  )
}

inline fn Change.only_captain_settles(self) -> Bool {
  @all_relays(
    created: _ => true,
    edited: (was, now) => @is_by_captain(was) or rules.settles_nothing(@user_id, was, now.handoffs),
    deleted: _ => true,
  )
}

inline fn Change.in_own_name(self) -> Bool {
  @all_relays(
    created: now => now.handoffs.recorded.is_empty(),
    edited: (was, now) => rules.new_reports_are_own(@user_id, was, now.handoffs),
    deleted: _ => true,
  )
}

inline fn Change.only_own_entry(self) -> Bool {
  @all_relays(
    created: _ => true,
    edited: (was, now) => @is_by_captain(was) or rules.teammate_may_change(@user_id, was, now),
    deleted: was => @is_by_captain(was),
  )
}

inline fn Change.have_happened(self) -> Bool {
  @all_relays(
    created: now => now.handoffs.recorded.is_empty(),
    edited: (was, now) => rules.new_times_have_happened(was.handoffs, now.handoffs, @clock),
    deleted: _ => true,
  )
}

// `all_relays` would take a row that it couldn't read for one that wasn't there.
inline fn Change.is_readable(self) -> Bool {
  @after.relays.all_changes(@before.relays, (id, _, row) => row is none or row?.owner == id)
}

fn Change.only_own_name(self) -> Bool {
  @role >= Role.staff.rank()
    or @after.names.all_changes(@before.names, (member_id, _, _) => member_id == @user_id)
}

fn Change.legs_stay(self) -> Bool {
  @all_relays(
    created: now => rules.finished_legs_stay(now, now),
    edited: (was, now) => rules.finished_legs_stay(was, now),
    deleted: _ => true,
  )
}

fn Change.runners_are_known(self) -> Bool {
  @all_relays(
    created: now => rules.runners_are_on_team(now),
    edited: (_, now) => rules.runners_are_on_team(now),
    deleted: _ => true,
  )
}

fn Change.are_distinct(self) -> Bool {
  @all_relays(
    created: now => rules.teammates_stay_distinct([], now.team),
    edited: (was, now) => was.team == now.team or rules.teammates_stay_distinct(was.team, now.team),
    deleted: _ => true,
  )
}

fn Change.within_limits(self) -> Bool {
  @all_relays(
    created: now => rules.stays_within_limits(now, now),
    edited: (was, now) => rules.stays_within_limits(was, now),
    deleted: _ => true,
  )
}

fn Change.few_enough_relays(self) -> Bool {
  @after.relay_count(@user_id) <= max(max_relays_per_account, @before.relay_count(@user_id))
}

fn Change.receipts_stay(self) -> Bool {
  @after.receipts.all_changes(@before.receipts, ((relay_id, account_id, _), old_row, new_row) => {
    if old_row is none {
      account_id == @user_id
    } else {
      new_row is none and not @after.relays.has(relay_id)
    }
  })
}
