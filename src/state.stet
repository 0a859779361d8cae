// What the server saves, and the rules that it follows. Rows are held in memory, and each change is
// synced to a log on disk before the reply is sent.
import codec
import sha256
import server/members
import server/private_rows { Private, read_as }
import server/saved_state
import server/store
import ./relay { max_relays_per_account, Relay }
import ./roles { Role }
import ./rules

// A form shows the message that follows each `where`.
pub type UserName = Text
  where not it.is_blank() and it.char_count() <= 100, "Enter a name of up to 100 characters."

pub data RelayIndexes { member: store.Index<Text>, link: store.Index<Text> }

// An index isn't private, so a link is found by the hash of its code.
pub fn link_key(code: Str) -> Text { codec.hex(sha256.sha256(code)) }

pub RelayIndexes is store.Indexes<Text, Private<Relay>> {
  fn add_keys(edit self, _id: Text, stored: Private<Relay>) {
    relay = stored.read_for_index(@member)
    @link.add_unique(link_key(relay.invitation_code))
    @link.add_unique(link_key(relay.family_code))
    for teammate in relay.team {
      if teammate.account_id is some(account_id) { @member.add(account_id) }
    }
  }
}

// This says that a report has arrived, even if its handoff has since been removed.
pub data Receipt { was_first: Bool }

pub type State {
  // By user id. Show these to others, and not email addresses.
  pub names: store.Table<Text, UserName> = store.Table(),

  // By id, which is also each row's owner. Only access.stet and the rules can look inside one.
  // Only the four methods below can change the table.
  pub readonly relays: store.Table<Text, Private<Relay>, store.InMemory, RelayIndexes> =
    store.Table(),

  // By the ids of the relay, the witness's account and the report. A phone may send a report again
  // at any time, so these last as long as their relay.
  pub readonly receipts: store.Table<(Text, Text, Text), Receipt> = store.Table(),
}

pub fn State.add(edit self, id: Str, take relay: Relay) { @relays.insert(id, Private(id, relay)) }

// Every caller has to prove that the relay's handoffs are as they were, even for the captain.
pub fn State.save(edit self, id: Str, take relay: Relay) {
  proved require @saved(id) is some(was) and identical(relay.handoffs, was.handoffs)

  @relays.put(id, Private(id, relay))
}

// main.stet says which calls may use these two.
pub fn State.save_handoff(edit self, id: Str, take relay: Relay, exchange: Size) {
  proved require @saved(id) is some(was) and relay.handoffs.differs_only_at(was.handoffs, exchange)

  @relays.put(id, Private(id, relay))
}

pub fn State.delete(edit self, id: Str) {
  @relays.remove(id)
  _ = @receipts.remove_range(:under(id))
}

// This panics if the report has one already, and so nothing is saved.
pub fn State.add_receipt(edit self, id: Str, account_id: Str, report_id: Str, receipt: Receipt) {
  @receipts.insert((id, account_id, report_id), receipt)
}

pub fn State.relay_count(self, account_id: Str) -> Int {
  @relays.count_by(it => it.member, account_id)
}

// These are how a claim names a saved relay, by its id or by the code of one of its links.
pub spec fn State.saved(self, id: Str) -> Relay? { @relays.row(id)?.read(read_as(id)) }

pub spec fn State.linked(self, code: Str) -> Relay? {
  (id, stored) = try @relays.find(it => it.link, link_key(code))
  stored.read(read_as(id))
}

pub State is store.Tables

pub const database = saved_state.Database<State>.new()

// Users sign in with an email address that they've shown is theirs. Their session is in a cookie.
pub const store_options: saved_state.Options = saved_state.Options {
  members: members.Options {
    token_transport: :cookie,
    // Teams join about a month ahead, and a sign-in that's in use mustn't run out mid-race.
    lifetime: 24h * 365,
    idle_timeout: 24h * 30,
    names: :confirmed_emails,
    // So that an admin who leaves can be removed by another. Any admin can then demote or disable
    // the rest, so say that in your README.
    top_role: Role.admin.rank(),
  },
}

pub State is saved_state.Stored {
  keeps_members = true
  keeps_jobs = true
  staff_role = Role.staff.rank()  // The lowest rank for an export that takes `Staff`.

  // This runs after every change, whichever mutation, job or sign-up made it. If a rule is broken,
  // nothing is saved. That handoffs rise in time is a rule of their type, in handoffs.stet.
  fn rules(before: State, after: State, edit tx: saved_state.Tx) {
    // A new table won't compile until it's listed here. Give it a rule, or write `name: _`.
    State { names, relays, receipts } = after

    only_own_name = names.all_changes(before.names, (member_id, _, _) => member_id == tx.user_id)
    tx.guard_rule(
      "only staff can set someone else's name",
      only_own_name or tx.role >= Role.staff.rank(),
    )

    first_stands = relays.all_changes(before.relays, (id, old_row, new_row) => {
      was = old_row?.read(read_as(id)) else return true
      was.captain_account_id == tx.user_id
        or (new_row?.read(read_as(id)) is some(now)
          and rules.reports_stand(was.handoffs, now.handoffs))
    })

    kept_first_stands = tx.keeps_rule("a report stands until the captain corrects it", first_stands)
    proved require kept_first_stands

    only_captain_settles = relays.all_changes(before.relays, (id, old_row, new_row) => {
      was = old_row?.read(read_as(id)) else return true
      now = new_row?.read(read_as(id)) else return true
      was.captain_account_id == tx.user_id or rules.settles_nothing(tx.user_id, was, now.handoffs)
    })

    kept_only_captain_settles =
      tx.keeps_rule("only the captain settles a handoff", only_captain_settles)
    proved require kept_only_captain_settles

    in_own_name = relays.all_changes(before.relays, (id, old_row, new_row) => {
      now = new_row?.read(read_as(id)) else return true
      was = old_row?.read(read_as(id)) else return now.handoffs.recorded.is_empty()
      rules.new_reports_are_own(tx.user_id, was, now.handoffs)
    })

    kept_in_own_name = tx.keeps_rule("nobody reports under another name", in_own_name)
    proved require kept_in_own_name

    only_own_entry = relays.all_changes(before.relays, (id, old_row, new_row) => {
      was = old_row?.read(read_as(id)) else return true
      was.captain_account_id == tx.user_id
        or (new_row?.read(read_as(id)) is some(now)
          and rules.teammate_may_change(tx.user_id, was, now))
    })

    kept_only_own_entry =
      tx.keeps_rule("only the captain changes the relay, or anyone else's entry", only_own_entry)
    proved require kept_only_own_entry

    have_happened = relays.all_changes(before.relays, (id, old_row, new_row) => {
      now = new_row?.read(read_as(id)) else return true
      was = old_row?.read(read_as(id)) else return now.handoffs.recorded.is_empty()
      rules.new_times_have_happened(was.handoffs, now.handoffs, tx.now)
    })

    kept_have_happened =
      tx.keeps_rule("no handoff is recorded before it has happened", have_happened)
    proved require kept_have_happened

    legs_stay = relays.all_changes(before.relays, (id, old_row, new_row) => {
      now = new_row?.read(read_as(id)) else return true
      rules.finished_legs_stay(old_row?.read(read_as(id)) else now, now)
    })

    tx.guard_rule("a recorded handoff stays at its exchange", legs_stay)

    runners_are_known = relays.all_changes(before.relays, (id, _, new_row) => {
      rules.runners_are_on_team(new_row?.read(read_as(id)) else return true)
    })

    tx.guard_rule("every leg's runner is on the team", runners_are_known)

    are_distinct = relays.all_changes(before.relays, (id, old_row, new_row) => {
      now = new_row?.read(read_as(id)) else return true
      was = old_row?.read(read_as(id)) else return rules.teammates_stay_distinct([], now.team)
      was.team == now.team or rules.teammates_stay_distinct(was.team, now.team)
    })

    tx.guard_rule("no two teammates share an id or a name", are_distinct)

    within_limits = relays.all_changes(before.relays, (id, old_row, new_row) => {
      now = new_row?.read(read_as(id)) else return true
      rules.stays_within_limits(old_row?.read(read_as(id)) else now, now)
    })

    tx.guard_rule("a relay stays within its limits", within_limits)

    most_relays = max(max_relays_per_account, before.relay_count(tx.user_id))
    tx.guard_rule("nobody joins too many relays", after.relay_count(tx.user_id) <= most_relays)

    receipts_stay = receipts.all_changes(before.receipts, (key, old_row, new_row) => {
      if old_row is none { key.1 == tx.user_id } else { new_row is none and not relays.has(key.0) }
    })

    tx.guard_rule("a receipt is its witness's, and lasts as long as its relay", receipts_stay)

    // The rules above would skip a row that they couldn't read.
    is_readable = relays.all_changes(before.relays, (id, _, row) => row is none or row?.owner == id)
    kept_is_readable = tx.keeps_rule("a relay's row is owned by that relay", is_readable)
    proved require kept_is_readable
  }
}
