// Gives a scene a plan that an earlier release could save, and this one refuses.
import server/private_rows { read_as }
import server/rules
import server/saved_state
import server/scenarios { kill, main_host, start }
import ../../share/race { Plan }
import ../relay { Relay }
import ../state { database }

// Stops the server to save a copy of a relay with this start and zone. Returns the copy's id.
pub fn copy_with_plan(id: Text, starts_at: Moment, zone: Text) -> Text {
  kill()
  main_host().run_function(() => {
    with saved_state.Store = database.open(state.store_options) {
      database.change(rules.no_caller(), (db, _) => {
        stored = db.relays.get(id) else panic("there's no such relay")
        relay = stored.read(read_as(id)) else panic("a relay owns its row")
        plan = Plan { ..relay.plan, starts_at, zone }
        db.add("old", Relay {
          ..relay,
          plan,
          invitation_code: "join-old",
          family_code: "follow-old",
        })
      })
    }
  })

  start([])
  "old"
}
