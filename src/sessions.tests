// How long a sign-in lasts.
import test_tabs
import server/scenarios { day, wait }
import ./main { play }
import ./van { finish, new_van }

with scenarios

test "a sign-in that's used daily goes on, and one that's left for 31 days ends" with test_tabs {
  set_time_limit(5m)
  play(() => {
    van = new_van()
    van.board(van.cy).close()

    // After the first month Bo comes less often, since each visit takes half a second to test.
    for days in 1..=300 {
      wait(day, jumps: 1)
      if days > 31 and days % 25 != 0 { continue }
      tab = van.board(van.bo)
      expect finish(tab).ends_with("11:00 AM")
      if days == 31 or days == 300 {
        tab.set_network(:offline)
        tab.reload()
        expect finish(tab) == "Mar 1, 11:00 AM"
        tab.set_network(:ok)
      }

      tab.close()
      if days == 31 {
        unused = van.board(van.cy)
        expect unused.is_visible("Sign in") and finish(unused) == ""
        unused.close()
      }
    }
  })
}
