// How long a sign-in lasts.
import test_tabs
import server/scenarios { day, kill, start, wait }
import ./account
import ./kit/accounts { joined }
import ./kit/crew { race_under_way }
import ./kit/screens { finish }
import ./main { play }

with scenarios

test "a sign-in that's used daily goes on, and one that's left for 31 days ends" with test_tabs {
  set_time_limit(5m)
  play(() => {
    crew = race_under_way()
    crew.open(crew.cy).close()

    // After the first month Bo comes less often, since each visit takes half a second to test.
    for days in 1..=300 {
      wait(day, jumps: 1)
      if days > 31 and days % 25 != 0 { continue }
      tab = crew.open(crew.bo)
      expect finish(tab).ends_with("11:00 AM")
      if days == 31 or days == 300 {
        tab.set_network(:offline)
        tab.reload()
        expect finish(tab) == "Mar 1, 11:00 AM"
        tab.set_network(:ok)
      }

      tab.close()
      if days == 31 {
        unused = crew.open(crew.cy)
        expect unused.is_visible("Sign in") and finish(unused) == ""
        unused.close()
      }
    }
  })
}

fn is_signed_in(person: scenarios.TestClient) -> Bool {
  person.post_call(Server.account.my_name()).status() == 200
}

// The hours since the last use. 30 days are 720.
type Pause = Int where 1 <= it <= 719

test "a sign-in ends only after 30 days with no use, or a year after it began" (
  usual_pause: Pause,
  uses: u8,
  is_restarted: Bool,
) {
  set_time_limit(5m)
  play(() => {
    bo = joined("Bo")
    year_ends = Clock.now() + day * 365
    for number in 0..uses {
      wait(1h * if number % 2 == 0 { 719 } else { usual_pause }, jumps: 1)
      if is_restarted {
        kill()
        start([])
      }

      expect is_signed_in(bo) == (Clock.now() < year_ends)
      if Clock.now() >= year_ends { return }
    }

    wait(721h, jumps: 1)
    expect not is_signed_in(bo)
  })
}

test "a sign-in's last hour is the one before its year is up" {
  play(() => {
    bo = joined("Bo")
    for _ in 0..13 {
      wait(day * 28, jumps: 1)
      expect is_signed_in(bo)
    }

    wait(23h, jumps: 1)
    expect is_signed_in(bo)
    wait(61m, jumps: 1)
    expect not is_signed_in(bo)
  })
}
