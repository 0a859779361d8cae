import ../share/paces
import ../share/projection { exchange_times }
import ../share/units { Distance, Pace, PaceEstimate }
import ../share/handoffs { Report }
import ./kit/sample { leg_to, report_at, sample_relay }
import ./kit/times { clock_at, today }
import ./relay { Relay, Teammate }

fn clocks(relay: Relay) -> Text {
  exchange_times(relay.race()).map(moment => clock_at(moment)).join(" ")
}

test "before the start, every exchange is projected from the plan and the expected paces" {
  expect clocks(sample_relay()) == "06:00:00 06:48:00 07:24:00 08:14:00 08:38:00 09:45:30"
}

test "a late start moves everything" {
  expect clocks(sample_relay([(0, "06:05")]))
    == "06:05:00 06:53:00 07:29:00 08:19:00 08:43:00 09:50:30"
}

test "a measured leg changes that runner's later legs, and nobody else's" {
  // Ann ran 7:00 a mile, so her three miles to the quarry now take 21 minutes.
  expect clocks(sample_relay([(0, "06:00"), (1, "06:42")]))
    == "06:00:00 06:42:00 07:18:00 08:08:00 08:29:00 09:36:30"
}

test "several measured legs count by their distance" {
  // 42 and 30 minutes make 72 for 9 miles. Averaging 7:00 and 10:00 would give 8:30.
  relay = sample_relay([(0, "06:00"), (1, "06:42"), (3, "08:00"), (4, "08:30")])
  expect paces.estimate(relay.race(), "a") == PaceEstimate { per_unit: 8m, source: :actual }
}

test "the legs on either side of a missed handoff measure nobody, until it's reported" {
  // The 70 minutes are shared 48 to 36, and Ann and Bo keep their expected paces.
  var relay = sample_relay([(0, "06:00"), (2, "07:10")])
  expect clocks(relay) == "06:00:00 06:40:00 07:10:00 08:00:00 08:24:00 09:31:30"

  relay.handoffs.report(1, report_at("06:42"))
  expect clocks(relay) == "06:00:00 06:42:00 07:10:00 08:00:00 08:21:00 09:13:30"
}

test "a missed handoff between two of the longest legs is put halfway" {
  var relay = sample_relay([(0, "06:00")])
  relay.team[0].pace = Pace { seconds: 1800 }
  relay.legs = [leg_to("Pass", 500.0, "a"), leg_to("Sea", 500.0, "a")]
  relay.handoffs.report(2, Report { ..report_at("06:00"), time: today("06:00") + 500h })
  expect exchange_times(relay.race())[1] == today("06:00") + 250h
}

test "the planned start doesn't stand in for a missed one" {
  expect clocks(sample_relay([(1, "07:00")]))
    == "06:12:00 07:00:00 07:36:00 08:26:00 08:50:00 09:57:30"
}

test "a course can be empty, or have a leg with no runner" {
  var relay = sample_relay()
  relay.legs = []
  expect clocks(relay) == "06:00:00"
  relay.plan.unit = :kilometers
  relay.legs = [leg_to("Mill", 10.0, none)]
  expect clocks(relay) == "06:00:00 07:00:00"
}

type Exchange = Int where 0 <= it <= 5

test "whatever is reported, the board keeps each first time that was in order" (
  reports: List<(Exchange, u8)>,
) {
  var relay = sample_relay(), kept = Map<Int, Moment>()
  for (exchange, minutes) in reports {
    seen = today("04:00") + 1m * minutes
    is_in_order = kept.all((other, at) => if other < exchange { at < seen } else { at > seen })
    if is_in_order and not kept.has(exchange) { kept[exchange] = seen }
    is_refused =
      relay.handoffs.report(exchange, Report { ..report_at("04:00"), time: seen }) fails _
    expect is_refused == not kept.has(exchange)
  }

  times = exchange_times(relay.race())
  expect kept.all((exchange, at) => times[exchange] == at) and times == times.sorted()
}
