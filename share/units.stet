// The units that a relay is measured in.
import time

// `usual_pace` stands in for a runner who hasn't given one.
pub table Unit | symbol: Str | label: Str   | usual_pace: Duration {
  miles        | "mi"        | "Miles"      | 10m
  kilometers   | "km"        | "Kilometers" | 6m
}

pub type Hundredths = Decimal(2)

// A leg's length, in its relay's unit.
pub type Distance = Hundredths where 0.1 <= it <= 500, "Enter a distance from 0.1 to 500."

// The lengths of a split leg's two parts, or none if either would be too short.
pub fn parts_of(whole: Distance, first: Hundredths) -> (Distance, Distance)? {
  claim (result is none) == (first.units < 10 or whole.units - first.units < 10)
  claim if result is some((one, other)) { one == first and one.units + other.units == whole.units }

  first_part = try Distance.of(first)
  (first_part, try Distance.of(whole - first_part))
}

pub fn pace_over(distance: Distance, took: Duration) -> Duration { took * 100 / distance.units }

// This is to the nearest second, and at least one, so that no two exchanges are due at once.
pub fn time_to_run(distance: Distance, pace: Duration) -> Duration {
  spec exact = pace * distance.units / 100
  claim result >= 1s
  claim result == nearest_second(exact)
  claim if exact >= 1s { (result - exact).abs() < 1s }

  max((pace * distance.units / 100 + 500ms).round_down(1s), 1s)
}

pub spec fn nearest_second(exact: Duration) -> Duration {
  if exact < 1s { 1s } else { (exact + 500ms).round_down(1s) }
}

pub type PaceSource = actual | expected | assumed

// The pace that a runner's remaining legs are projected at.
pub data PaceEstimate { per_unit: time.Milliseconds, source: PaceSource }

pub type PaceSeconds = Int where 60 <= it < 3600

// How long someone expects to take for a mile or a kilometer. It's typed and shown as 8:30.
pub data Pace { seconds: PaceSeconds }

pub Pace is Shown {
  fn text(self) -> Text { "{@seconds / 60}:{(@seconds % 60).zero_pad(2)}" }
}

pub Pace is FromText {
  misfit = "must be minutes and seconds, such as 8:30"

  // "8.5" and "8:5" are refused, since people mean different things by them.
  fn read(text: Str) -> Pace? {
    (before, after) = text.cut(':')
    seconds_text = after else "00"
    minutes = try before.parse_digits(10)
    seconds = try seconds_text.parse_digits(10)
    if minutes >= 60 or seconds >= 60 or seconds_text.size != 2 { return none }
    Pace { seconds: try PaceSeconds.of(minutes * 60 + seconds) }
  }
}

expect Pace.read("8:05") == Pace { seconds: 485 }
expect Pace.read("9") == Pace { seconds: 540 }
expect "{Pace { seconds: 485 }}" == "8:05"

test "a pace that's unclear or impossible isn't read" {
  expect Pace.read(each("", "8.5", "8:5", "8:60", "0:30", "-8:30", "830", "8:30:00")) is none
}
