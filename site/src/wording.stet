// How times, paces and places are written.
import locale
import ../../share/board { Board, BoardLeg, Exchange }
import ../../share/exchanges
import ../../share/team_board { Sighting }
import ../../share/units { Hundredths, Unit }
import ./kept_reports { KeptReport }
import ./race_clocks { RaceClocks }

// A time on the race's clocks, with its day unless that's today.
pub fn time(clocks: RaceClocks, at: Moment, now: Moment) -> Text {
  (of_day, day, today) = (clocks.show(at), clocks.day(at), clocks.day(now))
  if day == today { return of_day }

  // A weekday names just one day in the week that began yesterday.
  if (day.start_of_day() - today.start_of_day()) / 24h is not -1..=5 {
    return "{locale.date(day, :month_and_day)}, {of_day}"
  }

  "{locale.weekday_name(day.weekday(), short: true)} {of_day}"
}

pub fn full_time(zone_name: Str, at: Moment) -> Text {
  clocks = RaceClocks(zone_name)
  "{locale.date(clocks.day(at), :full)} at {clocks.show(at)}"
}

pub fn zone(name: Str) -> Text {
  shown = if RaceClocks(name).is_stand_in() { "UTC" } else { name }
  "{(shown.cut_last('/').1 else shown).replace("_", " ")} time"
}

// This rounds down, so that nobody is promised more rest than they have.
pub fn span(length: Duration) -> Text {
  minutes = length / 1m
  if minutes >= 48 * 60 { return "{minutes / (24 * 60)} d {minutes / 60 % 24} h" }
  if minutes >= 60 { "{minutes / 60} h {minutes % 60} min" } else { "{minutes} min" }
}

expect [span(119s), span(1h), span(47h + 59m), span(51h)]
  == ["1 min", "1 h 0 min", "47 h 59 min", "2 d 3 h"]

pub fn countdown(ready_at: Moment, now: Moment) -> Text {
  if ready_at - now < 1m { "Be ready now" } else { "in {span(ready_at - now)}" }
}

pub fn pace(per_unit: Duration, unit: Unit) -> Text {
  seconds = (per_unit + 500ms).seconds()
  "{seconds / 60}:{(seconds % 60).zero_pad(2)}/{unit.symbol}"
}

expect pace(479.6s, :miles) == "8:00/mi"

pub fn distance(length: Hundredths, unit: Unit) -> Text {
  "{locale.number(F64(length.units) / 100.0)} {unit.symbol}"
}

pub fn runner(leg: BoardLeg) -> Text { leg.runner else "Unassigned" }

pub fn exchange(board: Board, number: Int) -> Text {
  if number == 0 { return "Start" }
  if number == board.legs.size { "Finish" } else { "Exchange {number}" }
}

// An exchange in the middle of a sentence, as in "exchange 3 (Mill Creek)".
pub fn place(board: Board, at: Exchange) -> Text {
  name = exchanges.name_of(at.number, board.legs.size)
  if at.place.is_blank() { name } else { "{name} ({at.place})" }
}

pub fn handoff(board: Board, number: Int) -> Text {
  match (board.legs.get(number - 1), board.legs.get(number)) {
    (some(incoming), some(outgoing)) => "{runner(incoming)} to {runner(outgoing)}"
    (none, some(outgoing)) => "{runner(outgoing)} starts"
    (some(incoming), none) => "{runner(incoming)} finishes"
    (none, none) => ""
  }
}

pub fn sighting(zone_name: Str, seen: Sighting) -> Text {
  "{seen.name}'s {RaceClocks(zone_name).show(seen.time, with_seconds: true)}"
}

// This may be all that's left of the time, so it has the seconds, and the date unless it's today.
pub fn kept_report(report: KeptReport, now: Moment) -> Text {
  label = report.label
  clocks = RaceClocks(label.zone)
  of_day = clocks.show(report.time, with_seconds: true)
  day = clocks.day(report.time)
  if day != clocks.day(now) {
    return "Your {of_day} on {locale.date(day, :month_and_day)} for {label.place}"
  }

  "Your {of_day} for {label.place}"
}

pub fn came_second(zone_name: Str, first: Sighting) -> Text {
  "{sighting(zone_name, first)} stands. The captain can see your time too."
}
