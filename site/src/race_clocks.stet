// What a race's clocks show. The page carries the server's rules for every zone, since a browser's
// own may be older or newer.
import locale
import time
import tzdata
import zone { Zone }
import ../../share/time_zones

// If the page has no rules for the zone, as when a later release has added it, UTC stands in.
pub type RaceClocks { rules: Zone? }

// This parses the zone's rules, so a table or a list makes one for all of its rows.
pub fn RaceClocks.new(zone_name: Str) -> RaceClocks {
  RaceClocks {
    rules: if zone_name == time_zones.placeholder { none } else { tzdata.load(zone_name) },
  }
}

pub fn RaceClocks.is_stand_in(self) -> Bool { @rules is none }

fn RaceClocks.offset_at(self, moment: Moment) -> Duration {
  if @rules is some(rules) { 1s * rules.offset_at(moment).seconds } else { 0s }
}

pub fn RaceClocks.day(self, moment: Moment) -> time.Date { time.date(moment + @offset_at(moment)) }

pub fn RaceClocks.time_of_day(self, moment: Moment) -> time.TimeOfDay {
  time.time_of_day(moment + @offset_at(moment))
}

pub fn RaceClocks.show(self, moment: Moment, with_seconds: Bool = false) -> Text {
  shown = locale.time(@time_of_day(moment), with_seconds: with_seconds)
  if @is_stand_in() { "{shown} UTC" } else { shown }
}

// When the clocks show this time, earliest first. They show it twice if they go back over it, and a
// time that they skip is moved forward.
pub fn RaceClocks.moments_showing(self, day: time.Date, of_day: time.TimeOfDay) -> List<Moment> {
  shown = day.at(of_day)
  by_old_clocks = shown - @offset_at(shown - 24h)
  by_new_clocks = shown - @offset_at(shown + 24h)
  fitting = [by_old_clocks, by_new_clocks].filter(it => it + @offset_at(it) == shown)
  if by_old_clocks == by_new_clocks or fitting.is_empty() { [by_old_clocks] } else { fitting }
}
