// The day of the tests' races, and its times.
import time
import ../relays { Details }

// A time on the day of the race.
pub fn today(clock: Str) -> Moment {
  day = time.Date { year: 2027, month: 3, day: 1 }
  day.at(time.TimeOfDay.parse(clock) else panic("that isn't a time"))
}

// Scenes begin just after 09:00 UTC on this day.
pub fn details_at(hour: time.Hour, zone_name: Str = "UTC") -> Details {
  Details {
    name: "Coast Relay",
    start_date: time.Date { year: 2027, month: 3, day: 1 },
    start_time: time.TimeOfDay { hour, minute: 0, second: 0, ms: 0 },
    zone: zone_name,
  }
}
