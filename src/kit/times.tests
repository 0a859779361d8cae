// The clocks of the tests' races. A scene begins just after 8:00 on them, on 2027-03-01. They're an
// hour behind UTC, so that a screen which shows UTC by mistake is caught.
import time
import server/scenarios { wait }
import ../relays { Details }

pub const race_zone = "Atlantic/Cape_Verde"

const behind_utc = 1h
const first_day = time.Date { year: 2027, month: 3, day: 1 }

// When the race's clocks show this time, such as "08:48", on the day that a scene begins.
pub fn today(clock: Str) -> Moment {
  first_day.at(time.TimeOfDay.parse(clock) else panic("that isn't a time")) + behind_utc
}

// What the race's clocks show, such as "08:48:00".
pub fn clock_at(moment: Moment) -> Text { "{time.time_of_day(moment - behind_utc)}" }

pub fn wait_until(clock: Str) { wait(today(clock) - Clock.now()) }

// A plan to start at this hour, on the day that a scene begins.
pub fn details_at(hour: time.Hour, zone_name: Str = race_zone) -> Details {
  Details {
    name: "Coast Relay",
    start_date: first_day,
    start_time: time.TimeOfDay { hour, minute: 0, second: 0, ms: 0 },
    zone: zone_name,
  }
}
