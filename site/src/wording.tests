import messages
import tzdata
import ../../share/time_zones

test "times on different days never read the same" {
  clocks = RaceClocks("UTC")
  now = Clock.now() + 24h * each(-20..=20)
  with Intl = messages.English {} {
    shown = List.filled_by(81, n => time(clocks, now + 24h * (n - 40), now))
    expect Set.of(shown).size == shown.size

    // A reader takes a bare weekday for one within a week of today.
    for n, text in shown { expect text.has(',') or (n - 40).abs() < 7 }
  }
}

test "in any zone, a time is what the server's rules say, whatever the device knows" (
  zone_number: u16,
  minutes: u32,
) {
  names = tzdata.names().filter(it => it != time_zones.placeholder)
  name = names[Int(zone_number) % names.size]
  clocks = tzdata.load(name) else panic("it's listed")
  at = Moment.epoch() + 1m * (Int(minutes) % (100 * 365 * 24 * 60))

  // This knows only UTC.
  with Intl = messages.English {} {
    expect time(RaceClocks(name), at, at) == clocks.format("%-I:%M %p", at)
    expect time(RaceClocks(name), at, at + 240h) == clocks.format("%b %-d, %-I:%M %p", at)
    expect sighting(name, Sighting { time: at, name: "Bo" })
      == clocks.format("Bo's %-I:%M:%S %p", at)
  }
}

test "a zone that the page has no rules for is called UTC, as its times are" {
  name = each("America/Newly_Named", time_zones.placeholder)
  with Intl = messages.English {} {
    expect zone(name) == "UTC time" and RaceClocks(name).show(Moment.epoch()) == "12:00 AM UTC"
  }
}
