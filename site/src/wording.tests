import messages
import tzdata

test "times on different days never read the same" {
  planned_start = Clock.now()
  board = Board { name: "Coast Relay", zone: "UTC", unit: :miles, planned_start, legs: [] }
  now = planned_start + 24h * each(-20..=20)
  with Intl = messages.English {} {
    shown = List.filled_by(81, n => time(board, now + 24h * (n - 40), now))
    expect Set.of(shown).size == shown.size

    // A reader takes a bare weekday for one within a week of today.
    for n, text in shown { expect text.has(',') or (n - 40).abs() < 7 }
  }
}

test "a zone that the reader's device doesn't know is called UTC, as its times are" {
  // This knows only UTC.
  with Intl = messages.English {} {
    for name in tzdata.names() { expect zone(name) == "UTC time" }
  }
}
