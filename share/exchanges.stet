// What the server and the page both know about exchanges.

// The start and the finish are reported just as the handoffs between them are.
pub fn name_of(exchange: Int, leg_count: Int) -> Text {
  if exchange == 0 { return "the start" }
  if exchange == leg_count { "the finish" } else { "exchange {exchange}" }
}

// A time that's earlier than this is a slip of the date, or someone trying the button.
pub fn earliest_time(planned_start: Moment) -> Moment { planned_start - 24h }

// This allows for a watch that's a little fast.
pub fn has_happened(time: Moment, clock: Moment) -> Bool { time <= clock + 2m }
