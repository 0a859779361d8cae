// The handoffs that a relay has recorded. Exchange 0 is the start, and exchange n ends leg n.
import server/store

pub data Report { time: Moment, teammate_id: Text, name: Text }

// `standing` is the first report, or else the captain's correction. The later ones change nothing,
// but are kept for the captain to weigh.
pub data Handoff { standing: Report, is_corrected: Bool = false, later: List<Report> = [] }

// Another exchange's handoff, which a time would be on the wrong side of.
pub data OutOfOrder { exchange: Size, time: Moment }

pub type Handoffs { pub readonly recorded: Map<Size, Handoff> = Map() }
  // Recorded handoffs rise in time along the course.
  // allow(slow-guard): a relay has at most 201 exchanges.
  claim every i, first in @recorded {
    every j, second in @recorded {
      if i < j { first.standing.time < second.standing.time }
    }
  }

pub Handoffs is store.Row

pub fn Handoffs.new() -> Handoffs { Handoffs {} }

pub fn Handoffs.time_at(self, exchange: Size) -> Moment? { @recorded.get(exchange)?.standing.time }

// The recorded exchange that's furthest along the course.
pub fn Handoffs.furthest(self) -> Size? { @recorded.keys().max() }

spec fn Handoffs.is_in_order(self, exchange: Size, time: Moment) -> Bool {
  every other, handoff in @recorded {
    (other >= exchange or handoff.standing.time < time)
      and (other <= exchange or time < handoff.standing.time)
  }
}

// A teammate has at most one later report of each handoff, which is their newest.
pub fn Handoffs.report(edit self, exchange: Size, report: Report) {
  // The first report stands.
  claim every other, handoff in old @recorded { @recorded.get(other)?.standing == handoff.standing }
  claim succeeds == (old @recorded.has(exchange) or (old self).is_in_order(exchange, report.time))
  claim if succeeds and not old @recorded.has(exchange) { @time_at(exchange) == report.time }

  if @recorded.get(exchange) is some(first) {
    others = first.later.filter(it => it.teammate_id != report.teammate_id)
    @recorded[exchange] = Handoff { ..first, later: others + [report] }
  } else {
    @check_order(exchange, report.time)
    @recorded[exchange] = Handoff { standing: report }
  }
}

// Settles a handoff's time, which dismisses its later reports.
pub fn Handoffs.correct(edit self, exchange: Size, correction: Report) {
  claim succeeds == (old self).is_in_order(exchange, correction.time)
  claim if succeeds { @time_at(exchange) == correction.time }
  claim every other: Size {
    other == exchange or @time_at(other) == (old self).time_at(other)
  }

  @check_order(exchange, correction.time)
  @recorded[exchange] = Handoff { standing: correction, is_corrected: true }
}

pub fn Handoffs.remove(edit self, exchange: Size) { _ = @recorded.swap_remove(exchange) }

// Fails with the nearest handoff that's in the way.
fn Handoffs.check_order(self, exchange: Size, time: Moment) {
  claim succeeds == @is_in_order(exchange, time)

  in_the_way = @recorded
    .map((other, handoff) => OutOfOrder { exchange: other, time: handoff.standing.time })
    .filter(
      it => (it.exchange < exchange and it.time >= time)
        or (it.exchange > exchange and it.time <= time)
    )
  if in_the_way.min_by(it => (it.exchange - exchange).abs()) is some(nearest) { fail nearest }
}
