// The handoffs that a relay has recorded. Exchange 0 is the start, and exchange n ends leg n.
import json { Json }
import server/store

pub data Report { time: Moment, teammate_id: Text, name: Text }

// `standing` is the first report, or else the captain's correction. The later ones change nothing,
// but are kept for the captain to weigh.
pub data Handoff { standing: Report, is_corrected: Bool = false, later: List<Report> = [] }

// Another exchange's handoff, which a time would be on the wrong side of.
pub data OutOfOrder { exchange: Size, time: Moment }

pub type Handoffs { pub readonly recorded: Map<Size, Handoff> = Map() }
  // Recorded handoffs rise in time along the course.
  // allow(slow-guard): a relay has at most 201 exchanges.
  claim every i, first in @recorded {
    every j, second in @recorded {
      if i < j { first.standing.time < second.standing.time }
    }
  }

pub Handoffs is store.Row
pub Handoffs is Json

pub fn Handoffs.new() -> Handoffs { Handoffs {} }

pub fn Handoffs.time_at(self, exchange: Size) -> Moment? {
  // A later report never gives the time.
  claim (result is none) == not @recorded.has(exchange)
  claim if @recorded.get(exchange) is some(handoff) { result == handoff.standing.time }

  @recorded.get(exchange)?.standing.time
}

// The legs that lead up to a recorded handoff, whether or not each of their own was reported.
pub fn Handoffs.finished_leg_count(self) -> Size { @recorded.keys().max() else 0 }

pub fn Handoffs.later_count(self) -> Int { @recorded.map((_, handoff) => handoff.later.size).sum() }

pub spec fn Handoffs.is_in_order(self, exchange: Size, time: Moment) -> Bool {
  every other, handoff in @recorded {
    (other >= exchange or handoff.standing.time < time)
      and (other <= exchange or time < handoff.standing.time)
  }
}

// They may differ in their witnesses, their later reports, and which of them were corrected.
pub spec fn Handoffs.has_times_of(self, other: Handoffs) -> Bool {
  every exchange: Size { @time_at(exchange) == other.time_at(exchange) }
}

pub spec fn Handoffs.differs_only_at(self, was: Handoffs, exchange: Size) -> Bool {
  every other: Size {
    other == exchange or @recorded.get(other) == was.recorded.get(other)
  }
}

// A teammate has at most one later report of each handoff, which is their newest.
pub fn Handoffs.report(edit self, exchange: Size, report: Report) {
  // The first report stands.
  claim every other, handoff in old @recorded { @recorded.get(other)?.standing == handoff.standing }
  claim succeeds == (old @recorded.has(exchange) or (old self).is_in_order(exchange, report.time))
  claim if fails { identical(self, old self) } else { @differs_only_at(old self, exchange) }
  claim if succeeds and not old @recorded.has(exchange) {
    @recorded.get(exchange) == Handoff { standing: report, is_corrected: false, later: [] }
  }

  // A later report is kept, and displaces nobody else's.
  claim if (old @recorded).get(exchange) is some(was) {
    @recorded.get(exchange) is some(now)
      and now.is_corrected == was.is_corrected
      and now.later.has(report)
      and (every it in now.later {
        it == report or (was.later.has(it) and it.teammate_id != report.teammate_id)
      })
      and now.later.filter(it => it.teammate_id != report.teammate_id)
        == was.later.filter(it => it.teammate_id != report.teammate_id)
  }

  if @recorded.get(exchange) is some(first) {
    others = first.later.filter(it => it.teammate_id != report.teammate_id)
    @recorded[exchange] = Handoff { ..first, later: others + [report] }
  } else {
    @check_order(exchange, report.time)
    @recorded[exchange] = Handoff { standing: report }
  }
}

// Settles a handoff's time, which dismisses its later reports.
pub fn Handoffs.correct(edit self, exchange: Size, correction: Report) {
  claim succeeds == (old self).is_in_order(exchange, correction.time)
  claim if fails { identical(self, old self) } else { @differs_only_at(old self, exchange) }
  claim if succeeds {
    @recorded.get(exchange) == Handoff { standing: correction, is_corrected: true, later: [] }
  }

  @check_order(exchange, correction.time)
  @recorded[exchange] = Handoff { standing: correction, is_corrected: true }
}

pub fn Handoffs.remove(edit self, exchange: Size) {
  claim not @recorded.has(exchange) and @differs_only_at(old self, exchange)

  _ = @recorded.swap_remove(exchange)
}

// Fails with the nearest handoff that's in the way.
fn Handoffs.check_order(self, exchange: Size, time: Moment) {
  claim succeeds == @is_in_order(exchange, time)

  in_the_way = @recorded
    .map((other, handoff) => OutOfOrder { exchange: other, time: handoff.standing.time })
    .filter(
      it => (it.exchange < exchange and it.time >= time)
        or (it.exchange > exchange and it.time <= time)
    )
  if in_the_way.min_by(it => (it.exchange - exchange).abs()) is some(nearest) { fail nearest }
}
