// Runs a drawn race on the server and on a plain model of NOTES.md, and compares the whole board
// after every step. The model counts in whole numbers, and shares no code with the server.
import calls { Edit, Seen }
import time
import server/scenarios { anonymous, kill, start }
import ../share/board { Board, TimeSource }
import ../share/units { Distance, Hundredths, Pace, PaceSource, Unit }
import ../share/race { LeadMinutes, Spot }
import ../share/team_board { Record, Sighting, TeamBoard }
import ../share/own_reports { OwnReport }
import ./boards
import ./course { LegDetails, Split }
import ./kit/crew { Crew, new_crew, refusal, team_board_for }
import ./kit/times { details_at }
import ./main { play }
import ./relays { Details }
import ./reports { Stamp }
import ./team

table Person | label: Str {
  ann        | "Ann"
  bo         | "Bo"
  cy         | "Cy"
}

data PlainLeg { distance: Distance, runner: Person? }

// A position is taken modulo however many there are to choose from.
type Position = u8

// Exchanges are seen 5 ticks apart, and up to 7 late, so that most times are in order and some tie.
type Lateness = Int where 0 <= it <= 7

// Where a leg is split. It's often within 0.2 of an end, since a part has to be 0.1 long.
type Margin = Int where -1 <= it <= 20
type Cut = halfway | after_start(hundredths: Margin) | before_end(hundredths: Margin)

type Step =
  | report(by_captain: Bool, at: Position, late: Lateness)
  | correct(at: Position, late: Lateness)
  | remove(at: Position)
  | set_pace(Person, Pace?)
  | change_leg(Position, PlainLeg)
  | add_leg(PlainLeg)
  | remove_leg(Position)
  | move_leg_last(Position)
  | split_leg(Position, Cut, next_runner: Person?)
  | share_out(first: Person, second: Person)
  | change_plan(Unit, LeadMinutes)
  | restart

// The last makes a race that goes on for months.
table Tempo | tick: Duration {
  sprint    | 7s
  road      | 601s
  trek      | 400_003s
}

type Course = List<PlainLeg> where 1 <= it.size <= 8
type FirstReports = List<(Position, Lateness)> where it.size <= 6
type Steps = List<Step> where 8 <= it.size <= 24

test "the board agrees with a plain model, whatever is reported or changed" (
  legs: Course,
  tempo: Tempo,
  first_reports: FirstReports,
  steps: Steps,
) with scenarios {
  set_time_limit(5m)
  play(() => {
    crew = new_crew()
    var model = Model { tick: tempo.tick }
    _ = crew.ann.send(Server.relays.update(crew.id, Edit.of(details_at(6), model.details)))
    opening = legs.map(leg => Step.add_leg(leg))
      + first_reports.map(((at, late)) => Step.report(false, at, late))
    for step in opening + steps {
      model.take_step(crew, step)
      served = team_board_for(crew.bo, crew.id)
      for at, log in served.logs { expect log.record == model.records.get(at) }
      model.check_exchanges(served.board)
      model.check_legs(served.board)
    }

    expect calls.result_as_json(family_board(crew))
      == calls.result_as_json(team_board_for(crew.ann, crew.id).board)
  })
}

// A report that's made with no signal. A time that's two days early is refused.
data Unsent { at: Position, late: Lateness, is_too_early: Bool }

type FewSteps = List<Step> where it.size <= 8
type Waiting = List<Unsent> where 1 <= it.size <= 8

test "a phone with no signal shows the board that everyone gets once its reports arrive" (
  legs: Course,
  tempo: Tempo,
  steps: FewSteps,
  waiting: Waiting,
) with scenarios {
  set_time_limit(5m)
  play(() => {
    crew = new_crew()
    Crew { id, ann, bo, .. } = crew
    var model = Model { tick: tempo.tick }
    _ = ann.send(Server.relays.update(id, Edit.of(details_at(6), model.details)))
    for step in legs.map(leg => Step.add_leg(leg)) + steps { model.take_step(crew, step) }

    kept = bo.send(Server.boards.copy_of(id))
    spots = TeamBoard(kept).logs.map(log => log.spot) + [Spot.end_of("a leg that has gone")]
    var own = List<OwnReport>()
    for unsent in waiting {
      at = Int(unsent.at) % spots.size
      seen = if unsent.is_too_early {
        race_day.start_of_day() - 48h
      } else {
        model.time_seen(at, unsent.late) + 300ms
      }

      own.push(OwnReport { id: "{own.size}", spot: spots[at], time: seen, has_arrived: false })
    }

    on_phone = TeamBoard.counting(kept, own)
    for report in own {
      stamp = Stamp { report_id: report.id, account_key: kept.account_key }
      first = bo.send(Server.reports.report(id, report.spot, report.time, stamp)) catch _ {
        expect on_phone.logs.all(log => log.unsent_id != report.id)
        continue
      }

      expect (first is none) == on_phone.logs.any(log => log.unsent_id == report.id)
    }

    expect on_phone.board == team_board_for(ann, id).board
    expect calls.result_as_json(on_phone.board) == calls.result_as_json(family_board(crew))
  })
}

// The server works this one out, and sends its paces and rests in whole milliseconds.
fn family_board(crew: Crew) -> Board {
  anonymous().send(Server.boards.for_family(crew.family_code()))
}

const race_day = time.Date { year: 2020, month: 1, day: 1 }

data Model {
  tick: Duration,
  details: Details = Details { ..details_at(0, "UTC"), start_date: race_day },
  legs: List<PlainLeg> = [],
  paces: List<Pace?> = [none, none, none],  // by Person
  records: Map<Int, Record> = Map(),        // by exchange
}

// ## Taking a step on both

fn Model.take_step(edit self, crew: Crew, step: Step) {
  Crew { id, ann, bo, .. } = crew
  logs = team_board_for(ann, id).logs
  listed = ann.send(Server.course.legs(id))
  recorded = @records.keys()
  match step {
    :report(by_captain, position, late) => {
      at = Int(position) % logs.size
      (witness, name) = if by_captain { (ann, "Ann") } else { (bo, "Bo") }
      seen = Sighting { time: @time_seen(at, late), name }
      told = refusal(witness, Server.reports.report(id, logs[at].spot, seen.time))
      if edit @records.get(at) is some(record) {
        record.later.retain(it => it.name != name)
        record.later.push(seen)
      } else if @is_in_order(at, seen.time) {
        @records[at] = Record { standing: seen, is_corrected: false, later: [] }
      }

      expect if @records.has(at) { told == "" } else { told.starts_with("This has to be ") }
    }
    :correct(position, late) => {
      if recorded.is_empty() { return }
      at = recorded[Int(position) % recorded.size]
      seen = Sighting { time: @time_seen(at, late), name: "Ann" }
      told =
        refusal(ann, Server.reports.correct(id, logs[at].spot, Seen.of(@records[at]), seen.time))
      expect if @is_in_order(at, seen.time) {
        told == ""
      } else {
        told.starts_with("This has to be ")
      }

      if told.is_empty() {
        @records[at] = Record { standing: seen, is_corrected: true, later: [] }
      }
    }
    :remove(position) => {
      if recorded.is_empty() { return }
      at = recorded[Int(position) % recorded.size]
      ann.send(Server.reports.remove(id, logs[at].spot, Seen.of(@records[at])))
      _ = @records.swap_remove(at)
    }
    :set_pace(person, pace) => {
      change = Edit.of(@paces[Int(person)], pace)
      setter = if person is :bo { bo } else { ann }
      _ = setter.send(Server.team.set_pace(id, id_of(crew, person), change))
      @paces[Int(person)] = pace
    }
    :change_leg(position, leg) => {
      at = Int(position) % @legs.size
      change = Edit.of(listed[at].details, details_of(crew, leg))
      _ = ann.send(Server.course.update_leg(id, listed[at].id, change))
      @legs[at] = leg
    }
    :add_leg(leg) => {
      ann.send(Server.course.add_leg(id, details_of(crew, leg)))
      @legs.push(leg)
    }
    :remove_leg(position) => {
      if @legs.size == 1 { return }
      at = Int(position) % @legs.size
      told = refusal(ann, Server.course.remove_leg(id, Seen.of(listed[at])))
      expect told == @refusal_to_move(at)
      if told.is_empty() { _ = @legs.remove(at) }
    }
    :move_leg_last(position) => {
      at = Int(position) % @legs.size
      told = refusal(ann, Server.course.move_leg(id, listed[at].id, none))
      expect told == @refusal_to_move(at)
      if told.is_empty() {
        moved = @legs.remove(at)
        @legs.push(moved)
      }
    }
    :split_leg(position, cut, next_runner) => {
      at = Int(position) % @legs.size
      whole = @legs[at].distance.units
      first = match cut {
        :halfway => whole / 2
        :after_start(hundredths) => Int(hundredths)
        :before_end(hundredths) => whole - hundredths
      }

      next_runner_id = next_runner.map(it => id_of(crew, it))
      split = Split { distance: Hundredths.units(first), place: "", next_runner_id }
      told = refusal(ann, Server.course.split_leg(id, Seen.of(listed[at]), split))
      if recorded.any(exchange => exchange > at) {
        expect told == "Leg {at + 1} has been run, so it can't be split."
      } else if first < 10 or whole - first < 10 {
        expect told == "Each part has to be at least 0.1 {@details.unit.symbol} long."
      } else {
        expect told == ""
        @legs[at].distance = Hundredths.units(first)
        @legs.insert(at + 1, PlainLeg {
          distance: Hundredths.units(whole - first),
          runner: next_runner,
        })
      }
    }
    :share_out(first, second) => {
      ann.send(Server.course.rotate(id, [id_of(crew, first), id_of(crew, second)]))
      var queue = [first, second]
      for at in 0..@legs.size {
        if @legs[at].runner is none and recorded.all(exchange => exchange <= at) {
          @legs[at].runner = queue[0]
          queue.reverse()
        }
      }
    }
    :change_plan(unit, lead_minutes) => {
      changed = Details { ..@details, unit, lead_minutes }
      _ = ann.send(Server.relays.update(id, Edit.of(@details, changed)))
      @details = changed
    }
    :restart => {
      kill()
      start([])
    }
  }
}

fn id_of(crew: Crew, person: Person) -> Text {
  copy crew.ann.send(Server.team.roster(crew.id)).entries[Int(person)].id
}

fn details_of(crew: Crew, leg: PlainLeg) -> LegDetails {
  LegDetails { place: "", distance: leg.distance, runner_id: leg.runner.map(it => id_of(crew, it)) }
}

fn Model.time_seen(self, exchange: Int, late: Lateness) -> Moment {
  race_day.start_of_day() + @tick * (5 * exchange + late)
}

fn Model.is_in_order(self, exchange: Int, seen: Moment) -> Bool {
  @records.all((other, record) => {
    other == exchange
      or if other < exchange { record.standing.time < seen } else { record.standing.time > seen }
  })
}

fn Model.refusal_to_move(self, at: Int) -> Text {
  if @records.all((exchange, _) => exchange <= at) { return "" }
  "Leg {at + 1} has been run, so it has to stay where it is."
}

// ## What the board should say, in microseconds

fn Model.recorded_time(self, exchange: Int) -> Int? {
  @records.get(exchange)?.standing.time.micros()
}

fn Model.measured_time(self, at: Int) -> Int? {
  (try @recorded_time(at + 1)) - (try @recorded_time(at))
}

fn Model.pace(self, runner: Person?) -> (Int, PaceSource) {
  usual = if @details.unit is :miles { 600_000_000 } else { 360_000_000 }
  person = runner else return (usual, :assumed)
  var total_time = 0, hundredths = 0
  for at, leg in @legs {
    if leg.runner == person and @measured_time(at) is some(took) {
      total_time += took
      hundredths += leg.distance.units
    }
  }

  if hundredths > 0 { return (total_time * 100 / hundredths, :actual) }
  expected = @paces[Int(person)] else return (usual, :assumed)
  (expected.seconds * 1_000_000, :expected)
}

// How long the legs between two exchanges should take, each to the nearest second. No leg is given
// more than a hundredth of the longest Duration, which is 365 years.
fn Model.expected_time(self, from: Int, to: Int) -> Int {
  @legs[from..to].sum(leg => {
    exact = Int(min(i128(@pace(leg.runner).0) * leg.distance.units, 1 << 60) / 100)
    max((exact + 500_000) / 1_000_000, 1) * 1_000_000
  })
}

fn Model.exchange(self, at: Int) -> (Int, TimeSource) {
  if @recorded_time(at) is some(seen) { return (seen, :recorded) }
  known = @records.map((exchange, record) => (exchange, record.standing.time.micros()))
  match (known.filter(it => it.0 < at).max(), known.filter(it => it.0 > at).min()) {
    (none, none) => (race_day.start_of_day().micros() + @expected_time(0, at), :projected)
    (some((from, began)), none) => (began + @expected_time(from, at), :projected)
    (none, some((to, ended))) => (ended - @expected_time(at, to), :missed)
    (some((from, began)), some((to, ended))) => {
      share = i128(ended - began) * @expected_time(from, at) / @expected_time(from, to)
      (began + Int(share), :missed)
    }
  }
}

fn Model.check_exchanges(self, shown: Board) {
  expect shown.exchanges().size == @legs.size + 1
  for at, exchange in shown.exchanges() {
    (micros, source) = @exchange(at)
    expect (exchange.number, exchange.source) == (at, source)

    // Sharing out a gap can drop a microsecond for each leg in it.
    rounding = if source is :missed { at } else { 0 }
    expect micros - rounding <= exchange.time.micros() <= micros
    expect not exchange.is_overdue(exchange.time + 59s)
    expect exchange.is_overdue(exchange.time + 60s) == (source is :projected)
  }
}

fn Model.check_legs(self, shown: Board) {
  times = shown.exchanges().map(it => it.time.micros())  // These have just been checked.
  var last_finish = Map<Text, Int>()
  for at, leg in shown.legs {
    PlainLeg { distance, runner } = @legs[at]
    expect leg.number == at + 1 and leg.distance == distance and leg.runner == runner?.label
    expect (leg.from.time.micros(), leg.to.time.micros()) == (times[at], times[at + 1])

    // A pace or a rest counts to the millisecond, since visitors are sent no more.
    (pace, source) = @pace(runner)
    expect (leg.pace.per_unit.ms(), leg.pace.source) == (pace / 1000, source)
    expect leg.measured_pace?.ms() == @measured_time(at).map(it => it * 100 / distance.units / 1000)

    ready = (times[at].floor_div(60_000_000) - @details.lead_minutes) * 60_000_000
    expect leg.ready_at.micros() == ready
    finished = if runner is some(person) { last_finish.get(person.label) } else { none }
    expect leg.rest?.ms() == finished.map(it => max(ready - it, 0) / 1000)
    if runner is some(person) { last_finish[person.label] = times[at + 1] }
  }
}
