// The board's tables, one to a tab.
import widgets/tabs
import ../../share/board { Board, Exchange }
import ../../share/team_board { TeamBoard }
import ./exchange_tables { PassedTable, UpcomingTable }
import ./handoff_dialog { Opened }
import ./runner_table { RunnerTable }

table Section | label: Str {
  upcoming    | "To come"
  passed      | "So far"
  runners     | "Runners"
}

// `team` is none for a visitor, who gets no buttons.
pub view Schedule(board: Board, team: TeamBoard? = none, on.open: Opened) {
  var section = if board.next_exchange() is none { Section.passed } else { Section.upcoming }

  <div class="stack schedule">
    <tabs.Tabs
      id="schedule"
      aria-label="Schedule"
      items={Section.all}
      selected={@section}
      on.select={@section = value}
    >
      view label(section) { {section.label} }
    </tabs.Tabs>
    <tabs.Panel id="schedule">
      match @section {
        :upcoming => <UpcomingTable board={board} team={team} on.open={on.open(value)}/>
        :passed => <PassedTable board={board} team={team} on.open={on.open(value)}/>
        :runners => <RunnerTable board={board} me={team?.my_name}/>
      }
    </tabs.Panel>
  </div>
}
