// The board's tables, one to a tab.
import widgets/tabs
import ../../share/board { Board, Exchange }
import ./exchange_tables { PassedTable, UpcomingTable }
import ./runner_table { RunnerTable }

table Section | label: Str {
  upcoming    | "To come"
  passed      | "So far"
  runners     | "Runners"
}

// `me` is the reader's name, if they're on the team, and `buttons` draws theirs for an exchange.
pub view Schedule(board: Board, me: Text? = none, buttons: view(Exchange)) {
  var section = if board.next_exchange() is none { Section.passed } else { Section.upcoming }

  <div class="stack schedule">
    <tabs.Tabs
      id="schedule"
      aria-label="Schedule"
      items={Section.all}
      selected={@section}
      on.select={@section = value}
    >
      view label(section) { {section.label} }
    </tabs.Tabs>
    <tabs.Panel id="schedule">
      match @section {
        :upcoming => <UpcomingTable board={board} me={me} buttons={buttons}/>
        :passed => <PassedTable board={board} me={me} buttons={buttons}/>
        :runners => <RunnerTable board={board} me={me}/>
      }
    </tabs.Panel>
  </div>
}
