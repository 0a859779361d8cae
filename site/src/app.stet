// The page. It imports each screen, and the two files whose tasks run behind all of them, which are
// outbox.stet and page_loads.stet.
import calls { CallError }
import locale
import site
import ./account_screen
import ./board_screens
import ./course_screen
import ./home_screen
import ./join_screen
import ./kept_reports
import ./layout { Layout }
import ./my_legs_screen
import ./new_reports
import ./outbox
import ./page_loads
import ./people_screen
import ./refusal { Refusal }
import ./report_lists
import ./reset_screens
import ./settings_screen
import ./team_screen

// A service worker keeps the page itself, so that it opens with no signal.
const config = site.Config { offline: site.Offline {} }

// A browser's rules for a zone may not be the server's, so no screen goes by them. Don't use
// locale.moment_date either, which can't be listed here because data_table has a call of it.
claim never uses locale.date_time
claim never uses locale.local_date
claim never uses locale.moment_at
claim never uses locale.moment_time
claim never uses locale.utc_offset

// A kept report mustn't be lost, so these are the only places where the page removes one.
claim never uses kept_reports.remove except [
  new_reports.submit,       // Its form is still open, and says what became of it.
  outbox.catch_up,          // It has arrived, and the phone's copy of the relay has it.
  kept_reports.give_up_on,  // It had arrived before its witness was off the team.
  report_lists.UnsentRow,   // Its witness discards it.
  report_lists.News,        // Its witness dismisses the news of it.
]

// This takes a screen's place if there's no such address, or if a query that the screen awaits is
// refused.
view ErrorPage(error: CallError) at else in Layout { <Refusal error={error}/> }
