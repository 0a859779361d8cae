# Notes

## Open questions
There are none.

## Rules that must always hold

### Who may see and do what
- Anyone with an account can set up a relay, and is then its **captain**. Only the captain changes its details, course, roster and links, corrects or removes a handoff, names another captain, or deletes it. There's no deputy, but the captain can hand over before they run or sleep.
- A **teammate** has joined by the captain's invitation link. They see the whole board, report any handoff and set their own pace. They change nothing of anyone else's, and only the captain sees the invitation link.
- Only the captain replaces a link, so a teammate who leaves can't.
- A **visitor** has the family link, and doesn't sign in. They see the board, but not who reported what, and change nothing.
- Someone who has the invitation link, but hasn't joined, sees the relay's name and the names that are still free. A refusal to join tells them only that the name they typed is taken, and how it's spelled, or that the team is full.
- Anyone else learns nothing about a relay. That includes the site's staff and admins, who only look after accounts.

### Handoffs
- Recorded handoffs rise in time along the course. No two have the same time.
- When two teammates report the same handoff, the first stands until the captain corrects it.
- Only a report, a correction, a removal or deleting the relay changes its recorded handoffs.
- Only the captain marks a handoff as corrected, or dismisses someone else's later report.
- Every report, and every correction, is in the name that its sender has on the team.
- No handoff is recorded before it has happened, give or take two minutes for a fast watch.
- No unlikely time is sent before its warning has been shown.
- A recorded handoff stays at its exchange: the legs that lead up to it can't be moved, split or removed.

### Splitting a leg
- A split changes neither the course's total length, nor any other leg's length, place or runner.
- A split happens whole and once, or not at all.
- A report of a leg's end still counts at that place if it arrives after the leg is split, and never at the new exchange.

### Reports that wait on a phone
- A phone takes a report as recorded or refused only on the server's own answer.
- No gateway's answer hides a kept board, or stops reports from being sent once the server can be reached.
- A report that the phone has kept is never lost without its witness being told, and counts at most once, with its own time and witness.
- If nothing else has changed, the times that a phone shows with no signal are those that everyone gets once its reports arrive.
- A report that hasn't arrived changes nobody else's board.
- Kept boards and reports belong to one account. Another account on that phone neither sees nor sends them.

### Projections
- If a handoff is missing, the legs on either side are never used to measure anyone's pace.
- A runner's actual pace replaces their expected one as soon as one of their legs is measured. It's their total time over their total distance, on the legs that were measured.
- Sharing out legs never changes anyone's actual pace.
- Every remaining exchange is projected from the furthest recorded handoff, or else from the planned start.
- Nobody is told to be ready later than their handoff is expected.

### The team
- The captain is on the team, and so is every leg's runner. Nobody is on a team twice.
- No two teammates have the same name, since a runner's own times are found by it. Case, spacing and invisible characters don't tell names apart. Two who were already saved with names that differ in spacing or invisible characters may keep them, but those can't come to differ only in case, or not at all. A new name for either has to be free.
- Nobody is removed, put out or made captain if their name has changed hands since the captain saw it.

## Other rules
- The start and the finish are handoffs. The planned start is only a plan, so the first leg measures nobody's pace until someone reports the start.
- A runner has to be ready ten minutes before their handoff, rounded down to the minute. The captain can choose from 0 to 120.
- Rest runs from the end of a runner's previous leg until they have to be ready. What's left of it starts to count down when that leg ends or is due to, so it does count down once its runner is overdue.
- A runner with no pace, or a leg with no runner, is projected at 10:00 a mile or 6:00 a kilometer. The captain can set anyone's expected pace.
- A handoff is overdue a minute after it was due, which pushes no later time back. It's missed once a later one is recorded, and then shows an estimate, which measures nobody. It can still be reported.
- That estimate shares the time between the recorded handoffs on either side, by how long each leg should have taken. With none before it, it counts back from the one after.
- A later report of the same handoff is kept, one for each teammate, and the captain is asked about it if it's over a minute out. A correction dismisses those. Even the first witness can't change a standing report.
- While a relay has 1,000 later reports, it refuses more of those, but still takes a first report.
- A time that's more than a day before the planned start is refused.
- Before a report or a correction is sent, the form warns if the time since the nearest earlier recorded handoff, or else the planned start, is under 60% or over 150% of what those legs should take at the board's paces. It can still be sent. The form shows a pace only if the previous handoff is recorded and the time is after it, and otherwise the warning says how long the legs should take. The start gets no warning.
- If the captain chooses another's report and its time is unlikely, they get that same warning first, and can cancel or go ahead. A likely one is saved at one press.
- The big Record button is held back for the first quarter of a leg, so that a second witness doesn't record the following exchange. The table's buttons stay.
- If a later exchange is due nearer to now than the big button's, there's a second Record button for the nearest, with or without a signal. A tie goes to the earlier exchange. "Now" is the minute that the clock shows.
- The form's warning never breaks a line between a figure and its unit.
- Sharing out skips a leg that leads up to a recorded handoff. It takes no turn, and isn't counted as needing a runner.
- The captain can still change the length or the runner of a leg that has been run, and paces follow.
- The captain can split a leg that's under way or still to come, from the Course screen. The first part keeps its runner, and ends at a place that may be blank. The second has the remaining length, which the form shows, and ends where the leg did. Its runner can be left for later.
- A leg that has been run can't be split. A captain who's late removes its handoff and any later ones, splits the leg, and reports them again.
- Each part of a split has to be at least 0.1 long. The two are then ordinary legs, and later legs and exchanges are numbered one higher.
- A split is refused if the leg's length, place, runner or number isn't what it was when the form was opened. It stays refused until the form is opened again.
- Times are shown and read in the race's zone, wherever the reader is, by the server's rules for that zone and never the browser's. If the page has no rules for the zone, every screen and the handoff form are in UTC, and say so.
- The zone Factory isn't offered, and is refused. A relay that was saved with it opens in UTC.
- A planned start has to be in the years 2000 to 2999, on the race's clocks. A relay that was saved with another still opens. Its settings can't be saved until the start is mended, and likewise for the zone Factory.
- Changing between miles and kilometers converts nothing.
- A time has its weekday if it's yesterday or in the next five days, and its date if it's further off.
- If the clocks show a handoff's time twice, the form asks which is meant, and suggests the nearer. A planned start is always the first.
- A pasted line is refused if its runner begins with a digit, which is usually a stray comma or another column.
- The captain doesn't approve those who join. Whoever has the invitation link is trusted, and can take any name that's free. The link's card says so, and advises replacing it once everyone has joined.
- When the captain puts out someone who had joined, the invitation link is replaced. The confirmation says that they can still follow by the family link, and offers to replace that too, which is off unless it's chosen. The person and the links go together or not at all.
- A teammate can leave, and their name and legs stay. The captain has to hand over first.
- A relay has up to 100 people and 200 legs, each of 0.1 to 500 miles or kilometers. An expected pace is from 1:00 to 59:59.
- An account can be in up to 100 relays.

### With no signal
- An answer that isn't the server's, such as a gateway's empty 200, redirect or 401, counts as no signal. A new sign-in is asked for only once the server itself says that the old one has ended.
- If the server can't be reached, or hasn't answered in five seconds, the form closes and the phone keeps the report. The form stays open, and says why, if the time is over two minutes ahead of the phone's clock or the phone can't store it.
- Any number of reports can wait, through a reload or closing the browser. While any screen is open they're sent in the order that they were made, within a minute of the signal's return. A new report goes behind them.
- The board lists each with its exchange and time, and the front page lists every relay's. Its witness can discard it, which doesn't undo one that has already arrived.
- The server judges each as it arrives. The witness of a later one is told whose stands, on the front page and the team's screens, until they dismiss that.
- A refused report stays listed, with the reason, until its witness sends it again or discards it. It holds up no others, and keeps its place in the order. Its reason stands out from those that are only waiting, and its two buttons stay together.
- Corrections, removals and all other changes never wait. They say that they need a signal if the server can't be reached, or hasn't answered in five seconds.
- Once a teammate has opened a relay, its Board and My legs open on that phone with no signal, and the front page leads to them.
- A phone is out of touch if it knows that it has no network, if its last try at the server failed, or if it hasn't heard for a minute. Board, My legs and an open family board then say when it last heard, and an overdue handoff says that the phone is out of touch, in place of "No word from".
- Waiting reports count on their own phone, as if the server had taken them, and are marked as not yet sent. One that was refused, or wouldn't stand on the phone's copy, changes no time. The captain can't correct one until it has arrived.
- Signing out erases the kept boards, and first warns of any waiting or refused reports. Those wait for that account's next sign-in, as they do when a session expires.
- Once the phone hears that its user is off the team, or that the relay is deleted, it erases that board. The front page and the team's screens then say which reports weren't taken, with their times, until that's dismissed. If a try at one got no answer, they add that it may have arrived.
