# Notes

## Open questions
There are none.

## Rules that must always hold

### Who may see and do what
- Anyone with an account can set up a relay, and is then its one **captain**. Only the captain changes its details, course and roster, replaces a link, corrects or removes a handoff, dismisses someone else's later report, names another captain, or deletes it.
- A **teammate** has joined by the captain's invitation link, which only the captain sees. They see the whole board, report any handoff and set their own pace. They change nothing of anyone else's.
- A **visitor** has the family link, and doesn't sign in. They see the board, but not who reported what, and change nothing.
- Someone who has the invitation link, but hasn't joined, sees the relay's name and the names that are still free. A refusal to join tells them only that the name they typed is taken, and how it's spelled, or that the team is full.
- Anyone else learns nothing about a relay. That includes the site's staff and admins, who only look after accounts.

### Handoffs
- Recorded handoffs rise in time along the course. No two have the same time.
- When two teammates report the same handoff, the first stands until the captain corrects it. Only the captain marks one as corrected.
- Only a report, a correction, a removal or deleting the relay changes its recorded handoffs.
- Every report, and every correction, is in the name that its sender has on the team.
- No handoff is recorded before it has happened, give or take two minutes for a fast watch.
- No unlikely time is sent before its warning has been shown, whether it's typed or the captain chooses another's report. It can then still be sent. A time is unlikely if the time since the nearest earlier recorded handoff, or else the planned start, is under 60% or over 150% of what those legs should take at the board's paces. The start is never unlikely.
- A recorded handoff stays at its exchange: the legs that lead up to it can't be moved, split or removed. Their lengths and runners can be changed, and paces follow.

### Splitting a leg
- A split changes neither the course's total length, nor any other leg's length, place or runner.
- A split happens whole and once, or not at all.
- A report of a leg's end still counts at that place if it arrives after the leg is split, and never at the new exchange.

### Reports that wait on a phone
- Only the server's own answer makes a phone take a report as recorded or refused, or ask for a new sign-in. Any other, such as a gateway's empty 200, redirect or 401, counts as no signal, so it neither hides a kept board nor stops reports from being sent once the server can be reached.
- A report that the phone has kept is never lost without its witness being told, and counts at most once, with its own time and witness.
- If nothing else has changed, the times that a phone shows with no signal are those that everyone gets once its reports arrive.
- A report that hasn't arrived changes nobody else's board.
- Kept boards and reports belong to one account. Another account on that phone neither sees nor sends them.

### Projections
- If a handoff is missing, the legs on either side are never used to measure anyone's pace.
- A runner's actual pace replaces their expected one as soon as one of their legs is measured. It's their total time over their total distance, on the legs that were measured.
- Sharing out legs never changes anyone's actual pace.
- Every remaining exchange is projected from the furthest recorded handoff, or else from the planned start.
- Nobody is told to be ready later than their handoff is expected.

### The team
- The captain is on the team, and so is every leg's runner. Nobody is on a team twice.
- No two teammates have the same name, since a runner's own times are found by it. Case, spacing and invisible characters don't tell names apart. Two who were already saved with names that differ in spacing or invisible characters may keep them, but those can't come to differ only in case, or not at all. A new name for either has to be free.
- Nobody is removed, put out or made captain if their name has changed hands since the captain saw it.

## Other rules

### The board
- The start and the finish are handoffs, so the first leg measures nobody's pace until someone reports the start.
- A runner has to be ready ten minutes before their handoff, rounded down to the minute. The captain can choose from 0 to 120.
- Rest runs from the end of a runner's previous leg until they have to be ready. What's left of it starts to count down when that leg ends or is due to, even if its runner is overdue.
- A leg with no runner is projected as if its runner had no pace.
- An overdue handoff pushes no later time back.
- A missed handoff can still be reported. Until then it shows an estimate, which shares the time between the recorded handoffs on either side, by how long each leg should have taken. With none before it, it counts back from the one after.
- A time has its weekday if it's yesterday or in the next five days, and its date if it's further off.

### Reporting
- A later report of the same handoff is kept, and the captain is asked about it if it's over a minute out. A correction dismisses those. While a relay has 1,000 of them, it refuses more, but still takes a first report.
- A time that's more than a day before the planned start is refused.
- Another's time that the captain chooses is saved at one press, unless it's unlikely.
- The form shows a pace if the previous handoff is recorded and the time is after it. Otherwise its warning says how long the legs should take. It never breaks a line between a figure and its unit.
- The big Record button is held back for the first quarter of a leg, so that a second witness doesn't record the following exchange.
- If a later exchange is due nearer to now than the big button's, there's a second Record button for the nearest. A tie goes to the earlier exchange. "Now" is the minute that the clock shows.
- If the clocks show a handoff's time twice, the form asks which is meant, and suggests the nearer.

### The plan and the course
- A planned start has to be in the years 2000 to 2999, on the race's clocks. If they show it twice, it's the first.
- The zone Factory isn't offered, and is refused. A relay that was saved with it opens in UTC, and one that was saved with a start outside those years opens too. Neither's settings can be saved until that's mended.
- Changing between miles and kilometers converts nothing.
- A pasted line is refused if its runner begins with a digit, which is usually a stray comma or another column.
- Sharing out skips a leg that leads up to a recorded handoff. It takes no turn, and isn't counted as needing a runner.
- A split's first part keeps the leg's runner, and its place may be blank. The second has the length that remains, which the form shows, and ends where the leg did. Its runner can be left for later. Later legs and exchanges are then numbered one higher.
- A split is refused if the leg's length, place, runner or number isn't what it was when the form was opened. It stays refused until the form is opened again.
- A relay has up to 100 people and 200 legs, each of 0.1 to 500 miles or kilometers. An expected pace is from 1:00 to 59:59. An account can be in up to 100 relays.

### The roster
- The captain can set anyone's expected pace.
- The invitation link's card says that whoever has the link can take any free name, and advises replacing it once everyone has joined.
- When the captain puts out someone who had joined, the invitation link is replaced. The confirmation says that they can still follow by the family link, and offers to replace that too, which is off unless it's chosen. The person and the links go together or not at all.
- A teammate can leave, and their name and legs stay. The captain has to hand over first.

### With no signal
- If the server can't be reached, or hasn't answered in five seconds, the form closes and the phone keeps the report. The form stays open, and says why, if the time is over two minutes ahead of the phone's clock or the phone can't store it. Any other change says that it needs a signal.
- Reports wait through a reload or closing the browser. While any screen is open they're sent in the order that they were made, within a minute of the signal's return. A new report goes behind them.
- The board lists each with its exchange and time, and the front page lists every relay's. Its witness can discard it, which doesn't undo one that has already arrived.
- A waiting report is marked as not yet sent, and the captain can't correct it until it has arrived. One that was refused, or wouldn't stand on the phone's copy, changes no time.
- The witness of a waiting report that comes second is told whose stands, on the front page and the team's screens, until they dismiss that.
- A refused report stays listed, with the reason, until its witness sends it again or discards it. It holds up no others, and keeps its place in the order. Its reason stands out from those that are only waiting, and its two buttons stay together.
- The front page leads to the boards that the phone has kept.
- A phone is out of touch if it knows that it has no network, if its last try at the server failed, or if it hasn't heard for a minute. Board, My legs and an open family board then say when it last heard, and an overdue handoff says that the phone is out of touch, in place of "No word from".
- Signing out erases the kept boards, and first warns of any waiting or refused reports. Those wait for that account's next sign-in, as they do when a session expires.
- Once the phone hears that its user is off the team, or that the relay is deleted, it erases that board. The front page and the team's screens then say which reports weren't taken, with their times, until that's dismissed. If a try at one got no answer, they add that it may have arrived.
