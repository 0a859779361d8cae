# Next Runner Up

A board for a long-distance relay. Each reported handoff becomes the time that every later runner has to be ready at the roadside, and the rest that leaves them.

A captain lists the legs, or pastes them from a spreadsheet, and sends the team an invitation link. Runners enter their pace, and whoever sees a handoff records it with two taps. Family follow by a link of their own, with no account, and see which handoff is overdue. [NOTES.md](NOTES.md) has the rules.

    stet run --watch    # serves it at http://127.0.0.1:8081, and prints the mail that it would send
    stet test           # add --scripts to try the built server too
    stet prove
    stet accept         # records the saved types, after they change

It needs Node 22.15 or later, and no settings. The page's tests need Chromium. Create an account, with the code that's printed, and set up a relay.

If a runner stops partway, the captain splits that leg with its scissors button on the Course screen. That has to be done before the leg's end, or any later handoff, is recorded. A captain who's late notes those handoffs' times, removes them, splits the leg, and reports them again.

A sign-in runs out only after 30 days with no use, or a year (365 days) after it began. Only use that reaches the server counts. It still ends sooner at a sign-out, a new password or a disabled account, and an account's 21st ends its least recently used. One that was made before this rule may keep its old end, 30 days after it began, so sign out and in again before a race.

Whoever has the invitation link is trusted, and the captain doesn't approve them. They can take any free name, so a teammate can leave, report as someone who hasn't joined and switch back, or fill the roster. Replace the link once everyone has joined.

Times are shown and read on the race's clocks, by the server's rules for its zone, whatever the browser's are. Those rules are built into the server and the page, and are tzdata 2026f today. If a country changes its clocks after that, every time there is out by the change until the app is built with a newer Stet, and the captain has to enter the start again. A page from before such a release keeps its old rules until it's reloaded with a signal. If it has none for the zone, it uses UTC and says so.

## On race day
- **Don't try the Record button.** From a day before the planned start, it and Send time start the race for everyone, with no warning. The captain can remove that handoff.
- Correcting a wrong time may warn about the right one, since the board's pace came from the wrong one. Save it anyway.
- A waiting report follows its leg if the captain moves that leg.
- An open form can close with no reason given, as when its leg is removed, or the leg that's being edited is reported as run.
- The captain sees only the newest of a teammate's later reports of one exchange, though each is told that the captain can see it.
- Before handing over, check that the new captain can sign in. The roster doesn't show a disabled account, and nobody can take the relay back.
- If the captain renames a free name while someone has the invitation open, they join under the new name, with its legs.
- Pasted legs keep any quotation marks, so `"Ann"` is another runner than Ann. A length with three decimals is refused.

## With no signal
A report waits on the phone, counts there at once, and sends itself when the signal returns. Board and My legs open from a copy that the phone keeps. An answer that isn't the server's, such as a wifi network's redirect or a gateway's empty reply, counts as no signal. The limits are:
- **Nothing is sent while the app is closed,** or while the phone has put it to sleep. Open any screen once there's a signal. A tab in the background may be slow to send.
- A relay has to be opened once with a signal, on that phone and in that browser. Its copy is only brought up to date while the relay is open, or after one of its reports is sent.
- Opening the page with no signal takes https, or localhost. Over plain http, reports still wait, but a reload shows nothing, or the wifi network's own page, until the signal returns.
- The server's answers are told by a header, which stops a mistake but not a forger. A page that was loaded before the server had that header trusts any answer until it's reloaded.
- Reports are in the browser's storage, which has room for thousands. Clearing the site's data or closing a private window erases them with no warning, and Safari may do so after a week with no visit.
- The phone can't know what others have reported meanwhile, so its times may change when it hears. It also goes by its own clock, and the server refuses a time that's still to come.
- Every other change needs a signal, as do signing in and the other screens. Each change first asks the server whether it's there, except for dragging a leg. If the signal goes just after that, the page keeps trying for 30 seconds.
- The family's board doesn't outlast a reload.
- Unsent reports stay on the phone after a sign-out, with the relay's name. The app shows them to no other account, but they aren't encrypted. A phone that never hears from the server again keeps its board, even if its user is off the team.
- The server keeps a small receipt for each report until its relay is deleted, and doesn't limit them.

## What's proved
The proofs cover what the server saves and sends, and the sums behind the board. What the page sends and draws is only tested, and so is turning a time into what the race's clocks show.

**What gets saved,** by any change:
- Recorded handoffs rise in time along the course. None has a time that's over two minutes ahead of the server's clock.
- Nobody but the captain can change or remove a standing report, mark a handoff as corrected, or drop or alter someone else's later report.
- Only a report, a correction, a removal or deleting the relay changes its handoffs, later reports included. That holds for the captain too, and the first three change just one exchange.
- Every new report or correction is in the name of whoever sent it.
- Apart from reporting, someone who isn't the captain can only join, leave and set their own pace. So only the captain replaces a link.

These go by the name that someone holds at the time. They don't stop a teammate from leaving and joining again under another free name.

**Recording a handoff:**
- A time is refused as out of order only when it is.
- A report never corrects or removes a handoff, even if it's the captain's.

That a report, a correction or a removal is then saved, at the right exchange and with any time that was sent, is only tested.

**A report that has waited on a phone:**
- It counts at most once. The server remembers the id of each report that it takes, and the same id again changes nothing.
- The phone and the server count a report by the same rule, so if they had the same times before, they work out the same board after. That's for a witness who is still on the team, and a time that's at most two minutes ahead of the server's clock.

That it arrives at all isn't proved. Keeping it, sending it in order and with the same id each time, and knowing that the server has it are only tested. So is putting the waiting reports on the phone's board.

**Splitting a leg,** which src/split_claims.stet spells out:
- The server accepts a split exactly when the captain asks, the leg is as they saw it and hasn't been run, each part is at least 0.1 long, any new runner is on the team, and there are under 200 legs. A refusal changes nothing. Working out which legs have been run is only tested.
- The first part has the length and place that were given, and the leg's runner. The second has the rest of the length, the leg's place and the new runner. Nothing else in the relay changes, and the course is as long as it was.
- Sending the same split again doesn't split the leg twice. That a crash or a lost reply leaves one whole split or none is only tested.
- A report that was made before a split, and arrives after it, is for the same place and the same distance along the course. That relies on the first part getting a new id, which is only tested.

**Sharing out legs** changes nobody's pace. Who gets which leg is only tested.

**The board,** as visitors are sent it, and as a teammate's phone works it out when no report is waiting. share/board_claims.stet spells it out:
- A runner's pace is their measured time over their measured distance, or else their expected pace, or else 10:00 a mile or 6:00 a kilometer.
- The legs on either side of a missing handoff show no pace of their own, and make no difference to anyone's.
- A recorded handoff shows its standing time. Past the furthest of them, or else from the planned start, each leg takes its own length at its own runner's pace. Times never go backward. Just where a missed handoff's estimate falls is only tested.
- Each leg has its own runner, ready time and rest, and nobody is told to be ready after their handoff is expected. A runner's next leg is the first of theirs that hasn't begun.
- An exchange is missed exactly when it isn't recorded and a later one is. It's overdue exactly when it was due a minute ago or more, and neither it nor a later one is recorded.

A pace or a leg's time comes out too small if it's worked out from over 365 years of running.

**Who sees what:**
- The server opens a relay only for someone on its team, or for someone who has one of its current links.
- A visitor's board is the same whoever reported each handoff, whatever later reports there are, and whether or not it was corrected.
- An invitation shows someone who hasn't joined just the relay's name, and the free names with their ids.
- Anyone but the captain is refused if they ask for the invitation link, or for what the Course and Settings screens show. Teammates still get the legs and the plan with their board.

That no other reply gives away more, such as the invitation link to a teammate, is only tested. A refusal to join does say that a name is taken and how it's spelled, or that the team is full.

## What's checked on every save
A change is refused if it moves a leg that has been run, leaves the captain or a runner off the team, puts an account on it twice, gives two teammates one name or id, drops a report's receipt before its relay is deleted, or goes over a limit on legs, people, later reports or an account's relays. These aren't proved. An old team may keep two names that differ only in spacing or invisible characters, but can't gain another such pair.

## What's only tested
- **Everything that the page draws.** Page tests compare its figures with ones that were worked out by hand. That includes the warning about an unlikely time, which src/time_form.tests tries with every set of recorded handoffs on three legs, and when the captain chooses another's time.
- **That valid calls are accepted, and do what was asked.** src/race_model.tests draws a course, and then reports, corrections, removals, sharing out, splits, restarts and changes of pace, runner, length, order and plan. It compares the served board with a plain model after each.
- **All that a phone does with no signal:** keeping, sending, refusing and erasing, and that another account neither sees nor sends its reports. src/outbox.tests, unsent_times.tests, kept_boards.tests and shared_phone.tests have the cases, and race_model.tests compares a phone's board with the server's on drawn races. The tests don't have a browser that's killed.
- **That a gateway's answer is like no signal.** src/gateway.tests gives the page forty kinds, and test/gateway.py reloads it behind a gateway. Both use only Chromium.
- When a sign-in runs out, and that times go by the server's rules for a zone.
- **That nothing else leaks.** src/privacy.tests covers the two links, and src/access.tests covers strangers, staff and people who have left.
- That putting someone out ends the links that the captain chose, and that a refusal ends neither.
- That a start reads back as it was typed, and that a relay still opens if it was saved with a start or a zone that's now refused.
- People acting at once, screens that are behind, lost replies, crashes, and the night that the clocks go back.
- That calls on the largest relay are quick, which test/largest_relay.py times.

## Finding your way
- src/ is the server. Start at relay.stet for the data, reports.stet for reporting, and access.stet and state.stet for the rules.
- share/ is what both sides use: race.stet and handoffs.stet for the data, and paces.stet, projection.stet and race_board.stet for the sums.
- site/ is the page, which starts in site/src/app.stet. kept_boards.stet, kept_reports.stet, outbox.stet and signal.stet make it work with no signal. The script in site/index.html keeps a gateway's answers from its calls, and page_loads.stet from a reload. race_clocks.stet has the time zones.

The page uses Stet's look, data_table, sortable, dialog, toasts, tabs, menus, combobox, avatars and icons. It leaves out relative_time, since a countdown has to give hours and minutes and round down, and tooltips and shortcuts, since it's mostly used on phones.

## Putting it online
Stet's pages are experimental, and `stet doc KNOWN.pages` lists their known bugs.

For a hosting service, run `stet release --verify --target x86_64-linux-gnu` and then `stet deploy docker`, which adds a Dockerfile and out/backup. Ship everything in out/, and give it these settings. `stet doc DEPLOY BACKUPS` has the rest.
- HOST=0.0.0.0 serves other machines, and PORT is 8080 by default. HOSTS lists the names that people call it by, separated by commas, such as notes.example.com or a router's nas.lan or nas.fritz.box. The server refuses any other, apart from an address or a local name such as localhost.
- STET_BEHIND_PROXY=https says that a proxy in front of it handles TLS. With no proxy, as on a local network, set it to `none`. Passwords and cookies then travel unencrypted.
- A proxy has to pass on the response header `next-runner-up`, or every phone acts as if it had no signal. Don't give it a sign-in or a redirect of its own for the app's pages, since a phone that has the app shows neither.
- DATA is the folder that it saves in, which has to be on a disk that lasts. After the first start, set DATA_THERE=1, so that it won't start empty if that disk is missing. Back it up with `out/backup --from FOLDER --to NEW_FOLDER`, and never with cp.
- ADMIN_EMAIL and ADMIN_PASSWORD add an admin. Use an address that's yours, since its mail can reset the password. If no admin can sign in, a new address adds another. Admins give roles and can demote or disable each other, and staff can invite and disable members. Neither role gives access to a relay.
- SMTP is the mail relay's HOST:PORT, and SMTP_LOGIN is user:password@HOST if it needs a login. MAIL_FROM is the sender's address, and SITE_URL is where a mail's links lead.
