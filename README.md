# Next Runner Up

Next Runner Up is a web app for a team in a long-distance relay. It tells every runner when to be ready at the roadside, and how much rest that leaves them.

The captain lists the legs and sends the team an invitation link. Runners enter their pace, and whoever sees a handoff records its time, even with no signal. The board then works out every later time again, from how fast each runner has really been going. Family follow by a link of their own, with no account, and see which handoff is overdue.

## Trying it
You need Stet, and Node 22.15 or later. This example enters a race that's already over, so it gives the same times on any day and at any hour. They're shown as a browser in US English writes them.

1. Run `stet run` in this folder, and open http://127.0.0.1:8080.
2. Press **Create an account**. Enter ann@example.com, the name Ann and a password, and press **Join**. The server prints a code in the terminal instead of mailing it. Enter that, and press **Join** again.
3. Press **Set up a relay**. Call it Coast Relay, start it on June 6, 2026 at 8:00 AM, choose the zone America/Denver, and press **Create relay**.
4. Put these lines in **Paste many legs**, and press **Add these legs**. Each gives where a leg ends, its miles and its runner.

       Mill, 6, Ann
       Farm, 5, Bo
       Inn, 4, Cy
       End, 3, Ann

5. Open **Board**. Nobody has entered a pace, so it assumes 10:00 a mile, and has Cy ready by **Jun 6, 9:40 AM**. It also says that there's no word from the start, since that was due long ago.
6. Press **Report** in the row for the start. Change the time to 8:00:00 AM and the date to June 6, 2026, and press **Send time**. Report exchange 1 in the same way, at 8:48:00 AM on that date.
7. The board now says that Cy is the next runner up, and has to be ready by **Jun 6, 9:28 AM**. Ann ran 8:00 a mile, so the finish has moved from 11:00 to 10:42. **My legs** tells her to be ready by **Jun 6, 10:08 AM**. That gave her 1 h 20 min of rest, though none is left by now.

In a real race the form already has the present time, so a handoff takes two taps. The Team screen has the links for teammates and family. If a runner stops partway, the captain splits that leg with its scissors button on the Course screen, and chooses who runs the rest.

[NOTES.md](NOTES.md) has the rest of the rules, and [AGENTS.md](AGENTS.md) says how to work on the code.

## What's proved
The proofs cover what the server saves and sends, and the sums behind the board.

- **The board's sums are right,** for a visitor, and for a teammate whose phone has no report waiting. A runner's pace is their measured time over their measured distance, or else their expected pace, or else 10:00 a mile or 6:00 a kilometer. Past the furthest recorded handoff, each leg takes its own length at its runner's pace. Each has its own ready time and rest, and nobody is told to be ready after their handoff is expected.
- **The legs on either side of a missing handoff measure nobody's pace,** and sharing out legs changes nobody's. A handoff is missed if it isn't recorded and a later one is. It's overdue from a minute after it was due, until it or a later one is recorded.
- **Recorded handoffs rise in time along the course,** and a time is refused as out of order only when it is. None is saved over two minutes ahead of the server's clock.
- **The first report stands until the captain corrects or removes it.** Every new report is in the name that its sender holds at the time, and only the captain can touch someone else's. Only a report, a correction, a removal or deleting the relay changes its handoffs.
- **A report counts at most once,** however often it's sent with the same id. A phone counts it by the same rule as the server, if its witness is still on the team and its time has come.
- **A split turns one leg into two, and changes nothing else.** It's accepted exactly when the captain asks, the leg is as they saw it and hasn't been run, each part is at least 0.1 long, any new runner is on the team, and there are under 200 legs. A report from before the split still counts at the same place, provided that the first part gets a new id.
- **A relay opens only for its team, or by one of its current links.** Apart from reporting, someone who isn't the captain can only join, leave and set their own pace. A visitor's board doesn't depend on who reported what, and an invitation shows a newcomer just the relay's name, and the free names with their ids.

share/board_claims.stet and src/split_claims.stet spell out the claims about the board and about splits.

## What's only tested
- **Everything that the page draws and sends is only tested,** against figures that were worked out by hand. That includes the example above, the warning about an unlikely time, and turning a time into what the race's clocks show.
- **So is all that a phone does with no signal:** keeping a report, counting it, sending it in order and with the same id, hiding it from another account, and ignoring a gateway's answer. The tests use only Chromium, and never kill it.
- **That a valid call is accepted, and does what was asked,** is tested by running random races against a plain model. The tests also check which legs count as run, who gets which leg when they're shared out, that a split's first part gets a new id, and where a missed handoff's estimate falls.
- **Some rules are checked on every save, but aren't proved.** A change is refused if it moves a leg that has been run, leaves the captain or a runner off the team, puts an account on it twice, gives two teammates one name or id, drops a report's receipt, or goes over a limit.
- Other tests check that no other reply gives away a secret, that putting someone out ends the chosen links, when a sign-in runs out, that old data opens, and that the largest relay is quick. They also cover people acting at once, screens that are behind, lost replies and crashes.

## Limits
### On race day
- **Don't try the Record button.** From a day before the planned start, it and Send time start the race for everyone, with no warning. The captain can remove that handoff.
- A leg can't be split once its end, or any later handoff, is recorded. A captain who's late notes those times, removes them, splits the leg, and reports them again.
- Correcting a wrong time may warn about the right one, since the board's pace came from the wrong one. Save it anyway.
- A waiting report follows its leg if the captain moves that leg. After a split or a move, a notice about a kept report may give the exchange's old number.
- An open form can close with no reason given, as when its leg is removed, or the leg that's being edited is reported as run.
- The captain sees only the newest of a teammate's later reports of one exchange, though each is told that the captain can see it.
- Pasted legs keep any quotation marks, so `"Ann"` is another runner than Ann. A length with three decimals is refused.

### Accounts and links
- A sign-in runs out after 30 days with no use that reaches the server, or 365 days after it began. It also ends at a sign-out, a new password or a disabled account, and an account's 21st ends its least recently used. One from before this rule may end 30 days after it began, so sign out and in again before a race.
- Whoever has the invitation link is trusted, and the captain doesn't approve them. They can take any free name, so a teammate can leave, report as someone who hasn't joined and switch back, or fill the roster. Replace the link once everyone has joined.
- If the captain renames a free name while someone has the invitation open, they join under the new name, with its legs.
- Before handing over, check that the new captain can sign in. The roster doesn't show a disabled account, and nobody can take the relay back.

### Times
- Times are shown and read on the race's clocks, wherever the reader is. They go by the zone rules that are built into the app, which are tzdata 2026f, and never by the browser's. If a country changes its clocks after that, every time there is out until the app is built with a newer Stet, and the captain enters the start again.
- A page from before such a release keeps its old rules until it's reloaded with a signal. If it has none for the zone, it uses UTC and says so.
- On the night that the clocks go back, the board doesn't say which of two like times it means.
- A pace or a leg's time comes out too small if it's worked out from over 365 years of running.

### With no signal
A report waits on the phone, counts there at once, and sends itself when the signal returns. Board and My legs open from a copy that the phone keeps.
- **Nothing is sent while the app is closed,** or while the phone has put it to sleep. Open any screen once there's a signal. A tab in the background may be slow to send.
- A relay has to be opened once with a signal, in that browser. Its copy is only brought up to date while the relay is open, or after one of its reports is sent.
- Opening the page with no signal takes https, or localhost. Over plain http, reports still wait, but a reload shows nothing, or the wifi network's own page, until the signal returns.
- The server's answers are told from a gateway's by a header, which stops a mistake but not a forger. A page that was loaded before the server had that header trusts any answer until it's reloaded.
- Reports are in the browser's storage, which has room for thousands. Clearing the site's data or closing a private window erases them with no warning, and Safari may do so after a week with no visit.
- The server judges each report as it arrives, so a phone's times may change when it hears what others have reported. The phone also goes by its own clock, and the server refuses a time that's still to come.
- Every other change needs a signal, as do signing in and the other screens. Each change first asks the server whether it's there, except for dragging a leg. If the signal goes just after that, the page keeps trying for 30 seconds.
- The family's board doesn't outlast a reload.
- Unsent reports stay on the phone after a sign-out, with the relay's name, and aren't encrypted. A phone that never hears from the server again keeps its board, even if its user is off the team.
- The server keeps a small receipt for each report until its relay is deleted, and doesn't limit them.

## Putting it online
Stet's pages are experimental, and `stet doc KNOWN.pages` lists their known bugs.

For a hosting service, run `stet release --verify --target x86_64-linux-gnu` and then `stet deploy docker`, which adds a Dockerfile and out/backup. Ship everything in out/, and give it these settings. `stet doc DEPLOY BACKUPS` has the rest.
- HOST=0.0.0.0 serves other machines, and PORT is 8080 by default. HOSTS lists the names that people call it by, separated by commas, such as notes.example.com or a router's nas.lan or nas.fritz.box. The server refuses any other, apart from an address or a local name such as localhost.
- STET_BEHIND_PROXY=https says that a proxy in front of it handles TLS. With no proxy, as on a local network, set it to `none`. Passwords and cookies then travel unencrypted.
- A proxy has to pass on the response header `next-runner-up`, or every phone acts as if it had no signal. Don't give it a sign-in or a redirect of its own for the app's pages, since a phone that has the app shows neither.
- DATA is the folder that it saves in, which has to be on a disk that lasts. After the first start, set DATA_THERE=1, so that it won't start empty if that disk is missing. Back it up with `out/backup --from FOLDER --to NEW_FOLDER`, and never with cp.
- ADMIN_EMAIL and ADMIN_PASSWORD add an admin. Use an address that's yours, since its mail can reset the password. If no admin can sign in, a new address adds another. Admins give roles and can demote or disable each other, and staff can invite and disable members. Neither role gives access to a relay.
- SMTP is the mail relay's HOST:PORT, and SMTP_LOGIN is user:password@HOST if it needs a login. MAIL_FROM is the sender's address, and SITE_URL is where a mail's links lead.

## The page's parts
The page uses Stet's look, data_table, sortable, dialog, toasts, tabs, menus, combobox, avatars and icons. It leaves out relative_time, since a countdown has to give hours and minutes and round down, and tooltips and shortcuts, since it's mostly used on phones.
