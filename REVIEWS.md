# Reviews

## 2027-01-08, at 51e6593

I read the board's sums, the relay's server code and its screens, and then tried:
- **In scenes:** splits with odd lengths, a double press, a repeated request, lost replies and a restart, and while another form or a report was open. Waiting reports with two phones at once, Back, an expired session, another account, being put out and rejoining, and full storage. A stranger's calls, a replaced family link, and odd pasted lines.
- **The built server, in Chromium at 390 pixels:** a reload with the server down or silent, a killed browser, a frozen second tab, a sign-out with no signal, a gateway that answers for the server, 200 legs on a slowed phone, a German decimal comma, and a start in each of the 597 zones on three dates.

I found two bugs, and neither is in splitting.

### 1. A report is lost, and said to be sent, if something else gives it an empty reply
**Input.** Put a proxy between the browser and the server. Open a relay's board, cut the connection, and record exchange 1, so that it's listed as "Waiting for a signal". For ten seconds, have the proxy answer every request with `200` and no body, and pass nothing on. A misconfigured gateway can do that, and so can a wifi network over plain http. Then let requests through again.

**Right answer.** The report keeps waiting, and is recorded once the server can be reached. NOTES.md says that a kept report "is never lost without its witness being told". That's what happens if the proxy answers with a 502, a 404 or a sign-in page.

**What it did.** It said "Your 1:07:59 PM for exchange 1 (Mill) has been sent.", and took the report off the list. The server never got it. Once requests went through, the exchange was unrecorded on that phone too, and the time was gone, with no warning. A `204` does the same. So does an empty `200` as Send time is pressed: the form closes with "Exchange 1 recorded", and nothing is ever recorded.

### 2. Times are an hour off, with no warning, if the browser's rules for the zone aren't the server's
**Input.** Set up a relay that starts at 8:00 on 2027-01-20 in America/Havana, with one leg. Open its board in Chromium 156, whose zone data differs from the server's 2026f for that date. Of all the zones, only this one and its alias Cuba differed here. A phone that's further out of date may differ in more.

**Right answer.** "Ready by 7:50 AM" and "off at 8:00 AM", or else a warning that this browser's times can't be trusted. NOTES.md says that times are shown in the race's zone, wherever the reader is, and a browser that doesn't know the zone at all does get a warning.

**What it did.** Under "Havana time", the board said "Ready by Jan 20, 6:50 AM" and "off at Jan 20, 7:00 AM". The front page gave the start as 7:00 AM.

### For the owner to decide
I saw each of these. They may be as you want them.
- **A late split costs recorded handoffs.** This is the open question in NOTES.md. With Farm and Inn recorded, the captain had to remove both to split the leg to Farm. Their times and a second witness's report were then gone, and the board said "No word from exchange 2 (Bridge)". A split needs a signal and a report doesn't, so a late one is likely where the signal is poor.
- **Rest counts down for a runner who is overdue.** Ann was due in at 9:00. At 9:25, My legs said "Running", and her rest left had gone from 1 h 20 min to 55 min. NOTES.md says that it doesn't count down while she's still running, but also that no later time is pushed back. One of the two needs rewording.
- **A waiting report follows its leg when that's moved.** Bo's report of Mill waited while the captain moved that leg to the end. It then counted as the finish, and his board said "Finished 9:00 AM", an hour after the start.
- **An open form can close with no reason given.** The captain's Edit leg form goes when that leg's end is reported, and a runner who was chosen in it is dropped. A report's form goes, with the time of the tap, when its leg is removed.
- **"The captain can see your time too" isn't always so.** If two of Bo's waiting reports of one exchange both come second, he's told that of each, but only the newer is kept.
- **Limits that README.md gives, and that you've already accepted:** nothing is sent while the app is closed, clearing the browser's storage loses waiting reports with no warning, and a teammate who has the invitation link can leave and report under a free name.

## 2027-01-08, second review, at a174b49

I read the code again, and went where the first review didn't, all with the built server and Chromium at 390 pixels:
- **Accounts:** a password reset, a disabled teammate, inviting an address that's taken, and a session that ends with no signal or as Send time is pressed.
- **Forms:** settling a dispute, Cancel, Escape and Back while a time is on its way, odd years, typing by key, sharing out, seven browser languages, quoted and three-decimal pasted lines, and names with HTML or Hebrew.
- **The network and the server:** plain http under a local name, a gateway's 302, 401, 403 and 511, an upgrade from e2f6a1a with a form open, a second server on the same data, a data file cut short, and seven people reporting 199 exchanges at once, past the limit on later reports.

I found three more bugs. The code hasn't changed since the first review, so its two are still open. Below, the legs are Mill (6 miles, Ann), Farm (5, Bo), Inn (4, Cy) and End (3, Ann), nobody has entered a pace, and the times of day are shifted so that the start is recorded at 8:00.

### 3. A wifi network's redirect hides the board, and stops waiting reports from being sent
**Input.** Put a proxy between Bo's browser and the server, and open the board. For ten seconds, have it answer every request with a `302` to a sign-in page on another host. Then cut the connection. A wifi network does that over plain http, as a van passes it. Over https it takes a gateway of the site's own.

**Right answer.** Bo's session hasn't ended, so his board stays, says that it's out of touch, and keeps his reports. NOTES.md says that Board and My legs open with no signal, and that reports are sent from any screen "within a minute of the signal's return". The board does stay if the proxy gives a 403, a 511 or the sign-in page itself.

**What it did.**
- A sign-in form took the board's place, and said "Your session has ended." It stayed once the signal had gone, so Bo could neither see when to be ready nor record a handoff, and signing in said "This needs a signal". The board came back with the signal, or with a reload. Over plain http, a reload with no signal shows nothing.
- With a report waiting and the front page open, the form stayed even after the signal returned. The report still hadn't been sent 100 seconds later, when I stopped.
- A gateway's `401` hides the board too. If it comes as Send time is pressed, the phone doesn't keep the report. After a reload, the time of the tap was gone and nothing was waiting.

### 4. "Use Cy's" saves an unlikely time with no warning
**Input.** Bo reports exchange 1 at 8:48. Cy, who is at the next exchange, reports exchange 1 at 9:50 by mistake. Ann presses Settle, and then "Use Cy's".

**Right answer.** A warning first, since 9:50 is 18:20 a mile and the board has Ann at 8:00. NOTES.md says that the form warns "before a report or a correction is sent". Typing 9:50 in the same dialog does give "Is this the right time, and the right exchange?"

**What it did.** The dialog showed only "That's 8:00/mi for leg 1.", which is about Bo's time. One press saved 9:50, dropped Bo's 8:48, and moved the finish from 10:42 to 12:15.

### 5. A time that's before the previous handoff gets no warning in the form
**Input.** Exchange 1 is recorded at 9:00. With no signal, Bo opens the form for exchange 2, types 8:50 for 9:50, and sends it.

**Right answer.** The form warns. NOTES.md says that it does if the time since the previous handoff is under 60% of what the leg should take, and with no signal the server isn't there to refuse it.

**What it did.** It warned at 9:01, but said nothing at 9:00 or 8:50, and closed and kept the report. Only then did the board's list say "It wouldn't stand on this board". The server refused it when the signal returned.

### For the owner to decide
I saw each of these. They may be as you want them.
- **Trying the big button the day before starts the race.** Twenty hours early, "Record: Ann starts" and Send time gave no warning, as NOTES.md says of the start. The family's board then had Ann running, and Bo due in 49 minutes.
- **Correcting a wrong time warns about the right one.** With exchange 1 standing at 9:50, the form had no warning for that, and questioned 8:48. It goes by the board's pace, which comes from the wrong time.
- **A sign-in lasts 30 days, however much it's used,** and neither document says so. It can end mid-race for someone who joined a month before. Once their phone has heard that, its board doesn't open with no signal until they sign in again. A report that was waiting did arrive after that.
- **A relay can be left with no working captain.** Ann could hand over to Bo though his account was disabled, and the roster didn't show that. She couldn't take it back, and an admin can't open the relay.
- **Someone can join under a name that they didn't choose.** The captain renamed the free name Jo to Lee while Jo had the invitation open. "I'm Jo" then made her Lee, with Lee's leg.
- **Pasting keeps quotation marks, and refuses a third decimal.** `"Mill",5.2,"Ann"` added a second runner called `"Ann"`, so the real Ann didn't get that leg. A length of 3.107 is refused with "Line 1 isn't like…", which doesn't say why.
