# Reviews

## 2027-01-08, at 51e6593

I read the board's sums, the relay's server code and its screens, and then tried:
- **In scenes:** splits with odd lengths, a double press, a repeated request, lost replies and a restart, and while another form or a report was open. Waiting reports with two phones at once, Back, an expired session, another account, being put out and rejoining, and full storage. A stranger's calls, a replaced family link, and odd pasted lines.
- **The built server, in Chromium at 390 pixels:** a reload with the server down or silent, a killed browser, a frozen second tab, a sign-out with no signal, a gateway that answers for the server, 200 legs on a slowed phone, a German decimal comma, and a start in each of the 597 zones on three dates.

I found two bugs, and neither is in splitting.

### 1. A report is lost, and said to be sent, if something else gives it an empty reply
**Input.** Put a proxy between the browser and the server. Open a relay's board, cut the connection, and record exchange 1, so that it's listed as "Waiting for a signal". For ten seconds, have the proxy answer every request with `200` and no body, and pass nothing on. A misconfigured gateway can do that, and so can a wifi network over plain http. Then let requests through again.

**Right answer.** The report keeps waiting, and is recorded once the server can be reached. NOTES.md says that a kept report "is never lost without its witness being told". That's what happens if the proxy answers with a 502, a 404 or a sign-in page.

**What it did.** It said "Your 1:07:59 PM for exchange 1 (Mill) has been sent.", and took the report off the list. The server never got it. Once requests went through, the exchange was unrecorded on that phone too, and the time was gone, with no warning. A `204` does the same. So does an empty `200` as Send time is pressed: the form closes with "Exchange 1 recorded", and nothing is ever recorded.

### 2. Times are an hour off, with no warning, if the browser's rules for the zone aren't the server's
**Input.** Set up a relay that starts at 8:00 on 2027-01-20 in America/Havana, with one leg. Open its board in Chromium 156, whose zone data differs from the server's 2026f for that date. Of all the zones, only this one and its alias Cuba differed here. A phone that's further out of date may differ in more.

**Right answer.** "Ready by 7:50 AM" and "off at 8:00 AM", or else a warning that this browser's times can't be trusted. NOTES.md says that times are shown in the race's zone, wherever the reader is, and a browser that doesn't know the zone at all does get a warning.

**What it did.** Under "Havana time", the board said "Ready by Jan 20, 6:50 AM" and "off at Jan 20, 7:00 AM". The front page gave the start as 7:00 AM.

### For the owner to decide
I saw each of these. They may be as you want them.
- **A late split costs recorded handoffs.** This is the open question in NOTES.md. With Farm and Inn recorded, the captain had to remove both to split the leg to Farm. Their times and a second witness's report were then gone, and the board said "No word from exchange 2 (Bridge)". A split needs a signal and a report doesn't, so a late one is likely where the signal is poor.
- **Rest counts down for a runner who is overdue.** Ann was due in at 9:00. At 9:25, My legs said "Running", and her rest left had gone from 1 h 20 min to 55 min. NOTES.md says that it doesn't count down while she's still running, but also that no later time is pushed back. One of the two needs rewording.
- **A waiting report follows its leg when that's moved.** Bo's report of Mill waited while the captain moved that leg to the end. It then counted as the finish, and his board said "Finished 9:00 AM", an hour after the start.
- **An open form can close with no reason given.** The captain's Edit leg form goes when that leg's end is reported, and a runner who was chosen in it is dropped. A report's form goes, with the time of the tap, when its leg is removed.
- **"The captain can see your time too" isn't always so.** If two of Bo's waiting reports of one exchange both come second, he's told that of each, but only the newer is kept.
- **Limits that README.md gives, and that you've already accepted:** nothing is sent while the app is closed, clearing the browser's storage loses waiting reports with no warning, and a teammate who has the invitation link can leave and report under a free name.
