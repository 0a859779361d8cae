# Next Runner Up

A board for a long-distance relay. Each reported handoff becomes the time that every later runner has to be ready at the roadside, and the rest that leaves them.

A captain lists the legs, or pastes them from a spreadsheet, and sends the team an invitation link. Runners enter their pace, and whoever sees a handoff records it with two taps. Family follow by a link of their own, with no account, and see which handoff is overdue. [NOTES.md](NOTES.md) has the rules.

    stet run --watch    # serves it at http://127.0.0.1:8081, and prints the mail that it would send
    stet test           # add --scripts to try the built server too
    stet prove
    stet accept         # records the saved types, after they change

It needs Node 22.15 or later, and no settings. Create an account, with the code that's printed, and set up a relay.

The page needs a connection. With no signal, an open report keeps the time of the tap and can be sent again later, but it doesn't send itself or outlast a reload.

## What's proved
- Recorded handoffs rise in time along the course. A time is refused as out of order only when it is.
- Nobody but the captain can change or remove a standing report, by any mutation.
- The legs on either side of a missing handoff make no difference to anyone's measured time or distance. A runner's actual pace is chosen exactly when one of their legs has both handoffs.
- Given each leg's expected time, recorded handoffs keep their times, each exchange after them comes one leg later, and the times never go backward. Working out a leg's time from a pace is only tested.
- A ready time is never after the handoff that it's worked out from, and a rest never runs past its ready time. That they're paired with the right legs, and aren't too early or too short, is only tested.
- A query or mutation gets a saved relay only for someone on its team, or for the current code of one of its links. That each call asks for the right role, and what a link then shows, are only tested.

## What's checked on every save
A change is refused if it has a teammate alter what's the captain's or someone else's, records a time in the future, moves a leg that has been run, or leaves the captain or a runner off the team. These aren't proved.

## What's only tested
Everything on the page, including which handoffs are overdue. Page tests compare its figures with ones that were worked out by hand. Other tests cover people acting at once, screens that are behind, lost replies, crashes, strangers, and the night that the clocks go back.

## Finding your way
- src/ is the server. Start at relay.stet and handoffs.stet for the data, paces.stet and projection.stet for the sums, and access.stet and state.stet for the rules.
- share/ has the board's types, which both sides use.
- site/ is the page, which starts in site/src/app.stet.

The page uses Stet's look, data_table, sortable, dialog, toasts, tabs, menus, combobox, avatars and icons. It leaves out relative_time, since a countdown has to give hours and minutes and round down, and tooltips and shortcuts, since it's mostly used on phones.

## Putting it online
Stet's pages are experimental, and `stet doc KNOWN.pages` lists their known bugs.

For a hosting service, run `stet release --verify --target x86_64-linux-gnu` and then `stet deploy docker`, which adds a Dockerfile and out/backup. Ship everything in out/, and give it these settings. `stet doc DEPLOY BACKUPS` has the rest.
- HOST=0.0.0.0 serves other machines, and PORT is 8080 by default. HOSTS lists the names that people call it by, separated by commas, such as notes.example.com or a router's nas.lan or nas.fritz.box. The server refuses any other, apart from an address or a local name such as localhost.
- STET_BEHIND_PROXY=https says that a proxy in front of it handles TLS. With no proxy, as on a local network, set it to `none`. Passwords and cookies then travel unencrypted.
- DATA is the folder that it saves in, which has to be on a disk that lasts. After the first start, set DATA_THERE=1, so that it won't start empty if that disk is missing. Back it up with `out/backup --from FOLDER --to NEW_FOLDER`, and never with cp.
- ADMIN_EMAIL and ADMIN_PASSWORD add an admin. Use an address that's yours, since its mail can reset the password. If no admin can sign in, a new address adds another. Admins give roles and can demote or disable each other, and staff can invite and disable members. Neither role gives access to a relay.
- SMTP is the mail relay's HOST:PORT, and SMTP_LOGIN is user:password@HOST if it needs a login. MAIL_FROM is the sender's address, and SITE_URL is where a mail's links lead.
