# Late Day Wallet

A hand-in page where students book their own extensions. A teacher posts assignments and gives everyone in the course the same number of late days. A student reserves some to push a deadline back, hands in their work as text, and gets back the days that they didn't need. The teacher sees when each remaining piece is now due, reads the work, and can give one student more time.

    ADMIN_EMAIL=you@example.com ADMIN_PASSWORD='a long passphrase' stet run --watch

Open http://127.0.0.1:8081 and sign in with those. Create a course, or make someone a teacher under People. Students create their own accounts, and join with the course's code or link. `stet run` prints the mail that it would send. It needs Node 22.15 or later, and so does `stet test`.

NOTES.md has the rules in full. Start reading the code at src/wallet.stet, then src/state.stet for what's saved and src/access.stet for who may see it. The screens are in site/src/.

## What's proved
`stet prove` shows that no call to the server can break these, taking Stet's store on trust. They're also checked before each change is saved.
- Nobody takes more late days than their course gives, and that number is never cut below what someone has taken.
- A student only reserves days, gives them back or hands in until their own deadline, and can't give back a day that has begun.
- A hand-in uses one whole day for each day or part of a day that it's late, and keeps no other day out of the wallet.
- Only its owner and the course's teacher can change a wallet. The teacher can't make a piece cost more days, or change when it was handed in.
- Only its author can write a piece of work. It's never deleted, and nor is its assignment or any wallet.
- Only a course's teacher can change it or its assignments, or remove a student.

It's also proved that a wallet accepts every hand-in that those rules allow, and until then every reservation that they and the assignment's limit allow. Neither touches its other pieces. That the server then saves what was asked for is only tested.

## What's only tested
- **That students never see each other's work or wallets.** Those rows are private, and the compiler checks that only three functions in src/access.stet and the store's rules can open them. Tests play a scene with and without a student's reservation or hand-in, and compare everything that a classmate is sent.
- That days come back when a deadline is moved, more time is given or an assignment is deleted.
- Joining by code, accounts and roles.
- Everything on the page: its figures, lists, coins and messages, and the spreadsheet.
- Two screens at once, outdated screens, lost replies, crashes and restarts. `stet test --scripts` also runs a class of 200 through the built server.

## Stet's page parts
The page uses the look, data_table, dialog, menus, tabs, toasts, relative_time, avatar and icons. It leaves out tooltips, since every hint is written out so that it shows on a phone, and diff_view, since only the newest version of a piece of work is kept.

## Putting it online
Stet's pages are experimental, and `stet doc KNOWN.pages` lists their known bugs.

For a hosting service, run `stet release --verify --target x86_64-linux-gnu` and then `stet deploy docker`, which adds a Dockerfile and out/backup. Ship everything in out/, and give it these settings. `stet doc DEPLOY BACKUPS` has the rest.
- HOST=0.0.0.0 serves other machines, and PORT is 8080 by default. HOSTS lists the names that people call it by, separated by commas, such as notes.example.com or a router's nas.lan or nas.fritz.box. The server refuses any other, apart from an address or a local name such as localhost.
- STET_BEHIND_PROXY=https says that a proxy in front of it handles TLS. With no proxy, as on a local network, set it to `none`. Passwords and cookies then travel unencrypted.
- DATA is the folder that it saves in, which has to be on a disk that lasts. After the first start, set DATA_THERE=1, so that it won't start empty if that disk is missing. Back it up with `out/backup --from FOLDER --to NEW_FOLDER`, and never with cp.
- ADMIN_EMAIL and ADMIN_PASSWORD add an admin. Use an address that's yours, since its mail can reset the password. If no admin can sign in, a new address adds another. Admins can demote or disable each other.
- SMTP is the mail relay's HOST:PORT, and SMTP_LOGIN is user:password@HOST if it needs a login. MAIL_FROM is the sender's address, and SITE_URL is where a mail's links lead.
