# Late Day Wallet

A hand-in page where students book their own extensions. A teacher posts assignments and gives everyone in the course the same number of late days. A student reserves some to push a deadline back, hands in their work as text, and gets back the days that they didn't need. The teacher sees when each remaining piece is now due, can give one student more time, and reads and marks the work. Marks stay hidden until the teacher returns them, and each is held back until its student's own deadline has passed. One button gives 0 to everyone who has missed an assignment and has no mark.

    ADMIN_EMAIL=you@example.com ADMIN_PASSWORD='a long passphrase' stet run --watch

Open http://127.0.0.1:8081 and sign in with those. Create a course, or make someone a teacher under People. Students create their own accounts, and join with the course's code or link. `stet run` prints the mail that it would send. It needs Node 22.15 or later, and so does `stet test`.

**Teachers: replace the course's code once your class is in.** Nobody approves who joins, so a student who joins again with a second email address gets a second wallet. The code and everyone's address are under Students.

NOTES.md has the rules in full. Start reading the code at src/wallet.stet and src/mark.stet, then src/state.stet for what's saved and src/access.stet for who may see it. The screens are in site/src/.

## What's proved
`stet prove` shows all of this. It takes Stet's store and sign-in on trust, and says nothing of a call that panics.

### Rules that no call can break
These cover every mutation, including any that's added later, and are also checked before each change is saved. They're listed in src/state.stet.
- Nobody takes more late days than their course gives, and that number is never cut below what someone has taken.
- Only a student who is in the course, and hasn't been removed, can reserve days, hand in or revise.
- A reservation never grows past its assignment's limit, or after a hand-in.
- A student only reserves days, gives them back or hands in until their own deadline, and can't give back a day that has begun.
- A first hand-in uses one whole day for each day or part of a day that it's late, and keeps no other day out of the wallet. A revision never changes what its piece costs.
- A hand-in is never recorded without saved work, nor work saved without a hand-in. Only its author can write it. It's never deleted, and nor is its assignment, any wallet, or the record of who has joined.
- Only its owner and the course's teacher can change a wallet. The teacher can't add to the days that a piece holds, or change when it was handed in. An earlier deadline can still make a later hand-in use more of them.
- A teacher can't drop a reservation, except by deleting its assignment. Changing an assignment leaves the time that was granted on it as it is. The deadline of a piece that's still to be handed in can't be pulled into the past.
- When a deadline moves or more time is given, each hand-in that it bears on gets back just the days that it no longer needs. Deleting an assignment frees the days that are still reserved for it. Both reach removed students too.
- When a teacher's change gives a hand-in's days back, the student keeps the deadline that they had just before it. Nothing else gives kept time, and nothing takes it away.
- While the class's deadline is earlier than the latest that it has had, that latest one is saved with it.
- Only a course's teacher can change it or its assignments, remove a student, or save, clear or return a mark.
- Each change to a piece of work gives it a version number that it hasn't had before, and a teacher can't change that number.
- A mark is only saved for the current version of a hand-in, or for no work on a missed piece.
- What's returned is a copy of the saved mark, for the current version, after its student's own deadline, and never to a removed student. Clearing a mark takes back its returned one.
- A mark is never saved above its "Out of". That's never cut below a saved or returned mark, and a deleted assignment leaves none behind.

### Students never see each other's work, wallets or marks, or a mark that's only saved
src/privacy.stet makes each call in two worlds, in which the wallets, work and marks that the caller may not see differ in any way at all.
- Each query about courses, work, marks or one's own account gives the same reply or refusal in both.
- So does each mutation of courses, work, marks or one's own name, and none of a student's copies anything hidden to where they could see it.
- Reserving, handing in and revising change no row that a classmate may see.

That covers the calls that it lists, so a new one has to be added there. It leaves out signing in and managing accounts, and a teacher who edits their own course's settings, edits or deletes its assignments, tries an "Out of" for one, returns its marks, or gives zeros. It says nothing of timing, of who has been removed, or of the browser. For code that's added later, the compiler checks that only five functions in src/access.stet and the store's rules can open those rows. It doesn't guard their keys, which say who has handed in what, and who has a mark.

### What's accepted, and what's shown
These are in src/promises.stet, src/mark_promises.stet, src/wallet.stet, src/mark.stet and src/standing.stet.
- The server accepts every first hand-in that the rules allow, and every such reservation from a screen that's up to date. It saves the text or the number of days that was sent.
- A changed text from an up-to-date screen is accepted as a revision until exactly the deadline that the server gave that screen. Revising a hand-in changes no balance.
- Postponing a deadline, for the class or for one student, never makes anyone's own deadline earlier, before or after a hand-in.
- More time changes just one piece of one student's. Adjusting a wallet for one assignment touches none of its other pieces.
- The deadline that's worked out for a piece is the class's, or the granted one if that's later, plus 24 hours for each day that the piece holds. If its kept time ends later, it's that instead. Unless that deadline changes, the wallet accepts a hand-in until exactly then, and the status is "missed" just when that has passed with no hand-in. For a student's own assignment, it's also proved that the reply has those figures and their saved text.
- Of the assignments that a balance is given, it counts as reserved just the days of the pieces that are still open. Every other day that's taken counts as spent.
- The teacher is sent a text together with its version. A mark that the rules allow is accepted just if the version and the saved mark that its screen names are still current. It's saved as it was sent, and changes nothing that's been returned.
- A return that's accepted gives each student whose mark is due back their own mark, and changes no other.
- Only the course's teacher can get the names for "Give 0 for no work" or give those zeros, and only once the class's deadline has passed. The names are of just the students who haven't been removed, haven't handed in, have no saved mark, and whose own deadline has passed.
- Giving zeros is accepted if nothing has changed since those names were sent, and only if it's for just the students who would be named now. Each of them gets a saved and returned 0 with "Nothing was handed in.", and no other mark is saved, replaced or returned.
- Saving, clearing, returning and giving zeros change nothing but marks, so no wallet, deadline or work.
- The replies for a student's course and assignment have the mark that was last returned, flagged as outdated just if it was for another version.
- Of the marks that a total is given, it adds up just those that aren't outdated, and there's no total without one.

## What's only checked as it runs
Only an admin can set someone else's name. A change that breaks that isn't saved.

## What's only tested
- That the course screens and the teacher's lists work from the right wallets and assignments, and that a valid change by the teacher is accepted and saved as it was sent. src/term.tests compares generated terms with a plain model.
- The states in an assignment's list, the figures before a return, that a valid return or clearing is accepted, and which marks reach the totals and the spreadsheet. src/term.tests has a model of those too.
- That the page names the version that the teacher opened, keeps what she typed, and opens the right hand-in next, in src/marking.tests.
- When "Give 0 for no work" shows, that its question lists the names in order and is asked again if the students change, and that no mail is sent, in src/zeros.tests.
- Privacy through the whole server, for every route. src/access.tests plays a scene with and without a reservation, a hand-in on time or late, a revision, days given back, more time or a removal, and compares everything that a classmate is sent. It does the same for a classmate's mark, and for one's own before it's returned. It also tries the routes as a removed student who had days, work and marks.
- That a classmate who signs in at the same browser isn't shown a draft, and that Sign out leaves none in its storage, in src/privacy.tests.
- The two questions before a deadline moves, their counts, and the notice to students, in src/moving_deadlines.tests. It's the page that asks, so the server would save a teacher's move without a question.
- That a date shows its year when it should, in src/dates.tests.
- Joining by code, accounts, invitations and roles.
- Everything on the page: its figures, lists, coins and messages, and the spreadsheet.
- Two screens at once, outdated screens, lost replies, crashes and restarts. `stet test --scripts` also runs a class of 200 through the built server, and opens data that the last release without marks saved.

## Stet's page parts
The page uses the look, data_table, dialog, menus, tabs, toasts, relative_time, avatar and icons. From 24 to 48 hours it words a deadline itself, since relative_time would say "in 1 day". It leaves out tooltips, since every hint is written out so that it shows on a phone, and diff_view, since only the newest version of a piece of work is kept.

## Putting it online
Stet's pages are experimental, and `stet doc KNOWN.pages` lists their known bugs.

For a hosting service, run `stet release --verify --target x86_64-linux-gnu` and then `stet deploy docker`, which adds a Dockerfile and out/backup. Ship everything in out/, and give it these settings. `stet doc DEPLOY BACKUPS` has the rest.
- HOST=0.0.0.0 serves other machines, and PORT is 8080 by default. HOSTS lists the names that people call it by, separated by commas, such as notes.example.com or a router's nas.lan or nas.fritz.box. The server refuses any other, apart from an address or a local name such as localhost.
- STET_BEHIND_PROXY=https says that a proxy in front of it handles TLS. With no proxy, as on a local network, set it to `none`. Passwords and cookies then travel unencrypted.
- DATA is the folder that it saves in, which has to be on a disk that lasts. After the first start, set DATA_THERE=1, so that it won't start empty if that disk is missing. Back it up with `out/backup --from FOLDER --to NEW_FOLDER`, and never with cp. Do that before an upgrade, since an earlier release may refuse what a later one has saved.
- ADMIN_EMAIL and ADMIN_PASSWORD add an admin. Use an address that's yours, since its mail can reset the password. If no admin can sign in, a new address adds another. Admins can demote or disable each other.
- SMTP is the mail relay's HOST:PORT, and SMTP_LOGIN is user:password@HOST if it needs a login. MAIL_FROM is the sender's address, and SITE_URL is where a mail's links lead.
