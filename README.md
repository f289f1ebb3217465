# Late Day Wallet

A hand-in page where students book their own extensions. A teacher posts assignments and gives everyone in the course the same number of late days. A student reserves some to push a deadline back, hands in their work as text, and gets back the days that they didn't need. The teacher sees when each remaining piece is now due, can give one student more time, and reads and marks the work. Marks stay hidden until the teacher returns them, and each is held back until its student's own deadline has passed. One button gives 0 to everyone who has missed an assignment and has no mark.

    ADMIN_EMAIL=you@example.com ADMIN_PASSWORD='a long passphrase' stet run --watch

Open http://127.0.0.1:8081 and sign in with those. Create a course, or make someone a teacher under People. Students create their own accounts, and join with the course's code or link. `stet run` prints the mail that it would send. It needs Node 22.15 or later, and so does `stet test`.

**Teachers: replace the course's code once your class is in.** Nobody approves who joins, so a student who joins again with a second email address gets a second wallet. The code and everyone's address are under Students.

Work is counted in words and characters. Writing with no spaces, such as Japanese, is measured only by its characters, since a whole passage of it counts as one word.

NOTES.md has the rules in full. Start reading the code at src/wallet.stet and src/mark.stet, then src/state.stet for what's saved and src/access.stet for who may see it. The screens are in site/src/.

## What's proved
`stet prove` shows all of this. It's about the server, and not the page. It takes Stet's store and sign-in on trust, and says nothing of a call that panics. A *piece* is one student's part in one assignment, and a *mutation* is a call that changes what's saved.

### Rules that no call can break
These cover every mutation, including any that's added later, and are also checked before each change is saved. They're listed in src/state.stet.

**Late days**
- Nobody takes more late days than their course gives, and that number is never cut below what someone has taken.
- Only a student who is in the course, and hasn't been removed, can reserve days, hand in or revise.
- A reservation never grows past its assignment's limit, or after a hand-in.
- A student only reserves days, gives them back or hands in until their own deadline, and can't give back a day that has begun.
- A first hand-in uses one whole day for each day or part of a day that it's late, and the other reserved days come back. A revision never changes what its piece costs.
- Only its owner and the course's teacher can change a wallet. No wallet is ever deleted, and nor is the record of who has joined.

**Work**
- Only its author can write a piece of work. A hand-in and its text are always saved together.
- Work is never deleted, and nor is an assignment that has any. A revision does replace the earlier text, and gets a new version number.

**A teacher's changes**
- Only a course's teacher can change it or its assignments, or remove a student.
- A teacher can't add to the days that a piece has reserved or spent, or change a hand-in's time or version number. An earlier deadline can still make a later hand-in use more of its reserved days.
- A teacher can't drop a reservation, except by deleting its assignment, which gives those days back. Editing an assignment leaves any time that was granted to a student as it is.
- The deadline of a piece that's still to be handed in can't be pulled into the past.
- When a deadline moves or more time is given, a hand-in gets back just the days that it no longer needs, going by the time of its newest version. Removed students get their days back too.
- A student who gets days back that way can still revise until the deadline that they had just before. That's their *kept time*. Nothing else gives it, and nothing takes it away.
- While the class's deadline is earlier than it once was, the latest that it has been is saved too, for the notice to students.

**Marks**
- Only the course's teacher can save, clear or return a mark.
- A mark is only saved for the current version of a hand-in, or for a missed piece.
- What's returned is a copy of the saved mark, for the current version. It's only returned after its student's own deadline, and never to a removed student. Clearing a mark takes back its returned one.
- A mark is never saved above its "Out of", and that's never cut below a saved or returned mark. A deleted assignment leaves no mark behind.

### Students never see each other's work, wallets or marks, or a mark that's only saved
src/privacy.stet proves this much of that rule, by making each call in two worlds that differ only in the wallets, work and marks that the caller may not see.
- No reply or refusal to a student depends on the wallets, work or marks that are hidden from them. That covers each call about courses, work, marks or their own name.
- None of a student's calls copies anything hidden to where they could see it.
- Reserving, handing in and revising change nothing that a classmate may see.
- A teacher learns nothing of the wallets, work or marks in a course that she doesn't teach. That isn't proved of the calls that edit her own course's settings, edit or delete its assignments, return its marks or give its zeros.

It leaves these out:
- **What a teacher's change reveals to students.** It isn't proved that giving time, editing an assignment or the like copies nothing private to where the class can see it. What marking, returning and giving zeros change is proved below.
- **Other secrets.** Who may see the class list, email addresses, the course's code or who has been removed is only tested. It says nothing of timing, signing in or managing accounts.
- **New calls,** until they're added to it. The compiler still checks that only five functions in src/access.stet and the store's rules can open a wallet, work or a mark. Any of the server's code can tell who has handed in what, and who has a mark.

### What's accepted, and what's shown
These are in src/promises.stet, src/mark_promises.stet, src/wallet.stet, src/mark.stet and src/standing.stet.

**Late days and work**
- The server accepts every reservation that the rules allow from a screen that's up to date, and saves the number of days that was sent.
- A first hand-in may say what cost its student agreed to, and when. It's refused, and changes nothing, if it already used more days by then. So it uses at most the agreed days, plus one for each day or part of a day that it took to arrive. That the page sends the right cost and time is only tested.
- Every other first hand-in that the rules allow is accepted, even if a day began on its way, and its text is saved as it was sent.
- A revision from an up-to-date screen is accepted until exactly the deadline that the server gave that screen, and changes no balance. That it saves the text that was sent is only tested.
- A student's own deadline is the class's, or their granted one if that's later, plus 24 hours for each day that the piece has reserved or spent. If their kept time ends later, it's that instead. A hand-in is accepted until exactly then, and a piece without one is then missed.
- A student who opens an assignment is sent that deadline and status, the piece's days, and their saved text.
- Postponing a deadline, for the class or for one student, never makes anyone's own deadline earlier, before or after a hand-in.
- More time changes just one piece of one student's. A refund for one assignment touches no other.
- A balance counts a day as reserved while its piece is still due, and as spent after that.

**Marks**
- The teacher is sent a text together with its version number. A mark that the rules allow is accepted if the work and the saved mark are still the ones that her screen names, and refused otherwise. It's saved as it was sent, and changes nothing that's been returned.
- Once "Return marks" is accepted, each student whose mark may be returned has their own, and no other mark has changed.
- Only the course's teacher can get the names for "Give 0 for no work" or give those zeros, and only once the class's deadline has passed. The names are of just the students who have missed the piece, have no saved mark and haven't been removed.
- Giving zeros is accepted if nothing has changed since those names were sent, and refused if the students are no longer the same. Each of them gets a saved and returned 0 with "Nothing was handed in.", and no other mark is saved, replaced or returned.
- Saving, clearing, returning and giving zeros change no wallet, deadline or work.
- A student who opens a course or an assignment is sent the mark that was last returned. It's flagged as outdated if it was for another version, and not otherwise.
- A total adds up just the marks that aren't outdated, and there's no total without one.

For a balance and a total, it's the arithmetic that's proved. That they're given the right assignments and marks is only tested.

## What's only checked as it runs
Only an admin can set someone else's name. A change that breaks that isn't saved.

## What's only tested
- That the course screens and the teacher's lists work from the right wallets and assignments, and that a valid change by the teacher is accepted and saved as it was sent. src/term.tests compares generated terms with a plain model.
- The states in an assignment's list, the figures before a return, that a valid return or clearing is accepted, and which marks reach the totals and the spreadsheet. src/term.tests has a model of those too.
- That the page names the version that the teacher opened, keeps what she typed, and opens the right hand-in next, in src/marking.tests. That it still names that version when her typing comes back, as after a reload, is in src/marked_version.tests.
- That the page sends the cost that its question gave and the time of the answer, and asks again if it has gone up, in src/agreed_cost.tests.
- That Cancel asks before it erases a revision, in src/cancel_revision.tests.
- When "Give 0 for no work" shows, that its question lists the names in order and is asked again if the students change, and that no mail is sent, in src/zeros.tests.
- Privacy through the whole server, for every route. src/access.tests plays a scene with and without a reservation, a hand-in on time or late, a revision, days given back, more time or a removal, and compares everything that a classmate is sent. It does the same for a classmate's mark, and for one's own before it's returned. It also tries the routes as a removed student who had days, work and marks.
- That a classmate who signs in at the same browser isn't shown a draft, and that Sign out leaves none in its storage, in src/privacy.tests.
- The two questions before a deadline moves, their counts, and the notice to students, in src/moving_deadlines.tests. It's the page that asks, so the server would save a teacher's move without a question.
- That no name changes the direction or order of the words around it, in src/names.tests. It checks each screen's text against Unicode's rules, and not the picture.
- That a date shows its year when it should, in src/dates.tests.
- Joining by code, accounts, invitations and roles.
- Everything on the page: its figures, lists, coins and messages, and the spreadsheet.
- Two screens at once, outdated screens, lost replies, crashes and restarts. `stet test --scripts` also runs a class of 200 through the built server, and opens data that the last release without marks saved.

## Stet's page parts
The page uses the look, data_table, dialog, menus, tabs, toasts, relative_time, avatar and icons. From 24 to 48 hours it words a deadline itself, since relative_time would say "in 1 day". It leaves out tooltips, since every hint is written out so that it shows on a phone, and diff_view, since only the newest version of a piece of work is kept.

## Putting it online
Stet's pages are experimental, and `stet doc KNOWN.pages` lists their known bugs.

For a hosting service, run `stet release --verify --target x86_64-linux-gnu` and then `stet deploy docker`, which adds a Dockerfile and out/backup. Ship everything in out/, and give it these settings. `stet doc DEPLOY BACKUPS` has the rest.
- HOST=0.0.0.0 serves other machines, and PORT is 8080 by default. HOSTS lists the names that people call it by, separated by commas, such as notes.example.com or a router's nas.lan or nas.fritz.box. The server refuses any other, apart from an address or a local name such as localhost.
- STET_BEHIND_PROXY=https says that a proxy in front of it handles TLS. With no proxy, as on a local network, set it to `none`. Passwords and cookies then travel unencrypted.
- DATA is the folder that it saves in, which has to be on a disk that lasts. After the first start, set DATA_THERE=1, so that it won't start empty if that disk is missing. Back it up with `out/backup --from FOLDER --to NEW_FOLDER`, and never with cp. Do that before an upgrade, since an earlier release may refuse what a later one has saved.
- ADMIN_EMAIL and ADMIN_PASSWORD add an admin. Use an address that's yours, since its mail can reset the password. If no admin can sign in, a new address adds another. Admins can demote or disable each other.
- SMTP is the mail relay's HOST:PORT, and SMTP_LOGIN is user:password@HOST if it needs a login. MAIL_FROM is the sender's address, and SITE_URL is where a mail's links lead.
