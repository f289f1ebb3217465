# Late Day Wallet

Late Day Wallet is a hand-in page where students book their own extensions. A teacher posts assignments and gives everyone in the course the same number of late days. A student reserves some to push a deadline back, hands in their work as text, and gets back the days that they didn't need. The teacher sees when each student's work is now due, can give one student more time, and marks and returns the work.

## A first assignment
You need Stet, and Node 22.15 or later. Start the app from this folder, and leave it running. It saves everything in data/.

    ADMIN_EMAIL=you@example.com ADMIN_PASSWORD='a long passphrase' stet run --watch

1. **Sign in.** Once the terminal says "Open http://127.0.0.1:8081", go there, and sign in with that address and password. You're the admin, who can teach, and can make others teachers under People.
2. **Create a course.** Press "New course". Call it Poetry, enter Spring as its term, leave its late days at 5, and press "Create course".
3. **Post an assignment.** Press "New assignment". Call it Ode, make it due tomorrow at 5:00 PM, and press "Post assignment". Then open Students, and note the course's code.
4. **Become a student.** Open the same address in a private window, and press "Create an account". Enter ann@example.com, Ann and a long password, and press "Join". The mail that confirms her address is printed in the terminal, on lines that start with `mail:`. Enter the code from it, and press "Join" again.
5. **Join the course.** Press "Join a course", enter the course's code, and press "Join course".
6. **Reserve days.** Open Ode, choose "2 late days", and press "Reserve 2 late days". Ann's deadline is now two days later, and her wallet says "3 of 5 late days left". The teacher sees her new deadline under "Still due".
7. **Hand in.** Type a few words under "Your work", and press "Hand in" and then "Yes, hand it in". Ann was on time, so the page says "You got 2 late days back", and her wallet has all 5 again. An hour after the class's deadline, she'd have spent one day and got the other back.

The teacher can now open Ode and press "Read" to mark it. Ann sees her mark once her deadline has passed and the teacher has pressed "Return marks".

NOTES.md has the rules in full, and AGENTS.md says where things are in the code.

## What's proved
`stet prove` shows the following of the server, and none of it is about the page. It takes Stet's store and sign-in on trust, and says nothing of a call that panics.

**No change can break these rules,** even one that's programmed later. They're in src/state.stet, and are also checked before each change is saved.
- Nobody takes more late days than their course gives, or adds days past an assignment's limit.
- Only a student who is in the course can reserve days, hand in or revise, and only for themselves, until their own deadline. They can't give back a day that has begun.
- A first hand-in uses one whole day for each day or part of a day that it's late, and the other reserved days come back. A revision never changes that cost.
- A hand-in is saved together with its text, and work is never deleted, though a revision replaces it.
- Only a course's teacher can change it, its assignments or its marks, or remove a student.
- A teacher's change never adds to the days that a student has reserved or spent, or pulls the deadline of work that's still due into the past. If it makes a hand-in's days needless, just those come back, and the student keeps the time to revise that they had.
- A mark is only saved for the current version of a hand-in, or for missed work, and is never above its "Out of". It's only returned after its student's own deadline.

**No reply or refusal to a student depends on a classmate's work, wallet or marks, or on a mark that hasn't been returned.** Nor does any of a student's calls copy those to where that student could see them. That proof starts in src/privacy.stet, and covers today's calls about courses, work, marks and one's own name. It leaves out what a teacher's change reveals to the class, how long a call takes, and signing in or managing accounts.

**The server does what it's asked.** These claims are in src/promises.stet and src/mark_promises.stet.
- It accepts each reservation, first hand-in and mark that the rules allow from an up-to-date screen, and saves what was sent. A mark is refused if the work or the saved mark isn't the one that its screen names.
- A hand-in that says what cost was agreed to uses at most those days, plus one for each day or part of a day that it took to arrive.
- A student who opens an assignment is sent their own deadline, their saved text and the mark that was last returned, which is flagged if it was for another version. A revision that changes the text on that screen is accepted until exactly that deadline.
- Postponing a deadline, for the class or for one student, never makes anyone's own deadline earlier.
- Once "Return marks" is accepted, each student whose mark may be returned has their own. "Give 0 for no work" reaches just the students that it named, who have missed the work and have no saved mark. Neither changes any other mark, or any wallet or work.

The arithmetic of a balance and of a total is proved too, in src/standing.stet and src/mark.stet.

## What's only tested
`stet test --scripts` runs the tests.
- Everything on the page is only tested. That includes its figures, questions, dates, drafts and spreadsheet, and that it sends the cost that a student agreed to and the version that the teacher read. It's the page that asks before a deadline moves, and the server doesn't insist.
- That the lists, balances and totals work from the right rows is only tested. So is that a revision saves the text that was sent, and that a teacher's valid edit, return or clearing is accepted. src/term.tests compares generated terms with a plain model.
- Joining, accounts and roles are only tested, and so is who may see the class list, email addresses and the course's code. src/access.tests tries each route as people who shouldn't have it. That only an admin can set someone else's name is also checked on every change.
- Other tests try two screens at once, lost replies, crashes, a class of 200, and data from an earlier release.

## Known limits
**Joining and accounts**
- Nobody approves who joins, so a second email address gets a second wallet, or gets round a removal. **Replace the course's code, under Students, once your class is in.**
- A removed student's deadlines and reserved days keep running.
- A teacher can't tell that a student's account is disabled.
- A draft stays in a shared browser if its session merely ends, as after 30 days or a new password. A classmate isn't shown it, but could dig it out of the browser's storage. Signing out erases it.

**Deadlines**
- Time that was granted to one student can be cut with no question or notice. Nor is there a notice of an earlier class deadline for a student who has handed in.
- Handing in early gives up the reserved days as time to revise, and the question doesn't say so.
- A refund goes by the newest version's time, so a revision "at no cost" can lose a later refund.
- More time for missed work doesn't put its days back in the wallet. They become reserved again.
- The time that's left, such as "in 1 hour", goes by the device's clock. The date beside it is still right.

**Marks**
- "Give 0 for no work" includes students who joined after the deadline. A 0 keeps counting while its work is due again.
- After a postponement, a student can revise to drop a returned mark from their total, until it's marked and returned again.
- Changing "Out of" asks nothing and scales no mark, so a returned 18 / 20 can become 18 / 100.
- If a mark is left unsaved in one tab and the work is then revised, the first Save of that work in a second tab is also refused, once.

**Screens**
- A hand-in of about 100,000 combining accents, which takes a deliberate prank, stalls the teacher's tab for most of a minute.
- Cancel on the New and Edit assignment forms drops typing without asking.
- Writing with no spaces, such as Japanese, counts as one word, so go by its count of characters.
- Searching an assignment's list for Mark or Ed also finds each row that says "Not marked". Search by email address instead.
- One very long name can push a list's buttons out of view.

## Putting it online
Stet's pages are experimental, and `stet doc KNOWN.pages` lists their known bugs.

For a hosting service, run `stet release --verify --target x86_64-linux-gnu` and then `stet deploy docker`, which adds a Dockerfile and out/backup. Ship everything in out/, and give it these settings. `stet doc DEPLOY BACKUPS` has the rest.
- HOST=0.0.0.0 serves other machines, and PORT is 8080 by default. HOSTS lists the names that people call it by, separated by commas, such as notes.example.com or a router's nas.lan or nas.fritz.box. The server refuses any other, apart from an address or a local name such as localhost.
- STET_BEHIND_PROXY=https says that a proxy in front of it handles TLS. With no proxy, as on a local network, set it to `none`. Passwords and cookies then travel unencrypted.
- DATA is the folder that it saves in, which has to be on a disk that lasts. After the first start, set DATA_THERE=1, so that it won't start empty if that disk is missing. Back it up with `out/backup --from FOLDER --to NEW_FOLDER`, and never with cp. Do that before an upgrade, since an earlier release may refuse what a later one has saved.
- ADMIN_EMAIL and ADMIN_PASSWORD add an admin. Use an address that's yours, since its mail can reset the password. If no admin can sign in, a new address adds another. Admins can demote or disable each other.
- SMTP is the mail relay's HOST:PORT, and SMTP_LOGIN is user:password@HOST if it needs a login. MAIL_FROM is the sender's address, and SITE_URL is where a mail's links lead.

## Stet's page parts
The page uses the look, data_table, dialog, menus, tabs, toasts, relative_time, avatar and icons. From 24 to 48 hours it words a deadline itself, since relative_time would say "in 1 day". It leaves out tooltips, since every hint is written out so that it shows on a phone, and diff_view, since only the newest version of a piece of work is kept.
