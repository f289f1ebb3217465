# Notes

## Open questions
None.

## Rules that always hold
### Who may see and do what
- A **visitor** can only sign in, create an account or reset a password.
- A **student** joins a course with its code. They see its assignments, and their own deadlines, wallet, work and returned marks. They reserve days, and write or change work, only for themselves.
- A **teacher** creates courses. In their own, and in no other, they post assignments, set the number of late days, give a student more time, remove a student, mark and return work, give 0 for no work, and see every student's deadlines, wallet, work and marks, and who would get that 0.
- An **admin** makes people teachers, and invites or disables accounts. They can teach too, but see nothing of anyone else's course.
- Students never see each other's work or wallets, can never tell what a classmate got, and learn nothing of their own mark before it's returned. The owner accepts what a teacher's change reveals of the class as a whole: if an assignment is deleted, nobody had handed it in, and if the late days or an "Out of" are cut, nobody had more than the new number. A student who got no 0 can also guess that a mark is saved for them.
- On every screen, no name changes the direction or the order of the names and words around it, even one that was saved earlier.

### Late days
- Every student in a course gets the same number of late days. Being removed and let back in doesn't refill a wallet.
- Nobody reserves more days than they have left, even from two open screens, or adds days past an assignment's limit.
- Each reserved day pushes that student's deadline back by 24 hours, on weekends too, and nobody else's. Across a change of the clocks, a deadline therefore shows an hour earlier or later.
- A student can reserve days, give them back or hand in until their own deadline, even once the class's has passed, and no later. A day that has begun can't be given back.
- Any part of a day late uses one whole day, and the other reserved days come back at hand-in. If nothing comes in, they're all spent.
- A hand-in never uses more days than its question gave, unless a reserved day begins while it's on its way. It's then accepted, and charged that day.
- No change by a teacher takes a day from a wallet, or makes a hand-in cost more than it did.
- Postponing a deadline, for the class or for one student, never makes anyone's own deadline earlier, before or after a hand-in.
- When a teacher's change gives a hand-in's days back, the student keeps, for free, the time to revise that they had just before it. That's their *kept time*, and no later change takes it away. If it ends later than their deadline otherwise would, it's their deadline, wherever that's shown.

### Work
- Every hand-in has its text saved, and that's never deleted.
- A revision is accepted until exactly the deadline that's shown, and never changes a wallet's balance.
- A first hand-in is a new version, and so is each revision that changes the text, even back to what it once was. Handing in the same text again is no new version, and changes nothing.
- Declining a question, or being asked it again, saves nothing, changes no wallet and loses nothing that was typed.

### Marks
- A mark never counts, or shows without a warning, for any version but the one that was marked.
- A mark that was typed for one version is never saved for another unless the teacher was told that the work changed.
- Marking, returning and giving 0 for no work change no wallet, deadline or work. A mark never stops a hand-in or a revision, or keeps a piece from opening again.
- A mark is only returned after its student's own deadline has passed, and never by itself.
- No saved or returned mark is above its assignment's "Out of", even an outdated one or a removed student's.
- "Give 0 for no work" never replaces a saved mark, and returns no mark but its own zeros.

## Other rules
### Courses and people
- A course gives 0 to 30 late days, and each course has its own wallet. The teacher can change the number, but not to fewer than any student has taken, even one who has been removed.
- Anyone with a course's code can join it, except its teacher. Replacing the code asks first, and stops the old one.
- Someone who joins late gets a full wallet, and the deadlines that have passed show as missed.
- A removed student can't open the course or join it again until the teacher lets them back in. Meanwhile they show only under Students, with their wallet and total, and are left out of returns, zeros, the figures in a question and the spreadsheet. Their marks are kept.
- A teacher who is made a student can't open their courses until they're a teacher again. Those courses stay open to their students.
- A course can't be deleted, or handed to another teacher.
- People choose their own names, so the teacher also sees each student's email address.
- A name may be in any script, and reads in its own direction. It's saved as it was typed, and drawn without any control that embeds, isolates or overrides a direction, such as U+202E. So is a course's name, its term or a title, where it's part of a sentence.
- The spreadsheet has each name or title in a cell of its own, with no invisible character added. An apostrophe goes before one that a spreadsheet would run as a formula or otherwise change, such as `=1+1`.

### Deadlines
- The server's clock decides what's late. A deadline of 5:00 PM means 5:00:00, and each person sees it in their own time zone.
- Every date that's written out shows its year when that isn't the current year in the reader's time zone. The spreadsheet always shows it.
- A deadline that's from 24 hours to just under 48 away is given in whole hours, rounded down, as "in 47 hours".
- An assignment may limit its late days, or allow none. Lowering the limit takes away no days that are already reserved.
- A new deadline has to be in the next two years. An existing one can also be postponed to a time that has passed, which forgives lateness afterward.
- When a deadline moves, either way, reserved days count from the new one. Spent days that it makes needless come back at once, going by the newest version's time.
- While the class's deadline is earlier than the latest that it has had, each screen that shows a student that piece as still due says "The class's deadline was moved earlier, from" and that latest one.
- More time for one student is free, opens a missed piece again, and has to end in the future, after the class's deadline. Their reserved days count from it, and any that their hand-in used come back. It can be changed, but only removed while the class's deadline is still ahead.
- An assignment can be deleted until someone has handed it in. Every day that was reserved for it comes back, and its marks are deleted.

### Writing and revising
- Work is plain text of up to 100,000 characters. A draft is kept only in the student's browser, and is listed on their first screen, even if its assignment has been deleted. Sign out asks first if there are any, and then erases them.
- Any Unicode white space separates words, including a no-break space. Wherever words are counted, the characters are given too, as the limit counts them: "4 words, 18 characters".
- After a hand-in, no more days can be reserved for that piece. It can be revised until the end of the last day that was paid for, or until the deadline if it was on time. Only the newest version and its time are kept.
- Cancel on a revision erases its draft, and asks first if its text differs from the version that's handed in, before or after the deadline.

### Marking and returning
- An assignment is out of a whole number from 1 to 1,000, which students see. That's 100 by default.
- A mark is from 0 to that number, with at most two decimal places, and may have a plain-text comment of up to 10,000 characters.
- A piece can be marked once it's handed in or missed. A missed piece's mark is for no work, so it stands until work comes in. While that piece is due again, its mark can be cleared but not changed.
- A save is refused if the work or its saved mark has changed elsewhere since the teacher opened it, even if her screen has followed the change. So is her first save of typing that has come back after a reload, Back or a closed tab, if the work has changed since she typed it. She's told why, sees what's there now, keeps what she typed, and can save again. Returning a mark doesn't count as changing it.
- "Save and next" opens the next hand-in by name that needs marking, wrapping round, or else the assignment's list. Leaving a piece with unsaved typing asks first. Previous and Next go through the hand-ins, so a missed piece is opened from the list.
- Clearing a mark asks first, and at once takes back any returned one.
- The assignment's list shows each saved mark and its state: Not marked, Outdated, Returned if its number, comment and version are those that were last returned, or else Marked. A hand-in in the first two needs marking.
- "Return marks" returns an assignment's Marked pieces, and holds back each whose student's own deadline hasn't passed. No mail is sent.
- Once the class's deadline has passed, the assignment's list has "Give 0 for no work", even if it was already open. Until then a request is refused, and if the deadline is moved into the future, the button goes, with any open question.
- That button saves and returns a 0, with the comment "Nothing was handed in.", for each student who has missed the piece and has no saved mark. She presses it again for those whose late days or granted time were still running. No mail is sent. Each zero is then an ordinary returned mark, and if it's cleared, the button offers that student again.
- A student sees the mark that was last returned, as "17.5 / 20", wherever the piece is listed, and with its comment on the assignment's screen. An outdated one is labeled "Marked before your latest hand-in".
- A mark counts if it's the last returned and isn't outdated. A total is the sum of those over the sum of their "Out of", and with none there's no total. The spreadsheet ends with "Mark", which is blank unless one counts, and "Out of", which is always there.

### Questions that are asked again
The page asks before each of these. If the question is out of date by the time that it's agreed to, nothing is saved, and it's asked again with what's true now.
- **A first hand-in.** The question gives its cost, and is only out of date if that has gone up.
- **Bringing the class's deadline forward.** It gives both deadlines, how far apart they are in days of 24 hours, and how many students have days reserved for it. It says that no mail is sent, so the teacher should tell the class.
- **Postponing a class deadline that has passed.** It gives both deadlines and how far apart they are in the same way, how many spent days come back from hand-ins, and how many missed pieces open again. It says that the days can't be taken back. Neither question about a deadline is asked for an edit that can't be saved.
- **"Return marks".** It gives how many go back, how many are held back, how many hand-ins need marking, and how many students can still hand in or revise, with the last of their deadlines. If none would go back, the page just gives the figures.
- **"Give 0 for no work".** It gives how many students will get a 0, and their names in alphabetical order. It's only out of date if they aren't the same students, whatever their names are by then. If there's nobody, the page just says so.
