# Notes

## Open questions
None.

## Rules that always hold
### Who may see and do what
- A **visitor** can only sign in, create an account or reset a password.
- A **student** joins a course with its code. They see its assignments, and their own deadlines, wallet, work and returned marks. They reserve days and hand in work only for themselves.
- A **teacher** creates courses. In their own, and in no other, they post assignments, set the number of late days, give a student more time, remove a student, mark and return work, and see every student's deadlines, wallet, work and marks.
- An **admin** makes people teachers, and invites or disables accounts. They can teach too, but see nothing of anyone else's course.
- Students never see each other's work or wallets. A teacher's change may still reveal something of the class as a whole: if an assignment is deleted, nobody had handed it in, and if the late days or an "Out of" are cut, nobody had more than the new number.
- On every screen, no name changes the direction or the order of the names and words around it, even one that was saved earlier.

### Late days
- Every student in a course gets the same number of late days.
- Nobody reserves more days than they have left, even from two open screens, or adds days past an assignment's limit.
- Each reserved day pushes that student's deadline back by one day, and nobody else's.
- A late day is 24 hours, on weekends too. Across a change of the clocks, a deadline therefore shows an hour earlier or later.
- A student can only reserve days, give them back or hand in until their own deadline. A day that has begun can't be given back.
- More days may be reserved during an extension, though the class's deadline has passed.
- Work after one's own deadline is refused, and reserved days are spent if nothing comes in. More time from the teacher opens the piece again.
- Any part of a day late uses one whole day, and the other reserved days come back at hand-in.
- A hand-in never uses more days than its question gave, unless a reserved day begins while it's on its way.
- No change by a teacher takes a day from a wallet, or makes a hand-in cost more than it did.
- Postponing a deadline, for the class or for one student, never makes anyone's own deadline earlier, before or after a hand-in.
- When a teacher's change gives a hand-in's days back, the student keeps, for free, the time to revise that they had just before it. No later change takes kept time away.
- A revision is accepted until exactly the deadline that's shown, and never changes a wallet's balance.
- Being removed from a course and let back in doesn't refill a wallet.

### Work
- Only its author can write or change a piece of work.
- Every hand-in has its text saved, and that's never deleted.
- Asking again or declining never loses what someone typed, or changes a wallet.

### Marks
- A mark never counts, or shows without a warning, for any version but the one that was marked. Every hand-in or revision is a new version, even if the text is changed back.
- A mark that was typed for one version is never saved for another unless the teacher was told that the work changed.
- A student learns nothing of a mark before it's returned, and can never tell what a classmate got. The owner accepts that cutting an "Out of" tells them that nobody has more than the new number, and that a student who got no 0 can guess that a mark is saved for them.
- Only the course's teacher marks or returns work, and neither changes any wallet, deadline or work.
- A mark never stops a hand-in or a revision, or keeps a piece from opening again.
- A mark is only returned after its student's own deadline has passed, and never by itself.
- No saved or returned mark is above its assignment's "Out of", even an outdated one or a removed student's.
- "Give 0 for no work" never replaces a saved mark, and returns no mark but its own zeros.
- Only the course's teacher can use that button or see the names that it gives, and it changes no wallet, deadline or work.

## Other rules
- The server's clock decides what's late. A deadline of 5:00 PM means 5:00:00, and each person sees it in their own time zone.
- Every date that's written out shows its year when that isn't the current year in the reader's time zone. The spreadsheet always shows it.
- A deadline that's from 24 hours to just under 48 away is given in whole hours, rounded down, as "in 47 hours".
- A course gives 0 to 30 late days, and each course has its own wallet. The teacher can change the number, but not to fewer than any student has taken, even one who has been removed.
- An assignment may limit its late days, or allow none. Lowering the limit takes away no days that are already reserved.
- Work is plain text of up to 100,000 characters. A draft is kept only in the student's browser, and is listed on their first screen, even if its assignment has been deleted. Sign out asks first if there are any, and then erases them.
- Any Unicode white space separates words, including a no-break space. Wherever words are counted, the characters are given too, as the limit counts them: "4 words, 18 characters".
- A draft outlasts a session that merely ends, as after 30 days or a new password. A classmate who signs in there isn't shown it, but could dig it out of the browser's storage.
- The page asks before a first hand-in, and gives its cost. If it would use more days by the time that the student agrees, nothing is handed in, and they're asked again with the true cost. Otherwise it's sent at once. One that's already on its way when a reserved day begins is accepted, and charged by the server's clock.
- After a hand-in, no more days can be reserved for that piece. It can be revised until the end of the last day that was paid for, or until the deadline if it was on time. If the student's kept time ends later, that's their deadline, wherever it's shown. Only the newest version and its time are kept.
- Cancel on a revision asks first if its text differs from the version that's handed in, before or after the deadline. Declining keeps the form and the draft, and agreeing erases the draft. With no difference, it just closes.
- A new deadline has to be in the next two years. An existing one can also be postponed to a time that has passed, which forgives lateness afterward.
- When a deadline moves, either way, reserved days count from the new one. Spent days that it makes needless come back at once, going by the newest version's time. A refund that was saved by a release without kept time keeps none.
- The page asks before it brings the class's deadline forward. It gives both deadlines, how far apart they are and how many students have days reserved for it, and says that no mail is sent, so the teacher should tell the class.
- The page also asks before it postpones a class deadline that has passed, since there's no undo. It gives both deadlines, how far apart they are, how many spent days come back from hand-ins and how many missed pieces open again, and says that the days can't be taken back.
- Each question leaves removed students out of its counts, measures the move in days of 24 hours, and is asked again if its figures have changed by the time that it's agreed to. Declining saves nothing, and keeps the form as typed. Other edits save without a question, and one that can't be saved is refused without one. It's the page that asks, and the server doesn't insist.
- While the class's deadline is earlier than the latest that it has had, each screen that shows a student that piece as still due says "The class's deadline was moved earlier, from" and that latest one. Moves that were saved by a release without this notice aren't known. Cutting one student's granted time has neither question nor notice.
- More time for one student is free, and has to end in the future, after the class's deadline. Their reserved days count from it, and any that they spent on that piece come back. It can be changed, but only removed while the class's deadline is still ahead.
- An assignment can be deleted until someone has handed it in. Every day that was reserved for it comes back, and its marks are deleted.
- Someone who joins late gets a full wallet, and the deadlines that have passed show as missed.
- Anyone with a course's code can join it, except its teacher. Nobody approves who joins, so a second email address gets a second wallet, or gets round a removal. Replacing the code stops the old one.
- A removed student can't open the course or join it again until the teacher lets them back in. Meanwhile they show only under Students, and their deadlines and reserved days keep running.
- A teacher who is made a student can't open their courses until they're a teacher again. Those courses stay open to their students.
- A course can't be deleted, or handed to another teacher.
- People choose their own names, so the teacher also sees each student's email address.
- A name may be in any script, and reads in its own direction. It's saved as it was typed, and drawn without any control that embeds, isolates or overrides a direction, such as U+202E. So is a course's name, its term or a title, where it's part of a sentence. The spreadsheet has each as it's saved, in a cell of its own.

### Marking and returning
- An assignment is out of a whole number from 1 to 1,000, which students see. That's 100 by default, and for one that a release without marks saved. Changing it scales no mark.
- A mark is from 0 to that number, with at most two decimal places, and may have a plain-text comment of up to 10,000 characters.
- A piece can be marked once it's handed in or missed. A missed piece's mark is for no work, so it stands until work comes in. While that piece is due again, its mark can be cleared but not changed.
- A save is refused if the work or its saved mark has changed elsewhere since the teacher opened it, even if her screen has followed the change. She's told why, sees what's there now, keeps what she typed, and can save again. Returning a mark doesn't change it.
- Her unsaved typing may come back after a reload, Back or a closed tab. If the work has changed since she typed it, her first save is refused in the same way. So is her first save of that piece in any other tab that she opens in that browser, since she could copy it there.
- "Save and next" opens the next hand-in by name that needs marking, wrapping round, or else the assignment's list. Leaving a piece with unsaved typing asks first. Previous and Next go through the hand-ins, so a missed piece is opened from the list.
- Clearing a mark asks first, and at once takes back any returned one.
- The assignment's list shows each saved mark and its state: Not marked, Outdated, Returned if its number, comment and version are those that were last returned, or else Marked. A hand-in in the first two needs marking.
- "Return marks" returns an assignment's Marked pieces, and holds back each whose student's own deadline hasn't passed. No mail is sent.
- The page asks first. It gives how many go back, how many are held back, how many hand-ins need marking, and how many students can still hand in or revise, with the last of their deadlines. If those have changed by the time that she agrees, nothing is returned, and it asks again. If none would go back, it just gives the figures.
- Removed students are left out of returns, those figures and the spreadsheet. Their marks are kept, and their total still shows beside their wallet under Students.
- A student sees the mark that was last returned, as "17.5 / 20", wherever the piece is listed, and with its comment on the assignment's screen. An outdated one is labeled "Marked before your latest hand-in".
- A mark counts if it's the last returned and isn't outdated. A total is the sum of those over the sum of their "Out of", and with none there's no total. The spreadsheet ends with "Mark", which is blank unless one counts, and "Out of", which is always there.

### Giving 0 for no work
- Once the class's deadline has passed, the assignment's list has "Give 0 for no work", even if it was already open. Until then there's no button, and a request is refused.
- It gives 0, with the comment "Nothing was handed in.", to each student who has missed the piece and has no saved mark, and returns those zeros at once. It leaves out removed students, and anyone whose late days or granted time are still running, for whom she presses it again once their time is up. No mail is sent.
- The page asks first, giving how many students will get a 0, and their names in alphabetical order. Declining changes nothing. If there's nobody, it just says so.
- If they aren't the same students by the time that she agrees, nothing is saved, and it asks again. A student who has only changed their name is the same student. If the class's deadline is moved into the future, an open question goes away with the button.
- Each zero is then an ordinary returned mark. If it's cleared, the button offers that student again.
