# Notes

## Open questions
None.

## Rules that always hold
### Who may see and do what
- A **visitor** can only sign in, create an account or reset a password.
- A **student** joins a course with its code. They see its assignments, and their own deadlines, wallet and work. They reserve days and hand in work only for themselves.
- A **teacher** creates courses. In their own, and in no other, they post assignments, set the number of late days, give a student more time, remove a student, and see every student's deadlines, wallet and work.
- An **admin** makes people teachers, and invites or disables accounts. They can teach too, but see nothing of anyone else's course.
- Students never see each other's work or wallets. A teacher's change may still reveal something of the class as a whole: if an assignment is deleted, nobody had handed it in, and if the late days are cut, nobody had taken more than the new number.

### Late days
- Every student in a course gets the same number of late days.
- Nobody reserves more days than they have left, even from two open screens, or adds days past an assignment's limit.
- Each reserved day pushes that student's deadline back by one day, and nobody else's.
- A late day is 24 hours, on weekends too. Across a change of the clocks, a deadline therefore shows an hour earlier or later.
- A student can only reserve days, give them back or hand in until their own deadline. A day that has begun can't be given back.
- More days may be reserved during an extension, though the class's deadline has passed.
- Work after one's own deadline is refused, and reserved days are spent if nothing comes in. More time from the teacher opens the piece again.
- Any part of a day late uses one whole day, and the other reserved days come back at hand-in.
- No change by a teacher takes a day from a wallet, or makes a hand-in cost more than it did.
- Postponing a deadline, for the class or for one student, never makes anyone's own deadline earlier, before or after a hand-in.
- When a teacher's change gives a hand-in's days back, the student keeps, for free, the time to revise that they had just before it. No later change takes kept time away.
- A revision is accepted until exactly the deadline that's shown, and never changes a wallet's balance.
- Being removed from a course and let back in doesn't refill a wallet.

### Work
- Only its author can write or change a piece of work.
- Every hand-in has its text saved, and that's never deleted.

## Other rules
- The server's clock decides what's late. A deadline of 5:00 PM means 5:00:00, and each person sees it in their own time zone.
- Every date that's written out shows its year when that isn't the current year in the reader's time zone. The spreadsheet always shows it.
- A course gives 0 to 30 late days, and each course has its own wallet. The teacher can change the number, but not to fewer than any student has taken, even one who has been removed.
- An assignment may limit its late days, or allow none. Lowering the limit takes away no days that are already reserved.
- Work is plain text of up to 100,000 characters. A draft is kept only in the student's browser, and is listed on their first screen, even if its assignment has been deleted. Sign out asks first if there are any, and then erases them.
- A draft outlasts a session that merely ends, as after 30 days or a new password. A classmate who signs in there isn't shown it, but could dig it out of the browser's storage.
- After a hand-in, no more days can be reserved for that piece. It can be revised until the end of the last day that was paid for, or until the deadline if it was on time. If the student's kept time ends later, that's their deadline, wherever it's shown. Only the newest version and its time are kept.
- A new deadline has to be in the next two years. An existing one can also be postponed to a time that has passed, which forgives lateness afterward.
- When a deadline moves, either way, reserved days count from the new one. Spent days that it makes needless come back at once, going by the newest version's time. A refund that was saved by a release without kept time keeps none.
- The page asks before it brings the class's deadline forward. It gives both deadlines, how far apart they are and how many students have days reserved for it, and says that no mail is sent, so the teacher should tell the class.
- The page also asks before it postpones a class deadline that has passed, since there's no undo. It gives both deadlines, how far apart they are, how many spent days come back from hand-ins and how many missed pieces open again, and says that the days can't be taken back.
- Each question leaves removed students out of its counts, measures the move in days of 24 hours, and is asked again if its figures have changed by the time that it's agreed to. Declining saves nothing, and keeps the form as typed. Other edits save without a question, and one that can't be saved is refused without one.
- While the class's deadline is earlier than the latest that it has had, each screen that shows a student that piece as still due says "The class's deadline was moved earlier, from" and that latest one. Moves that were saved by a release without this notice aren't known. Cutting one student's granted time has neither question nor notice.
- More time for one student is free, and has to end in the future, after the class's deadline. Their reserved days count from it, and any that they spent on that piece come back. It can be changed, but only removed while the class's deadline is still ahead.
- An assignment can be deleted until someone has handed it in. Every day that was reserved for it comes back.
- Someone who joins late gets a full wallet, and the deadlines that have passed show as missed.
- Anyone with a course's code can join it, except its teacher. Nobody approves who joins, so a second email address gets a second wallet, or gets round a removal. Replacing the code stops the old one.
- A removed student can't open the course or join it again until the teacher lets them back in. Meanwhile they show only under Students, and their deadlines and reserved days keep running.
- A teacher who is made a student can't open their courses until they're a teacher again. Those courses stay open to their students.
- A course can't be deleted, or handed to another teacher.
- People choose their own names, so the teacher also sees each student's email address.
