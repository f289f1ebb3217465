# Notes

## Open questions
The brief leaves these open. Each says what the app does today.

- **May work come in after the student's own deadline?** No, it's refused, since those days were never reserved. The teacher can give that student more time, which opens it again.
- **Do reserved days come back if nothing is ever handed in?** No. They have all gone by, so they count as spent.
- **May a student reserve more once the class's deadline has passed?** Yes, as long as their own deadline, with the days that they already have, hasn't.
- **Is a late day a calendar day?** No, it's 24 hours, on weekends too. Across a change of the clocks, a deadline therefore shows an hour earlier or later.

## Rules that always hold
### Who may see and do what
- A **visitor** can only sign in, create an account or reset a password.
- A **student** joins a course with its code. They see its assignments, and their own deadlines, wallet and work. They reserve days and hand in work only for themselves.
- A **teacher** creates courses. In their own, and in no other, they post assignments, set the number of late days, give a student more time, remove a student, and see every student's deadlines, wallet and work.
- An **admin** makes people teachers, and invites or disables accounts. They can teach too, but see nothing of anyone else's course.
- Students never see each other's work or wallets.

### Late days
- Every student in a course gets the same number of late days.
- Nobody reserves more days than they have left, even from two open screens.
- Each reserved day pushes that student's deadline back by one day, and nobody else's.
- A student can only reserve days, give them back or hand in until their own deadline. A day that has begun can't be given back.
- Any part of a day late uses one whole day, and the other reserved days come back at hand-in.
- Nothing that a teacher does makes a piece of work cost a student more days.
- Being removed from a course and let back in doesn't refill a wallet.

### Work
- Only its author can write or change a piece of work.
- Work that has been handed in is never deleted.
