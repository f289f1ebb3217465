# Reviews

## 2027-01-08, at c6c7d5b
Two small bugs, both on the page. I found no lost work, no wrong balance or total, and no leak between students.

**Tried in scenes, some in Chromium:** questions left open across a deadline or Back, double clicks, a slow save, a lost reply, edits from two screens, drafts across tabs, accounts, sign-outs and full storage, marks typed in German and Arabic browsers, a change of the clocks, sorting by mark, odd names in the list and the spreadsheet, and work that's too long.

**Tried in the built server:** 590 students with 40 assignments and the longest comments, where no timed call took over 0.5 s. Also extreme numbers and dates, a student and a visitor asking for the teacher's names, repeated invitations, and a restart.

### Bugs
Dates are in March 2027, in UTC. The course gives 5 late days, and Ode is due on Friday the 5th at 5:00 PM.

1. **A student agrees to one cost for a hand-in, and is charged another.**
   - Input: Ann reserves 2 days. On Friday at 4:59:40 PM she types her work and presses "Hand in". At 5:02 PM she presses "Yes, hand it in".
   - Right: the question gives the true cost, 1 day, or she's asked again. A hand-in can't be undone, and this question is where she agrees to its cost.
   - Seen: at 5:02 it still says "Handing in now uses no late days, and you get 2 back." She agrees, and gets "using 1 late day. You got 1 late day back." The charge follows the spec, and the question is what's wrong. It's the same at the end of a late day: with 3 reserved, the question said "uses 1 late day" while the form behind it said 2, and 2 were spent.
2. **One student's name can garble the others in "Give 0 for no work".**
   - Input: Ann, Leon and Mira miss Ode. Under "Your account", Ann pastes U+202E, the right-to-left override, at the end of her name. The teacher presses the button.
   - Right: she can read "Ann, Leon, and Mira will see a 0 at once." The ticket asks for the names in order, and a student shouldn't be able to change how a classmate's is shown.
   - Seen in Chromium: everything after Ann is backward, as "Annohw enoynA .ecno ta 0 a ees lliw ariM dna ,noeL ,". Her name looks ordinary in the list, so nothing shows why. The count is right.

### For the owner to decide
README.md or NOTES.md allows each of these. I tried them, and each could hurt someone.
- **A second email address gets a full wallet.** Ann reserved all 5 days and was removed. A new account joined with the same code, and had 5.
- **Granted time can be cut with no question or notice.** Ann had until Tuesday. On Saturday the teacher changed that to five minutes ahead, and ten minutes later the button offered Ann a 0.
- **A student who has handed in isn't told of an earlier deadline.** Ann was told that she could revise until Friday. It moved to Monday evening, and her screen had the new time but no notice.
- **A revision "at no cost" can lose a later refund.** Ann and Bo each handed in 30 minutes late, and Ann revised at 8:00 PM. The teacher then forgave the first hour. Bo got his day back, and Ann didn't.
- **A late joiner gets 0 for work that was due before they joined.** The question doesn't point them out.
- **A 0 keeps counting while its piece is due again.** After more time, Ann's "To do" had the piece at "0 / 100", and so did her total. It's the same after the class's deadline is postponed.
- **More time doesn't put a missed piece's days back in the wallet,** though NOTES.md can be read that way. Ann's 2 spent days became reserved, which left her with 3, and were spent again when she missed the new deadline.
- **Reserved days keep running during a removal.** Ann couldn't hand in, and came back to find all 5 spent.
- **A draft stays in a shared browser when its session merely ends.** Ann's was still there after Bo had signed in and out. NOTES.md says that a classmate could dig it out of the browser's storage.
