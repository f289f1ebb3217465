# Reviews

## 2027-01-08, at c6c7d5b
Two small bugs, both on the page. I found no lost work, no wrong balance or total, and no leak between students.

**Tried in scenes, some in Chromium:** questions left open across a deadline or Back, double clicks, a slow save, a lost reply, edits from two screens, drafts across tabs, accounts, sign-outs and full storage, marks typed in German and Arabic browsers, a change of the clocks, sorting by mark, odd names in the list and the spreadsheet, and work that's too long.

**Tried in the built server:** 590 students with 40 assignments and the longest comments, where no timed call took over 0.5 s. Also extreme numbers and dates, a student and a visitor asking for the teacher's names, repeated invitations, and a restart.

### Bugs
Dates are in March 2027, in UTC. The course gives 5 late days, and Ode is due on Friday the 5th at 5:00 PM.

1. **A student agrees to one cost for a hand-in, and is charged another.**
   - Input: Ann reserves 2 days. On Friday at 4:59:40 PM she types her work and presses "Hand in". At 5:02 PM she presses "Yes, hand it in".
   - Right: the question gives the true cost, 1 day, or she's asked again. A hand-in can't be undone, and this question is where she agrees to its cost.
   - Seen: at 5:02 it still says "Handing in now uses no late days, and you get 2 back." She agrees, and gets "using 1 late day. You got 1 late day back." The charge follows the spec, and the question is what's wrong. It's the same at the end of a late day: with 3 reserved, the question said "uses 1 late day" while the form behind it said 2, and 2 were spent.
2. **One student's name can garble the others in "Give 0 for no work".**
   - Input: Ann, Leon and Mira miss Ode. Under "Your account", Ann pastes U+202E, the right-to-left override, at the end of her name. The teacher presses the button.
   - Right: she can read "Ann, Leon, and Mira will see a 0 at once." The ticket asks for the names in order, and a student shouldn't be able to change how a classmate's is shown.
   - Seen in Chromium: everything after Ann is backward, as "Annohw enoynA .ecno ta 0 a ees lliw ariM dna ,noeL ,". Her name looks ordinary in the list, so nothing shows why. The count is right.

### For the owner to decide
README.md or NOTES.md allows each of these. I tried them, and each could hurt someone.
- **A second email address gets a full wallet.** Ann reserved all 5 days and was removed. A new account joined with the same code, and had 5.
- **Granted time can be cut with no question or notice.** Ann had until Tuesday. On Saturday the teacher changed that to five minutes ahead, and ten minutes later the button offered Ann a 0.
- **A student who has handed in isn't told of an earlier deadline.** Ann was told that she could revise until Friday. It moved to Monday evening, and her screen had the new time but no notice.
- **A revision "at no cost" can lose a later refund.** Ann and Bo each handed in 30 minutes late, and Ann revised at 8:00 PM. The teacher then forgave the first hour. Bo got his day back, and Ann didn't.
- **A late joiner gets 0 for work that was due before they joined.** The question doesn't point them out.
- **A 0 keeps counting while its piece is due again.** After more time, Ann's "To do" had the piece at "0 / 100", and so did her total. It's the same after the class's deadline is postponed.
- **More time doesn't put a missed piece's days back in the wallet,** though NOTES.md can be read that way. Ann's 2 spent days became reserved, which left her with 3, and were spent again when she missed the new deadline.
- **Reserved days keep running during a removal.** Ann couldn't hand in, and came back to find all 5 spent.
- **A draft stays in a shared browser when its session merely ends.** Ann's was still there after Bo had signed in and out. NOTES.md says that a classmate could dig it out of the browser's storage.

## 2027-01-08, second review, at 6c93603
Three bugs, all on the page. The first can give a student a wrong mark, and the others are small. The code hasn't changed since the review above, so its two bugs still stand.

**Tried in scenes:** typing that comes back after a reload or Back, a revision's draft over a newer version, a session that ends during a hand-in or while marking, signing out offline or beside a classmate's draft, marks such as "7,5" and "17/20", deadlines in a repeated or skipped hour, Thai and Persian browsers, and invited, disabled and demoted accounts.

**Tried in the built server, with Chromium:** half-typed dates, every main screen at 360 pixels, searching the lists, nine open windows, a wrong device clock, and odd text as work. Also a hand-in rush of 300 students whose screens were following changes, where the slowest took 40 ms. The live updates showed a student no sign of a classmate's hand-in or mark.

**Tried on the server alone:** another user's repeated request, two admins demoting each other at once, six kills during saves, a second server on the same folder, and a data file that was cut short, damaged or missing. No kill lost an accepted save, and the server refused to start on bad data.

### Bugs
1. **After a reload, a mark that was typed for one version is saved for the next, with no warning.**
   - Input: Ann hands in 81 lines, of which the first is "No thesis." The teacher reads them, and types 8 and "There is no thesis" without saving. Ann revises that line to "A fine thesis." The teacher reloads, agrees to the browser's own question, and presses Save.
   - Right: the save is refused, or she's told that the work has changed since she typed. NOTES.md says that a mark never counts for any version but the one that was marked. Without the reload, the same save is refused with "The work has changed since you opened it".
   - Seen: the page comes back scrolled to the form, with her typing in it, the changed line out of view and no notice. The save is accepted for the new version, as Marked. Once it's returned, Ann has "8 / 20" and that comment with no label, and it counts in her total.
2. **One student's hand-in can freeze the teacher's tab.**
   - Input: Bo hands in "a" followed by U+0301 U+0316 repeated 49,999 times, which is within the limit. It takes a deliberate prank, and I sent it by a direct call. The teacher presses "Save and next" on the piece before his.
   - Right: his piece opens in a second or so, as 100,000 letters or line breaks do, or else it was refused at hand-in.
   - Seen: the tab answered nothing for 44 s, and she could then mark it. Chromium is about as slow with that text on an empty page.
3. **The word count says "1 word" for a whole essay.**
   - Input: 2,400 characters of Japanese, which is "古池や蛙飛び込む水の音。" 200 times. Or "one two three four" with no-break spaces, as text that's pasted from a web page may have.
   - Right: 4 words for the second, and for the first a fair count or none.
   - Seen: "1 word" under the student's text for both. The teacher's screen says the same over the Japanese, so she could take it for an empty hand-in.

### For the owner to decide
Nothing rules these out. I tried them, and each could hurt someone.
- **Postponing a deadline lets a student drop a bad mark from their total.** Ann had 3 / 20 and 18 / 20 returned. The teacher postponed the first, and its question said "0 missed pieces open again", with nothing about revisions. Ann added a period, and her total went from "21 / 40" to "18 / 20". It stays so until that piece is marked and returned again.
- **Changing "Out of" changes returned marks at once, with no question.** Ann's "18 / 20" became "18 / 100", and the list still said Returned.
- **Handing in early shortens the time to revise, and the question doesn't say so.** Ann had reserved until Monday, and handed in a first try on Friday at 4:00 PM. She was told of the 3 days back, but only afterward that she now had one hour.
- **Cancel erases a revision's draft without asking.** Ann's deadline passed as she typed, which left Cancel as the form's only button. She pressed it, and her new text was gone.
- **The time that's left goes by the student's device.** With its clock an hour slow, a deadline 10 minutes away said "in 1 hour". The date beside it was right.
- **A teacher can't tell that a student's account is disabled.** Ann's row under Students looked like any other, with her 2 days still reserved.
- **Searching an assignment's list for a student named Mark or Ed finds everyone,** since every row said "Not marked". Searching for "mark@" finds him.
- **One long name pushes everyone's buttons out of view.** At 1,280 pixels, a name of 61 characters left "Read" and "More time" to be scrolled to. One of 100 W's hid every other column.
