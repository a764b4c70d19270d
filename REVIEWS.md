# Reviews
The bugs below have been fixed, apart from bug 3 of 9 Jan. A weekly change of time is now reviewed, and the owner has settled the other questions as built. README.md lists the limits that remain.

## 8 Jan 2027, at fff8d19
Four bugs were found. None breaks a rule of SPEC.md, but each leaves a pickup, a walk or a handover changed with no warning.

### What was tried
- The built program in a terminal: a hand-in, the same one twice, its undo, a ring of 20 keys, odd names and huge numbers.
- The file: reached through a link, open in two windows, deleted or cut short while in use, empty, and with an id twice. Nothing was lost.
- 400 sessions of 500 random steps on the sample, with the clock jumping both ways and an absence from year 0 to 9999. Nothing panicked, and in about 13,700 saves no board was found to read back with other approvals or handovers.
- `f` on a pickup that nothing can help, 13 days ahead, with 30 walkers and 450 dogs. It took 8 s.

### Bugs, worst first
Each board is saved on Fri 8 Jan 2027 at 07:00, and it's that time unless the case says otherwise. Rex lives with Okafor, who has one key. A walk has 30 minutes each way and an hour in the park. There are no stops but those given.

**1. An absence calls off the only handover that would serve the usual walk afterward, with no warning about that walk.**
- Input: Ana has the key. Ben walks Rex on Mondays at 09:00. On Fridays at 13:00, both have a walk with no dogs at Heath, so Ana is to give Ben the key today. Mark Ana away from 2027-01-09 to 2027-01-31. Then mark Rex away from 2027-01-09 to 2027-01-22.
- Right answer: today's handover stays, or the review warns that Rex will have no key on Mon 25 Jan. README.md says that keys are "sent back for the usual walks afterward". NOTES.md says that this review "looks a third week ahead, to warn of a usual walk that a key can't get back for".
- What it did: the review only lists today's 13:30 handover as called off, and the status line stays at ✓. So Ana leaves with the key. A check-in on Tue 12 Jan then says that Rex isn't approved on 25 Jan, and `f` finds nothing that would help.

**2. A hand-in or a weekly change takes the key from next week's approved pickup with no warning, if this week's already has none.**
- Input: Ben has the key. Ana walks Rex on Mondays at 09:00 at Common. On Wednesdays at 13:00, both have a walk with no dogs at Heath. Rex isn't approved on Mon 11 Jan, but is on Mon 18 Jan. Press `b` on Ben.
- Right answer: the review warns that Rex is no longer approved on 18 Jan. README.md says that you first see "any pickup that it leaves without one", and NOTES.md that a change is warned about if a key can't get back for the week after.
- What it did: the review lists the key and Wednesday's handover as called off, and names no pickup. Afterward Rex shows ✗ on 18 Jan, and the status line says "1 pickup has no key", just as before. The review for removing a weekly office visit that next week's pickup depends on has the same omission.

**3. `r` moves a walk that's still to come to a time that's over, so its dogs lose their walk with no warning.**
- Input: Ana has the key, and walks Rex on Fridays at 09:00. By date, edit today's walk to start at 15:00. At 12:00, press `r` on today.
- Right answer: it's refused, or the 15:00 walk stays. NOTES.md says that by date no stop "can be given a time that's over".
- What it did: it says "Saved.", with no review. The board shows Rex on a 09:00 walk that's over, though it never took place, and Ana's sheet says "No walks or office visits."

**4. An edit on the Keys tab adds a handover with no review.**
- Input: Ana has the key. On Fridays both visit the office from 08:00 to 08:15, and Ben walks Rex at 09:00. At 08:10, edit the key to be in the office. When asked, tick both handovers, Ana → the office and the office → Ben.
- Right answer: a review lists the new handover, since Ben has five minutes to fetch the key again. README.md says that if a change affects a key, "you first see the handovers that it takes".
- What it did: it says "Saved." at once. Ben's sheet gains "Get Okafor key 1 from the office at 08:10", and Rex stays approved on the strength of it.

### For the owner to decide
These look deliberate, but each was tried and could hurt.
- **A hand-in for a two-week holiday says nothing about the return.** Ana walks Rex on Mondays, is away from 9 to 22 Jan, and nobody visits the office. `b` on her lists the key and no warning, though nothing gets it back to her for 25 Jan. Should a hand-in look further than two weeks?
- **A long ring of keys hides the warnings.** With 20 keys on a 24-line screen, the review shows only keys and a scroll bar. "Not approved" needs Page Down. The ticket asks for the keys first. Should the top of the review say that there are warnings?
- **A dog can be moved onto a walk that's nearly over.** At 10:50, Rex was moved from Ana's 15:00 walk to her 09:00 one, which had left the park. He was approved with no review, and her sheet says to collect him at 09:00. Should that be warned about?
- **Printing the sample replaces the real board's sheets** for that day, without asking, if it's run from the same folder. README.md warns of this, but its first two commands share a folder. Should each board have its own sheets?

## 9 Jan 2027, at cde028c
Five more bugs were found. None breaks a rule of SPEC.md. The code hasn't changed since the review above, so its bugs still stand.

### What was tried
All of it was in the built program, in a terminal.
- Weekly changes on top of dated ones, one move on top of another, changes that only show in the second week, and opening the board on a later day.
- 240 boards, each opened at five times of one day for 150 random steps. Half had a value edited or deleted by hand before each restart, mostly in their dates, absences and remembered handovers. Each file was either opened or refused with a message, and nothing panicked or hung.
- 30 walkers and 450 dogs: check-ins after a day, a week, two weeks and seven months, each followed by changes and an undo. Each took under a second. `f` took up to 6 s where it found a fix.
- Pasting on the board, pasting control characters into a form, a window of 1 by 1, a board whose folder is missing, and a file named sheets. Nothing went wrong, and a private board's file stayed private.

### Bugs, worst first
Unless the case says otherwise, each board is saved on Fri 8 Jan 2027 at 07:00, and it's that time. Rex lives with Okafor and Pip with Lind, and each home has one key. A walk has 30 minutes each way and an hour in the park. There are no stops but those given.

**1. A weekly move takes away a dog's next walk with no review, if its new walk was brought forward and is over.**
- Input: on Mondays at 09:00, Ana walks Pip at Heath, and Ben walks Rex at Common. Ana has the Lind key, and each has an Okafor key. By date, move Ana's walk from Mon 11 Jan to today. At 12:00, in "Every week", move Rex to Ana's walk.
- Right answer: a review names Mon 11 Jan, since Rex now has no walk that week. README.md says that "the review names each date where that holds a weekly change back". The same move on Sat 9 Jan does name it.
- What it did: it says "Saved." at once. Rex is on no walk on Monday, and "By date" shows him on this morning's, which he never went on.

**2. A check-in doesn't warn that a missed handover leaves the next pickup without a key, if the one before had none.**
- Input: the board is saved on Fri 1 Jan at 07:00. Ben has Rex's key, and Ana walks Rex on Mondays at 09:00 at Common. On Wednesdays at 13:00, both have a walk with no dogs at Heath. So Rex isn't approved on 4 Jan, but is on 11 Jan. Open the board on Fri 8 Jan, press `c`, and untick Wednesday's handover.
- Right answer: the review warns that Rex isn't approved on Mon 11 Jan. README.md says that you first see "any pickup that it leaves without one". It does warn if the board was saved on Tue 5 Jan instead.
- What it did: the review only lists a new handover on Wed 13 Jan, as if that made up for the miss. Afterward Rex shows ✗ on Monday. This is like bug 2 above, but here it's the very next pickup that's lost.

**3. `r` doesn't name the other end of a dog's move, if the walk that it joined has moved too.**
- Input: Ana has Rex's key. At 09:00 she walks him on Mondays, and has a walk with no dogs on Tuesdays. By date, move Rex from Mon 11 Jan to Tuesday's walk, and then move that walk to Wed 13 Jan. Press `r` on Monday. Or else press it on Wednesday, and then on Tuesday.
- Right answer: a review names Wednesday in the first case, and Monday in the second. NOTES.md says that the dog is then "on both dates, or on neither", and that "a review names that other date".
- What it did: in the first case it says "Saved." at once, and Rex is walked on both days. In the second, Wednesday's review names only Tuesday, and Tuesday has no review. Rex is left with no walk that week.

**4. A change that isn't by date adds a handover with no review, if that's more than seven days off.**
- Input: on Mondays at 09:00, Ana walks Rex at Heath, and Ben has a walk with no dogs at Common. On Fridays at 13:00, both have one at Heath. Ana has Okafor key 1, and Ben has key 2. By date, move Rex to Ben's walk on Mon 18 Jan. Then remove key 2 on the Keys tab.
- Right answer: a review lists the handover that this takes. README.md says that if a change affects a key, "you first see the handovers that it takes".
- What it did: it says "Saved." at once, and that key 1 "stays where it is" for seven days. The next day, Ana's sheet for Fri 15 Jan has "Give Okafor key 1 to Ben at 13:30", still with no review or check-in. A weekly move whose first handover is on 15 Jan isn't reviewed either.

**5. The board opens on the weekday of its last save, so the morning's printout is for the wrong day.**
- Input: Ana has both keys, and walks Rex on Fridays and Pip on Saturdays. Open the board on Sat 9 Jan at 07:00, and press `2` and `p`.
- Right answer: today's sheets, as when the board is opened on the day that it was saved. No document says so, but the day of the last save means nothing to the manager.
- What it did: it shows the sheet for Fri 15 Jan, and writes sheets/2027-01-15.txt. The date is on the sheet, but nothing else points it out.

### For the owner to decide
These look deliberate, but each was tried and could hurt.
- **A weekly change of time can drop or repeat today's walk.** At 12:00 on Friday, changing Friday's walk from 15:00 to 09:00 takes it off today's sheet. Changing it from 09:00 to 15:00 sends Ana to collect Rex a second time. Neither has a review. Should it warn, or start next week?
- **Removing an empty weekly walk can cost a dog a walk.** Rex goes out with Ana at 09:00 and 15:00 on Mondays, and is taken off the first on 11 Jan. A weekly move to Ben's 15:00 walk leaves him on Ana's for that date, as its review says. Removing her walk, which now looks empty, leaves him with none that day, and has no review. NOTES.md allows the loss. Should it be refused or reviewed?
- **While a dog is away for two weeks, a weekly move isn't checked for keys.** With Rex away from 9 to 22 Jan, moving him to a walker whom no key can ever reach says "Saved.". Should it look as far as his first walk back?
- **Two walkers can have names that look the same.** "Ana" followed by a zero-width space, as a paste may have, is accepted beside "Ana". Should invisible characters be ignored?
