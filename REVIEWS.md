# Reviews

## 8 Jan 2027, at fff8d19
Four bugs were found. None breaks a rule of SPEC.md, but each leaves a pickup, a walk or a handover changed with no warning.

### What was tried
- The built program in a terminal: a hand-in, the same one twice, its undo, a ring of 20 keys, odd names and huge numbers.
- The file: reached through a link, open in two windows, deleted or cut short while in use, empty, and with an id twice. Nothing was lost.
- 400 sessions of 500 random steps on the sample, with the clock jumping both ways and an absence from year 0 to 9999. Nothing panicked, and in about 13,700 saves no board was found to read back with other approvals or handovers.
- `f` on a pickup that nothing can help, 13 days ahead, with 30 walkers and 450 dogs. It took 8 s.

### Bugs, worst first
Each board is saved on Fri 8 Jan 2027 at 07:00, and it's that time unless the case says otherwise. Rex lives with Okafor, who has one key. A walk has 30 minutes each way and an hour in the park. There are no stops but those given.

**1. An absence calls off the only handover that would serve the usual walk afterward, with no warning about that walk.**
- Input: Ana has the key. Ben walks Rex on Mondays at 09:00. On Fridays at 13:00, both have a walk with no dogs at Heath, so Ana is to give Ben the key today. Mark Ana away from 2027-01-09 to 2027-01-31. Then mark Rex away from 2027-01-09 to 2027-01-22.
- Right answer: today's handover stays, or the review warns that Rex will have no key on Mon 25 Jan. README.md says that keys are "sent back for the usual walks afterward". NOTES.md says that this review "looks a third week ahead, to warn of a usual walk that a key can't get back for".
- What it did: the review only lists today's 13:30 handover as called off, and the status line stays at ✓. So Ana leaves with the key. A check-in on Tue 12 Jan then says that Rex isn't approved on 25 Jan, and `f` finds nothing that would help.

**2. A hand-in or a weekly change takes the key from next week's approved pickup with no warning, if this week's already has none.**
- Input: Ben has the key. Ana walks Rex on Mondays at 09:00 at Common. On Wednesdays at 13:00, both have a walk with no dogs at Heath. Rex isn't approved on Mon 11 Jan, but is on Mon 18 Jan. Press `b` on Ben.
- Right answer: the review warns that Rex is no longer approved on 18 Jan. README.md says that you first see "any pickup that it leaves without one", and NOTES.md that a change is warned about if a key can't get back for the week after.
- What it did: the review lists the key and Wednesday's handover as called off, and names no pickup. Afterward Rex shows ✗ on 18 Jan, and the status line says "1 pickup has no key", just as before. The review for removing a weekly office visit that next week's pickup depends on has the same omission.

**3. `r` moves a walk that's still to come to a time that's over, so its dogs lose their walk with no warning.**
- Input: Ana has the key, and walks Rex on Fridays at 09:00. By date, edit today's walk to start at 15:00. At 12:00, press `r` on today.
- Right answer: it's refused, or the 15:00 walk stays. NOTES.md says that by date no stop "can be given a time that's over".
- What it did: it says "Saved.", with no review. The board shows Rex on a 09:00 walk that's over, though it never took place, and Ana's sheet says "No walks or office visits."

**4. An edit on the Keys tab adds a handover with no review.**
- Input: Ana has the key. On Fridays both visit the office from 08:00 to 08:15, and Ben walks Rex at 09:00. At 08:10, edit the key to be in the office. When asked, tick both handovers, Ana → the office and the office → Ben.
- Right answer: a review lists the new handover, since Ben has five minutes to fetch the key again. README.md says that if a change affects a key, "you first see the handovers that it takes".
- What it did: it says "Saved." at once. Ben's sheet gains "Get Okafor key 1 from the office at 08:10", and Rex stays approved on the strength of it.

### For the owner to decide
These look deliberate, but each was tried and could hurt.
- **A hand-in for a two-week holiday says nothing about the return.** Ana walks Rex on Mondays, is away from 9 to 22 Jan, and nobody visits the office. `b` on her lists the key and no warning, though nothing gets it back to her for 25 Jan. Should a hand-in look further than two weeks?
- **A long ring of keys hides the warnings.** With 20 keys on a 24-line screen, the review shows only keys and a scroll bar. "Not approved" needs Page Down. The ticket asks for the keys first. Should the top of the review say that there are warnings?
- **A dog can be moved onto a walk that's nearly over.** At 10:50, Rex was moved from Ana's 15:00 walk to her 09:00 one, which had left the park. He was approved with no review, and her sheet says to collect him at 09:00. Should that be warned about?
- **Printing the sample replaces the real board's sheets** for that day, without asking, if it's run from the same folder. README.md warns of this, but its first two commands share a folder. Should each board have its own sheets?
