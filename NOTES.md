# Notes

## Open questions
None.

## Rules that must always hold
1. Each copy of a key is in exactly one place at a time, and nobody is asked to hand over a key that they don't have.
2. A pickup is approved only if a key reaches that walker beforehand, and stays with them until the dog is home again.
3. A key only changes hands at an office visit, or between two walkers who are in the same park at the same time.
4. Dogs marked as incompatible never share a walk.
5. Nobody walks more dogs at once than their limit.
6. No walker and no dog is booked in two places at once.
7. A change that the screen shows as made is never lost.
8. A handover whose time has passed is never called off or altered until the manager has said whether it happened.
9. No two copies of a home's key have the same tag, and no two walkers, parks, owners or dogs of one home have the same name. No walker or park is named "the office".
10. A handover that was over before it was ever saved is recorded as made only if the manager ticks it.
11. When every handover is made as printed, no printed pickup or handover changes, unless the manager changed something that bears on it, or a pickup would otherwise have no key.
12. A change for some dates never alters the usual week, or who walks which dog, when and where, on any other date.
13. No sheet has a walker collect a dog or pass a key while away, or has anyone collect a dog that's away.
14. Each of these rules holds on every date as it really is. Rules 4 to 6 hold in the usual week too.
15. All of a walker's keys are handed in, or none is.
16. Handing keys in alters no walk, office visit or absence.
17. When a change or a check-in takes the key from an approved pickup on any of the 14 dates, the review warns of it, whether or not that dog's other pickups have a key. A weekly pickup that loses its key on both dates may be named once.
18. No change swaps a dog's walk that's still to come for one that's over, unless a review names the dog and the date.
19. A change that takes a new handover is reviewed first.

## Other rules
These are the ones that neither SPEC.md nor README.md gives. A stop is a walk or an office visit.

### Walks, keys and records
- A walk is some minutes of pickups, a stay in one park, and as many minutes of drop-offs. Keys only pass during the stay, and walkers who are at the office together pass one through the office, as two handovers. Nothing runs past midnight, and no travel time is added between stops.
- Keys are traced through the dates as they really are, and each is sent back for the week after. When there aren't enough copies, the earlier walk gets the key, and one that nobody else needs stays where it is. A move that no key can follow is allowed after a warning.
- A walk that's under way is approved if its walker has had the key since before setting out. So a key that they receive in mid-walk doesn't approve it, and a hand-in ends its approval.
- A new home comes with one key, in the office, and all of its dogs share its keys. Names that differ only in case, or in spaces at either end, are the same name.
- A walker, a park or a home can't be removed while a dog, a key outside the office or a stop depends on it, including a dated stop that isn't over. Removing a dog takes it off its walks on every date. A dog or a walker takes their absences with them.
- `f` suggests 15-minute visits that start on a quarter hour between 07:00 and 19:00, as late as they can be, and never for a walker who's away. In "Every week" they're weekly, and clash with no changed date. A drop-off ends before its fetch. Only if that can't help are both walkers sent at once, and one of those visits may be on the board already. A fix that needs a third walker may have to be added by hand.

### Dates and absences
- By date, a dog or a stop may be moved to another date. Dated changes and absences are reviewed, saved and undone like any others. They lapse after their last date, but a late check-in still lists their handovers. Any change that would break a rule on a date is refused, naming the date.
- A weekly change reaches today and the changed dates, but what was set for a date stands, and the review names each date that holds the change back. A dog that was moved, added or taken off keeps that date's walks as they were left. A stop that was removed stays removed. One that was moved or edited keeps its walker, times and park, but gains and loses dogs with its weekly stop. All of that holds even if what was set is the same as usual, though it isn't marked then.
- When a weekly stop moves to another day, the new day is as usual, and what was set stays with the old date. So it may happen on both days that week. If a dog was put on it by date, it stays on that date with only the dogs that were set.
- A weekly stop can't be removed while it has been moved, edited or given a dog for a date to come. Otherwise, removing it or moving it to another day takes it off its dates, even for a dog that was set.
- A stop that's over can't be changed or overlapped by date, and none can be given a time that's over. It never stands in the way of a weekly change or an undo.
- `r` clears all that was set for one date, apart from absences and the stops that are over. It also leaves a stop whose usual time is over, on this date or an earlier one, with its dogs, and says so. After a move between two dates, the dog or the stop is on both or on neither until `r` is pressed on the other, which the review names.
- An absence has a first and a last date, typed as 2027-01-11, and both are included. It may overlap another, be months ahead or have begun already, but can't end before it starts or before today.
- A dog that's away takes no place, needs no key, and can't be put on a walk for those dates. That goes by the date that a walk is moved to.
- A walker who's away meets nobody, and keeps their keys unless they're handed in. Nothing can be moved to them or added for them by date, but a stop of theirs can be given another time or park, or its dogs put in order. Their walks take no key, and still count for rules 4 to 6.

### Reviews
- A review of a dated change or an absence lists two weeks of handovers. Any other lists one week's and, unless it's a check-in's, the second week's new ones that don't repeat them. A handover that has been made, and has to be made again in the same meeting, is a new one. Each lists the dogs that now need cover.
- A dated change or an absence is warned about each usual pickup in the third week that it leaves with no key, if the next seven days' sheets are followed as they stand. No handover is kept for that pickup, and it may still get a key once it comes within two weeks.
- A dog loses a walk, and the review gives the date, if a change or an undo leaves it fewer in the same seven dates by booking it on one that it can't go on. That's a walk that's over, a weekly one that's off on that date, or a usual one that `r` can't put it back on. It goes out again if one of today's walks that's over becomes one that's to come, unless its walker is away.

### Check-ins, hand-ins and undo
- A handover's time has passed once its minute is over, so from 09:31 for one at 09:30, and it keeps that time on the sheets. A change alters it if the two would no longer be together at that time, or would part at another.
- A handover starts unticked while its meeting is on, and stays planned if it's left so. It also starts unticked if it's from more than seven days after the plan's time, which is the last save unless the board has followed the clock since. So does one under rule 10, after a restart too, and a key's later handovers follow either of those. A `--sample` board isn't saved until its first change, but its ticks start as a saved board's do.
- A change only asks about the keys that it affects, and is worked out from where they really are. If an edit puts a key somewhere new, that stands whichever handovers happened. The answers are saved with the change or dropped with it, and still count if a meeting ends before it's accepted.
- The passing of time saves nothing. A check-in is needed if time changes the sheets or brings them a handover that the saved board lacks, even by the clock being set back, but not if a dog just comes to need cover.
- A check-in that's opened more than 14 days after the plan's time says when its list stops, and to check the Keys tab, even if none are due. A board with no handovers catches up with the clock by itself, and if it skipped more than 14 days, its check-in still says so until the next save.
- A hand-in needs no office visit and adds none, and works during a walk or an absence. Its review lists the keys at the top. They're traced on from the office, so the walker may get some back. If the walker has none, it says so, and only saves the answers if one is a tick, with nothing to undo.
- Undo takes back one change or hand-in at a time, as far as the start of the session or the last handover that the manager said had happened. It brings back the sheets that the change altered, if none of their handovers has been missed.

### Sheets
- There are sheets for seven days, which all count as printed, and none is printed while a check-in is needed. From the second seven dates, the Sheets tab opens on that day of the first.
- Today's sheet leaves out the stops that are over, and that of a walker who's away says "Away". Incompatible dogs may be in one park on different walks, and the sheets warn of it.
- Keeping to a home's sheets means the same copy for each pickup, and the same handovers at the same times. That outranks having the fewest handovers. After a missed handover, that home's keys are traced afresh.
- A walk that comes within two weeks gets its key without a new handover on the sheets if it can, and a review shows one that it adds there. If the sheets have to be altered, they're kept from the earliest entry on, for as long as each copy can be. A handover is called off rather than kept by handing the key straight back.
- A change bears on a home if it alters that home's keys or walks, takes away a meeting on its sheets, or alters the fewest handovers that it can do with. That home is traced afresh, but its sheets are kept so long as they still work and take no more handovers.

### The board and its file
- In "Every week", each pickup is judged for its next time, as that really is. One that's off or elsewhere then shows `–`, and its details say why.
- The status line counts the pickups with no key in the next seven days. While any of the 14 dates is changed or has an absence, it adds the later ones that aren't repeats. It counts each dog that needs cover on those dates once, and adds the number of pickups if that's higher. `n` goes to each of them, switching to "By date" if it must, and there it goes to the repeats too.
- A file that was edited by hand to break a rule isn't opened, and the message says what to mend. A misspelled field is given as it's spelled, with its place and its record's id, and with any control characters replaced. If an edit makes the sheets that the file records for a home impossible, that home is traced afresh.
- If another window has changed the file, a save or a printout is refused, and the newer board is loaded and opens on today.
