# Notes

## Open questions
None.

## Rules that must always hold
1. Each copy of a key is in exactly one place at a time, and nobody is asked to hand over a key that they don't have.
2. A pickup is approved only if a key reaches that walker beforehand, and stays with them until the dog is home again.
3. A key only changes hands at an office visit, or between two walkers who are in the same park at the same time.
4. Dogs marked as incompatible never share a walk.
5. Nobody walks more dogs at once than their limit.
6. No walker and no dog is booked in two places at once.
7. A change that the screen shows as made is never lost.
8. A handover whose time has passed is never called off or altered until the manager has said whether it happened.
9. No two copies of a home's key have the same tag, and no two walkers, parks, owners or dogs of one home have the same name. No walker or park is named "the office".
10. A handover that was over before it was ever saved is recorded as made only if the manager ticks it.
11. When every handover is made as printed, no printed pickup or handover changes, unless the manager changed something that bears on it, or a pickup would otherwise have no key.
12. A change for some dates never alters the usual week, or who walks which dog, when and where, on any other date.
13. No sheet has a walker collect a dog or pass a key while away, or has anyone collect a dog that's away.
14. Each of these rules holds on every date as it really is. Rules 4 to 6 hold in the usual week too.
15. All of a walker's keys are handed in, or none is.
16. Handing keys in alters no walk, office visit or absence.
17. When a change or a check-in takes the key from an approved pickup on any of the 14 dates, the review warns of it, whether or not that dog's other pickups have a key. A weekly pickup that loses its key on both dates may be named once.
18. No change swaps a dog's walk that's still to come for one that's over, unless a review names the dog and the date.
19. A change that takes a new handover is reviewed first.

## Other rules
- A move in "Every week" stays until it's moved back. One in "By date" lapses with its date, and an absence after its last date.
- A dog that's moved, added or taken off by date keeps all of that date's walks as they were left, whatever happens to it in the usual week. It only loses one if that weekly stop is removed or moves to another day, and no dog was put on it by date.
- What's set for a date stands even if it's the same as the usual week, as after a move there and back. It isn't marked then, and `r` clears it.
- A stop that's moved or edited by date still gains and loses dogs with its weekly stop, on whichever date it's now on.
- `r` takes back only one end of a move between two dates. The dog or the stop is then on both dates, or on neither, until `r` is pressed on the other one too. A review names that other date, unless the walk that a dog joined has moved too.
- When a weekly stop moves to another day, what was set for its old date stays with that date, and the new day is as usual. So in that one week the stop may happen on both days, and the review names the old one.
- If a weekly walk moves to another day, it stays on a date when a dog was put on it, with only the dogs that were set for that date.
- A stop that's over can't be changed by date, and none can be given a time that's over. `r` leaves such stops as they were, and no dated change may overlap one. They never stand in the way of a weekly change or an undo.
- `r` leaves a stop that isn't over, with its dogs, if its usual time is over. That goes for one that was moved from an earlier date too. If it takes a dog off a walk and can't put it back on its own, the review says that the dog loses a walk.
- A dog that's away stays off a walk that's moved to one of its dates, and is back on one that's moved to another date.
- A walker who's away can still have a stop's time or park edited, or its dogs put in order. Their walks still count for limits, incompatible dogs and double booking.
- An absence may have begun before today. Removing a dog or a walker removes their absences.
- In "Every week", a pickup whose walk only has another time or park next time is judged as it really is. One whose walker is away shows `!`.
- The status line counts the pickups with no key in the next seven days. While any of the 14 dates is changed or has an absence, it adds the later ones that aren't repeats of those. In "By date", `n` goes to every one.
- The review of a dated change or an absence lists two weeks of handovers, and the dogs that now need cover. It warns of each usual pickup in the third week that the change leaves with no key, and doesn't keep a handover for it. Such a pickup can only count on the next seven days' handovers if they're on the sheets anyway, so one that's named may still get a key once it comes within two weeks.
- The review of any other change lists a week of new handovers, and those of the second week that don't repeat them. A check-in's lists only a week. A handover that has been made, and has to be made again in the same meeting, is a new one.
- A review says that a dog loses a walk if a change or an undo puts it on one that's over, and leaves it fewer in the same seven dates. That includes a weekly move to another day, and one to a walk that's off on that date.
- It says that a dog goes out again if one of today's walks that's over becomes one that's to come, unless its walker is away. The board doesn't know which walks took place, so it says that of undoing a lost walk too.
- A dog that comes to need cover as the days pass is counted, but calls for no check-in. The status line counts each dog once, and adds the number of pickups if that's higher.
- In "Every week", `f` suggests weekly visits that clash with no changed date. No visit is suggested for a walker who's away.
- A move that no key can follow is allowed after a warning. The pickup isn't approved until a key can get there.
- Incompatible dogs may be in one park on different walks.
- A walk is some minutes of pickups, a stay in one park, and as many minutes of drop-offs. Keys only pass during the stay. Nothing runs past midnight, and no travel time is added between a walker's stops.
- Walkers who are at the office together pass a key through the office, as two handovers.
- In "Every week", each pickup is judged for the next time that its walk happens, by the computer's clock. Keys are traced for two weeks, so that each is sent back for the week after, and a change is warned about if one can't be.
- The passing of time saves nothing. If it changes the sheets, or brings a handover onto them that the saved board doesn't have, a check-in is needed. That goes for a clock that's set back too.
- While no handover of a home's keys has been missed, its sheets keep the same copy for each pickup, and the same handovers at the same times. That outranks having the fewest handovers. Printing saves nothing, so all of the next seven days count as printed. After a miss, that home's keys are traced afresh.
- A walk that comes within the two weeks gets its key without a new handover on the sheets if it can. It alters the sheets only if a pickup would otherwise have no key, and then they're kept from the earliest entry on, for as long as each copy can be. A handover is called off rather than kept by handing the key straight back.
- A change bears on a home if it alters that home's keys or walks, takes away a meeting on its sheets, or alters the fewest handovers that it can do with. That home is traced afresh, but if the new plan would alter its sheets, they're kept so long as they still work and take no more handovers.
- When there aren't enough copies to go around, the earlier walk gets the key. A key that nobody else needs stays where it is.
- On a walk that's under way, a pickup is approved if the walker has had the key since before setting out. Taking an approved dog off such a walk is warned about.
- A key's recorded place only changes when the manager says that a handover happened, edits it on the Keys tab, or hands in its walker's keys. If an edit puts the key somewhere new, that stands, whichever handovers happened.
- A key that an edit puts with a walker in mid-walk is a correction, and approves that walk.
- Handing keys in goes by who really has them. It first asks about each handover to or from that walker whose time has passed, even if that's while its review is open. A key that they've passed on stays where it is, and one that they've been given is handed in. If that leaves them with none, the answers are saved as a check-in's would be, with nothing to undo, so long as one is a tick.
- Keys may be handed in during a walk. Its pickups are then no longer approved, and the review says so.
- A handover's time has passed once its minute is over, so from 09:31 for one at 09:30. It keeps that time on the sheets. A change alters it if the two would no longer be together at that time, or would part at another.
- In a check-in, a handover starts unticked until its meeting is over. One that's left unticked during its meeting stays planned, and is asked about again. A tick also counts for that key's earlier handovers.
- A handover from more than seven days after the last save starts unticked. If the board has followed the clock since that save, the days count from the time of its plan.
- A handover whose meeting was over when it was first saved starts unticked, after a restart too. So do that key's later ones, since a tick on them would count for it.
- A `--sample` board isn't saved until its first change, but its handovers start ticked like a saved board's.
- A check-in that's opened more than 14 days after the time of its plan says when its list stops, and to check the Keys tab, even if none are due. A board with no handovers catches up with the clock by itself, and its check-in still says so if it skipped more than 14 days to do that, until the next save.
- A change only asks about the keys that it affects. The answer is saved with the change, so going back from the review drops both, and the handover is asked about again.
- An answer still counts if its meeting ends before the change is accepted.
- Undo goes back to the start of the session, but not past a handover that the manager said had happened. Undoing an edit or a hand-in doesn't move a key that has been handed on since, though the hand-in's other keys go back to the walker. Undo brings back the sheets that the change altered, if none of their handovers has been missed.
- A board that's loaded again, after another window changed it, opens on today too. One that's left open overnight keeps its cursor on the same day of the week.
- There are only sheets for seven days. From the second seven dates, the Sheets tab opens on that day of the first.
- Today's sheet leaves out the stops that are over. A sheet warns of an incompatible dog in the same park, and none is printed while a check-in is needed.
- Boards that are run from one folder share their sheets folder.
- Suggested office visits last 15 minutes, start on a quarter hour between 07:00 and 19:00, and are as late as they can be. One that drops a key off ends before the one that fetches it. Only if no such visits would help are both walkers sent there at once, and one of those two visits may be on the board already. A fix that needs a third walker to pass the key on may have to be added by hand.
- A new home comes with one key, in the office. All of a home's dogs share its keys.
- Names that differ only in case, or in spaces at either end, are the same name.
- A file that was edited by hand to break a rule isn't opened, and the message says what to mend. A misspelled field is given as it's spelled, with its place and its record's id, and with any control characters replaced.
- The file records the sheets that a home is being kept to. If a hand edit makes them impossible, that home is traced afresh.
- A walker, a park or a home can't be removed while a stop, a dog or a key outside the office depends on it. That includes a dated stop that isn't over. Removing a dog takes it off its walks, on every date.
- If another window has changed the file, a save or a printout is refused, and the newer board is loaded.
