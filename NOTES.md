# Notes

## Open questions
- Should `--sample` save its board at once? It isn't saved until its first change, yet its handovers start ticked like a saved board's, since they were on the sheets from the start. Read strictly, rule 10 would have them unticked.
- Should a board with no handovers warn after a long absence? It catches up with the clock by itself, so its plan is for today. Its check-in warns all the same, since the ticket says "even if none are due".

## Rules that must always hold
1. Each copy of a key is in exactly one place at a time, and nobody is asked to hand over a key that they don't have.
2. A pickup is approved only if a key reaches that walker beforehand, and stays with them until the dog is home again.
3. A key only changes hands at an office visit, or between two walkers who are in the same park at the same time.
4. Dogs marked as incompatible never share a walk.
5. Nobody walks more dogs at once than their limit.
6. No walker and no dog is booked in two places at once.
7. A change that the screen shows as made is never lost.
8. A handover whose time has passed is never called off or altered until the manager has said whether it happened.
9. No two copies of a home's key have the same tag, and no two walkers, parks, owners or dogs of one home have the same name. No walker or park is named "the office".
10. A handover that was over before it was ever saved is recorded as made only if the manager ticks it.
11. When every handover is made as printed, no printed pickup or handover changes, unless the manager changed something that bears on it, or a pickup would otherwise have no key.

## Other rules
- The board repeats every week, so a move stays until it's moved back.
- A move that no key can follow is allowed after a warning. The pickup isn't approved until a key can get there.
- Incompatible dogs may be in one park on different walks.
- A walk is some minutes of pickups, a stay in one park, and as many minutes of drop-offs. Keys only pass during the stay. Nothing runs past midnight, and no travel time is added between a walker's stops.
- Walkers who are at the office together pass a key through the office, as two handovers.
- Each pickup is judged for the next time that its walk happens, by the computer's clock. Keys are traced for two weeks, so that each is sent back for the week after, and a change is warned about if one can't be.
- The passing of time saves nothing. If it changes the sheets, or brings a handover onto them that the saved board doesn't have, a check-in is needed. That goes for a clock that's set back too.
- While no handover of a home's keys has been missed, its sheets keep the same copy for each pickup, and the same handovers at the same times. That outranks having the fewest handovers. Printing saves nothing, so all of the next seven days count as printed. After a miss, that home's keys are traced afresh.
- A walk that comes within the two weeks gets its key without a new handover on the sheets if it can. It alters the sheets only if a pickup would otherwise have no key, and then they're kept from the earliest entry on, for as long as each copy can be. A handover is called off rather than kept by handing the key straight back.
- A change bears on a home if it alters that home's keys or walks, takes away a meeting on its sheets, or alters the fewest handovers that it can do with. That home is traced afresh, but if the new plan would alter its sheets, they're kept so long as they still work and take no more handovers.
- When there aren't enough copies to go around, the earlier walk gets the key. A key that nobody else needs stays where it is.
- On a walk that's under way, a pickup is approved if the walker has had the key since before setting out. Taking an approved dog off such a walk is warned about.
- A key's recorded place only changes when the manager says that a handover happened, or edits it on the Keys tab. If an edit puts the key somewhere new, that stands, whichever handovers happened.
- A key that an edit puts with a walker in mid-walk is a correction, and approves that walk.
- A handover's time has passed once its minute is over, so from 09:31 for one at 09:30. It keeps that time on the sheets. A change alters it if the two would no longer be together at that time, or would part at another.
- In a check-in, a handover starts unticked until its meeting is over. One that's left unticked during its meeting stays planned, and is asked about again. A tick also counts for that key's earlier handovers.
- A handover from more than seven days after the last save starts unticked. If the board has followed the clock since that save, the days count from the time of its plan.
- A handover whose meeting was over when it was first saved starts unticked, after a restart too. So do that key's later ones, since a tick on them would count for it.
- A check-in that's opened more than 14 days after the time of its plan says when its list stops, and to check the Keys tab, even if none are due. A board with no handovers catches up with the clock by itself, and its check-in still says so if it skipped more than 14 days to do that, until the next save.
- A change only asks about the keys that it affects. The answer is saved with the change, so going back from the review drops both, and the handover is asked about again.
- An answer still counts if its meeting ends before the change is accepted.
- Undo goes back to the start of the session, but not past a handover that the manager said had happened. Undoing an edit doesn't move a key that has been handed on since. Undo brings back the sheets that the change altered, if none of their handovers has been missed.
- Today's sheet leaves out the stops that are over. A sheet warns of an incompatible dog in the same park, and none is printed while a check-in is needed.
- Boards that are run from one folder share their sheets folder.
- Suggested office visits last 15 minutes, start on a quarter hour between 07:00 and 19:00, and are as late as they can be. One that drops a key off ends before the one that fetches it. Only if no such visits would help are both walkers sent there at once, and one of those two visits may be on the board already. A fix that needs a third walker to pass the key on may have to be added by hand.
- A new home comes with one key, in the office. All of a home's dogs share its keys.
- Names that differ only in case, or in spaces at either end, are the same name.
- A file that was edited by hand to break a rule isn't opened, and the message says what to mend. A misspelled field is given as it's spelled, with its place and its record's id, and with any control characters replaced.
- The file records the sheets that a home is being kept to. If a hand edit makes them impossible, that home is traced afresh.
- A walker, a park or a home can't be removed while a stop, a dog or a key outside the office depends on it. Removing a dog takes it off its walks.
- If another window has changed the file, a save or a printout is refused, and the newer board is loaded.
