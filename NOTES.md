# Notes

## Open questions
- Is a move for one week, or for good? The board repeats every week, so a move stays until it's moved back.
- Should a move be refused if no key can follow it? It's allowed after a warning, since the manager may add an office visit next. The pickup isn't approved until then.
- May incompatible dogs be in one park on different walks? They may, since the spec only forbids sharing a walk.

## Rules that must always hold
1. Each copy of a key is in exactly one place at a time, and nobody is asked to hand over a key that they don't have.
2. A pickup is approved only if a key reaches that walker beforehand, and stays with them until the dog is home again.
3. A key only changes hands at an office visit, or between two walkers who are in the same park at the same time.
4. Dogs marked as incompatible never share a walk.
5. Nobody walks more dogs at once than their limit.
6. No walker and no dog is booked in two places at once.
7. A change that the screen shows as made is never lost.

## Other rules
- A walk is some minutes of pickups, a stay in one park, and as many minutes of drop-offs. Keys only pass during the stay. Nothing runs past midnight, and no travel time is added between a walker's stops.
- Walkers who are at the office together pass a key through the office, as two handovers.
- Each pickup is judged for the next time that its walk happens, by the computer's clock. Keys are traced for two weeks, so that each is sent back for the week after, and a change is warned about if one can't be.
- When there aren't enough copies to go around, the earlier walk gets the key. A key that nobody else needs stays where it is.
- On a walk that's under way, a pickup counts as approved if the walker has the key now. Taking such a dog off its walk is warned about.
- A key's recorded place only changes at a check-in, or when it's edited on the Keys tab. A check-in lists seven days of handovers at most, and takes any later ones as not done.
- Undo goes back to the start of the session, but not past a check-in that moved a key.
- Today's sheet leaves out the stops that are over. A sheet warns of an incompatible dog in the same park, and none is printed while a check-in is needed.
- Suggested office visits last 15 minutes, between 07:00 and 19:00, and are as late as they can be.
- A new home comes with one key, in the office. All of a home's dogs share its keys.
- No two walkers, parks, owners or dogs of one home may have the same name.
- A walker, a park or a home can't be removed while a stop, a dog or a key outside the office depends on it. Removing a dog takes it off its walks.
- If another window has changed the file, a save or a printout is refused, and the newer board is loaded.
