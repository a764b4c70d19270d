# Notes

## Open questions
- Is a move for one week, or for good? The board repeats every week, so a move stays until it's moved back.
- Should a move be refused if no key can follow it? It's allowed after a warning, since the manager may add an office visit next. The pickup isn't approved until then.
- May incompatible dogs be in one park on different walks? They may, since the spec only forbids sharing a walk.

## Rules that must always hold
1. Each copy of a key is in exactly one place at a time, and nobody is asked to hand over a key that they don't have.
2. A pickup is approved only if a key reaches that walker beforehand, and stays with them until the dog is home again.
3. A key only changes hands at an office visit, or between two walkers who are in the same park at the same time.
4. Dogs marked as incompatible never share a walk.
5. Nobody walks more dogs at once than their limit.
6. No walker and no dog is booked in two places at once.
7. A change that the screen shows as made is never lost.
