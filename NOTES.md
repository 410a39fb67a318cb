# Notes

## Open questions
- **Do holds that only touch overlap?** Here they do, since real holds need some gap to be bolted on.
- **Can a hold be on a wall but on no route?** Here it can't. It's placed for a route, and comes down when its last route gives it up.
- **May one route's setter move or remove a shared hold?** Here they may, and that changes every route that uses it. The command names those routes.
- **Does a turn need room to swing?** Here it doesn't. Only the final angle is checked, since a hold can be unbolted and put back.
- **Should the library refuse names that look the same, as the command does?** Here it doesn't, so a program that calls it can record `jug` twice, once with a zero-width space. If it did, a saved ledger with such a pair would need a name changed before it could be read.
- **Are `Red` and `red` one name?** Here they're two, even in the command, as are names with like letters from different alphabets. So a hold that's added as both `Jug` and `jug` is two holds, and can be in two places.

## Rules that must always hold
1. No two holds on a wall overlap or share a bolt, whatever routes they're on.
2. A hold that fits is never refused, and a refusal names the holds that are really in the way.
3. One hold is never in two places, on one wall or on two.
4. A refused change changes nothing, so a failed move leaves the hold where it was.
5. Taking down a route leaves every hold that another route uses, just where it was.
6. A change that was reported as done is never lost, even in a crash or when two people work at once.

## Other rules
- Names are compared exactly, so `Red` and `red` are two routes. A name can't be empty, have a space at either end or have control characters.
- The command also refuses to give out a name that's invisible, or has another kind of space at either end, such as a no-break one. Nor may a new name look like another of its kind, by differing only in invisible characters, in the kind or number of spaces in a gap, or in how an accent was typed. The library allows all of those, and a ledger that has them can still be used.
- A route exists for as long as it has a hold, and may span walls. Sharing a hold with a route that has it already changes nothing.
- `turn` sets the angle, and doesn't add to it. `move` keeps the angle unless it's given one.
- `remove --route` takes a hold off just that route. It comes off the wall if no other route uses it.
- `place` and `remove` may be given `--route` several times, and act on all of those routes or none. If `--angle` or `--ledger` is repeated, the last one counts.
- A wall has no edges, so a hold may hang over its end. Holds on different walls never collide.
- No two bolts of a wall have the same name or position. A wall's bolts and a hold's outline can't be edited: forget the wall once it's empty, or the hold once it's down, and add it again.
- An outline is refused if it crosses or touches itself, or if the bolt hole isn't strictly inside it. A corner that's repeated in a row, or at both ends, counts once.
- A number with more than two decimal places is refused, and not rounded.
- The first change creates the ledger's file. Listing a missing one is an error. One that's damaged or breaks a rule is reported, and never overwritten.
- Exit code 0 means that a change was saved, and 1 or 2 that it wasn't. After any other, list the ledger to see. A change is kept even if its message can't be printed, which exits with 101, or 141 for a closed pipe.
