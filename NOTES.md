# Notes

## Open questions
None.

## Rules that must always hold
1. No two holds on a wall overlap or share a bolt, whatever routes they're on.
2. A hold that fits is never refused, and a refusal names the holds that are really in the way.
3. One hold is never in two places, on one wall or on two.
4. A refused change changes nothing, so a failed move leaves the hold where it was.
5. Taking down a route leaves every hold that another route uses, just where it was.
6. A change that was reported as done is never lost, even in a crash or when two people work at once.
7. A plan is set whole or not at all, and never moves or takes down a hold that another route uses.
8. A planned hold is shifted only if it's blocked, gets the best allowed spot that's free at its turn, and fails for room only if there's none.
9. Setting a route from its own printed plan changes nothing.
10. Remeasuring never moves or turns a hold, changes a route, or alters another hold's outline.
11. Once a hold is remeasured, its old outline plays no part in any answer.
12. The command never gives a new bolt a name with `=`, or a new hold or route a name with a comma.
13. Every wall, bolt, hold and route that a ledger has can be used by its exact name.
14. Tabs at the end of a plan's lines never change the answer.

## Other rules
- Holds that only touch do overlap, since real holds need some gap to be bolted on.
- A hold is never on a wall but on no route. It's placed for a route, and comes down when its last route gives it up.
- `move`, `turn` and `remove` may change a shared hold, and that changes every route that uses it. The command names those routes.
- A turn needs no room to swing. Only the final angle is checked, since a hold can be unbolted and put back.
- Names are compared exactly, even in the command, so `Red` and `red` are two names, as are names with like letters from different alphabets. A name can't be empty, have a space at either end or have control characters.
- The command also refuses to give out a name that's invisible, or has another kind of space at either end, such as a no-break one. Nor may a new name look like another of its kind, by differing only in invisible characters, in the kind or number of spaces in a gap, or in how an accent was typed. The library allows all of those.
- A new bolt's name is all that comes before its argument's last `=`. If that has another `=`, the message says to give each bolt as its own argument, whatever else is wrong with it. Any other bad name gets the reason that a wall's would. Both exit with 2.
- `add-wall` and `add-hold` always take their names as new, so a bad one exits with 2 before the ledger is read, even if the ledger has it.
- A route is new if the ledger lacks it when the command starts. A new one with a bad name exits with 2, ahead of any refusal, though a malformed plan or a ledger that's damaged or unreadable may be reported first.
- A route exists for as long as it has a hold, and may span walls. Sharing a hold with a route that has it already changes nothing.
- `turn` sets the angle, and doesn't add to it. `move` keeps the angle unless it's given one.
- `remove --route` takes a hold off just that route. It comes off the wall if no other route uses it.
- `place` and `remove` may be given `--route` several times, and act on all of those routes or none. If `--angle`, `--ledger`, `--within` or `--swing` is repeated, the last one counts.
- A wall has no edges, so a hold may hang over its end. Holds on different walls never collide.
- No two bolts of a wall have the same name or position. A wall's bolts can't be edited: forget the wall once it's empty, and add it again.
- An outline is refused if it crosses or touches itself, or if the bolt hole isn't strictly inside it. A corner that's repeated in a row, or at both ends, counts once.
- `remeasure` reads and checks its corners as `add-hold` does, and reports a bad outline before an unknown hold, which it never adds. Giving the outline that the hold already has succeeds, and changes nothing.
- A number with more than two decimal places is refused, and not rounded.
- The first change creates the ledger's file. Listing a missing one is an error. One that's damaged or breaks a rule is reported, and never overwritten.
- Except with `--try`, exit code 0 means that a change was saved, and 1 or 2 that it wasn't. After any other, list the ledger to see. A change is kept even if its message can't be printed, which exits with 101, or 141 for a closed pipe.

## Rules for plans
- A plan has a line for each hold: hold, wall, bolt, angle and optionally `exact`, separated by tabs. Lines may end in CRLF. Tabs at the end of a line are ignored, on either side of the CR, and a line that's then empty is skipped but counted.
- Fields aren't trimmed, and names and angles are read as on the command line. So a line of spaces, an empty field before a filled one and a line that isn't UTF-8 are all malformed. Only the first malformed line is reported.
- A byte order mark at the start of a plan is dropped. So if the first hold's name really begins with that character, `plan` prints an empty line first.
- `plan` prints four fields, sorted by wall name, then lowest bolt, then leftmost. It refuses an unknown route.
- `set` checks the route's name as `place` does, and then takes four steps:
  1. The route gives up its old holds, as in `take-down`.
  2. A hold that's still up is shared if its line gives its wall, bolt and angle, give or take whole turns. It keeps the angle that it had. Otherwise the line fails.
  3. In plan order, each other hold that fits just where it asks goes there.
  4. In plan order, each blocked hold that isn't `exact` looks for room: on any bolt of that wall at most `--within` from the one asked for, in a straight line, and at its angle plus or minus a multiple of 5 degrees up to `--swing`. It takes the nearest bolt, then the smallest turn, then the bolt that the wall lists first, then counterclockwise. The angle is recorded as that sum, and one too large to record (over 9e16 degrees) isn't tried.
- `--within` and `--swing` default to 0 and can't be negative, and `--swing` is at most 180.
- `set` prints the planned holds in plan order, with what was asked for if one was shifted, and then the holds that left the route, sorted by name.
- If a line fails, `set` prints nothing, exits with 1, and gives one reason for every failed line on standard error, in plan order. A failed line takes up no room. Its reason is the first of these that applies: the hold was on an earlier line; the hold, wall or bolt is unknown; the hold is in use elsewhere; or the holds that blocked it in step 3.
- A bad option, an unreadable plan, a plan with no holds or a malformed line exits with 2, before the ledger is read.
- `--try` gives the same output and exit code, and saves nothing. So it too takes a missing ledger as empty, but it can't tell that a save would fail.
