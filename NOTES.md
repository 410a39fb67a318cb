# Notes

## Rules that must always hold
1. No two holds on a wall overlap or share a bolt, whatever routes they're on.
2. A hold that fits is never refused, and a refusal names the holds that are really in the way.
3. One hold is never in two places, on one wall or on two.
4. A refused change changes nothing, so a failed move leaves the hold where it was, and a plan is set whole or not at all.
5. Taking down or setting a route leaves every hold that another route uses, just where it was.
6. A change that was reported as done is never lost, even in a crash or when two people work at once.
7. A planned hold is shifted only if it's blocked, gets the best allowed spot that's free at its turn, and fails for room only if there's none.
8. Setting a route from its own printed plan changes nothing.
9. Remeasuring never moves or turns a hold, changes a route, or alters another hold's outline. Afterward, the old outline plays no part in any answer.
10. The command never gives a new bolt a name with `=`, or a new hold or route a name with a comma. But every wall, bolt, hold and route that a ledger has can be used by its exact name.
11. Tabs at the end of a plan's lines, on either side of a CR, never change the answer.

## Other rules
- Names are compared exactly, so `Red` and `red` are two names, as are names with like letters from different alphabets. The command judges each new name in two steps. First, one that's bad in itself, as with a no-break or any other space at either end, exits with 2, ahead of any refusal. That comes before the ledger is read for `add-wall` and `add-hold`, whose names always count as new. A route is new only if the ledger lacks it, so a malformed plan or a damaged or unreadable ledger may be reported first. Second, a name is refused if it differs from another of its kind only in invisible characters, in the kind or number of spaces in a gap, or in how an accent was typed. A bolt's name is all that comes before its argument's last `=`. Another `=` there is reported ahead of any other fault in that argument, and any other bad name gets the reason that a wall's would.
- A hold is never on a wall but on no route. It's placed for a route, and comes down when its last route gives it up.
- A route exists for as long as it has a hold, and may span walls. Sharing a hold with a route that has it already changes nothing.
- `move`, `turn` and `remove` may change a shared hold, and that changes every route that uses it. The command names those routes.
- `turn` sets the angle, and doesn't add to it. It needs no room to swing, since a hold can be unbolted and put back. `move` keeps the angle unless it's given one.
- `remove --route` takes a hold off just that route. It and `place` may be given `--route` several times, and act on all of those routes or none. If `--angle`, `--ledger`, `--within` or `--swing` is repeated, the last one counts.
- A wall has no edges, so a hold may hang over its end. Holds on different walls never collide.
- A wall's bolts can't be edited: forget the wall once it's empty, and add it again.
- `remeasure` reports a bad outline before an unknown hold.
- The first change creates the ledger's file. Listing a missing one is an error. One that's damaged or breaks a rule is reported, and never overwritten.
- Except with `--try`, exit code 0 means that a change was saved, and 1 or 2 that it wasn't. After any other, list the ledger to see. A change is kept even if its message can't be printed, which exits with 101, or 141 for a closed pipe.

## Other rules for plans
- Lines may end in CRLF. One that's empty, or has only tabs, is skipped but counted.
- Fields aren't trimmed, and names and angles are read as on the command line. So a line of spaces, an empty field before a filled one and a line that isn't UTF-8 are all malformed. Only the first malformed line is reported.
- A byte order mark at the start of a plan is dropped. So if the first hold's name really begins with that character, `plan` prints an empty line first.
- `plan` prints four fields, sorted by wall name, then lowest bolt, then leftmost. It refuses an unknown route.
- A hold that `set` shares keeps the angle that it had. One that it turns is recorded at its line's angle plus that turn, and an angle too large to record (over 9e16 degrees) isn't tried.
- `set` prints the planned holds in plan order, with what was asked for if one was shifted, and then the holds that left the route, sorted by name.
- If a line fails, `set` prints only on standard error, with one reason for each failed line, in plan order. A failed line takes up no room. Its reason is the first of these that applies: the hold was on an earlier line; the hold, wall or bolt is unknown; the hold is in use elsewhere; or the holds that blocked it where it asked to go, before any looked for room.
- A bad option, an unreadable plan, a plan with no holds or a malformed line exits with 2, before the ledger is read.
- `--try` gives the same output and exit code as a real run. So it too takes a missing ledger as empty, but it can't tell that a save would fail.
