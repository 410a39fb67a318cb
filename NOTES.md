# Notes

## Open questions
- **Do holds that only touch overlap?** Here they do, since real holds need some gap to be bolted on.
- **Can a hold be on a wall but on no route?** Here it can't. It's placed for a route, and comes down when its last route gives it up.
- **May one route's setter move or remove a shared hold?** Here they may, and that changes every route that uses it. The command names those routes.
- **Does a turn need room to swing?** Here it doesn't. Only the final angle is checked, since a hold can be unbolted and put back.

## Rules that must always hold
1. No two holds on a wall overlap or share a bolt, whatever routes they're on.
2. A hold that fits is never refused, and a refusal names the holds that are really in the way.
3. One hold is never in two places, on one wall or on two.
4. A refused change changes nothing, so a failed move leaves the hold where it was.
5. Taking down a route leaves every hold that another route uses, just where it was.
6. A change that was reported as done is never lost, even in a crash or when two people work at once.
