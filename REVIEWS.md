# Reviews

## 2027-01-06, of 08dc9e2

One small bug. No wrong collision, lost change or panic was found.

### What I tried
- 15,000 random commands on the built program, against a separate model: concave outlines at any
  angle, two walls, shared holds, remeasuring, and plans with `--within`, `--swing` and `--try`, in
  which about 1,750 holds were shifted. The outcomes, refusals for room and listings all agreed.
- The largest angles, positions and `--within`, odd numbers and names, malformed plans, a plan given
  twice over, and `plan` piped into `set`. Refusals that name 3,000 holds or lines came out whole.
- Ledgers that are empty, cut short, reached through a link, or have repeated or unknown keys.
- 90 runs at once through three paths to one file, two remeasurings that race for the same room,
  runs killed at random, a save that fails, and output that can't be written.
- The library from a test, 50,000 stored holds, 60,000 bolts, and outlines of 8 to 3,000 corners.

### Bugs
**1. An existing route can't be set or given a hold if its name has a no-break space at one end.**
The library allows that name, and saves a ledger such as this holds.json:

```json
{"walls":{"cave":{"A1":"0,0","A2":"100,0"}},"holds":{"crimp":{"outline":["-10,-10","10,-10","0,10"]},"jug":{"outline":["-10,-10","10,-10","0,10"],"placed":{"wall":"cave","bolt":"A1","angle":0,"routes":["red\u00a0"]}}}}
```

```sh
route=$(printf 'red\302\240')
holds plan "$route" > plan.tsv
holds set "$route" plan.tsv
holds place crimp cave A2 --route "$route"
holds share jug "$route"
```

- **Right answer:** all four succeed. NOTES.md says that the command only refuses to *give out* such
  a name, and that "a ledger that has them can still be used". This route exists already.
- **What it did:** `plan` worked. The other three exited with 2, and "can't be invisible or have a
  space at either end". Typing plain `red` is refused too, as looking just like that route. So the
  route can be listed or taken down, but not added to or set, even from its own plan. Nothing is lost.

### For the owner to decide
- **A true outline can be refused.** If a hold that's up turns out to overlap a neighbor's recorded
  outline, `remeasure` refuses it, and the outline that's known to be wrong stays in force. This is
  the open question in NOTES.md.
- **Finding room is much slower than README.md says if outlines are finely traced.** It gives 0.03 s
  for each blocked hold, with no mention of corners. I put 500 round holds on 1,000 bolts, leaving no
  room, and ran `set` for one more with `--within 10000 --swing 180`. That took 0.07 s if each
  outline had 8 corners, 0.4 s for 200, 5 s for 1,000 and 37 s for 3,000. A plan of 14 holds took
  71 s at 1,000 corners. Outlines that are traced by hand are unlikely to have so many.
- **A plan that's cut short is set as it stands,** if it ends after a line or inside an angle. So
  135 degrees can become 13, and the holds on the lost lines leave the route. The output shows both.
- **The library takes an empty plan, and takes the whole route down.** The command refuses one.
- **The check for names that look alike is rough.** It takes the flags of England and Scotland for
  the same name, and accepts a name that's just a blank Braille cell (U+2800), which shows as nothing.
