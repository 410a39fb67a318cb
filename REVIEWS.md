# Reviews

## 2027-01-06, of 08dc9e2

One small bug. No wrong collision, lost change or panic was found.

### What I tried
- 15,000 random commands on the built program, against a separate model: concave outlines at any
  angle, two walls, shared holds, remeasuring, and plans with `--within`, `--swing` and `--try`, in
  which about 1,750 holds were shifted. The outcomes, refusals for room and listings all agreed.
- The largest angles, positions and `--within`, odd numbers and names, malformed plans, a plan given
  twice over, and `plan` piped into `set`. Refusals that name 3,000 holds or lines came out whole.
- Ledgers that are empty, cut short, reached through a link, or have repeated or unknown keys.
- 90 runs at once through three paths to one file, two remeasurings that race for the same room,
  runs killed at random, a save that fails, and output that can't be written.
- The library from a test, 50,000 stored holds, 60,000 bolts, and outlines of 8 to 3,000 corners.

### Bugs
**1. An existing route can't be set or given a hold if its name has a no-break space at one end.**
The library allows that name, and saves a ledger such as this holds.json:

```json
{"walls":{"cave":{"A1":"0,0","A2":"100,0"}},"holds":{"crimp":{"outline":["-10,-10","10,-10","0,10"]},"jug":{"outline":["-10,-10","10,-10","0,10"],"placed":{"wall":"cave","bolt":"A1","angle":0,"routes":["red\u00a0"]}}}}
```

```sh
route=$(printf 'red\302\240')
holds plan "$route" > plan.tsv
holds set "$route" plan.tsv
holds place crimp cave A2 --route "$route"
holds share jug "$route"
```

- **Right answer:** all four succeed. NOTES.md says that the command only refuses to *give out* such
  a name, and that "a ledger that has them can still be used". This route exists already.
- **What it did:** `plan` worked. The other three exited with 2, and "can't be invisible or have a
  space at either end". Typing plain `red` is refused too, as looking just like that route. So the
  route can be listed or taken down, but not added to or set, even from its own plan. Nothing is lost.

### For the owner to decide
- **A true outline can be refused.** If a hold that's up turns out to overlap a neighbor's recorded
  outline, `remeasure` refuses it, and the outline that's known to be wrong stays in force. This is
  the open question in NOTES.md.
- **Finding room is much slower than README.md says if outlines are finely traced.** It gives 0.03 s
  for each blocked hold, with no mention of corners. I put 500 round holds on 1,000 bolts, leaving no
  room, and ran `set` for one more with `--within 10000 --swing 180`. That took 0.07 s if each
  outline had 8 corners, 0.4 s for 200, 5 s for 1,000 and 37 s for 3,000. A plan of 14 holds took
  71 s at 1,000 corners. Outlines that are traced by hand are unlikely to have so many.
- **A plan that's cut short is set as it stands,** if it ends after a line or inside an angle. So
  135 degrees can become 13, and the holds on the lost lines leave the route. The output shows both.
- **The library takes an empty plan, and takes the whole route down.** The command refuses one.
- **The check for names that look alike is rough.** It takes the flags of England and Scotland for
  the same name, and accepts a name that's just a blank Braille cell (U+2800), which shows as nothing.

## 2027-01-06, second review, of c123761

No new bug. The code hasn't changed since the review above, and its bug 1 is still there.

### What I tried
- 4,000 cases with a known answer: a tip inside a concave hold, both turned, up to 900 m from 0,0,
  with a gap or an overlap of 0.02 to 0.025 mm. `place`, `move`, `remeasure` and `set` judged them all
  rightly, and each ledger could be read afterwards.
- Copying src/holds/ into a new project, as README.md says. Its tests pass and its claims prove
  there, and generated names and angles come back the same from a save and from a plan.
- Names that resemble options, numbers or JSON, options that are misplaced or lack a value, numbers
  with exponents, and plans in UTF-16, with bare CRs or with a second byte order mark.
- A ledger that's replaced, overwritten or cut short during a change, and a run that's suspended
  during its turn. A folder, a pipe, a hard link, and dangling and looping links as the ledger, the
  plan and the ledger mixed up, and slips in editing the ledger by hand.
- 50,000 routes that share 200 holds, 10,000 blocked lines, and long holds that lie side by side.

### For the owner to decide
- **Several bolts in one argument become one bolt, and the listing hides it.** That happens with a
  stray pair of quotes, or a pasted no-break space. `holds add-wall cave "A1=0,0 A2=100,0 A3=200,0"`
  succeeds, and records one bolt named `A1=0,0 A2=100,0 A3`. `holds walls` then prints just what it
  would for the right wall, but `place` says that there's no bolt A1, A2 or A3. The rules for names
  allow this, and the one hint is "with 1 bolt". Should a new bolt's name be allowed to have `=`?
  Likewise, `--route "red, blue"` makes one route, which reads as two in a hold's line.
- **A plan can be refused though there's room for all of it.** Put bolts A, B, C and D in a row, 100 mm
  apart, with another route's holds on A and C. With `--within 100`, a plan that asks for C and then A
  is refused, since its first hold takes B and leaves D empty. With its lines swapped, it's set. That
  follows NOTES.md, but nothing tells a setter that another order may work.
- **A second ledger can be started with no warning.** `add-hold` in the wrong folder creates one, and
  prints only `jug: in storage`. A ledger with two hard links also becomes two at the next change: I
  placed one hold on a different bolt through each name, and both succeeded.
- **Two sizes are slower than README.md suggests,** though both are well beyond a real gym. With 1,000
  rails of 1,000 corners, each 1.2 m long and 100 mm apart, `routes` takes 0.7 s if they're upright,
  and 5.5 s at 45 degrees. Refusing 10,000 blocked lines on a wall of 60,000 bolts takes 37 s, even
  with no `--within` or `--swing`. For 500 lines and 5,000 bolts, it's 0.1 s.
- **Editing the ledger by hand has two traps.** A bad field is reported without its hold's name, as in
  `"holds.*.placed.angle": is needed`. And a formatter that sorts the keys reorders a wall's bolts,
  which changes the bolt that `set` takes in a tie.
