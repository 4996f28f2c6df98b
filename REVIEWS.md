# Reviews

## 2027-01-08, at 323858e

Tried on the built program:

- 3,000 drawn hikes (one way, loops, there and back) with jitter, glitches and landmarks. None panicked. Their totals added up, their cards were valid XML, and the advice, heading and mark agreed.
- Landmarks at the edges of the 500 m rules, tied, and passed twice. Long, Georgian and odd names, with pictures of the cards. Half days from 1 second to 24 hours.
- 900 rests with slow drift, switchbacks, very slow walking, and paths that curl at the top.
- Files that are cut short, doubled, linked or piped, markup in comments and CDATA, and odd CSV.
- A million fixes there and back with 1,000 landmarks (1.4 s), and 2,000 landmarks at one spot.

Below, a place is (meters east, meters north, height) from 42.6° N, 44.6° E. A track runs straight between its places, with a point every 10 m, at 1 m a second.

### Bugs

**1. The advice can name a landmark that the path doesn't reach until long after the furthest turn.**

- Input: one switchback, (0, 0, 2000), (0, 2600, 2260), (500, 2640, 2310), (0, 2680, 2360), (0, 4000, 2500). The waypoint "Upper spring" is on the path at (0, 2680). Run with `--half-day 1h45m`.
- Right answer: advice that gets a guest home in time (SPEC.md, and rule 3 in NOTES.md), such as "turn around at 2.8 km", which is what it says without the spring. The ticket's point is that guests go by the landmark, and by the card's own label the walk to this one and back takes 2 h 15.
- What it did: it named the spring, with the times of a bend that's 80 m from it and 100 m below it, and gave no warning.

      Upper spring (spring) at 2.6 km: 1 h out, 40 min back
      Upper spring (spring) at 3.6 km: 1 h 20 out, 55 min back
      Half day (1 h 45): turn around at Upper spring (spring), 2.6 km, 1 h out, 40 min back.

- It's worse where a path goes up one bank of a river and comes back down the other. On the flat, take (0, 0), (0, 9000), (80, 9000), (80, 7500), (1000, 7500), with "Far spring" at (80, 7800). The advice for 4 h is to turn around at that spring, which takes 5 h 10 there and back.
- The ticket does say that a landmark is judged at each passing. But the guest isn't at the spring at the first one, and rule 3 already overrides the ticket for a landmark past the furthest turn.

**2. A card that "shows only the way out" can include the start of the way home.**

- Input: (0, 0, 2000), (0, 3000, 2300), a top at (70, 2940, 2328), and home through exactly the same points.
- Right answer: a card with no descent, since the way out only climbs. The farthest point, (0, 3000), is recorded twice, and README.md takes "the first, if tied". That gives 3.0 km, with 300 m of ascent and 0 m of descent.
- What it did: "3.2 km, from 2000 m to 2300 m, with 322 m of ascent and 22 m of descent", with the warning that only the way out is shown. The card goes over the top and ends on the way down. It also does so with a point every 1, 2, 5, 7, 8 or 9 m, but not every 3, 4, 6, 12 or 20 m.

### For the owner to decide

These follow the rules as they're written, but could mislead a guest. No warning names any of them.

- **Should a walk that's there and back end where the host turned?** Even by the rule, the walk in bug 2 loses its top: with a point every 20 m, it shows 300 m of the 328 m climb, and a pass on top is labeled at 2.9 km instead of 3.1 km. With 2 m of jitter, the way home is the farther half the time, and the card then ends in a descent.
- **Should a drive get a warning?** At a point a second, no move of a car is over 50 m, so none is a leap. A walk of 3 km each way, with the phone left on for an 8 km drive at 50 km/h, becomes a one-way hike of 14.0 km.
- **Should any word of a waypoint's name give it a kind?** "Dry gully, floods in spring" and "Spring Creek bridge" are both labeled as springs, where a guest may count on water. A note can now reach the advice too: "turn around at Dogs, do not pass (pass)".
- **Should a file that holds one loop twice get a warning?** A 6.0 km loop and a copy of it, with the same times, give a 12.0 km loop of 3 h 40. "Quicker to walk on" moves from 3.0 km to 6.0 km.
- **May smoothing hide a short climb of three times the threshold?** (0, 0, 2340), (0, 440, 2120), (0, 500, 2150), (0, 800, 2000) climbs 30 m on its way down, and gets "0 m of ascent". Rule 2 names no such limit.
- **May jitter lengthen a walk?** With a point each second, each up to 5 m off east and north, a steady 9.0 km at 20% shows as 11.0 km. The advice says 5.2 km instead of 4.6 km, and a guest who measures 5.2 km needs 4 h 35. A real receiver may drift more smoothly than this.
- **Should a glitch that isn't a leap get a warning?** README.md names this gap. Three heights in a row that are 45 m out, with a point every 20 m, add a 33 m climb to a flat walk. Without times, one point that's 240 m off adds 0.5 km.
