# Reviews

## 2027-01-08, at 323858e

Tried on the built program:

- 3,000 drawn hikes (one way, loops, there and back) with jitter, glitches and landmarks. None panicked. Their totals added up, their cards were valid XML, and the advice, heading and mark agreed.
- Landmarks at the edges of the 500 m rules, tied, and passed twice. Long, Georgian and odd names, with pictures of the cards. Half days from 1 second to 24 hours.
- 900 rests with slow drift, switchbacks, very slow walking, and paths that curl at the top.
- Files that are cut short, doubled, linked or piped, markup in comments and CDATA, and odd CSV.
- A million fixes there and back with 1,000 landmarks (1.4 s), and 2,000 landmarks at one spot.

Below, a place is (meters east, meters north, height) from 42.6° N, 44.6° E. A track runs straight between its places, with a point every 10 m, at 1 m a second.

### Bugs

**1. The advice can name a landmark that the path doesn't reach until long after the furthest turn.**

- Input: one switchback, (0, 0, 2000), (0, 2600, 2260), (500, 2640, 2310), (0, 2680, 2360), (0, 4000, 2500). The waypoint "Upper spring" is on the path at (0, 2680). Run with `--half-day 1h45m`.
- Right answer: advice that gets a guest home in time (SPEC.md, and rule 3 in NOTES.md), such as "turn around at 2.8 km", which is what it says without the spring. The ticket's point is that guests go by the landmark, and by the card's own label the walk to this one and back takes 2 h 15.
- What it did: it named the spring, with the times of a bend that's 80 m from it and 100 m below it, and gave no warning.

      Upper spring (spring) at 2.6 km: 1 h out, 40 min back
      Upper spring (spring) at 3.6 km: 1 h 20 out, 55 min back
      Half day (1 h 45): turn around at Upper spring (spring), 2.6 km, 1 h out, 40 min back.

- It's worse where a path goes up one bank of a river and comes back down the other. On the flat, take (0, 0), (0, 9000), (80, 9000), (80, 7500), (1000, 7500), with "Far spring" at (80, 7800). The advice for 4 h is to turn around at that spring, which takes 5 h 10 there and back.
- The ticket does say that a landmark is judged at each passing. But the guest isn't at the spring at the first one, and rule 3 already overrides the ticket for a landmark past the furthest turn.

**2. A card that "shows only the way out" can include the start of the way home.**

- Input: (0, 0, 2000), (0, 3000, 2300), a top at (70, 2940, 2328), and home through exactly the same points.
- Right answer: a card with no descent, since the way out only climbs. The farthest point, (0, 3000), is recorded twice, and README.md takes "the first, if tied". That gives 3.0 km, with 300 m of ascent and 0 m of descent.
- What it did: "3.2 km, from 2000 m to 2300 m, with 322 m of ascent and 22 m of descent", with the warning that only the way out is shown. The card goes over the top and ends on the way down. It also does so with a point every 1, 2, 5, 7, 8 or 9 m, but not every 3, 4, 6, 12 or 20 m.

### For the owner to decide

These follow the rules as they're written, but could mislead a guest. No warning names any of them.

- **Should a walk that's there and back end where the host turned?** Even by the rule, the walk in bug 2 loses its top: with a point every 20 m, it shows 300 m of the 328 m climb, and a pass on top is labeled at 2.9 km instead of 3.1 km. With 2 m of jitter, the way home is the farther half the time, and the card then ends in a descent.
- **Should a drive get a warning?** At a point a second, no move of a car is over 50 m, so none is a leap. A walk of 3 km each way, with the phone left on for an 8 km drive at 50 km/h, becomes a one-way hike of 14.0 km.
- **Should any word of a waypoint's name give it a kind?** "Dry gully, floods in spring" and "Spring Creek bridge" are both labeled as springs, where a guest may count on water. A note can now reach the advice too: "turn around at Dogs, do not pass (pass)".
- **Should a file that holds one loop twice get a warning?** A 6.0 km loop and a copy of it, with the same times, give a 12.0 km loop of 3 h 40. "Quicker to walk on" moves from 3.0 km to 6.0 km.
- **May smoothing hide a short climb of three times the threshold?** (0, 0, 2340), (0, 440, 2120), (0, 500, 2150), (0, 800, 2000) climbs 30 m on its way down, and gets "0 m of ascent". Rule 2 names no such limit.
- **May jitter lengthen a walk?** With a point each second, each up to 5 m off east and north, a steady 9.0 km at 20% shows as 11.0 km. The advice says 5.2 km instead of 4.6 km, and a guest who measures 5.2 km needs 4 h 35. A real receiver may drift more smoothly than this.
- **Should a glitch that isn't a leap get a warning?** README.md names this gap. Three heights in a row that are 45 m out, with a point every 20 m, add a 33 m climb to a flat walk. Without times, one point that's 240 m off adds 0.5 km.

## 2027-01-08, second review, at 7b4708d

Tried on the built program, where the review above didn't look:

- Rests beside a top, a ravine or an end, and not on it. Rests spent strolling, 600 that last an hour with scattered points, and a phone left on for three days (0.2 s).
- Height jitter in sparse recordings, a figure of eight, and going back for something forgotten.
- Times from year 1 to 9999 and in other zones, a BOM, UTF-16, GPX extensions and routes, and bad heights. Odd file names and output folders, repeated and malformed options, and a card that can't be saved. None panicked.
- Pictures of the shading, the axes and the strip of climbs, including a 12 m hike and `--exaggeration 20`.
- 50 hikes with a list of 20,000 landmarks (12 s).

Places and tracks are as above. A *stop* is 10 minutes at exactly one place and height, with a point every 10 s. None of these bugs gets a warning.

### Bugs

**1. A rest near the start can make a round trip pass for a one-way hike, with the turnaround on the way home.**

- Input: (0, 0, 2000), a stop at (0, 40, 2000), (0, 5000, 2300), (0, -70, 2000). So the host waits at the gate, and ends the recording 70 m from where she began it.
- Right answer: a card of the 5.0 km way out, with "time for the whole way and back", as it gives without the stop. README.md says that a hike that ends within 100 m of its start is a round trip.
- What it did: it made a one-way hike of 10.0 km. A guest who's halfway home from a walk of 2 h 40 is told to turn and go back over the top, which makes it 4 h.

      End at 10.0 km: 2 h 40 out, 2 h 40 back
      Half day (4 h): turn around at 7.5 km, 2 h 05 out, 1 h 55 back.

- A loop fares the same. After that stop, take (0, 3000, 2200), (2000, 3000, 2200), (2000, -500, 2000), (0, -70, 2000). It loses "Round trip: 2 h 45" and "Quicker to walk on", and says to turn around at 7.5 km. Both happen with a point every 1, 2, 5, 10 or 20 m.

**2. A rest beside a short climb hides the climb.**

- Input: a viewpoint, with a rest at its foot on the way home: (0, 0, 2000), (0, 950, 2000), (0, 1000, 2025), a stop at (0, 950, 2000), (0, 0, 2000).
- Right answer: a climb of about 22 m, as it gives without the stop. That's twice the threshold after smoothing, and rule 2 in NOTES.md says that a real climb is never hidden, except in very tight switchbacks.
- What it did: "1.0 km, from 2000 m to 2000 m, with 0 m of ascent and 0 m of descent".
- At the start, (0, 0, 2000), a stop at (0, 50, 2025), (0, 1000, 2025) gives "from 2025 m to 2025 m, with 0 m of ascent", and 22 m without the stop. Both happen with a point every 1, 2, 5, 10 or 20 m.
- Lunch just below a summit lowers it. (0, 0, 2000), (0, 1000, 2400), a stop at (0, 950, 2380), (0, 0, 2000) ends at 2380 m, and at 2400 m without the stop.
- NOTES.md does say that a rest takes in the track within 50 m. But rule 2 must always hold, and names no such limit.

**3. Strolling around one place during a rest counts as hiking.**

- Input: on the flat, (0, 0), (0, 1000), then six times around a church by (30, 1000), (30, 1030), (0, 1030), (0, 1000), and on to (0, 7500).
- Right answer: 7.5 km, with "time for the whole way and back". The stroll is 12 minutes and 720 m within 22 m of one place, so it's a rest by both tests in NOTES.md. Rule 5 says that it adds nothing, and the limit that the owner settled is for rests of under 10 minutes.
- What it did: 8.1 km, and "turn around at 7.9 km". Fifteen laps, which take half an hour, add 1.6 km. Ten laps of a circle add 1.0 km if its radius is 16 m, and nothing if it's 14 m.

### For the owner to decide

No warning names any of these either.

- **Should a second `--landmarks` be refused, or added to the first?** `--landmarks springs.csv --landmarks bridges.csv` reads only the last, so the cards lose their springs. Many commands do that, but README.md says that any landmarks left out are named in a warning.
- **Should a long rest with poor reception get a warning?** Take an hour's rest on a flat 2.0 km, with a point every 30 s, heights up to 8 m out, and normal errors of 20 m east and north. That strays past the 30 m of a rest, and the median of 40 such walks was 5.4 km, with up to 55 m of ascent. With errors of 15 m the worst was 3.1 km, and with 10 m all were right.
- **May height jitter add up to climbs?** A flat 10 km, with a point every 50 m and heights up to 7 m out, got 47 m of ascent. With heights up to 10 m out it got 182 m, or 70 m with a point every 10 m.
- **Should an impossible cliff get a warning, if the track has no times?** The review above names this gap, but it can be far larger. Without times, and with 0 for its first five heights, (0, 0, 2000), (0, 4000, 2400) gets 2400 m of ascent and "turn around at 0.0 km, 2 h 20 out".
- **Should a climb take in the flat on both sides?** 5 km of flat, 300 m up in 1 km, and 3 km of flat are one climb, "0.0 km to 9.0 km", which sounds gentle. NOTES.md says that a hike's ends may be level, but also that a dip at an end belongs to the climb.
- **May a short, steep pitch be shaded two grades too gently?** (0, 0, 2000), (0, 1050, 2000), (0, 1150, 2029), (0, 2000, 2029) has 100 m at 29%, which is shaded "8–15%". If it comes 50 m sooner, it's "15–25%".
- **Should a route that passes its own start say so?** If the host goes back from 1.5 km for something forgotten, and then walks 4 km and home, the "way out" is 7.0 km. In a figure of eight, the bridge at the guesthouse is labeled "1 h 20 back, 1 h 20 on" at the crossing.
