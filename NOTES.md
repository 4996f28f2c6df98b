# Notes

## Settled by the owner
- **Beside a stop, a small top matters more than a little length.** A turn or two with uneven heights there look just like the path to a viewpoint, and are kept as walking.
- **A half day** is 4 hours of walking, with no time set aside for rests, and **the noise threshold** is 10 m of the filtered heights, unless the options say otherwise.
- **A hike's ends may be level.** A first or last stretch that rises or falls less than the threshold is called level, and only its net change goes in the totals.
- **The exaggeration is fixed,** and isn't fitted to the hikes.
- **The gap at the end of a round trip is timed,** as one straight slope of up to 100 m along the ground. So a card can show an end that's reached within the half day, and still say to turn around.
- **The time back means retracing,** on a loop too, where the time on is given beside it.
- **"Back" from a glitch asks for no walking pace,** only for no leap. If the last two points are 900 m and 300 m off the path, 30 seconds apart, the second stays, with only the warning about the first.
- **The nearest landing wins** if the track leaps back more than once. The run that's left out is the one that ends nearest to the last point kept, going by the least time on foot, or else the shortest.
- **A short, noisy rest may be missed.** One of under 10 minutes that wanders 20 m each way, with heights 15 m out, is missed about one time in 20, and adds up to about 200 m and a false bump. Without times, a rest is missed until it has wandered 150 m.
- **Very tight switchbacks may pass for rests.** If they're 4 m apart, with 5 m of jitter, they can lose half their length and, at an end of the hike, much of their climb. A rest that wanders among ones that are 10 m apart takes 400 m off the length, though not off the climb.
- **A stuck clock is judged once,** after points with no height are left out and before any strays are. A point with no time ends the row. A run that holds one point from each of two stuck rows isn't short either.
- **A clock that flickers between two times isn't stuck.** So such a file can lose a round trip as strays, with the warning, and 40,000 leaps in it take over 5 seconds.
- **A long pause isn't a break.** If the phone is off on the way to a summit and back, the card loses the summit with no warning.
- **A spur's tip may be 5 m further off** than rule 14 says, on a way of up to 200 km, as places are judged at the profile's spacing.
- **A landmark at the very edge of reach makes a trip a loop,** if it's found along the whole recording and not along the way out. That can happen 100 to 105 m off the path.
- **A small knoll on the way home doesn't make a trip a loop,** if it stays within 100 m and 30 m of the way out. It isn't on the card, and rule 2 is about the way that's shown.
- **"Half-day finish" has an icon of its own,** a flag, since the arrow suggests turning back.
- **The turnaround never moves past the furthest point that fits the half day,** even to a landmark that's only 10 m on.
- **A landmark's distance is rounded to the nearest 0.1 km,** in the advice too.
- **The other questions in REVIEWS.md** change nothing. README.md gives each under "Other limits".

## Rules that must always hold
1. Ascent minus descent equals the difference between the end heights, in whole meters.
2. A bump below the noise threshold never counts as a climb, and a real climb is never hidden. The limits are that very tight switchbacks may pass for rests, that smoothing may hide a short climb, and those under "Rests" in README.md.
3. A guest who follows the half-day advice, or turns at a turnaround mark, is home within the half day, by the times on the card.
4. All cards share one vertical exaggeration, so the same slope looks the same on each.
5. Wandering about during a rest doesn't make a hike longer or hillier. The limits are that a short, noisy rest may be missed, as may a long one with poor reception, and those under "Rests" in README.md.
6. Every landmark on the way gets a label with both times, and no label covers another.
7. A short glitch never makes a hike longer, higher or slower than the same recording without those points. The limits are that a scattered point at an end may stay, and that a glitch stays if it holds two or more points of a stuck clock.
8. A recording with no leap loses no point as a stray.
9. A leap is never counted as walking without a warning.
10. A break is never counted as walking without a warning.
11. A plural never changes the kind that a singular gives a landmark.
12. A landmark list gives the same cards with decimal commas or empty rows as without.
13. A stuck clock never makes two or more of its points in a row go as one stray run.
14. Showing only the way out never loses a landmark, or any place over 100 m from the way that's shown. The limit is that places are judged at the profile's spacing.
15. A loop's labels never contradict "Quicker to walk on". Before that point, the time back is never longer than the time on, and from there, the time on is never longer than the time back.
16. The printed advice, the card's heading and the turnaround mark all give the same place and times.
17. The turnaround is never more than 500 m along the route from the furthest point that fits the half day, and only moves to a landmark that's labeled on the card.
18. The advice never names a landmark at a passing that's over 20 m farther from it than another.
19. A rest never makes a round trip one way.
20. Standing still never hides a climb. The limits are under "Rests" in README.md.

## Other rules
- A rest's middle and its median height both go by the time that was spent. That height is never above or below all those on the way in and out.
- A rest that takes in an end moves it to the rest's middle. If that would make a round trip one way, both ends keep their recorded positions. If it brings the ends within 100 m, the hike is a round trip.
- A move of over 50 m that takes no time, or goes back in time, is a leap. A move to or from a point with no time never is.
- A run isn't short if any of its times is over 2 minutes from its first, either way, so a clock that's set back costs no real walking. Nor is a run that begins or ends with a point that has no time.
- The leap warning gives the times of the points before and after the first leap, in UTC. A time with no zone is taken to be UTC.
- Heights are smoothed over about 100 m, after spikes are removed. A point is no spike if it's out by less than its distance from its neighbors, or unless the track near it jumps over 15 m, and half of what it's out by, at more than 45°. Smoothing takes a few meters off a sharp summit, and "the end heights" are the filtered ones.
- A dip below the threshold at either end of a hike belongs to the climb or descent beside it, if that still reaches the threshold.
- All of a file's tracks and segments are joined in order, by straight lines. Points with no height are left out, with a warning. A height outside -500 to 9000 m is an error.
- A card's title is its track's name, or else the name in the GPX metadata, or else the file's name. Titles and names that are too long for the card end in an ellipsis.
- Two tracks whose cards would have the same name are refused. A card from an earlier run is replaced.
- Slopes above 50% are timed as a zigzag at 50%.
- Advice to turn around names the nearest landmark that's at most 500 m before the furthest point that fits, and over 500 m from the start. Of several at one point, it's the one that's printed first. In the heading, only the name is ever cut short.
- The turnaround's distance is rounded down to 0.1 km, unless it's at a landmark. Then it's rounded to the nearest, as on the landmark's line, so it can be up to 50 m past the landmark. If the whole hike fits in the half day, the mark is at its end.
- Distances from the start that are the same to the millimeter are tied for the far point. The way out and the way home are each filtered as a hike of their own, and then compared. A landmark that's given twice is one landmark there too.
- A loop's turnaround mark has no time on.
- The distance in "Quicker to walk on" is rounded to the nearest 0.1 km, so a landmark just before that point can show the same one. The card's label gives it too.
- A landmark gets a label each time that it's passed, if the route has been 200 m away in between. One that's given twice, with the same kind and name within 100 m, is labeled once.
- The exaggeration doesn't depend on the hikes, so cards from separate runs match unless `--exaggeration` differs. A steep hike is drawn narrower, and not flatter. All cards are equally wide, and as tall as they need to be.
