# Notes

## Rules that must always hold
Rules 2, 5, 7 and 13 hold within the "Limits" in README.md.

1. Ascent minus descent equals the difference between the end heights, in whole meters.
2. A bump below the noise threshold never counts as a climb, and a real climb is never hidden, even by standing still beside it.
3. A guest who follows the half-day advice, or turns at a turnaround mark, is home within the half day, by the times on the card.
4. All cards share one vertical exaggeration, so the same slope looks the same on each.
5. Wandering about during a rest doesn't make a hike longer or hillier.
6. Every landmark on the way gets a label with both times, and no label covers another.
7. A short glitch never makes a hike longer, higher or slower than the same recording without those points.
8. A recording with no leap loses no point as a stray, and a stuck clock never makes two or more of its points go as one stray run.
9. A leap or a break is never counted as walking without a warning.
10. A plural never changes the kind that a singular gives a landmark.
11. A landmark list gives the same cards with decimal commas or empty rows as without.
12. A rest never makes a round trip one way.
13. Showing only the way out never loses a landmark, or any place over 100 m from the way that's shown.
14. A loop's labels never contradict "Quicker to walk on". Before that point, the time back is never longer than the time on, and from there, the time on is never longer than the time back.
15. The printed advice, the card's heading and the turnaround mark all give the same place and times.
16. The turnaround is never more than 500 m along the route from the furthest turn. It only moves to a landmark that's labeled on the card, and never to a passing that's over 20 m farther from it than another.

## Other rules
These are the ones that neither SPEC.md nor README.md gives.

### Files and cards
- All of a file's tracks and segments are joined in order, by straight lines. Points with no height are left out, with a warning. A height outside -500 to 9000 m is an error.
- A card's title is its track's name, or else the name in the GPX metadata, or else the file's name. Titles and names that are too long for the card end in an ellipsis.
- Two tracks whose cards would have the same name are refused. A card from an earlier run is replaced.
- The exaggeration doesn't depend on the hikes, so cards from separate runs match unless `--exaggeration` differs. A steep hike is drawn narrower, and not flatter. All cards are equally wide, and as tall as they need to be.
- A landmark gets a label each time that it's passed, if the route has been 200 m away in between. One that's given twice, with the same kind and name within 100 m, is labeled once.

### Glitches
- A move of over 50 m that takes no time, or goes back in time, is a leap. A move to or from a point with no time never is.
- A run isn't short if any of its times is over 2 minutes from its first, either way, so a clock that's set back costs no real walking. Nor is a run that begins or ends with a point that has no time.
- If the track leaps back more than once, the run that's left out is the one that ends nearest to the last point kept, going by the least time on foot, or else the shortest.
- A stuck clock is judged once, after points with no height are left out and before any strays are. A point with no time ends the row. A run that holds one point from each of two stuck rows isn't short either.
- The leap warning gives the times of the points before and after the first leap, in UTC. A time with no zone is taken to be UTC.

### Rests
- A rest's middle and its median height both go by the time that was spent. That height is never above or below all those on the way in and out.
- A rest that takes in an end moves it to the rest's middle. If that would make a round trip one way, both ends keep their recorded positions. If it brings the ends within 100 m, the hike is a round trip.

### Heights and climbs
- Heights are smoothed over about 100 m, after spikes are removed. A point is no spike if it's out by less than its distance from its neighbors, or unless the track near it jumps over 15 m, and half of what it's out by, at more than 45°. Smoothing takes a few meters off a sharp summit, and "the end heights" are the filtered ones.
- A first or last stretch that rises or falls less than the threshold is called level, and only its net change goes in the totals. But a dip below the threshold at either end belongs to the climb or descent beside it, if that still reaches the threshold.

### Round trips
- Distances from the start that are the same to the millimeter are tied for the far point. The way out and the way home are each filtered as a hike of their own, and then compared. A landmark that's given twice is one landmark there too.
- The distance in "Quicker to walk on" is rounded to the nearest 0.1 km, so a landmark just before that point can show the same one. The card's label gives it too.

### The half day
- A landmark's distance is rounded to the nearest 0.1 km, in the advice too, so it can be up to 50 m past the landmark.
- If there's time for the whole way and back, the turnaround mark is at the end.
- A loop's turnaround mark has no time on.
