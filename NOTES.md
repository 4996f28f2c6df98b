# Notes

## Open questions
- **Which points count toward a stuck clock?** The ticket doesn't say. It's judged once, after points with no height are left out and before any strays are. A point with no time ends the row. A run that holds one point from each of two stuck rows isn't short either.
- **Is a clock stuck if it flickers between two times?** By the rule it isn't, as it never has 11 alike in a row. So such a file can still lose a round trip as strays, with the warning, and 40,000 leaps in it take over 5 seconds.
- **Should a long pause count as a break?** If the phone is off on the way to a summit and back, the move is under 500 m, and the card loses the summit with no warning. In the file, it looks just like a rest with the recording paused.

### Settled by the owner
- **A half day** is 4 hours of walking, with no time set aside for rests, and **the noise threshold** is 10 m of the filtered heights, unless the options say otherwise.
- **A hike's ends may be level.** A first or last stretch that rises or falls less than the threshold is called level, and only its net change goes in the totals.
- **The exaggeration is fixed,** and isn't fitted to the hikes.
- **The gap at the end of a round trip is timed,** as one straight slope of up to 100 m along the ground. So a card can show an end that's reached within the half day, and still say to turn around.
- **The time back means retracing,** on a round trip too, for now. So a spring 5 minutes from the finish can say "2 h 10 back".
- **"Back" from a glitch asks for no walking pace,** only for no leap. If the last two points are 900 m and 300 m off the path, 30 seconds apart, the second stays, with only the warning about the first.
- **The nearest landing wins** if the track leaps back more than once. The run that's left out is the one that ends nearest to the last point kept, going by the least time on foot, or else the shortest.
- **A short, noisy rest may be missed.** One of under 10 minutes that wanders 20 m each way, with heights 15 m out, is missed about one time in 20, and adds up to about 200 m and a false bump. Without times, a rest is missed until it has wandered 150 m.
- **Very tight switchbacks may pass for rests.** If they're 4 m apart, with 5 m of jitter, they can lose half their length and, at an end of the hike, much of their climb. A rest among ones that are 10 m apart takes 400 m off the length, though not off the climb.

## Rules that must always hold
1. Ascent minus descent equals the difference between the end heights, in whole meters.
2. A bump below the noise threshold never counts as a climb, and a real climb is never hidden. The limit is that very tight switchbacks may pass for rests.
3. A guest who turns around at the mark is back within the half day, by the times on the card. So is one who's told that there's time for the whole hike.
4. All cards share one vertical exaggeration, so the same slope looks the same on each.
5. Wandering about during a rest doesn't make a hike longer or hillier. The limit is that a short, noisy rest may be missed.
6. Every landmark on the way gets a label with both times, and no label covers another.
7. A short glitch never makes a hike longer, higher or slower than the same recording without those points. The limits are that a scattered point at an end may stay, and that a glitch stays if it holds two or more points of a stuck clock.
8. A recording with no leap loses no point as a stray.
9. A leap is never counted as walking without a warning.
10. A break is never counted as walking without a warning.
11. A plural never changes the kind that a singular gives a landmark.
12. A landmark list gives the same cards with decimal commas or empty rows as without.
13. A stuck clock never makes two or more of its points in a row go as one stray run.

## Other rules
- A rest is 5 minutes, or 150 m of track, within about 30 m of one place, unless the track zigzags steadily up or down. With the track within 50 m of it, it becomes one point, at its middle and its median height, both going by the time that was spent. That height is never above or below all those on the way in and out.
- A move of over 50 m that takes no time, or goes back in time, is a leap. A move to or from a point with no time never is.
- A run isn't short if any of its times is over 2 minutes from its first, either way, so a clock that's set back costs no real walking. Nor is a run that begins or ends with a point that has no time.
- The leap warning gives the times of the points before and after the first leap, in UTC. A time with no zone is taken to be UTC.
- Heights are smoothed over about 100 m, after spikes are removed. A point is no spike if it's out by less than its distance from its neighbors, or unless the track near it jumps over 15 m, and half of what it's out by, at more than 45°. Smoothing takes a few meters off a sharp summit, and "the end heights" are the filtered ones.
- A dip below the threshold at either end of a hike belongs to the climb or descent beside it, if that still reaches the threshold.
- All of a file's tracks and segments are joined in order, by straight lines. Points with no height are left out, with a warning. A height outside -500 to 9000 m is an error.
- A card's title is its track's name, or else the name in the GPX metadata, or else the file's name. Titles and names that are too long for the card end in an ellipsis.
- Two tracks whose cards would have the same name are refused. A card from an earlier run is replaced.
- Slopes above 50% are timed as a zigzag at 50%.
- The turnaround's distance is rounded down to 0.1 km. If the whole hike fits in the half day, the mark is at its end.
- A hike that ends within 100 m of its start is a round trip. If walking all of it, and then straight from its end to its start, fits in the half day, the card says so, and the mark still shows how far one can go and retrace.
- A landmark gets a label each time that it's passed, if the route has been 200 m away in between. One that's given twice, with the same kind and name within 100 m, is labeled once.
- The exaggeration doesn't depend on the hikes, so cards from separate runs match unless `--exaggeration` differs. A steep hike is drawn narrower, and not flatter. All cards are equally wide, and as tall as they need to be.
