# Notes

## Open questions
- **Should "back" ask for a walking pace?** As it's defined, rule 7 can fail at either end of a recording. If the last two points are 900 m and 300 m off the path, 30 seconds apart, the second is no leap from the last good point. So it's "back", and stays, with only the warning about the first. The program follows the definition, since a good last point after a stray differs only in its pace.
- **How long is a half day?** The spec doesn't say. It's 4 hours of walking, with no time set aside for rests, and `--half-day` changes it.
- **What is the noise threshold?** It's 10 m, and `--noise` changes it. It applies to the filtered heights.
- **What if a hike rises less than the threshold?** Two of the spec's rules meet here: the totals have to show the rise, and it can't be a climb. Such a stretch is called level, and only its net change goes in the totals. It can only be the first or last section of a hike.
- **What are "both directions"?** The time out from the start to a landmark, and the time from there back to the start by the same path. That holds on a round trip too, so a spring 5 minutes from the finish can say "2 h 10 back". It could give the time onward instead.
- **Does the gap at the end of a round trip count?** It may be 100 m along the ground, and any height. It's timed as one straight slope before the card says that there's time for the whole round trip. So a card can show an end that's reached within the half day, and still say to turn around.
- **How should a short, noisy rest be told from tight switchbacks?** Rule 5 can fail for one. If a rest of under 10 minutes wanders 20 m each way, with heights 15 m out, it's missed about one time in 20, and adds up to about 200 m and a false bump. Without times, a rest is missed until it has wandered 150 m. Taking more for a rest would shorten real switchbacks, which already happens. A rest among switchbacks that are 10 m apart takes 400 m off the length, though not off the climb. If they're 4 m apart, with 5 m of jitter, they can pass for rests themselves, and lose half their length and, at an end of the hike, much of their climb. Real recordings would show which way to lean.
- **Which run is left out if the track leaps back more than once within 2 minutes?** The one that ends nearest to the last point kept, going by the least time on foot, or else the shortest. So a scattered glitch goes whole, and good points between two glitches stay unless the walker has turned back.
- **What if all of a file's points have the same time,** as a drawn route's may? Every step over 50 m is then a leap, and a whole round trip would be a short run. So in such a file only single points are left out, and the other leaps get their warning. If even one time differs, the rule applies as it's written, and a whole round trip can be left out as strays. Such a file is slow too: 40,000 leaps take 5 seconds, and twice as many take 20. Never calling a run short if the clock stands still in it would mend both, but changes the rule.
- **Should a long gap in a recording get a warning?** If it could have been walked in the time, it's a straight line with no warning, even 20 km between two days' tracks in one file. A warning would also go to drawn routes with few points.
- **Should the landmark list take more spellings?** A decimal comma, as in `42,6`, or a row of empty cells is refused with its line, though a spreadsheet may save either. A plural such as "springs" is no kind, in the list or in a waypoint.

## Rules that must always hold
1. Ascent minus descent equals the difference between the end heights, in whole meters.
2. A bump below the noise threshold never counts as a climb, and a real climb is never hidden.
3. A guest who turns around at the mark is back within the half day, by the times on the card. So is one who's told that there's time for the whole hike.
4. All cards share one vertical exaggeration, so the same slope looks the same on each.
5. Wandering about during a rest doesn't make a hike longer or hillier.
6. Every landmark on the way gets a label with both times, and no label covers another.
7. A short glitch never makes a hike longer, higher or slower than the same recording without those points.
8. A recording with no leap loses no point as a stray.
9. A leap is never counted as walking without a warning.

## Other rules
- A rest is 5 minutes, or 150 m of track, within about 30 m of one place, unless the track zigzags steadily up or down. With the track within 50 m of it, it becomes one point, at its middle and its median height, both going by the time that was spent. That height is never above or below all those on the way in and out.
- A move of over 50 m that takes no time, or goes back in time, is a leap. A move to or from a point with no time never is.
- A run isn't short if any of its times is over 2 minutes from its first, either way, so a clock that's set back costs no real walking. Nor is a run that begins or ends with a point that has no time.
- The leap warning gives the times of the points before and after the first leap, in UTC. A time with no zone is taken to be UTC.
- Heights are smoothed over about 100 m, after spikes are removed. A point is no spike if it's out by less than its distance from its neighbors, or unless the track near it jumps over 15 m, and half of what it's out by, at more than 45°. Smoothing takes a few meters off a sharp summit, and "the end heights" are the filtered ones.
- A dip below the threshold at either end of a hike belongs to the climb or descent beside it, if that still reaches the threshold.
- All of a file's tracks and segments are joined in order, by straight lines. Points with no height are left out, with a warning. A height outside -500 to 9000 m is an error.
- A card's title is its track's name, or else the name in the GPX metadata, or else the file's name. Titles and names that are too long for the card end in an ellipsis.
- Two tracks whose cards would have the same name are refused. A card from an earlier run is replaced.
- Slopes above 50% are timed as a zigzag at 50%.
- The turnaround's distance is rounded down to 0.1 km. If the whole hike fits in the half day, the mark is at its end.
- A hike that ends within 100 m of its start is a round trip. If walking all of it, and then straight from its end to its start, fits in the half day, the card says so, and the mark still shows how far one can go and retrace.
- A landmark gets a label each time that it's passed, if the route has been 200 m away in between. One that's given twice, with the same kind and name within 100 m, is labeled once.
- The exaggeration doesn't depend on the hikes, so cards from separate runs match unless `--exaggeration` differs. A steep hike is drawn narrower, and not flatter. All cards are equally wide, and as tall as they need to be.
