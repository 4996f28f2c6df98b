# Notes

## Open questions
- **How long is a half day?** The spec doesn't say. It's 4 hours of walking, with no time set aside for rests, and `--half-day` changes it.
- **What is the noise threshold?** It's 10 m, and `--noise` changes it. It applies to the filtered heights.
- **What if a hike rises less than the threshold?** Two of the spec's rules meet here: the totals have to show the rise, and it can't be a climb. Such a stretch is called level, and only its net change goes in the totals. It can only be the first or last section of a hike.
- **What are "both directions"?** The time out from the start to a landmark, and the time from there back to the start by the same path.

## Rules that must always hold
1. Ascent minus descent equals the difference between the end heights, in whole meters.
2. A bump below the noise threshold never counts as a climb, and a real climb is never hidden.
3. A guest who turns around at the mark is back within the half day, by the times on the card.
4. All cards share one vertical exaggeration, so the same slope looks the same on each.
5. Wandering about during a rest doesn't make a hike longer or hillier.
6. Every landmark on the way gets a label with both times, and no label covers another.
