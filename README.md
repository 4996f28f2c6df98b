# Hiking profiles for guests

`hike-cards` turns recorded walks into elevation profile cards, one SVG for each hike. It removes a receiver's glitches and wandering during rests, filters height jitter and splits the route into climbs and descents. A card is shaded by steepness, labels springs, bridges and passes with the times out and back, and marks where to turn around for a half day, at a landmark if one is near. A walk there and back shows only its way out, and a loop shows the quicker way home. The same facts are printed as text.

## Running it

    stet release -o out/hike-cards
    out/hike-cards examples/*.gpx --landmarks examples/landmarks.csv --out tmp/cards

That saves chaukhi-pass.svg (one way), river-loop.svg (a loop) and waterfall.svg (there and back) in tmp/cards. The examples are made up, so don't walk by them. Each has one stray point, which gets a warning.

| Option | Default | Meaning |
|-|-|-|
| `-o`, `--out FOLDER` | required | Where to save the cards, which are named after the GPX files |
| `--landmarks CSV` | none | Landmarks for all the hikes |
| `--half-day TIME` | `4h` | The time to walk out and back, such as `3h30m` |
| `--noise METERS` | `10` | The smallest climb or descent that counts |
| `--exaggeration N` | `3` | How much every card stretches heights, from 1 to 20 |
| `--as-recorded` | off | Shows all of a walk that's there and back, as a loop |

**Tracks** are GPX files in UTF-8, with heights. Times are optional, and help to find rests and glitches.

**Landmarks** come from a CSV file with the columns `kind`, `name`, `lat` and `lon` (decimal degrees), and from each track's own waypoints. The kind is spring, bridge or pass, or in Georgian წყარო, ხიდი or უღელტეხილი. A waypoint counts if its type, symbol or name has one of those words. The plurals springs, bridges, passes, წყაროები, ხიდები and უღელტეხილები count too, but only if no singular gives the landmark a kind, so "Path passes the bridge" is a bridge. A landmark goes on each card whose route comes within about 100 m of it, and any that are left out are named in a warning.

In the list, `lat` and `lon` may have a decimal comma in place of the point, as in `42,6`, which needs quotes if commas also separate the cells. In GPX they may not. A row whose cells are all empty or spaces is skipped, even above the header, but counts in the line numbers of errors.

**Times** come from Tobler's hiking function at 4 km/h on the flat, and are rounded up to 5 minutes. They don't include rests.

**Tight switchbacks** come out short, even with no rest: 2.0 km in legs of 25 m can show as about 1.3 km. Very tight ones may pass for rests, and lose some of their climb too.

The exit code is 1 for a bad input file, in which case no card is changed, 2 for a bad command line, and 3 if the output couldn't be written.

## Where to turn around

The *furthest turn* is the last point whose times out and back fit in the half day. Where the advice is to turn around, it moves back from there to the nearest landmark within 500 m along the route, and names it. With `--half-day 3h30m`, the first example gets:

    Half day (3 h 30): turn around at Stone slab (bridge), 5.4 km, 1 h 55 out, 1 h 30 back.

- The name, kind, distance and times are those of the landmark's own line, without a loop's time on. The card's heading says the same, and ends a name that's too long in an ellipsis. The "Half-day turnaround" mark moves there too, and the landmark keeps its label.
- A landmark past the furthest turn never counts, however near it is, since a guest would be home late from it. Nor does one in the route's first 500 m, or at exactly 500 m.
- Of landmarks that are tied, the one that's printed first is taken.
- One that's passed twice is judged at each passing. A passing counts only if it's at most 20 m farther from the landmark, along the ground, than the nearest passing on the card. The others keep their lines and labels.
- If none counts, the turnaround is the furthest turn, and the advice gives its distance, rounded down.

The limit is that a landmark beside the path may still be out of reach. The times are to where the route passes it, which can be 100 m away, and across a river or below a cliff.

## Round trips

A recording whose first and last points, strays aside, are within 100 m is a *round trip*, wherever it rests. It's either there and back, or a loop.

### There and back

Once strays and rests are removed, the *far point* is the point that's farthest from the start, straight along the ground (the first, if tied). The walk turns there, unless its path curls back toward home, so that it passes the far point twice, to within 25 m. It then turns at the tip of the curl, which is the place in between where the 200 m before and the 200 m after match best.

The turn splits the way out from the way home. The trip is *there and back* if:

- the far point is over 200 m from the start;
- every place on either way is within both 100 m along the ground and 30 m in filtered height of some place on the other; and
- the way home passes no landmark that the way out doesn't.

It then gets the card and the text of a one-way hike that ends at the turn, and a warning that says "there and back". The warnings about strays, leaps and breaks still cover the whole recording, and the exit code doesn't change. `--as-recorded` turns this off for the run.

The rule has limits:

- A narrow loop can pass for there and back, and then its far side isn't shown, with any small climb on it. Use `--as-recorded` for that hike.
- A curl of any length counts, but only if its tip is over 15 m from the far point, and from the path that leads there, adding any difference in height to that. Otherwise the way out ends at the far point, so it can lack the curl or hold it both ways. A side trip from the far point passes for a curl.
- A walk with a side trip of over 100 m on just one way gets a loop's card.
- Places are judged at the profile's spacing, which is 10 m on a way of up to 200 km. So the tip of a sharp spur can be about 5 m further off than the rule allows.
- A landmark at the very edge of reach, 100 to 105 m off the path, can be found along the whole recording and not along the way out. The walk is then a loop, so that the landmark isn't lost.
- A glitch that stays can make the walk a loop, or pass for its far point. It gets the warning about leaps.

### Loops

Every other round trip is a *loop*. "Out" is still the time from the start, and "back" is the time to retrace it. The time *on* is the time to walk on to the end and straight across the gap to the start, summed and then rounded up to 5 minutes.

    B (bridge) at 5.0 km: 1 h 35 out, 1 h 45 back, 10 min on
    Round trip: 1 h 45, or 1 h 55 in reverse
    Quicker to walk on from 2.1 km

Both "Round trip" times include the gap, walked in that direction. "Quicker to walk on" is the first point where, before rounding, walking on takes no longer than going back. The card labels it with an arrow. A loop that ends far below its start may have no such point, and then has no line or label.

If the first "Round trip" time fits the half day, there's time for the whole round trip, and the half-day mark is a flag at the finish, with that time. Otherwise the advice and the mark are as for a one-way hike.

## Rests

A *rest* is 5 minutes, or 150 m of track, within about 30 m of one place, unless the track zigzags steadily up or down. Ten minutes or more on level ground within 25 m of one place are a rest too, even if they're a *stroll* around it that never crosses it. Ground is level there if, jitter aside, it rises or falls by less than about 10 m.

- A rest that's spent within 5 m of one spot is a *stop*. It becomes one point, and leaves the walking around it. So on an otherwise clean recording, the ends, tops and bottoms stay within 5 m of their heights without it.
- Any other rest *wanders*. It takes in the track within 50 m of its middle, and all of that becomes one point, at its median height.

A stop is part of a rest that wanders if there's a second stop within 25 m, or the track turns back within 50 m. The bends of switchbacks don't count. Where a top, a bottom or an end's height would be lost, the track may turn back twice, though only once within 25 m.

The rule has limits:

- A rest that wanders hides any climb within 50 m of it. So does a stop that passes for one, because the path beside it twists so much.
- Wandering that turns back only once or twice beside a stop can pass for walking, if its heights are uneven. That can add 100 m or so, or a lap or two of a stroll.
- A stroll is found by its times, so it may count as walking in a track without them, or if it lasts under 10 minutes. So may one whose heights drift or jitter so much that it doesn't look level.
- Very slow walking can pass for a rest that wanders, as can a path that's folded tightly around its top. It can then lose that top, with or without a stop, and not always by the same amount.
- Points under 10 m apart are thinned out, and a stop can change which are kept. On slopes of over 50%, that can move a sharp top by more than 5 m.

## Glitches

A *leap* is a move between two points with times that nobody could make on foot: over 50 m along the ground at more than 6 m a second, or over 50 m up or down at more than 1 m a second. A run of points is *short* if its last is at most 2 minutes after its first.

Where more than 10 points in a row have the same time, the clock is *stuck*. A run that holds two or more of those points is never short, on the way or at either end. A single stray point still goes.

1. Where the track leaps away, and after a short run leaps back, the run is left out. "Back" means that the point after the run is no leap from the last point kept before it. The run's points may leap among themselves.
2. After that, a short run at the very start that ends in a leap is left out, if the track then goes on for more than 2 minutes with no leap. The same goes for the very end, in reverse.

The card and the text are what they'd be without those points, and one warning says how many stray points were left out. Any leap that remains is kept. Another warning says how many there are and when the first was, so check that card. Neither warning changes the exit code.

The rule has limits:

- A glitch that lasts over 2 minutes stays, with the warning about leaps.
- Good points between two glitches that are alike can be taken for the glitch, if they last 2 minutes or less and the first glitch is long or at the start. The leaps that remain get the warning.
- A track without times has no leaps, so its glitches stay, with no warning. If all its points have the same time, only single points are left out.
- A glitch that holds two or more points of a stuck clock stays, with the warning about leaps. While the clock is stuck, every real step of over 50 m is a leap too, so the tip of a sharp turn can go as a single stray, and a real stray stays if its neighbors are over 50 m apart. One at an end still needs over 2 minutes with no leap beside it.
- Up to 10 points in a row with one time aren't a stuck clock, so a real detour that's recorded that way can be left out as a glitch.
- An error that could have been walked in the time isn't a leap. So a slow drift stays, as does an old position that has its old time. Within a scattered glitch, such a point can pass for the way back, most easily at either end of a recording.

## Breaks

A *break* is a move of over 500 m along the ground, from one point to the next, that isn't a leap, as when the phone was off. It counts with or without times, and between a file's tracks or segments. Breaks are judged once strays and points with no height are left out, and before rests are removed.

The card takes a break for a straight, even slope, so it misses any ridge or bend on the way. One warning for the file says how many breaks there are and how long the longest is, so check that card. The exit code doesn't change.

The rule has limits:

- A gap of 500 m or less gets no warning, however long it lasted. So a summit is lost without one if the phone was off all the way there and back.
- A drawn route gets the warning if its points are over 500 m apart, even where the way really is straight.

## Other limits

None of these gets a warning, so look over each card before you hand it out.

**What's recorded**

- A drive counts as walking if its points are 50 m apart or less, since no move is then a leap. Stop the recording before you get in a car.
- A file that holds one loop twice, even with the same times, gives a loop that's twice as long.
- A route that passes its own start is shown as it was walked. Going back for something forgotten makes the way out longer, and at the crossing of a figure of eight, the times back and on are still those along the route.

**Jitter and errors**

- Jitter along the ground can lengthen a walk. With a point each second, each up to 5 m off, 9 km can show as 11 km. The turnaround's distance is then too long as well, so a guest who measures it out can be late.
- Jitter in height can add up to climbs, most of all where points are far apart. A flat 10 km, with a point every 50 m and heights up to 10 m out, can get 180 m of ascent.
- A long rest with poor reception can stray too far to be found. An hour with errors of about 20 m each way can add kilometers, and false climbs.
- A glitch that isn't a leap stays. Three heights in a row that are 45 m out can add a climb of over 30 m.
- In a track without times, even an impossible cliff stays. If its first heights are 0, the card climbs from sea level, and the times and the advice are wrong too.

**Climbs and shading**

- Smoothing can hide a short climb, even one of three times the threshold, such as 30 m in 60 m partway down a steep descent.
- A climb or a descent takes in the flat on both sides. So 300 m up in 1 km, between long level stretches, is one long climb, and only the profile shows where it's steep.
- Shading goes by the mean slope of each band, so a short, steep pitch can be shaded two grades too gently.

**Landmarks**

- Any word of a waypoint's name can give it a kind. "Dry gully, floods in spring" and "Spring Creek bridge" are springs, and "Dogs, do not pass" is a pass, which the advice may name.
- If `--landmarks` is given twice, only the last list is read, and no warning names those in the first.

## What's proved

These rules are about the recording. They go by each move's length along the ground, and measuring that is only tested.

- A move is a leap just when the rule under "Glitches" says so.
- A recording with no leap loses no point as a stray. One with leaps loses only the runs that the two steps under "Glitches" describe, and never all of its points. The others go on to have their rests removed, unchanged and in order.
- No run that's left out, by either step, holds two or more points of a stuck clock.
- Wherever the track leaps away and after a short run leaps back, a run is left out. It's only tested which run goes if the track leaps back more than once, and that a stray run at the very start or end always goes.
- If any leap remains in the points that a card is made from, a warning is given.
- The warning about breaks is given just when those points have a break.
- If the first and last of those points are within 100 m, any card that they get is of a loop or of a walk there and back, wherever it rests.
- Where a cleaned track is nowhere steeper than 45°, the spike filter changes none of its heights.

The rules below hold for the cleaned route and its filtered heights, with the threshold and the half day that were asked for. Cleaning the route, filtering its heights and the formula for the time that a slope takes are only tested. So smoothing can still hide a short climb, and jitter can lengthen a route.

- Ascent minus descent equals the difference between the end heights, in whole meters.
- Every climb gains at least the noise threshold, and every descent loses at least that. No rise that large is hidden in a descent or a level stretch, and no such fall in a climb or a level stretch.
- Only a hike's first or last stretch is ever called level. The totals hold every climb and descent in full. However many bumps there are, together they add at most twice the threshold to each total.
- The estimated walk to the turnaround point and back fits in the half day, both before and after the times are rounded. That holds for the furthest turn too, and by the rounded times, no point past it fits.
- The turnaround moves just as "Where to turn around" describes, given where the landmarks were found along the route, and never by over 500 m. Finding them is only tested. It never moves to a passing that's over 20 m farther from its landmark than another is. Measuring that is only tested, and it isn't proved that there's time to leave the path for the landmark itself.
- The advice to turn around and the turnaround mark both give the turnaround point's times, even if the name is cut short. The name, kind and distance in the advice are only tested.
- The advice says "the whole round trip" just when the hike is a loop whose rounded round trip fits the half day. Otherwise it says "the whole way and back" just when the rounded times to the end and back do. Either way, a guest who follows it is home within the half day, by the estimate.
- The half-day mark is at the finish if there's time for the round trip, and otherwise at the turnaround point.
- A loop's times on and its two round trips are the sums that "Loops" describes, rounded up to 5 minutes. Measuring the gap is only tested.
- From "Quicker to walk on" onward, walking on takes no longer than going back, and before that point it takes longer. Rounding can make the two times equal, but never reverses them.
- A card stops at the turn, with a warning, just when the walk is there and back, that loses no landmark, and the run isn't `--as-recorded`. The two ways are compared about every 10 m. Finding the far point and the turn, and passing the option and the landmarks to this rule, are only tested.
- Every card that a run saves stretches its heights by that run's exaggeration, which is the one that its legend is given. Writing the profile and the legend into the SVG, and drawing the axes, are only tested.
- The boxes that are laid out for labels never overlap. That each landmark gets one, and is drawn in it, is only tested.

## What's only tested

- Reading GPX and CSV, removing rests, and filtering heights. Rests are tried on the flat, on slopes, on summits and in a gorge, midway and at either end. Drawn walks with a stop beside a top, a bottom or an end are compared with the same walks without it, and strolls are drawn at many sizes and paces. A short rest with heavy jitter is sometimes missed, and one that wanders among tight switchbacks shortens them (see NOTES.md). The recordings in the tests are all synthetic.
- That strays get their warning, and what the warnings about strays, leaps, breaks and there and back say. Drawn walks with a short glitch have to give the card of the same file without it.
- That a landmark list is the same with decimal commas or empty rows as without, and that a plural never changes a kind.
- The formula for the time that a slope takes, and finding the landmarks along a route.
- That the SVG and the printed text show what was worked out, including the heading's totals, end heights and advice, the cutting of a long name, the icons, a loop's lines and labels, the drawn angle of a slope and the shading.

Whether text fits its label or the heading is only estimated, since the viewer picks the font. A million fixes take about a second and 150 MB. Comparing the two ways of a very long round trip can add a second.
