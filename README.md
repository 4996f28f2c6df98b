# Hiking profiles for guests

`hike-cards` is for the host of a mountain guesthouse who wants guests to know what they're in for. You record each local walk with a phone, and it makes a card that you can print.

A card is an SVG picture of the walk's ups and downs, shaded by steepness. It labels springs, bridges and passes with the walking times out and back, and marks where to turn around to be home in half a day. The program first cleans the recording, so that a receiver's glitches and your wandering at lunch don't count as walking.

## Making cards

Build the program once, and then try it on the examples:

    stet release -o out/hike-cards
    out/hike-cards examples/*.gpx --landmarks examples/landmarks.csv --out tmp/cards

That saves chaukhi-pass.svg, river-loop.svg and waterfall.svg in tmp/cards, and you can open them in a browser. It also prints four warnings, and then the facts of each hike:

```
hike-cards: examples/chaukhi-pass.gpx: left out 1 stray point
hike-cards: examples/river-loop.gpx: left out 1 stray point
hike-cards: examples/waterfall.gpx: left out 1 stray point
hike-cards: examples/waterfall.gpx: the walk is there and back, so its card shows only the way out
Juta to Chaukhi Pass
  9.0 km, from 2150 m to 3187 m, with 1212 m of ascent and 175 m of descent
  climb    +272 m  0.0 km to 2.6 km
  descent   -34 m  2.6 km to 3.1 km
  climb    +940 m  3.1 km to 8.3 km
  descent  -141 m  8.3 km to 9.0 km
  Shepherds' spring (spring) at 1.7 km: 45 min out, 35 min back
  Log bridge (bridge) at 3.1 km: 1 h 10 out, 55 min back
  Lake spring (spring) at 4.9 km: 1 h 45 out, 1 h 25 back
  Stone slab (bridge) at 5.4 km: 1 h 55 out, 1 h 30 back
  Chaukhi Pass (pass) at 8.3 km: 3 h 50 out, 2 h 50 back
  End at 9.0 km: 4 h 05 out, 3 h 15 back
  Half day (4 h): turn around at 6.1 km, 2 h 15 out, 1 h 45 back.

River meadows loop · მდინარის ბილიკი
  6.4 km, from 2150 m to 2150 m, with 185 m of ascent and 185 m of descent
  descent   -78 m  0.0 km to 1.9 km
  climb    +166 m  1.9 km to 4.2 km
  descent   -54 m  4.2 km to 5.0 km
  climb     +19 m  5.0 km to 5.6 km
  descent   -53 m  5.6 km to 6.4 km
  მჟავე წყარო (spring) at 1.3 km: 20 min out, 25 min back, 1 h 30 on
  ძველი ხიდი (bridge) at 2.3 km: 35 min out, 40 min back, 1 h 15 on
  Sheep saddle (pass) at 4.2 km: 1 h 15 out, 1 h 10 back, 35 min on
  Round trip: 1 h 45, or 1 h 50 in reverse
  Quicker to walk on from 3.2 km
  Half day (4 h): there's time for the whole round trip.

To the waterfall · ჩანჩქერი
  3.6 km, from 2150 m to 2495 m, with 345 m of ascent and 0 m of descent
  climb    +345 m  0.0 km to 3.6 km
  Birch spring (spring) at 1.0 km: 20 min out, 15 min back
  Plank bridge (bridge) at 2.4 km: 55 min out, 40 min back
  End at 3.6 km: 1 h 20 out, 55 min back
  Half day (4 h): there's time for the whole way and back.
```

The first hike goes one way, the second is a loop, and the third was recorded there and back. They're made up, so don't walk by them.

For your own hikes, export each recording as a GPX file in UTF-8, with heights. Times are optional, but they help to find rests and glitches. You can mark landmarks as waypoints while you walk, or list them in a CSV file, with their positions in decimal degrees:

    kind,name,lat,lon
    bridge,Log bridge,42.56010,44.76606

| Option | Default | Meaning |
|-|-|-|
| `-o`, `--out FOLDER` | required | Where to save the cards, which are named after the GPX files |
| `--landmarks CSV` | none | Landmarks for all the hikes |
| `--half-day TIME` | `4h` | The time to walk out and back, such as `3h30m` |
| `--noise METERS` | `10` | The smallest climb or descent that counts, once heights are filtered |
| `--exaggeration N` | `3` | How much every card stretches heights, from 1 to 20 |
| `--as-recorded` | off | Shows all of a walk that's there and back, as a loop |

Read the warnings, and look over each card before you hand it out, since some recordings [can mislead the program](#limits). Warnings don't change the exit code. It's 1 for a bad input file, in which case no card is changed, 2 for a bad command line, and 3 if the output couldn't be written.

## What's proved, and what's only tested

The compiler proves these for every cleaned route and its filtered heights:

- Ascent minus descent equals the difference between the end heights, in whole meters.
- Every climb and descent reaches the noise threshold, and none that large is hidden. Only a first or last stretch is called level, and all the bumps together add at most twice the threshold to each total.
- A guest who follows the half-day advice is home in time, by the estimate, both before and after rounding. The turnaround follows the rules below, and advice to turn around gives the same times as its mark.
- A loop's times are the sums that are described below, and never contradict "Quicker to walk on".
- Without `--as-recorded`, a walk is cut to its way out just when it's there and back, going by places about 10 m apart. That always gets a warning, and never loses a landmark.
- All the cards of a run are scaled with the same exaggeration, and the boxes that are laid out for labels never overlap.

It also proves these of every recording:

- Only the runs that "Glitches" describes are left out as strays, and never a whole recording. Wherever the track leaps away and after a short run leaps back, a run is left out.
- A move is a leap just when the rule says so. One that remains always gets a warning, and the warning about breaks is given just when there is one.
- A round trip stays one, wherever it rests.
- The spike filter changes no height of a cleaned track that's nowhere steeper than 45°.

Everything else is only tested, and on made-up recordings. That includes:

- reading the files, measuring distances, removing rests and filtering heights;
- which run goes if a track leaps back more than once, and that a stray run at an end always goes;
- the formula for the time that a slope takes;
- finding the landmarks, the far point and the turn, and passing the landmarks and `--as-recorded` to the rule for there and back; and
- that the cards, the text and the warnings show what was worked out, such as a label for each landmark, and the place that the advice names.

A million points take about a second and 150 MB, though a very long round trip or rest can take a few seconds and twice the memory. To check a change, run `stet prove --thorough` and `stet test --thorough --scripts`. Each module's tests are beside it, and those of the whole command are in src/main.tests and src/scenes/.

## The exact rules

[NOTES.md](NOTES.md) has the finer points, such as ties and rounding.

### Times

Times come from Tobler's hiking function at 4 km/h on the flat, and don't include rests. Slopes above 50% are timed as a zigzag at 50%. The time *out* is from the start to a place, and the time *back* is to retrace that. Each is summed, and then rounded up to 5 minutes.

### Landmarks

A landmark's kind is spring, bridge or pass, or in Georgian წყარო, ხიდი or უღელტეხილი. A waypoint counts if its type, symbol or name has one of those words. The plurals springs, bridges, passes, წყაროები, ხიდები and უღელტეხილები count too, but only if there's no singular, so "Path passes the bridge" is a bridge. A landmark goes on each card whose route comes within about 100 m of it, and any that are left out are named in a warning.

In the list, `lat` and `lon` may have a decimal comma in place of the point, as in `42,6`, which needs quotes if commas also separate the cells. In GPX they may not. A row whose cells are all empty or spaces is skipped, even above the header, but counts in the line numbers of errors.

### Where to turn around

The *furthest turn* is the last point whose times out and back fit in the half day. If that's the end, there's time for the whole way and back, and if it's the start, there's no time to set out. Otherwise the advice is to turn around. The turnaround then moves back to the nearest landmark within 500 m along the route, and names it. With `--half-day 3h30m`, the first example gets:

    Half day (3 h 30): turn around at Stone slab (bridge), 5.4 km, 1 h 55 out, 1 h 30 back.

- The name, kind, distance and times are those of the landmark's own line, without a loop's time on. The card's heading says the same, and ends a name that's too long in an ellipsis. The "Half-day turnaround" mark moves there too, and the landmark keeps its label.
- A landmark past the furthest turn never counts, however near it is, since a guest would be home late from it. Nor does one in the route's first 500 m, or at exactly 500 m.
- Of landmarks that are tied, the one that's printed first is taken.
- One that's passed twice is judged at each passing. A passing counts only if it's at most 20 m farther from the landmark, along the ground, than the nearest passing on the card. The others keep their lines and labels.
- If none counts, the turnaround is the furthest turn, and the advice gives its distance, rounded down.

### Round trips

A recording whose first and last points, strays aside, are within 100 m is a *round trip*, wherever it rests. It's either there and back, or a loop.

Once strays and rests are removed, the *far point* is the point that's farthest from the start, straight along the ground (the first, if tied). The walk turns there, unless its path curls back toward home, so that it passes the far point twice, to within 25 m. It then turns at the tip of the curl, which is the place in between where the 200 m before and the 200 m after match best.

The turn splits the way out from the way home. The trip is *there and back* if:

- the far point is over 200 m from the start;
- every place on either way is within both 100 m along the ground and 30 m in filtered height of some place on the other; and
- the way home passes no landmark that the way out doesn't.

It then gets the card and the text of a one-way hike that ends at the turn, with a warning. The warnings about strays, leaps and breaks still cover the whole recording. `--as-recorded` turns this off for the run.

Every other round trip is a *loop*. Its landmarks also have a time *on*, which is to walk on to the end and across the gap to the start, as one straight slope. Both "Round trip" times include that gap, walked in that direction. "Quicker to walk on" is the first point where, before rounding, walking on takes no longer than going back. The card labels it with an arrow. A loop that ends far below its start may have no such point, and then has no line or label.

If the first "Round trip" time fits the half day, there's time for the whole round trip, and the half-day mark is a flag at the finish, with that time. Otherwise the advice and the mark are as for a one-way hike.

### Rests

A *rest* is 5 minutes, or 150 m of track, within about 30 m of one place, unless the track zigzags steadily up or down. Ten minutes or more on level ground within 25 m of one place are a rest too, even if they're a *stroll* around it that never crosses it. Ground is level there if, jitter aside, it rises or falls by less than about 10 m.

- A rest that's spent within 5 m of one spot is a *stop*. It becomes one point, and leaves the walking around it. So on an otherwise clean recording, the ends, tops and bottoms stay within 5 m of their heights without it.
- Any other rest *wanders*. It takes in the track within 50 m of its middle, and all of that becomes one point, at its median height.

A stop is part of a rest that wanders if there's a second stop within 25 m, or the track turns back within 50 m. The bends of switchbacks don't count. Where a top, a bottom or an end's height would be lost, the track may turn back twice, though only once within 25 m.

### Glitches

A *leap* is a move between two points with times that nobody could make on foot: over 50 m along the ground at more than 6 m a second, or over 50 m up or down at more than 1 m a second. A run of points is *short* if its last is at most 2 minutes after its first.

The clock is *stuck* wherever more than 10 points in a row have the same time, and throughout a recording whose times are all the same. A run that holds two or more of those points is never short, on the way or at either end.

1. Where the track leaps away, and after a short run leaps back, the run is left out. "Back" means that the point after the run is no leap from the last point kept before it. The run's points may leap among themselves.
2. After that, a short run at the very start that ends in a leap is left out, if the track then goes on for more than 2 minutes with no leap. The same goes for the very end, in reverse.

The card and the text are what they'd be without those *stray* points, and one warning says how many were left out. Any leap that remains is kept, and another warning says how many there are and when the first was.

### Breaks

A *break* is a move of over 500 m along the ground, from one point to the next, that isn't a leap, as when the phone was off. It counts with or without times, and between a file's tracks or segments. Breaks are judged once strays and points with no height are left out, and before rests are removed.

The card takes a break for a straight, even slope, so it misses any ridge or bend on the way. One warning for the file says how many breaks there are and how long the longest is.

## Limits

These get no warning, unless one is mentioned.

**What's recorded**

- A drive counts as walking if its points are 50 m apart or less, since no move is then a leap. Stop the recording before you get in a car.
- A file that holds one loop twice, even with the same times, gives a loop that's twice as long.
- A route that passes its own start is shown as it was walked. Going back for something forgotten makes the way out longer, and at the crossing of a figure of eight, the times back and on are still those along the route.
- A gap of 500 m or less is no break, however long it lasted. So a summit is lost if the phone was off all the way there and back.
- A drawn route gets the warning about breaks if its points are over 500 m apart, even where the way really is straight.

**Jitter**

- Jitter along the ground can lengthen a walk. With a point each second, each up to 5 m off, 9 km can show as 11 km. The turnaround's distance is then too long as well, so a guest who measures it out can be late.
- Jitter in height can add up to climbs, most of all where points are far apart. A flat 10 km, with a point every 50 m and heights up to 10 m out, can get 180 m of ascent.

**Glitches that stay**

- An error that could have been walked in the time isn't a leap. So a slow drift stays, as does an old position with its old time, and three heights in a row that are 45 m out can add a climb of over 30 m. Within a scattered glitch, such a point can pass for the way back, most easily at either end of a recording.
- A track without times has no leaps, so even an impossible cliff stays. If its first heights are 0, the card climbs from sea level, and the times and the advice are wrong too.
- A glitch that isn't short stays, with the warning about leaps. So does a single stray whose neighbors have one time and are over 50 m apart. Either can make a walk there and back a loop, or pass for its far point.

**Walking that's taken for a glitch**

These get the warning about strays.

- Good points between two glitches that are alike can go, if they last 2 minutes or less and the first glitch is long or at the start.
- While the clock is stuck, every real step of over 50 m is a leap, so the tip of a sharp turn can go.
- A real detour of up to 10 points with one time can go. So can a whole round trip whose clock flickers between two times, and 40,000 leaps in such a file take over 5 seconds.

**Rests that count as walking**

- A rest of under 10 minutes that wanders 20 m each way, with heights 15 m out, is missed about one time in 20. It adds up to about 200 m and a false bump. Without times, any rest is missed until it has wandered 150 m.
- A long rest with poor reception can stray too far to be found. An hour with errors of about 20 m each way can add kilometers, and false climbs.
- Beside a stop, a small top matters more than a little length. So wandering that turns back only once or twice there can pass for walking, if its heights are uneven, and so can a lap or two of a stroll. Of 300 made-up rests that sit and then wander, 27 add between 33 and 160 m.
- A stroll is found by its times, so it may count as walking in a track without them, or if it lasts under 10 minutes. So may one whose heights drift or jitter so much that it doesn't look level.

**Walking that's lost**

- A rest that wanders hides any climb within 50 m of it. So does a stop that passes for one, because the path beside it twists so much.
- Very slow walking can pass for a rest that wanders, as can a path that's folded tightly around its top. It can then lose that top, with or without a stop, and not always by the same amount.
- Points under 10 m apart are thinned out, and a stop can change which are kept. On slopes of over 50%, that can move a sharp top by more than 5 m.
- Tight switchbacks come out short, even with no rest: 2.0 km in legs of 25 m can show as about 1.3 km. A rest that wanders among ones that are 10 m apart takes 400 m off the length, though not off the climb. Ones that are 4 m apart, with 5 m of jitter, may pass for rests, and lose half their length and, at an end of the hike, much of their climb.

**There and back**

- A narrow loop can pass for there and back, and then its far side isn't shown, with any small climb on it. Use `--as-recorded` for that hike.
- A curl of any length counts, but only if its tip is over 15 m from the far point, and from the path that leads there, adding any difference in height to that. Otherwise the way out ends at the far point, so it can lack the curl or hold it both ways. A side trip from the far point passes for a curl.
- A walk with a side trip of over 100 m on just one way gets a loop's card.
- Places are judged at the profile's spacing, which is 10 m on a way of up to 200 km. So the tip of a sharp spur can be about 5 m further off than the rule allows.
- A landmark at the very edge of reach, 100 to 105 m off the path, can be found along the whole recording and not along the way out. The walk is then a loop, so that the landmark isn't lost.

**Climbs and shading**

- Smoothing can hide a short climb, even one of three times the threshold, such as 30 m in 60 m partway down a steep descent.
- A climb or a descent takes in the flat on both sides. So 300 m up in 1 km, between long level stretches, is one long climb, and only the profile shows where it's steep.
- Shading goes by the mean slope of each band, so a short, steep pitch can be shaded two grades too gently.

**Landmarks and labels**

- A landmark beside the path may still be out of reach. The times are to where the route passes it, which can be 100 m away, and across a river or below a cliff.
- Any word of a waypoint's name can give it a kind. "Dry gully, floods in spring" and "Spring Creek bridge" are springs, and "Dogs, do not pass" is a pass, which the advice may name.
- If `--landmarks` is given twice, only the last list is read.
- Whether text fits its label or the heading is only estimated, since the viewer picks the font.
