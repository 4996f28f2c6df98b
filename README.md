# Hiking profiles for guests

`hike-cards` turns recorded walks into elevation profile cards, one SVG for each hike. It removes wandering during rests, filters height jitter and splits the route into climbs and descents. A card is shaded by steepness, labels springs, bridges and passes with the times out and back, and marks where to turn around for a half day. The same facts are printed as text.

## Running it

    stet release -o out/hike-cards
    out/hike-cards examples/*.gpx --landmarks examples/landmarks.csv --out tmp/cards

That saves chaukhi-pass.svg and river-loop.svg in tmp/cards. The examples are made up, so don't walk by them.

| Option | Default | Meaning |
|-|-|-|
| `-o`, `--out FOLDER` | required | Where to save the cards, which are named after the GPX files |
| `--landmarks CSV` | none | Landmarks for all the hikes |
| `--half-day TIME` | `4h` | The time to walk out and back, such as `3h30m` |
| `--noise METERS` | `10` | The smallest climb or descent that counts |
| `--exaggeration N` | `3` | How much every card stretches heights, from 1 to 20 |

**Tracks** are GPX files in UTF-8, with heights. Times are optional, and help to find rests.

**Landmarks** come from a CSV file with the columns `kind`, `name`, `lat` and `lon` (decimal degrees), and from each track's own waypoints. The kind is spring, bridge or pass, or in Georgian წყარო, ხიდი or უღელტეხილი. A waypoint counts if its type, symbol or name has one of those words. A landmark goes on each card whose route comes within about 100 m of it, and any that are left out are named in a warning.

**Times** come from Tobler's hiking function at 4 km/h on the flat, and are rounded up to 5 minutes. They don't include rests.

The exit code is 1 for a bad input file, in which case no card is changed, 2 for a bad command line, and 3 if the output couldn't be written.

## What's proved

These hold for the filtered heights.

- Ascent minus descent equals the difference between the end heights, in whole meters.
- Every climb gains at least the noise threshold, and every descent loses at least that. No rise that large is hidden in a descent or a level stretch, and no such fall in a climb or a level stretch.
- The estimated walk to the turnaround point and back fits in the half day, both before and after the times are rounded. By the rounded times, no further point does.
- All the cards of a run are asked for with one exaggeration, and a card's scale draws a height as long as it draws that many times the distance.
- The boxes that are laid out for labels never overlap.

## What's only tested

- Reading GPX and CSV, removing rests and stray fixes, and filtering heights. The recordings in the tests are all synthetic.
- That a hike is only level at its start or end, so that bumps along the way add nothing to the totals.
- The formula for the time that a slope takes, and finding the landmarks along a route.
- That the SVG and the printed text show what was worked out, including the drawn angle of a slope and the shading.

Whether text fits its label is only estimated, since the viewer picks the font. A million fixes take about a second and 150 MB.
