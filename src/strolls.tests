import random
import ./walks { Walk }

test "ten minutes on the level within 25 m of one place are a rest" (seed: u64) {
  var rng = random.new(seed)
  (radius, speed) = (10.0 + F64(rng.below(16)), 0.3 + 1.2 * rng.float())
  (interval, jitter) = ([2, 5, 10, 30][rng.below(4)], [0.0, 3.0][rng.below(2)])
  (pause_from, pause) = (rng.below(600), [0, 60, 180][rng.below(3)])

  // Laps of a circle or an oval beside the path, with a pause on the way.
  flatness = [1.0, 0.6][rng.below(2)]
  drifts = List.filled_by((600 + rng.below(2) * rng.below(1200)) / interval + 1, at => {
    second = at * interval
    angle = speed * F64(second - (second - pause_from).clamp(0, pause)) / radius
    up = jitter * (2.0 * rng.float() - 1.0)
    (flatness * radius * angle.sin(), radius * (1.0 - angle.cos()), up)
  })

  rise = rng.below(2) * 30
  walk = Walk((0, 0, 2000 - rise), [2, 10, 30, 300][rng.below(4)])
    .through([(300, 0, 2000)])
    .resting(drifts, interval)
    .through([(600, 0, 2000 + rise)])

  // All that's left is the way to the stroll's middle and back.
  strolled = outline(walk.fixes())
  expect strolled.length <= 650 and (strolled.ascent, strolled.descent) == (2 * rise, 0)
}

test "ten minutes of climbing within 25 m of one place are still walking" {
  // Switchbacks with legs of 40 m, and a path that winds up a knoll and down again.
  zigzag = List.filled_by(17, at => (300 + at * 3 / 2, at % 2 * 40, 2000 + at * 4))
  spiral = List.filled_by(25, at => {
    (300 + [0, 0, 32, 32][at % 4], [0, 32, 32, 0][at % 4], 2000 + 2 * min(at, 24 - at))
  })

  fixes = Walk((0, 0, 2000), 20).through(each(zigzag, spiral)).fixes()
  expect clean(fixes) == fixes
}
