// How distances and heights on the ground become lengths on a card.

// The most room that a profile may take, in pixels.
pub const max_width = 980
pub const max_height = 480

// How many times longer a meter of height is drawn than a meter of distance.
pub type Exaggeration = Int where 1 <= it <= 20

// Heights have no scale of their own, so fitting a hike to its card can't change how steep it
// looks. Lengths on the card are in hundredths of a pixel.
pub type Scale { centimeters_per_pixel: Size, pub readonly exaggeration: Exaggeration }
  where centimeters_per_pixel > 0

// Returns the largest scale at which a hike fits. `relief` is its highest point less its lowest.
pub fn Scale.fit(length: Size, relief: Size, exaggeration: Exaggeration) -> Scale {
  require length > 0
  claim result.exaggeration == exaggeration
  claim result.across(length) <= max_width * 100 and result.up(relief) <= max_height * 100

  Scale {
    centimeters_per_pixel: max(
      length.ceil_div(max_width),
      (relief * exaggeration).ceil_div(max_height),
    ),
    exaggeration,
  }
}

pub fn Scale.across(self, centimeters: Int) -> Int {
  // Lengths stay in proportion, to within a hundredth of a pixel.
  claim (result * @centimeters_per_pixel - centimeters * 100).abs() < @centimeters_per_pixel

  centimeters * 100 / @centimeters_per_pixel
}

pub fn Scale.up(self, centimeters: Int) -> Int {
  claim result == @across(centimeters * @exaggeration)

  centimeters * @exaggeration * 100 / @centimeters_per_pixel
}

// The centimeters between marks on each axis.
pub fn Scale.distance_marks(self) -> Size { round_step(70 * @centimeters_per_pixel) }
pub fn Scale.height_marks(self) -> Size { round_step(32 * @centimeters_per_pixel / @exaggeration) }

// The first of 1 m, 2 m, 5 m, 10 m and so on that's at least this long.
fn round_step(centimeters: Size) -> Size {
  var unit = 100
  loop {
    for factor in [1, 2, 5] {
      if unit * factor >= centimeters { return unit * factor }
    }

    unit *= 10
  }
}

test "a long hike fills the width, and a steep one fills the height" {
  long = Scale.fit(980_000, 50_000, 3)
  expect (long.across(980_000), long.up(50_000)) == (98_000, 15_000)
  steep = Scale.fit(300_000, 160_000, 3)
  expect (steep.across(300_000), steep.up(160_000)) == (30_000, 48_000)
}

test "marks fall on round numbers" {
  scale = Scale.fit(980_000, 50_000, 3)
  expect (scale.distance_marks(), scale.height_marks()) == (100_000, 20_000)
}
