// Divides a profile into bands by how steep it is.
import ./profile { Profile }

// Steepness is judged over about 100 m, or over a 150th of a longer route, since narrower bands
// would only look like stripes.
const block_centimeters = 10_000
const max_blocks = 150

// The colors get darker as well as redder, so that they also work in gray.
pub table Grade | title: Str     | color: Str {
  gentle        | "under 8%"     | "#d5e3b5"
  moderate      | "8–15%"        | "#efcb6e"
  steep         | "15–25%"       | "#e08a45"
  very_steep    | "25% and over" | "#a83e32"
}

table grade_of(percent: Size) -> Grade {
  0..=7   => :gentle
  8..=14  => :moderate
  15..=24 => :steep
  else    => :very_steep
}

// `first` and `last` are points of the profile.
pub data Band { first: Size, last: Size, grade: Grade }

pub fn bands(route: Profile) -> List<Band> {
  blocks = (route.length() / block_centimeters).clamp(1, min(max_blocks, route.last()))
  var found = List<Band>()
  for block in 0..blocks {
    first = block * route.last() / blocks
    last = (block + 1) * route.last() / blocks
    grade = grade_between(route, first, last)
    if edit found.last() is some(band) and band.grade == grade {
      band.last = last
    } else {
      found.push(Band { first, last, grade })
    }
  }

  found
}

// Up and down both count, or a sharp summit would pass for flat.
fn grade_between(route: Profile, first: Size, last: Size) -> Grade {
  var change = 0
  for at in first..last { change += (route.heights[at + 1] - route.heights[at]).abs() }
  grade_of(change * 100 / ((last - first) * route.step))
}
