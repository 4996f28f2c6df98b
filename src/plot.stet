// Draws the profile and its axes. Coordinates are pixels from the card's top left corner.
import markup
import ./profile { Profile }
import ./scale { Exaggeration, Scale }
import ./sections { Height }
import ./steepness { Band }

pub const left = 96.0

// The room below the lowest point, so that its shading shows, and above the highest.
const ground = 30.0
const headroom = 24.0

// Enough for some height marks, even if the hike is flat.
const min_height = 120.0

pub type Plot {
  route: read Profile,
  scale: Scale,
  lowest: Height,
  pub readonly top: F64,
  pub readonly bottom: F64,
}

pub fn Plot.new(route: Profile, exaggeration: Exaggeration, top: F64) -> Plot {
  claim result.scale.exaggeration == exaggeration

  lowest = route.lowest()
  relief = route.highest() - lowest
  fitted = Scale.fit(route.length(), relief, exaggeration)
  height = max(headroom + pixels(fitted.up(relief)) + ground, min_height)
  Plot { route, scale: fitted, lowest, top, bottom: top + height.ceil() }
}

fn pixels(hundredths: Int) -> F64 { F64(hundredths) / 100.0 }

// A coordinate as it's written in the SVG.
pub fn px(coordinate: F64) -> Text { coordinate.to_fixed(2).trim_suffix(".00") }

pub fn Plot.x(self, point: Size) -> F64 {
  claim identical(result, left + F64(@scale.across(point * @route.step)) / 100.0)

  @x_of(point * @route.step)
}

pub fn Plot.y(self, point: Size) -> F64 {
  // A point is drawn as far up as it would be drawn along at `exaggeration` times its height.
  spec stretched = (@route.heights[point] - @lowest) * @scale.exaggeration
  claim identical(result, @bottom - ground - F64(@scale.across(stretched)) / 100.0)

  @y_of(@route.heights[point])
}

pub fn Plot.right(self) -> F64 { @x(@route.last()) }

fn Plot.x_of(self, distance: Size) -> F64 { left + pixels(@scale.across(distance)) }

fn Plot.y_of(self, height: Int) -> F64 { @bottom - ground - pixels(@scale.up(height - @lowest)) }

// The y of the highest ground between two values of x, including the points just outside them.
pub fn Plot.skyline(self, from: F64, to: F64) -> F64 {
  first = @point_at(from).floor().to_int_clamped(0, @route.last())
  last = @point_at(to).ceil().to_int_clamped(first, @route.last())
  @y_of(@route.heights[first..=last].max() else panic("there's at least one point"))
}

fn Plot.point_at(self, x: F64) -> F64 { (x - left) / (@right() - left) * F64(@route.last()) }

pub fn Plot.draw(self) -> Html {
  shading = steepness.bands(@route).map(band => @shade(band))
  """
    {@height_axis()}{shading}<polyline class="ridge" points="{@outline(0, @route.last())}"/>
    {@distance_axis()}
    """
}

fn Plot.outline(self, first: Size, last: Size) -> Text {
  List.filled_by(last - first + 1, at => "{px(@x(first + at))},{px(@y(first + at))}").join(" ")
}

// The stroke hides the seam between two bands.
fn Plot.shade(self, band: Band) -> Html {
  base = "{px(@x(band.last))},{px(@bottom)} {px(@x(band.first))},{px(@bottom)}"
  color = band.grade.color
  """
    <polygon fill="{color}" stroke="{color}" stroke-width="0.6" points="{@outline(band.first, band.last)} {base}"/>

    """
}

fn Plot.height_axis(self) -> List<Html> {
  step = @scale.height_marks()
  var marks = List<Html>(), height = @lowest.floor_div(step) * step
  while @y_of(height) >= @top {
    y = @y_of(height)
    if y <= @bottom {
      marks.push("""
        <path class="grid" d="M{px(left - 6.0)} {px(y)}H{px(@right())}"/>
        <text class="axis" x="{px(left - 14.0)}" y="{px(y + 4.0)}" text-anchor="end">{height / 100} m</text>

        """)
    }

    height += step
  }

  marks
}

fn Plot.distance_axis(self) -> List<Html> {
  step = @scale.distance_marks()
  var marks: List<Html> = ["<path class='tick' d='M{px(left)} {px(@bottom)}H{px(@right())}'/>\n"]
  for distance in 0..=@route.length() by step {
    x = px(@x_of(distance))
    text = if step < 50_000 { "{distance / 100} m" } else { "{F64(distance) / 100_000.0} km" }
    marks.push("""
      <path class="tick" d="M{x} {px(@bottom)}v6"/>
      <text class="axis" x="{x}" y="{px(@bottom + 21.0)}" text-anchor="middle">{text}</text>

      """)
  }

  marks
}
