// Draws the labels for a hike's landmarks, its half-day mark and where it's quicker to walk on.
import markup
import ./boxes { Request, Spot }
import ./hike { Hike }
import ./landmarks { Kind }
import ./lettering
import ./plot { Plot, px }
import ./wording

const max_name_width = 280.0
const text_indent = 32
const clearance = 20.0  // between a label and the ground

// Each picture is a path of white lines, centered on the origin.
table Icon   | color: Str | picture: Str {
  spring     | "#2273b0"  | "M0-5.5C2-2.5 3.6-.6 3.6 1.5a3.6 3.6 0 0 1-7.2 0C-3.6-.6-2-2.5 0-5.5z"
  bridge     | "#7d5634"  | "M-5.5-3h11M-5 4C-4-1.5 4-1.5 5 4M-5-3v7M5-3v7"
  pass       | "#46603f"  | "M-6.5 3.5l3-7.5Q0 4 3.5-4l3 7.5z"
  turnaround | "#5b3a8c"  | "M-3-4H1.5a3.2 3.2 0 0 1 0 6.4H-4.5M-2 0l-2.6 2.4L-2 5"
  finish     | "#5b3a8c"  | "M-3 5.5V-5h7.5l-2 2.75 2 2.75H-3"
  walk_on    | "#0f7570"  | "M-5.5 0h11M1.5-4l4 4-4 4"
}

table icon_for(kind: Kind) -> Icon {
  :spring => :spring
  :bridge => :bridge
  :pass   => :pass
}

data Label { icon: Icon, name: Text, height: Text, times: Text, point: Size }

// `top` is the y of the highest label, which may be above the plot.
pub data Drawing { picture: Html, top: F64 }

pub fn draw(hike: Hike, chart: Plot, max_x: F64) -> Drawing {
  var labels: List<Label> = [half_day_label(hike)]
  if hike.quicker_from() is some(point) {
    name = wording.quicker_from(hike, point)
    labels.push(label_at(hike, :walk_on, name, wording.times_at(hike, point), point))
  }

  for passing in hike.passings {
    (landmark, point) = (passing.landmark, passing.point)
    times = wording.times_at(hike, point)
    labels.push(label_at(hike, icon_for(landmark.kind), landmark.name, times, point))
  }

  requests =
    labels.map(label => Request { pole: whole(chart.x(label.point)), width: label.width() })
  spots = boxes.arrange(requests, whole(plot.left) - 8, whole(max_x), (left, right) => {
    whole(chart.skyline(F64(left), F64(right)) - clearance)
  })

  // The poles come first, so that they pass behind any label that's in their way.
  poles = List.filled_by(labels.size, at => labels[at].pole(chart, spots[at]))
  signs = List.filled_by(labels.size, at => labels[at].sign(spots[at]))
  highest = spots.map(spot => spot.top).min() else panic("the turnaround has a label")
  Drawing { picture: "{poles}{signs}", top: F64(highest) }
}

// Says what the icons of this hike's landmarks mean, from `left` onward.
pub fn legend(hike: Hike, left: F64, baseline: F64) -> List<Html> {
  kinds = Kind.all.filter(kind => hike.passings.any(passing => passing.landmark.kind == kind))
  List.filled_by(kinds.size, at => {
    x = left + 90.0 * F64(at)
    entry: Html = """
      {icon_for(kinds[at]).draw(x, baseline - 4.5)}<text x="{px(x + 15.0)}" y="{px(baseline)}">{kinds[at].title}</text>

      """
    entry
  })
}

fn whole(pixels: F64) -> Int { pixels.round().to_int() else panic("a coordinate is finite") }

table MarkKind | caption: Str          | icon: Icon {
  turnaround   | "Half-day turnaround" | :turnaround
  finish       | "Half-day finish"     | :finish
}

// Any other caption invites a guest to walk to the end.
claim every kind: MarkKind {
  (kind.caption == "Half-day turnaround") == (kind is :turnaround)
}

data HalfDayMark { kind: MarkKind, point: Size, times: Text }

fn half_day_mark(hike: Hike) -> HalfDayMark {
  claim (result.kind is :finish) == hike.has_time_for_round_trip()
  claim match result.kind {
    :finish => result.point == hike.profile.last()
    :turnaround => result.point == hike.turnaround()
      and result.times == wording.both_ways(hike.times[result.point])
  }

  match hike.advice() {
    :whole_round_trip(minutes) => {
      HalfDayMark { kind: :finish, point: hike.profile.last(), times: wording.duration(minutes) }
    }
    :whole_way_and_back | :turn_around | :no_time => {
      point = hike.turnaround()
      HalfDayMark { kind: :turnaround, point, times: wording.both_ways(hike.times[point]) }
    }
  }
}

fn half_day_label(hike: Hike) -> Label {
  mark = half_day_mark(hike)
  label_at(hike, mark.kind.icon, mark.kind.caption, mark.times, mark.point)
}

fn label_at(hike: Hike, icon: Icon, name: Str, times: Str, point: Size) -> Label {
  Label {
    icon,
    name: lettering.shortened(name, 13.0, max_name_width),
    height: "{hike.meters_at(point)} m",
    times,
    point,
  }
}

// Text that isn't bold is about a tenth narrower, so it's measured a size smaller.
fn Label.width(self) -> Size {
  heading = lettering.width(@name, 13.0) + lettering.width(" {@height}", 11.0)
  text_indent + whole(max(heading, lettering.width(@times, 11.0))) + 6
}

fn Label.pole(self, chart: Plot, spot: Spot) -> Html {
  (x, y) = (px(chart.x(@point)), px(chart.y(@point)))
  cut: Html = if @icon is :turnaround | :finish {
    "<path class='turnaround' d='M{x} {y}V{px(chart.bottom)}'/>"
  } else {
    ""
  }

  """
    {cut}<path stroke="{@icon.color}" stroke-width="1.5" d="M{x} {y}V{spot.top + boxes.height}"/>
    <circle class="dot" cx="{x}" cy="{y}" r="4.5" fill="{@icon.color}"/>

    """
}

fn Label.sign(self, spot: Spot) -> Html {
  x = spot.left + text_indent
  """
    <rect class="sign" x="{spot.left}" y="{spot.top}" width="{spot.right - spot.left}" height="{boxes.height}" rx="6" stroke="{@icon.color}"/>
    {@icon.draw(F64(spot.left + 16), F64(spot.top + 20))}
    <text class="name" x="{x}" y="{spot.top + 17}">{@name} <tspan class="height">{@height}</tspan></text>
    <text class="times" x="{x}" y="{spot.top + 32}">{@times}</text>

    """
}

fn Icon.draw(self, x: F64, y: F64) -> Html {
  """
    <g transform="translate({px(x)} {px(y)})"><circle r="10" fill="{@color}"/><path class="icon" d="{@picture}"/></g>
    """
}
