// Draws the climbs and descents as a strip of bars below the profile.
import markup
import ./hike { Hike }
import ./lettering
import ./plot { Plot, px }
import ./sections { Section }
import ./wording

pub fn draw(hike: Hike, chart: Plot, top: F64) -> List<Html> {
  hike.sections.map(section => bar(hike, section, chart, top))
}

fn bar(hike: Hike, section: Section, chart: Plot, top: F64) -> Html {
  left = chart.x(section.first)
  room = chart.x(section.last) - left
  caption =
    captions(hike, section).first_where(text => lettering.width(text, 11.0) + 4.0 <= room) else ""
  """
    <rect class="{section.trend.name}" x="{px(left)}" y="{px(top)}" width="{px(room)}" height="24"/>
    <text class="on-{section.trend.name}" x="{px(left + room / 2.0)}" y="{px(top + 16.5)}" text-anchor="middle">{caption}</text>

    """
}

// What a bar could say, from the longest to the shortest.
fn captions(hike: Hike, section: Section) -> List<Text> {
  meters = section.change(hike.profile.heights).abs()
  length = wording.kilometers(hike.distance_to(section.last) - hike.distance_to(section.first))
  arrow = match section.trend {
    :climb => "↑"
    :descent => "↓"
    :level => return ["level for {length}", "level"]
  }

  ["{arrow} {meters} m in {length}", "{arrow} {meters} m", "{arrow}{meters}", arrow]
}
