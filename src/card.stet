// Draws a hike's card as SVG.
import markup
import ./hike { Hike }
import ./labels
import ./lettering
import ./plot { Plot, px }
import ./scale { Exaggeration, Scale }
import ./steepness { Grade }
import ./strip
import ./wording

const style: Html = embed "card_style.html"

const width = 1120.0
const margin = 32.0
const heading_height = 134.0

pub fn draw(hike: Hike, exaggeration: Exaggeration) -> Text {
  // The ridge, the shading, the axes and the marks all go by one scale, and the legend names it.
  spec route = hike.profile
  spec fitted = Scale.fit(route.length(), route.highest() - route.lowest(), exaggeration)
  claim fitted.exaggeration == exaggeration
  claim before Scale.across(used, _) { used == fitted }
  claim before Scale.up(used, _) { used == fitted }
  claim before legend(_, named, _) { named == exaggeration }
  claim Plot.draw called and legend called

  chart = Plot(hike.profile, exaggeration, heading_height)
  signs = labels.draw(hike, chart, width - margin)

  // Where labels stack up, the card grows and the plot moves down.
  shift = max(chart.top - signs.top, 0.0)
  legend_top = chart.bottom + shift + 90.0
  height = px(legend_top + 56.0)
  card: Html = """
    <svg xmlns="http://www.w3.org/2000/svg" width="{px(width)}" height="{height}" viewBox="0 0 {px(width)} {height}">
    <title>{hike.title}</title>
    {style}<rect width="100%" height="100%" fill="#fdfaf1"/>
    {heading(hike)}
    <g transform="translate(0 {px(shift)})">
    {chart.draw()}{strip.draw(hike, chart, chart.bottom + 32.0)}{signs.picture}</g>
    {legend(hike, exaggeration, legend_top)}
    </svg>

    """
  card.xml()
}

fn heading(hike: Hike) -> Html {
  x = px(margin)
  facts = [
    wording.kilometers(hike.profile.length()),
    "{hike.totals.ascent} m up, {hike.totals.descent} m down",
    "from {hike.meters_at(0)} m to {hike.meters_at(hike.profile.last())} m",
    hike.loop_times.map(around => wording.round_trip(around))
      else wording.both_ways(hike.full_times()),
  ].join(" · ")
  """
    <text class="title" x="{x}" y="56">{lettering.shortened(hike.title, 28.0, width - 2.0 * margin)}</text>
    <text class="facts" x="{x}" y="86">{facts}</text>
    <text class="advice" x="{x}" y="112">{fitted_advice(hike)}</text>
    """
}

// A landmark's name gets the room that the rest of the advice leaves.
fn fitted_advice(hike: Hike) -> Text {
  room = width - 2.0 * margin - lettering.width(wording.half_day_advice(hike, _ => ""), 16.0)
  wording.half_day_advice(hike, name => lettering.shortened(name, 16.0, room))
}

fn legend(hike: Hike, exaggeration: Exaggeration, top: F64) -> Html {
  var swatches = List<Html>(), x = margin + 84.0
  for grade in Grade.all {
    swatches.push("""
      <rect x="{px(x)}" y="{px(top - 11.0)}" width="22" height="13" rx="2" fill="{grade.color}"/>
      <text x="{px(x + 28.0)}" y="{px(top)}">{grade.title}</text>

      """)
    x += 40.0 + lettering.width(grade.title, 13.0)
  }

  note = "Times are estimated from slope, and don't include rests. "
    + "Bumps under {hike.threshold} m aren't counted as climbs. "
    + "Vertical exaggeration ×{exaggeration}."
  """
    <text x="{px(margin)}" y="{px(top)}">Steepness</text>
    {swatches}{labels.legend(hike, x + 30.0, top)}<text class="note" x="{px(margin)}" y="{px(top + 26.0)}">{note}</text>
    """
}
