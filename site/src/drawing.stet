// Draws the picture itself. It's styled by attributes alone, so it can be saved as it stands.
// The illustrator's artwork isn't part of it, and shows through from behind.
import ./backdrop
import ./frame { Frame }
import ./lettering
import ./light { Light }
import ./lining { Stitch }
import ./palette { Palette }
import ./paths
import ./puff
import ./scene { SewnCloud }
import ./sheet { Point, Scenery }
import ./vector { Vector }

const shade_depth = 62.0
const caption_rise = 85.0

pub view Drawing(
  clouds: [SewnCloud],
  light: Light,
  caption: Str,
  has_shadows: Bool,
  page: Frame,
  scenery: Scenery,
) {
  // This isn't the illustrator's artwork, but saved files have always had that id.
  <svg
    id="artwork"
    viewBox="0 0 {sheet.width} {sheet.height}"
    stroke-linecap="round"
    stroke-linejoin="round"
  >
    // By itself, an SVG file would show whatever hangs over the sheet's edges.
    <clipPath id="page"><rect width={sheet.width} height={sheet.height}/></clipPath>
    <g clip-path="url(#page)">
      if scenery == :hills { <backdrop.Sky sun={light.sun}/> }
      if has_shadows {
        <backdrop.Shadows puffs={clouds.flat_map(cloud => cloud.puffs)} sources={light.sources}/>
      }
      <backdrop.Sun sun={light.sun}/>
      if scenery == :hills { <backdrop.Hills sun={light.sun}/> }
      <g id="clouds">
        for number, cloud in clouds key number {
          <g class="cloud">
            <Felt number={number} cloud={cloud} sun={light.sun}/>
            <Lining stitches={cloud.stitches}/>
          </g>
        }
      </g>
      <Caption words={caption} page={page} scenery={scenery}/>
    </g>
  </svg>
}

// Artwork may be of any color, so over that the letters have a dark edge.
view Caption(words: Str, page: Frame, scenery: Scenery) {
  live has_artwork = scenery == :artwork
  live setting = lettering.set(words, page.width(), may_wrap: @has_artwork)
  live foot = page.bottom() - caption_rise

  <text
    class="caption"
    x={sheet.width / 2}
    y={@foot}
    text-anchor="middle"
    direction={if lettering.direction_of(words) == :rtl { "rtl" } else { none }}
    font-family="Iowan Old Style, Palatino Linotype, Palatino, Georgia, serif"
    font-style="italic"
    font-size={@setting.size}
    fill="#fff6e0"
    stroke={if @has_artwork { "#1d2440" } else { none }}
    stroke-width={if @has_artwork { @setting.size / 3 } else { none }}
    paint-order={if @has_artwork { "stroke" } else { none }}
  >
    if @setting.rows is [only] {
      {only}
    } else {
      for i, row in @setting.rows key i {
        rows_below = @setting.rows.size - 1 - i
        <tspan x={sheet.width / 2} y={@foot - 1.25 * F64(rows_below * @setting.size)}>{row}</tspan>
      }
    }
  </text>
}

// The cloud is filled with shade, and then with a lighter copy of itself that leans to the sun.
view Felt(number: Int, cloud: SewnCloud, sun: Point) {
  live edge = paths.of_outline(cloud.chains)
  live middle = puff.middle_of(cloud.puffs)
  live lean = Vector.polar(@middle.angle_to(Vector.at(sun)), shade_depth).rounded()

  <clipPath id="cloud-{number}"><path d={@edge}/></clipPath>
  <path d={@edge} fill={Palette.cloud_shade.under(sun)}/>
  <g clip-path="url(#cloud-{number})">
    <path d={@edge} fill={Palette.cloud.under(sun)} transform="translate({@lean.x} {@lean.y})"/>
  </g>
  <g fill="none" stroke={Palette.cloud_line.under(sun)} stroke-width="9">
    <path class="folds" d={paths.of_folds(cloud.folds)}/>
    <path class="outline" d={@edge}/>
  </g>
}

// Thread looks like metal when it has a dark edge, a gray body and a bright streak.
view Lining(stitches: [Stitch]) {
  live thread = paths.of_stitches(stitches)
  live binding = paths.of_binding(stitches)

  <g fill="none">
    <path d={@binding} stroke="#ffffff" stroke-width="96" stroke-opacity="0.1"/>
    <path d={@binding} stroke="#ffffff" stroke-width="54" stroke-opacity="0.22"/>
    <path class="binding" d={@binding} stroke="#ffffff" stroke-width="20"/>
    <path d={@thread} stroke="#5a6483" stroke-width="16" transform="translate(1 3)"/>
    <path class="lining" d={@thread} stroke="#aab3c6" stroke-width="14"/>
    <path d={@thread} stroke="#ffffff" stroke-width="6" stroke-dasharray="0 8 22 60"/>
  </g>
}
