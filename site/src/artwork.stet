// Draws the picture itself. It's styled by attributes alone, so it can be saved as it stands.
// A painting isn't part of it, and shows through from behind.
import ./paint { Paint }
import ./backdrop
import ./lining { Stitch }
import ./paths
import ./puff
import ./scene { SewnCloud }
import ./sheet { Point, Scenery }
import ./vector { Vector }

const shade_depth = 62.0
const caption_size = 128
const caption_width = 4400

pub view Artwork(
  clouds: [SewnCloud],
  sun: Point,
  caption: Str,
  has_shadows: Bool,
  scenery: Scenery,
) {
  <svg
    id="artwork"
    viewBox="0 0 {sheet.width} {sheet.height}"
    stroke-linecap="round"
    stroke-linejoin="round"
  >
    // By itself, an SVG file would show whatever hangs over the sheet's edges.
    <clipPath id="page"><rect width={sheet.width} height={sheet.height}/></clipPath>
    <g clip-path="url(#page)">
      if scenery == :hills { <backdrop.Sky sun={sun}/> }
      if has_shadows {
        <backdrop.Shadows puffs={clouds.flat_map(cloud => cloud.puffs)} sun={sun}/>
      }
      <backdrop.Sun sun={sun}/>
      if scenery == :hills { <backdrop.Hills sun={sun}/> }
      <g id="clouds">
        for number, cloud in clouds key number {
          <g class="cloud">
            <Felt number={number} cloud={cloud} sun={sun}/>
            <Lining stitches={cloud.stitches}/>
          </g>
        }
      </g>
      <Caption words={caption}/>
    </g>
  </svg>
}

// SVG text doesn't wrap, so a long line is set smaller, by a generous guess at its width.
view Caption(words: Str) {
  narrow = words.bytes.count(byte => byte is 'a'..='l' | 'n'..='v' | 'x'..='z' | ' ' | ',' | '.')
  emoji = words.chars.list().count(is_emoji)
  ems = max(words.char_count() - narrow / 2 + emoji / 4, 1)

  <text
    class="caption"
    x={sheet.width / 2}
    y="2915"
    text-anchor="middle"
    font-family="Iowan Old Style, Palatino Linotype, Palatino, Georgia, serif"
    font-style="italic"
    font-size={min(caption_width / ems, caption_size)}
    fill="#fff6e0"
  >
    {as_one_line(words)}
  </text>
}

// An emoji is a quarter wider than the widest letter.
fn is_emoji(sign: Char) -> Bool { sign is '\u{2190}'..='\u{2bff}' | '\u{1f000}'..='\u{1faff}' }

// A file with a control character in it isn't XML, and pasted text may have one for a line break.
fn as_one_line(words: Str) -> Text {
  var line = ""
  for letter in words.chars {
    line.push_char(if letter < ' ' or letter is '\u{fffe}' | '\u{ffff}' { ' ' } else { letter })
  }

  line
}

// The cloud is filled with shade, and then with a lighter copy of itself that leans to the sun.
view Felt(number: Int, cloud: SewnCloud, sun: Point) {
  live edge = paths.of_outline(cloud.chains)
  live middle = puff.middle_of(cloud.puffs)
  live lean = Vector.polar(@middle.angle_to(Vector.at(sun)), shade_depth).rounded()

  <clipPath id="cloud-{number}"><path d={@edge}/></clipPath>
  <path d={@edge} fill={Paint.cloud_shade.under(sun)}/>
  <g clip-path="url(#cloud-{number})">
    <path d={@edge} fill={Paint.cloud.under(sun)} transform="translate({@lean.x} {@lean.y})"/>
  </g>
  <g fill="none" stroke={Paint.cloud_line.under(sun)} stroke-width="9">
    <path class="folds" d={paths.of_folds(cloud.folds)}/>
    <path class="outline" d={@edge}/>
  </g>
}

// Thread looks like metal when it has a dark edge, a gray body and a bright streak.
view Lining(stitches: [Stitch]) {
  live thread = paths.of_stitches(stitches)
  live binding = paths.of_binding(stitches)

  <g fill="none">
    <path d={@binding} stroke="#ffffff" stroke-width="96" stroke-opacity="0.1"/>
    <path d={@binding} stroke="#ffffff" stroke-width="54" stroke-opacity="0.22"/>
    <path class="binding" d={@binding} stroke="#ffffff" stroke-width="20"/>
    <path d={@thread} stroke="#5a6483" stroke-width="16" transform="translate(1 3)"/>
    <path class="lining" d={@thread} stroke="#aab3c6" stroke-width="14"/>
    <path d={@thread} stroke="#ffffff" stroke-width="6" stroke-dasharray="0 8 22 60"/>
  </g>
}
