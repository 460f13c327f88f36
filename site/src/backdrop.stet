// What's behind the clouds: the sky, a button for a sun, and hills cut from printed cloth.
import ./light { Light, face_radius }
import ./palette { Palette }
import ./paths
import ./puff { Puff }
import ./sheet { Point }

pub view Sky(sun: Point) {
  <linearGradient id="sky" x2="0" y2="1">
    <stop offset="0" stop-color={Palette.high_sky.under(sun)}/>
    <stop offset="0.5" stop-color={Palette.middle_sky.under(sun)}/>
    <stop offset="0.88" stop-color={Palette.low_sky.under(sun)}/>
  </linearGradient>
  <radialGradient id="glow">
    <stop offset="0" stop-color={Palette.glow.under(sun)} stop-opacity="0.85"/>
    <stop offset="0.16" stop-color={Palette.glow.under(sun)} stop-opacity="0.38"/>
    <stop offset="0.45" stop-color={Palette.glow.under(sun)} stop-opacity="0.12"/>
    <stop offset="1" stop-color={Palette.glow.under(sun)} stop-opacity="0"/>
  </radialGradient>
  <rect width={sheet.width} height={sheet.height} fill="url(#sky)"/>
  <circle cx={sun.x} cy={sun.y} r="2000" fill="url(#glow)"/>
}

// The shadows show why an edge has no stitches. A place is in them only if it's shaded from every
// source of light, so each source cuts down the shadows of those before it.
pub view Shadows(puffs: [Puff], sources: [Point]) {
  if sources.size > 1 {
    last = sources.size - 1
    <clipPath id="shade-{last}"><path d={paths.of_unlit(puffs, sources[last])}/></clipPath>
    <g clip-path="url(#shade-{last})"><Shadows puffs={puffs} sources={sources[..last]}/></g>
  } else {
    <path
      class="shadows"
      d={paths.of_shadows(puffs, sources.first())}
      fill="#1c2a66"
      fill-opacity="0.15"
    />
  }
}

pub view Sun(sun: Point) {
  live face = Palette.sun.under(sun)
  live rim = Palette.sun_rim.under(sun)

  <g class="sun" transform="translate({sun.x} {sun.y})">
    for ray in 0..16 {
      <path
        d={if ray % 2 == 0 { "M235 -30L350 0L235 30Z" } else { "M235 -20L298 0L235 20Z" }}
        transform="rotate({F64(ray) * 22.5})"
        fill={@face}
        stroke={@face}
        stroke-width="18"
      />
    }
    <circle r={face_radius} fill={@face} stroke={@rim} stroke-width="12"/>
    <circle r="138" fill={@rim} fill-opacity="0.22" stroke={@rim} stroke-width="10"/>
    <path d="M-152 -62A164 164 0 0 1 -50 -156" fill="none" stroke="#fff8dc" stroke-width="14"/>
    <path d="M-42 -42h0M42 -42h0M-42 42h0M42 42h0" stroke="#a85a1c" stroke-width="42"/>
    <path d="M-42 -42L42 42M42 -42L-42 42" stroke="#fff8e6" stroke-width="17"/>
  </g>
}

pub view Hills(sun: Point) {
  far = "M0 2480Q520 2330 1150 2480T2450 2490T3700 2470T4800 2440V3000H0Z"
  middle = "M0 2640Q700 2500 1500 2640T3100 2640Q4000 2440 4800 2600V3000H0Z"
  near = "M0 2700Q600 2620 1400 2700T3200 2730T4800 2740V3000H0Z"

  <pattern id="dots" width="110" height="110" patternUnits="userSpaceOnUse">
    <path d="M27 27h0M82 82h0" stroke="#ffffff" stroke-opacity="0.3" stroke-width="18"/>
  </pattern>
  <pattern
    id="gingham"
    width="96"
    height="96"
    patternUnits="userSpaceOnUse"
    patternTransform="rotate(35)"
  >
    <rect width="96" height="48" fill="#ffffff" fill-opacity="0.08"/>
    <rect width="48" height="96" fill="#ffffff" fill-opacity="0.08"/>
  </pattern>
  <path d={far} fill={Palette.far_hill.under(sun)}/>
  <path d={far} fill="url(#dots)"/>
  <path d={middle} fill={Palette.middle_hill.under(sun)}/>
  <path d={middle} fill="url(#gingham)"/>
  <Cottage sun={sun}/>
  <Tree x={4330} y={2600} scale={1.0} sun={sun}/>
  <Tree x={4500} y={2630} scale={0.7} sun={sun}/>
  <Tree x={330} y={2690} scale={1.15} sun={sun}/>
  <Tree x={560} y={2680} scale={0.8} sun={sun}/>
  <path d={near} fill={Palette.near_hill.under(sun)}/>
}

view Cottage(sun: Point) {
  <g transform="translate(3980 2610)">
    <path d="M60 -200v-110h46v110Z" fill={Palette.wall.under(sun)}/>
    <rect x="-140" y="-170" width="280" height="170" rx="10" fill={Palette.wall.under(sun)}/>
    <path
      d="M-185 -155L0 -310L185 -155ZM-95 0v-80a36 36 0 0 1 72 0v80Z"
      fill={Palette.roof.under(sun)}
    />
    <rect x="25" y="-118" width="72" height="66" rx="8" fill={Palette.window.under(sun)}/>
    <path d="M61 -118v66M25 -85h72" stroke={Palette.wall.under(sun)} stroke-width="8"/>
  </g>
}

view Tree(x: Int, y: Int, scale: F64, sun: Point) {
  <g transform="translate({x} {y}) scale({scale})">
    <ellipse cy="-185" rx="88" ry="125" fill={Palette.tree.under(sun)}/>
    <path d="M0 0V-70" stroke={Palette.tree.under(sun)} stroke-width="20"/>
    <path
      d="M0 -80V-245M-42 -160L0 -118L42 -160M-30 -210L0 -180L30 -210"
      fill="none"
      stroke={Palette.middle_hill.under(sun)}
      stroke-width="10"
    />
  </g>
}
