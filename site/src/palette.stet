// The picture's colors, which turn from noon to dusk as the sun sinks.
import colors { Color }
import ./sheet { Point }
import ./vector { whole }

pub table Palette | noon: Int | afternoon: Int | dusk: Int {
  high_sky        | 0x2f74b5  | 0x3a68a8       | 0x2c2f6b
  middle_sky      | 0x5ba3d6  | 0x7f9cc6       | 0x94588f
  low_sky         | 0xbfe3ec  | 0xfbdcae       | 0xff9f6b
  sun             | 0xffd24d  | 0xffbe45       | 0xff8a45
  sun_rim         | 0xeda62b  | 0xe8912a       | 0xd95b32
  glow            | 0xfff6cf  | 0xffe9b0       | 0xffcf8a
  cloud           | 0xe9edf6  | 0xfbecdf       | 0xf8cfc4
  cloud_shade     | 0xbcc8e2  | 0xcdc3d9       | 0xb08fb8
  cloud_line      | 0x8c9cc0  | 0x968db5       | 0x7c6097
  far_hill        | 0x8fc2a2  | 0xa3b58c       | 0x7a5c86
  middle_hill     | 0x63a66f  | 0x76995c       | 0x4c4870
  near_hill       | 0x35764f  | 0x456f45       | 0x2c3352
  tree            | 0x275f45  | 0x33583c       | 0x212642
  wall            | 0xfff4de  | 0xffe6c4       | 0xc9a3a5
  roof            | 0xc9503c  | 0xc44f38       | 0x7d3650
  window          | 0x4a6f96  | 0x5b6688       | 0xffe07a
}

// The sun is this share of the way down when the afternoon's colors are at their fullest.
const afternoon_depth = 0.6

pub fn Palette.under(self, sun: Point) -> Color {
  depth = (F64(sun.y) / F64(sheet.horizon)).clamp(0.0, 1.0)
  if depth < afternoon_depth {
    return mix(@noon, @afternoon, (depth / afternoon_depth).powi(3))
  }

  mix(@afternoon, @dusk, (depth - afternoon_depth) / (1.0 - afternoon_depth))
}

fn mix(from: Int, to: Int, share: F64) -> Color {
  channels = [16, 8, 0].map(shift => {
    (start, end) = (F64((from >> shift) & 0xff), F64((to >> shift) & 0xff))
    u8(whole(start + (end - start) * share))
  })

  colors.rgb(channels[0], channels[1], channels[2])
}

expect mix(0x0010ff, 0x2030ff, 0.5) == colors.rgb(0x10, 0x20, 0xff)
expect Palette.window.under(Point(0, sheet.horizon)) == colors.rgb(0xff, 0xe0, 0x7a)
