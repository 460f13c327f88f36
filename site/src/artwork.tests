import ./samples { png }

test "artwork may be 8,000 pixels a side, and three times as long as it's wide" {
  for (long, short) in [(8000, 4000), (3000, 1000), (1, 1)] {
    expect screen(png(long, short)) == :png and screen(png(short, long)) == :png
  }

  for (long, short, why) in [(8001, 4000, Refusal.too_large), (3001, 1000, Refusal.too_narrow)] {
    expect refusal_of(png(long, short)) == why and refusal_of(png(short, long)) == why
  }
}

fn refusal_of(bytes: [u8]) -> Refusal? {
  _ = screen(bytes) catch why { return why }
  none
}

test "artwork may have 20,000,000 bytes, and no more" {
  var bytes = png(10, 10)
  bytes.grow_by(20_000_000 - bytes.size, 0)
  expect refusal_of(bytes) is none
  bytes.push(0)
  expect refusal_of(bytes) == :too_heavy
}

test "other files are refused, each for its reason" {
  expect refusal_of([]) == :empty
  expect refusal_of(each("A blue sky", "<svg></svg>", "GIF89a")) == :other_format
  expect refusal_of(png(10, 10)[..20]) == :damaged and refusal_of(png(0, 10)) == :damaged
}

fn jpeg_frame(kind: u8, width: u16, height: u16) -> List<u8> {
  var bytes: List<u8> = [0xff, kind, 0, 11, 8]
  bytes.put_be16(height)
  bytes.put_be16(width)
  bytes + [1, 1, 0x11, 0]
}

test "a JPEG is measured by its own frame, past a thumbnail, a table and padding" {
  thumbnail = concat([[0xff, 0xe1, 0, 17, 0xff, 0xd8], jpeg_frame(0xc0, 160, 120)])
  start = concat([[0xff, 0xd8], thumbnail, [0xff, 0xc4, 0, 2, 0, 0xff, 0xff]])
  kind = each(u8(0xc0), u8(0xc2))
  expect jpeg_sides(start + jpeg_frame(kind, 1500, 1200)) == (1500, 1200)
  expect screen(start + jpeg_frame(kind, 8000, 4000)) == :jpeg
  expect refusal_of(start + jpeg_frame(kind, 4000, 8001)) == :too_large
  expect refusal_of(start) == :damaged
}

test "whatever follows a file's first bytes, it's taken or refused without a panic" (
  rest: List<u8>,
) {
  _ = refusal_of(png_start + rest)
  _ = refusal_of(jpeg_start + rest)
}
