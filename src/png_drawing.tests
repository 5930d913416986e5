import ./drawing { Drawing }
import ./samples { sketch }

fn read_drawing(file: [u8], title: Str) -> Drawing { samples.as_drawn(parse(file, title)) }

// These were written by another encoder, which takes each of PNG's five filters in turn.
const files: [(Str, [u8])] = embed "../test/png/"

fn file_named(name: Str) -> [u8] {
  (files.first_where(file => file.0 == name) else panic("no such sample")).1
}

const art: Str = "a.......bb./aa..c..b..b/.aa.cc..bb./..aaccc..../bbbbbbbbbbb/c.a.c.a.c.a/.....a...../cc..aaa..cc/c..aa.aa..b"

test "every kind of PNG gives the same drawing" {
  in_color = files.filter(file => file.0.starts_with("color-"))
  in_black = files.filter(file => file.0.starts_with("black-"))
  expect (in_color.size, in_black.size) == (6, 3)
  for (_, file) in in_color { expect read_drawing(file, "Sketch") == sketch(art) }

  silhouette = art.replace("a", "#").replace("b", "#").replace("c", "#")
  for (_, file) in in_black { expect read_drawing(file, "Sketch") == sketch(silhouette) }
}

test "an interlaced picture may be too narrow for some passes" {
  expect read_drawing(file_named("narrow-interlaced.png"), "Sketch") == sketch("a/./b")
}

test "a soft edge or a large picture is refused" {
  expect read_drawing(file_named("soft-edge.png"), "") fails Error.partly_clear(Square {
    row: 1,
    column: 2,
  })

  expect read_drawing(file_named("wide.png"), "") fails drawing.Problem.too_large(101, 1)
}

test "a file that's cut short, or has any byte changed, is refused" {
  whole = file_named("color-indexed8.png")
  for at in signature.size..whole.size {
    expect read_drawing(whole[..at], "") fails Error.damaged
    var changed = copy whole
    changed[at] ^= 1
    expect read_drawing(changed, "") fails Error.damaged
  }
}

fn chunk(name: Str, body: [u8]) -> List<u8> {
  checked = concat([name, body])
  concat([u32(body.size).be_bytes(), checked, crc.crc32(0, checked).be_bytes()])
}

// A file of one unfiltered row, with any other chunks before its pixels.
fn one_row(kind: Kind, depth: u8, width: u8, row: [u8], other_chunks: [u8] = []) -> List<u8> {
  concat([
    signature,
    chunk("IHDR", [0, 0, 0, width, 0, 0, 0, 1, depth, kind.code, 0, 0, 0]),
    other_chunks,
    chunk("IDAT", gzip.compress(concat([[0], row]), format: :zlib)),
    chunk("IEND", []),
  ])
}

test "a file that says it has over 4,096 pixels a side is refused before they're read" {
  (width, height): (u32, u32) = each((4097, 1), (1, 4097), (0xffff_ffff, 0xffff_ffff))
  header = chunk("IHDR", concat([width.be_bytes(), height.be_bytes(), [8, 0, 0, 0, 0]]))
  expect parse(
    concat([signature, header, chunk("IEND", [])]),
    "",
  ) fails drawing.Problem.too_many_pixels(width, height)
}

test "grays of any depth keep their shades" {
  file = each(
    one_row(:gray, 2, 4, [0b00_01_10_11]),
    one_row(:gray, 4, 4, [0x05, 0xaf]),
    one_row(:gray, 8, 4, [0, 85, 170, 255]),
    one_row(:gray, 16, 4, [0, 1, 85, 0, 170, 200, 255, 200]),
  )

  expect read_drawing(file, "").inks == [colors.gray(0), colors.gray(85), colors.gray(170)]
  expect samples.rows_of(read_drawing(file, "").picture) == [[1, 2, 3, 0]]
}

test "a pixel that's nearly solid, or nearly clear, is refused too" {
  alpha: u8 = each(1, 254)
  palette = concat([chunk("PLTE", [0, 0, 0, 9, 9, 9]), chunk("tRNS", [255, alpha])])
  file = each(
    one_row(:gray_alpha, 8, 2, [0, 255, 0, alpha]),
    one_row(:gray_alpha, 16, 2, [0, 0, 255, 255, 0, 0, if alpha == 1 { 0 } else { 255 }, alpha]),
    one_row(:indexed, 8, 2, [0, 1], palette),
  )

  expect read_drawing(file, "") fails Error.partly_clear(Square { row: 0, column: 1 })
}

test "a clear background stays blank, whatever is in the bits that its depth doesn't use" {
  magenta = chunk("tRNS", [0xff, 0xff, 0, 0, 0xff, 0xff])
  expect read_drawing(one_row(:rgb, 8, 2, [255, 0, 255, 0, 0, 0], magenta), "Sketch")
    == sketch(".#")
}

test "a file that says twice what's clear is refused" {
  (first_is_clear, palette) = (chunk("tRNS", [0]), chunk("PLTE", [9, 9, 9, 200, 16, 46, 0, 0, 0]))
  file = one_row(:indexed, 8, 3, [0, 1, 2], concat([palette, first_is_clear, first_is_clear]))
  expect read_drawing(file, "") fails Error.damaged
}

// Stores samples as a row does, from the high bits down.
fn packed(samples: [u16], depth: u8) -> List<u8> {
  bits = samples.flat_map(sample => {
    List.filled_by(depth, at => Int(sample >> (Int(depth) - 1 - at)) & 1)
  })

  bits.chunks(8).map(byte => u8(List.filled_by(byte.size, at => byte[at] << (7 - at)).sum()))
}

test "just the pixels that have the clear color are clear" (clear: [u16; 3], other: [u16; 3]) {
  (kind, depth): (Kind, u8) =
    each((:gray, 1), (:gray, 2), (:gray, 4), (:gray, 8), (:gray, 16), (:rgb, 8), (:rgb, 16))
  (first, second) = (packed(clear[..kind.channels], depth), packed(other[..kind.channels], depth))
  row = packed(clear[..kind.channels] + other[..kind.channels], depth)
  solid = read_pixels(one_row(kind, depth, 2, row)).along(:row(0))
  named = chunk("tRNS", packed(clear[..kind.channels], 16))
  expect read_pixels(one_row(kind, depth, 2, row, named)).along(:row(0))
    == [none, if first == second { none } else { solid[1] }]
}

test "a file that says what's clear is refused, unless it says so once and at the right length" {
  // A clear color takes two bytes a channel. A palette may have an alpha for each of its entries.
  (kind, least, most) = each((Kind.gray, 2, 2), (Kind.rgb, 6, 6), (Kind.indexed, 1, 256))
  (size, times) = (each(1..=8), each(1..=3))
  named = List.filled(times, chunk("tRNS", List.filled(size, u8(0)))).flat_map(bytes => bytes)
  palette = if kind is :indexed { chunk("PLTE", List.filled(9, u8(0))) } else { [] }
  file = one_row(kind, 8, 1, List.filled(kind.channels, u8(0)), palette + named)
  if times == 1 and least <= size <= most {
    expect read_pixels(file).along(:row(0)) == [none]
  } else {
    expect read_pixels(file) fails Error.damaged
  }
}

test "an unknown chunk is passed over, unless it says that it's needed" {
  expect read_drawing(one_row(:gray, 8, 1, [0], chunk("abCD", [1])), "Sketch") == sketch("#")
  expect read_drawing(one_row(:gray, 8, 1, [0], chunk("AbCD", [1])), "") fails Error.damaged
}

test "too few pixels, too many, or one that's not in the palette are refused" {
  file = each(
    one_row(:gray, 8, 2, [0]),
    one_row(:gray, 8, 2, [0, 0, 0]),
    one_row(:indexed, 8, 2, [0, 1], chunk("PLTE", [0, 0, 0])),
  )

  expect read_drawing(file, "") fails Error.damaged
}

type Tiny = u8 where it <= 4

test "nonsense with the right checksums is either read or refused" (
  size: (Tiny, Tiny),
  kind: Kind,
  log_depth: Tiny,
  is_interlaced: Bool,
  palette: List<u8>,
  transparency: List<u8>,
  noise: [Tiny; 7],
) {
  header: List<u8> = [
    0,
    0,
    0,
    size.0,
    0,
    0,
    0,
    size.1,
    1 << log_depth,
    kind.code,
    0,
    0,
    u8(Int(is_interlaced)),
  ]

  // The pixels have the right size, so that they're reached.
  parsed = read_header(header) catch _ { return }
  stored_size = parsed.scanlines().sum(line => 1 + parsed.bytes_for(line.count))
  stored = List.filled_by(stored_size, at => u8(noise[at % noise.size]))
  file = concat([
    signature,
    chunk("IHDR", header),
    chunk("PLTE", palette),
    chunk("tRNS", transparency),
    chunk("IDAT", gzip.compress(stored, format: :zlib)),
    chunk("IEND", []),
  ])

  _ = read_drawing(file, "") catch _ { return }
}
