import ./samples { sketch }

// These were written by another encoder, which takes each of PNG's five filters in turn.
const files: [(Str, [u8])] = embed "../test/png/"

fn file_named(name: Str) -> [u8] {
  (files.first_where(file => file.0 == name) else panic("no such sample")).1
}

const art: Str = "a.......bb./aa..c..b..b/.aa.cc..bb./..aaccc..../bbbbbbbbbbb/c.a.c.a.c.a/.....a...../cc..aaa..cc/c..aa.aa..b"

test "every kind of PNG gives the same drawing" {
  in_color = files.filter(file => file.0.starts_with("color-"))
  in_black = files.filter(file => file.0.starts_with("black-"))
  expect (in_color.size, in_black.size) == (6, 3)
  for (_, file) in in_color { expect parse(file, "Sketch") == sketch(art) }

  silhouette = art.replace("a", "#").replace("b", "#").replace("c", "#")
  for (_, file) in in_black { expect parse(file, "Sketch") == sketch(silhouette) }
}

test "an interlaced picture may be too narrow for some passes" {
  expect parse(file_named("narrow-interlaced.png"), "Sketch") == sketch("a/./b")
}

test "a soft edge or a large picture is refused" {
  expect parse(file_named("soft-edge.png"), "") fails Error.partly_clear(Square {
    row: 1,
    column: 2,
  })

  expect parse(file_named("wide.png"), "") fails drawing.Problem.too_large(101, 1)
}

test "a file that's cut short, or has any byte changed, is refused" {
  whole = file_named("color-indexed8.png")
  for at in signature.size..whole.size {
    expect parse(whole[..at], "") fails Error.damaged
    var changed = copy whole
    changed[at] ^= 1
    expect parse(changed, "") fails Error.damaged
  }
}

fn chunk(name: Str, body: [u8]) -> List<u8> {
  checked = concat([name, body])
  concat([u32(body.size).be_bytes(), checked, crc.crc32(0, checked).be_bytes()])
}

type Tiny = u8 where it <= 4

test "nonsense with the right checksums is either read or refused" (
  size: (Tiny, Tiny),
  kind: Kind,
  log_depth: Tiny,
  is_interlaced: Bool,
  palette: List<u8>,
  transparency: List<u8>,
  noise: [Tiny; 7],
) {
  header: List<u8> = [
    0,
    0,
    0,
    size.0,
    0,
    0,
    0,
    size.1,
    1 << log_depth,
    kind.code,
    0,
    0,
    u8(Int(is_interlaced)),
  ]

  // The pixels have the right size, so that they're reached.
  parsed = read_header(header) catch _ { return }
  stored_size = parsed.scanlines().sum(line => 1 + parsed.bytes_for(line.count))
  stored = List.filled_by(stored_size, at => u8(noise[at % noise.size]))
  file = concat([
    signature,
    chunk("IHDR", header),
    chunk("PLTE", palette),
    chunk("tRNS", transparency),
    chunk("IDAT", gzip.compress(stored, format: :zlib)),
    chunk("IEND", []),
  ])

  _ = parse(file, "") catch _ { return }
}
