// Reads a drawing's pixels from a PNG file.
import crc
import cursor
import gzip
import ./colors { Rgb }
import ./drawing
import ./grid { Extent, Grid, Square }
import ./image { Image }

pub type Error = damaged | partly_clear(Square)

pub fn Error.message(self) -> Text {
  match self {
    :damaged => "the PNG file is damaged"
    :partly_clear(Square { row, column }) => "the pixel in row {row + 1}, column {column + 1} is partly transparent, so its color is unclear"
  }
}

const signature: [u8; 8] = [0x89, 'P', 'N', 'G', '\r', '\n', 0x1a, '\n']

pub fn is_png(file: [u8]) -> Bool { file.starts_with(signature) }

// PNG's color types, with the bits that each allows in a sample.
table Kind   | code: u8 | channels: Int | least_depth: Int | most_depth: Int {
  gray       | 0        | 1             | 1                | 16
  rgb        | 2        | 3             | 8                | 16
  indexed    | 3        | 1             | 1                | 8
  gray_alpha | 4        | 2             | 8                | 16
  rgb_alpha  | 6        | 4             | 8                | 16
}

data Header { width: Extent, height: Extent, kind: Kind, depth: Int, is_interlaced: Bool }

fn read_header(body: [u8]) -> Header {
  if body.size != 13 { fail Error.damaged }
  var fields = cursor.new(body)
  (width, height) = image.check_size(fields.be32(), fields.be32())
  (depth, code) = (Int(fields.u8()), fields.u8())
  (compression, filtering, interlacing) = (fields.u8(), fields.u8(), fields.u8())
  kind = Kind.all.first_where(each => each.code == code) else fail Error.damaged
  is_known = depth is 1 | 2 | 4 | 8 | 16 and kind.least_depth <= depth <= kind.most_depth
  if not is_known or compression != 0 or filtering != 0 or interlacing > 1 { fail Error.damaged }
  Header { width, height, kind, depth, is_interlaced: interlacing == 1 }
}

// The chunks that say what the pixels are. Others, such as color profiles, are passed over.
data Chunks {
  header: List<u8> = [],
  palette: List<u8> = [],
  transparency: List<u8> = [],
  compressed: List<u8> = [],
}

// Only the compressed pixels may be spread over several chunks.
fn keep_once(edit kept: List<u8>, body: [u8]) {
  if not kept.is_empty() { fail Error.damaged }
  kept.extend(body)
}

fn read_chunks(file: [u8]) -> Chunks {
  var input = cursor.new(file), chunks = Chunks {}
  _ = input.bytes(signature.size)
  loop {
    size = input.be32()
    (name, body) = (input.bytes(4), input.bytes(size))
    if input.be32() != crc.crc32(crc.crc32(0, name), body) { fail Error.damaged }
    match name.utf8() else fail Error.damaged {
      "IHDR" => keep_once(edit chunks.header, body)
      "PLTE" => keep_once(edit chunks.palette, body)
      "tRNS" => keep_once(edit chunks.transparency, body)
      "IDAT" => chunks.compressed.extend(body)
      "IEND" => return chunks
      // A capital says that the picture can't be read without this chunk.
      else => if name[0] is 'A'..='Z' { fail Error.damaged }
    }
  }
}

// One row of stored pixels, which has every `step`th one of a row of the picture.
data Scanline { first: Square, step: Int, count: Int, starts_pass: Bool }

// An interlaced picture is stored in seven passes: (first row, first column, row step, column
// step).
const interlaced_passes: List<(Int, Int, Int, Int)> = [
  (0, 0, 8, 8),
  (0, 4, 8, 8),
  (4, 0, 8, 4),
  (0, 2, 4, 4),
  (2, 0, 4, 2),
  (0, 1, 2, 2),
  (1, 0, 2, 1),
]

fn Header.scanlines(self) -> List<Scanline> {
  passes: List<(Int, Int, Int, Int)> = if @is_interlaced {
    interlaced_passes
  } else {
    [(0, 0, 1, 1)]
  }

  var lines = List<Scanline>()
  for (top, column, row_step, step) in passes {
    if column >= @width { continue }
    count = (@width - column).ceil_div(step)
    for row in top..@height by row_step {
      lines.push(Scanline { first: Square { row, column }, step, count, starts_pass: row == top })
    }
  }

  lines
}

fn Header.bytes_for(self, pixels: Int) -> Int { (pixels * @kind.channels * @depth).ceil_div(8) }

// Each byte is stored as its difference from a guess that's made from its neighbors.
fn guess(filter: u8, left: u8, above: u8, diagonal: u8) -> u8 {
  match filter {
    0 => 0
    1 => left
    2 => above
    3 => u8((Int(left) + above) / 2)
    4 => {
      estimate = Int(left) + above - diagonal
      [left, above, diagonal].min_by(byte => (estimate - byte).abs()) else panic("three choices")
    }
    else => fail Error.damaged
  }
}

fn unfilter(filter: u8, stored: [u8], above: [u8], pixel_size: Int) -> List<u8> {
  var row = List<u8>()
  for at, byte in stored {
    before = at - pixel_size
    (left, diagonal) = if before < 0 { (u8(0), u8(0)) } else { (row[before], above[before]) }
    row.push(byte +% guess(filter, left, above[at], diagonal))
  }

  row
}

fn sample_at(row: [u8], index: Int, depth: Int) -> Int {
  if depth == 16 { return Int(row[2 * index]) * 256 + row[2 * index + 1] }
  bit = index * depth
  (Int(row[bit / 8]) >> (8 - depth - bit % 8)) & ((1 << depth) - 1)
}

type Pixel = solid(Rgb) | clear | partly_clear

fn with_alpha(color: Rgb, alpha: Int, opaque: Int) -> Pixel {
  if alpha == opaque { :solid(color) } else if alpha == 0 { :clear } else { :partly_clear }
}

fn Chunks.pixel(self, header: Header, samples: [Int]) -> Pixel {
  if header.kind is :indexed {
    index = samples[0]
    [red, green, blue] = @palette.slice(3 * index, 3 * index + 3) else fail Error.damaged
    return with_alpha(Rgb { red, green, blue }, @transparency.get(index) else 255, 255)
  }

  most = (1 << header.depth) - 1
  levels = samples.map(sample => u8((sample * 255 + most / 2) / most))
  color = if levels.size < 3 {
    colors.gray(levels[0])
  } else {
    Rgb { red: levels[0], green: levels[1], blue: levels[2] }
  }

  if header.kind is :gray_alpha | :rgb_alpha {
    return with_alpha(color, samples[samples.size - 1], most)
  }

  // Without an alpha channel, the file may name one color that stands for clear. Each of its
  // samples takes 16 bits, of which only the low ones count.
  if @transparency.is_empty() { return :solid(color) }
  if @transparency.size != 2 * samples.size { fail Error.damaged }
  clear_samples = List.filled_by(samples.size, at => sample_at(@transparency, at, 16) & most)
  if samples == clear_samples { :clear } else { :solid(color) }
}

fn read_pixels(file: [u8]) -> Grid<Rgb?> {
  chunks = read_chunks(file)
  header = read_header(chunks.header)
  lines = header.scanlines()
  size = lines.sum(line => 1 + header.bytes_for(line.count))
  stored = gzip.decompress(chunks.compressed, max_output: size, format: :zlib)

  var pixels = Grid.filled_by<Rgb?>(header.width, header.height, _ => none)
  var input = cursor.new(stored), row = List<u8>()
  channels = header.kind.channels
  for line in lines {
    if line.starts_pass { row = List.filled(header.bytes_for(line.count), u8(0)) }
    row = unfilter(input.u8(), input.bytes(row.size), row, header.bytes_for(1))
    for at in 0..line.count {
      square = Square { ..line.first, column: line.first.column + at * line.step }
      samples = List.filled_by(channels, each => sample_at(row, at * channels + each, header.depth))
      match chunks.pixel(header, samples) {
        :solid(color) => pixels.put(square, color)
        :clear => {}
        :partly_clear => fail Error.partly_clear(square)
      }
    }
  }

  pixels
}

pub fn parse(file: [u8], title: Str) -> Image {
  pixels = read_pixels(file) catch e {
    match e {
      cursor.Error(_) | gzip.Error(_) => fail Error.damaged
      Error(error) => fail error
      drawing.Problem(problem) => fail problem
    }
  }

  Image { title, pixels }
}
