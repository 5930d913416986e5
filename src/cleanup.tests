import ./drawing { Problem }
import ./grid { Grid, Square }
import ./samples { sketch, sketch_image }

fn cleaned(rows: Str, settings: Settings) -> Cleaned { clean(sketch_image(rows), settings) }

test "trimming removes the blank lines around a drawing, and none inside it" {
  result = cleaned("....../..a..w/....../....b./wwwwww", Settings { trim: true })
  expect result.drawing == sketch("a../.../..b")
  expect result.report.changes == [:trimmed(3, 3)]
}

test "a margin on any one side is trimmed" {
  result = cleaned(each("../ab", "ab/..", ".ab", "ab."), Settings { trim: true })
  expect result.drawing == sketch("ab") and result.report.changes == [:trimmed(2, 1)]
}

test "trimming isn't a change if there's no margin, and leaves nothing of a blank image" {
  expect cleaned(".a./a.a/.a.", Settings { trim: true }).report.changes == []
  expect cleaned("..w/...", Settings { trim: true }) fails Problem.nothing_drawn
}

test "the limit of 100 squares is on what's left after trimming" {
  expect cleaned(".{"#".repeat(100)}.", Settings { trim: true }).drawing.picture.width == 100
  expect cleaned(".{"#".repeat(101)}.", Settings { trim: true }) fails Problem.too_large(101, 1)
}

fn scaled(scale: Scale) -> Settings { Settings { scale: :given(scale) } }

test "a scale makes each block one square, and clear and white may share a block" {
  result = cleaned("aa.wbb/aaw.bb/..####/..####", scaled(2))
  expect result.drawing == sketch("a.b/.##") and result.report.changes == [:scaled(2)]
  expect cleaned("aa/aa", scaled(1)) == Cleaned { drawing: sketch("aa/aa"), report: Report {} }
}

test "both sides have to be multiples of the scale" {
  expect cleaned("aaa/aaa", scaled(2)) fails Problem.uneven_sides(3, 2, 2)
  expect cleaned("aaa/aaa", scaled(3)) fails Problem.uneven_sides(3, 2, 3)
  expect cleaned("a", scaled(Int.max_value())) fails Problem.uneven_sides(1, 1, Int.max_value())
}

test "the first mixed block is named, even if a later one has an earlier odd pixel" {
  expect cleaned("aaaaab/aaa.aa/a.aaaa/aaaaaa", scaled(2)) fails Problem.mixed_block(Square {
    row: 0,
    column: 2,
  })
}

test "auto takes the largest scale that works, after any trimming" {
  auto = Settings { scale: :auto }
  expect cleaned(List.filled(4, "aaaabbbb").join("/"), auto).drawing == sketch("ab")
  expect cleaned(List.filled(4, "aaaaaabb").join("/"), auto).drawing == sketch("aaab/aaab")
  expect cleaned(".aa./.aa.", auto).report.changes == []
  expect cleaned(".aa./.aa.", Settings { ..auto, trim: true }).report.changes
    == [:trimmed(2, 2), :scaled(2)]
}

test "a scale is suggested only if none was asked for, and goes by the trimmed drawing" {
  expect cleaned(".aa./.aa.", Settings { trim: true }).report.suggested_scale == 2
  expect cleaned(".aa./.aa.", Settings {}).report.suggested_scale == 1
  expect cleaned("aaaa/aaaa/aaaa/aaaa", scaled(each(1, 2))).report.suggested_scale == 1
}

const red = Rgb { red: 200, green: 16, blue: 46 }

fn squares_of(result: Cleaned) -> List<Rgb?> { result.drawing.pixels().along(:row(0)) }

test "a background is blank in place of white, and clear stays blank" {
  result = cleaned("aw.#", Settings { background: :given(red) })
  expect squares_of(result) == [none, white, none, colors.black]
  expect result.report == Report { changes: [:background(red)], background: red }
  expect cleaned("a.", Settings { background: :given(red) }) fails Problem.nothing_drawn
}

test "auto takes clear if any pixel is clear, and otherwise the top left pixel" {
  auto = Settings { background: :auto }
  expect squares_of(cleaned("aw/a.", auto)) == [red, white]
  expect cleaned("aw/a.", auto).report.changes == [:background(none)]
  expect squares_of(cleaned("aw/ww", auto)) == [none, white]
}

test "a background is a change only if it alters which pixels are blank" {
  on_red = Settings { background: :given(red) }
  expect cleaned(each("a#", "w#"), on_red).report.changes == [:background(red)]
  expect cleaned(".#", on_red).report == Report { background: red }
  expect cleaned(each("w#", ".#"), Settings { background: :auto }).report.changes == []
}

// Merges a row of grays, and returns the levels that are left. Blank is -1.
fn merged_levels(levels: [u8], merge: u8, background: u8 = 255) -> List<Int> {
  pixels = Grid.filled_by<Rgb?>(levels.size, 1, square => colors.gray(levels[square.column]))
  settings = Settings { background: :given(colors.gray(background)), merge }
  squares_of(clean(Image { title: "", pixels }, settings))
    .map(ink => ink.map(it => Int(it.red)) else -1)
}

test "the commonest color is kept, and a tie goes to the one that comes first" {
  expect merged_levels([10, 11, 11], 1) == [11, 11, 11]
  expect merged_levels([11, 10, 10, 11], 1) == [11, 11, 11, 11]
  expect merged_levels([10, 12, 12], 1) == [10, 12, 12]
}

test "a color becomes the first kept one in reach, not the nearest, and never by way of another" {
  expect merged_levels([20, 20, 20, 10, 10, 12], 8) == [20, 20, 20, 10, 10, 20]
  expect merged_levels([10, 10, 10, 18, 18, 26], 8) == [10, 10, 10, 10, 10, 26]
}

test "the background is kept first, even if no pixel has it" {
  expect merged_levels([247, 247, 246], 8) == [-1, -1, 246]
  expect merged_levels([1, 1, 255], 1, background: 0) == [-1, -1, 255]
  expect merged_levels([0, 100], 255) fails Problem.nothing_drawn
}

test "nothing becomes a clear background" {
  result = cleaned("a.bbw", Settings { background: :auto, merge: 255 })
  expect result.drawing == sketch("b.bbb")
  expect result.report.changes == [:background(none), :merged(2)]
}

test "the limit of 26 colors is on those that are kept" {
  expect merged_levels(List.filled_by(52, at => u8(at)), 1).size == 52
  expect merged_levels(List.filled_by(53, at => u8(at)), 1) fails Problem.too_many_colors(27)
}
