import ./drawing { Problem }
import ./samples { sketch, sketch_image }

fn cleaned(rows: Str, settings: Settings) -> Cleaned { clean(sketch_image(rows), settings) }

test "trimming removes the blank lines around a drawing, and none inside it" {
  result = cleaned("....../..a..w/....../....b./wwwwww", Settings { trim: true })
  expect result.drawing == sketch("a../.../..b")
  expect result.report.changes == [:trimmed(3, 3)]
}

test "a margin on any one side is trimmed" {
  result = cleaned(each("../ab", "ab/..", ".ab", "ab."), Settings { trim: true })
  expect result.drawing == sketch("ab") and result.report.changes == [:trimmed(2, 1)]
}

test "trimming isn't a change if there's no margin, and leaves nothing of a blank image" {
  expect cleaned(".a./a.a/.a.", Settings { trim: true }).report.changes == []
  expect cleaned("..w/...", Settings { trim: true }) fails Problem.nothing_drawn
}

test "the limit of 100 squares is on what's left after trimming" {
  expect cleaned(".{"#".repeat(100)}.", Settings { trim: true }).drawing.picture.width == 100
  expect cleaned(".{"#".repeat(101)}.", Settings { trim: true }) fails Problem.too_large(101, 1)
}
