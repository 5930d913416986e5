import ./samples { noise, sketch }

fn texts_on(sheet: Page) -> List<Text> {
  sheet.shapes.filter_map(shape => if shape is :label(label) { label.text } else { none })
}

fn pages_for(drawings: [Drawing], language: Language = :en) -> List<Page> {
  pages(book.entries_for(drawings), language)
}

test "the puzzles come first, then each stage of hints, and then the solutions" {
  sheets = pages_for(List.filled_by(7, seed => noise(10, 10, 1, 60, seed)))
  expect sheets.map(sheet => texts_on(sheet)[0])
    == List.filled_by(7, index => "Puzzle {index + 1}")
      + List.filled_by(9, index => "Hints, stage {index / 3 + 1}")
      + List.filled_by(2, _ => "Solutions")
}

test "a hint names its line and its findings, and only the solution has the title" {
  sheets = pages_for([sketch("#..../####./#....")])
  expect texts_on(sheets[1]).has("Look at row 2.")
  expect texts_on(sheets[1]).has("Its clue is 4.")
  expect texts_on(sheets[1]).has("Squares 2–4 are filled.")
  expect sheets.map(sheet => texts_on(sheet).any(text => text.contains("Sketch"))).find(true)
    == sheets.size - 1
}
