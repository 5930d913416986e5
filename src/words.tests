import ./samples { sketch }

test "positions count from 1, and neighbors are joined" {
  expect list_positions([0]) == "1"
  expect list_positions([0, 3, 4, 5, 7, 8]) == "1, 4–6, 8–9"
  expect Language.all.map(language => language.look_at(:row(0)))
    == ["Look at row 1.", "Perhatikan baris 1."]
  expect Language.all.map(language => language.look_at(:column(6)))
    == ["Look at column 7.", "Perhatikan kolom 7."]
}

test "a clue is told in order, with its letters" {
  clue = clues.clue_for([2, 2, 1])
  expect Language.all.map(language => language.its_clue(sketch("ab"), clue))
    == ["Its clue is 2B, 1A.", "Angkanya 2B, 1A."]
  expect Language.id.its_clue(sketch("#"), []) == "Angkanya 0."
}

test "findings are told a color at a time" {
  found = [(0, 0), (1, 1), (2, 1), (4, 2)].map(((at, color)) => Finding { at, color })
  expect Language.en.findings(sketch("ab"), found)
    == ["Squares 2–3 are color A.", "Square 5 is color B.", "Square 1 is blank."]
  expect Language.en.findings(sketch("#"), found[..3])
    == ["Squares 2–3 are filled.", "Square 1 is blank."]
  expect Language.id.findings(sketch("#"), found[..3]) == ["Kotak 2–3 terisi.", "Kotak 1 kosong."]
  expect Language.id.findings(sketch("ab"), found)
    == ["Kotak 2–3 berwarna A.", "Kotak 5 berwarna B.", "Kotak 1 kosong."]
}

test "colors that are ruled out for the same squares share a sentence" {
  ruled_out =
    [(0, 0), (0, 2), (0, 3), (1, 1), (2, 1), (4, 1)].map(((at, color)) => Exclusion { at, color })
  expect Language.en.exclusions(sketch("abc"), ruled_out)
    == ["Square 1 can't be B, C or blank.", "Squares 2–3, 5 can't be A."]
  expect Language.id.exclusions(sketch("abc"), ruled_out)
    == ["Kotak 1 tidak mungkin B, C atau kosong.", "Kotak 2–3, 5 tidak mungkin A."]
}

test "the instructions mention both kinds of hint that only come first" {
  (language, crossing, notes) = each(
    (Language.en, "a row and a column", "which colors that line rules out"),
    (Language.id, "satu baris dan satu kolom", "menyebutkan warna yang tidak mungkin"),
  )

  expect language.instructions().any(text => text.contains(crossing) and text.contains(notes))
}

test "each language has its own instructions, with the same paragraphs" {
  (english, indonesian) = (Language.en.instructions(), Language.id.instructions())
  expect english[0].starts_with("Each grid") and indonesian[0].starts_with("Setiap kisi")
  expect english.size == indonesian.size
}
