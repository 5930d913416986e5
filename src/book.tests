import ./samples { Doodle, sketch, unchanged }

test "easier puzzles come first, and ties keep their order" {
  (large, wide, tall) = (sketch("###/###/###"), sketch("##"), sketch("#/#"))
  expect entries_for(unchanged([large, wide, tall])).map(entry => entry.puzzle.drawing)
    == [wide, tall, large]
  expect entries_for(unchanged([tall, large, wide])).map(entry => entry.puzzle.drawing)
    == [tall, wide, large]
}

test "no drawing is lost or repeated, and the grades never go down" (doodles: List<Doodle>) {
  drawings = doodles.first_items(6).map(doodle => doodle.drawing())
  entries = entries_for(unchanged(drawings))
  expect entries.size == drawings.size
  expect entries.map(entry => Int(entry.grade())).is_sorted()
  for drawing in drawings {
    expect entries.count(entry => entry.puzzle.drawing == drawing)
      == drawings.count(other => other == drawing)
  }
}
