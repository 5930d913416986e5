part of priority

// The square is needed, and if it's one of the program's own, even with all of hers revealed.
spec fn has_place(task: Task, square: Square, squares: [Square]) -> Bool {
  if task.asked.has(square) {
    is_needed(square, squares, task.picture, task.clues)
  } else {
    is_needed(square, task.asked + squares, task.picture, task.clues)
  }
}

// The puzzle is allowed, and has all the revealed squares, and otherwise just candidates.
spec fn is_completion(
  task: Task,
  squares: [Square],
  revealed: [Square],
  candidates: [Square],
) -> Bool {
  is_allowed(squares, task.asked, task.picture, task.clues)
    and (every square in revealed { squares.has(square) })
    and every square in squares { revealed.has(square) or candidates.has(square) }
}

spec fn can_complete(task: Task, revealed: [Square], candidates: [Square]) -> Bool {
  any squares: List<Square> { is_completion(task, squares, revealed, candidates) }
}

spec fn lists_printed(task: Task, printed: [Square], best: [Square], count: Int) -> Bool {
  0 <= count <= task.asked.size and every square: Square {
    printed.has(square) == (best.has(square) and task.asked[..count].has(square))
  }
}

// `others` are the squares that count for this one's place, apart from itself.
proof fn place_is_among_others(task: Task, square: Square, squares: [Square], others: [Square]) {
  spec counted = if task.asked.has(square) { squares } else { task.asked + squares }

  require every each: Square { others.has(each) == (counted.has(each) and each != square) }

  claim has_place(task, square, squares) == is_needed(square, others, task.picture, task.clues)

  // Each list has all of the other, apart from the square.
  needed_among_fewer([square], counted, others, task.picture, task.clues)
  needed_among_fewer([square], others, counted, task.picture, task.clues)
}

// A starter of an allowed puzzle has a place among any of its others.
proof fn allowed_has_place(task: Task, squares: [Square], square: Square, fewer: [Square]) {
  require is_allowed(squares, task.asked, task.picture, task.clues), squares.has(square)
  require every each in fewer { squares.has(each) }
  claim has_place(task, square, fewer) and is_needed(square, fewer, task.picture, task.clues)
}

proof fn completion_has_places(task: Task, revealed: [Square], candidates: [Square]) {
  claim if can_complete(task, revealed, candidates) {
    every square in revealed { has_place(task, square, revealed) }
  }

  prove every squares: List<Square> {
    every square in revealed {
      if is_completion(task, squares, revealed, candidates) { has_place(task, square, revealed) }
    }
  } by {
    allowed_has_place(task, squares, square, revealed)
  }
}

proof fn finished_is_allowed(task: Task, squares: [Square]) {
  require every square in squares { has_place(task, square, squares) }
  claim if are_enough(squares, task.picture, task.clues) {
    is_allowed(squares, task.asked, task.picture, task.clues)
  }
}

// The square is already settled, or would settle a spared one.
spec fn is_useless(task: Task, square: Square, revealed: [Square], spared: [Square]) -> Bool {
  revealed.has(square)
    or not has_place(task, square, revealed)
    or task.is_harmful(square, revealed, spared)
}

proof fn only_useless_are_dropped(
  task: Task,
  revealed: [Square],
  spared: [Square],
  candidates: [Square],
  kept: [Square],
) {
  require every each in spared { revealed.has(each) }
  require every square in candidates {
    kept.has(square) or is_useless(task, square, revealed, spared)
  }

  claim if can_complete(task, revealed, candidates) { can_complete(task, revealed, kept) }

  prove every squares: List<Square> {
    if is_completion(task, squares, revealed, candidates) {
      is_completion(task, squares, revealed, kept)
    }
  } by {
    prove every square in squares {
      if not revealed.has(square) { not is_useless(task, square, revealed, spared) }
    } by {
      allowed_has_place(task, squares, square, revealed)
    }
  }
}

proof fn completion_finishes(task: Task, revealed: [Square], candidates: [Square]) {
  claim if can_complete(task, revealed, candidates) {
    are_enough(revealed + candidates, task.picture, task.clues)
  }
}

proof fn with_or_without(
  task: Task,
  revealed: [Square],
  candidates: [Square],
  next: Square,
  rest: [Square],
) {
  require every square in candidates { square == next or rest.has(square) }
  claim if can_complete(task, revealed, candidates) {
    can_complete(task, revealed + [next], rest) or can_complete(task, revealed, rest)
  }

  prove every squares: List<Square> {
    if is_completion(task, squares, revealed, candidates) {
      is_completion(task, squares, revealed + [next], rest)
        or is_completion(task, squares, revealed, rest)
    }
  }
}

// Another allowed puzzle with all her printed squares so far can't have one that was left out.
proof fn still_in_order(
  task: Task,
  printed: [Square],
  best: [Square],
  done: Int,
  found: List<Square>,
) {
  require lists_printed(task, printed, best, done),
    is_in_order(done, best, task.asked, task.picture, task.clues)
  require is_allowed(found, task.asked, task.picture, task.clues)
  require every square in printed { found.has(square) }
  claim lists_printed(task, printed, found, done)
    and is_in_order(done, found, task.asked, task.picture, task.clues)

  prove every at in 0..done { found.has(task.asked[at]) == best.has(task.asked[at]) }
}

proof fn cannot_be_printed(
  task: Task,
  printed: [Square],
  best: [Square],
  done: Int,
  all: [Square],
) {
  require lists_printed(task, printed, best, done), done < task.asked.size
  require every square: Square { all.has(square) == task.picture.has(square) }
  require not can_complete(task, printed + [task.asked[done]], all)
  claim cannot_join(done, best, task.asked, task.picture, task.clues)

  prove every other: List<Square> {
    if is_allowed(other, task.asked, task.picture, task.clues) {
      (every square in other { all.has(square) })
        and not is_completion(task, other, printed + [task.asked[done]], all)
    }
  } by {
    prove every square in other { all.has(square) } by {
      allowed_has_place(task, other, square, [])
    }
  }
}
