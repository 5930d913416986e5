// What the two searches for the artist's starters share: their task, their budget, and which
// squares to try.
import parallel
import ./clues { Clues, is_answer }
import ./drawing { Picture }
import ./grid { Square }
import ./reader { Reader }
import ./starter_rules { is_needed, needed_among_fewer }

// A puzzle that has yet to get its starters.
pub type Task {
  pub readonly picture: read Picture,
  pub readonly clues: read Clues,
  pub readonly asked: [Square],
  pub readonly unaided: Reader,     // who has been shown nothing
  pub readonly with_asked: Reader,  // who has been shown all that the artist asked for
}
  claim @unaided.picture == @picture and @unaided.clues == @clues and @unaided.shown == []
  claim @with_asked.picture == @picture
    and @with_asked.clues == @clues
    and @with_asked.shown == @asked

pub fn Task.of(picture: Picture, clues: Clues, asked: [Square]) -> Task {
  proved require is_answer(clues, picture)
  claim result.picture == picture and result.clues == clues and result.asked == asked

  unaided = Reader.unaided(picture, clues)
  Task { picture, clues, asked, with_asked: unaided.after_revealing(asked), unaided }
}

// A search could take exponential time. So each reveals at most this many squares, divided by the
// puzzle's area. It doesn't go by the clock, so that a command always gives the same book.
const patience = 20_000_000

// Where a search gives up decides its puzzle, so a change to what's spent changes some books.
pub type Budget { reveals_left: Int }

pub data OutOfPatience {}

pub fn Budget.of(picture: Picture) -> Budget {
  Budget { reveals_left: patience / (picture.width * picture.height) }
}

pub fn Budget.spend(edit self, reveals: Int) {
  if reveals > @reveals_left { fail OutOfPatience {} }
  @reveals_left -= reveals
}

// Returns a reader who has been shown all of these squares but one.
pub fn Task.reader_without(
  self,
  left_out: Square,
  squares: [Square],
  edit budget: Budget,
) -> Reader {
  budget.spend(squares.size)
  @unaided.after_revealing(squares.filter(square => square != left_out))
}

// The square is one of the spared ones, or would settle one of them.
pub spec fn Task.is_harmful(self, square: Square, revealed: [Square], spared: [Square]) -> Bool {
  any hers in spared {
    hers == square or not is_needed(hers, revealed + [square], @picture, @clues)
  }
}

// Returns the candidates that could join `revealed` without settling any of the spared squares.
pub fn Task.harmless_among(
  self,
  candidates: [Square],
  revealed: [Square],
  spared: [Square],
  edit budget: Budget,
) -> List<Square> {
  claim if succeeds {
    every square in candidates { result.has(square) or @is_harmful(square, revealed, spared) }
  }

  var harmless = copy candidates
  for hers in spared {
    invariant every square in candidates {
      harmless.has(square) or @is_harmful(square, revealed, spared)
    }

    others = @reader_without(hers, revealed, edit budget)
    budget.spend(harmless.size)
    spec before = harmless
    harmless = parallel
      .map(harmless, square => (square, others.after_revealing([square]).has_settled(hers)))
      .filter_map(((square, settles_hers)) => if settles_hers { none } else { square })
    prove every square in before {
      harmless.has(square)
        or hers == square
        or not is_needed(hers, others.shown + [square], @picture, @clues)
    }

    prove every square in before {
      harmless.has(square) or @is_harmful(square, revealed, spared)
    } by {
      needed_among_fewer([hers], revealed + [square], others.shown + [square], @picture, @clues)
    }
  }

  harmless
}

// Puts the most helpful square last.
pub fn by_helpfulness(reader: Reader, squares: [Square], edit budget: Budget) -> List<Square> {
  claim if succeeds {
    every square in squares { result.has(square) }
  }

  budget.spend(squares.size)
  scored = parallel.map(squares, square => (square, reader.helpfulness_of(square)))
  scored.sorted_by(((_, score)) => score).map(((square, _)) => square)
}
