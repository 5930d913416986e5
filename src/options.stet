// The command line. The comments on Options are what --help prints.
import cli
import ./background { BackgroundChoice }
import ./cleanup { ScaleChoice, Settings }
import ./colors { white }
import ./requests { Request }
import ./words { Language }

// Turns pixel drawings into a book of nonograms, ordered by difficulty.
pub data Options {
  drawings: Files,  // the drawings, as PNG or text
  out: cli.File,  // the book to write, which ends in .html
  title: Text?,  // the book's title
  author: Text?,  // the name on the cover
  language: Language = :en,  // English or Indonesian
  background: BackgroundChoice = :given(white),  // the blank color, or auto for each file's own
  merge: u8 = 0,  // merge colors whose red, green and blue differ by at most N
  trim: Bool,  // remove the blank rows and columns around each drawing
  scale: ScaleChoice?,  // make each N by N block one square, or auto for the largest N
  starters: List<Request>,  // ask for this square as a starter, counting from 1 at the top left
}

pub type Files = List<cli.File> where it.size > 0

pub Options is cli.Cli {
  drawings as "DRAWING",
  out as "-o --out",
  language as "--language",
  background as "--background COLOR",
  merge as "--merge N",
  scale as "--scale N",
  starters as "--starter FILE:ROW,COLUMN"
}

pub fn Options.settings(self) -> Settings {
  Settings { background: @background, merge: @merge, trim: @trim, scale: @scale }
}

// Returns the first starter whose file isn't spelled just as one of the drawings is.
pub fn Options.stray_starter(self) -> Request? {
  @starters.first_where(request => not @drawings.any(file => file.text() == request.file))
}
