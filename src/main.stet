// The command line, and all reading and writing of files.
import cli
import io
import system
import ./book
import ./drawing { Drawing }
import ./summary
import ./text_drawing

// Turns pixel drawings into a book of nonograms, ordered by difficulty.
data Options {
  drawings: Files,  // the drawings, as text
}

type Files = List<cli.File> where it.size > 0

Options is cli.Cli { drawings as "DRAWING" }

const bad_drawing: u8 = 1

// A drawing that can't go in the book, and why.
data Unusable { reason: Text }

// Returns a file's name without its folder or its extension.
fn file_stem(path: Str) -> Str {
  (whole, last_part) = path.cut_last('/')
  (last_part else whole).cut_last('.').0
}

expect file_stem(each("art/v1.2/cat.txt", "cat.txt", "art.old/cat", "cat")) == "cat"

fn read_drawing(file: cli.File) -> Drawing {
  text_drawing.parse(io.read_text(file.path()), file_stem(file.text())) catch e {
    reason = match e {
      io.Error(error) => "{error.unquoted()}"
      text_drawing.Error(error) => "{file.text()}: {error.message()}"
      drawing.Problem(problem) => "{file.text()}: {problem.message()}"
    }

    fail Unusable { reason }
  }
}

// Prints a line on standard error, with any control characters escaped.
fn complain(message: Str) { Log.line("nonogram-book: {system.unquoted_line(message)}") }

// Reports every unusable drawing, so that they can all be mended before the next run.
fn read_drawings(files: [cli.File]) -> List<Drawing>? {
  var drawings = List<Drawing>()
  for file in files {
    drawings.push(read_drawing(file)) catch e { complain(e.reason) }
  }

  if drawings.size == files.size { drawings } else { none }
}

fn main() -> u8 {
  options = cli.read<Options>("nonogram-book") catch e { return cli.report(e) }
  drawings = read_drawings(options.drawings) else return bad_drawing
  entries = book.entries_for(drawings)
  Console.print(summary.table_of(entries).trim_end())
  0
}
