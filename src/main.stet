// The command line, and all reading and writing of files.
import cli
import file_details
import io
import system
import ./background { BackgroundChoice }
import ./book { Source }
import ./cleanup { ScaleChoice, Settings }
import ./colors { white }
import ./drawing
import ./front_pages { Credits }
import ./image { Image }
import ./layout
import ./page
import ./png_drawing
import ./requests { Request }
import ./summary
import ./text_drawing
import ./warnings
import ./words { Language }

// Turns pixel drawings into a book of nonograms, ordered by difficulty.
data Options {
  drawings: Files,  // the drawings, as PNG or text
  out: cli.File,  // the book to write, which ends in .html
  title: Text?,  // the book's title
  author: Text?,  // the name on the cover
  language: Language = :en,  // English or Indonesian
  background: BackgroundChoice = :given(white),  // the blank color, or auto for each file's own
  merge: u8 = 0,  // merge colors whose red, green and blue differ by at most N
  trim: Bool,  // remove the blank rows and columns around each drawing
  scale: ScaleChoice?,  // make each N by N block one square, or auto for the largest N
  starters: List<Request>,  // ask for this square as a starter, counting from 1 at the top left
}

type Files = List<cli.File> where it.size > 0

Options is cli.Cli {
  drawings as "DRAWING",
  out as "-o --out",
  language as "--language",
  background as "--background COLOR",
  merge as "--merge N",
  scale as "--scale N",
  starters as "--starter FILE:ROW,COLUMN"
}

fn Options.settings(self) -> Settings {
  Settings { background: @background, merge: @merge, trim: @trim, scale: @scale }
}

// Returns the first starter whose file isn't spelled just as one of the drawings is.
fn Options.stray_starter(self) -> Request? {
  @starters.first_where(request => not @drawings.any(file => file.text() == request.file))
}

const bad_drawing: u8 = 1
const not_saved: u8 = 3
const table_lost: u8 = 4

// A drawing that can't go in the book, and why.
data Unusable { reason: Text }

// Returns a file's name without its folder or its extension.
fn file_stem(path: Str) -> Str {
  (whole, last_part) = path.cut_last('/')
  (last_part else whole).cut_last('.').0
}

expect file_stem(each("art/v1.2/cat.txt", "cat.txt", "art.old/cat", "cat")) == "cat"

data UnknownFormat {}

fn parse_image(contents: [u8], name: Str) -> Image {
  if png_drawing.is_png(contents) { return png_drawing.parse(contents, name) }
  text_drawing.parse(contents.utf8() else fail UnknownFormat {}, name)
}

fn read_drawing(file: cli.File, settings: Settings, starters: [Request]) -> Source {
  claim if succeeds {
    any requests.squares_for(given, name, picture) returned squares {
      given == starters
        and name == file.text()
        and picture == result.cleaned.drawing.picture
        and squares == result.asked
    }
  }

  {
    cleaned = cleanup.clean(parse_image(io.read(file.path()), file_stem(file.text())), settings)
    Source { cleaned, asked: requests.squares_for(starters, file.text(), cleaned.drawing.picture) }
  } catch e {
    reason = match e {
      io.Error(error) => "{error.unquoted()}"
      text_drawing.Error(error) => "{file.text()}: {error.message()}"
      png_drawing.Error(error) => "{file.text()}: {error.message()}"
      UnknownFormat(_) => "{file.text()}: it's neither a PNG nor UTF-8 text"
      drawing.Problem(problem) => "{file.text()}: {problem.message()}"
      requests.Outside(outside) => "{file.text()}: {outside.message()}"
    }

    fail Unusable { reason }
  }
}

// Prints a line on standard error, with any control characters escaped.
fn complain(message: Str) { Log.line("nonogram-book: {system.unquoted_line(message)}") }

fn report_not_saved(error: io.Error) -> u8 {
  complain("couldn't save the book: {error.unquoted()}")
  not_saved
}

// Reports every unusable drawing, so that they can all be mended before the next run.
fn read_drawings(files: [cli.File], settings: Settings, starters: [Request]) -> List<Source>? {
  claim if result is some(drawings) {
    drawings.size == files.size and every at in 0..files.size {
      any read_drawing(file, used, asked) returned drawing {
        file == files[at] and used == settings and asked == starters and drawing == drawings[at]
      }
    }
  }

  var drawings = List<Source>()
  for file in files {
    drawings.push(read_drawing(file, settings, starters)) catch e { complain(e.reason) }
  }

  if drawings.size == files.size { drawings } else { none }
}

fn is_book_name(name: Str) -> Bool { name.lower_ascii().ends_with(".html") }

// A save follows links. It can't replace a folder, and fails by itself if it meets one.
fn would_replace_other_file(path: Path) -> Bool {
  found = io.stat(path) else return false
  found.kind != :folder and not is_book_name(file_details.resolve_link(path).display())
}

// Returns why the book mustn't be saved under that name. Insisting on .html also catches a slip
// such as `--out *.txt`, where the shell would make the first drawing the book.
fn refusal_to_save(options: Options) -> LogLine? {
  // A name is let through only if the system has said that it's none of the drawings.
  claim if succeeds and result is none {
    every file in options.drawings {
      any io.is_same_file(drawing, book) returned is_same {
        drawing == file.path() and book == options.out.path() and not is_same
      }
    }
  }

  if not is_book_name(options.out.text()) { return "--out has to end in .html" }
  if options.drawings.any(file => io.is_same_file(file.path(), options.out.path())) {
    return "--out is one of the drawings"
  }

  if would_replace_other_file(options.out.path()) {
    return "--out is a link to a file that doesn't end in .html"
  }

  none
}

fn main() -> u8 {
  // All that it ever writes is the book, in one step, and only under a name that wasn't refused.
  claim never uses files except [files.read, io.save]
  claim io.save.calls.size <= 1
  claim before io.save(path, _, _) {
    any refusal_to_save(checked) returned refusal { refusal is none and path == checked.out.path() }
  }

  // The system has said that there's no file to replace, or that its own name ends in .html.
  claim before io.save(path, _, _) {
    (any io.stat(name) returned found {
      name == path and (found is none or found?.kind == :folder)
    })
      or any file_details.resolve_link(name) returned target {
        name == path and is_book_name(target.display())
      }
  }

  // No drawing is dropped on the way from the command line to the check, or to the pages.
  claim before refusal_to_save(checked) {
    any cli.read<Options> returned given { checked == given }
  }

  claim before read_drawings(named, settings, starters) {
    any cli.read<Options> returned given {
      named == given.drawings and settings == given.settings() and starters == given.starters
    }
  }

  claim before layout.pages(entries, _, _) {
    any read_drawings(_, _, _) returned found {
      found is some(drawings) and is_permutation(entries.map(entry => entry.source()), drawings)
    }
  }

  // The exit code says whether there's a new book. cli.report chooses its own, which is 0 for help.
  claim if io.save returned _ { result == 0 or result == 4 }
  claim if (result == 0 or result == 4) and cli.report never called { io.save returned _ }

  // A plain print that failed would end the run on the spot, with an exit code of its own.
  claim never uses Console except [cli.read, cli.report, io.write_stdout]

  options = cli.read<Options>("nonogram-book") catch e { return cli.report(e) }
  if options.stray_starter() is some(request) {
    message: LogLine = "--starter names {request.file}, which isn't among the drawings"
    return cli.report(cli.invalid("nonogram-book", message))
  }

  drawings =
    read_drawings(options.drawings, options.settings(), options.starters) else return bad_drawing
  refusal = refusal_to_save(options) catch e { return report_not_saved(e) }
  if refusal is some(reason) { return cli.report(cli.invalid("nonogram-book", reason)) }

  entries = book.entries_for(drawings)
  language = options.language
  credits = Credits { title: options.title else language.default_title(), author: options.author }
  html = page.document(credits.title, language.name, layout.pages(entries, credits, language))

  // Solving can take minutes, and by now a link may lead somewhere else.
  late_refusal = refusal_to_save(options) catch e { return report_not_saved(e) }
  if late_refusal is some(reason) { return cli.report(cli.invalid("nonogram-book", reason)) }

  io.save(options.out.path(), html) catch e { return report_not_saved(e) }

  for warning in warnings.about(entries) { complain(warning) }

  io.write_stdout(summary.table_of(entries)) catch e {
    if e.reason is :closed { return 0 }  // Its reader has seen enough, as with `| head`.
    complain("the book was saved, but its table couldn't be printed: {e.unquoted()}")
    return table_lost
  }

  0
}
