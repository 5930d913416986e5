// Which files the book may replace. The claims on main say that no save gets past these rules.
import file_details
import io
import ./options { Options }

pub fn is_book_name(name: Str) -> Bool { name.lower_ascii().ends_with(".html") }

// A save follows links. It can't replace a folder, and fails by itself if it meets one.
fn would_replace_other_file(path: Path) -> Bool {
  found = io.stat(path) else return false
  found.kind != :folder and not is_book_name(file_details.resolve_link(path).display())
}

// Returns why the book mustn't be saved under that name. Insisting on .html also catches a slip
// such as `--out *.txt`, where the shell would make the first drawing the book.
pub fn refusal_to_save(options: Options) -> LogLine? {
  // A name is let through only if the system has said that it's none of the drawings.
  claim if succeeds and result is none {
    every file in options.drawings {
      any io.is_same_file(drawing, book) returned is_same {
        drawing == file.path() and book == options.out.path() and not is_same
      }
    }
  }

  if not is_book_name(options.out.text()) { return "--out has to end in .html" }
  if options.drawings.any(file => io.is_same_file(file.path(), options.out.path())) {
    return "--out is one of the drawings"
  }

  if would_replace_other_file(options.out.path()) {
    return "--out is a link to a file that doesn't end in .html"
  }

  none
}
