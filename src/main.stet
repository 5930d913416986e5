// The command: it reads the drawings, makes the book, saves it and says how that went.
import cli
import file_details
import io
import ./book { Entry }
import ./front_pages { Credits }
import ./layout
import ./messages { command_name, complain, report_wrong_command }
import ./options { Options }
import ./page
import ./reading { read_drawings }
import ./saving { is_book_name, refusal_to_save }
import ./summary
import ./warnings

const bad_drawing: u8 = 1
const not_saved: u8 = 3
const table_lost: u8 = 4

fn report_not_saved(error: io.Error) -> u8 {
  complain("couldn't save the book: {error.unquoted()}")
  not_saved
}

// If the book can't be saved under --out, says why and returns the exit code.
fn check_out(options: Options) -> u8? {
  refusal = refusal_to_save(options) catch e { return report_not_saved(e) }
  report_wrong_command(try refusal)
}

fn book_html(entries: [Entry], options: Options) -> Text {
  language = options.language
  credits = Credits { title: options.title else language.default_title(), author: options.author }
  page.document(credits.title, language.name, layout.pages(entries, credits, language))
}

// Prints the warnings and the table of a book that's been saved, and returns the exit code.
fn report_saved(entries: [Entry]) -> u8 {
  for warning in warnings.about(entries) { complain(warning) }

  io.write_stdout(summary.table_of(entries)) catch e {
    if e.reason is :closed { return 0 }  // Its reader has seen enough, as with `| head`.
    complain("the book was saved, but its table couldn't be printed: {e.unquoted()}")
    return table_lost
  }

  0
}

fn main() -> u8 {
  // All that it ever writes is the book, in one step, and only under a name that wasn't refused.
  claim never uses files except [files.read, io.save]
  claim io.save.calls.size <= 1
  claim before io.save(path, _, _) {
    any refusal_to_save(checked) returned refusal { refusal is none and path == checked.out.path() }
  }

  // The system has said that there's no file to replace, or that its own name ends in .html.
  claim before io.save(path, _, _) {
    (any io.stat(name) returned found {
      name == path and (found is none or found?.kind == :folder)
    })
      or any file_details.resolve_link(name) returned target {
        name == path and is_book_name(target.display())
      }
  }

  // No drawing is dropped on the way from the command line to the check, or to the pages.
  claim before refusal_to_save(checked) {
    any cli.read<Options> returned given { checked == given }
  }

  claim before read_drawings(named, settings, starters) {
    any cli.read<Options> returned given {
      named == given.drawings and settings == given.settings() and starters == given.starters
    }
  }

  claim before layout.pages(entries, _, _) {
    any read_drawings(_, _, _) returned found {
      found is some(drawings) and is_permutation(entries.map(entry => entry.source()), drawings)
    }
  }

  // The exit code says whether there's a new book. cli.report chooses its own, which is 0 for help.
  claim if io.save returned _ { result == 0 or result == 4 }
  claim if (result == 0 or result == 4) and cli.report never called { io.save returned _ }

  // A plain print that failed would end the run on the spot, with an exit code of its own.
  claim never uses Console except [cli.read, cli.report, io.write_stdout]

  options = cli.read<Options>(command_name) catch e { return cli.report(e) }
  if options.stray_starter() is some(request) {
    return report_wrong_command("--starter names {request.file}, which isn't among the drawings")
  }

  drawings =
    read_drawings(options.drawings, options.settings(), options.starters) else return bad_drawing
  if check_out(options) is some(exit_code) { return exit_code }

  entries = book.entries_for(drawings)
  html = book_html(entries, options)

  // Solving can take minutes, and by now a link may lead somewhere else.
  if check_out(options) is some(exit_code) { return exit_code }

  io.save(options.out.path(), html) catch e { return report_not_saved(e) }
  report_saved(entries)
}
