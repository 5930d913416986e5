// Reads the drawings that the command line names, and says why any of them can't be used.
import cli
import io
import ./book { Source }
import ./cleanup { Settings }
import ./drawing
import ./image { Image }
import ./messages { complain }
import ./png_drawing
import ./requests { Request }
import ./text_drawing

// A drawing that can't go in the book, and why.
data Unusable { reason: Text }

// Returns a file's name without its folder or its extension.
fn file_stem(path: Str) -> Str {
  (whole, last_part) = path.cut_last('/')
  (last_part else whole).cut_last('.').0
}

expect file_stem(each("art/v1.2/cat.txt", "cat.txt", "art.old/cat", "cat")) == "cat"

data UnknownFormat {}

fn parse_image(contents: [u8], name: Str) -> Image {
  if png_drawing.is_png(contents) { return png_drawing.parse(contents, name) }
  text_drawing.parse(contents.utf8() else fail UnknownFormat {}, name)
}

fn read_drawing(file: cli.File, settings: Settings, starters: [Request]) -> Source {
  claim if succeeds {
    any requests.squares_for(given, name, picture) returned squares {
      given == starters
        and name == file.text()
        and picture == result.cleaned.drawing.picture
        and squares == result.asked
    }
  }

  {
    cleaned = cleanup.clean(parse_image(io.read(file.path()), file_stem(file.text())), settings)
    Source { cleaned, asked: requests.squares_for(starters, file.text(), cleaned.drawing.picture) }
  } catch e {
    reason = match e {
      io.Error(error) => "{error.unquoted()}"
      text_drawing.Error(error) => "{file.text()}: {error.message()}"
      png_drawing.Error(error) => "{file.text()}: {error.message()}"
      UnknownFormat(_) => "{file.text()}: it's neither a PNG nor UTF-8 text"
      drawing.Problem(problem) => "{file.text()}: {problem.message()}"
      requests.Outside(outside) => "{file.text()}: {outside.message()}"
    }

    fail Unusable { reason }
  }
}

// Reports every unusable drawing, so that they can all be mended before the next run.
pub fn read_drawings(files: [cli.File], settings: Settings, starters: [Request]) -> List<Source>? {
  claim if result is some(drawings) {
    drawings.size == files.size and every at in 0..files.size {
      any read_drawing(file, used, asked) returned drawing {
        file == files[at] and used == settings and asked == starters and drawing == drawings[at]
      }
    }
  }

  var drawings = List<Source>()
  for file in files {
    drawings.push(read_drawing(file, settings, starters)) catch e { complain(e.reason) }
  }

  if drawings.size == files.size { drawings } else { none }
}
