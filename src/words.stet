// All that the book says, in English and in Indonesian.
import ./grade { Grade }

pub type Language = en | id

fn Language.pick(self, english: Str, indonesian: Str) -> Text {
  match self {
    :en => english
    :id => indonesian
  }
}

pub fn Language.default_title(self) -> Text { @pick("Nonograms", "Nonogram") }

pub fn Language.puzzle(self, number: Int) -> Text { @pick("Puzzle {number}", "Teka-teki {number}") }

pub fn Language.grade(self, grade: Grade) -> Text {
  match grade {
    :easy => @pick("Easy", "Mudah")
    :medium => @pick("Medium", "Sedang")
    :hard => @pick("Hard", "Sulit")
    :expert => @pick("Expert", "Sangat sulit")
  }
}
