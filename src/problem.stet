// Why a design is withheld. Lines are those of the design's file, counted from 1.
pub type Problem =
  | not_text
  | bad_csv(line: Int, reason: Text)
  | missing_column(Text)
  | unknown_column(Text)
  | bad_cell(line: Int, column: Text, expected: Text)
  | mirror(line: Int)

pub fn Problem.message(self) -> Text {
  match self {
    :not_text => "the file isn't UTF-8 text"
    :bad_csv(line, reason) => "line {line}: {reason}"
    :missing_column(name) => "the column \"{name}\" is missing"
    :unknown_column(name) => "the column \"{name}\" is unknown"
    :bad_cell(line, column, expected) => "line {line}: {column} must be {expected}"
    :mirror(line) => "line {line}: a mirror can't be made from lenses and spacers"
  }
}
