import ./length

// Why a design is withheld. Lines are those of the design's file, counted from 1.
pub type Problem =
  | not_text
  | bad_csv(line: Int, reason: Text)
  | line_break(line: Int)
  | missing_column(Text)
  | unknown_column(Text)
  | bad_cell(line: Int, column: Text, expected: Text)
  | mirror(line: Int)
  | no_lenses
  | ends_in_glass(line: Int)
  | no_distance(line: Int)
  | no_diameter(line: Int)
  | wider_than_sphere(line: Int)
  | too_long(line: Int)
  | intersecting(front_line: Int, back_line: Int, diameter: Int)
  | no_ring(front_line: Int, back_line: Int)
  | no_wall(front_line: Int, back_line: Int)
  | rim_conflict(front_line: Int, back_line: Int)

pub fn Problem.message(self) -> Text {
  match self {
    :not_text => "the file isn't UTF-8 text"
    :bad_csv(line, reason) => "line {line}: {reason}"
    :line_break(line) => "line {line}: a cell holds a line break, as it does after a lone quote"
    :missing_column(name) => "the column \"{name}\" is missing"
    :unknown_column(name) => "the column \"{name}\" is unknown"
    :bad_cell(line, column, expected) => "line {line}: {column} must be {expected}"
    :mirror(line) => "line {line}: a mirror can't be made from lenses and spacers"
    :no_lenses => "there's no glass in the design"
    :ends_in_glass(line) => "line {line}: the glass behind this surface never ends"
    :no_distance(line) => "line {line}: a distance between real surfaces must be given, and finite (1e10 or more is inf)"
    :no_diameter(line) => "line {line}: a real surface needs a diameter above 0 at 9 decimals, "
      + "and finite (1e10 or more is inf)"
    :wider_than_sphere(line) => "line {line}: the diameter is more than twice the radius"
    :too_long(line) => "line {line}: the distances or their tolerances add up to over a kilometer"
    :intersecting(front_line, back_line, diameter) => {
      place = if diameter == 0 {
        "on the axis"
      } else {
        "within a diameter of {length.text(diameter)} mm"
      }

      "the surfaces on lines {front_line} and {back_line} touch or cross {place}"
    }
    :no_ring(front_line, back_line) =>
      "no spacer ring fits between the surfaces on lines {front_line} and {back_line}"
    :no_wall(front_line, back_line) =>
      "no ring between line {front_line} and line {back_line} can leave the aperture open"
    :rim_conflict(front_line, back_line) =>
      "line {front_line} and line {back_line} give one rim different values of diameter_tol"
  }
}
