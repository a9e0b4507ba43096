// A design as the models know it, and the rows that the program is given for it.
import ../catalog { Catalog }
import ../catalog_text { Limits }
import ../samples { stack_of }
import ./geometry { Cap, turned_around }

// A real surface of a design: what the catalog should keep of it, and what only its row says.
pub data Designed { cap: Cap, diameter_limits: Limits? = none, aperture: F64? = none }

pub fn caps_of(design: [Designed]) -> List<Cap> { design.map(surface => surface.cap) }

// The same design, written from its other end.
pub fn written_backward(design: [Designed]) -> List<Designed> {
  turned = turned_around(caps_of(design))
  List.filled_by(design.size, i => Designed { ..design[design.size - 1 - i], cap: turned[i] })
}

pub table Allowance | cell: Str  | limits: Limits? {
  blank             | ""         | none
  exact             | "0"        | (0, 0)
  even              | "0.05"     | (50, -50)
  under             | "+0/-0.05" | (0, -50)
}

// The different tolerances that are given for the rim between two surfaces, if there's one rim.
pub fn rim_limits(front: Designed, back: Designed) -> List<Limits> {
  if front.cap.behind == "AIR" or front.cap.diameter != back.cap.diameter { return [] }
  Set.of([front, back].filter_map(surface => surface.diameter_limits)).keys()
}

pub fn rows_of(design: [Designed]) -> List<Text> {
  List.filled_by(design.size, i => {
    Designed { cap, diameter_limits, aperture } = design[i]
    distance = design.get(i + 1).map(next => (next.cap.position - cap.position).to_fixed(9))
    tolerances = [cap.radius_limits, diameter_limits, cap.distance_limits].map(limits_text)
    open = aperture.map(width => width.to_fixed(9)) else ""
    "{cap.radius},{cap.diameter},{distance else ""},{cap.behind},{tolerances.join(",")},{open}"
  })
}

fn limits_text(limits: Limits?) -> Text {
  (upper, lower) = limits else return ""
  "{F64(upper) / 1000.0}/{F64(lower) / 1000.0}"
}

pub fn record(edit parts: Catalog, name: Str, rows: [Text]) {
  parts.record(name, stack_of(rows.map(row => row[..])))
}
